import test_tabs { BrowserTab, css, open_blank_tab, open_tab, role, wait }
import ./drawing_helpers { expect_block, read_drawing, read_letters }
import ./helpers { overtime_code, six_tiles, words_of }
import ./page_helpers {
  answer, call_and_wait, click_edge, marked, shown_plan, size, stamp, tag, tally,
}

with test_tabs

fn wait_for_answer(tab: BrowserTab) {
  while answer(tab) == "" {
    expect tab.is_visible("Stop the search")
    wait(10ms)
  }
}

test "a size with no block is tried first, crossed off, and forgotten at the next call" {
  tab = open_tab("/")
  tab.click(size("2×2"))
  while answer(tab) == "" {
    expect tab.texts(css(".detail")) == ["He's trying 2 × 2 first, as you asked."]
    expect tag(tab) == "Trying 2 × 2"
    expect marked(tab, "open") == "2×2" and marked(tab, "crossed") == ""
    wait(10ms)
  }

  expect marked(tab, "crossed") == "2×2" and not tab.has_text(css(".report"), "as you asked")
  wait(10s)
  expect stamp(tab) == "Score 3" and answer(tab) == "Your tiles make no block of 2 × 2."
  expect marked(tab, "crossed") == "1×1 2×1 1×2 2×2" and marked(tab, "circled") == "3×1"
  expect tab.count(css(".clipboard .untried")) == 31

  call_and_wait(tab)
  expect stamp(tab) == "Score 3" and answer(tab) == ""
  expect tab.attribute(size("2×2"), "aria-label") == "2\u{a0}×\u{a0}2: not tried"
}

test "a block of 1 × 1 is his smallest at once" {
  tab = open_tab("/?tiles=RbrB")
  tab.click(size("1×1"))
  wait_for_answer(tab)
  expect answer(tab) == "Your tiles make a block of 1 × 1." and stamp(tab) == "Score 1"
}

test "choosing the last size leaves none out when there's no block" {
  tab = open_tab("/?tiles=bbbb")
  tab.click(size("6×6"))
  wait(10s)
  expect answer(tab) == "Your tiles make no block of 6 × 6." and stamp(tab) == "No block No score"
  expect tab.count(css(".crossed")) == 36
}

test "choosing does nothing while he works, and a change of tiles takes his answer away" {
  set_time_limit(120s)
  tab = open_tab("/?tiles={six_tiles}")
  tab.click(size("5×5"))
  wait_for_answer(tab)
  tab.click("My plan")
  before = tab.screen()
  tab.click(size("2×2"))
  expect tab.screen() == before and marked(tab, "crossed") == "5×5"
  wait(30s)
  expect stamp(tab) == "Score 36" and marked(tab, "circled") == "6×6"
  expect answer(tab) == "Your tiles make no block of 5 × 5."
  tab.click("Turn A")
  expect stamp(tab) == "" and answer(tab) == ""
}

test "when he's stopped, the size that he has ruled out stays said and counted" {
  tab = open_tab("/?tiles={six_tiles}")
  tab.click(size("5×5"))
  wait_for_answer(tab)
  (delay, crossed) = each((0ms, "5×5"), (150ms, "1×1 5×5"))
  wait(delay)
  tab.click("Stop the search")
  wait(10s)
  expect stamp(tab) == "Undecided No score" and answer(tab) == "Your tiles make no block of 5 × 5."
  expect marked(tab, "crossed") == crossed
  expect tab.has_text(css(".detail"), "with {tab.count(css(".crossed"))} of the 36 sizes ruled out")
}

test "he says neither if he's stopped before he has settled the size" {
  tab = open_tab("/?tiles={six_tiles}")
  tab.click(size("5×5"))
  wait(40ms)
  tab.click("Stop the search")
  expect stamp(tab) == "Undecided No score" and answer(tab) == "" and marked(tab, "open") == "5×5"
  expect not tab.has_text(css(".report"), "as you asked")
}

const advice = "He may finish if you call him without choosing a size."

// What he says, and whether his report advises a plain call.
fn parting(tab: BrowserTab) -> (Text, Bool) {
  (tab.texts(css(".quip")).join(""), tab.has_text(css(".detail"), advice))
}

test "he says neither if the size takes his whole shift, though a call would have scored" {
  set_time_limit(120s)
  tab = open_tab("/?tiles=BBrb-BBrr-BRrb-BRrr-RBbb-RBbr-RRbb-RRbr")
  tab.click(size("5×5"))
  wait(30s)
  expect stamp(tab) == "Undecided No score" and answer(tab) == "" and marked(tab, "open") == "5×5"
  expect tab.has_text(css(".detail"), "after 3,000,000 steps, with 0 of the 36 sizes ruled out")
  expect parting(tab) == ("“Five o'clock.”", true) and not tab.screen().contains("fewer tiles")
  call_and_wait(tab)
  expect stamp(tab) == "Score 2" and not tab.screen().contains(advice)
}

test "he advises a plain call if he settled your size, and had too little left for a smaller one" {
  set_time_limit(120s)
  tab = open_tab("/?tiles=RbGB-GbGB-GbrB-RbBg-bbRB-bbrB-gGBB")
  tab.click(size("6×5"))
  wait(30s)
  expect stamp(tab) == "Undecided No score" and answer(tab) == "Your tiles make no block of 6 × 5."
  expect parting(tab) == ("“Five o'clock.”", true)
  expect tab.texts(css(".detail")) == [
    "Undecided. His shift ended after 3,000,000 steps, with 30 of the 36 sizes ruled out. An unfinished search earns no score. {advice}",
  ]
  call_and_wait(tab)
  expect stamp(tab) == "Score 25"
}

test "he blames your tiles if he'd have come to your size anyway, and neither if you stop him" {
  set_time_limit(120s)
  tab = open_tab("/?tiles={overtime_code}")
  for start in [size("2×2"), css(".call")] {
    tab.click(start)
    wait(30s)
    expect stamp(tab) == "Undecided No score" and tab.count(css(".crossed")) == 30
    expect parting(tab) == ("“Five o'clock. Next time, bring fewer tiles.”", false)
  }

  tab.click(size("6×6"))
  tab.click("Stop the search")
  expect parting(tab) == ("“I hadn't finished!”", false)
}

test "his answer outlasts a change of the plan, but not a reload" {
  tab = open_tab("/")
  tab.click(size("2×2"))
  wait(10s)
  tab.click("My plan")
  tab.type("Width", "2")
  tab.click("Undo")
  expect answer(tab) == "Your tiles make no block of 2 × 2." and tab.is_disabled("Undo")
  tab.reload()
  expect answer(tab) == "" and tab.count(css(".clipboard .untried")) == 36
}

test "a change in another tab doesn't disturb a visit that began with a choice" {
  (tab, other) = (open_tab("/"), open_tab("/"))
  tab.click(size("2×2"))
  other.click("Remove A")
  wait(10s)
  expect stamp(tab) == "Score 3" and answer(tab) == "Your tiles make no block of 2 × 2."
  expect answer(other) == ""
}

test "one size's tooltip doesn't keep the mouse from the size that it covers" {
  tab = open_tab("/")
  tab.hover(size("4×3"))
  wait(1s)
  expect tab.bounding_box(role(:tooltip)).overlaps(tab.bounding_box(size("4×4")))
  tab.click(size("4×4"))
  wait(10s)
  expect answer(tab) == "Your tiles make no block of 4 × 4."
}

// The room has a block of that size and no other tile, and each letter lies on its own tile.
fn expect_chosen_block(tab: BrowserTab, code: Str, width: Int, height: Int) {
  expect answer(tab) == "Your tiles make a block of {width} × {height}."
  expect tag(tab) == "As you asked: {width} × {height}"
  expect marked(tab, "made") == "{width}×{height}" and marked(tab, "circled") == ""
  drawing = read_drawing(tab, ".floor", (0, 0), (width, height))
  expect_block(drawing, width, height)
  expect tab.count(css(".floor .letter")) == width * height
  expect not read_letters(tab, ".floor", drawing, words_of(code), (width, height)).has('x')
}

test "a block of the chosen size is in the room at once, and goes in the book as his smallest" {
  set_time_limit(120s)
  code = "gBBg-bRRb-rGGr"
  tab = open_tab("/?tiles={code}")
  tab.click(size("3×3"))
  wait_for_answer(tab)
  expect marked(tab, "crossed") == ""
  while tab.is_visible("Stop the search") {
    expect_chosen_block(tab, code, 3, 3)
    expect stamp(tab) == "" and tally(tab) == "0 of 18 floors, 0 stars"
    wait(250ms)
  }

  expect stamp(tab) == "Score 9" and answer(tab) == "Your tiles make a block of 3 × 3."
  expect tag(tab) == "His smallest: 3 × 3" and marked(tab, "circled") == "3×3"
  expect tab.count(css(".crossed")) == 16 and tab.count(css("#goal-9 .star")) == 1
  tab.reload()
  expect tab.count(css("#goal-9 .star")) == 1
}

test "a larger block stays long enough to be seen, and then only the smallest scores" {
  set_time_limit(120s)
  code = "BBBB-BBBB-RbrB"
  tab = open_tab("/?tiles={code}")
  tab.click(size("6×5"))
  wait_for_answer(tab)
  wait(1900ms)
  expect_chosen_block(tab, code, 6, 5)
  wait(1s)
  expect stamp(tab) == "Score 1" and tag(tab) == "His smallest: 1 × 1"
  expect answer(tab) == "Your tiles make a block of 6 × 5."
  expect marked(tab, "made") == "6×5" and marked(tab, "circled") == "1×1"
  expect tab.texts(css(".best")) == ["Best 1 of 36"]
}

test "if he's stopped, a block of the chosen size stays in the room, with no score" {
  set_time_limit(120s)
  tab = open_tab("/?tiles={six_tiles}")
  tab.click(size("6×6"))
  wait_for_answer(tab)
  wait(each(0s, 3s))
  tab.click("Stop the search")
  wait(10s)
  expect_chosen_block(tab, six_tiles, 6, 6)
  expect stamp(tab) == "Undecided No score" and tab.count(css(".best, .caption")) == 0
  expect tab.has_text(css(".detail"), "with {tab.count(css(".crossed"))} of the 36 sizes ruled out")
  tab.click("Call the inspector")
  expect answer(tab) == "" and tag(tab) == "Trying 1 × 1"
  wait(150ms)
  expect marked(tab, "crossed") == "1×1"
}

test "changing a tile while he works takes the block and his answer away" {
  tab = open_tab("/")
  tab.click(size("6×2"))
  wait_for_answer(tab)
  expect tab.count(css(".chosen")) == 1
  click_edge(tab, "A top")
  expect stamp(tab) == "Undecided No score" and answer(tab) == "" and tab.count(css(".chosen")) == 0
}

test "a screen reader is told what's on the floor" {
  tab = open_tab("/")
  floor = css(".floor")
  expect tab.name_of(floor) == "An unfinished floor"
  tab.click(size("6×2"))
  wait_for_answer(tab)
  expect tab.name_of(floor) == "A 6\u{a0}×\u{a0}2 block, as you asked"
  wait(10s)
  expect tab.name_of(floor) == "A floor on which a 3\u{a0}×\u{a0}1 block repeats"
}

test "the chosen block and its tag fit the room, on a phone too" {
  set_time_limit(120s)
  tab = open_tab("/?tiles=RbrB")
  tab.click(size("6×6"))
  wait_for_answer(tab)
  for (width, height) in [(340, 700), (1280, 800), (1920, 500)] {
    tab.resize(width, height)
    (floor, frame) = (tab.bounding_box(css(".floor")), tab.bounding_box(css(".chosen .frame")))
    (outline, words) = (tab.bounding_box(css(".tag rect")), tab.bounding_box(css(".tag text")))
    expect floor.y <= outline.y and frame.y + frame.height <= floor.y + floor.height
    expect floor.x <= frame.x and words.width + outline.height <= outline.width
  }
}

test "the clipboard is one stop for Tab, and the arrows move round it" {
  tab = open_tab("/")
  expect tab.count(css(".clipboard button:not([tabindex='-1'])")) == 1
  tab.focus(size("1×1"))
  for (key, name) in [
    ("right", "2×1"), ("down", "2×2"), ("left", "1×2"), ("left", "6×2"), ("up", "6×1"),
    ("up", "6×6"), ("right", "1×6"), ("down", "1×1"), ("down", "1×2"),
  ] {
    tab.press(key)
    expect tab.is_focused(size(name))
    expect tab.texts(css(".clipboard button:not([tabindex='-1'])")) == [name]
  }

  expect tab.is_visible("Call the inspector") and stamp(tab) == ""
  tab.press("shift+tab")
  expect tab.count(css(".clipboard :focus")) == 0
  tab.press("tab")
  expect tab.is_focused(size("1×2"))
}

test "the arrows do nothing with Ctrl, and neither change the plan nor call him" {
  tab = open_tab("/?tiles=RbrB&plan=Axx-xxx")
  tab.focus(size("1×1"))
  for (key, name) in [("ctrl+right", "1×1"), ("up", "1×6"), ("left", "6×6")] {
    tab.press(key)
    expect tab.is_focused(size(name))
  }

  expect shown_plan(tab) == "Axx-xxx" and tab.is_visible("Call the inspector") and stamp(tab) == ""
}

// The first tiles, once 1 × 3 has been chosen with the room on My plan.
fn expect_visit_from_the_plan(tab: BrowserTab) {
  wait(10s)
  expect tab.attribute(role(:tab, "The floor"), "aria-selected") == "true"
  expect answer(tab) == "Your tiles make no block of 1 × 3." and stamp(tab) == "Score 3"
  expect tag(tab) == "His smallest: 3 × 1" and tab.is_disabled("Undo")
}

test "a size can be chosen by keys alone, and is neither shared nor a step for Undo" {
  tab = open_tab("/")
  tab.press_in("The floor", "right")
  expect tab.is_visible("Fit my tiles")
  while tab.count(css(".clipboard :focus")) == 0 { tab.press("tab") }
  for key in ["down", "down", each("enter", "space")] { tab.press(key) }
  expect_visit_from_the_plan(tab)
  expect tab.is_focused(size("1×3"))
  tab.click("Share")
  expect (tab.copied() else "").ends_with("?tiles=BRbg-GBgr-RGrb")
}

test "a tap on a size brings the room into sight on a phone" {
  set_time_limit(120s)
  (width, height) = each((390, 844), (340, 700), (375, 550), (844, 390))
  tab = open_blank_tab()
  tab.add_touch_screen()
  tab.resize(width, height)
  tab.visit("/")
  tab.tap("My plan")
  tab.scroll_by(css("html"), 0.0, tab.bounding_box(css(".clipboard")).y)
  expect tab.bounding_box(css(".room")).y < 0.0
  tab.tap(size("1×3"))
  expect_visit_from_the_plan(tab)
  frame = tab.bounding_box(css(".frame"))
  floor = tab.bounding_box(css(".floor"))
  expect 0.0 <= frame.y and frame.y + frame.height <= F64(height)
  if floor.height <= F64(height) {
    expect 0.0 <= floor.y and floor.y + floor.height <= F64(height)
  }

  expect not tab.overflows_horizontally(css("html"))
  if width < height {
    expect tab.bounding_boxes(css(".clipboard button"))
      .all(box => min(box.width, box.height) >= 44.0)
  }
}
