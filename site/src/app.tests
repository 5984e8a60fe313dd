import test_tabs { BrowserTab, css, open_tab, role, wait }
import ./helpers { endless_code, six_tiles }
import ./page_helpers { bench_code, call_and_wait, click_edge, size, stamp, tag }

with test_tabs

test "the keys pick tools, undo, redo and call the inspector" {
  tab = open_tab("/?tiles=bbbb")
  for (key, side) in [
    ("g", "top"), ("g", "bottom"), ("r", "left"), ("b", "right"), ("r", "right"), ("f", "top"),
  ] {
    tab.press(key)
    click_edge(tab, "A {side}")
  }

  tab.press("ctrl+z")
  expect bench_code(tab) == "gRgr"
  tab.press("ctrl+shift+z")
  tab.press("i")
  wait(5s)
  expect stamp(tab) == "Score 1"
}

test "following the hint about stripes triples the first score" {
  tab = open_tab("/")
  tab.click("Rules and hints")
  tab.click("How do I get past stripes?")
  expect tab.has_text(role(:dialog), "only B fits under A")
  tab.click("Close")
  for (brush, name) in [("Gold", "A"), ("Red", "B"), ("Blue", "C")] {
    tab.click(brush)
    click_edge(tab, "{name} bottom")
  }

  call_and_wait(tab)
  expect stamp(tab) == "Score 9"
}

test "following the hint about two rhythms scores 12" {
  tab = open_tab("/?tiles=BRrb-BBrr-RrbB-RgbR-RbbG")
  call_and_wait(tab)
  expect tag(tab) == "His smallest: 6 × 2"
}

test "the rules say that a shifted repeat doesn't count, so a shifted row of six scores 36" {
  tab = open_tab("/?tiles=bBRR-RBbB-rrrb-BRBB-bbBb-Bbbr")
  call_and_wait(tab)
  expect tag(tab) == "His smallest: 6 × 6"
  expect stamp(tab) == "Score 36" and tab.count(css("#goal-36 .star")) == 1
  tab.click("Rules and hints")
  expect tab.has_text(
    role(:dialog),
    "A block repeats in straight rows and columns. He counts neither a shifted repeat, like bricks, nor one with a side longer than six.",
  )
}

test "a full rack fits a phone" {
  tab = open_tab("/?tiles={endless_code}")
  tab.resize(340, 700)
  expect not tab.overflows_horizontally(css("html"))
}

// The middle of what has the focus is in the window, and not under the button that floats there.
fn expect_focus_in_sight(tab: BrowserTab, window_height: Int) {
  wait(1s)
  (focus, call) = (tab.bounding_box(css(":focus")), tab.bounding_box(css(".call")))
  middle = focus.y + focus.height / 2.0
  expect 0.0 <= middle <= F64(window_height)
  if focus != call and focus.overlaps(call) {
    expect not (call.y <= middle <= call.y + call.height)
  }
}

test "the focus can be seen after a jump to the book" {
  tab = open_tab("/")
  call_and_wait(tab)
  tab.press_in(css(".best"), "enter")
  expect_focus_in_sight(tab, 800)
}

test "the focus isn't hidden under the call button" {
  tab = open_tab("/?tiles={endless_code}")
  tab.resize(1280, 560)
  tab.press_in("Turn D", "tab")
  expect tab.is_focused("Remove D")
  expect_focus_in_sight(tab, 560)
}

test "the focus is in sight at every stop from the header to the book, and on the way back" {
  set_time_limit(120s)
  (width, height) = each((1280, 560), (640, 360))
  tab = open_tab("/?tiles={endless_code}")
  tab.store(:unsent, "finds", `{"codes":["BBrr-RRbb"]}`)
  tab.resize(width, height)
  tab.focus(css(".best"))
  while not tab.is_focused(css("#goal-4 button")) {
    tab.press("tab")
    expect_focus_in_sight(tab, height)
  }

  for key in ["enter", "tab"] {
    tab.press(key)
    expect_focus_in_sight(tab, height)
  }
}

test "the focus is in sight at every stop of the plan, and at each of its rows" {
  set_time_limit(120s)
  (width, height) = each((1280, 560), (640, 360))
  tab = open_tab("/?tiles=BRbr&plan=A-A-A-A-A-A")
  tab.resize(width, height)
  tab.focus("My plan")
  while not tab.is_focused("Fit my tiles") {
    tab.press("tab")
    expect_focus_in_sight(tab, height)
    if tab.count(css(".cell:focus")) == 0 { continue }
    for _ in 0..6 {
      tab.press("down")
      expect_focus_in_sight(tab, height)
    }
  }
}

test "random use breaks nothing" {
  set_time_limit(120s)
  open_tab("/").run_random_steps(150)
}

test "random use of a plan breaks nothing" {
  set_time_limit(120s)
  open_tab("/?tiles=BRbg-GBgr-RGrb&plan=ABC-BCA-CAB").run_random_steps(80)
}

test "the rules explain plans" {
  tab = open_tab("/")
  tab.click("Rules and hints")
  for words in ["A cross marks each clash.", "Fit my tiles repaints", "He ignores your plan"] {
    expect tab.has_text(role(:dialog), words)
  }
}

// Holds a key through three repeats. The stamp is the same after each, and is none while he works.
fn hold(tab: BrowserTab, key: Str, expected: Str) {
  tab.key_down(key)
  for _ in 0..3 {
    tab.key_repeat(key)
    expect stamp(tab) == expected
    expect tab.is_visible("Stop the search") == expected.is_empty()
  }

  tab.key_up(key)
}

test "a held I calls him once or stops him once, and a held Undo or Redo repeats" {
  set_time_limit(120s)
  tab = open_tab("/?tiles={six_tiles}")
  hold(tab, "i", "")
  wait(30s)
  expect stamp(tab) == "Score 36"
  tab.press("i")
  hold(tab, "i", "Undecided No score")

  for _ in 0..3 { tab.click("Turn A") }
  turned = bench_code(tab)
  for (modifier, code) in [("ctrl", six_tiles), ("shift", turned)] {
    tab.key_down(modifier)
    tab.key_down("z")
    for _ in 0..2 { tab.key_repeat("z") }
    tab.key_up("z")
    expect bench_code(tab) == code
  }
}

// The first tiles take him under a second, so he finishes while the key is still down.
test "whichever key calls him, and wherever the focus is, holding it calls him just once" {
  set_time_limit(120s)
  (target, key) = each(
    ("Turn A", "i"),
    (css(".call"), "i"),
    (css(".call"), "enter"),
    (size("2×2"), "i"),
    (size("2×2"), "enter"),
  )
  tab = open_tab("/")
  tab.focus(target)
  tab.key_down(key)
  var stamps = List<Text>()
  for _ in 0..20 {
    tab.key_repeat(key)
    latest = stamp(tab)
    if stamps.last() != latest { stamps.push(latest) }
    wait(100ms)
  }

  expect stamps == ["", "Score 3"]
}

test "whichever key stops him, holding it doesn't call him again" {
  tab = open_tab("/")
  tab.press_in(css(".call"), "space")
  hold(tab, each("i", "enter"), "Undecided No score")
}
