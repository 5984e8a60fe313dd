import test_tabs { BoundingBox, BrowserTab, css, open_blank_tab, open_tab, wait }
import ./page_helpers {
  bench_code, call_and_wait, cell, click_edge, expect_find, it_repeats, lay_plan, shown_plan, stamp,
  standing, tag, tally,
}

with test_tabs

// There's a cross at each of these points, and no other. A tile is 100 wide.
fn expect_crosses(tab: BrowserTab, points: [(Int, Int)]) {
  expect tab.count(css(".clash")) == points.size
  for (x, y) in points {
    expect tab.count(css(".clash[transform='translate({x} {y})'] path")) == 1
  }
}

test "a plan that repeats earns nothing, and changing it leaves his score on show" {
  tab = open_tab("/")
  tab.click("My plan")
  expect shown_plan(tab) == "xxx-xxx-xxx" and standing(tab) == "9 empty, 0 clashes"
  expect tab.is_disabled("Fit my tiles")
  lay_plan(tab, "ABC-ABC-ABC")
  wait(10s)
  expect standing(tab) == it_repeats and tab.count(css(".stamp, .frame, .finished, .tag")) == 0
  expect tally(tab) == "0 of 18 floors, 0 stars"

  call_and_wait(tab)
  expect tag(tab) == "His smallest: 3 × 1" and tab.count(css(".plan")) == 0
  tab.click("My plan")
  tab.type("Width", "2")
  expect shown_plan(tab) == "AB-AB-AB" and standing(tab) == "0 empty, 3 clashes"
  expect_crosses(tab, [(0, 50), (200, 50), (0, 150), (200, 150), (0, 250), (200, 250)])
  expect stamp(tab) == "Score 3" and tab.count(css(".frame, .finished, .tag")) == 0
  tab.type("Width", "3")
  expect shown_plan(tab) == "ABx-ABx-ABx" and standing(tab) == "3 empty, 0 clashes"
  for _ in 0..2 { tab.click("Undo") }
  expect shown_plan(tab) == "ABC-ABC-ABC" and standing(tab) == it_repeats
  expect stamp(tab) == "Score 3"

  lay_plan(tab, "A")
  expect standing(tab) == "0 empty, 1 clash"
  expect_crosses(tab, [(0, 50), (100, 50)])
  tab.click("The floor")
  expect tag(tab) == "His smallest: 3 × 1"
}

test "a clash inside is marked once, and one that wraps is marked at both ends" {
  tab = open_tab("/")
  lay_plan(tab, "AAx-xxB-xxx-xCx")
  expect standing(tab) == "8 empty, 2 clashes"
  expect_crosses(tab, [(100, 50), (150, 0), (150, 400)])
  expect tab.name_of(cell(1, 2)) == "Row 1, column 2: A, top edge clashes, left edge clashes"
  expect tab.name_of(cell(2, 1)) == "Row 2, column 1: empty"
}

test "cells follow a copy as it's painted, and not the tile that it was copied from" {
  tab = open_tab("/")
  tab.click("Copy A")
  lay_plan(tab, "ABC-DBC")
  expect standing(tab) == it_repeats
  click_edge(tab, "D right")
  expect bench_code(tab) == "BRbg-GBgr-RGrb-BBbg" and shown_plan(tab) == "ABC-DBC"
  expect_crosses(tab, [(100, 150)])
}

test "laying what's there already, or switching the room, is no step" {
  tab = open_tab("/")
  lay_plan(tab, "xxx-xxx-xxx")
  expect tab.is_disabled("Undo")
  tab.click("Lay B")
  tab.double_click(cell(2, 3))
  tab.click("Undo")
  expect shown_plan(tab) == "xxx-xxx-xxx" and tab.is_disabled("Undo")
  tab.click("Redo")
  expect shown_plan(tab) == "xxx-xxB-xxx"
}

test "a plan can be laid with only a keyboard" {
  tab = open_tab("/")
  tab.press_in("The floor", "right")
  tab.press_in("Lay C", "enter")
  tab.press_in("Empty", "tab")
  for key in [
    "enter", "right", "2", "down", "space", "left", "1", "left", "2", "1", "up", "up", "3",
  ] {
    tab.press(key)
  }

  expect shown_plan(tab) == "CBx-ACA-xxC"

  // There's no tile 4 or 0, and the letters still pick up tools.
  for key in ["4", "0", "ctrl+1", "g"] { tab.press(key) }
  expect shown_plan(tab) == "CBx-ACA-xxC" and tab.attribute("Gold", "aria-pressed") == "true"
  for key in ["delete", "up", "backspace"] { tab.press(key) }
  expect shown_plan(tab) == "CBx-ACx-xxx"
  expect tab.count(css(".cell[tabindex='0']")) == 1 and tab.attribute(cell(2, 3), "tabindex") == "0"
  tab.type("Height", "1")
  expect tab.attribute(cell(1, 3), "tabindex") == "0"
}

test "the arrows wrap round the plan, and do nothing with Ctrl" {
  tab = open_tab("/?tiles=RbrB&plan=Axx-xxx")
  tab.focus(cell(1, 1))
  for (key, row, column) in [("ctrl+right", 1, 1), ("up", 2, 1), ("left", 2, 3)] {
    tab.press(key)
    expect tab.is_focused(cell(row, column))
  }

  expect shown_plan(tab) == "Axx-xxx"
}

test "the plan is saved with the tiles, even the size of an empty one" {
  tab = open_tab("/")
  code = each("AB-xC", "xxxxx-xxxxx")
  lay_plan(tab, code)
  tab.reload()
  tab.click("My plan")
  expect shown_plan(tab) == code
}

test "designs that were saved before there were plans have an empty 3 × 3" {
  tab = open_tab("/")
  tab.store(:unsent, "designs", `{"codes":["GGgg","RRrr"]}`)
  tab.reload()
  tab.click("My plan")
  expect bench_code(tab) == "RRrr" and shown_plan(tab) == "xxx-xxx-xxx"
  tab.click(cell(1, 1))
  tab.click("Undo")
  expect tab.stored(:unsent, "designs") == `{"codes":["GGgg","RRrr/Axx-xxx-xxx","RRrr"]}`
}

test "a fit is one step, and takes his verdict away just when it changes a tile" {
  tab = open_tab("/")
  lay_plan(tab, "ABC-BCA-CAB")
  expect standing(tab) == "0 empty, 9 clashes"
  tab.click("Fit my tiles")
  expect bench_code(tab) == "gBBg-bRRb-rGGr" and standing(tab) == it_repeats
  call_and_wait(tab)
  expect tag(tab) == "His smallest: 3 × 3" and tab.count(css("#goal-9 .star")) == 1
  tab.click("My plan")
  tab.click("Fit my tiles")
  expect bench_code(tab) == "gBBg-bRRb-rGGr" and stamp(tab) == "Score 9"
  tab.click("Undo")
  expect bench_code(tab) == "BRbg-GBgr-RGrb" and shown_plan(tab) == "ABC-BCA-CAB"
  expect standing(tab) == "0 empty, 9 clashes" and stamp(tab) == ""
}

test "a fit that changes a tile leaves his search undecided" {
  tab = open_tab("/")
  lay_plan(tab, "A")
  for button in ["Call the inspector", "My plan", "Fit my tiles"] { tab.click(button) }
  wait(10s)
  expect stamp(tab) == "Undecided No score"
}

fn expect_fit(tab: BrowserTab, plan: Str, clashes: Int, fitted: Str) {
  lay_plan(tab, plan)
  expect standing(tab) == "0 empty, {clashes} clashes"
  tab.click("Fit my tiles")
  expect bench_code(tab) == fitted and shown_plan(tab) == plan
  expect standing(tab) == it_repeats and tab.count(css(".clash")) == 0
}

// He's called, and his find is on show and is all that's in the book.
fn call_for_first_find(tab: BrowserTab, width: Int, height: Int) {
  call_and_wait(tab)
  expect_find(tab, width, height)
  expect tab.texts(css("button.leaf strong")) == ["{width * height}"]
}

test "eight tiles are fitted to a 4 × 2, and score 8" {
  tab = open_tab("/?tiles=bbbb{"-bbbb".repeat(7)}")
  expect_fit(tab, "ABCD-EFGH", 16, "RBBB-GRRb-bGGr-rbbg-brrr-rggR-gBBG-BRRb")
  call_for_first_find(tab, 4, 2)
}

test "he may find a smaller block in a tile that the plan leaves out" {
  tab = open_tab("/?tiles=bbbb-bbbb-RbrB")
  expect_fit(tab, "AB-BA", 8, "rBBr-bRRb-RbrB")
  call_for_first_find(tab, 1, 1)
}

test "a fit can make copies of the plan's tiles, which keep their letters" {
  tab = open_tab("/?tiles=bbbb-bbbb-bbbb")
  expect_fit(tab, "AAB-ABC", 12, "bBBb-bBBb-bBBb")
  call_for_first_find(tab, 1, 1)
}

const six_by_six = "ABCDEF-BCDEFA-CDEFAB-DEFABC-EFABCD-FABCDE"

test "all 36 cells can be seen at once on a phone, and changed by touch" {
  set_time_limit(120s)
  tab = open_blank_tab()
  tab.add_touch_screen()
  tab.resize(340, 700)
  tab.visit("/?tiles=bbbb{"-bbbb".repeat(5)}&plan={six_by_six}")
  expect not tab.overflows_horizontally(css("html"))
  expect tab.bounding_box(css(".room")).height < 700.0
  expect tab.bounding_boxes(css(".cell")).all(box => box.width >= 44.0 and box.height >= 44.0)
  expect_all_in_room(tab)
  tab.tap("Empty")
  for row in 1..=6 {
    for column in 1..=6 { tab.tap(cell(row, column)) }
  }

  expect standing(tab) == "36 empty, 0 clashes"
}

test "the largest plan and its controls fit the room in any window" {
  set_time_limit(120s)
  tab = open_tab("/?tiles=bbbb{"-bbbb".repeat(7)}&plan={six_by_six}")
  for (width, height) in [(640, 360), (900, 700), (1060, 500), (1920, 500)] {
    tab.resize(width, height)
    expect_all_in_room(tab)
  }
}

// The space that the plan takes up, and the width of one of its cells.
fn measure_plan(plan: Str) -> (BoundingBox, F64) {
  tab = open_tab("/?tiles=RbrB&plan={plan}", browser: plan)
  (tab.bounding_box(css(".plan")), tab.bounding_box(cell(1, 1)).width.round())
}

test "every plan takes up the same space, and its cells shrink only beyond 3 × 3" {
  (lone, square, row) = (measure_plan("A"), measure_plan("AAA-AAA-AAA"), measure_plan("AAAAAA"))
  expect lone.0 == square.0 and square.0 == row.0
  expect lone.1 == square.1 and row.1 < square.1
}

fn expect_all_in_room(tab: BrowserTab) {
  room = tab.bounding_box(css(".room"))
  for box in tab.bounding_boxes(
    css(".cell, .clash, .planner button, .planner select, .planner p")
  ) {
    expect room.x <= box.x and box.x + box.width <= room.x + room.width
    expect room.y <= box.y and box.y + box.height <= room.y + room.height
  }
}

test "two tabs keep to their own plans, and a later visit can undo back to both" {
  (tab, other) = (open_tab("/?tiles=BRbr&plan=xx"), open_tab("/?tiles=BRbr&plan=xx"))
  tab.click(cell(1, 1))
  other.click(cell(1, 2))
  expect shown_plan(tab) == "Ax" and shown_plan(other) == "xA"
  later = open_tab("/")
  later.click("My plan")
  expect shown_plan(later) == "xA"
  later.click("Undo")
  expect shown_plan(later) == "Ax"
}

test "calling him from the plan brings his floor into sight on a phone" {
  tab = open_tab("/?tiles=BRbg-GBgr-RGrb&plan=ABC")
  tab.resize(340, 700)
  if each(false, true) { tab.click("Call the inspector") } else { tab.press_in(cell(1, 1), "i") }
  wait(10s)
  floor = tab.bounding_box(css(".floor"))
  expect 0.0 <= floor.y and floor.y + floor.height <= 700.0
  expect tag(tab) == "His smallest: 3 × 1"
}
