import test_tabs { BrowserTab, css, open_blank_tab, open_tab, wait }
import ./page_helpers { bench_code, call_and_wait, click_edge, stamp, tally }

with test_tabs

// Each way to change the tiles in an open page, and the tiles that it leaves after `open_midgame`.
table Way | leaves: Str {
  paint   | "bRbg-GBgr-RGrb-bbbb"
  turn    | "gBRb-GBgr-RGrb-bbbb"
  double  | "BRbg-GBgr-RGrb-bbbb-BRbg"
  remove  | "GBgr-RGrb-bbbb"
  add     | "BRbg-GBgr-RGrb-bbbb-bbbb"
  undo    | "BRbg-GBgr-RGrb"
  redo    | "BRbg-RGrb-bbbb"
  book    | "BBrr-RRbb"
}

fn change_tiles(tab: BrowserTab, way: Way) {
  match way {
    :paint => click_edge(tab, "A top")
    :turn => tab.click("Turn A")
    :double => tab.click("Copy A")
    :remove => tab.click("Remove A")
    :add => tab.click("Add a tile")
    :undo => tab.click("Undo")
    :redo => tab.click("Redo")
    :book => tab.click(css("#goal-4 button"))
  }
}

// Tiles that score 3, with a step to undo, a step to redo, and a 4 in the book.
fn open_midgame() -> BrowserTab {
  tab = open_blank_tab()
  tab.store(:local, "book", `{"codes":["BBrr-RRbb"]}`)
  tab.visit("/")
  for button in ["Add a tile", "Remove B", "Undo"] { tab.click(button) }
  tab
}

fn marks_of_a_find(tab: BrowserTab) -> List<Int> {
  [".finished", ".circled", ".crossed"].map(selector => tab.count(css(selector)))
}

test "every way of changing the tiles takes his verdict away, and is saved" {
  set_time_limit(120s)
  (tab, way) = (open_midgame(), each(Way.all))
  call_and_wait(tab)
  expect stamp(tab) == "Score 3" and marks_of_a_find(tab) == [1, 1, 3]
  change_tiles(tab, way)
  expect bench_code(tab) == way.leaves
  expect stamp(tab) == "" and marks_of_a_find(tab) == [0, 0, 0]
  tab.reload()
  expect bench_code(tab) == way.leaves
}

test "every way of changing the tiles leaves his search undecided, and out of the book" {
  set_time_limit(120s)
  (tab, way) = (open_midgame(), each(Way.all))
  tab.click("Call the inspector")
  wait(150ms)
  change_tiles(tab, way)
  wait(10s)
  expect bench_code(tab) == way.leaves
  expect stamp(tab) == "Undecided No score" and marks_of_a_find(tab) == [0, 0, 0]
  expect tally(tab) == "1 of 18 floors, 1 star"
}

test "a link's tiles get a verdict of their own" {
  tab = open_tab("/")
  call_and_wait(tab)
  tab.visit("/?tiles=BBrr-RRbb")
  expect stamp(tab) == "" and marks_of_a_find(tab) == [0, 0, 0]
  call_and_wait(tab)
  expect stamp(tab) == "Score 4"
}

test "his verdict stays if the book gives back the same tiles" {
  tab = open_tab("/")
  call_and_wait(tab)
  tab.click(css("#goal-3 button"))
  expect stamp(tab) == "Score 3"

  // Its block went in the plan, which is one step, however often it's opened.
  tab.click(css("#goal-3 button"))
  tab.click("Undo")
  expect stamp(tab) == "Score 3" and tab.is_disabled("Undo")
}

test "a change in another tab disturbs neither these tiles nor his search" {
  (tab, other) = (open_tab("/"), open_tab("/"))
  tab.click("Call the inspector")
  other.click("Remove A")
  wait(10s)
  expect bench_code(tab) == "BRbg-GBgr-RGrb" and stamp(tab) == "Score 3"
  expect bench_code(other) == "GBgr-RGrb" and stamp(other) == ""
}
