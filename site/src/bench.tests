import test_tabs { BrowserTab, css, open_blank_tab, open_tab }
import ./page_helpers { bench_code }

with test_tabs

// The player has a 4 in the book, and is working on "GBgr-RGrb", which has earned nothing yet.
fn open_unfinished_design() -> BrowserTab {
  tab = open_blank_tab()
  tab.store(:local, "book", `{"codes":["BBrr-RRbb"]}`)
  tab.visit("/")
  tab.click("Remove A")
  tab
}

test "Undo brings back your own tiles after two links" {
  tab = open_unfinished_design()
  tab.visit("/?tiles=BRbr")
  tab.visit("/?tiles=GGgg")
  tab.press("ctrl+z")
  expect bench_code(tab) == "BRbr"
  tab.press("ctrl+z")
  expect bench_code(tab) == "GBgr-RGrb"
}

test "Undo brings back your own tiles after a look at the book and a reload" {
  tab = open_unfinished_design()
  tab.click(css("#goal-4 button"))
  tab.reload()
  expect bench_code(tab) == "BBrr-RRbb"
  tab.press("ctrl+z")
  expect bench_code(tab) == "GBgr-RGrb"
}

test "Undo brings back one tab's tiles after another has saved its own" {
  other = open_tab("/?tiles=BRbr")
  tab = open_tab("/")
  tab.click("Copy A")
  other.click("Turn A")
  tab.reload()
  expect bench_code(tab) == "rBRb"
  tab.press("ctrl+z")
  expect bench_code(tab) == "BRbr-BRbr"
}
