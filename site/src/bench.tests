import random
import test_tabs { BrowserTab, css, open_blank_tab, open_tab }
import ./page_helpers { bench_code, cell, click_edge }

with test_tabs

// The player has a 4 in the book, and is working on "GBgr-RGrb", which has earned nothing yet.
fn open_unfinished_design() -> BrowserTab {
  tab = open_blank_tab()
  tab.store(:local, "book", `{"codes":["BBrr-RRbb"]}`)
  tab.visit("/")
  tab.click("Remove A")
  tab
}

test "Undo brings back your own tiles after two links" {
  tab = open_unfinished_design()
  tab.visit("/?tiles=BRbr")
  tab.visit("/?tiles=GGgg")
  tab.press("ctrl+z")
  expect bench_code(tab) == "BRbr"
  tab.press("ctrl+z")
  expect bench_code(tab) == "GBgr-RGrb"
}

test "Undo brings back your own tiles after a look at the book and a reload" {
  tab = open_unfinished_design()
  tab.click(css("#goal-4 button"))
  tab.reload()
  expect bench_code(tab) == "BBrr-RRbb"
  tab.press("ctrl+z")
  expect bench_code(tab) == "GBgr-RGrb"
}

test "Undo brings back one tab's tiles after another has saved its own" {
  other = open_tab("/?tiles=BRbr")
  tab = open_tab("/")
  tab.click("Copy A")
  other.click("Turn A")
  tab.reload()
  expect bench_code(tab) == "rBRb"
  tab.press("ctrl+z")
  expect bench_code(tab) == "BRbr-BRbr"
}

test "a design that an earlier version saved is taken up, and kept" {
  tab = open_blank_tab()
  tab.store(:local, "design", `"GGgg-RRrr"`)
  tab.visit("/")
  expect bench_code(tab) == "GGgg-RRrr"
  tab.visit("/?tiles=BRbr")
  tab.reload()
  tab.click("Undo")
  expect bench_code(tab) == "GGgg-RRrr" and tab.is_disabled("Undo")
}

test "a damaged code among the saved designs spoils no others" {
  tab = open_tab("/")
  tab.store(:unsent, "designs", `{"codes":["GGgg","","RRrr","BRb"]}`)
  tab.reload()
  expect bench_code(tab) == "RRrr"
  tab.click("Undo")
  expect bench_code(tab) == "GGgg" and tab.is_disabled("Undo")
}

test "a design that couldn't be saved is saved with the next, once there's room" {
  tab = open_unfinished_design()
  tab.set_storage_full(true)
  tab.click("Remove A")
  tab.set_storage_full(false)
  tab.click(css("#goal-4 button"))
  tab.reload()
  tab.click("Undo")
  expect bench_code(tab) == "RGrb"
}

test "designs that come back late are shown, unless the tab is already in use" {
  rescued = `{"codes":["GGgg","RRrr"]}`
  (idle, linked, edited) = (open_tab("/"), open_tab("/?tiles=BRbg-GBgr-RGrb"), open_tab("/"))
  edited.click("Remove A")
  idle.store(:unsent, "designs", rescued)
  expect [idle, linked, edited].map(bench_code) == ["RRrr", "BRbg-GBgr-RGrb", "GBgr-RGrb"]
  idle.click("Undo")
  expect bench_code(idle) == "GGgg"
}

type Action = paint | turn | link | book | undo | redo | reload

fn perform(tab: BrowserTab, chosen: Action) {
  match chosen {
    :paint => click_edge(tab, "A top")
    :turn => tab.click("Turn A")
    :link => tab.visit("/?tiles=BRbr")
    :book => tab.click(css("#goal-4 button"))
    :undo => tab.press("ctrl+z")
    :redo => tab.press("ctrl+shift+z")
    :reload => tab.reload()
  }
}

// A few seeds stand in for a parameter, whose 200 runs would take minutes.
test "whatever two tabs do, a later visit can undo back to every design" {
  set_time_limit(120s)
  var dice = random.new(each(1, 2, 3, 4))
  tabs = [open_unfinished_design(), open_tab("/")]
  var made = Set<Text>()
  made.add("BRbg-GBgr-RGrb")
  made.add("GBgr-RGrb")
  for _ in 0..25 {
    tab = tabs[dice.below(tabs.size)]
    perform(tab, Action.all[dice.below(Action.all.size)])
    made.add(bench_code(tab))
  }

  for tab in tabs { tab.close() }

  later = open_tab("/")
  var reached = Set.of([bench_code(later)])
  while later.is_enabled("Undo") {
    later.click("Undo")
    reached.add(bench_code(later))
  }

  expect reached == made
}

test "after a reload, Undo goes by when each design was last on the workbench" {
  tab = open_tab("/")
  for button in ["Add a tile", "Add a tile", "Undo"] { tab.click(button) }
  tab.reload()
  expect bench_code(tab) == "BRbg-GBgr-RGrb-bbbb"
  tab.click("Undo")
  expect bench_code(tab) == "BRbg-GBgr-RGrb-bbbb-bbbb"
  tab.click("Undo")
  expect bench_code(tab) == "BRbg-GBgr-RGrb"
}

test "a tab follows another until it's used, even by a move that changes nothing" {
  (button, key, is_use) = each(
    ("Gold", "ctrl+z", false),
    ("Lay B", "ctrl+shift+z", false),
    ("Empty", "enter", true),
    ("Gold", "i", true),
  )
  (tab, other) = (open_tab("/"), open_tab("/"))
  tab.click("My plan")
  tab.click(button)
  tab.press_in(cell(1, 1), key)
  other.click("Remove A")
  expect bench_code(tab) == if is_use { "BRbg-GBgr-RGrb" } else { "GBgr-RGrb" }
}
