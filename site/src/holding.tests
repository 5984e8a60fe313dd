import test_tabs { BrowserTab, css, open_tab }
import ./helpers { six_tiles }
import ./page_helpers { bench_code, cell, shown_plan }

with test_tabs

// The letter that's picked, or "Empty". The hint has to agree.
fn in_hand(tab: BrowserTab) -> Text {
  [name] = tab.texts(css(".palette [aria-pressed='true']")) else panic("not just one is picked")
  hint = if name == "Empty" { "empty it." } else { "lay {name} in it." }
  expect tab.has_text(css(".hint"), "Click a cell to {hint}")
  name
}

// Presses each button, and returns what's then in hand.
fn after(tab: BrowserTab, buttons: [Text]) -> Text {
  for button in buttons { tab.click(button) }
  in_hand(tab)
}

test "the tile in hand stays there as another is removed, and as that's undone and redone" {
  tab = open_tab("/?tiles={six_tiles}")
  expect after(tab, ["My plan", "Lay C", cell(1, 1), "Remove A"]) == "B"
  tab.click(cell(1, 2))
  expect shown_plan(tab) == "BBx-xxx-xxx"
  expect after(tab, ["Undo", "Undo"]) == "C" and shown_plan(tab) == "Cxx-xxx-xxx"
  expect after(tab, ["Redo"]) == "B"
  expect after(tab, ["Remove E"]) == "B"
}

test "a removed tile's letter stays in hand, or else the last, and an added tile doesn't take it" {
  tab = open_tab("/?tiles={six_tiles}")
  expect after(tab, ["My plan", "Lay F", "Remove F"]) == "E"
  expect after(tab, ["Add a tile"]) == "E"
  expect after(tab, ["Lay C", "Remove C"]) == "C"
  expect bench_code(tab) == "GBBG-bRRb-gbbg-BrrB-bbbb"
  expect after(tab, ["Empty", "Remove A"]) == "Empty"
}
