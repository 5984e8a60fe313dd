import random
import test_tabs { BrowserTab, css, open_tab }
import ./design { tile_name }
import ./helpers { six_tiles, words_of }
import ./page_helpers { bench_code, cell, it_repeats, shown_plan, standing }

with test_tabs

// The letter that's picked, or "Empty". The hint has to agree.
fn in_hand(tab: BrowserTab) -> Text {
  [name] = tab.texts(css(".palette [aria-pressed='true']")) else panic("not just one is picked")
  hint = if name == "Empty" { "empty it." } else { "lay {name} in it." }
  expect tab.has_text(css(".hint"), "Click a cell to {hint}")
  name
}

// Presses each button, and returns what's then in hand.
fn after(tab: BrowserTab, buttons: [Text]) -> Text {
  for button in buttons { tab.click(button) }
  in_hand(tab)
}

test "the tile in hand stays there as another is removed, and as that's undone and redone" {
  tab = open_tab("/?tiles={six_tiles}")
  expect after(tab, ["My plan", "Lay C", cell(1, 1), "Remove A"]) == "B"
  tab.click(cell(1, 2))
  expect shown_plan(tab) == "BBx-xxx-xxx"
  expect after(tab, ["Undo", "Undo"]) == "C" and shown_plan(tab) == "Cxx-xxx-xxx"
  expect after(tab, ["Redo"]) == "B"
  expect after(tab, ["Remove E"]) == "B"
}

test "a removed tile's letter stays in hand, or else the last, and an added tile doesn't take it" {
  tab = open_tab("/?tiles={six_tiles}")
  expect after(tab, ["My plan", "Lay F", "Remove F"]) == "E"
  expect after(tab, ["Add a tile"]) == "E"
  expect after(tab, ["Lay C", "Remove C"]) == "C"
  expect bench_code(tab) == "GBBG-bRRb-gbbg-BrrB-bbbb"
  expect after(tab, ["Empty", "Remove A"]) == "Empty"
}

const floor_code = "BRbg-GBgr-RGrb"

// The tiles are the floor's and one more, so that opening the floor looks like a removal.
fn open_with_a_floor() -> BrowserTab {
  tab = open_tab("/?tiles=GGgg-{floor_code}")
  tab.store(:unsent, "finds", "\{\"codes\":[\"{floor_code}\"]}")
  tab.click("My plan")
  tab
}

test "a floor from the book keeps the letter in hand, and so do its Undo and Redo" {
  (picked, kept) = each(("B", "B"), ("D", "C"))
  tab = open_with_a_floor()
  tab.click("Lay {picked}")
  for button in [css("#goal-3 button"), "Undo", "Redo"] { expect after(tab, [button]) == kept }
}

test "the tile in hand stays there through a removal before a reload, or in another tab" {
  tab = open_tab("/?tiles={six_tiles}")
  tab.click("Remove A")
  tab.reload()
  expect after(tab, ["My plan", "Lay B", "Undo"]) == "C"

  idle = open_tab("/")
  expect after(idle, ["My plan", "Lay C"]) == "C"
  tab.click("Remove B")
  expect in_hand(idle) == "B"
}

test "undoing a link keeps the letter in hand, but after a reload it looks like a removal" {
  (is_reloaded, held) = each((false, "C"), (true, "B"))
  tab = open_tab("/?tiles=GGgg-{floor_code}")
  if is_reloaded { tab.reload() }
  expect after(tab, ["My plan", "Lay C", "Undo"]) == held and bench_code(tab) == floor_code
}

test "a tile that Undo takes out of your hand isn't put back in it by Redo" {
  tab = open_tab("/")
  expect after(tab, ["My plan", "Add a tile", "Lay D", cell(1, 1), "Undo"]) == "D"
  for button in ["Undo", "Redo", "Redo"] { expect after(tab, [button]) == "C" }
  expect shown_plan(tab) == "Dxx-xxx-xxx"
}

type Move = pick | remove | add | duplicate | turn | book | undo | redo

// A few seeds stand in for a parameter, whose 200 runs would take minutes.
test "whatever is done to the other tiles, the same one stays in hand" {
  set_time_limit(120s)
  var dice = random.new(each(1, 2, 3, 4))
  tab = open_with_a_floor()

  // Each tile that's ever made has a number of its own, and each step of history has a rack of
  // them.
  var racks: List<List<Int>> = [[0, 1, 2, 3]], at = 0, held = 0
  for turn in 1..=50 {
    (before, words) = (copy racks[at], words_of(bench_code(tab)))
    (index, fresh) = (dice.below(words.size), 10 * turn)
    name = tile_name(index)
    var made: List<Int>? = none
    move = if dice.below(3) == 0 { Move.remove } else { Move.all[dice.below(Move.all.size)] }
    match move {
      :pick => {
        tab.click("Lay {name}")
        held = index
      }
      :remove if words.size > 2 => {
        tab.click("Remove {name}")
        made = before.filter(number => number != before[index])
      }
      :add | :duplicate | :remove if words.size < 8 => {
        tab.click(if move == :add { "Add a tile" } else { "Copy {name}" })
        made = before + [fresh]
      }
      :turn if words[index] != "bbbb" => {
        tab.click("Turn {name}")
        made = before
      }
      :book if words.join("-") != floor_code or standing(tab) != it_repeats => {
        tab.click(css("#goal-3 button"))
        made = [fresh, fresh + 1, fresh + 2]
      }
      :undo if at > 0 => {
        tab.click("Undo")
        at -= 1
      }
      :redo if at + 1 < racks.size => {
        tab.click("Redo")
        at += 1
      }
      else => continue
    }

    if made is some(rack) {
      at += 1
      racks.truncate(at)
      racks.push(rack)
    }

    numbers = racks[at]
    expected = numbers.find(before[held]) else min(held, numbers.size - 1)
    shown = Int(in_hand(tab)[0] - 'A')

    // Undo and Redo may pick the wrong one of two copies that stand side by side.
    is_copy = move is :undo | :redo
      and (shown - expected).abs() == 1
      and words_of(bench_code(tab))[shown] == words[held]
    expect shown == expected or is_copy
    held = shown
  }
}
