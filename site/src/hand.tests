import random
import test_tabs { BrowserTab, css, open_tab }
import ./design { tile_name }
import ./helpers { six_tiles, tiles_of, words_of }
import ./page_helpers { bench_code, cell, it_repeats, shown_plan, standing }

// Each of B, R and G stands for a tile.
fn rack(letters: Str) -> List<Tile> {
  tiles_of(letters.bytes.map(letter => "{Char(letter)}bbb").join("-"))
}

fn followed(held: Int, before: Str, after: Str) -> Int {
  follow(held, rack(before), rack(after), :unknown)
}

test "the hand is on the very same copy wherever that can be told" {
  expect followed(1, "BRR", "RR") == 0 and followed(0, "RR", "BRR") == 1
  expect followed(2, "RBR", "BR") == 1 and followed(1, "BR", "RBR") == 2
}

test "a copy that comes or goes beside the tile in hand leaves one of them in hand" {
  expect followed(1, "RRB", "RB") == 0 and followed(0, "RRB", "RB") == 0
  expect followed(1, "BR", "BRR") == 1
}

test "the hand keeps its letter, or the last, if its tile has gone or more than one has changed" {
  expect followed(1, "BRG", "BG") == 1 and followed(2, "BRG", "BR") == 1
  expect followed(1, "BRG", "RB") == 1 and followed(2, "BRG", "G") == 0
}

test "a removal that's known leaves the very same copy in hand, and an adoption the same letter" {
  (four, three) = (rack("RRRB"), rack("RRB"))
  expect [0, 1, 2].map(removed => follow(1, four, three, :change(:remove(removed)))) == [0, 1, 1]
  expect [2, 3].map(held => follow(held, rack("GBRR"), rack("BRR"), :adoption)) == [2, 2]
}

// The letter that's picked, or "Empty". The hint has to agree.
fn in_hand(tab: BrowserTab) -> Text {
  [name] = tab.texts(css(".palette [aria-pressed='true']")) else panic("not just one is picked")
  hint = if name == "Empty" { "empty it." } else { "lay {name} in it." }
  expect tab.has_text(css(".hint"), "Click a cell to {hint}")
  name
}

// Presses each button, and returns what's then in hand.
fn in_hand_after(tab: BrowserTab, buttons: [Text]) -> Text {
  for button in buttons { tab.click(button) }
  in_hand(tab)
}

test "the tile in hand stays there as another is removed, and as that's undone and redone"
    with test_tabs {
  tab = open_tab("/?tiles={six_tiles}")
  expect in_hand_after(tab, ["My plan", "Lay C", cell(1, 1), "Remove A"]) == "B"
  tab.click(cell(1, 2))
  expect shown_plan(tab) == "BBx-xxx-xxx"
  expect in_hand_after(tab, ["Undo", "Undo"]) == "C" and shown_plan(tab) == "Cxx-xxx-xxx"
  expect in_hand_after(tab, ["Redo"]) == "B"
  expect in_hand_after(tab, ["Remove E"]) == "B"
}

test "a removed tile's letter stays in hand, or else the last, and an added tile doesn't take it"
    with test_tabs {
  tab = open_tab("/?tiles={six_tiles}")
  expect in_hand_after(tab, ["My plan", "Lay F", "Remove F"]) == "E"
  expect in_hand_after(tab, ["Add a tile"]) == "E"
  expect in_hand_after(tab, ["Lay C", "Remove C"]) == "C"
  expect bench_code(tab) == "GBBG-bRRb-gbbg-BrrB-bbbb"
  expect in_hand_after(tab, ["Empty", "Remove A"]) == "Empty"
}

test "if the tile in hand is removed, the last one is in hand" with test_tabs {
  tab = open_tab("/")
  for button in ["My plan", "Lay C", "Remove C", cell(1, 1)] { tab.click(button) }
  expect shown_plan(tab) == "Bxx-xxx-xxx" and tab.attribute("Lay B", "aria-pressed") == "true"
}

const floor_code = "BRbg-GBgr-RGrb"

// The tiles are the floor's and one more, so that opening the floor looks like a removal.
fn open_with_a_floor() -> BrowserTab {
  tab = open_tab("/?tiles=GGgg-{floor_code}")
  tab.store(:unsent, "finds", "\{\"codes\":[\"{floor_code}\"]}")
  tab.click("My plan")
  tab
}

test "a floor from the book keeps the letter in hand, and so do its Undo and Redo" with test_tabs {
  (picked, kept) = each(("B", "B"), ("D", "C"))
  tab = open_with_a_floor()
  tab.click("Lay {picked}")
  for button in [css("#goal-3 button"), "Undo", "Redo"] {
    expect in_hand_after(tab, [button]) == kept
  }
}

test "the tile in hand stays there through a removal before a reload, or in another tab"
    with test_tabs {
  tab = open_tab("/?tiles={six_tiles}")
  tab.click("Remove A")
  tab.reload()
  expect in_hand_after(tab, ["My plan", "Lay B", "Undo"]) == "C"

  idle = open_tab("/")
  expect in_hand_after(idle, ["My plan", "Lay C"]) == "C"
  tab.click("Remove B")
  expect in_hand(idle) == "B"
}

test "undoing a link keeps the letter in hand, but after a reload it looks like a removal"
    with test_tabs {
  (is_reloaded, held) = each((false, "C"), (true, "B"))
  tab = open_tab("/?tiles=GGgg-{floor_code}")
  if is_reloaded { tab.reload() }
  expect in_hand_after(tab, ["My plan", "Lay C", "Undo"]) == held and bench_code(tab) == floor_code
}

test "a tile that Undo takes out of your hand isn't put back in it by Redo" with test_tabs {
  tab = open_tab("/")
  expect in_hand_after(tab, ["My plan", "Add a tile", "Lay D", cell(1, 1), "Undo"]) == "D"
  for button in ["Undo", "Redo", "Redo"] { expect in_hand_after(tab, [button]) == "C" }
  expect shown_plan(tab) == "Dxx-xxx-xxx"
}

type Action = pick | remove | add | duplicate | turn | book | undo | redo

// A few seeds stand in for a parameter, whose 200 runs would take minutes.
test "whatever is done to the other tiles, the same one stays in hand" with test_tabs {
  set_time_limit(120s)
  var dice = random.new(each(1, 2, 3, 4))
  tab = open_with_a_floor()

  // Each tile that's ever made has a number of its own, and each step of history has a rack of
  // them.
  var racks: List<List<Int>> = [[0, 1, 2, 3]], at = 0, held = 0
  for turn in 1..=50 {
    (before, words) = (copy racks[at], words_of(bench_code(tab)))
    (index, fresh) = (dice.below(words.size), 10 * turn)
    name = tile_name(index)
    var made: List<Int>? = none
    chosen = if dice.below(3) == 0 {
      Action.remove
    } else {
      Action.all[dice.below(Action.all.size)]
    }

    match chosen {
      :pick => {
        tab.click("Lay {name}")
        held = index
      }
      :remove if words.size > 2 => {
        tab.click("Remove {name}")
        made = before.filter(number => number != before[index])
      }
      :add | :duplicate | :remove if words.size < 8 => {
        tab.click(if chosen == :add { "Add a tile" } else { "Copy {name}" })
        made = before + [fresh]
      }
      :turn if words[index] != "bbbb" => {
        tab.click("Turn {name}")
        made = before
      }
      :book if words.join("-") != floor_code or standing(tab) != it_repeats => {
        tab.click(css("#goal-3 button"))
        made = [fresh, fresh + 1, fresh + 2]
      }
      :undo if at > 0 => {
        tab.click("Undo")
        at -= 1
      }
      :redo if at + 1 < racks.size => {
        tab.click("Redo")
        at += 1
      }
      else => continue
    }

    if made is some(rack) {
      at += 1
      racks.truncate(at)
      racks.push(rack)
    }

    numbers = racks[at]
    expected = numbers.find(before[held]) else min(held, numbers.size - 1)
    shown = Int(in_hand(tab)[0] - 'A')

    // Undo and Redo may pick the wrong one of two copies that stand side by side.
    is_copy = chosen is :undo | :redo
      and (shown - expected).abs() == 1
      and words_of(bench_code(tab))[shown] == words[held]
    expect shown == expected or is_copy
    held = shown
  }
}
