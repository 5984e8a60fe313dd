// A page test can't kill the browser, or hold back what it recovers. test/crash.mjs does both.
import test_tabs { css, open_tab }
import ./helpers { design_of }
import ./page_helpers { bench_code, call_and_wait }
import ./shape { largest }

// A browser that's killed loses its latest writes to `:local`, and here they're all recent.
test "a find and a design outlast a crash of the browser" with test_tabs {
  tab = open_tab("/")
  tab.click("Copy A")
  call_and_wait(tab)
  for key in tab.stored_keys(:local) { tab.store(:local, key, none, is_heard: false) }
  tab.reload()
  expect tab.texts(css(".best")) == ["Best 3 of 36"]
  expect bench_code(tab) == "BRbg-GBgr-RGrb-BRbg"
}

// The page opened with "bbbb" on show, and then "GGgg" and "RRrr" came back. Returns the design
// after the replay and each that Undo gives, and then the designs that are to be saved.
fn replayed(moves: [Move]) -> (Text, Text) {
  var page = Game(design_of("bbbb"), []), early_moves = List<EarlyMove>()
  for move in moves {
    early_moves.push(EarlyMove { move, shown: page.design() })
    move.make(edit page)
  }

  Replay { game, visited } = replay(early_moves, Recent { codes: ["GGgg", "RRrr"] }.to_game())
  var undone = copy game, codes: List<Text> = [game.design().to_code()], saved = Recent {}
  while undone.undo() { codes.push(undone.design().to_code()) }
  for design in visited { saved.remember(design) }
  (codes.join(" "), saved.codes.join(" "))
}

test "an early edit or call brings the design that was on show, on top of what came back" {
  expect replayed([:apply(:add)]) == ("bbbb-bbbb bbbb RRrr GGgg", "bbbb bbbb-bbbb")
  expect replayed([each(Move.call, Move.choose_size(largest))]) == ("bbbb RRrr GGgg", "bbbb")
}

test "an early link goes straight on top of what came back, and its Undo gives that" {
  link = Move.adopt(design_of("BRbr"))
  expect replayed([link]) == ("BRbr RRrr GGgg", "BRbr")
  expect replayed([link, :undo]) == ("RRrr GGgg", "BRbr RRrr")
  expect replayed([link, :undo, :redo]) == ("BRbr RRrr GGgg", "RRrr BRbr")
}

test "an early link counts though it changed nothing, and is no step if it's what came back" {
  expect replayed([:adopt(design_of("bbbb"))]) == ("bbbb RRrr GGgg", "bbbb")
  expect replayed([:adopt(design_of("RRrr"))]) == ("RRrr GGgg", "RRrr")
}
