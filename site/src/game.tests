import ./helpers { par_codes }
import ./inspection { steps_in_a_shift }
import ./marks { Mark, mark_for }
import ./shape { smallest_first }

// Each set of tiles has a different verdict, which was worked out by hand.
table Sample | code: Str                | stamp: Str {
  plain      | "BRbr"                   | "1"
  stripes    | "BRbg-GBgr-RGrb"         | "3"
  planned    | "BRbg-GBgr-RGrb/ABC-ABC" | "3"
  clashes    | "BRbg-GBgr-RGrb/A"       | "3"
  checks     | "BBrr-RRbb"              | "4"
  clashing   | "BBBB"                   | "no block"
}

type Step = adopt(Sample) | undo | redo | call | stop | finish

fn design_of(sample: Sample) -> Design {
  Design.from_code(sample.code) else panic("the test has a bad code")
}

fn shown(game: Game) -> Text {
  match game.verdict() {
    none => if game.phase is :searching(_) { "searching" } else { "nothing" }
    some(:smallest(finding)) => "{finding.score()}"
    some(:no_block) => "no block"
    some(:undecided) => "undecided"
  }
}

test "a game agrees with a plain list of designs" (steps: List<Step>) {
  var game = Game(design_of(:stripes), [])
  var samples: List<Sample> = [:stripes], at = 0, expected = "nothing"
  for step in steps {
    (was_code, was_searching) = (samples[at].code, expected == "searching")
    match step {
      :adopt(sample) => {
        game.adopt(design_of(sample))
        if sample != samples[at] {
          at += 1
          samples.truncate(at)
          samples.push(sample)
        }
      }
      :undo => {
        game.undo()
        at = max(at - 1, 0)
      }
      :redo => {
        game.redo()
        at = min(at + 1, samples.size - 1)
      }
      :call => {
        game.begin_search()
        expected = "searching"
      }
      :stop => {
        game.stop_search()
        if was_searching { expected = "undecided" }
      }
      :finish => {
        // He pauses after each of the 36 sizes.
        for _ in 0..36 { game.continue_search(steps_in_a_shift) }
        if was_searching { expected = samples[at].stamp }
      }
    }

    if samples[at].code.cut('/').0 != was_code.cut('/').0 {
      expected = if was_searching { "undecided" } else { "nothing" }
    }

    expect game.design.to_code() == samples[at].code and shown(game) == expected
  }
}

fn words_of(code: Str) -> List<Text> { code.split('-').list().map(word => "{word}") }

fn begin(words: [Text]) -> Game {
  var game = Game(Design.from_code(words.join("-")) else panic("the test has a bad code"), [])
  game.begin_search()
  game
}

fn steps_and_clipboard(game: Game) -> (Int, List<Mark>) {
  :searching(inspection) | :reported(inspection) = game.phase else panic("he hasn't been called")
  (inspection.steps, smallest_first().map(shape => mark_for(shape, inspection)))
}

// `crowded` is `plain` with copies. He keeps in step on the two, and then lays the same block from
// the first of each copy. Returns what's on show.
fn expect_same_visit(plain: [Text], crowded: [Text]) -> Text {
  var expected = begin(plain), game = begin(crowded)
  while expected.phase is :searching(_) {
    expected.continue_search(steps_in_a_shift)
    game.continue_search(steps_in_a_shift)
    expect steps_and_clipboard(game) == steps_and_clipboard(expected)
    expect shown(game) == shown(expected)
  }

  if (game.verdict(), expected.verdict()) is (some(:smallest(found)), some(:smallest(wanted))) {
    expect found.block.tiles == game.design.tiles and found.block.shape == wanted.block.shape
    expect found.block.cells == wanted.block.cells.filter_map(index => crowded.find(plain[index]))
  }

  shown(game)
}

test "copies of any tiles, in any places, change nothing" (set: u8, copies: [(u8, u8); 4]) {
  set_time_limit(120s)

  // Without its last tile, a set at par makes no block.
  var plain = words_of(par_codes[set % par_codes.size])
  if plain.size > 1 and set / par_codes.size % 3 == 1 { plain.pop() }

  var crowded = copy plain
  for (which, place) in copies[..min(4, 8 - plain.size)] {
    original = which % crowded.size
    crowded.insert(original + 1 + place % (crowded.size - original), crowded[original])
  }

  _ = expect_same_visit(plain, crowded)
}

test "a copy tips no set over the end of his shift, either way" {
  set_time_limit(120s)

  // These are the same tiles. He needs 2,999,986 steps for the first order, and 3,001,736 for the
  // second.
  (code, stamp) = each(
    ("GbGB-bbRB-RbBg-GbrB-bbrB-gGBB-RbGB", "25"),
    ("GbGB-bbRB-gGBB-RbBg-bbrB-GbrB-RbGB", "undecided"),
  )
  expect expect_same_visit(words_of(code), words_of("GbGB-{code}")) == stamp
}
