import ./helpers { design_of, just_in_time_code, par_codes, too_late_code, words_of }
import ./inspection { steps_in_a_shift }
import ./marks { Mark, mark_for }
import ./shape { largest, smallest_first }

// Each set of tiles has a different verdict, which was worked out by hand. It makes a block of just
// those sizes whose sides are multiples of its period's.
table Sample | code: Str                | stamp: Str | period: (Int, Int) {
  plain      | "BRbr"                   | "1"        | (1, 1)
  stripes    | "BRbg-GBgr-RGrb"         | "3"        | (3, 1)
  planned    | "BRbg-GBgr-RGrb/ABC-ABC" | "3"        | (3, 1)
  clashes    | "BRbg-GBgr-RGrb/A"       | "3"        | (3, 1)
  checks     | "BBrr-RRbb"              | "4"        | (2, 2)
  clashing   | "BBBB"                   | "no block" | (7, 7)
}

type Step = adopt(Sample) | undo | redo | call | choose(Shape) | stop | settle_one | finish

fn shown(game: Game) -> Text {
  match game.verdict() {
    none => if game.phase is :searching(_) { "searching" } else { "nothing" }
    some(:smallest(finding)) => "{finding.score()}"
    some(:no_block) => "no block"
    some(:undecided) => "undecided"
  }
}

// The size that he has answered for, and whether it has a block.
fn answer_shown(game: Game) -> (Shape, Bool)? {
  game.answer().map(answer => match answer {
    :made(block) => (block.shape, true)
    :unmade(shape) => (shape, false)
  })
}

fn has_block(sample: Sample, shape: Shape) -> Bool {
  shape.width % sample.period.0 == 0 and shape.height % sample.period.1 == 0
}

test "a game agrees with a plain list of designs" (steps: List<Step>) {
  var game = Game(design_of(Sample.stripes.code), [])
  var samples: List<Sample> = [:stripes], at = 0, expected = "nothing"
  var chosen: Shape? = none, is_answered = false
  for step in steps {
    (was_code, was_searching) = (samples[at].code, expected == "searching")
    match step {
      :adopt(sample) => {
        game.adopt(design_of(sample.code))
        if sample != samples[at] {
          at += 1
          samples.truncate(at)
          samples.push(sample)
        }
      }
      :undo => {
        game.undo()
        at = max(at - 1, 0)
      }
      :redo => {
        game.redo()
        at = min(at + 1, samples.size - 1)
      }
      :call => {
        game.begin_search()
        expected = "searching"
        chosen = none
      }
      :choose(shape) => {
        expect game.choose_size(shape) == not was_searching
        expected = "searching"
        if not was_searching {
          chosen = shape
          is_answered = false
        }
      }
      :settle_one => {
        game.continue_search(steps_in_a_shift)
        if was_searching {
          is_answered = true
          if game.phase is :reported(_) { expected = samples[at].stamp }
        }
      }
      :stop => {
        game.stop_search()
        if was_searching { expected = "undecided" }
      }
      :finish => {
        // He pauses after each of the 36 sizes.
        for _ in 0..36 { game.continue_search(steps_in_a_shift) }
        if was_searching {
          is_answered = true
          expected = samples[at].stamp
        }
      }
    }

    if samples[at].code.cut('/').0 != was_code.cut('/').0 {
      expected = if was_searching { "undecided" } else { "nothing" }
      chosen = none
    }

    expect game.design().to_code() == samples[at].code and shown(game) == expected
    answered = if is_answered { chosen } else { none }
    expect answer_shown(game) == answered.map(shape => (shape, has_block(samples[at], shape)))
  }
}

fn begin(words: [Text]) -> Game {
  var game = Game(design_of(words.join("-")), [])
  game.begin_search()
  game
}

fn steps_and_clipboard(game: Game) -> (Int, List<Mark>) {
  inspection = game.phase.inspection() else panic("he hasn't been called")
  (inspection.steps, smallest_first().map(shape => mark_for(shape, inspection)))
}

// `crowded` is `plain` with copies. He keeps in step on the two, and then lays the same block from
// the first of each copy. Returns what's on show.
fn expect_same_visit(plain: [Text], crowded: [Text]) -> Text {
  var expected = begin(plain), game = begin(crowded)
  while expected.phase is :searching(_) {
    expected.continue_search(steps_in_a_shift)
    game.continue_search(steps_in_a_shift)
    expect steps_and_clipboard(game) == steps_and_clipboard(expected)
    expect shown(game) == shown(expected)
  }

  if (game.verdict(), expected.verdict()) is (some(:smallest(found)), some(:smallest(wanted))) {
    expect found.block.tiles == game.design().tiles and found.block.shape == wanted.block.shape
    expect found.block.cells == wanted.block.cells.filter_map(index => crowded.find(plain[index]))
  }

  shown(game)
}

test "copies of any tiles, in any places, change nothing" (set: u8, copies: [(u8, u8); 4]) {
  set_time_limit(120s)

  // Without its last tile, a set at par makes no block.
  var plain = words_of(par_codes[set % par_codes.size])
  if plain.size > 1 and set / par_codes.size % 3 == 1 { plain.pop() }

  var crowded = copy plain
  for (which, place) in copies[..min(4, 8 - plain.size)] {
    original = which % crowded.size
    crowded.insert(original + 1 + place % (crowded.size - original), crowded[original])
  }

  _ = expect_same_visit(plain, crowded)
}

test "a copy tips no set over the end of his shift, either way" {
  set_time_limit(120s)
  (code, stamp) = each((just_in_time_code, "25"), (too_late_code, "undecided"))
  expect expect_same_visit(words_of(code), words_of("GbGB-{code}")) == stamp
}

fn choose(code: Str, shape: Shape) -> Game {
  var game = Game(design_of(code), [])
  game.choose_size(shape)
  game
}

test "every size gets the right answer, which stays to the end of the visit" {
  sample = each(Sample.all)
  for shape in smallest_first() {
    var game = choose(sample.code, shape)
    expect game.answer() is none
    while game.phase is :searching(_) {
      game.continue_search(steps_in_a_shift)
      expect answer_shown(game) == (shape, has_block(sample, shape))
    }

    expect shown(game) == sample.stamp
  }
}

test "a size with a block is marked as one, and circled only if it proves the smallest" {
  (shape, last_mark) = each((Shape { width: 3, height: 1 }, Mark.circled), (largest, Mark.made))
  var game = choose(Sample.stripes.code, shape), marks = List<Mark>()
  while game.phase is :searching(_) {
    game.continue_search(steps_in_a_shift)
    inspection = game.phase.inspection() else panic("he has gone")
    marks.push(mark_for(shape, inspection))
  }

  expect marks.pop() == last_mark
  expect marks.size >= 3 and marks.all(mark => mark == :made)
}

test "a block of the chosen size names the first of each copy on the workbench" {
  var game = choose("BRbg-BRbg-GBgr-GBgr-RGrb", Shape { width: 6, height: 1 })
  game.continue_search(steps_in_a_shift)
  expect game.answer() is some(:made(block)) and block.cells == [0, 2, 4, 0, 2, 4]
}
