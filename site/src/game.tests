import ./inspection { steps_in_a_shift }

// Each has a different verdict, which was worked out by hand.
table Sample | code: Str        | stamp: Str {
  plain      | "BRbr"           | "1"
  stripes    | "BRbg-GBgr-RGrb" | "3"
  checks     | "BBrr-RRbb"      | "4"
  clashing   | "BBBB"           | "no block"
}

type Step = adopt(Sample) | undo | redo | call | stop | finish

fn design_of(sample: Sample) -> Design {
  Design.from_code(sample.code) else panic("the test has a bad code")
}

fn shown(game: Game) -> Text {
  match game.verdict() {
    none => if game.phase is :searching(_) { "searching" } else { "nothing" }
    some(:smallest(finding)) => "{finding.score()}"
    some(:no_block) => "no block"
    some(:undecided) => "undecided"
  }
}

test "a game agrees with a plain list of designs" (steps: List<Step>) {
  var game = Game(design_of(:stripes), [])
  var samples: List<Sample> = [:stripes], at = 0, expected = "nothing"
  for step in steps {
    (was_at, was_searching) = (at, expected == "searching")
    match step {
      :adopt(sample) => {
        game.adopt(design_of(sample))
        if sample != samples[at] {
          at += 1
          samples.truncate(at)
          samples.push(sample)
        }
      }
      :undo => {
        game.undo()
        at = max(at - 1, 0)
      }
      :redo => {
        game.redo()
        at = min(at + 1, samples.size - 1)
      }
      :call => {
        game.begin_search()
        expected = "searching"
      }
      :stop => {
        game.stop_search()
        if was_searching { expected = "undecided" }
      }
      :finish => {
        // He pauses after each of the 36 sizes.
        for _ in 0..36 { game.continue_search(steps_in_a_shift) }
        if was_searching { expected = samples[at].stamp }
      }
    }

    if at != was_at {
      expected = if was_searching { "undecided" } else { "nothing" }
    }

    expect game.design.to_code() == samples[at].code and shown(game) == expected
  }
}
