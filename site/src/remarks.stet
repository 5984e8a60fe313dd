// What the inspector says, and how he feels about it.
import ./block { is_ruled_out }
import ./game { Game, Phase }
import ./inspection { Answer, Finding, Inspection, steps_in_a_shift }
import ./shape { Shape, comes_before, largest }

pub type Mood = stern | peering | smug | wary | rattled | outwitted | weary

// The quip is in his own voice, the detail gives the facts, and any advice follows them.
pub data Remark { mood: Mood, quip: Text, detail: Text, advice: Text? = none }

pub fn remark_on(phase: Phase) -> Remark {
  match phase {
    :away => Remark {
      mood: :stern,
      quip: "I can't abide a floor that repeats too soon.",
      detail: "Design your tiles, and then call him. You score a point for each tile in the smallest repeating block that he can make from them.",
    }
    :searching(inspection) => Remark {
      mood: :peering,
      quip: "Hmm. Hmmmm.",
      detail: doing(inspection),
    }
    :interrupted => undecided(
      "You've changed them under my very nose!",
      "The tiles changed before he had finished.",
    )
    :reported(inspection) => report_on(inspection)
  }
}

fn doing(inspection: Inspection) -> Text {
  if inspection.chosen is some(shape) and inspection.answer() is none {
    return "He's trying {shape.label()} first, as you asked."
  }

  "He's trying every size of block, from the smallest up."
}

pub fn words_for(answer: Answer) -> Text {
  match answer {
    :made(block) => "Your tiles make a block of {block.shape.label()}."
    :unmade(shape) => "Your tiles make no block of {shape.label()}."
  }
}

// Whichever size he names, what he says of it is true of the tiles on the workbench.
pub proof fn his_answer_is_true(game: Game, answer: Answer, shape: Shape) {
  require game.answer() == answer
  claim if words_for(answer) == "Your tiles make a block of {shape.label()}." {
    not is_ruled_out(game.design().tiles, shape)
  }

  claim if words_for(answer) == "Your tiles make no block of {shape.label()}." {
    is_ruled_out(game.design().tiles, shape)
  }
}

// When his shift ends, he blames the tiles only if he has ruled out every size that usually comes
// before a chosen one. Otherwise the choice may be what cost the score.
pub proof fn his_advice_is_fair(inspection: Inspection) {
  spec remark = remark_on(:reported(inspection))
  spec is_out_of_time = inspection.verdict() is :undecided and inspection.steps == 3_000_000
  spec has_skipped_a_size = inspection.chosen is some(chosen) and any shape: Shape {
    comes_before(shape, chosen) and not inspection.ruled_out().has(shape)
  }

  claim (remark.quip == "Five o'clock. Next time, bring fewer tiles.")
    == (is_out_of_time and not has_skipped_a_size)
  claim (remark.quip == "Five o'clock.") == (is_out_of_time and has_skipped_a_size)
  claim if is_out_of_time and has_skipped_a_size {
    remark.advice == "He may finish if you call him without choosing a size."
  } else {
    remark.advice is none
  }
}

fn report_on(inspection: Inspection) -> Remark {
  progress = "with {inspection.ruled_out().size} of the 36 sizes ruled out"
  match inspection.verdict() {
    :smallest(finding) => appraise(finding)
    :no_block => Remark {
      mood: :wary,
      quip: "I don't pass what I can't measure.",
      detail: "No block up to {largest.label()} repeats, so there's nothing to score. Either these tiles can't cover a floor, or their pattern is too long for his ruler.",
    }
    :undecided if inspection.can_go_on() =>
      undecided("I hadn't finished!", "You stopped him {progress}.")
    :undecided => {
      reason = "His shift ended after {steps_in_a_shift.with_commas()} steps, {progress}."
      if inspection.choice_may_be_to_blame() {
        advice = "He may finish if you call him without choosing a size."
        Remark { ..undecided("Five o'clock.", reason), advice }
      } else {
        undecided("Five o'clock. Next time, bring fewer tiles.", reason)
      }
    }
  }
}

fn undecided(quip: Str, reason: Str) -> Remark {
  Remark { mood: :weary, quip, detail: "Undecided. {reason} An unfinished search earns no score." }
}

fn appraise(finding: Finding) -> Remark {
  (mood, quip) = reaction(finding.score())
  assurance = if finding.score() == 1 {
    "No block is smaller than that."
  } else {
    "Every smaller size up to {largest.label()} is ruled out."
  }

  Remark {
    mood,
    quip,
    detail: "His smallest block is {finding.block.shape.label()}, so you score {finding.score()}. {assurance}",
  }
}

table reaction(score: Int) -> (Mood, Str) {
  1       => (:smug, "One tile, over and over. I've seen livelier graph paper.")
  2..=3   => (:smug, "Stripes. I spotted them from the doorstep.")
  4..=6   => (:smug, "My tea didn't even get cold.")
  7..=10  => (:wary, "Hm. I had to put on my other glasses.")
  11..=18 => (:wary, "Devious. I shall be keeping an eye on you.")
  19..=25 => (:rattled, "My knees! Do you know how long I was down there?")
  26..=35 => (:rattled, "Forty years in the trade, and never such a floor.")
  else    => (:outwitted, "That's the very end of my ruler. I am… outwitted.")
}
