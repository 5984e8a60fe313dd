// The state of the inspector's visit, and the pace at which he works.
import ./inspection { Inspection, Verdict }
import ./progress
import ./tile { Tile }

// This many steps fit between two frames.
const most_steps_at_once = 20_000

// He's `interrupted` if the tiles were changed while he was searching.
pub type Phase = away | interrupted | searching(Inspection) | reported(Inspection)

pub var phase = Phase.away

pub live verdict: Verdict? = match @phase {
  :away | :searching(_) => none
  :interrupted => Verdict.undecided
  :reported(inspection) => inspection.verdict()
}

pub fn begin(tiles: [Tile]) { @phase = :searching(Inspection(tiles)) }

// He reports whatever he knows by now.
pub fn end() {
  :searching(inspection) = @phase else return
  if inspection.verdict() is :smallest(finding) { progress.record(finding) }
  @phase = :reported(inspection)
}

// What he was doing, or has said, doesn't apply to other tiles.
pub fn tiles_changed() {
  @phase = if @phase is :searching(_) { :interrupted } else { :away }
}

// He starts each shape slowly enough to be watched, and speeds up if it's a long one.
task work {
  run while @phase is :searching(_)

  var pace = 1
  loop {
    await sleep(pause())
    if edit @phase is :searching(inspection) {
      pace = if inspection.search.is_exhausted() { 4 } else { min(pace * 6, most_steps_at_once) }
      advance_within_shape(edit inspection, pace)
      if not inspection.can_go_on() { end() }
    }
  }
}

fn pause() -> Duration {
  if @phase is :searching(inspection) and inspection.search.shape.area() <= 4 {
    100ms
  } else {
    30ms
  }
}

fn advance_within_shape(edit inspection: Inspection, step_count: Int) {
  for _ in 0..step_count {
    inspection.advance(1)
    if inspection.search.is_exhausted() { return }
  }
}
