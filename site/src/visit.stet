// The inspector's visit as the page shows it, and the pace at which he works.
import ./bench
import ./progress

// This many steps fit between two frames.
const most_steps_at_once = 20_000

pub live phase = bench.game.phase
pub live verdict = bench.game.verdict()
pub live answer = bench.game.answer()

// He starts each shape slowly enough to be watched, and speeds up if it's a long one.
task work {
  run while @phase is :searching(_)

  var pace = 1
  loop {
    await sleep(pause())
    if @phase is :searching(inspection) {
      pace = if inspection.search.is_settled() { 4 } else { min(pace * 6, most_steps_at_once) }
      bench.continue_search(pace)
      if @verdict is some(:smallest(finding)) { progress.record(finding) }
    }
  }
}

fn pause() -> Duration {
  :searching(inspection) = @phase else return 30ms

  // He rests on a block of the chosen size, so that it's seen before a smaller one replaces it.
  if inspection.search.block() is not none { return 2s }
  if inspection.search.shape.area() <= 4 { 100ms } else { 30ms }
}
