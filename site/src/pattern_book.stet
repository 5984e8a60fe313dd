// The shelf of floors that the player has collected, with a place for each score.
import icons { Icon }
import ./bench
import ./block { Block }
import ./book { Goal, goals }
import ./commands
import ./design { Design }
import ./floor_art { BlockTiles, square_view_box }
import ./progress
import ./shape { smallest_first }
import ./tile_art { tile_size }

// The room round each picture, for the tabs on its rim.
const margin = tile_size / 2

pub view PatternBook() {
  live stars = goals.count(goal => progress.book.has_star(goal))

  <section aria-label="Pattern book">
    <h2 id="book" tabindex="-1">
      "Pattern book "
      <small class="tally">
        "{progress.book.floor_count()} of {goals.size} floors, {@stars.with_noun("star", "stars")}"
      </small>
    </h2>
    <p class="muted">
      "Every one of these scores can be earned. For a star, get it with no more tiles than par."
    </p>
    <ul>
      for goal in goals {
        <li id="goal-{goal.score}">
          if progress.book.floor(goal.score) is some(finding) {
            <Collected goal={goal} block={finding.block}/>
          } else {
            <Missing goal={goal}/>
          }
        </li>
      }
    </ul>
  </section>
}

view Collected(goal: Goal, block: Block) {
  fn reopen() {
    bench.adopt(Design.from_block(block) else panic("a floor has too many tiles"))
    commands.jump_to("top")
  }

  <button
    class="plain leaf"
    data-tip="Put these tiles on the workbench, and this block in your plan"
    on.click={reopen()}
  >
    <svg
      viewBox={square_view_box(block.shape, margin)}
      role="img"
      aria-label="A {block.shape.label()} block"
    >
      <BlockTiles set="book-{goal.score}" block={block}/>
    </svg>
    <strong>"{goal.score}"</strong>
    <small>"{block.tiles.size.with_noun("tile", "tiles")}, par {goal.par}"</small>
    if progress.book.has_star(goal) {
      <span class="star" role="img" aria-label="Star"><Icon name={icons.star}/></span>
    }
  </button>
}

// An empty grid suggests the squarest shape that has this area.
view Missing(goal: Goal) {
  shapes = smallest_first().filter(shape => shape.area() == goal.score)
  squarest = shapes.min_by(shape => shape.width + shape.height) else return

  <div class="leaf missing">
    <svg viewBox={square_view_box(squarest, margin)} aria-hidden="true">
      for x in 0..=squarest.width {
        <path d="M{x * tile_size} 0 V{squarest.height * tile_size}"/>
      }
      for y in 0..=squarest.height { <path d="M0 {y * tile_size} H{squarest.width * tile_size}"/> }
    </svg>
    <strong>"{goal.score}"</strong>
    <small>"Par {goal.par}"</small>
  </div>
}
