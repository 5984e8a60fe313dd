// The strip below the room: the inspector, what he says, and his clipboard.
import ./commands
import ./grid_keys { arrow_side, is_shortcut }
import ./inspection { Verdict }
import ./marks { Mark, mark_for }
import ./portrait { Portrait }
import ./remarks { remark_on, words_for }
import ./shape { Length, Shape, longest_side, smallest_first }
import ./visit

pub view Report() {
  live remark = remark_on(visit.phase)

  <section class="report" aria-label="The inspector's report">
    <div class="inspector"><Portrait mood={@remark.mood}/></div>
    <div class="speech" role="status">
      <div>
        <p class="quip">"“{@remark.quip}”"</p>
        if visit.answer is some(answer) { <p class="answer">{words_for(answer)}</p> }
        <p class="detail">
          {@remark.detail}
          if @remark.advice is some(advice) { " {advice}" }
        </p>
      </div>
      if visit.verdict is some(verdict) { <Stamp verdict={verdict}/> }
    </div>
    <HisClipboard/>
  </section>
}

view Stamp(verdict: Verdict) {
  <p class="stamp" class.scored={verdict.score() is not none}>
    if verdict.score() is some(score) {
      "Score " <strong>"{score}"</strong>
    } else {
      <b>
        if verdict is :no_block { "No block" } else { "Undecided" }
      </b>
      " No score"
    }
  </p>
}

// Every size of block, with its width across and its height down.
view HisClipboard() {
  // Tab stops at just one size: the one that last had the focus.
  var tab_stop = Shape { width: 1, height: 1 }

  <div class="clipboard" role="group" aria-labelledby="invitation">
    <p id="invitation">"Choose a size to try first"</p>
    <ol aria-label="Sizes of block, smallest first">
      for position, shape in smallest_first() key position {
        <Entry shape={shape} is_tab_stop={shape == @tab_stop} on.visit={@tab_stop = shape}/>
      }
    </ol>
  </div>
}

view Entry(shape: Shape, is_tab_stop: Bool, on.visit) {
  live mark: Mark = if visit.phase.inspection() is some(inspection) {
    mark_for(shape, inspection)
  } else {
    :untried
  }

  <li class={@mark.name} style.grid-column="{shape.width}" style.grid-row="{shape.height}">
    // A button that was really disabled would lose the focus as he set to work.
    <button
      id={entry_id(shape)}
      class="plain"
      tabindex={if is_tab_stop { 0 } else { -1 }}
      aria-label="{shape.label()}: {@mark.meaning}"
      aria-disabled={visit.phase is :searching(_)}
      data-tip="{shape.label()}: {@mark.meaning}"
      on.click={commands.choose_size(shape)}
      on.keydown={move_focus(event, shape)}
      on.focus={on.visit()}
    >
      "{shape.width}×{shape.height}"
    </button>
  </li>
}

// The arrows wrap round the clipboard, as they do round the plan.
fn move_focus(event: KeyEvent, from: Shape) {
  if is_shortcut(event) { return }
  side = arrow_side(event.key) else return
  next = Shape { width: wrapped(from.width + side.dx), height: wrapped(from.height + side.dy) }
  Window.focus(entry_id(next))
  event.prevent_default()
}

// One less than the shortest length is the longest, and one more than the longest is the shortest.
fn wrapped(length: Int) -> Length { (length - 1).floor_mod(longest_side) + 1 }

fn entry_id(shape: Shape) -> HtmlName { "size-{shape.width}-{shape.height}" }

// The tooltips say this too, but not to someone with only a touch screen.
pub view MarkKey() {
  <dl class="mark-key">
    for mark in Mark.all {
      <div><dt class={mark.name}>"2×3"</dt><dd>{mark.meaning}</dd></div>
    }
  </dl>
}
