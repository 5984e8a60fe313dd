// The strip below the room: the inspector, what he says, and his clipboard.
import ./inspection { Verdict }
import ./marks { Mark, mark_for }
import ./portrait { Portrait }
import ./remarks { remark_on }
import ./shape { Shape, smallest_first }
import ./visit

pub view Report() {
  live remark = remark_on(visit.phase)

  <section class="report" aria-label="The inspector's report">
    <div class="inspector"><Portrait mood={@remark.mood}/></div>
    <div class="speech" role="status">
      <div>
        <p class="quip">"“{@remark.quip}”"</p>
        <p class="detail">{@remark.detail}</p>
      </div>
      if visit.verdict is some(verdict) { <Stamp verdict={verdict}/> }
    </div>
    <Checklist/>
  </section>
}

view Stamp(verdict: Verdict) {
  <p class="stamp" class.scored={verdict.score() is not none}>
    if verdict.score() is some(score) {
      "Score " <strong>"{score}"</strong>
    } else {
      <b>
        if verdict is :no_block { "No block" } else { "Undecided" }
      </b>
      " No score"
    }
  </p>
}

// Every size of block, with its width across and its height down.
view Checklist() {
  <ol class="clipboard" aria-label="Sizes of block, smallest first">
    for position, shape in smallest_first() key position { <Entry shape={shape}/> }
  </ol>
}

view Entry(shape: Shape) {
  live mark: Mark = match visit.phase {
    :away | :interrupted => :untried
    :searching(inspection) | :reported(inspection) => mark_for(shape, inspection)
  }

  <li
    class={@mark.name}
    style.grid-column="{shape.width}"
    style.grid-row="{shape.height}"
    aria-label="{shape.label()}: {@mark.meaning}"
    data-tip="{shape.label()}: {@mark.meaning}"
  >
    "{shape.width}×{shape.height}"
  </li>
}

// The tooltips say this too, but only to someone with a mouse.
pub view MarkKey() {
  <dl class="mark-key">
    for mark in Mark.all {
      <div><dt class={mark.name}>"2×3"</dt><dd>{mark.meaning}</dd></div>
    }
  </dl>
}
