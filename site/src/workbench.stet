// The panel where tiles are designed.
import icons { Icon }
import ./bench
import ./commands
import ./design { Tool, most_tiles, tile_name }
import ./hints { first_unmatched }
import ./tile { Edge, Glaze, opposite }
import ./tile_art { Wedge }
import ./tile_card { TileCard }
import ./visit

pub view Workbench() {
  <section class="workbench" aria-label="Your tiles">
    <header>
      <h2>"Your tiles " <small>"{bench.design.tiles.size} of {most_tiles}"</small></h2>
      <button
        class="ghost icon"
        aria-label="Undo"
        data-tip="Undo"
        disabled={not bench.game.history.can_undo()}
        on.click={bench.undo()}
      >
        <Icon name={icons.undo_2}/>
      </button>
      <button
        class="ghost icon"
        aria-label="Redo"
        data-tip="Redo"
        disabled={not bench.game.history.can_redo()}
        on.click={bench.redo()}
      >
        <Icon name={icons.redo_2}/>
      </button>
    </header>
    <Tools/>
    <ul class="rack" tabindex="-1">
      for index, tile in bench.design.tiles key index { <TileCard index={index} tile={tile}/> }
      if bench.design.can_add() {
        <li>
          <button class="plain add" on.click={bench.apply(:add)}>
            <Icon name={icons.plus}/>"Add a tile"
          </button>
        </li>
      }
    </ul>
    <p class="advice"><Advice/></p>
    <CallButton/>
  </section>
}

view Advice() {
  if first_unmatched(bench.design.tiles) is some((index, side)) {
    wanted = bench.design.tiles[index].edge(side).flipped()
    <strong>"{tile_name(index)} can't be in a block."</strong>
    " Its {side.name} edge needs a tile with a {wanted.label()} on the {opposite(side).name}."
  } else {
    "Every edge has a match. Point at one to see which edges it fits."
  }
}

view CallButton() {
  // The second half of a double click would stop the search that the first half began.
  <button class="primary call" on.click={if event.click_count < 2 { commands.call_or_stop() }}>
    if visit.phase is :searching(_) {
      <Icon name={icons.hand}/>"Stop the search"
    } else {
      <Icon name={icons.concierge_bell}/>"Call the inspector"
    }
  </button>
}

view Tools() {
  <div class="tools" role="group" aria-label="Tools">
    for glaze in Glaze.all {
      <ToolButton tool={:brush(glaze)}><Joint glaze={glaze}/>{glaze.label}</ToolButton>
    }
    <ToolButton tool={:flip}><Icon name={icons.arrow_left_right}/>"Flip"</ToolButton>
  </div>
  <p class="instruction">
    match bench.tool {
      :brush(
        glaze
      ) => "Click an edge to paint it {glaze.name}. Click it again to flip it between a tab and a notch."
      :flip => "Click an edge to flip it between a tab and a notch. It keeps its color."
    }
  </p>
}

view ToolButton(tool: Tool, children: view()) {
  <button aria-pressed={bench.tool == tool} on.click={bench.select_tool(tool)}>children()</button>
}

// A tab in its notch.
view Joint(glaze: Glaze) {
  <svg class="joint" viewBox="-2 -52 104 104" aria-hidden="true">
    <Wedge edge={Edge { glaze, facing: :tab }} side={:right}/>
    <g transform="translate(100 0)"><Wedge edge={Edge { glaze, facing: :notch }} side={:left}/></g>
  </svg>
}
