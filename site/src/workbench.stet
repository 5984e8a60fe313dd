// The panel where tiles are designed.
import icons { Icon }
import ./bench
import ./design { Tool, most_tiles, tile_name }
import ./tile { Glaze, Side, Tile, Edge }
import ./tile_art { TileFace, TileLetter, Wedge, angle, wedge }
import ./visit

pub view Workbench() {
  <section class="workbench" aria-label="Your tiles">
    <header>
      <h2>"Your tiles " <small>"{bench.design.tiles.size} of {most_tiles}"</small></h2>
    </header>
    <Tools/>
    <ul class="rack" tabindex="-1">
      for index, tile in bench.design.tiles key index { <TileCard index={index} tile={tile}/> }
      if bench.design.can_add() {
        <li>
          <button class="plain add" on.click={bench.apply(:add)}>
            <Icon name={icons.plus}/>"Add a tile"
          </button>
        </li>
      }
    </ul>
    <CallButton/>
  </section>
}

view CallButton() {
  fn press() {
    if visit.phase is :searching(_) { return visit.end() }
    visit.begin(bench.design.tiles)
    Window.scroll_into_view("room")
  }

  <button class="primary call" on.click={press()}>
    if visit.phase is :searching(_) {
      <Icon name={icons.hand}/>"Stop the search"
    } else {
      <Icon name={icons.concierge_bell}/>"Call the inspector"
    }
  </button>
}

view Tools() {
  <div class="tools" role="group" aria-label="Tools">
    for glaze in Glaze.all {
      <ToolButton tool={:brush(glaze)}><Joint glaze={glaze}/>{glaze.label}</ToolButton>
    }
    <ToolButton tool={:flip}><Icon name={icons.arrow_left_right}/>"Flip"</ToolButton>
  </div>
  <p class="instruction">
    match bench.tool {
      :brush(
        glaze
      ) => "Click an edge to paint it {glaze.name}. Click it again to flip it between a tab and a notch."
      :flip => "Click an edge to flip it between a tab and a notch. It keeps its color."
    }
  </p>
}

view ToolButton(tool: Tool, children: view()) {
  <button aria-pressed={bench.tool == tool} on.click={bench.pick_up(tool)}>children()</button>
}

// A tab in its notch.
view Joint(glaze: Glaze) {
  <svg class="joint" viewBox="-2 -52 104 104" aria-hidden="true">
    <Wedge edge={Edge { glaze, facing: :tab }} side={:right}/>
    <g transform="translate(100 0)"><Wedge edge={Edge { glaze, facing: :notch }} side={:left}/></g>
  </svg>
}

view TileCard(index: Int, tile: Tile) {
  live name = tile_name(index)

  <li>
    <svg viewBox="-72 -72 144 144" role="group" aria-label="Tile {@name}">
      <g class="face" aria-hidden="true"><TileFace tile={tile}/><TileLetter letter={@name}/></g>
      for side in Side.all {
        <EdgeButton index={index} side={side} edge={tile.edge(side)}/>
      }
    </svg>
    <div class="tile-buttons">
      <button
        class="ghost icon small"
        aria-label="Turn {@name}"
        data-tip="Turn clockwise"
        on.click={bench.apply(:turn(index))}
      >
        <Icon name={icons.rotate_cw}/>
      </button>
      <button
        class="ghost icon small"
        aria-label="Copy {@name}"
        data-tip="Copy"
        disabled={not bench.design.can_add()}
        on.click={bench.apply(:duplicate(index))}
      >
        <Icon name={icons.copy_plus}/>
      </button>
      <button
        class="ghost icon small"
        aria-label="Remove {@name}"
        data-tip="Remove"
        disabled={not bench.design.can_remove()}
        on.click={bench.apply(:remove(index))}
      >
        <Icon name={icons.trash_2}/>
      </button>
    </div>
  </li>
}

view EdgeButton(index: Int, side: Side, edge: Edge) {
  fn work() { bench.apply(:work(index, side, bench.tool)) }

  <path
    class="edge"
    d={wedge(edge)}
    transform="rotate({angle(side)})"
    role="button"
    tabindex="0"
    aria-label="{tile_name(index)} {side.name}: {edge.glaze.name} {edge.facing.name}"
    on.click={work()}
    on.keydown.enter={work()}
    on.keydown.space.prevent={work()}
  />
}
