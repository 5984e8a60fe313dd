// One tile on the workbench, with an edge to click on each side and its buttons below.
import icons { Icon }
import ./bench
import ./design { tile_name }
import ./hints { is_unmatched }
import ./tile { Side, Tile, opposite }
import ./tile_art { TileFace, TileLetter, angle, wedge }

// The tile and side of the edge that the pointer or the focus is on.
var pointed: (Int, Side)? = none

pub view TileCard(index: Int, tile: Tile) {
  live name = tile_name(index)

  <li>
    <svg viewBox="-72 -72 144 144" role="group" aria-label="Tile {@name}">
      <g class="face" aria-hidden="true"><TileFace tile={tile}/></g>
      for side in Side.all {
        <EdgeButton index={index} tile={tile} side={side}/>
      }
      <g class="name" aria-hidden="true"><TileLetter letter={@name}/></g>
    </svg>
    <div class="tile-buttons">
      <button
        class="ghost icon small"
        aria-label="Turn {@name}"
        data-tip="Turn clockwise"
        on.click={bench.apply(:turn(index))}
      >
        <Icon name={icons.rotate_cw}/>
      </button>
      <button
        class="ghost icon small"
        aria-label="Copy {@name}"
        data-tip="Copy"
        disabled={not bench.design.can_add()}
        on.click={bench.apply(:duplicate(index))}
      >
        <Icon name={icons.copy_plus}/>
      </button>
      <button
        class="ghost icon small"
        aria-label="Remove {@name}"
        data-tip="Remove"
        disabled={not bench.design.can_remove()}
        on.click={bench.apply(:remove(index))}
      >
        <Icon name={icons.trash_2}/>
      </button>
    </div>
  </li>
}

view EdgeButton(index: Int, tile: Tile, side: Side) {
  live is_flagged = is_unmatched(bench.design.tiles, tile, side)
  live label = "{tile_name(index)} {side.name}: {tile.edge(side).label()}"

  fn work() { bench.apply(:work(index, side, bench.tool)) }

  <path
    class="edge"
    class.partner={fits_pointed(tile, side)}
    d={wedge(tile.edge(side))}
    transform="rotate({angle(side)})"
    role="button"
    tabindex="0"
    aria-label={if @is_flagged { "{@label} (unmatched)" } else { @label }}
    on.click={work()}
    on.keydown.enter={work()}
    on.keydown.space.prevent={work()}
    on.pointerenter={@pointed = (index, side)}
    on.pointerleave={@pointed = none}
    on.focus={@pointed = (index, side)}
    on.blur={@pointed = none}
  />
  if @is_flagged {
    // The flag sits to one side of the joint, so that the joint can still be seen.
    (x, y) = (50 * side.dx - 30 * side.dy, 50 * side.dy + 30 * side.dx)
    <g class="flag" transform="translate({x} {y})" aria-hidden="true">
      <circle r="10"/><text y="6">"!"</text>
    </g>
  }
}

fn fits_pointed(tile: Tile, side: Side) -> Bool {
  (index, pointed_side) = @pointed else return false

  // The tile may have been removed from under the pointer.
  pointed_tile = bench.design.tiles.get(index) else return false
  side == opposite(pointed_side) and tile.accepts(side, pointed_tile)
}
