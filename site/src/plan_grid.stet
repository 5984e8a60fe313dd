// The plan's cells, with a mark on each clash.
import ./bench
import ./design { tile_name }
import ./floor_art { FloorLetter, FloorTile, TileStock, middle, square_view_box }
import ./grid_keys { arrow_side, is_shortcut }
import ./joints { has_clash }
import ./shape { Spot }
import ./tile { Side }
import ./tile_art { tile_size }

// The room round the grid, for the tabs and marks on its rim.
const margin = 20

pub view PlanGrid(in_hand: Int?) {
  // Tab stops at just one cell: the one that last had the focus, or the last if that has gone.
  var visited = 0
  live plan = bench.design.plan
  live tab_stop = min(@visited, @plan.cells.size - 1)

  shape = @plan.shape

  <svg
    class="plan"
    viewBox={square_view_box(shape, margin)}
    role="group"
    aria-label="A {shape.label()} plan"
  >
    <TileStock set="plan" tiles={bench.design.tiles}/>
    <g aria-hidden="true">
      for cell, laid in @plan.cells key cell {
        if laid is some(index) {
          <FloorTile set="plan" index={index} spot={shape.spot_of(cell)}/>
          <FloorLetter index={index} spot={shape.spot_of(cell)}/>
        }
      }
    </g>
    for cell, laid in @plan.cells key cell {
      spot = shape.spot_of(cell)
      <rect
        id="cell-{cell}"
        class="cell"
        class.vacant={laid is none}
        x={spot.x * tile_size}
        y={spot.y * tile_size}
        width={tile_size}
        height={tile_size}
        role="button"
        tabindex={if cell == @tab_stop { 0 } else { -1 }}
        aria-label={describe(cell)}
        on.click={bench.apply(:lay(cell, in_hand))}
        on.keydown={press(event, cell, in_hand)}
        on.focus={@visited = cell}
      />
    }
    <g class="clashes" aria-hidden="true">
      for cell in 0..@plan.cells.size {
        spot = shape.spot_of(cell)
        for side in Side.all if has_clash(bench.design, cell, side) {
          // A joint that wraps has a second end, on the left or top rim.
          if side is :right | :bottom or spot.x + side.dx < 0 or spot.y + side.dy < 0 {
            <ClashMark spot={spot} side={side}/>
          }
        }
      }
    </g>
  </svg>
}

fn press(event: KeyEvent, cell: Int, in_hand: Int?) {
  if is_shortcut(event) { return }
  match event.key {
    key if arrow_side(key) is some(side) => move_focus(cell, side)
    "Enter" | " " => bench.apply(:lay(cell, in_hand))
    "Delete" | "Backspace" => bench.apply(:lay(cell, none))
    else => {
      number = event.key.to_int() else return
      if 1 <= number <= bench.design.tiles.size { bench.apply(:lay(cell, number - 1)) }
    }
  }

  event.prevent_default()
}

fn move_focus(cell: Int, side: Side) {
  Window.focus("cell-{bench.design.plan.shape.neighbor(cell, side)}")
}

fn describe(cell: Int) -> Text {
  plan = bench.design.plan
  spot = plan.shape.spot_of(cell)
  place = "Row {spot.y + 1}, column {spot.x + 1}"
  index = plan.cells[cell] else return "{place}: empty"
  clashes = Side.all
    .filter(side => has_clash(bench.design, cell, side))
    .map(side => ", {side.name} edge clashes")
  "{place}: {tile_name(index)}{clashes.join("")}"
}

view ClashMark(spot: Spot, side: Side) {
  across = middle(spot.x) + side.dx * tile_size / 2
  down = middle(spot.y) + side.dy * tile_size / 2

  <g class="clash" transform="translate({across} {down})">
    <circle r="15"/>
    <path d="M-7 -7 L7 7 M-7 7 L7 -7"/>
  </g>
}
