// The plan's cells, with a mark on each clash.
import ./bench
import ./design { tile_name }
import ./floor_art { FloorLetter, FloorTile, TileStock, middle }
import ./joints { has_clash }
import ./shape { Shape }
import ./tile { Side }
import ./tile_art { tile_size }

// The room round the grid, for the tabs and marks on its rim.
const margin = 20

pub view PlanGrid(in_hand: Int?) {
  // Tab stops at just one cell: the one that last had the focus, or the last if that has gone.
  var visited = 0
  live plan = bench.design.plan
  live tab_stop = min(@visited, @plan.cells.size - 1)

  width = @plan.shape.width

  <svg
    class="plan"
    viewBox={view_box(@plan.shape)}
    role="group"
    aria-label="A {@plan.shape.label()} plan"
  >
    <TileStock set="plan" tiles={bench.design.tiles}/>
    <g aria-hidden="true">
      for cell, laid in @plan.cells key cell {
        if laid is some(index) {
          <FloorTile set="plan" index={index} x={cell % width} y={cell / width}/>
          <FloorLetter index={index} x={cell % width} y={cell / width}/>
        }
      }
    </g>
    for cell, laid in @plan.cells key cell {
      <rect
        id="cell-{cell}"
        class="cell"
        class.vacant={laid is none}
        x={cell % width * tile_size}
        y={cell / width * tile_size}
        width={tile_size}
        height={tile_size}
        role="button"
        tabindex={if cell == @tab_stop { 0 } else { -1 }}
        aria-label={describe(cell)}
        on.click={bench.apply(:lay(cell, in_hand))}
        on.keydown={press(event, cell, in_hand)}
        on.focus={@visited = cell}
      />
    }
    <g class="clashes" aria-hidden="true">
      for cell in 0..@plan.cells.size {
        (x, y) = (cell % width, cell / width)
        for side in Side.all if has_clash(bench.design, cell, side) {
          // A joint that wraps has a second end, on the left or top rim.
          if side is :right | :bottom or x + side.dx < 0 or y + side.dy < 0 {
            <ClashMark x={x} y={y} side={side}/>
          }
        }
      }
    </g>
  </svg>
}

fn press(event: KeyEvent, cell: Int, in_hand: Int?) {
  if event.ctrl or event.alt or event.meta { return }
  match event.key {
    "ArrowUp" => move_focus(cell, :top)
    "ArrowRight" => move_focus(cell, :right)
    "ArrowDown" => move_focus(cell, :bottom)
    "ArrowLeft" => move_focus(cell, :left)
    "Enter" | " " => bench.apply(:lay(cell, in_hand))
    "Delete" | "Backspace" => bench.apply(:lay(cell, none))
    else => {
      number = event.key.to_int() else return
      if 1 <= number <= bench.design.tiles.size { bench.apply(:lay(cell, number - 1)) }
    }
  }

  event.prevent_default()
}

fn move_focus(cell: Int, side: Side) {
  Window.focus("cell-{bench.design.plan.shape.neighbor(cell, side)}")
}

// A square round the plan, so that the page keeps still as it's resized.
fn view_box(shape: Shape) -> Text {
  side = max(max(shape.width, shape.height), 3) * tile_size + 2 * margin
  "{(shape.width * tile_size - side) / 2} {(shape.height * tile_size - side) / 2} {side} {side}"
}

fn describe(cell: Int) -> Text {
  plan = bench.design.plan
  place = "Row {cell / plan.shape.width + 1}, column {cell % plan.shape.width + 1}"
  index = plan.cells[cell] else return "{place}: empty"
  clashes = Side.all
    .filter(side => has_clash(bench.design, cell, side))
    .map(side => ", {side.name} edge clashes")
  "{place}: {tile_name(index)}{clashes.join("")}"
}

view ClashMark(x: Int, y: Int, side: Side) {
  (across, down) = (middle(x) + side.dx * tile_size / 2, middle(y) + side.dy * tile_size / 2)

  <g class="clash" transform="translate({across} {down})">
    <circle r="15"/>
    <path d="M-7 -7 L7 7 M-7 7 L7 -7"/>
  </g>
}
