// The player's plan as it lies in the room, and the controls that change it.
import icons { Icon }
import ./bench
import ./design { tile_name }
import ./joints { repeats, summary }
import ./plan_grid { PlanGrid }
import ./shape { Length, Shape, longest_side }
import ./tile_art { TileFace, TileLetter }

live in_hand = bench.game.hand

pub view Planner() {
  live shape = bench.design.plan.shape

  <div class="planner">
    <div class="controls">
      <div class="sides">
        <SideField
          label="Width"
          length={@shape.width}
          on.pick={bench.apply(:resize(Shape { ..@shape, width: value }))}
        />
        <SideField
          label="Height"
          length={@shape.height}
          on.pick={bench.apply(:resize(Shape { ..@shape, height: value }))}
        />
      </div>
      <Palette/>
      <p class="hint">
        if @in_hand is some(index) {
          "Click a cell to lay {tile_name(index)} in it."
        } else {
          "Click a cell to empty it."
        }
        <span class="wide-only">
          " Or move with the arrows: 1 to 8 lay A to H, and Delete empties."
        </span>
      </p>
    </div>
    <div class="sheet"><PlanGrid in_hand={@in_hand}/></div>
    <div class="outcome">
      <p class="standing" class.repeating={repeats(bench.design)} role="status">
        {summary(bench.design)}
      </p>
      <button disabled={not bench.design.plan.is_full()} on.click={bench.apply(:fit)}>
        <Icon name={icons.paintbrush}/>"Fit my tiles"
      </button>
      <p class="hint">"This repaints the tiles of a full plan so that it repeats."</p>
    </div>
  </div>
}

view SideField(label: Str, length: Length, on.pick: Length) {
  <label>
    {label}
    <select value={length} on.change={on.pick(value)}>
      for choice in 1..=longest_side { <option value={choice}>"{choice}"</option> }
    </select>
  </label>
}

view Palette() {
  <div class="palette" role="group" aria-label="Tile to lay">
    for index, tile in bench.design.tiles key index {
      <button
        aria-label="Lay {tile_name(index)}"
        aria-pressed={@in_hand == index}
        on.click={bench.hold_tile(index)}
      >
        <svg class="swatch" viewBox="-68 -68 136 136" aria-hidden="true">
          <TileFace tile={tile}/>
          <g transform="scale(1.6)"><TileLetter letter={tile_name(index)}/></g>
        </svg>
      </button>
    }
    <button aria-pressed={@in_hand is none} on.click={bench.hold_tile(none)}>
      <Icon name={icons.eraser}/>"Empty"
    </button>
  </div>
}
