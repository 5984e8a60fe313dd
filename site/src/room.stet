// The room, where the inspector tries his shapes and where his find spreads. It can be switched
// to the player's plan.
import widgets/tabs
import ./bench { Scene }
import ./block { Block }
import ./dry_run { DryRun }
import ./floor_art { BlockTiles, FloorLetter, FloorTile, TileStock, middle }
import ./planner { Planner }
import ./props { Bucket, Cat, Plant }
import ./search { Search }
import ./shape { Shape, Spot }
import ./tile_art { tile_size }
import ./visit

// How many tiles there are from the middle of the room to its walls.
const half_width = 10
const half_height = 5

var shows_marks = true

pub view Room() {
  <tabs.Tabs
    id="room"
    class="scenes"
    aria-label="What the room shows"
    items={Scene.all}
    selected={bench.scene}
    on.select={bench.show(value)}
  >
    view label(scene) { {scene.label} }
  </tabs.Tabs>
  <tabs.Panel id="room" class="room">
    match bench.scene {
      :floor => <Floor/>
      :plan => <Planner/>
    }
  </tabs.Panel>
}

view Floor() {
  live found: Block? = if visit.verdict is some(:smallest(finding)) { finding.block } else { none }
  live chosen: Block? = if visit.answer is some(:made(block)) { block } else { none }

  (right, bottom) = (half_width * tile_size, half_height * tile_size)

  <svg
    id="floor"
    class="floor"
    viewBox="{-right} {-bottom} {2 * right} {2 * bottom}"
    preserveAspectRatio="xMidYMid slice"
    role="img"
    aria-label={describe(@found, @chosen)}
  >
    <TileStock set="bench" tiles={bench.design.tiles}/>
    if @found is some(block) {
      <FinishedFloor block={block}/>
    } else if @chosen is some(block) {
      <ChosenBlock block={block}/>
    } else if visit.phase is :searching(inspection) {
      <Attempt search={inspection.search}/>
    } else {
      <LooseTiles/>
    }
  </svg>
  <Plant/>
  if @found is none { <Bucket/> } else { <Cat/> }
  if @found is not none {
    <label class="caption">
      <input type="checkbox" role="switch" checked={edit @shows_marks}/>"Show his marks"
    </label>
  } else if @chosen is none and visit.phase is not :searching(_) {
    <p class="caption">"A quick dry run of your tiles. The inspector tries harder."</p>
  }
}

fn describe(found: Block?, chosen: Block?) -> Text {
  if found is some(block) {
    return "A floor on which a {block.shape.label()} block repeats"
  }

  if chosen is some(block) { return "A {block.shape.label()} block, as you asked" }
  "An unfinished floor"
}

view LooseTiles() {
  live patch = DryRun(bench.design.tiles)

  <g class="dry-run" transform="scale(1.1) {centered(Shape { width: 1, height: 1 })}">
    for spot in @patch.gaps key (spot.x, spot.y) {
      <text class="gap" x={middle(spot.x)} y={middle(spot.y)}>"?"</text>
    }
    for spot, index in @patch.laid key (spot.x, spot.y) {
      <FloorTile set="bench" index={index} spot={spot}/>
      <FloorLetter index={index} spot={spot}/>
    }
  </g>
}

// Moves a shape to the middle of the room.
fn centered(shape: Shape) -> Text {
  "translate({-shape.width * tile_size / 2} {-shape.height * tile_size / 2})"
}

// The chalk outline of a shape, with the tiles that he has down so far.
view Attempt(search: Search) {
  lens = search.shape.spot_of(search.laid.size)

  <g class="attempt" transform={centered(search.shape)}>
    <TileStock set="tried" tiles={search.tiles}/>
    for cell in 0..search.shape.area() {
      spot = search.shape.spot_of(cell)
      <rect
        class="chalk"
        x={spot.x * tile_size}
        y={spot.y * tile_size}
        width={tile_size}
        height={tile_size}
      />
    }
    // They're faint, since they change too quickly to be comfortable at full strength.
    <g opacity="0.45">
      for cell, index in search.laid key cell {
        <FloorTile set="tried" index={index} spot={search.shape.spot_of(cell)}/>
      }
    </g>
    <g class="lens" style.translate="{middle(lens.x)}px {middle(lens.y)}px">
      <path d="M50 50 L115 115"/>
      <circle r="68"/>
    </g>
    <Tag shape={search.shape} words="Trying" width={320}/>
  </g>
}

// A block of the size that the player chose. It lies alone, since only his smallest spreads.
view ChosenBlock(block: Block) {
  <g class="chosen" transform={centered(block.shape)}>
    <BlockTiles set="chosen" block={block}/>
    <Frame block={block} words="As you asked:"/>
  </g>
}

view FinishedFloor(block: Block) {
  shape = block.shape
  (left, top) = (shape.width / 2 - half_width - 1, shape.height / 2 - half_height - 1)
  (right, bottom) = (left + 2 * half_width + 2, top + 2 * half_height + 2)

  <g class="finished" transform={centered(shape)}>
    <TileStock set="found" tiles={block.tiles}/>
    for y in top..bottom {
      for x in left..right {
        <g class="spreading" style.animation-delay="{arrival_ms(shape, x, y)}ms">
          <FloorTile set="found" index={block.index_at(x, y)} spot={Spot { x, y }}/>
        </g>
      }
    }
    if @shows_marks {
      <g class="repeats">
        for x in left..right if x % shape.width == 0 {
          <path d="M{x * tile_size} {top * tile_size} V{bottom * tile_size}"/>
        }
        for y in top..bottom if y % shape.height == 0 {
          <path d="M{left * tile_size} {y * tile_size} H{right * tile_size}"/>
        }
      </g>
      <Frame block={block} words="His smallest:"/>
    }
  </g>
}

// The block is there at once. Its copies follow in a wave, the nearest first.
fn arrival_ms(shape: Shape, x: Int, y: Int) -> Int {
  (across, down) = (x - x.floor_mod(shape.width), y - y.floor_mod(shape.height))
  if across == 0 and down == 0 { return 0 }
  450 + 70 * (across.abs() + down.abs()) + 12 * shape.cell_at(x, y)
}

view Frame(block: Block, words: Str) {
  (width, height) = (block.shape.width, block.shape.height)

  // A shade over the room, with a hole for the block.
  reach = 2 * half_width * tile_size

  <path
    class="shade"
    d="M{-reach} {-reach} H{reach} V{reach} H{-reach} Z M0 0 V{height * tile_size} H{width * tile_size} V0 Z"
  />
  <rect class="frame-shadow" width={width * tile_size} height={height * tile_size}/>
  <rect class="frame" width={width * tile_size} height={height * tile_size}/>
  for cell, index in block.cells key cell {
    <FloorLetter index={index} spot={block.shape.spot_of(cell)}/>
  }
  <Tag shape={block.shape} words={words} width={460}/>
}

view Tag(shape: Shape, words: Str, width: Int) {
  <g class="tag" transform="translate({shape.width * tile_size / 2} -62)">
    <rect x={-width / 2} y="-34" width={width} height="68" rx="34"/>
    <text y="13">"{words} {shape.label()}"</text>
  </g>
}
