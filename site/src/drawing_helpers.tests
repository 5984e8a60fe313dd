// Reads tiles back from the page's drawings. It shares no code with what drew them.
import test_tabs { BrowserTab, css }

// The code of the tile that's drawn at each (x, y), such as "BRbg".
pub type Drawing = Map<(Int, Int), Text>

// Reads all the tiles in `picture`, which have to lie between two corners.
pub fn read_drawing(tab: BrowserTab, picture: Str, from: (Int, Int), to: (Int, Int)) -> Drawing {
  var drawing: Drawing = Map(), faces = Map<Text, Text>()
  for y in from.1..to.1 {
    for x in from.0..to.0 {
      laid = css("{picture} use[x='{x * 100 + 50}'][y='{y * 100 + 50}']")
      if tab.count(laid) == 0 { continue }
      link = tab.attribute(laid, "href") else panic("a tile refers to nothing")
      if not faces.has(link) { faces[link] = read_face(tab, link) }
      drawing[(x, y)] = faces.get(link) else panic("that face has just been read")
    }
  }

  expect drawing.size == tab.count(css("{picture} use"))
  drawing
}

fn read_face(tab: BrowserTab, link: Str) -> Text {
  var code = ""
  for angle in [0, 90, 180, 270] {
    edge = "{link} [transform='rotate({angle})']"
    classes = tab.attribute(css("{edge} .wedge"), "class") else ""
    [_, glaze, facing] = classes.words().list() else panic("an edge has the classes {classes}")
    letter = if facing == "tab" { glaze[..1].upper_ascii() } else { glaze[..1] }
    expect tab.attribute(css("{edge} .wedge"), "d") == "M-50 -50 {joint(letter)} H50 L0 0 Z"
    expect tab.attribute(css("{edge} .grout"), "d") == "M-50 -50 {joint(letter)} H50"
    code.add(letter)
  }

  code
}

// The outline that goes with each color and facing. A notch is its tab's mirror image.
table joint(letter: Str) -> Str {
  "B"  => "H-16 c0 -21 32 -21 32 0"
  "b"  => "H-16 c0 21 32 21 32 0"
  "R"  => "H-18 l18 -18 L18 -50"
  "r"  => "H-18 l18 18 L18 -50"
  "G"  => "H-13 v-14 H13 V-50"
  "g"  => "H-13 v14 H13 V-50"
  else => panic("no edge has the letter {letter}")
}

pub fn tile_at(drawing: Drawing, x: Int, y: Int) -> Text {
  drawing.get((x, y)) else panic("no tile is drawn at {x}, {y}")
}

// Reads the letters in a rectangle at the origin, as a plan's code. Each has to lie on the tile
// that it names among `tiles`, and a place with no letter has to have no tile.
pub fn read_letters(
  tab: BrowserTab,
  picture: Str,
  drawing: Drawing,
  tiles: [Text],
  size: (Int, Int),
) -> Text {
  var rows: List<Text> = List.filled(size.1, "")
  for y in 0..size.1 {
    for x in 0..size.0 {
      place = css("{picture} [transform^='translate({x * 100 + 50} {y * 100 + 50})']")
      if tab.texts(place) is [letter] {
        expect tile_at(drawing, x, y) == tiles[letter[0] - 'A']
        rows[y].add(letter)
      } else {
        expect not drawing.has((x, y))
        rows[y].add("x")
      }
    }
  }

  rows.join("-")
}

// Wherever two tiles touch, a tab sits in a notch of its color.
pub fn expect_no_clash(drawing: Drawing) {
  for (x, y), tile in drawing {
    if drawing.get((x + 1, y)) is some(beside) { expect locks(tile[1..2], beside[3..4]) }
    if drawing.get((x, y + 1)) is some(below) { expect locks(tile[2..3], below[0..1]) }
  }
}

// The rectangle at the origin is full, and matches inside and across its opposite sides.
pub fn expect_block(drawing: Drawing, width: Int, height: Int) {
  for y in 0..height {
    for x in 0..width {
      tile = tile_at(drawing, x, y)
      expect locks(tile[1..2], tile_at(drawing, (x + 1) % width, y)[3..4])
      expect locks(tile[2..3], tile_at(drawing, x, (y + 1) % height)[0..1])
    }
  }
}

fn locks(edge: Str, other: Str) -> Bool { edge != other and edge.equals_no_case_ascii(other) }

// The numbers in an attribute such as "0 0 400 400" or "translate(-150 -100)".
pub fn numbers_in(tab: BrowserTab, selector: Str, attribute: Str) -> List<Int> {
  value = tab.attribute(css(selector), attribute) else ""
  value.replace("(", " ").replace(")", " ").words().list().filter_map(word => word.to_int())
}
