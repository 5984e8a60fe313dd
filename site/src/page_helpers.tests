// Steps that page tests take, and ways to read back what the page says.
import test_tabs { BrowserTab, css, wait }
import ./design { tile_name }
import ./drawing_helpers { read_drawing, read_letters }
import ./helpers { tiles_of, words_of }
import ./tile { Edge, Side }

// Reads the tiles on the workbench back from their edges' labels, as a code.
pub fn bench_code(tab: BrowserTab) -> Text {
  var words = List<Text>()
  for name in "ABCDEFGH"[..tab.count(css(".edge")) / 4].chars {
    words.push(
      ["top", "right", "bottom", "left"].map(side => edge_letter(tab, "{name} {side}")).join("")
    )
  }

  words.join("-")
}

fn edge_letter(tab: BrowserTab, place: Str) -> Text {
  label = tab.attribute(css(edge_selector(place)), "aria-label") else panic("no such edge")
  [_, _, glaze, facing, ..] = label.words().list() else panic("an edge has an odd label")
  if facing == "tab" { glaze[..1].upper_ascii() } else { glaze[..1] }
}

// `place` is a tile and a side, such as "A top".
pub fn edge_selector(place: Str) -> Text { ".edge[aria-label^='{place}']" }

pub fn click_edge(tab: BrowserTab, place: Str) { tab.click(css(edge_selector(place))) }

// Makes the set that the code describes, by the clicks that a person would use.
pub fn build(tab: BrowserTab, code: Str) {
  tiles = tiles_of(code)
  while tab.count(css(".edge")) > 4 * tiles.size { tab.click("Remove A") }
  while tab.count(css(".edge")) < 4 * tiles.size { tab.click("Add a tile") }
  for index, tile in tiles {
    for side in Side.all {
      set_edge(tab, "{tile_name(index)} {side.name}", tile.edge(side))
    }
  }
}

fn set_edge(tab: BrowserTab, place: Str, edge: Edge) {
  tab.click(edge.glaze.label)
  wanted = "{place}: {edge.glaze.name} {edge.facing.name}"
  while tab.count(css(edge_selector(wanted))) == 0 { click_edge(tab, place) }
}

pub fn call_and_wait(tab: BrowserTab) {
  tab.click("Call the inspector")
  wait(30s)
  expect tab.is_visible("Call the inspector")
}

// Rows and columns count from 1, as they do in a cell's label.
pub fn cell(row: Int, column: Int) -> Text {
  css(".cell[aria-label^='Row {row}, column {column}:']")
}

// Reads the plan back from the letters that are drawn in it, as a code. Each has to lie on its own
// workbench tile.
pub fn shown_plan(tab: BrowserTab) -> Text {
  [some(width), some(height)] = ["Width", "Height"].map(field => tab.value(field).to_int())
    else panic("the plan has an odd size")
  expect tab.count(css(".cell")) == width * height

  drawing = read_drawing(tab, ".plan", (0, 0), (width, height))
  read_letters(tab, ".plan", drawing, words_of(bench_code(tab)), (width, height))
}

// Switches to the plan, and lays the one that the code describes.
pub fn lay_plan(tab: BrowserTab, code: Str) {
  rows = code.split('-').list()
  tab.click("My plan")
  tab.type("Width", "{rows[0].size}")
  tab.type("Height", "{rows.size}")
  for y, row in rows {
    for x, letter in row.bytes {
      tab.click(if letter == 'x' { "Empty" } else { "Lay {Char(letter)}" })
      tab.click(cell(y + 1, x + 1))
    }
  }
}

pub const it_repeats = "Your plan repeats. He may still find a smaller block."

pub fn standing(tab: BrowserTab) -> Text { words_in(tab, ".standing") }

pub fn stamp(tab: BrowserTab) -> Text { words_in(tab, ".stamp") }

// What he says about a chosen size.
pub fn answer(tab: BrowserTab) -> Text { words_in(tab, ".answer") }

// The label over the block, or the attempt, that's in the room.
pub fn tag(tab: BrowserTab) -> Text { words_in(tab, ".tag") }

// The book's count of floors and stars.
pub fn tally(tab: BrowserTab) -> Text { words_in(tab, ".tally") }

// The words of something that the page has at most one of. They're empty just when it has none.
fn words_in(tab: BrowserTab, selector: Str) -> Text {
  words = tab.texts(css(selector)).join("")
  expect tab.count(css(selector)) == if words == "" { 0 } else { 1 }
  words
}

// The button for a size, which is named as it's written on the clipboard, such as "2×2".
pub fn size(name: Str) -> Text { css(".clipboard button", text: name) }

// The sizes that have that mark on the clipboard, in his usual order.
pub fn marked(tab: BrowserTab, mark: Str) -> Text { tab.texts(css(".clipboard .{mark}")).join(" ") }

// His stamp, the room and his clipboard all give a block of this size as his smallest.
pub fn expect_find(tab: BrowserTab, width: Int, height: Int) {
  expect stamp(tab) == "Score {width * height}"
  expect tag(tab) == "His smallest: {width} × {height}"
  expect marked(tab, "circled") == "{width}×{height}"
}
