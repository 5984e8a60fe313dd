import test_tabs { BrowserTab, css, wait }
import ./design { tile_name }
import ./helpers { tiles_of }
import ./tile { Edge, Side }

// Reads the tiles on the workbench back from their edges' labels, as a code.
pub fn bench_code(tab: BrowserTab) -> Text {
  var words = List<Text>()
  for name in "ABCDEFGH"[..tab.count(css(".edge")) / 4].chars {
    words.push(
      ["top", "right", "bottom", "left"].map(side => edge_letter(tab, "{name} {side}")).join("")
    )
  }

  words.join("-")
}

fn edge_letter(tab: BrowserTab, place: Str) -> Text {
  label = tab.attribute(css(edge_selector(place)), "aria-label") else panic("no such edge")
  [_, _, glaze, facing, ..] = label.words().list() else panic("an edge has an odd label")
  if facing == "tab" { glaze[..1].upper_ascii() } else { glaze[..1] }
}

// `place` is a tile and a side, such as "A top".
pub fn edge_selector(place: Str) -> Text { ".edge[aria-label^='{place}']" }

pub fn click_edge(tab: BrowserTab, place: Str) { tab.click(css(edge_selector(place))) }

// Makes the set that the code describes, by the clicks that a person would use.
pub fn build(tab: BrowserTab, code: Str) {
  tiles = tiles_of(code)
  while tab.count(css(".edge")) > 4 * tiles.size { tab.click("Remove A") }
  while tab.count(css(".edge")) < 4 * tiles.size { tab.click("Add a tile") }
  for index, tile in tiles {
    for side in Side.all {
      set_edge(tab, "{tile_name(index)} {side.name}", tile.edge(side))
    }
  }
}

fn set_edge(tab: BrowserTab, place: Str, edge: Edge) {
  tab.click(edge.glaze.label)
  wanted = "{place}: {edge.glaze.name} {edge.facing.name}"
  while tab.count(css(edge_selector(wanted))) == 0 { click_edge(tab, place) }
}

pub fn call_and_wait(tab: BrowserTab) {
  tab.click("Call the inspector")
  wait(30s)
  expect tab.is_visible("Call the inspector")
}
