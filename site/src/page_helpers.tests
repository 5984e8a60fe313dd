import test_tabs { BrowserTab, css }

// Reads the tiles on the workbench back from their edges' labels, as a code.
pub fn bench_code(tab: BrowserTab) -> Text {
  var words = List<Text>()
  for name in "ABCDEFGH"[..tab.count(css(".edge")) / 4].chars {
    words.push(
      ["top", "right", "bottom", "left"].map(side => edge_letter(tab, "{name} {side}")).join("")
    )
  }

  words.join("-")
}

fn edge_letter(tab: BrowserTab, place: Str) -> Text {
  label = tab.attribute(css(edge_selector(place)), "aria-label") else panic("no such edge")
  [_, _, glaze, facing] = label.words().list() else panic("an edge has an odd label")
  if facing == "tab" { glaze[..1].upper_ascii() } else { glaze[..1] }
}

// `place` is a tile and a side, such as "A top".
pub fn edge_selector(place: Str) -> Text { ".edge[aria-label^='{place}']" }

pub fn click_edge(tab: BrowserTab, place: Str) { tab.click(css(edge_selector(place))) }
