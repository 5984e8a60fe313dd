import test_tabs { BrowserTab, css, open_tab, wait }
import ./drawing_helpers {
  Drawing, expect_block, expect_no_clash, numbers_in, read_drawing, read_letters, tile_at,
}
import ./helpers { par_codes, words_of }
import ./page_helpers { build, call_and_wait, click_edge, expect_find, stamp, tag }

with test_tabs

// The letters of the tiles that are drawn along one row of the floor.
fn floor_row(tab: BrowserTab, y: Int, from: Int, to: Int) -> Text {
  var row = ""
  for x in from..to {
    link =
      tab.attribute(css(".finished use[x='{x * 100 + 50}'][y='{y * 100 + 50}']"), "href") else ""
    index = link.replace("#found-", "").to_int() else panic("a tile refers to {link}")
    row.add("ABCDEFGH"[index..index + 1])
  }

  row
}

test "his find is framed, and repeats from wall to wall" {
  tab = open_tab("/")
  call_and_wait(tab)
  expect tag(tab) == "His smallest: 3 × 1"
  expect tab.texts(css(".finished .letter")) == ["A", "B", "C"]
  expect tab.count(css(".frame[width='300'][height='100']")) == 1
  expect floor_row(tab, -5, -9, 12) == "ABC".repeat(7)
  expect floor_row(tab, 5, -9, 12) == "ABC".repeat(7)
}

test "a staircase is drawn sloping the right way" {
  tab = open_tab("/")
  build(tab, "BRrb-RGgr-GBbg")
  call_and_wait(tab)
  expect [-1, 0, 1, 2].map(y => floor_row(tab, y, -1, 4)) == ["BCABC", "CABCA", "ABCAB", "BCABC"]
}

test "a drawn 3 × 2 matches inside and across, and fills the room" {
  expect_finished_floor("rbbb-BBbR-grGB-BbRb", 3, 2)
}

test "a drawn 5 × 6 matches inside and across, and fills the room" {
  expect_finished_floor("gRrB-GRGB-gbgg-gGgr-RRgB-GbGr", 5, 6)
}

test "a drawn 6 × 6 matches inside and across, and fills the room" {
  expect_finished_floor("rbGB-GbbB-bbgB-BbrG-RgRB-gbBB", 6, 6)
}

test "a floor from a set with copies is drawn and lettered with the right tiles" {
  expect_finished_floor("gRrB-GRGB-GRGB-gbgg-gbgg-gGgr-RRgB-GbGr", 5, 6)
}

fn expect_finished_floor(code: Str, width: Int, height: Int) {
  tab = open_tab("/?tiles={code}")
  call_and_wait(tab)
  expect_find(tab, width, height)
  expect ["x", "y", "width", "height"].flat_map(name => numbers_in(tab, ".frame", name))
    == [width * 100, height * 100]

  floor = read_drawing(tab, ".finished", (-12, -7), (16, 10))
  expect_block(floor, width, height)
  expect_no_clash(floor)
  for (x, y), tile in floor {
    expect tile == tile_at(floor, x.floor_mod(width), y.floor_mod(height))
  }

  expect_wall_to_wall(tab, floor)
  expect_lines_between_copies(tab, width, height)
  expect not read_letters(tab, ".finished", floor, words_of(code), (width, height)).has('x')
}

fn expect_wall_to_wall(tab: BrowserTab, floor: Drawing) {
  [left, top, width, height] = numbers_in(tab, ".floor", "viewBox") else panic("an odd viewBox")
  [across, down] = numbers_in(tab, ".finished", "transform") else panic("an odd transform")
  for y in (top - down).floor_div(100)..(top + height - down).ceil_div(100) {
    for x in (left - across).floor_div(100)..(left + width - across).ceil_div(100) {
      expect floor.has((x, y))
    }
  }
}

fn expect_lines_between_copies(tab: BrowserTab, width: Int, height: Int) {
  lines = List.filled_by(7, line => line)
  expect lines.filter(x => tab.count(css(".repeats [d^='M{x * 100} '][d*='V']")) == 1)
    == lines.filter(x => x % width == 0)
  expect lines.filter(y => tab.count(css(".repeats [d*=' {y * 100} H']")) == 1)
    == lines.filter(y => y % height == 0)
}

test "all of a 6 × 6 can be seen, on a phone and on a wide, low screen" {
  set_time_limit(120s)
  tab = open_tab("/?tiles=bBRR-RBbB-rrrb-BRBB-bbBb-Bbbr")
  call_and_wait(tab)
  expect stamp(tab) == "Score 36"
  for (width, height) in [(340, 700), (1920, 500)] {
    tab.resize(width, height)
    expect_inside(tab, ".frame", ".floor")
  }
}

test "at every score, the tag calls the block his smallest, and his report gives the limit" {
  set_time_limit(120s)
  tab = open_tab("/?tiles={each(par_codes)}")
  call_and_wait(tab)
  [width, height] = ["width", "height"]
      .flat_map(name => numbers_in(tab, ".frame", name))
      .map(length => length / 100)
    else panic("an odd frame")
  assurance = if width * height == 1 {
    "No block is smaller than that."
  } else {
    "Every smaller size up to 6 × 6 is ruled out."
  }

  expect tag(tab) == "His smallest: {width} × {height}"
  expect tab.texts(css(".detail"))
    == ["His smallest block is {width} × {height}, so you score {width * height}. {assurance}"]
}

test "the tag's words fit inside it, and it fits in the room, on a phone too" {
  set_time_limit(120s)
  code = each("RbrB", "BrBR-bBbR-BrbB-bbbb-BRBB-bBBR-BBBr-brbr", "bBRR-RBbB-rrrb-BRBB-bbBb-Bbbr")
  tab = open_tab("/?tiles={code}")
  call_and_wait(tab)
  for (width, height) in [(340, 700), (1280, 800)] {
    tab.resize(width, height)
    expect_inside(tab, ".tag text", ".tag rect")
    expect_inside(tab, ".tag rect", ".floor")

    // The words keep clear of its round ends.
    (words, outline) = (tab.bounding_box(css(".tag text")), tab.bounding_box(css(".tag rect")))
    expect words.width + outline.height <= outline.width
  }
}

fn expect_inside(tab: BrowserTab, inner_selector: Str, outer_selector: Str) {
  (inner, outer) = (tab.bounding_box(css(inner_selector)), tab.bounding_box(css(outer_selector)))
  expect outer.x <= inner.x and inner.x + inner.width <= outer.x + outer.width
  expect outer.y <= inner.y and inner.y + inner.height <= outer.y + outer.height
}

test "tiles that touch in the dry run, or in his attempts, are drawn matching" {
  set_time_limit(120s)

  // This search is long enough for him to be seen with several rows down. With a copy in front, a
  // tile's place in his search isn't its place on the workbench.
  tab = open_tab("/?tiles={each("", "gRbB-")}gRbB-gGGr-GRGB-Bbgg-gGgr-GbGg")
  patch = read_drawing(tab, ".dry-run", (-6, -3), (7, 4))
  expect patch.size > 20
  expect_no_clash(patch)

  tab.click("Call the inspector")
  var has_seen_two_rows = false
  while tab.is_visible("Stop the search") {
    attempt = read_drawing(tab, ".attempt", (0, 0), (6, 6))
    expect_no_clash(attempt)
    if attempt.has((1, 0)) and attempt.has((0, 1)) { has_seen_two_rows = true }
    wait(30ms)
  }

  expect has_seen_two_rows
}

test "while he searches, no shape is full and none is called smallest" {
  tab = open_tab("/")
  tab.click("Call the inspector")
  var tags = Set<Text>()
  while tab.is_visible("Stop the search") {
    expect tab.count(css(".attempt use")) < tab.count(css(".chalk"))
    tags.add(tag(tab))
    wait(50ms)
  }

  expect tags
    == Set.of(["1 × 1", "2 × 1", "1 × 2"].map(label => "Trying {label}") + ["Trying 3 × 1"])
}

test "changing a tile takes the floor up" {
  tab = open_tab("/")
  call_and_wait(tab)
  expect tab.count(css(".finished")) == 1
  click_edge(tab, "A top")
  expect tab.count(css(".finished")) == 0
}

test "his marks can be hidden, to see the floor alone" {
  tab = open_tab("/")
  call_and_wait(tab)
  tab.click("Show his marks")
  expect tab.count(css(".frame")) == 0 and floor_row(tab, 0, 0, 3) == "ABC"
}

test "the dry run follows each change, and marks where nothing fits" {
  tab = open_tab("/")
  row_lengths = [7, 11, 13, 13, 13, 11, 7]
  expect tab.count(css(".dry-run use")) == row_lengths.sum() and tab.count(css(".gap")) == 0
  expect tab.attribute(css(".dry-run use[x='150'][y='50']"), "href") == "#bench-1"
  expect tab.texts(css(".dry-run .letter"))[..5] == ["A", "A", "C", "B", "A"]
  build(tab, "bbbb")
  expect tab.count(css(".dry-run use")) == 1 and tab.count(css(".gap")) == 4
}

test "his marks lie on the block and between its copies" {
  tab = open_tab("/")
  call_and_wait(tab)
  expect tab.texts(css(".finished [transform^='translate(250 50)']")) == ["C"]
  expect [0, 100, 200, 300].map(x => tab.count(css(".repeats [d='M{x} -600 V600']")))
    == [1, 0, 0, 1]
}

test "the floor's tiles have the edges that the player gave them" {
  tab = open_tab("/")
  call_and_wait(tab)
  for (angle, edge) in [
    (0, "gold.tab"), (90, "blue.tab"), (180, "gold.notch"), (270, "red.notch"),
  ] {
    expect tab.count(css("#found-1 [transform='rotate({angle})'] .{edge}")) == 1
  }
}
