import test_tabs { BrowserTab, css, open_tab, wait }
import ./page_helpers { build, call_and_wait, click_edge }

with test_tabs

// The letters of the tiles that are drawn along one row of the floor.
fn floor_row(tab: BrowserTab, y: Int, from: Int, to: Int) -> Text {
  var row = ""
  for x in from..to {
    link =
      tab.attribute(css(".finished use[x='{x * 100 + 50}'][y='{y * 100 + 50}']"), "href") else ""
    index = link.replace("#found-", "").to_int() else panic("a tile refers to {link}")
    row.add("ABCDEFGH"[index..index + 1])
  }

  row
}

test "his find is framed, and repeats from wall to wall" {
  tab = open_tab("/")
  call_and_wait(tab)
  expect tab.texts(css(".tag")) == ["Smallest: 3 × 1"]
  expect tab.texts(css(".finished .letter")) == ["A", "B", "C"]
  expect tab.count(css(".frame[width='300'][height='100']")) == 1
  expect floor_row(tab, -5, -9, 12) == "ABC".repeat(7)
  expect floor_row(tab, 5, -9, 12) == "ABC".repeat(7)
}

test "a staircase is drawn sloping the right way" {
  tab = open_tab("/")
  build(tab, "BRrb-RGgr-GBbg")
  call_and_wait(tab)
  expect [-1, 0, 1, 2].map(y => floor_row(tab, y, -1, 4)) == ["BCABC", "CABCA", "ABCAB", "BCABC"]
}

test "while he searches, no shape is full and none is called smallest" {
  tab = open_tab("/")
  tab.click("Call the inspector")
  var tags = Set<Text>()
  while tab.is_visible("Stop the search") {
    expect tab.count(css(".attempt use")) < tab.count(css(".chalk"))
    for tag in tab.texts(css(".tag")) { tags.add(tag) }
    wait(50ms)
  }

  expect tags
    == Set.of(["1 × 1", "2 × 1", "1 × 2"].map(label => "Trying {label}") + ["Trying 3 × 1"])
}

test "changing a tile takes the floor up" {
  tab = open_tab("/")
  call_and_wait(tab)
  expect tab.count(css(".finished")) == 1
  click_edge(tab, "A top")
  expect tab.count(css(".finished")) == 0
}

test "his marks can be hidden, to see the floor alone" {
  tab = open_tab("/")
  call_and_wait(tab)
  tab.click("Show his marks")
  expect tab.count(css(".frame")) == 0 and floor_row(tab, 0, 0, 3) == "ABC"
}

test "the dry run follows each change, and marks where nothing fits" {
  tab = open_tab("/")
  row_lengths = [7, 11, 13, 13, 13, 11, 7]
  expect tab.count(css(".dry-run use")) == row_lengths.sum() and tab.count(css(".gap")) == 0
  expect tab.attribute(css(".dry-run use[x='150'][y='50']"), "href") == "#bench-1"
  expect tab.texts(css(".dry-run .letter"))[..5] == ["A", "A", "C", "B", "A"]
  build(tab, "bbbb")
  expect tab.count(css(".dry-run use")) == 1 and tab.count(css(".gap")) == 4
}

test "his marks lie on the block and between its copies" {
  tab = open_tab("/")
  call_and_wait(tab)
  expect tab.texts(css(".finished [transform^='translate(250 50)']")) == ["C"]
  expect [0, 100, 200, 300].map(x => tab.count(css(".repeats [d='M{x} -600 V600']")))
    == [1, 0, 0, 1]
}

test "the floor's tiles have the edges that the player gave them" {
  tab = open_tab("/")
  call_and_wait(tab)
  for (angle, edge) in [
    (0, "gold.tab"), (90, "blue.tab"), (180, "gold.notch"), (270, "red.notch"),
  ] {
    expect tab.count(css("#found-1 [transform='rotate({angle})'] .{edge}")) == 1
  }
}
