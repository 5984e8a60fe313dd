import test_tabs { css, open_tab }
import ./page_helpers { bench_code, call_and_wait, click_edge, edge_selector, stamp }

with test_tabs

test "a click paints an edge, and a second click flips it" {
  tab = open_tab("/")
  expect bench_code(tab) == "BRbg-GBgr-RGrb"
  tab.click("Gold")
  click_edge(tab, "B left")
  expect bench_code(tab) == "BRbg-GBgg-RGrb"
  click_edge(tab, "B left")
  expect bench_code(tab) == "BRbg-GBgG-RGrb"
  expect tab.count(css("[aria-label='Tile B'] [transform='rotate(270)'] .wedge.gold.tab")) == 1
}

test "edges can be flipped from the keyboard" {
  tab = open_tab("/")
  tab.click("Flip")
  tab.press_in(css(edge_selector("A right")), "enter")
  tab.press_in(css(edge_selector("A bottom")), "space")
  expect bench_code(tab) == "BrBg-GBgr-RGrb"
}

test "tiles are turned, copied and removed" {
  tab = open_tab("/")
  tab.click("Copy A")
  tab.click("Turn D")
  tab.click("Remove B")
  expect bench_code(tab) == "BRbg-RGrb-gBRb"
}

test "the rack holds from one to eight tiles" {
  tab = open_tab("/")
  for _ in 0..5 { tab.click("Add a tile") }
  expect tab.is_visible("8 of 8") and tab.is_disabled("Copy A") and not tab.is_visible("Add a tile")
  for _ in 0..7 { tab.click("Remove A") }
  expect bench_code(tab) == "bbbb" and tab.is_disabled("Remove A")
}

test "an edge that nothing fits is flagged, until it's given a match" {
  tab = open_tab("/")
  expect tab.count(css(".flag")) == 0
  tab.click("Red")
  click_edge(tab, "A top")
  expect tab.count(css(".flag")) == 1
  expect tab.is_visible("A bottom: blue notch (unmatched)")
  expect tab.texts(css(".advice"))
    == ["A can't be in a block. Its bottom edge needs a tile with a blue tab on the top."]
  click_edge(tab, "A bottom")
  expect tab.count(css(".flag")) == 0 and tab.has_text(css(".advice"), "Every edge has a match.")
}

test "pointing at an edge outlines just those that it fits" {
  tab = open_tab("/")
  tab.hover(css(edge_selector("A right")))
  expect tab.attribute(css(".partner"), "aria-label") == "B left: red notch"
  tab.hover("Call the inspector")
  expect tab.count(css(".partner")) == 0
}

test "changes are undone and redone, and each takes the verdict away" {
  tab = open_tab("/")
  expect tab.is_disabled("Undo") and tab.is_disabled("Redo")
  tab.click("Copy A")
  call_and_wait(tab)
  expect stamp(tab) != ""
  tab.click("Undo")
  expect bench_code(tab) == "BRbg-GBgr-RGrb" and stamp(tab) == ""
  call_and_wait(tab)
  tab.click("Redo")
  expect bench_code(tab) == "BRbg-GBgr-RGrb-BRbg" and stamp(tab) == ""
}

test "a saved design that's damaged gives way to the first one" {
  tab = open_tab("/")
  tab.store(:local, "design", `"BRb"`)
  tab.reload()
  expect bench_code(tab) == "BRbg-GBgr-RGrb"
}

test "a tab of each glaze sticks out further than a notch" {
  tab = open_tab("/")
  for name in ["A", "B", "C"] {
    top = tab.bounding_box(css(edge_selector("{name} top")))
    bottom = tab.bounding_box(css(edge_selector("{name} bottom")))
    expect top.height > bottom.height * 1.2
  }
}

// An outline that took the pointer from the edge that it fits would go out, and come back, forever.
test "the outlines keep still while the pointer rests in the middle of a tile" {
  tab = open_tab("/?tiles=BRbr")
  tile = css("[aria-label='Tile A']")
  expect tab.bounding_box(tile).width > 72.0  // Two of its units are over a pixel.
  for (x, y) in [(0.0, -2.0), (2.0, 0.0), (0.0, 2.0), (-2.0, 0.0)] {
    tab.point_at(tile, x, y)
    expect tab.count(css(".partner")) == 1 and tab.count(css(".partner:hover")) == 0
  }
}
