import json
import test_tabs { css, open_blank_tab, open_tab, wait }
import ./drawing_helpers { expect_block, numbers_in, read_drawing }
import ./helpers { par_codes }
import ./page_helpers {
  bench_code, build, call_and_wait, cell, it_repeats, marked, shown_plan, stamp, standing, tally,
}

with test_tabs

test "a find goes in the book, and gets its star once it's at par" {
  tab = open_tab("/")
  expect tally(tab) == "0 of 18 floors, 0 stars"
  build(tab, "gggg-BBrr-RRbb")
  call_and_wait(tab)
  expect tab.texts(css("#goal-4 small")) == ["3 tiles, par 2"]
  expect tally(tab) == "1 of 18 floors, 0 stars"
  expect tab.attribute(css("#goal-4 use[x='150'][y='50']"), "href") == "#book-4-2"
  tab.click("Remove A")
  call_and_wait(tab)
  expect tab.texts(css("#goal-4 small")) == ["2 tiles, par 2"]
  expect tally(tab) == "1 of 18 floors, 1 star"
}

test "the best score outlasts a lower one and a reload, and its tiles can be had back" {
  tab = open_tab("/")
  build(tab, "BRrb-RGgr-GBbg")
  call_and_wait(tab)
  build(tab, "BRbr")
  call_and_wait(tab)
  tab.reload()
  expect tab.texts(css(".best")) == ["Best 9 of 36"]
  tab.click(css("#goal-9 button"))
  expect bench_code(tab) == "BRrb-RGgr-GBbg"
}

test "a stopped search saves nothing, and a repeated one is saved once" {
  tab = open_tab("/")
  tab.click("Call the inspector")
  tab.click("Stop the search")
  wait(10s)
  expect tab.stored(:unsent, "finds") is none
  call_and_wait(tab)
  call_and_wait(tab)
  expect tab.count(css("#goal-3 use[y='50']")) == 3
  expect tab.stored(:unsent, "finds") == `{"codes":["BRbg-GBgr-RGrb"]}`
}

test "two tabs that search at the same time both add to the book" {
  (first, second) = (open_tab("/"), open_tab("/"))
  build(first, "BRbr")
  build(second, "BBrr-RRbb")
  first.click("Call the inspector")
  second.click("Call the inspector")
  wait(10s)
  for tab in [first, second] { expect tally(tab) == "2 of 18 floors, 2 stars" }
}

test "a find is still shown in the book when it can't be saved" {
  tab = open_tab("/")
  tab.set_storage_full(true)
  call_and_wait(tab)
  expect tally(tab) == "1 of 18 floors, 1 star"
}

test "new finds join those that an earlier version saved" {
  tab = open_blank_tab()
  tab.store(:local, "book", `{"codes":["BBrr-RRbb"]}`)
  tab.visit("/")
  call_and_wait(tab)
  tab.reload()
  expect tab.texts(css("button.leaf strong")) == ["3", "4"]
}

test "an empty place shows the squarest grid that has its area" {
  tab = open_tab("/")
  for (width, height) in [(2, 2), (5, 1), (4, 3)] {
    lines = "#goal-{width * height} .missing path"
    expect tab.count(css("{lines}[d$=' V{height * 100}']")) == width + 1
    expect tab.count(css("{lines}[d$=' H{width * 100}']")) == height + 1
    expect tab.count(css(lines)) == width + height + 2
  }
}

// The width and height of the block that each of `par_codes` makes.
const par_sizes: List<(Int, Int)> = [
  (1, 1), (2, 1), (1, 3), (2, 2), (5, 1), (3, 2), (4, 2), (3, 3), (5, 2),
  (6, 2), (3, 5), (4, 4), (6, 3), (4, 5), (6, 4), (5, 5), (5, 6), (6, 6),
]

test "every picture in a full book is a whole block of its own tiles, matching inside and across" {
  set_time_limit(120s)
  tab = open_blank_tab()
  tab.store(:local, "book", "\{\"codes\":{json.encode(par_codes)}}")
  tab.visit("/")
  expect tally(tab) == "18 of 18 floors, 18 stars"
  expect tab.texts(css(".best")) == ["Best 36 of 36"]
  for position, code in par_codes {
    (width, height) = par_sizes[position]
    leaf = "#goal-{width * height} .leaf"
    expect tab.texts(css("{leaf} strong")) == ["{width * height}"]

    picture = read_drawing(tab, leaf, (0, 0), (width, height))
    expect_block(picture, width, height)
    expect picture.all((_, tile) => code.contains(tile))

    [left, top, across, down] =
      numbers_in(tab, "{leaf} > svg", "viewBox") else panic("an odd viewBox")
    expect left < 0 and top < 0 and left + across > width * 100 and top + down > height * 100
  }
}

test "he works on while the plan changes, and the book gives his block back as a plan" {
  set_time_limit(120s)
  plan = "ABCDEF-BCDEFA-CDEFAB-DEFABC-EFABCD-FABCDE"
  tab = open_tab("/?tiles=bbbb{"-bbbb".repeat(5)}&plan={plan}")
  expect standing(tab) == "0 empty, 72 clashes"
  tab.click("Fit my tiles")
  expect bench_code(tab) == "GBBG-bRRb-rGGr-gbbg-BrrB-RggR"
  tab.click("Call the inspector")
  wait(150ms)
  for button in ["My plan", "Empty", cell(2, 2)] { tab.click(button) }
  expect standing(tab) == "1 empty, 0 clashes" and tab.is_visible("Stop the search")
  wait(30s)
  expect stamp(tab) == "Score 36" and marked(tab, "circled") == "6×6"
  expect tab.count(css(".frame, .finished")) == 0

  tab.click("Remove A")
  before = (bench_code(tab), shown_plan(tab))
  tab.click(css("#goal-36 button"))
  expect bench_code(tab) == "GBBG-bRRb-rGGr-gbbg-BrrB-RggR" and shown_plan(tab) == plan
  expect read_drawing(tab, ".plan", (0, 0), (6, 6))
    == read_drawing(tab, "#goal-36 .leaf", (0, 0), (6, 6))
  expect standing(tab) == it_repeats
  tab.click("Undo")
  expect (bench_code(tab), shown_plan(tab)) == before
}

test "a floor with copies opens with the first of each in its plan" {
  tab = open_tab("/?tiles=BRbg-BRbg-GBgr-RGrb&plan=B")
  call_and_wait(tab)
  tab.click(css("#goal-3 button"))
  tab.click("My plan")
  expect bench_code(tab) == "BRbg-BRbg-GBgr-RGrb" and shown_plan(tab) == "ACD"
}
