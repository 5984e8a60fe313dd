import test_tabs { css, open_tab, wait }
import ./page_helpers { bench_code, build, call_and_wait }

with test_tabs

test "a find goes in the book, and gets its star once it's at par" {
  tab = open_tab("/")
  expect tab.texts(css(".tally")) == ["0 of 18 floors, 0 stars"]
  build(tab, "gggg-BBrr-RRbb")
  call_and_wait(tab)
  expect tab.texts(css("#goal-4 small")) == ["3 tiles, par 2"]
  expect tab.texts(css(".tally")) == ["1 of 18 floors, 0 stars"]
  expect tab.attribute(css("#goal-4 use[x='150'][y='50']"), "href") == "#book-4-2"
  tab.click("Remove A")
  call_and_wait(tab)
  expect tab.texts(css("#goal-4 small")) == ["2 tiles, par 2"]
  expect tab.texts(css(".tally")) == ["1 of 18 floors, 1 star"]
}

test "the best score outlasts a lower one and a reload, and its tiles can be had back" {
  tab = open_tab("/")
  build(tab, "BRrb-RGgr-GBbg")
  call_and_wait(tab)
  build(tab, "BRbr")
  call_and_wait(tab)
  tab.reload()
  expect tab.texts(css(".best")) == ["Best 9 of 36"]
  tab.click(css("#goal-9 button"))
  expect bench_code(tab) == "BRrb-RGgr-GBbg"
}

test "a stopped search saves nothing, and a repeated one is saved once" {
  tab = open_tab("/")
  tab.click("Call the inspector")
  tab.click("Stop the search")
  wait(10s)
  expect tab.stored(:local, "book") is none
  call_and_wait(tab)
  call_and_wait(tab)
  expect tab.count(css("#goal-3 use[y='50']")) == 3
  expect tab.stored(:local, "book") == `{"codes":["BRbg-GBgr-RGrb"]}`
}

test "two tabs that search at the same time both add to the book" {
  (first, second) = (open_tab("/"), open_tab("/"))
  build(first, "BRbr")
  build(second, "BBrr-RRbb")
  first.click("Call the inspector")
  second.click("Call the inspector")
  wait(10s)
  for tab in [first, second] {
    expect tab.texts(css(".tally")) == ["2 of 18 floors, 2 stars"]
  }
}

test "a find is still shown in the book when it can't be saved" {
  tab = open_tab("/")
  tab.set_storage_full(true)
  call_and_wait(tab)
  expect tab.texts(css(".tally")) == ["1 of 18 floors, 1 star"]
}
