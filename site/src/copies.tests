import test_tabs { BrowserTab, css, open_tab }
import ./helpers { overtime_code }
import ./page_helpers { bench_code, call_and_wait, expect_find, stamp, tally }

with test_tabs

// The letters in the frame, in reading order.
fn block_letters(tab: BrowserTab) -> Text { tab.texts(css(".finished .letter")).join("") }

test "a copy doesn't cost a 36, though it counts against par" {
  set_time_limit(120s)
  tab = open_tab("/?tiles=rbGB-GbbB-bbgB-BbrG-RgRB-gbBB")
  tab.click("Copy A")
  call_and_wait(tab)
  expect_find(tab, 6, 6)
  expect block_letters(tab).starts_with("AEDBCF") and not block_letters(tab).has('G')
  expect tab.texts(css("#goal-36 small")) == ["7 tiles, par 6"] and tab.count(css(".star")) == 0
  tab.reload()
  expect tab.texts(css("#goal-36 small")) == ["7 tiles, par 6"] and tab.count(css(".star")) == 0
  tab.click("Remove G")
  call_and_wait(tab)
  expect tab.texts(css("#goal-36 small")) == ["6 tiles, par 6"]
  expect tab.count(css("#goal-36 .star")) == 1
}

test "tiles that come after a copy keep their workbench letters" {
  set_time_limit(120s)
  tab = open_tab("/?tiles=gRrB-GRGB-GRGB-gbgg-gbgg-gGgr-RRgB-GbGr")
  call_and_wait(tab)
  expect_find(tab, 5, 6)
  letters = block_letters(tab)
  expect letters.starts_with("AFDBH") and not letters.has('C') and not letters.has('E')
}

test "copies stay on the workbench, in a link and in the book" {
  set_time_limit(120s)
  code = "BGrB-RBbB-Rbrg-RGrb-RBbB-Rbrg-RBbB-RBbB"
  tab = open_tab("/?tiles={code}")
  call_and_wait(tab)
  expect_find(tab, 5, 5)
  expect block_letters(tab).starts_with("ACBDC")
  expect bench_code(tab) == code and tab.is_visible("8 of 8")
  tab.click("Share")
  expect (tab.copied() else "").ends_with("?tiles={code}")
  tab.click("Remove A")
  tab.click(css("#goal-25 button"))
  expect bench_code(tab) == code
}

test "copies don't keep him from ruling out every size" {
  set_time_limit(120s)
  tab = open_tab("/?tiles=gRbB-BbBB-BbBB-bbGB-BbBB-RbbB-bbGB-gbbR")
  call_and_wait(tab)
  expect stamp(tab) == "No block No score" and tab.count(css(".crossed")) == 36
}

test "a copy that has been turned is a tile of its own" {
  tab = open_tab("/?tiles=BbBb")
  tab.click("Copy A")
  call_and_wait(tab)
  expect stamp(tab) == "No block No score"
  tab.click("Turn B")
  call_and_wait(tab)
  expect_find(tab, 2, 2)
  expect block_letters(tab) == "ABBA"
}

test "a set that outlasts his shift gets just as far with a copy" {
  set_time_limit(120s)
  tab = open_tab("/?tiles={overtime_code}")
  if each(false, true) { tab.click("Copy A") }
  call_and_wait(tab)
  expect stamp(tab) == "Undecided No score" and tab.count(css(".crossed")) == 30
  expect tab.has_text(
    css(".detail"),
    "His shift ended after 3,000,000 steps, with 30 of the 36 sizes ruled out.",
  )
  expect tally(tab) == "0 of 18 floors, 0 stars"
}
