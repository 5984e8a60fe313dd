import test_tabs { css, open_tab, role, wait }
import ./helpers { endless_code }
import ./page_helpers { build, call_and_wait, click_edge, marked, stamp, tag }

with test_tabs

test "a find is scored by its area, and all before it is crossed off" {
  tab = open_tab("/")
  build(tab, "rbbb-BBbR-grGB-BbRb")
  call_and_wait(tab)
  expect stamp(tab) == "Score 6"
  expect tab.texts(css(".detail"))
    == ["His smallest block is 3 × 2, so you score 6. Every smaller size up to 6 × 6 is ruled out."]
  expect marked(tab, "circled") == "3×2"
  expect tab.bounding_box(css(".circled")).x == tab.bounding_box(css("li", text: "3×1")).x
  expect marked(tab, "crossed") == "1×1 2×1 1×2 3×1 1×3 4×1 2×2 1×4 5×1 1×5 6×1"
}

test "his words go by the score" {
  set_time_limit(120s)
  (code, score, quip) = each(
    ("RbrB", 1, "One tile, over and over. I've seen livelier graph paper."),
    ("RRrB-gbGr", 2, "Stripes. I spotted them from the doorstep."),
    ("rbbb-BBbR-grGB-BbRb", 6, "My tea didn't even get cold."),
    ("RBBR-GrrR-brrB-Rbgb", 8, "Hm. I had to put on my other glasses."),
    ("GgGB-Rbgg-RGgr-GRGG-gRrr", 18, "Devious. I shall be keeping an eye on you."),
    ("gRrB-GRGB-gbgg-gGgr-RRgB-GbGr", 30, "Forty years in the trade, and never such a floor."),
    ("rbGB-GbbB-bbgB-BbrG-RgRB-gbBB", 36, "That's the very end of my ruler. I am… outwitted."),
  )
  tab = open_tab("/?tiles={code}")
  call_and_wait(tab)
  expect stamp(tab) == "Score {score}" and tab.texts(css(".quip")) == ["“{quip}”"]
}

test "tiles that make no block get no score" {
  tab = open_tab("/")
  tab.click("Remove C")
  call_and_wait(tab)
  expect stamp(tab) == "No block No score"
  expect tab.count(css(".crossed")) == 36 and tab.count(css(".finished")) == 0
}

test "a search that's stopped is undecided, and can be begun again" {
  tab = open_tab("/")
  tab.click("Call the inspector")
  wait(150ms)
  tab.click("Stop the search")
  wait(10s)
  expect stamp(tab) == "Undecided No score"
  expect tab.has_text(css(".detail"), "You stopped him with 1 of the 36 sizes ruled out.")
  expect marked(tab, "crossed") == "1×1" and tab.count(css(".finished")) == 0
  call_and_wait(tab)
  expect stamp(tab) == "Score 3"
}

test "changing a tile in the middle of a search leaves it undecided" {
  tab = open_tab("/")
  tab.click("Call the inspector")
  wait(150ms)
  click_edge(tab, "A top")
  wait(10s)
  expect stamp(tab) == "Undecided No score"
  expect tab.count(css(".crossed")) == 0 and tab.count(css(".finished")) == 0
}

test "a search that outlasts his shift is undecided" {
  set_time_limit(120s)
  tab = open_tab("/?tiles={endless_code}")
  call_and_wait(tab)
  expect stamp(tab) == "Undecided No score"
  expect tab.has_text(css(".detail"), "His shift ended after 3,000,000 steps")
  expect tab.count(css(".clipboard .open")) == 1
}

test "a double click calls him, and doesn't stop him too" {
  tab = open_tab("/")
  tab.double_click("Call the inspector")
  wait(10s)
  expect stamp(tab) == "Score 3"
}

test "someone with only a keyboard can find out what the gold mark means" {
  tab = open_tab("/")
  tab.press_in("Rules and hints", "enter")
  expect tab.has_text(role(:dialog), "not settled")
}

test "every tooltip on the clipboard is explained in the rules" {
  set_time_limit(120s)
  tab = open_tab("/")
  call_and_wait(tab)
  if each(false, true) {
    for _ in 0..2 { tab.press("i") }  // He's called again, and stopped.
  }

  expect tab.count(css(".clipboard [data-tip]")) == 36
  expect tab.count(css("[data-tip]:not(button):not([tabindex='0'])")) == 0
  tab.press_in("Rules and hints", "enter")
  for position in 1..=36 {
    entry = css(".clipboard li:nth-child({position})")
    mark = tab.attribute(entry, "class") else panic("a size has no mark")
    tip = tab.attribute(css(".clipboard li:nth-child({position}) button"), "data-tip")
      else panic("a size has no tooltip")
    expect tab.texts(css("dialog dt.{mark} + dd")) == [tip.cut_text(": ").1 else tip]
  }
}

test "a 4 × 4 whose tiles also make a 7 × 2 is only called his smallest, up to 6 × 6" {
  tab = open_tab("/?tiles=BrBR-bBbR-BrbB-bbbb-BRBB-bBBR-BBBr-brbr")
  call_and_wait(tab)
  expect stamp(tab) == "Score 16"
  expect tag(tab) == "His smallest: 4 × 4"
  expect tab.texts(css(".detail")) == [
    "His smallest block is 4 × 4, so you score 16. Every smaller size up to 6 × 6 is ruled out.",
  ]
}
