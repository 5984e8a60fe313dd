import test_tabs { css, open_tab, role }
import ./page_helpers { call_and_wait, click_edge, stamp, tag }

with test_tabs

test "following the hint about stripes triples the first score" {
  tab = open_tab("/")
  tab.click("Rules and hints")
  tab.click("How do I get past stripes?")
  expect tab.has_text(role(:dialog), "only B fits under A")
  tab.click("Close")
  for (brush, name) in [("Gold", "A"), ("Red", "B"), ("Blue", "C")] {
    tab.click(brush)
    click_edge(tab, "{name} bottom")
  }

  call_and_wait(tab)
  expect stamp(tab) == "Score 9"
}

test "following the hint about two rhythms scores 12" {
  tab = open_tab("/?tiles=BRrb-BBrr-RrbB-RgbR-RbbG")
  call_and_wait(tab)
  expect tag(tab) == "His smallest: 6 × 2"
}

test "the rules say that a shifted repeat doesn't count, so a shifted row of six scores 36" {
  tab = open_tab("/?tiles=bBRR-RBbB-rrrb-BRBB-bbBb-Bbbr")
  call_and_wait(tab)
  expect tag(tab) == "His smallest: 6 × 6"
  expect stamp(tab) == "Score 36" and tab.count(css("#goal-36 .star")) == 1
  tab.click("Rules and hints")
  expect tab.has_text(
    role(:dialog),
    "A block repeats in straight rows and columns. He counts neither a shifted repeat, like bricks, nor one with a side longer than six.",
  )
}

test "the rules explain plans" {
  tab = open_tab("/")
  tab.click("Rules and hints")
  for words in ["A cross marks each clash.", "Fit my tiles repaints", "He ignores your plan"] {
    expect tab.has_text(role(:dialog), words)
  }
}

test "the rules explain choosing a size, and the mark of one that has a block" {
  tab = open_tab("/")
  tab.click("Rules and hints")
  for words in [
    "choose any size on his clipboard",
    "he tries that size first",
    "that visit alone",
  ] {
    expect tab.has_text(role(:dialog), words)
  }

  expect tab.texts(css("dialog dt.made + dd")) == ["has a block"]
}
