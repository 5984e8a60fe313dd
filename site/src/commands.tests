import test_tabs { BrowserTab, css, open_tab, wait }
import ./helpers { six_tiles }
import ./page_helpers { bench_code, click_edge, size, stamp }

with test_tabs

test "the keys pick tools, undo, redo and call the inspector" {
  tab = open_tab("/?tiles=bbbb")
  for (key, side) in [
    ("g", "top"), ("g", "bottom"), ("r", "left"), ("b", "right"), ("r", "right"), ("f", "top"),
  ] {
    tab.press(key)
    click_edge(tab, "A {side}")
  }

  tab.press("ctrl+z")
  expect bench_code(tab) == "gRgr"
  tab.press("ctrl+shift+z")
  tab.press("i")
  wait(5s)
  expect stamp(tab) == "Score 1"
}

// Holds a key through three repeats. The stamp is the same after each, and is none while he works.
fn hold(tab: BrowserTab, key: Str, expected: Str) {
  tab.key_down(key)
  for _ in 0..3 {
    tab.key_repeat(key)
    expect stamp(tab) == expected
    expect tab.is_visible("Stop the search") == expected.is_empty()
  }

  tab.key_up(key)
}

test "a held I calls him once or stops him once, and a held Undo or Redo repeats" {
  set_time_limit(120s)
  tab = open_tab("/?tiles={six_tiles}")
  hold(tab, "i", "")
  wait(30s)
  expect stamp(tab) == "Score 36"
  tab.press("i")
  hold(tab, "i", "Undecided No score")

  for _ in 0..3 { tab.click("Turn A") }
  turned = bench_code(tab)
  for (modifier, code) in [("ctrl", six_tiles), ("shift", turned)] {
    tab.key_down(modifier)
    tab.key_down("z")
    for _ in 0..2 { tab.key_repeat("z") }
    tab.key_up("z")
    expect bench_code(tab) == code
  }
}

// The first tiles take him under a second, so he finishes while the key is still down.
test "whichever key calls him, and wherever the focus is, holding it calls him just once" {
  set_time_limit(120s)
  (target, key) = each(
    ("Turn A", "i"),
    (css(".call"), "i"),
    (css(".call"), "enter"),
    (size("2×2"), "i"),
    (size("2×2"), "enter"),
  )
  tab = open_tab("/")
  tab.focus(target)
  tab.key_down(key)
  var stamps = List<Text>()
  for _ in 0..20 {
    tab.key_repeat(key)
    latest = stamp(tab)
    if stamps.last() != latest { stamps.push(latest) }
    wait(100ms)
  }

  expect stamps == ["", "Score 3"]
}

test "whichever key stops him, holding it doesn't call him again" {
  tab = open_tab("/")
  tab.press_in(css(".call"), "space")
  hold(tab, each("i", "enter"), "Undecided No score")
}
