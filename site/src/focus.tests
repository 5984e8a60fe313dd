// Wherever the focus goes, it can be seen.
import test_tabs { BrowserTab, css, open_tab, wait }
import ./helpers { endless_code }
import ./page_helpers { call_and_wait }

with test_tabs

// The middle of what has the focus is in the window, and not under the button that floats there.
fn expect_focus_in_sight(tab: BrowserTab, window_height: Int) {
  wait(1s)
  (focus, call) = (tab.bounding_box(css(":focus")), tab.bounding_box(css(".call")))
  middle = focus.y + focus.height / 2.0
  expect 0.0 <= middle <= F64(window_height)
  if focus != call and focus.overlaps(call) {
    expect not (call.y <= middle <= call.y + call.height)
  }
}

test "the focus can be seen after a jump to the book" {
  tab = open_tab("/")
  call_and_wait(tab)
  tab.press_in(css(".best"), "enter")
  expect_focus_in_sight(tab, 800)
}

test "the focus isn't hidden under the call button" {
  tab = open_tab("/?tiles={endless_code}")
  tab.resize(1280, 560)
  tab.press_in("Turn D", "tab")
  expect tab.is_focused("Remove D")
  expect_focus_in_sight(tab, 560)
}

test "the focus is in sight at every stop from the header to the book, and on the way back" {
  set_time_limit(120s)
  (width, height) = each((1280, 560), (640, 360))
  tab = open_tab("/?tiles={endless_code}")
  tab.store(:unsent, "finds", `{"codes":["BBrr-RRbb"]}`)
  tab.resize(width, height)
  tab.focus(css(".best"))
  while not tab.is_focused(css("#goal-4 button")) {
    tab.press("tab")
    expect_focus_in_sight(tab, height)
  }

  for key in ["enter", "tab"] {
    tab.press(key)
    expect_focus_in_sight(tab, height)
  }
}

test "the focus is in sight at every stop of the plan, and at each of its rows" {
  set_time_limit(120s)
  (width, height) = each((1280, 560), (640, 360))
  tab = open_tab("/?tiles=BRbr&plan=A-A-A-A-A-A")
  tab.resize(width, height)
  tab.focus("My plan")
  while not tab.is_focused("Fit my tiles") {
    tab.press("tab")
    expect_focus_in_sight(tab, height)
    if tab.count(css(".cell:focus")) == 0 { continue }
    for _ in 0..6 {
      tab.press("down")
      expect_focus_in_sight(tab, height)
    }
  }
}
