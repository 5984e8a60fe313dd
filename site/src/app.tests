import test_tabs { css, open_tab }
import ./helpers { endless_code }
import ./page_helpers { call_and_wait, click_edge, expect_find }

with test_tabs

test "the example in README.md runs as shown" {
  tab = open_tab("/")
  call_and_wait(tab)
  expect_find(tab, 3, 1)
  for (brush, name) in [("Gold", "A"), ("Red", "B"), ("Blue", "C")] {
    tab.click(brush)
    click_edge(tab, "{name} bottom")
  }

  call_and_wait(tab)
  expect_find(tab, 3, 3)
}

test "a full rack fits a phone" {
  tab = open_tab("/?tiles={endless_code}")
  tab.resize(340, 700)
  expect not tab.overflows_horizontally(css("html"))
}

test "random use breaks nothing" {
  set_time_limit(120s)
  open_tab("/").run_random_steps(150)
}

test "random use of a plan breaks nothing" {
  set_time_limit(120s)
  open_tab("/?tiles=BRbg-GBgr-RGrb&plan=ABC-BCA-CAB").run_random_steps(80)
}
