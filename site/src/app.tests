import test_tabs { css, open_tab }
import ./helpers { endless_code }

with test_tabs

test "a full rack fits a phone" {
  tab = open_tab("/?tiles={endless_code}")
  tab.resize(340, 700)
  expect not tab.overflows_horizontally(css("html"))
}

test "random use breaks nothing" {
  set_time_limit(120s)
  open_tab("/").run_random_steps(150)
}

test "random use of a plan breaks nothing" {
  set_time_limit(120s)
  open_tab("/?tiles=BRbg-GBgr-RGrb&plan=ABC-BCA-CAB").run_random_steps(80)
}
