import test_tabs { BrowserTab, css, open_tab, wait }
import ./helpers { overtime_code }
import ./page_helpers {
  bench_code, call_and_wait, it_repeats, lay_plan, shown_plan, stamp, standing, tally,
}

with test_tabs

test "a copied link gives a friend the same tiles" {
  tab = open_tab("/")
  tab.click("Turn A")
  tab.click("Share")
  link = tab.copied() else ""
  friend = open_tab("/?{link.cut('?').1 else ""}", browser: "phone")
  expect bench_code(friend) == "gBRb-GBgr-RGrb"
}

test "opening a link can be undone" {
  tab = open_tab("/")
  tab.click("Remove A")
  tab.visit("/?tiles=BBrr-RRbb")
  expect bench_code(tab) == "BBrr-RRbb"
  tab.click("Undo")
  expect bench_code(tab) == "GBgr-RGrb"
}

test "changes to a link's tiles outlast a reload" {
  tab = open_tab("/?tiles=BBrr-RRbb")
  tab.click("Remove A")
  tab.reload()
  expect bench_code(tab) == "RRbb"
}

test "a damaged link is reported, and changes nothing" {
  tab = open_tab("/?tiles=BBrr-RR")
  expect tab.is_visible("That link's tiles couldn't be read.")
  expect bench_code(tab) == "BRbg-GBgr-RGrb"
}

test "a link to the tiles that you already have promises no Undo" {
  tab = open_tab("/?tiles=BRbg-GBgr-RGrb")
  expect tab.is_disabled("Undo") and not tab.has_text(css(".toast"), "Undo")
}

test "a link promises Undo just when that would bring back your own tiles" {
  tab = open_tab("/")
  tab.click("Remove A")
  tab.visit(
    "/?tiles={each("GBgr-RGrb", "BRbg-GBgr-RGrb", "RGrb-GBgr", "GBgr%2DRGrb", "GBgr-", "")}"
  )
  is_promised = tab.has_text(css(".toast"), "Undo brings back your own.")
  tab.click("Undo")
  expect is_promised == (bench_code(tab) == "GBgr-RGrb")
}

// The words of each notice, without its button.
fn notices(tab: BrowserTab) -> List<Text> {
  tab.texts(css(".toast")).map(text => text.replace(" ×", ""))
}

test "a link's notice says what came with it, and the book's comes just for a new find" {
  tab = open_tab("/?tiles=RbrB")
  expect notices(tab) == ["These tiles came with your link. Undo brings back your own."]
  tab.click("Call the inspector")
  wait(1s)
  expect notices(tab).has("New in your pattern book: 1, from 1 tile.")

  tab.visit("/?tiles=RbrB&plan=Ax")
  welcome = "These tiles and this plan came with your link. Undo brings back your own."
  expect notices(tab) == [welcome]
  tab.click("Call the inspector")
  wait(1s)
  expect stamp(tab) == "Score 1" and notices(tab) == [welcome]

  tab.visit("/?tiles=RbrB&plan=Ax")
  expect notices(tab) == ["That link's tiles were already on your workbench."]
}

test "a link carries the plan just when it has a tile" {
  (plan, ending, opened) = each(
    ("ABx-BAx", "&plan=ABx-BAx", "ABx-BAx"),
    ("xxx-xxx-xxx", "", "xxx-xxx-xxx"),
    ("xx", "", "xxx-xxx-xxx"),
  )
  tab = open_tab("/")
  lay_plan(tab, plan)
  tab.click("Share")
  query = "?{(tab.copied() else "").cut('?').1 else ""}"
  expect query == "?tiles=BRbg-GBgr-RGrb{ending}"
  friend = open_tab("/{query}", browser: "phone")
  expect friend.count(css(".plan")) == if ending == "" { 0 } else { 1 }
  friend.click("My plan")
  expect shown_plan(friend) == opened
}

test "a link without a plan empties yours, and says that Undo brings it back" {
  tab = open_tab("/?tiles=BRbr&plan=Ax")
  tab.visit("/?tiles=BRbr")
  tab.click("My plan")
  expect shown_plan(tab) == "xxx-xxx-xxx"
  expect tab.is_visible(
    "These tiles and an empty plan came with your link. Undo brings back your own."
  )
  tab.click("Undo")
  expect shown_plan(tab) == "Ax"
}

test "a link with a bad plan is refused whole" {
  set_time_limit(120s)
  tab = open_tab("/")
  lay_plan(tab, "ABx-BAx")
  plan = each("AB-A", "AC", "ABABABA", "", "A-B-A-B-A-B-A", "ab")
  tab.visit("/?tiles=bbbb-BBBB&plan={plan}")
  expect tab.is_visible("That link's tiles or plan couldn't be read.")
  tab.click("My plan")
  expect bench_code(tab) == "BRbg-GBgr-RGrb" and shown_plan(tab) == "ABx-BAx"
}

test "a plan with no tiles, or in the place of the tiles, is refused" {
  tab = open_tab(each("/?plan=A", "/?tiles=bbbb/A"))
  expect tab.has_text(css(".toast"), "couldn't be read.") and tab.is_disabled("Undo")
}

test "a linked plan follows a removal and a turn, and Undo outlasts a reload" {
  tab = open_tab("/?tiles=gBBg-bRRb-rGGr&plan=ABC-BCA-CAB")
  tab.click("Remove B")
  expect shown_plan(tab) == "AxB-xBA-BAx" and standing(tab) == "3 empty, 0 clashes"
  tab.click("Undo")
  expect bench_code(tab) == "gBBg-bRRb-rGGr" and shown_plan(tab) == "ABC-BCA-CAB"
  tab.click("Turn A")
  expect standing(tab) == "0 empty, 6 clashes"
  tab.reload()
  tab.click("My plan")
  expect bench_code(tab) == "ggBB-bRRb-rGGr" and shown_plan(tab) == "ABC-BCA-CAB"
  tab.click("Undo")
  expect standing(tab) == it_repeats
}

test "a plan that repeats is no help to him if his shift runs out" {
  set_time_limit(120s)
  plan = each("", "&plan=BFGDE-EBFGD-DEBFG-GDEBF-FGDEB")
  tab = open_tab("/?tiles={overtime_code}{plan}")
  if plan != "" { expect standing(tab) == it_repeats }
  call_and_wait(tab)
  expect stamp(tab) == "Undecided No score"
  expect tab.has_text(css(".detail"), "after 3,000,000 steps, with 30 of the 36 sizes ruled out.")
  expect tally(tab) == "0 of 18 floors, 0 stars"
}
