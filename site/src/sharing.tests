import test_tabs { css, open_tab }
import ./page_helpers { bench_code }

with test_tabs

test "a copied link gives a friend the same tiles" {
  tab = open_tab("/")
  tab.click("Turn A")
  tab.click("Share")
  link = tab.copied() else ""
  friend = open_tab("/?{link.cut('?').1 else ""}", browser: "phone")
  expect bench_code(friend) == "gBRb-GBgr-RGrb"
}

test "opening a link can be undone" {
  tab = open_tab("/")
  tab.click("Remove A")
  tab.visit("/?tiles=BBrr-RRbb")
  expect bench_code(tab) == "BBrr-RRbb"
  tab.click("Undo")
  expect bench_code(tab) == "GBgr-RGrb"
}

test "changes to a link's tiles outlast a reload" {
  tab = open_tab("/?tiles=BBrr-RRbb")
  tab.click("Remove A")
  tab.reload()
  expect bench_code(tab) == "RRbb"
}

test "a damaged link is reported, and changes nothing" {
  tab = open_tab("/?tiles=BBrr-RR")
  expect tab.is_visible("That link's tiles couldn't be read.")
  expect bench_code(tab) == "BRbg-GBgr-RGrb"
}

test "a link to the tiles that you already have promises no Undo" {
  tab = open_tab("/?tiles=BRbg-GBgr-RGrb")
  expect tab.is_disabled("Undo") and not tab.has_text(css(".toast"), "Undo")
}

test "a link promises Undo just when that would bring back your own tiles" {
  tab = open_tab("/")
  tab.click("Remove A")
  tab.visit(
    "/?tiles={each("GBgr-RGrb", "BRbg-GBgr-RGrb", "RGrb-GBgr", "GBgr%2DRGrb", "GBgr-", "")}"
  )
  is_promised = tab.has_text(css(".toast"), "Undo brings back your own.")
  tab.click("Undo")
  expect is_promised == (bench_code(tab) == "GBgr-RGrb")
}
