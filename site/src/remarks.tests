import ./helpers { tiles_of }
import ./inspection { inspect }

// A page test can't see this, since it reads every kind of space as a plain one.
test "no line of his report can break inside a size" {
  (code, sizes) = each(("RbrB", 1), ("BRbg-GBgr-RGrb", 2), ("BBBB", 1))
  detail = remark_on(:reported(inspect(tiles_of(code)))).detail
  expect detail.split_text("×").list().size == sizes + 1
  expect detail.split_text("\u{a0}×\u{a0}").list().size == sizes + 1
}

test "nor can a line break inside the size that was chosen" {
  tiles = tiles_of(each("RbrB", "BBBB"))
  expect doing(Inspection(tiles, largest)).contains("6\u{a0}×\u{a0}6")
  expect inspect(tiles, largest).answer() is some(answer)
    and words_for(answer).contains("6\u{a0}×\u{a0}6")
}

// These tiles score 25 on a plain call, with little of his shift to spare. A 5 × 5 comes just after
// a 4 × 6, and just before a 6 × 5.
test "he doesn't blame tiles that a plain call scores, whichever side of his block the size is" {
  set_time_limit(120s)
  (shape, opening) = each(
    (Shape { width: 4, height: 6 }, "My knees!"),
    (Shape { width: 6, height: 5 }, "Five o'clock."),
  )
  quip = remark_on(:reported(inspect(tiles_of("RbGB-GbGB-GbrB-RbBg-bbRB-bbrB-gGBB"), shape))).quip
  expect quip.starts_with(opening) and not quip.contains("fewer tiles")
}
