import ./helpers { tiles_of }
import ./inspection { inspect }

// A page test can't see this, since it reads every kind of space as a plain one.
test "no line of his report can break inside a size" {
  (code, sizes) = each(("RbrB", 1), ("BRbg-GBgr-RGrb", 2), ("BBBB", 1))
  detail = remark_on(:reported(inspect(tiles_of(code)))).detail
  expect detail.split_text("×").list().size == sizes + 1
  expect detail.split_text("\u{a0}×\u{a0}").list().size == sizes + 1
}

test "nor can a line break inside the size that was chosen" {
  tiles = tiles_of(each("RbrB", "BBBB"))
  expect doing(Inspection(tiles, largest)).contains("6\u{a0}×\u{a0}6")
  expect inspect(tiles, largest).answer() is some(answer)
    and words_for(answer).contains("6\u{a0}×\u{a0}6")
}
