import ./helpers { endless_code, par_codes, tiles_of }
import ./shape { smallest_first }

test "there's a goal for every area that a block can have" {
  expect Set.of(goals.map(goal => goal.score))
    == Set.of(smallest_first().map(shape => shape.area()))
}

test "every par can be met" {
  book = Book.from_codes(par_codes)
  for goal in goals { expect book.floor(goal.score)?.block.tiles.size == goal.par }
}

test "the floor with fewer tiles is kept, whichever came first" {
  codes: List<Text> = ["BBrr-RRbb", "BBrr-RRbb-gggg"]
  book = Book.from_codes(each(codes, codes.reversed()))
  expect book.floor_count() == 1 and book.floor(4)?.block.tiles.size == 2
}

test "of two floors with as many tiles, the first is kept" {
  codes: List<Text> = ["BBrr-RRbb", "GGrr-RRgg"]
  saved = each(codes, codes.reversed())
  expect Book.from_codes(saved).floor(4)?.block.tiles == tiles_of(saved[0])
}

test "a design that's damaged, blockless or undecided gets no page" {
  expect Book.from_codes(["36", "BBBB", endless_code]).best_score() is none
}

test "a saved design's copies count as tiles, and its block names the first of each" {
  block = Book.from_codes(["BBrr-BBrr-RRbb-RRbb"]).floor(4)?.block else panic("it earns a 4")
  expect block.tiles == tiles_of("BBrr-BBrr-RRbb-RRbb") and block.cells == [0, 2, 2, 0]
}
