test "a plan's rows go from the top, with x for empty" {
  plan = Plan(Shape { width: 3, height: 2 }, [0, 1, none, 7, 0, none])
  expect write(plan) == "ABx-HAx" and read("ABx-HAx") == plan
}

test "a plan of any size reads back" (shape: Shape, picks: [u8; 36]) {
  cells: List<Int?> =
    picks[..shape.area()].map(pick => if pick % 9 == 8 { none } else { Int(pick % 9) })
  expect read(write(Plan(shape, cells))) == Plan(shape, cells)
}

test "uneven rows, a side outside 1 to 6, and anything but A to H or x are refused" {
  expect read(
    each(
      "AB-A",
      "A-AB",
      "AB-",
      "-AB",
      "-",
      "",
      "ABABABA",
      "A-A-A-A-A-A-A",
      "AI",
      "ab",
      "AX",
      "A B",
      "é",
    )
  ) is none
}
