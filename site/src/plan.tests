import ./plan_code

fn plan_of(text: Str) -> Plan { plan_code.read(text) else panic("the test has a bad code") }

fn resize(text: Str, width: Length, height: Length) -> Text {
  plan_code.write(plan_of(text).resized(Shape { width, height }))
}

test resize {
  "ABC-DEF", 2, 2 => "AB-DE"
  "ABC-DEF", 3, 1 => "ABC"
  "ABC-DEF", 2, 3 => "AB-DE-xx"
  "ABC-DEF", 4, 2 => "ABCx-DEFx"
  "ABC-DEF", 1, 1 => "A"
  "A", 6, 2       => "Axxxxx-xxxxxx"
}

test "a cell is laid, replaced and emptied" {
  expect plan_of("AB-xA").with_cell(2, 3) == plan_of("AB-DA")
  expect plan_of("AB-xA").with_cell(1, 0) == plan_of("AA-xA")
  expect plan_of("AB-xA").with_cell(3, none) == plan_of("AB-xx")
}

test "a removed tile's cells are emptied, and later tiles get their new letters" {
  expect plan_of("ABC-BxA").without_tile(1) == plan_of("AxB-xxA")
  expect plan_of("ABC-BxA").without_tile(3) == plan_of("ABC-BxA")
}
