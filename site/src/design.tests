fn after(text: Str, change: Change) -> Text {
  var design = Design.from_code(text) else panic("the test has a bad code")
  design.apply(change)
  design.to_code()
}

test "a brush paints an edge, and flips one that has its glaze already" {
  expect after("BRbr-GGgg", :work(1, :bottom, :brush(:red))) == "BRbr-GGrg"
  expect after("BRbr-GGgg", :work(1, :bottom, :brush(:gold))) == "BRbr-GGGg"
}

test "the flip tool keeps the glaze" { expect after("BRbr", :work(0, :right, :flip)) == "Brbr" }

test "a copy goes last, so that the other tiles keep their letters" {
  expect after("BRbr-GGgg", :duplicate(0)) == "BRbr-GGgg-BRbr"
}

test "a set has from one to eight tiles" {
  full = "BRbr" + "-GGgg".repeat(7)
  expect after(full, each(Change.add, Change.duplicate(0))) == full
  expect Design.from_code("{full}-BRbr") is none
  expect after("BRbr-GGgg", :remove(0)) == "GGgg"
  expect after("GGgg", :remove(0)) == "GGgg"
}
