import ./helpers { design_of }

fn after(text: Str, change: Change) -> Text {
  var design = design_of(text)
  design.apply(change)
  design.to_code()
}

test "a brush paints an edge, and flips one that has its glaze already" {
  expect after("BRbr-GGgg", :work(1, :bottom, :brush(:red))) == "BRbr-GGrg"
  expect after("BRbr-GGgg", :work(1, :bottom, :brush(:gold))) == "BRbr-GGGg"
}

test "the flip tool keeps the glaze" { expect after("BRbr", :work(0, :right, :flip)) == "Brbr" }

test "a copy goes last, so that the other tiles keep their letters" {
  expect after("BRbr-GGgg", :duplicate(0)) == "BRbr-GGgg-BRbr"
}

test "a set has from one to eight tiles" {
  full = "BRbr" + "-GGgg".repeat(7)
  expect after(full, each(Change.add, Change.duplicate(0))) == full
  expect Design.from_code("{full}-BRbr") is none
  expect after("BRbr-GGgg", :remove(0)) == "GGgg"
  expect after("GGgg", :remove(0)) == "GGgg"
}

test "cells follow their own tile, even a copy, and only its removal empties them" {
  expect after("BRbr-BRbr/AB-Bx", :turn(1)) == "BRbr-rBRb/AB-Bx"
  expect after("BRbr-BRbr/AB-Bx", :duplicate(1)) == "BRbr-BRbr-BRbr/AB-Bx"
  expect after("BRbr-BRbr/AB-Bx", :remove(0)) == "BRbr/xA-Ax"
  expect after("BRbr-BRbr/AB-Bx", :remove(1)) == "BRbr/Ax-xx"
  expect after("BRbr/A", :remove(0)) == "BRbr/A"
}

test "a code leaves out the plan only if it's an empty 3 × 3" {
  expect after("BRbr", :lay(5, 0)) == "BRbr/xxx-xxA-xxx"
  expect after("BRbr/xxx-xxA-xxx", :lay(5, none)) == "BRbr"
  expect after("BRbr", :resize(Shape { width: 2, height: 1 })) == "BRbr/xx"
}

test "a plan can't name a tile that isn't there" {
  expect Design.from_code(each("bbbb-BBBB/AC", "bbbb/", "/A", "bbbb/A/A")) is none
}
