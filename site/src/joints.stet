// Where a plan's tiles clash, and whether it repeats.
import ./block { Block }
import ./design { Design }
import ./inspection { Finding }
import ./tile { Side }

// Both cells of the joint on that side are laid, and they don't match.
pub fn has_clash(design: Design, cell: Int, side: Side) -> Bool {
  require 0 <= cell < design.plan.cells.size

  here = design.plan.cells[cell] else return false
  there = design.plan.cells[design.plan.shape.neighbor(cell, side)] else return false
  not design.tiles[here].accepts(side, design.tiles[there])
}

// A cell's left and top joints belong to its neighbors, so each clash is counted once.
pub fn clash_count(design: Design) -> Int {
  var count = 0
  for cell in 0..design.plan.cells.size {
    if has_clash(design, cell, :right) { count += 1 }
    if has_clash(design, cell, :bottom) { count += 1 }
  }

  count
}

pub fn repeats(design: Design) -> Bool { design.plan.is_full() and clash_count(design) == 0 }

pub fn summary(design: Design) -> Text {
  if repeats(design) {
    return "Your plan repeats. He may still find a smaller block."
  }

  "{design.plan.empty_count()} empty, {clash_count(design).with_noun("clash", "clashes")}"
}
