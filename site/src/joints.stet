// Where a plan's tiles clash, and whether it repeats.
import ./block { is_block, is_ruled_out, two_sides_are_enough }
import ./design { Design }
import ./inspection { Finding }
import ./shape { neighbors_are_mutual }
import ./tile { Side, opposite }

// Both cells of the joint on that side are laid, and they don't match.
pub fn has_clash(design: Design, cell: Int, side: Side) -> Bool {
  require 0 <= cell < design.plan.cells.size

  here = design.plan.cells[cell] else return false
  there = design.plan.cells[design.plan.shape.neighbor(cell, side)] else return false
  not design.tiles[here].accepts(side, design.tiles[there])
}

// A clash shows from both of its cells, even across the plan's opposite sides.
pub proof fn a_clash_has_two_ends(design: Design, cell: Int, side: Side) {
  require 0 <= cell < design.plan.cells.size
  claim has_clash(design, cell, side)
    == has_clash(design, design.plan.shape.neighbor(cell, side), opposite(side))

  neighbors_are_mutual(design.plan.shape, cell, side)
}

// A cell's left and top joints belong to its neighbors, so each clash is counted once.
pub fn clash_count(design: Design) -> Int {
  spec cells = range_list(0, design.plan.cells.size)
  claim result
    == cells.count(cell => has_clash(design, cell, :right))
      + cells.count(cell => has_clash(design, cell, :bottom))

  var count = 0
  for cell in 0..design.plan.cells.size {
    if has_clash(design, cell, :right) { count += 1 }
    if has_clash(design, cell, :bottom) { count += 1 }
  }

  count
}

pub fn repeats(design: Design) -> Bool {
  // It's held to the same rule as his blocks are.
  claim result
    == (design.plan.indexes() is some(cells) and is_block(design.tiles, design.plan.shape, cells))

  spec laid = design.plan.indexes() else []
  prove if design.plan.is_full() and clash_count(design) == 0 {
    is_block(design.tiles, design.plan.shape, laid)
  } by {
    prove every cell in 0..laid.size {
      not has_clash(design, cell, :right) and not has_clash(design, cell, :bottom)
    }

    two_sides_are_enough(design.tiles, design.plan.shape, laid)
  }

  design.plan.is_full() and clash_count(design) == 0
}

pub fn summary(design: Design) -> Text {
  claim result.starts_with("Your plan repeats.") == repeats(design)

  if repeats(design) {
    return "Your plan repeats. He may still find a smaller block."
  }

  "{design.plan.empty_count()} empty, {clash_count(design).with_noun("clash", "clashes")}"
}

pub proof fn a_fitted_plan_repeats(design: Design) {
  require design.plan.is_full()
  claim repeats(after_fit(design))
}

fn after_fit(design: Design) -> Design {
  var changed = copy design
  changed.apply(:fit)
  changed
}

// He never contradicts a plan that repeats, by ruling out its size or by finding only a larger
// block.
pub proof fn he_agrees_with_a_plan(design: Design, finding: Finding) {
  require repeats(design)
  claim not is_ruled_out(design.tiles, design.plan.shape)
  claim if finding.block.tiles == design.tiles { finding.score() <= design.plan.cells.size }
}
