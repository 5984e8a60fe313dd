// The inspector's whole job: to search every shape, smallest first, and give a verdict. The player
// may choose one shape for him to try ahead of its turn.
import ./block { Block, is_ruled_out, stays_ruled_out }
import ./copies { a_later_copy_is_left_out, without_copies }
import ./search { Search, progress_adds_up }
import ./shape { Shape, comes_before, is_tried_before, search_order }
import ./tile { Tile }

// He goes home after this many steps. Few sets need a hundredth of it, but some need far more.
pub const steps_in_a_shift = 3_000_000

// A block that has been shown to be the smallest that its tiles make.
pub type Finding { pub readonly block: Block }
  claim every shape: Shape {
    if shape.area() < @block.shape.area() { is_ruled_out(@block.tiles, shape) }
  }
  // Nor do they make a wider block of the same area.
  claim every shape: Shape {
    if comes_before(shape, @block.shape) { is_ruled_out(@block.tiles, shape) }
  }

pub fn Finding.score(self) -> Int { @block.shape.area() }

pub type Verdict = smallest(Finding) | no_block | undecided

// What the stamp shows: a point for each tile of a find, and no score for anything else.
pub fn Verdict.score(self) -> Int? {
  claim if self is :smallest(finding) { result == finding.block.cells.size } else { result is none }

  match self {
    :smallest(finding) => finding.score()
    :no_block | :undecided => none
  }
}

// What he has found out about the chosen shape.
pub type Answer = made(Block) | unmade(Shape)

// He works on the first of each tile alone, so a copy can't cost him a step.
pub type Inspection {
  pub readonly chosen: Shape?,
  shapes: List<Shape>,
  // How many of the shapes come before the one that's being searched.
  position: Int = 0,
  pub readonly search: Search,
  // A block of the chosen shape, once he has left it to look for a smaller one.
  chosen_block: Block? = none,
  pub readonly steps: Int = 0,
}
  claim every shape: Shape { @shapes.has(shape) }
  claim every later in 0..@shapes.size {
    every earlier in 0..later { is_tried_before(@chosen, @shapes[earlier], @shapes[later]) }
  }
  claim 0 <= @position < @shapes.size and @search.shape == @shapes[@position]
  claim every earlier in 0..@position {
    @chosen_block?.shape == @shapes[earlier] or is_ruled_out(@search.tiles, @shapes[earlier])
  }
  claim if @chosen_block is some(block) {
    block.tiles == @search.tiles
      and @chosen == block.shape
      and comes_before(@search.shape, block.shape)
  }
  claim 0 <= @steps <= steps_in_a_shift

pub fn Inspection.new(tiles: [Tile], chosen: Shape? = none) -> Inspection {
  claim result.search.tiles == without_copies(tiles)
  claim result.steps == 0 and result.can_go_on()
  claim result.chosen == chosen

  // He begins at the beginning: with the chosen shape, if there is one.
  claim every shape: Shape { not is_tried_before(chosen, shape, result.search.shape) }
  claim if chosen is some(shape) { result.search.shape == shape }

  shapes = search_order(chosen)
  Inspection { chosen, search: Search(without_copies(tiles), shapes[0]), shapes }
}

// The smallest block that he has come across so far.
fn Inspection.best_block(self) -> Block? {
  if @search.block() is some(block) { block } else { @chosen_block }
}

// What he can say so far. It's undecided until the search has finished.
pub fn Inspection.verdict(self) -> Verdict {
  claim if result is :smallest(finding) { finding.block.tiles == @search.tiles }
  claim if result is :no_block {
    every shape: Shape { is_ruled_out(@search.tiles, shape) }
  }

  claim (result is :undecided) == not @is_finished()
  claim if not @is_finished() { result.score() is none }

  if not @is_finished() { return :undecided }
  if @best_block() is some(block) { :smallest(Finding { block }) } else { :no_block }
}

// His verdict, in terms of the tiles that he was given. Its block has all of them, copies too.
pub fn Inspection.verdict_on(self, tiles: [Tile]) -> Verdict {
  proved require @search.tiles == without_copies(tiles)
  claim match @verdict() {
    :smallest(his) => result is :smallest(finding) and finding.block == his.block.made_from(tiles)
    :no_block => result is :no_block and every shape: Shape { is_ruled_out(tiles, shape) }
    :undecided => result is :undecided
  }

  prove every shape: Shape {
    if is_ruled_out(@search.tiles, shape) { is_ruled_out(tiles, shape) }
  } by {
    stays_ruled_out(@search.tiles, tiles, shape)
  }

  match @verdict() {
    :smallest(finding) => :smallest(Finding { block: finding.block.made_from(tiles) })
    :no_block => :no_block
    :undecided => :undecided
  }
}

// He has no answer until he has settled the chosen shape.
pub fn Inspection.answer(self) -> Answer? {
  claim (result is none)
    == (@chosen is none or (@chosen == @search.shape and not @search.is_settled()))
  claim if result is some(:made(block)) { @chosen == block.shape and block.tiles == @search.tiles }
  claim if result is some(:unmade(shape)) {
    @chosen == shape and is_ruled_out(@search.tiles, shape)
  }

  shape = try @chosen
  if shape != @search.shape {
    return if @chosen_block is some(block) { Answer.made(block) } else { Answer.unmade(shape) }
  }

  if @search.block() is some(block) { return Answer.made(block) }
  if @search.is_exhausted() { Answer.unmade(shape) } else { none }
}

pub fn Inspection.is_finished(self) -> Bool { @search.is_settled() and @is_on_last_shape() }

// No shape is left to try, or none that could beat the block that he has.
fn Inspection.is_on_last_shape(self) -> Bool {
  next = @shapes.get(@position + 1) else return true
  @best_block() is some(best) and best.shape.rank() < next.rank()
}

pub fn Inspection.can_go_on(self) -> Bool { @steps < steps_in_a_shift and not @is_finished() }

pub fn Inspection.ruled_out(self) -> List<Shape> {
  claim every shape in result { is_ruled_out(@search.tiles, shape) }

  // The only shape that he moves on from without ruling it out is a chosen one that has a block.
  passed = if @search.is_exhausted() { @position + 1 } else { @position }
  @shapes[..passed].filter(shape => @chosen_block?.shape != shape)
}

// If his shift ends now, a plain call might still do better. That's no longer so once he has ruled
// out every shape that usually comes before the chosen one, since it would take the same steps.
pub fn Inspection.choice_may_be_to_blame(self) -> Bool {
  chosen = @chosen else return false
  ruled_out = @ruled_out()
  @shapes.any(shape => shape.rank() < chosen.rank() and not ruled_out.has(shape))
}

// He has moved on to a later shape, or to a later arrangement of the same one.
pub spec fn Inspection.is_past(self, earlier: Inspection) -> Bool {
  is_tried_before(@chosen, earlier.search.shape, @search.shape)
    or (@search.shape == earlier.search.shape and @search.is_past(earlier.search))
}

// Takes that many steps, unless he finishes first or his shift ends.
pub fn Inspection.advance(edit self, step_count: Int) {
  claim never panics
  claim @search.tiles == old @search.tiles and @chosen == old @chosen
  claim old @steps <= @steps <= old @steps + max(step_count, 0)
  claim if @can_go_on() { @steps == old @steps + max(step_count, 0) }

  claim if (old self).answer() is some(answer) { @answer() == answer }

  // No step is spent standing still or going back, and once he has stopped nothing changes.
  claim if step_count > 0 and old @can_go_on() {
    @steps > old @steps and @is_past(old self)
  } else {
    identical(self, old self)
  }

  for taken in 0..step_count {
    invariant if taken == 0 { identical(self, old self) } else { @is_past(old self) }

    if not @can_go_on() { return }
    @steps += 1
    if @search.is_settled() {
      @chosen_block = @best_block()
      @position += 1
      @search = Search(@search.tiles, @shapes[@position])
    } else {
      spec before = @search
      @search.step()
      proof progress_adds_up((old self).search, before, @search)
    }
  }
}

// A whole shift's work, all at once.
pub fn inspect(tiles: [Tile], chosen: Shape? = none) -> Inspection {
  claim terminates
  claim never panics
  claim result.search.tiles == without_copies(tiles)

  // A player who lets him work is never denied a verdict because he went home early.
  claim if result.verdict() is :undecided { result.steps == 3_000_000 }

  var inspection = Inspection(tiles, chosen)
  inspection.advance(steps_in_a_shift)
  inspection
}

// Nobody can lay a smaller block than the inspector's from the same tiles, so no score is too high.
pub proof fn score_is_never_too_high(finding: Finding, rival: Block) {
  require rival.tiles == finding.block.tiles
  claim finding.score() <= rival.cells.size
  claim finding.score() == finding.block.cells.size
  claim Verdict.smallest(finding).score() is some(stamped) and stamped <= rival.cells.size
}

// Wherever a later copy of a tile stands, he does the same work with it as without it, and says the
// same. So it can't cost a score, however little of his shift is to spare.
pub proof fn a_copy_changes_nothing(tiles: [Tile], at: Int, others: [Tile], chosen: Shape?) {
  require 0 <= at < tiles.size and tiles[..at].has(tiles[at])
  require others == tiles.without(at)

  spec with_copy = inspect(tiles, chosen)
  spec without_copy = inspect(others, chosen)
  claim with_copy.steps == without_copy.steps and with_copy.ruled_out() == without_copy.ruled_out()
  claim with_copy.verdict() == without_copy.verdict()
    and with_copy.answer() == without_copy.answer()
  claim with_copy.verdict_on(tiles).score() == without_copy.verdict_on(others).score()

  // The page takes his steps a few at a time, from this same start.
  claim Inspection(tiles, chosen) == Inspection(others, chosen)

  a_later_copy_is_left_out(tiles, at, others)
}

// Removing the first of two copies can change the order of the tiles, and choosing a shape
// changes the order of the shapes. Either can change how long he takes. Neither can change what he
// decides, if he finishes both times.
pub proof fn order_changes_no_decision(first: Inspection, second: Inspection) {
  require every tile: Tile {
    first.search.tiles.has(tile) == second.search.tiles.has(tile)
  }

  require first.is_finished() and second.is_finished()
  claim first.verdict().score() == second.verdict().score()
  claim first.best_block()?.shape == second.best_block()?.shape

  prove every shape: Shape {
    is_ruled_out(first.search.tiles, shape) == is_ruled_out(second.search.tiles, shape)
  } by {
    stays_ruled_out(first.search.tiles, second.search.tiles, shape)
    stays_ruled_out(second.search.tiles, first.search.tiles, shape)
  }
}
