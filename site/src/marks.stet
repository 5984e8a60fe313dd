// What the inspector writes beside each size on his clipboard.
import ./block { is_ruled_out }
import ./inspection { Inspection }
import ./shape { Shape, comes_before, is_tried_before }

pub table Mark | meaning: Str {
  untried      | "not tried"
  open         | "not settled"
  crossed      | "ruled out"
  made         | "has a block"
  circled      | "the smallest block"
}

pub fn mark_for(shape: Shape, inspection: Inspection) -> Mark {
  spec verdict = inspection.verdict()
  claim if result == :crossed { is_ruled_out(inspection.search.tiles, shape) }
  claim (result == :circled) == (verdict is :smallest(finding) and finding.block.shape == shape)
  claim (result == :made or (result == :circled and inspection.chosen == shape))
    == (inspection.answer() is some(:made(block)) and block.shape == shape)

  // The clipboard leaves out nothing that his verdict, his answer or his count rests on.
  claim if verdict is :no_block { result == :crossed }
  claim if verdict is :smallest(finding) and comes_before(shape, finding.block.shape) {
    result == :crossed
  }

  claim if is_tried_before(inspection.chosen, shape, inspection.search.shape)
      and result != :crossed {
    inspection.chosen == shape and result is :made | :circled
  }

  claim if inspection.answer() is some(:unmade(chosen)) and chosen == shape { result == :crossed }
  claim (result == :crossed) == inspection.ruled_out().has(shape)

  // It says nothing of a size that he hasn't come to.
  claim (result == :untried) == is_tried_before(inspection.chosen, inspection.search.shape, shape)

  if inspection.ruled_out().has(shape) { return :crossed }
  if inspection.verdict() is :smallest(finding) and finding.block.shape == shape { return :circled }
  if inspection.answer() is some(:made(block)) and block.shape == shape { return :made }
  if shape == inspection.search.shape { :open } else { :untried }
}
