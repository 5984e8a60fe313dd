// What the inspector writes beside each size on his clipboard.
import ./block { is_ruled_out }
import ./inspection { Inspection }
import ./shape { Shape, comes_before }

pub table Mark | meaning: Str {
  untried      | "not tried"
  open         | "not settled"
  crossed      | "ruled out"
  circled      | "the smallest block"
}

pub fn mark_for(shape: Shape, inspection: Inspection) -> Mark {
  spec verdict = inspection.verdict()
  claim if result == :crossed { is_ruled_out(inspection.search.tiles, shape) }
  claim (result == :circled) == (verdict is :smallest(finding) and finding.block.shape == shape)

  // The clipboard leaves out nothing that his verdict rests on.
  claim if comes_before(shape, inspection.search.shape) or verdict is :no_block {
    result == :crossed
  }

  // It says nothing of a size that he hasn't come to.
  claim (result == :untried) == comes_before(inspection.search.shape, shape)

  if inspection.ruled_out().has(shape) { return :crossed }
  if shape != inspection.search.shape { return :untried }
  if inspection.is_finished() { :circled } else { :open }
}
