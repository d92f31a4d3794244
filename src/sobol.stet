// Divides the output's variance by Sobol's method. src/estimates.stet finds each share's effects,
// and src/intervals.stet then says how far off they may be.

import ./columns { Columns }
import ./estimates { Estimates }
import ./intervals { Allowances, Indices }

// With fewer blocks, a standard error is itself too uncertain to give an interval.
const min_blocks = 30

pub type EstimateError = too_few_blocks(complete: Int) | no_variation | rare_variation

EstimateError is Shown {
  fn text(self) -> Text {
    match self {
      :too_few_blocks(complete) =>
        "failed runs left {complete} of the {min_blocks} blocks that shares need"
      :no_variation => "every usable run gave the same output, so there's no variance to divide"
      :rare_variation => "the output varies, but too rarely to measure with this budget"
    }
  }
}

// Returns the indices of each share, in the order that the blocks have them. The outputs of the
// `screening` blocks can only widen their intervals.
pub fn divide(blocks: [List<F64>], screening: [List<F64>], confidence: F64) -> List<Indices>
    fails EstimateError {
  claim fails
    == (blocks.size < min_blocks or every outputs in blocks { outputs[0] == blocks[0][0] })

  // An output is only called constant if every run gave the same one.
  claim if fails :no_variation {
    (every outputs in blocks { outputs.all(output => output == blocks[0][0]) })
      and every outputs in screening { outputs.all(output => output == blocks[0][0]) }
  }

  if blocks.size < min_blocks { fail :too_few_blocks(blocks.size) }
  base = blocks.map(outputs => outputs[0])
  if are_all(blocks, base[0]) and are_all(screening, base[0]) { fail :no_variation }
  if base.all(output => output == base[0]) { fail :rare_variation }

  columns = Columns.new(blocks)
  allowances = Allowances.new(columns, [blocks, screening], confidence)
  List.filled_by(columns.share_count(), share => allowances.widen(Estimates.of(columns, share)))
}

fn are_all(blocks: [List<F64>], value: F64) -> Bool {
  blocks.all(outputs => outputs.all(output => output == value))
}
