// Arranges the measuring blocks' outputs in columns, each of which has one run from every block.
//
// A block's outputs are those of its base point, of that point with each share's inputs moved, and
// last of the point with everything moved. Papers call them f(A), f(AB_i) and f(B).

import ./scale { Scale }

pub type Columns { blocks: [List<F64>], pub readonly base: Column, pub readonly all_moved: Column }

// A column that others can be compared with.
pub type Column { pub readonly outputs: List<F64>, median: F64 }

pub fn Columns.new(blocks: [List<F64>]) -> Columns {
  Columns {
    blocks,
    base: Column.new(blocks.map(outputs => outputs[0])),
    all_moved: Column.new(blocks.map(outputs => outputs[outputs.size - 1])),
  }
}

pub fn Columns.share_count(self) -> Size { @blocks[0].size - 2 }

pub fn Columns.share_moved(self, share: Int) -> List<F64> {
  @blocks.map(outputs => outputs[share + 1])
}

pub fn Column.new(take outputs: List<F64>) -> Column {
  Column { median: outputs.sorted()[outputs.size / 2], outputs }
}

// Returns this column and then the others, all scaled and centered on its median, so that neither
// the output's unit nor a large offset costs any precision.
pub fn Column.standardized_with(self, others: [[F64]]) -> List<List<F64>> {
  var all: List<[F64]> = [@outputs[..]]
  all.extend(others)
  scale = Scale.fitting(all)
  center = scale.apply(@median)
  all.map(outputs => outputs.map(output => scale.apply(output) - center))
}
