// A stage of a study: which points its runs are at, and what has come back for them.

import ./budget { Layout }
import ./ledger { Ledger }
import ./morris { Selection, Trial }
import ./sampling { Block, Randomness }
import ./space { Space }

pub type Method = morris | sobol

// One evaluation of the model. Its values are in the order of the setup's inputs.
pub data Run { id: Int, method: Method, values: List<F64> }

pub type Stage {
  pub readonly method: Method,
  pub ledger: Ledger,
  // Each run of a block moves these axes away from the base point.
  moves: List<List<Int>>,
  axes: Size,
  // Blocks are numbered across both stages, so that no random number is used twice.
  first_block: Size,
}

pub fn screening(space: Space, layout: Layout) -> Stage {
  var moves = List.filled(1, List<Int>())
  for factor in space.factors { moves.push(factor.axes) }
  Stage {
    method: :morris,
    ledger: Ledger.new(layout),
    moves,
    axes: space.axis_count,
    first_block: 0,
  }
}

// The factors that were screened out aren't held fixed. They move as one more group, whose total
// effect is a bound on each of theirs, and so shows whether screening missed anything.
pub fn measuring(space: Space, selection: Selection, layout: Layout, first_block: Size) -> Stage {
  var moves = List.filled(1, List<Int>())
  for share in selection.shares() { moves.push(share.flat_map(at => space.factors[at].axes)) }
  moves.push(List.filled_by(space.axis_count, axis => axis))
  Stage { method: :sobol, ledger: Ledger.new(layout), moves, axes: space.axis_count, first_block }
}

// Returns a run's position on each axis.
pub fn Stage.positions(self, run: Int, randomness: Randomness) -> List<F64> {
  block = @ledger.layout.block_of(run)
  @points(block, randomness).moving(@moves[run - @ledger.layout.start_of(block)])
}

// Returns each complete block's points and outputs.
pub fn Stage.trials(self, randomness: Randomness) -> List<Trial> {
  @ledger.complete_blocks().map(found => {
    Trial { block: @points(found.block, randomness), outputs: found.outputs }
  })
}

fn Stage.points(self, block: Int, randomness: Randomness) -> Block {
  match @method {
    :morris => randomness.screening_block(@first_block + block, @axes)
    :sobol => randomness.measuring_block(@first_block + block, @axes)
  }
}
