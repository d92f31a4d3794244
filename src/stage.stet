// A stage of a study: which points its runs are at, and what has come back for them.

import ./budget { Layout }
import ./ledger { Complete, Ledger }
import ./links { Tally }
import ./morris { Selection, Trial }
import ./sampling { Block, Randomness }
import ./space { Space }
import ./tried { Tried }

pub type Method = morris | sobol

// One evaluation of the model. Its values are in the order of the setup's inputs.
pub data Run { id: Int, method: Method, values: List<F64> }

pub type Stage { pub readonly plan: Plan, pub ledger: Ledger }

// What a stage's runs are. Outcomes never change it.
pub type Plan {
  method: Method,
  pub readonly layout: Layout,
  // Each run of a block moves these axes away from the base point. A screening block has the base
  // run, and just those of its own factors.
  moves: List<List<Int>>,
  axes: Size,
  // Blocks are numbered across both stages, so that no random number is used twice.
  first_block: Size,
}

pub fn Stage.new(take plan: Plan) -> Stage {
  claim identical(result.plan, old plan) and result.ledger.layout == result.plan.layout
  claim result.ledger.outcomes.is_empty()

  Stage { ledger: Ledger.new(plan.layout), plan }
}

pub fn screening(space: Space, layout: Layout) -> Plan {
  var moves = List.filled(1, List<Int>())
  for factor in space.factors { moves.push(factor.axes) }
  Plan { method: :morris, layout, moves, axes: space.axis_count, first_block: 0 }
}

// The factors that were screened out aren't held fixed. They move as one more group, whose total
// effect is a bound on each of theirs, and so shows whether screening missed anything.
pub fn measuring(space: Space, selection: Selection, layout: Layout, first_block: Size) -> Plan {
  var moves = List.filled(1, List<Int>())
  for share in selection.shares() { moves.push(share.flat_map(at => space.factors[at].axes)) }
  moves.push(List.filled_by(space.axis_count, axis => axis))
  Plan { method: :sobol, layout, moves, axes: space.axis_count, first_block }
}

// Returns the run that an id stands for.
pub fn Plan.run(self, id: Int, space: Space, randomness: Randomness) -> Run {
  block = @layout.block_of(id)
  slot = id - @layout.start_of(block)
  move = if @method == :morris and slot > 0 { 1 + @factors_in(block)[slot - 1] } else { slot }
  positions = @points(block, randomness).moving(@moves[move])
  Run { id, method: @method, values: space.values_at(positions) }
}

// Puts each complete block's steps beside its outputs.
pub fn Plan.trials(self, blocks: [Complete], randomness: Randomness) -> List<Trial> {
  blocks.map(found => {
    points = @points(found.block, randomness)
    factors = @factors_in(found.block)
    steps = factors.map(factor => points.step(@moves[1 + factor]))
    Trial { factors, steps, outputs: found.outputs }
  })
}

// Returns the factors that a screening block moves. They take turns, and each round starts with the
// next one, so that failures which repeat with the ids don't always hit the same factors.
fn Plan.factors_in(self, block: Int) -> List<Int> {
  (factors, in_block) = (@moves.size - 1, @layout.block_size - 1)
  turns = List.filled_by(in_block, at => block * in_block + at)
  turns.map(turn => (turn + turn / factors) % factors).sorted()
}

// Counts where the blocks are. A stage that lost none is left empty, since it can't show a link.
pub fn Plan.tally(self, losses: [Bool], randomness: Randomness) -> Tally {
  var tally = Tally.new(@axes)
  if not losses.has(true) { return tally }
  for block, is_lost in losses { tally.add(@points(block, randomness), is_lost) }
  tally
}

// Returns the choices that the runs of the surviving blocks have. It's for the measuring stage,
// where a block's other runs only mix the values of its first and its last.
pub fn Plan.tried(self, losses: [Bool], space: Space, randomness: Randomness) -> Tried {
  require losses.size == @layout.blocks

  claim @has_all_of(result, losses, space, randomness)

  var found = Tried.new()
  if not space.inputs.any(input => input.has_choices()) { return found }
  for block, is_lost in losses {
    invariant @has_all_of(found, losses, space, randomness)

    if is_lost { continue }
    found.add(space.inputs, @run(@layout.start_of(block), space, randomness).values)
    found.add(space.inputs, @run(@layout.start_of(block + 1) - 1, space, randomness).values)
  }

  found
}

fn Plan.points(self, block: Int, randomness: Randomness) -> Block {
  match @method {
    :morris => randomness.screening_block(@first_block + block, @axes)
    :sobol => randomness.measuring_block(@first_block + block, @axes)
  }
}

// Whether each of these choices is in some run of a block that wasn't lost.
pub spec fn Plan.has_all_of(
  self,
  found: Tried,
  losses: [Bool],
  space: Space,
  randomness: Randomness,
) -> Bool {
  every at: Int {
    every value: F64 {
      if found.has(at, value) {
        any id in @layout.first_run..@layout.end() {
          losses.get((id - @layout.first_run) / @layout.block_size) == some(false)
            and @run(id, space, randomness) returns _
            and identical(@run(id, space, randomness).values.get(at), some(value))
        }
      }
    }
  }
}
