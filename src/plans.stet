// Says which points each stage's runs are at. Outcomes never change a plan.

import ./budget { Layout }
import ./ledger { Complete }
import ./links { Tally }
import ./morris { Selection, Trial }
import ./sampling { Block, Randomness }
import ./space { Space }
import ./tried { Tried }

pub type Method = morris | sobol

// One evaluation of the model. Its values are in the order of the setup's inputs.
pub data Run { id: Int, method: Method, values: List<F64> }

// A screening block has a base run, and then a run for each of a few factors.
pub type ScreeningPlan {
  pub readonly layout: Layout,
  axes_of_factor: List<List<Int>>,
  axis_count: Size,
}

pub fn ScreeningPlan.new(space: Space, layout: Layout) -> ScreeningPlan {
  axes_of_factor = space.factors.map(factor => factor.axes)
  ScreeningPlan { layout, axes_of_factor, axis_count: space.axis_count }
}

// Returns the run that an id stands for.
pub fn ScreeningPlan.run(self, id: Int, space: Space, randomness: Randomness) -> Run {
  block = @layout.block_of(id)
  slot = id - @layout.start_of(block)
  axes: [Int] = if slot == 0 { [] } else { @axes_of_factor[@factors_in(block)[slot - 1]] }
  Run { id, method: :morris, values: space.values_at(@points(block, randomness).moving(axes)) }
}

// Puts each complete block's steps beside its outputs.
pub fn ScreeningPlan.trials(self, blocks: [Complete], randomness: Randomness) -> List<Trial> {
  blocks.map(found => {
    points = @points(found.block, randomness)
    factors = @factors_in(found.block)
    steps = factors.map(factor => points.step(@axes_of_factor[factor]))
    Trial { factors, steps, outputs: found.outputs }
  })
}

// Returns the factors that a block moves. They take turns, and each round starts with the
// next one, so that failures which repeat with the ids don't always hit the same factors.
fn ScreeningPlan.factors_in(self, block: Int) -> List<Int> {
  (factors, in_block) = (@axes_of_factor.size, @layout.block_size - 1)
  turns = List.filled_by(in_block, at => block * in_block + at)
  turns.map(turn => (turn + turn / factors) % factors).sorted()
}

pub fn ScreeningPlan.tally(self, losses: [Bool], randomness: Randomness) -> Tally {
  Tally.of_stage(losses, @axis_count, block => @points(block, randomness))
}

fn ScreeningPlan.points(self, block: Int, randomness: Randomness) -> Block {
  randomness.screening_block(block, @axis_count)
}

// A measuring block has a base run, a run for each share, and a run with everything moved.
pub type MeasuringPlan {
  pub readonly layout: Layout,
  // Each run of a block moves these axes away from the base point.
  axes_of_slot: List<List<Int>>,
  axis_count: Size,
  // Its blocks are numbered after screening's, so that no random number is used twice.
  first_block: Size,
}

// The factors that were screened out aren't held fixed. They move as one more group, whose total
// effect is a bound on each of theirs, and so shows whether screening missed anything.
pub fn MeasuringPlan.new(
  space: Space,
  selection: Selection,
  layout: Layout,
  first_block: Size,
) -> MeasuringPlan {
  var axes_of_slot = List.filled(1, List<Int>())
  for share in selection.shares() {
    axes_of_slot.push(share.flat_map(at => space.factors[at].axes))
  }

  axes_of_slot.push(List.filled_by(space.axis_count, axis => axis))
  MeasuringPlan { layout, axes_of_slot, axis_count: space.axis_count, first_block }
}

// Returns the run that an id stands for.
pub fn MeasuringPlan.run(self, id: Int, space: Space, randomness: Randomness) -> Run {
  block = @layout.block_of(id)
  axes = @axes_of_slot[id - @layout.start_of(block)]
  Run { id, method: :sobol, values: space.values_at(@points(block, randomness).moving(axes)) }
}

// Returns the choices that the runs of the surviving blocks have. A block's other runs only mix the
// values of its first and its last.
pub fn MeasuringPlan.tried(self, losses: [Bool], space: Space, randomness: Randomness) -> Tried {
  require losses.size == @layout.blocks

  claim @has_all_of(result, losses, space, randomness)

  var found = Tried.new()
  if not space.inputs.any(input => input.has_choices()) { return found }
  for block, is_lost in losses {
    if is_lost { continue }
    found.add(space.inputs, @run(@layout.start_of(block), space, randomness).values)
    found.add(space.inputs, @run(@layout.start_of(block + 1) - 1, space, randomness).values)
  }

  found
}

pub fn MeasuringPlan.tally(self, losses: [Bool], randomness: Randomness) -> Tally {
  Tally.of_stage(losses, @axis_count, block => @points(block, randomness))
}

fn MeasuringPlan.points(self, block: Int, randomness: Randomness) -> Block {
  randomness.measuring_block(@first_block + block, @axis_count)
}

// Whether each of these choices is in some run of a block that wasn't lost.
pub spec fn MeasuringPlan.has_all_of(
  self,
  found: Tried,
  losses: [Bool],
  space: Space,
  randomness: Randomness,
) -> Bool {
  every at: Int {
    every value: F64 {
      if found.has(at, value) {
        any id in @layout.first_run..@layout.end() {
          losses.get((id - @layout.first_run) / @layout.block_size) == some(false)
            and @run(id, space, randomness) returns _
            and identical(@run(id, space, randomness).values.get(at), some(value))
        }
      }
    }
  }
}
