// Widens a share's estimates into intervals. `Allowances.widen` has each allowance and its reason,
// in the order that they're made, and the rest of this file follows that order.

import ./columns { Column, Columns }
import ./estimates { Estimate, Estimates }
import ./jackknife { Statistic }

// A fraction of the output's variance, with its confidence interval.
pub data Interval { estimate: F64, low: F64, high: F64 } where 0.0 <= low <= estimate <= high <= 1.0

pub data Indices { own: Interval, interactions: Interval, total: Interval }

// How large the allowances are, which is the same for every share of a study. A total's two *parts*
// are its own effect and its interactions.
pub type Allowances {
  critical_value: F64,
  // These three are fractions of the output's variance.
  unseen_by_total: F64,
  unseen_by_part: F64,
  missed_jumps: F64,
}

pub fn Allowances.widen(self, estimates: Estimates) -> Indices {
  // 1. Sampling error, since other blocks would have given other estimates.
  var total = Ends.of_sampling_error(estimates.total, @critical_value)
  var own = Ends.of_sampling_error(estimates.own, @critical_value)
  var interactions = Ends.of_sampling_error(estimates.interactions, @critical_value)

  // 2. A total that came out too low. It's a mean of squares, so that's just when its error looks
  // smallest, and a verdict rests on its upper end.
  total.reach_on_log_scale(estimates.total.statistic, @critical_value)

  // 3. Unseen variance, since those errors only allow for the outputs in the sample. This matters
  // most on a skewed output, where a sample that lacks the tail looks like pure interaction.
  total.add_unseen_variance(@unseen_by_total)
  own.add_unseen_variance(@unseen_by_part)
  interactions.add_unseen_variance(@unseen_by_part)

  // 4. Missed jumps. An input may act in only a few blocks, as when it tips a pass into a fail, and
  // a sample that lacks those shows neither the effect nor any error in it. A total counts half of
  // a jump's square. Either part may count all of it, and so may the variance, in a block where the
  // share changes nothing.
  whole = 2.0 * @missed_jumps
  total.reach_for_jumps(added_share: @missed_jumps, added_variance: whole)
  own.reach_for_jumps(added_share: min(whole, total.high), added_variance: whole)
  interactions.reach_for_jumps(added_share: min(whole, total.high), added_variance: whole)

  Indices { own: own.interval(), interactions: interactions.interval(), total: total.interval() }
}

// `stages` has the outputs of each stage's surviving blocks.
pub fn Allowances.new(columns: Columns, stages: [[List<F64>]], confidence: F64) -> Allowances {
  // An event may be due this many times in a sample, and still be absent as often as one end of an
  // interval may be wrong. That's 3.69 times at 95%.
  missable_events = (2.0 / (1.0 - confidence)).ln()

  // A total needs f(A) to have met the extremes, and its parts need both f(A) and f(B) to.
  extremes = extremes_of(stages)
  unseen_by_total = max(
    unvisited_variance(columns.base, missable_events),
    outlying_variance(columns.base, extremes, missable_events),
  )
  unseen_by_part =
    max(unseen_by_total, outlying_variance(columns.all_moved, extremes, missable_events))

  Allowances {
    critical_value: jackknife.critical_value(confidence),
    unseen_by_total,
    unseen_by_part,
    missed_jumps: missable_events * one_missed_jump(columns),
  }
}

// An interval that's still being widened. Until the third allowance, its ends may be anywhere.
type Ends { estimate: F64, low: F64, high: F64 }

fn Ends.interval(self) -> Interval { Interval { estimate: @estimate, low: @low, high: @high } }

// 1. Sampling error

fn Ends.of_sampling_error(estimate: Estimate, critical_value: F64) -> Ends {
  (low, high) = estimate.statistic.interval(critical_value)
  Ends { estimate: estimate.value, low, high }
}

// 2. A total that came out too low

fn Ends.reach_on_log_scale(edit self, total: Statistic, critical_value: F64) {
  ratio = if total.value > 0.0 {
    (critical_value * total.standard_error() / total.value).exp()
  } else {
    1.0
  }

  @high = max(@high, total.value * ratio)
}

// 3. Unseen variance

const normal_kurtosis = 3.0

// A sample is taken to speak for outputs up to this many times as far out as its own furthest.
const sample_reach = 2.0

// It may be all this share's or none of it, so it's a second error on each side, and the two add as
// squares.
fn Ends.add_unseen_variance(edit self, unseen: F64) {
  below = max(@estimate - @low, 0.0).hypot(@estimate * unseen)
  above = max(@high - @estimate, 0.0).hypot(unseen)
  @low = max(@estimate - below, 0.0)
  @high = min(@estimate + above, 1.0)
}

// Returns the fraction of the variance that could be in a corner of the ranges that no block
// visited. Without it, an input that never moved the output would be certain to have no effect,
// however few the blocks. When a few blocks hold most of the variance, the blocks count for fewer.
fn unvisited_variance(base: Column, missable_events: F64) -> F64 {
  outputs = base.standardized_with([])[0]
  blocks = F64(outputs.size)
  mean = outputs.sum() / blocks
  squares = outputs.map(output => (output - mean).powi(2))
  kurtosis = blocks * squares.sum(square => square * square) / squares.sum().powi(2)
  effective_blocks = blocks * min(1.0, normal_kurtosis / kurtosis)
  missable_events / effective_blocks
}

// Returns the fraction of the variance that could be in extremes which the study met, and which are
// beyond this column's reach.
fn outlying_variance(column: Column, extremes: [F64], missable_events: F64) -> F64 {
  scaled = column.standardized_with([extremes])
  mean = scaled[0].sum() / F64(column.outputs.size)
  beyond = furthest(scaled[1], mean) - sample_reach * furthest(scaled[0], mean)
  outlying = max(beyond, 0.0).powi(2)
  missable_events * outlying / (outlying + scaled[0].sum(output => (output - mean).powi(2)))
}

// Returns the lowest and the highest output of any stage.
fn extremes_of(stages: [[List<F64>]]) -> [F64; 2] {
  var lowest = F64.infinity(), highest = -F64.infinity()
  for blocks in stages {
    for outputs in blocks {
      for output in outputs {
        lowest = min(lowest, output)
        highest = max(highest, output)
      }
    }
  }

  [lowest, highest]
}

fn furthest(outputs: [F64], center: F64) -> F64 {
  var distance = 0.0
  for output in outputs { distance = max(distance, (output - center).abs()) }
  distance
}

// 4. Missed jumps

// An output has few values if its base runs have at most this many, as a count or a grade does.
const most_for_few_values = 12

// With few values, a missed jump may be this many times the size that's typical of moving
// everything. With less, intervals are too sure of an input that now and then reverses a grade.
const few_values_reach = 1.4

// Stretches the ends to where the estimate would be with the jumps that the sample may lack. With
// many jumps in the sample, they already reach further.
fn Ends.reach_for_jumps(edit self, added_share: F64, added_variance: F64) {
  @low = min(@low, @estimate / (1.0 + added_variance))
  @high = max(@high, min(@estimate + added_share, 1.0))
}

// Returns what one missed jump could add to a total, judging by the jumps in the sample.
fn one_missed_jump(columns: Columns) -> F64 {
  base = columns.base
  by_share =
    List.filled_by(columns.share_count(), share => Jumps.between(base, columns.share_moved(share)))
  possible_jump(by_share, Jumps.between(base, columns.all_moved.outputs), base.outputs)
}

// Any share may jump as far as another does. If the output has few values, it may also jump as far
// as moving everything does. A smooth output is spared that, or its idle inputs would take several
// times the blocks to clear.
fn possible_jump(by_share: [Jumps], all_moved: Jumps, base: [F64]) -> F64 {
  of_one = by_share.map(jumps => jumps.typical).max() else panic("there's a share")
  of_all = min(few_values_reach.powi(2) * all_moved.typical, all_moved.largest)
  if has_few_values(base) { max(of_one, of_all) } else { of_one }
}

fn has_few_values(outputs: [F64]) -> Bool {
  var values = List<F64>()
  for output in outputs {
    values.push_unique(output)
    if values.size > most_for_few_values { return false }
  }

  true
}

// How far a move changes the output. Each size is squared, and is given as what one block with
// such a jump adds to a total effect.
type Jumps { typical: F64, largest: F64 }

fn Jumps.between(base_column: Column, moved_outputs: [F64]) -> Jumps {
  scaled = base_column.standardized_with([moved_outputs])
  base = scaled[0]
  moved = scaled[1]
  sizes = List.filled_by(base.size, at => (moved[at] - base[at]).abs())
  largest = sizes.max() else panic("there are blocks")
  if largest == 0.0 { return Jumps { typical: 0.0, largest: 0.0 } }

  // Each size is its own weight, so that many slight changes don't hide a few real jumps.
  typical = sizes.sum(size => size * size) / sizes.sum()
  mean = base.sum() / F64(base.size)
  spread = 2.0 * base.sum(output => (output - mean).powi(2))
  Jumps { typical: typical.powi(2) / spread, largest: largest.powi(2) / spread }
}
