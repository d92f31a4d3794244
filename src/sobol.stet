// Divides the output's variance by Sobol's method.
//
// A block's outputs are those of its base point, of that point with each share's inputs moved, and
// last of the point with everything moved. Papers call them f(A), f(AB_i) and f(B).

import ./jackknife { Estimate }
import ./jumps { Jumps }
import ./scale { Scale }

// With fewer blocks, a standard error is itself too uncertain to give an interval.
const min_blocks = 30

const normal_kurtosis = 3.0

// A sample is taken to speak for outputs up to this many times as far out as its own furthest.
const sample_reach = 2.0

// A fraction of the output's variance, with its confidence interval.
pub data Interval { estimate: F64, low: F64, high: F64 } where 0.0 <= low <= estimate <= high <= 1.0

pub data Indices { own: Interval, interactions: Interval, total: Interval }

pub type EstimateError = too_few_blocks(complete: Int) | no_variation | rare_variation

EstimateError is Shown {
  fn text(self) -> Text {
    match self {
      :too_few_blocks(complete) =>
        "failed runs left {complete} of the {min_blocks} blocks that shares need"
      :no_variation => "every usable run gave the same output, so there's no variance to divide"
      :rare_variation => "the output varies, but too rarely to measure with this budget"
    }
  }
}

// The part of the variance that the runs behind each estimate may have missed.
data Unseen { total: F64, own: F64 }

// Returns the indices of each share, in the order that the blocks have them. The outputs of the
// `screening` blocks can only widen their intervals.
pub fn divide(blocks: [List<F64>], screening: [List<F64>], confidence: F64) -> List<Indices>
    fails EstimateError {
  claim fails
    == (blocks.size < min_blocks or every outputs in blocks { outputs[0] == blocks[0][0] })

  // An output is only called constant if every run gave the same one.
  claim if fails :no_variation {
    (every outputs in blocks { outputs.all(output => output == blocks[0][0]) })
      and every outputs in screening { outputs.all(output => output == blocks[0][0]) }
  }

  if blocks.size < min_blocks { fail :too_few_blocks(blocks.size) }
  base = blocks.map(outputs => outputs[0])
  if are_all(blocks, base[0]) and are_all(screening, base[0]) { fail :no_variation }
  if base.all(output => output == base[0]) { fail :rare_variation }

  all_moved = blocks.map(outputs => outputs[outputs.size - 1])
  critical = jackknife.critical_value(confidence)

  // This is the "rule of three". An event that a sample lacks may be due this many times in one.
  misses = (2.0 / (1.0 - confidence)).ln()
  unseen = Unseen.new(base, all_moved, extremes([blocks, screening]), misses)
  var indices = List<Indices>(), seen = List<Jumps>()
  for share in 0..blocks[0].size - 2 {
    share_moved = blocks.map(outputs => outputs[share + 1])
    own = own_effect(standardize([base, share_moved, all_moved]))
    pair = standardize([base, share_moved])
    indices.push(with_intervals(own, total_effect(pair), critical, unseen))
    seen.push(Jumps.between(pair[0], pair[1]))
  }

  ends = standardize([base, all_moved])
  missed = misses * jumps.possible(seen, Jumps.between(ends[0], ends[1]), base)
  indices.map(found => found.allowing_for_jumps(missed))
}

fn are_all(blocks: [List<F64>], value: F64) -> Bool {
  blocks.all(outputs => outputs.all(output => output == value))
}

// The covariance of f(B) with f(AB) - f(A), over the variance (Saltelli and others, 2010).
fn own_effect(columns: [List<F64>]) -> Estimate {
  rows = List.filled_by(columns[0].size, at => {
    (a, ab, b) = (columns[0][at], columns[1][at], columns[2][at])
    [b * (ab - a), b, ab - a, (a + ab + b) / 3.0, (a * a + ab * ab + b * b) / 3.0]
  })

  jackknife.estimate(rows, means => {
    [product, b, change, output, square] = means
    (product - b * change) / (square - output * output)
  })
}

// Half the mean square of f(AB) - f(A), over the variance (Jansen, 1999). The variance comes from
// the same runs (Janon and others, 2014), or one wild f(B) would make every input look negligible.
fn total_effect(columns: [List<F64>]) -> Estimate {
  rows = List.filled_by(columns[0].size, at => {
    (a, ab) = (columns[0][at], columns[1][at])
    [(ab - a).powi(2) / 2.0, (a + ab) / 2.0, (a * a + ab * ab) / 2.0]
  })

  jackknife.estimate(rows, means => {
    [half_square_change, output, square] = means
    half_square_change / (square - output * output)
  })
}

// Scales the columns and centers them on the first one's median, so that neither the output's unit
// nor a large offset costs any precision.
fn standardize(columns: [[F64]]) -> List<List<F64>> {
  scale = Scale.fitting(columns)
  center = scale.apply(columns[0].sorted()[columns[0].size / 2])
  columns.map(column => column.map(output => scale.apply(output) - center))
}

// Returns the lowest and the highest output of any stage.
fn extremes(stages: [[List<F64>]]) -> [F64; 2] {
  var lowest = F64.infinity(), highest = -F64.infinity()
  for blocks in stages {
    for outputs in blocks {
      for output in outputs {
        lowest = min(lowest, output)
        highest = max(highest, output)
      }
    }
  }

  [lowest, highest]
}

// A total needs f(A) to have met the extremes, and an own effect needs both f(A) and f(B) to.
fn Unseen.new(base: [F64], all_moved: [F64], met: [F64; 2], misses: F64) -> Unseen {
  total = max(unvisited_variance(base, misses), outlying_variance(base, met, misses))
  Unseen { total, own: max(total, outlying_variance(all_moved, met, misses)) }
}

// Returns the part of the variance that could be in a corner of the ranges that no block visited.
// Without it, an input that never moved the output would be certain to have no effect, however few
// the blocks. When a few blocks hold most of the variance, the blocks count for fewer.
fn unvisited_variance(base: [F64], misses: F64) -> F64 {
  outputs = standardize([base])[0]
  blocks = F64(outputs.size)
  mean = outputs.sum() / blocks
  squares = outputs.map(output => (output - mean).powi(2))
  kurtosis = blocks * squares.sum(square => square * square) / squares.sum().powi(2)
  effective_blocks = blocks * min(1.0, normal_kurtosis / kurtosis)
  misses / effective_blocks
}

// Returns the part of the variance that could be in extremes which the study met, and which are
// beyond this column's reach.
fn outlying_variance(column: [F64], met: [F64], misses: F64) -> F64 {
  columns = standardize([column, met])
  mean = columns[0].sum() / F64(column.size)
  beyond = furthest(columns[1], mean) - sample_reach * furthest(columns[0], mean)
  outlying = max(beyond, 0.0).powi(2)
  misses * outlying / (outlying + columns[0].sum(output => (output - mean).powi(2)))
}

fn furthest(outputs: [F64], center: F64) -> F64 {
  var distance = 0.0
  for output in outputs { distance = max(distance, (output - center).abs()) }
  distance
}

// Sampling error can put an estimate where no true share can be, so each is moved to the nearest
// value at which 0 <= own <= total <= 1.
fn with_intervals(own: Estimate, total: Estimate, critical: F64, unseen: Unseen) -> Indices {
  total_share = total.value.clamp(0.0, 1.0)
  own_share = own.value.clamp(0.0, total_share)
  interaction_ends = total.minus(own).interval(critical)
  Indices {
    own: Interval.around(own_share, own.interval(critical), unseen.own),
    interactions: Interval.around(total_share - own_share, interaction_ends, unseen.own),
    total: Interval.around(total_share, total_ends(total, critical), unseen.total),
  }
}

// A verdict rests on a total's upper end. A total is a mean of squares, whose error looks smallest
// just when it came out too low, so that end is also tried on a log scale.
fn total_ends(total: Estimate, critical: F64) -> (F64, F64) {
  (low, high) = total.interval(critical)
  ratio = if total.value > 0.0 {
    (critical * total.standard_error() / total.value).exp()
  } else {
    1.0
  }

  (low, max(high, total.value * ratio))
}

// The jackknife's ends only allow for the outputs that were seen. The unseen variance may be all
// this share's or none of it, so that's a second error on each side, and the two add as squares. It
// matters most on a skewed output, where a sample that lacks the tail looks like pure interaction.
fn Interval.around(estimate: F64, ends: (F64, F64), unseen: F64) -> Interval {
  below = max(estimate - ends.0, 0.0).hypot(estimate * unseen)
  above = max(ends.1 - estimate, 0.0).hypot(unseen)
  Interval { estimate, low: max(estimate - below, 0.0), high: min(estimate + above, 1.0) }
}

// Stretches the intervals to where they'd be with the jumps that the sample may lack, which would
// add `missed` to the total. With many jumps in the sample, they already reach further.
fn Indices.allowing_for_jumps(self, missed: F64) -> Indices {
  // A total counts half of a jump's square. Either of its parts may count all of it, and so may the
  // variance, in a block where the share changes nothing.
  whole = 2.0 * missed
  total = @total.stretched(added_share: missed, added_variance: whole)
  of_part = min(whole, total.high)
  Indices {
    own: @own.stretched(added_share: of_part, added_variance: whole),
    interactions: @interactions.stretched(added_share: of_part, added_variance: whole),
    total,
  }
}

fn Interval.stretched(self, added_share: F64, added_variance: F64) -> Interval {
  Interval {
    estimate: @estimate,
    low: min(@low, @estimate / (1.0 + added_variance)),
    high: max(@high, min(@estimate + added_share, 1.0)),
  }
}
