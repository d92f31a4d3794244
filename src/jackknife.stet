// Finds how uncertain a statistic is, by leaving out one block at a time. That takes no random
// numbers and linear time, and it shows when a single block decides the answer.

// A statistic of all the blocks, and its value without each one.
pub type Statistic { pub readonly value: F64, without_each: List<F64> }

// Each block has a row of terms, and the statistic is a function of each column's mean.
pub fn Statistic.of<n>(rows: [[F64; n]], formula: fn([F64; n]) -> F64) -> Statistic {
  require rows.size >= 2

  // Subtracting a huge row from the total would leave only rounding error, so the rows on each
  // side of it are added up instead.
  var sums_from = List.filled(rows.size + 1, [0.0; n])
  for at, row in reverse rows { sums_from[at] = plus(row, sums_from[at + 1]) }

  var before = [0.0; n], without_each = List<F64>()
  for at, row in rows {
    without_each.push(formula(means(plus(before, sums_from[at + 1]), rows.size - 1)))
    before = plus(before, row)
  }

  Statistic { value: formula(means(sums_from[0], rows.size)), without_each }
}

// Returns the difference between two statistics of the same blocks.
pub fn Statistic.minus(self, other: Statistic) -> Statistic {
  require @without_each.size == other.without_each.size

  without_each =
    List.filled_by(@without_each.size, at => @without_each[at] - other.without_each[at])
  Statistic { value: @value - other.value, without_each }
}

// This is infinite if the statistic has no value without some block.
pub fn Statistic.standard_error(self) -> F64 {
  if not @without_each.all(value => value.is_finite()) { return F64.infinity() }

  count = F64(@without_each.size)
  mean = @without_each.sum() / count
  (@without_each.sum(value => (value - mean).powi(2)) * (count - 1.0) / count).sqrt()
}

// Returns the ends of an interval, given its critical value. Most samples of a skewed statistic
// miss its long tail and so understate their error, and the interval reaches further on that side.
// Both that and the allowance for few blocks are terms of the Cornish-Fisher expansion of Student's
// t.
pub fn Statistic.interval(self, critical: F64) -> (F64, F64) {
  error = @standard_error()
  reach = critical + (critical.powi(3) + critical) / (4.0 * F64(@without_each.size - 1))
  tilt = if 0.0 < error < F64.infinity() {
    @skewness(error) * (2.0 * critical.powi(2) + 1.0) / 6.0
  } else {
    0.0
  }

  (@value - error * (reach - min(tilt, 0.0)), @value + error * (reach + max(tilt, 0.0)))
}

fn Statistic.skewness(self, error: F64) -> F64 {
  mean = @without_each.sum() / F64(@without_each.size)
  @without_each.sum(value => ((mean - value) / error).powi(3))
}

// Returns how many standard errors an interval reaches to each side, such as 1.96 for 0.95.
pub fn critical_value(confidence: F64) -> F64 {
  var low = 0.0, high = 10.0  // No F64 below 1 needs more.
  for _ in 0..60 {
    middle = (low + high) / 2.0
    if (middle / (2.0).sqrt()).erfc() > 1.0 - confidence { low = middle } else { high = middle }
  }

  high
}

fn plus<n>(left: [F64; n], right: [F64; n]) -> [F64; n] {
  var sums = left
  for at in 0..n { sums[at] += right[at] }
  sums
}

fn means<n>(sums: [F64; n], count: Int) -> [F64; n] {
  var divided = sums
  for at in 0..n { divided[at] /= F64(count) }
  divided
}
