// A normal distribution that's cut off at a range, and rescaled.

import math { tau }

// A range may be this many standard deviations out. The chances in one that's much further are too
// small for a float.
pub const furthest_range = 35.0

// In a range that's narrower than this many standard deviations, rounding spoils the chances more
// than taking them to be even does.
const flat_width = 1e-7

// A position of 0 or 1 may stand for infinity, and one huge output would widen every interval. So
// a position is kept this far from both, which is the gap between 1 and the float below it.
const margin = F64.epsilon() / 2.0

// The ends of its range are in standard deviations from the mean.
pub type Normal { mean: F64, deviation: F64, start: End, end: End }

// Both chances are kept, since the one that's near 1 has lost the digits that a tail needs.
type End { score: F64, below: F64, above: F64 }

pub fn Normal.new(mean: F64, deviation: F64, low: F64, high: F64) -> Normal {
  Normal {
    mean,
    deviation,
    start: End.new(low, mean, deviation),
    end: End.new(high, mean, deviation),
  }
}

fn End.new(value: F64, mean: F64, deviation: F64) -> End {
  score = (value / 2.0 - mean / 2.0) / deviation * 2.0  // `value - mean` could overflow.
  End { score, below: chance_above(-score), above: chance_above(score) }
}

pub fn Normal.is_too_far_out(self) -> Bool {
  @start.score > furthest_range or @end.score < -furthest_range
}

pub fn Normal.is_flat(self) -> Bool { @end.score - @start.score < flat_width }

// Returns the value that has this fraction of the range's probability below it.
pub fn Normal.at(self, position: F64) -> F64 {
  inside = position.clamp(margin, 1.0 - margin)
  below = @start.below * (1.0 - inside) + @end.below * inside
  above = @start.above * (1.0 - inside) + @end.above * inside
  if below == above { return @mean }
  score = if above < below { score_with_tail(above) } else { -score_with_tail(below) }
  score.mul_add(@deviation, @mean)
}

fn chance_above(score: F64) -> F64 { (score / (2.0).sqrt()).erfc() / 2.0 }

// Undoes `chance_above`, for a chance of up to a half. The first guess is within 0.00045
// (Abramowitz and Stegun, 26.2.23), and each step of Halley's method about triples its digits.
fn score_with_tail(chance: F64) -> F64 {
  t = (-2.0 * chance.ln()).sqrt()
  var score = t - (2.515517 + t * (0.802853 + t * 0.010328)) / (
    1.0 + t * (1.432788 + t * (0.189269 + t * 0.001308))
  )
  for _ in 0..2 {
    density = (-score * score / 2.0).exp() / tau.sqrt()
    step = (chance_above(score) - chance) / density
    score += step / (1.0 - score * step / 2.0)
  }

  score
}
