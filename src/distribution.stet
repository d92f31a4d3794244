// Checks an input's distribution, and finds its value at any percentile.

import ./scale { Scale }

// How an input's values are spread over its range.
pub type Distribution = even | log_uniform | triangular(peak: F64)

// What's wrong with a distribution.
pub type Flaw = empty_range | range_not_positive | bad_peak

Flaw is Shown {
  fn text(self) -> Text {
    match self {
      :empty_range => "its range must have its low end first, and hold a finite number"
      :range_not_positive => "its range must be above 0"
      :bad_peak => "its peak must be in its range"
    }
  }
}

// A distribution that's been checked, and is ready to give values.
pub type Quantiles { pub readonly low: F64, pub readonly high: F64, shape: Shape }
  claim @low.is_finite() and @high.is_finite() and @low <= @high

type Shape = even | log_uniform | triangular(below_peak: F64)

pub fn Quantiles.new(distribution: Distribution, low: F64, high: F64) -> Quantiles fails Flaw {
  require low.is_finite() and high.is_finite()

  claim if succeeds { low <= result.low and result.high <= high }

  if not (low <= high) { fail :empty_range }
  Quantiles { low, high, shape: Shape.new(distribution, low, high) }
}

fn Shape.new(distribution: Distribution, low: F64, high: F64) -> Shape fails Flaw {
  match distribution {
    :even => :even
    :log_uniform => if low > 0.0 { :log_uniform } else { fail :range_not_positive }
    :triangular(peak) => {
      if not (low <= peak <= high) { fail :bad_peak }
      if low == high { :even } else { :triangular(fraction_of(low, high, peak)) }
    }
  }
}

// Returns the value that has this fraction of the probability below it.
pub fn Quantiles.at(self, position: F64) -> F64 {
  require 0.0 <= position <= 1.0

  claim result.is_finite() and @low <= result <= @high

  value = match @shape {
    :even => between(@low, @high, position)
    :log_uniform => @low.pow(1.0 - position) * @high.pow(position)
    :triangular(below_peak) => between(@low, @high, triangle_at(below_peak, position))
  }

  if value.is_nan() { panic("a distribution has a value at every position") }

  // The clamp only undoes rounding.
  value.clamp(@low, @high)
}

// Whether there's more than one possible value.
pub fn Quantiles.varies(self) -> Bool { @at(0.0) < @at(1.0) }

// This is for a triangle from 0 to 1.
fn triangle_at(peak: F64, position: F64) -> F64 {
  if position <= peak {
    (position * peak).sqrt()
  } else {
    1.0 - ((1.0 - position) * (1.0 - peak)).sqrt()
  }
}

// Here and in its inverse, a plain `high - low` could overflow.
fn between(low: F64, high: F64, fraction: F64) -> F64 { low * (1.0 - fraction) + high * fraction }

fn fraction_of(low: F64, high: F64, value: F64) -> F64 {
  scale = Scale.fitting([[low, high]])
  (scale.apply(value) - scale.apply(low)) / (scale.apply(high) - scale.apply(low))
}
