// Checks an input's distribution, and finds its value at any percentile.

import ./choices { Choice, Choices, is_one_of }
import ./normal { Normal }
import ./scale { Scale }

// How an input's values are spread over its range. A normal or a log-normal is cut off there, and
// rescaled.
pub type Distribution =
  | even
  | log_uniform
  | triangular(peak: F64)
  | normal(mean: F64, deviation: F64)
  // These are the mean and the standard deviation of its natural logarithm.
  | log_normal(mean: F64, deviation: F64)
  | choices(List<Choice>)

pub fn Distribution.needs_finite_range(self) -> Bool {
  match self {
    :even | :log_uniform | :triangular(_) => true
    :normal(_, _) | :log_normal(_, _) | :choices(_) => false
  }
}

pub fn Distribution.has_tails(self) -> Bool { self is :normal(_, _) | :log_normal(_, _) }

// This is empty unless it's a list of choices.
pub fn Distribution.choice_values(self) -> List<F64> {
  if self is :choices(choices) { choices.map(choice => choice.value) } else { [] }
}

// What's wrong with a distribution.
pub type Flaw =
  | empty_range
  | range_not_positive
  | range_negative
  | range_too_far_out
  | bad_peak
  | bad_mean
  | bad_deviation
  | no_choices
  | bad_choice(value: F64)
  | repeated_choice(value: F64)
  | bad_weight(choice: F64)

Flaw is Shown {
  fn text(self) -> Text {
    match self {
      :empty_range => "its range must have its low end first, and hold a finite number"
      :range_not_positive => "its range must be above 0"
      :range_negative => "its range must start at 0 or above, and end above 0"
      :range_too_far_out => "its range is wholly beyond {normal.furthest_range} standard deviations"
      :bad_peak => "its peak must be in its range"
      :bad_mean => "its mean must be finite"
      :bad_deviation => "its standard deviation must be finite, and above 0"
      :no_choices => "it has no choices"
      :bad_choice(value) => "its choice {value} must be finite, and in its range if it has one"
      :repeated_choice(value) => "its choice {value} is listed more than once"
      :bad_weight(choice) => "the weight of its choice {choice} must be finite, and above 0"
    }
  }
}

// A distribution that's been checked, and is ready to give values.
pub type Quantiles { pub readonly low: F64, pub readonly high: F64, shape: Shape }
  claim @low.is_finite() and @high.is_finite() and @low <= @high
  claim if @shape is :choices(rising) {
    every value in rising.values { @low <= value <= @high }
  }

type Shape =
  | even
  | log_uniform
  | triangular(below_peak: F64)
  | normal(Normal)
  | log_normal(logarithm: Normal)
  | choices(Choices)

pub fn Quantiles.new(distribution: Distribution, low: F64, high: F64) -> Quantiles fails Flaw {
  require if distribution.needs_finite_range() { low.is_finite() and high.is_finite() }

  claim if succeeds { low <= result.low and result.high <= high }
  claim if succeeds and distribution is :choices(choices) { result.gives_only(choices) }

  (lowest, highest) = (max(low, -F64.max_value()), min(high, F64.max_value()))
  if not (lowest <= highest) { fail :empty_range }
  Quantiles { low: lowest, high: highest, shape: Shape.new(distribution, low, high) }
}

fn Shape.new(distribution: Distribution, low: F64, high: F64) -> Shape fails Flaw {
  match distribution {
    :even => :even
    :log_uniform => if low > 0.0 { :log_uniform } else { fail :range_not_positive }
    :triangular(peak) => {
      if not (low <= peak <= high) { fail :bad_peak }
      if low == high { :even } else { :triangular(fraction_of(low, high, peak)) }
    }
    :normal(mean, deviation) => {
      bell = checked_normal(mean, deviation, low, high)
      if bell.is_flat() { :even } else { :normal(bell) }
    }
    :log_normal(mean, deviation) => {
      if low < 0.0 or high <= 0.0 { fail :range_negative }
      logarithm = checked_normal(mean, deviation, low.ln(), high.ln())
      if logarithm.is_flat() { :log_uniform } else { :log_normal(logarithm) }
    }
    :choices(choices) => :choices(checked_choices(choices, low, high))
  }
}

fn checked_normal(mean: F64, deviation: F64, low: F64, high: F64) -> Normal fails Flaw {
  if not mean.is_finite() { fail :bad_mean }
  if not (0.0 < deviation < F64.infinity()) { fail :bad_deviation }
  bell = Normal.new(mean, deviation, low, high)
  if bell.is_too_far_out() { fail :range_too_far_out }
  bell
}

fn checked_choices(choices: [Choice], low: F64, high: F64) -> Choices fails Flaw {
  if choices.is_empty() { fail :no_choices }
  for Choice { value, weight } in choices {
    if not (value.is_finite() and low <= value <= high) { fail :bad_choice(value) }
    if not (0.0 < weight < F64.infinity()) { fail :bad_weight(value) }
  }

  rising = Choices.new(choices)
  for at in 1..rising.values.size {
    if rising.values[at - 1] == rising.values[at] { fail :repeated_choice(rising.values[at]) }
  }

  rising
}

// Returns the value that has this fraction of the probability below it.
pub fn Quantiles.at(self, position: F64) -> F64 {
  require 0.0 <= position <= 1.0

  claim @can_give(result)

  value = match @shape {
    :even => between(@low, @high, position)
    :log_uniform => @low.pow(1.0 - position) * @high.pow(position)
    :triangular(below_peak) => between(@low, @high, triangle_at(below_peak, position))
    :normal(bell) => bell.at(position)
    :log_normal(logarithm) => logarithm.at(position).exp()
    :choices(rising) => return rising.at(position)
  }

  if value.is_nan() { panic("a distribution has a value at every position") }

  // The clamp only undoes rounding, which takes a value that's too large for a float to infinity.
  value.clamp(@low, @high)
}

pub fn Quantiles.median(self) -> F64 {
  claim @can_give(result)

  if @shape is :choices(rising) { rising.median() } else { @at(0.5) }
}

// Whether there's more than one possible value.
pub fn Quantiles.varies(self) -> Bool { @at(0.0) < @at(1.0) }

// This is for a triangle from 0 to 1.
fn triangle_at(peak: F64, position: F64) -> F64 {
  if position <= peak {
    (position * peak).sqrt()
  } else {
    1.0 - ((1.0 - position) * (1.0 - peak)).sqrt()
  }
}

// Here and in its inverse, a plain `high - low` could overflow.
fn between(low: F64, high: F64, fraction: F64) -> F64 { low * (1.0 - fraction) + high * fraction }

fn fraction_of(low: F64, high: F64, value: F64) -> F64 {
  scale = Scale.fitting([[low, high]])
  (scale.apply(value) - scale.apply(low)) / (scale.apply(high) - scale.apply(low))
}

spec fn Quantiles.can_give(self, value: F64) -> Bool {
  value.is_finite()
    and @low <= value <= @high
    and if @shape is :choices(rising) {
      any one in rising.values { identical(one, value) }
    }
}

pub spec fn Quantiles.gives_only(self, choices: [Choice]) -> Bool {
  @shape is :choices(rising) and every value in rising.values { is_one_of(value, choices) }
}
