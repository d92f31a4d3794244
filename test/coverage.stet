// Counts how often 95% intervals hold the true shares, in whole studies of skewed models whose
// shares have a closed form. README.md gives these figures.
import sensitivity { Share }
import ./helpers { numbered, report_of, setup_of, share_with }
import ./scoring { Coverage, Score, Truth }

const studies = 1000

// A function of one input, which goes from 0 to 1.
type Term = exponential(rate: F64) | below(chance: F64, height: F64) | inverse(offset: F64)

fn Term.at(self, x: F64) -> F64 {
  match self {
    :exponential(rate) => (rate * x).exp()
    :below(chance, height) => if x < chance { height } else { 0.0 }
    :inverse(offset) => 1.0 / (x + offset)
  }
}

// Returns the term's mean, and its mean square.
fn Term.moments(self) -> (F64, F64) {
  match self {
    :exponential(rate) => ((rate.exp() - 1.0) / rate, ((2.0 * rate).exp() - 1.0) / (2.0 * rate))
    :below(chance, height) => (chance * height, chance * height * height)
    :inverse(offset) => ((1.0 + 1.0 / offset).ln(), 1.0 / (offset * (1.0 + offset)))
  }
}

// The output is the product of a term for each input, or else their sum.
type Model { name: Text, terms: List<Term>, is_sum: Bool = false }

fn Model.output(self, values: [F64]) -> F64 {
  if @is_sum {
    return List.filled_by(values.size, at => @terms[at].at(values[at])).sum()
  }

  var product = 1.0
  for at, term in @terms { product *= term.at(values[at]) }
  product
}

// Returns the variance that some of the inputs explain by themselves.
fn Model.explained_by(self, is_included: fn(Int) -> Bool) -> F64 {
  var of_sum = 0.0, mean_square = 1.0, squared_mean = 1.0
  for at, term in @terms {
    (mean, square) = term.moments()
    if is_included(at) { of_sum += square - mean * mean }
    mean_square *= if is_included(at) { square } else { mean * mean }
    squared_mean *= mean * mean
  }

  if @is_sum { of_sum } else { mean_square - squared_mean }
}

fn Model.truth_of(self, share: Share) -> Truth {
  variance = @explained_by(_ => true)
  own = @explained_by(at => share.inputs.has("x{at}")) / variance
  total = 1.0 - @explained_by(at => not share.inputs.has("x{at}")) / variance
  Truth { own, total, rounding: 1e-12 }
}

// Returns false if the worst interval holds the truth in less than `least` of the studies, or if
// the intervals are wider than `widest` on average, since one from 0 to 1 would never miss. It
// also does if the first input is called negligible in more than `most_cleared` of the studies.
fn check(model: Model, budget: Int, least: F64, widest: F64, most_cleared: F64 = 1.0) -> Bool {
  inputs = numbered(model.terms.size)
  reports = List.filled_by(studies, seed => {
    report_of(setup_of(inputs, budget, seed), run => :value(model.output(run.values)))
  })

  by_input = inputs.map(input => reports.map(report => share_with(report, input.name)))
  Score { held, width } =
    scoring.overall(by_input.map(shares => Coverage.of(shares, share => model.truth_of(share))))
  Console.print("{model.name}, {budget} runs: the worst held {held}, width {width.to_fixed(3)}")
  cleared = F64(by_input[0].count(share => share.verdict == :negligible)) / F64(studies)
  Console.print("  x0 was called negligible in {cleared}")
  held >= least and width <= widest and cleared <= most_cleared
}

fn exponentials(rates: [F64]) -> List<Term> { rates.map(rate => Term.exponential(rate)) }

fn main() -> u8 {
  skewed = Model { name: "skewed", terms: exponentials([6.0, 5.0, 4.0, 1.0, 0.5, 0.1]) }
  milder = Model { name: "milder", terms: exponentials([3.0, 2.5, 2.0, 0.5, 0.25, 0.05]) }
  wilder = Model { name: "wilder", terms: exponentials([12.0, 10.0, 8.0, 2.0, 1.0, 0.2]) }
  event = Model {
    name: "event",
    terms: [:below(0.1, 1.0), :below(0.85, 1.0), :exponential(0.7), :exponential(0.1)],
  }

  // In these three, the first input's variance is in a part of its range that a small sample may
  // never visit.
  tail = Model {
    name: "tail",
    terms: [:inverse(0.01), :exponential(4.0), :exponential(3.0)],
    is_sum: true,
  }

  spike = Model { name: "spike", terms: [:below(0.001, 100.0), :exponential(1.0)], is_sum: true }
  bump = Model { name: "bump", terms: [:below(0.001, 5.0), :exponential(1.0)], is_sum: true }

  // In 1,000 studies, chance alone can take 95% down to 93%, which is three standard deviations.
  passes = [
    check(skewed, 1000, least: 0.93, widest: 0.89),
    check(skewed, 5000, least: 0.93, widest: 0.55),
    check(skewed, 25_000, least: 0.93, widest: 0.2),
    check(milder, 1000, least: 0.93, widest: 0.44),
    check(wilder, 5000, least: 0.93, widest: 0.96),
    check(event, 1000, least: 0.93, widest: 0.46),
    check(tail, 5000, least: 0.93, widest: 0.14),
    check(spike, 10_000, least: 0.93, widest: 0.89),
    check(spike, 25_000, least: 0.93, widest: 0.58, most_cleared: 0.0),
    // These samples are often too small to meet the tail, which is the limit that README.md gives.
    check(tail, 1000, least: 0.87, widest: 0.32),
    // Only the studies that never meet the spike may be wrong. That's 60% of them with 1,000 runs,
    // and 7% with 5,000.
    check(spike, 1000, least: 0.38, widest: 0.46, most_cleared: 0.61),
    check(spike, 5000, least: 0.91, widest: 0.92, most_cleared: 0.08),
    check(bump, 5000, least: 0.91, widest: 0.36, most_cleared: 0.08),
  ]
  if passes.has(false) { 1 } else { 0 }
}
