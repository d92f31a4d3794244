// Runs whole studies of inputs that aren't spread evenly.
import random
import sensitivity { Distribution, Flaw, Group, Input, InputError, Setup, Study }
import /test/helpers { even, one_of, report_of, run_all, setup_of, two_matter }

const infinity = F64.infinity()
const nan = F64.nan()

const one_of_each: List<Input> = [
  Input { name: "a", distribution: :normal(0.0, 1.0) },
  Input { name: "b", low: 0.0, high: 6.0, distribution: :triangular(3.0) },
  one_of("c", [(0.0, 1.0), (2.0, 1.0)]),
  Input { name: "d", low: 1.0, high: 10.0, distribution: :log_uniform },
  Input { name: "e", low: 0.0, distribution: :log_normal(0.0, 0.5) },
]

test "each distribution gets its true share of a sum" {
  reports = List.filled_by(100, at => {
    report_of(setup_of(one_of_each, 5000, at + 1), run => :value(run.values.sum()))
  })

  for (name, truth) in [("a", 0.0992), ("b", 0.1487), ("c", 0.0992), ("d", 0.6168), ("e", 0.0362)] {
    shares = reports.flat_map(report => report.shares).filter(share => share.name == name)
    expect shares.count(share => share.total.low <= truth <= share.total.high) >= 88
  }

  expect reports.all(report => report.untried_choices.is_empty())
}

test "the most extreme random numbers that are accepted give finite values in each range" {
  // The first and the last of these inputs refuse 0 and 1 themselves.
  (inputs, low, high) = each(
    (one_of_each[1..4], 0.0, 1.0),
    (one_of_each[..], F64.from_bits(1), 1.0 - F64.epsilon() / 2.0),
  )
  var rng = random.new(each(1..=100)), numbers = List<F64>()
  for count in 1..=25_000 {
    is_eleventh_of_rest = (count - count / 7) % 11 == 0
    numbers.push(
      if count % 7 == 0 { low } else if is_eleventh_of_rest { high } else { rng.float() }
    )
  }

  var study = Study.new(Setup { inputs, budget: 5000, randomness: :numbers(numbers) })
  for run in run_all(edit study, run => :value(run.values.sum())) {
    for at, value in run.values {
      expect value.is_finite() and inputs[at].low <= value <= inputs[at].high
      if inputs[at].name == "c" { expect value == 0.0 or value == 2.0 }
    }
  }
}

test "inputs in lockstep are at the same percentile" {
  inputs: List<Input> = [
    even("u"),
    Input { name: "v", low: 1.0, high: 10_000.0, distribution: :log_uniform },
    Input { name: "w", low: 0.0, high: 1.0, distribution: :triangular(1.0) },
    one_of("x", [(5.0, 1.0), (1.0, 2.0), (2.0, 1.0)]),
    Input { name: "y", distribution: :normal(10.0, 2.0) },
    even("z"),
  ]
  five = Group { name: "five", members: ["u", "v", "w", "x", "y"], in_lockstep: true }
  var study = Study.new(Setup { ..setup_of(inputs, 1000, each(1..=100)), groups: [five] })
  for run in run_all(edit study, two_matter) {
    [u, v, w, x, y, _] = run.values else panic("a run has one value for each input")
    expect (v / (10.0).pow(4.0 * u)).is_near(1.0, 1e-12) and w.is_near(u.sqrt(), 1e-12)
    expect x == if u < 0.5 { 1.0 } else if u < 0.75 { 2.0 } else { 5.0 }
    expect (y > 12.0) == (u > 0.841344746068543)
  }
}

test "a screening step is measured in percentiles" {
  a = Input { name: "a", low: 1.0, high: 100.0, distribution: :log_uniform }
  setup = setup_of([a, even("b")], 1000, each(1..=100))
  report = report_of(setup, run => :value(run.values[0].log10() + run.values[1]))
  expect report.screening.map(effect => effect.name) == ["a", "b"]
  for at, slope in [2.0, 1.0] {
    expect report.screening[at].mu is some(mu) and mu.is_near(slope, 1e-9)
  }
}

fn study_of(take distribution: Distribution, low: F64 = -infinity, high: F64 = infinity) -> Study {
  Study.new(setup_of([even("a"), Input { name: "x", low, high, distribution }], 1000))
}

test "a bad range or peak is refused, with the input's name" {
  expect study_of(:log_uniform, each(0.0, -1.0), 1.0) fails :bad_distribution(
    "x",
    :range_not_positive,
  )
  expect study_of(:triangular(each(2.0, -1.0, nan)), 0.0, 1.0) fails :bad_distribution(
    "x",
    :bad_peak,
  )
}

test "most distributions need a finite range" {
  distribution = each(Distribution.even, :log_uniform, :triangular(1.0))
  (low, high) = each((1.0, infinity), (-infinity, 1.0), (1.0, 0.5), (nan, 1.0))
  expect study_of(distribution, low, high) fails :bad_range("x")
}

test "a refusal says which input is wrong, and how" {
  expect "{InputError.bad_distribution("depth", :bad_peak)}"
    == "depth has a bad distribution: its peak must be in its range"
}

test "a bad normal or log-normal is refused" {
  for deviation in [0.0, -1.0, infinity, nan] {
    expect study_of(:normal(0.0, deviation)) fails :bad_distribution("x", :bad_deviation)
    expect study_of(:log_normal(0.0, deviation), 0.0) fails :bad_distribution("x", :bad_deviation)
  }

  for mean in [nan, infinity, -infinity] {
    expect study_of(:normal(mean, 1.0)) fails :bad_distribution("x", :bad_mean)
    expect study_of(:log_normal(mean, 1.0), 0.0) fails :bad_distribution("x", :bad_mean)
  }
}

test "a bad range for a normal or a log-normal is refused" {
  for (low, high) in [(-1.0, 1.0), (0.0, 0.0), (-infinity, infinity)] {
    expect study_of(:log_normal(0.0, 1.0), low, high) fails :bad_distribution("x", :range_negative)
  }

  for (low, high) in [
    (2.0, 1.0),
    (nan, 1.0),
    (1.0, nan),
    (infinity, infinity),
    (-infinity, -infinity),
  ] {
    expect study_of(:normal(0.0, 1.0), low, high) fails :bad_distribution("x", :empty_range)
  }

  for (low, high) in [(36.0, infinity), (-41.0, -40.0)] {
    expect study_of(:normal(0.0, 1.0), low, high) fails :bad_distribution("x", :range_too_far_out)
  }
}

test "a range may start 30 standard deviations out" {
  expect study_of(:normal(0.0, 0.1), low: 3.0).pending().all(run => 3.0 < run.values[1] < 3.1)
  expect study_of(:log_normal(0.0, 0.1), 0.0, (-3.0).exp())
    .pending()
    .all(run => -3.1 < run.values[1].ln() < -3.0)
}

test "a range that's a single point always gives it" {
  distribution =
    each(Distribution.normal(0.0, 1.0), :log_normal(0.0, 1.0), :log_uniform, :triangular(3.0))
  var study = study_of(distribution, 3.0, 3.0)
  expect run_all(edit study, two_matter).all(run => run.values[1] == 3.0)
}

fn study_of_choices(pairs: [(F64, F64)], high: F64 = infinity) -> Study {
  study_of(one_of("x", pairs).distribution, high: high)
}

// Returns what's wrong with these choices, if the refusal has their input's name.
fn flaw_in(pairs: [(F64, F64)], high: F64 = infinity) -> Flaw? {
  _ = study_of_choices(pairs, high) catch :bad_distribution("x", flaw) { return flaw }
  none
}

test "bad choices are refused" {
  expect flaw_in([]) == :no_choices
  expect flaw_in([(1.0, 1.0), (1.0, 1.0)]) == :repeated_choice(1.0)
  expect flaw_in([(0.0, 1.0), (2.0, 1.0), (-0.0, 3.0)]) == :repeated_choice(0.0)
  for weight in [0.0, -1.0, infinity, nan] {
    expect flaw_in([(1.0, 1.0), (2.0, weight)]) == :bad_weight(2.0)
  }

  for value in [infinity, -infinity, nan] {
    expect flaw_in([(1.0, 1.0), (value, 1.0)]) is some(:bad_choice(_))
  }
}

test "choices that are given a range have to be in it" {
  pairs = [(1.0, 1.0), (2.0, 1.0)]
  expect study_of_choices(pairs, high: 2.0).pending() == study_of_choices(pairs).pending()
  expect flaw_in(pairs, high: 1.5) == :bad_choice(2.0)
}

test "a single choice is always given, bit for bit" {
  value = each(3.0, 0.1, -0.0, F64.max_value())
  var study = study_of_choices([(value, 1.0)])
  expect run_all(edit study, two_matter).all(run => run.values[1].bits() == value.bits())
}
