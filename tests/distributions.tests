// Runs whole studies of inputs that aren't spread evenly.
import sensitivity { Distribution, Input, InputError, Study }
import ./helpers { even, report_of, run_all, setup_of, two_matter }

const infinity = F64.infinity()
const nan = F64.nan()

test "a screening step is measured in percentiles" {
  a = Input { name: "a", low: 1.0, high: 100.0, distribution: :log_uniform }
  setup = setup_of([a, even("b")], 1000, each(1..=100))
  report = report_of(setup, run => :value(run.values[0].log10() + run.values[1]))
  expect report.screening.map(effect => effect.name) == ["a", "b"]
  for at, slope in [2.0, 1.0] {
    expect report.screening[at].mu is some(mu) and mu.is_near(slope, 1e-9)
  }
}

fn study_of(take distribution: Distribution, low: F64 = -infinity, high: F64 = infinity) -> Study {
  Study.new(setup_of([even("a"), Input { name: "x", low, high, distribution }], 1000))
}

test "a bad range or peak is refused, with the input's name" {
  expect study_of(:log_uniform, each(0.0, -1.0), 1.0) fails :bad_distribution(
    "x",
    :range_not_positive,
  )
  expect study_of(:triangular(each(2.0, -1.0, nan)), 0.0, 1.0) fails :bad_distribution(
    "x",
    :bad_peak,
  )
}

test "most distributions need a finite range" {
  distribution = each(Distribution.even, :log_uniform, :triangular(1.0))
  (low, high) = each((1.0, infinity), (-infinity, 1.0), (1.0, 0.5), (nan, 1.0))
  expect study_of(distribution, low, high) fails :bad_range("x")
}

test "a refusal says which input is wrong, and how" {
  expect "{InputError.bad_distribution("depth", :bad_peak)}"
    == "depth has a bad distribution: its peak must be in its range"
}

test "a bad normal or log-normal is refused" {
  for deviation in [0.0, -1.0, infinity, nan] {
    expect study_of(:normal(0.0, deviation)) fails :bad_distribution("x", :bad_deviation)
    expect study_of(:log_normal(0.0, deviation), 0.0) fails :bad_distribution("x", :bad_deviation)
  }

  for mean in [nan, infinity, -infinity] {
    expect study_of(:normal(mean, 1.0)) fails :bad_distribution("x", :bad_mean)
    expect study_of(:log_normal(mean, 1.0), 0.0) fails :bad_distribution("x", :bad_mean)
  }
}

test "a bad range for a normal or a log-normal is refused" {
  for (low, high) in [(-1.0, 1.0), (0.0, 0.0), (-infinity, infinity)] {
    expect study_of(:log_normal(0.0, 1.0), low, high) fails :bad_distribution("x", :range_negative)
  }

  for (low, high) in [
    (2.0, 1.0),
    (nan, 1.0),
    (1.0, nan),
    (infinity, infinity),
    (-infinity, -infinity),
  ] {
    expect study_of(:normal(0.0, 1.0), low, high) fails :bad_distribution("x", :empty_range)
  }

  for (low, high) in [(36.0, infinity), (-41.0, -40.0)] {
    expect study_of(:normal(0.0, 1.0), low, high) fails :bad_distribution("x", :range_too_far_out)
  }
}

test "a range may start 30 standard deviations out" {
  expect study_of(:normal(0.0, 0.1), low: 3.0).pending().all(run => 3.0 < run.values[1] < 3.1)
  expect study_of(:log_normal(0.0, 0.1), 0.0, (-3.0).exp())
    .pending()
    .all(run => -3.1 < run.values[1].ln() < -3.0)
}

test "a range that's a single point always gives it" {
  distribution =
    each(Distribution.normal(0.0, 1.0), :log_normal(0.0, 1.0), :log_uniform, :triangular(3.0))
  var study = study_of(distribution, 3.0, 3.0)
  expect run_all(edit study, two_matter).all(run => run.values[1] == 3.0)
}
