// Runs whole studies of thirty inputs at full size. Most are of Sobol's G function, whose shares
// are known.
import sensitivity { Choice, Input, Report, Setup }
import ./helpers { numbered, own_share, report_of, setup_of }

// The larger an input's damping, the less it matters.
const damping: List<F64> = [0.0, 1.0, 3.0, 4.5, 9.0] + List.filled(25, 99.0)

fn g_function(values: [F64]) -> F64 {
  var product = 1.0
  for at, value in values {
    product *= ((4.0 * value - 2.0).abs() + damping[at]) / (1.0 + damping[at])
  }

  product
}

// Returns an input's own and total effects.
fn exact(input: Int) -> (F64, F64) {
  variances = damping.map(amount => 1.0 / (3.0 * (1.0 + amount).powi(2)))
  var mean_square = 1.0
  for variance in variances { mean_square *= 1.0 + variance }
  own = variances[input] / (mean_square - 1.0)
  (own, own * mean_square / (1.0 + variances[input]))
}

fn g_report(budget: Int, seed: Int, threshold: F64, always_measure: [Text] = []) -> Report {
  setup = setup_of(numbered(damping.size), budget, seed, always_measure: always_measure)
  report_of(Setup { ..setup, threshold }, run => :value(g_function(run.values)), batch: 1000)
}

fn check_a_million_runs() {
  report = g_report(1_000_000, 1, 0.05)
  for at in 0..4 {
    share = report.shares[at]
    (own, total) = exact(at)
    is_close = share.own.estimate.is_near(own, 0.01) and share.total.estimate.is_near(total, 0.01)
    if share.name != "x{at}" or not is_close { panic("a share is far from its exact value") }
  }

  if report.safe_to_fix.size != 27 { panic("the 27 weakest inputs should be safe to fix") }
}

fn check_a_million_runs_with_a_list() {
  weak: List<Text> = List.filled_by(20, at => "x{at + 10}")
  report = g_report(1_000_000, 1, 0.05, weak)
  total = exact(10).1
  for name in weak {
    share = own_share(report, name)
    if not (share.total.estimate / total).is_near(1.0, 0.2) {
      panic("a share is far from its exact value")
    }
  }
}

// With the threshold exactly at x2's total effect, one study in forty should call it negligible.
fn check_false_verdicts() {
  var cleared = 0
  for seed in 0..400 {
    report = g_report(3000, seed, exact(2).1)
    negligible = report.shares.any(share => share.name == "x2" and share.verdict == :negligible)
    if negligible or report.safe_to_fix.has("x2") { cleared += 1 }
  }

  // That's 10 of them, with a standard deviation of 3.
  if cleared > 19 {
    panic("an input at the threshold was called negligible too often")
  }
}

// The output is the sum of the first five inputs. The last has too many choices for all to come up.
fn check_a_million_uneven_runs() {
  coin = [0.0, 2.0].map(value => Choice { value, weight: 1.0 })
  kinds: List<Input> = [
    Input { name: "", distribution: :normal(0.0, 1.0) },
    Input { name: "", low: 0.0, high: 6.0, distribution: :triangular(3.0) },
    Input { name: "", distribution: :choices(coin) },
    Input { name: "", low: 1.0, high: 10.0, distribution: :log_uniform },
    Input { name: "", low: 0.0, distribution: :log_normal(0.0, 0.5) },
  ]
  var inputs = List.filled_by(29, at => Input { ..kinds[at % kinds.size], name: "x{at}" })
  many = List.filled_by(100_000, at => Choice { value: F64(at), weight: 1.0 })
  inputs.push(Input { name: "many", distribution: :choices(many) })
  setup = Setup { ..setup_of(inputs, 1_000_000), threshold: 0.01 }
  report = report_of(setup, run => :value(run.values[..5].sum()), batch: 1000)
  for at, truth in [0.0992, 0.1487, 0.0992, 0.6168, 0.0362] {
    if not report.shares.any(
      share => share.name == "x{at}" and share.total.estimate.is_near(truth, 0.005)
    ) {
      panic("a share is far from its exact value")
    }
  }

  if report.hold_at.size != 24 or report.untried_choices.map(untried => untried.input) != ["many"] {
    panic("every idle input but the last should be safe to fix")
  }
}

fn main() {
  check_a_million_runs()
  check_a_million_runs_with_a_list()
  check_false_verdicts()
  check_a_million_uneven_runs()
}
