// Counts how often intervals hold when the output jumps, and checks that ordinary studies pay
// little for that. README.md gives these figures.
import sensitivity { Report, Setup, Share }
import ./helpers { numbered, one_of, own_share, report_of, setup_of }
import ./scoring { Coverage, Truth }

// Returns the reports for the seeds 1 to 1,000.
fn reports_of(take setup: Setup, model: fn([F64]) -> F64) -> List<Report> {
  List.filled_by(1000, at => {
    setup.randomness = :seed(at + 1)
    report_of(setup, run => :value(model(run.values)))
  })
}

fn shares_of(input: Str, reports: [Report]) -> List<Share> {
  reports.map(report => own_share(report, input))
}

// Returns whether each of the three intervals holds its truth in at least `least` of the shares.
fn hold_enough(shares: [Share], own: F64, total: F64, least: F64) -> Bool {
  coverage = Coverage.of(shares, _ => Truth { own, total })
  held = [coverage.total.held, coverage.own.held, coverage.interactions.held]
  Console.print("  its total, own effect and interactions held in {held}")
  held.all(fraction => fraction >= least)
}

// In each of these, x1's total is just above the threshold.
fn check_pass_or_fail(c: F64, threshold: F64, confidence: F64, budget: Int, least: F64) -> Bool {
  reports = reports_of(Setup { ..setup_of(numbered(2), budget), threshold, confidence }, x => {
    if x[0] + c * x[1] > (1.0 + c) / 2.0 { 1.0 } else { 0.0 }
  })

  fixed = reports.count(report => report.safe_to_fix.has("x1"))
  Console.print("pass or fail, c = {c}, {budget} runs at {confidence}: safe to fix in {fixed}")
  hold_enough(shares_of("x1", reports), c * c / 3.0, 2.0 * c / 3.0, least) and fixed <= 50
}

fn check_both_at_once(odds_against: F64, budget: Int) -> Bool {
  inputs = ["a", "b"].map(name => one_of(name, [(0.0, odds_against), (1.0, 1.0)]))
  reports = reports_of(setup_of(inputs, budget), x => x[0] * x[1])
  shares = shares_of("a", reports)
  mattered = shares.count(share => share.verdict == :matters)
  Console.print("both at once, {odds_against} to 1, {budget} runs: a mattered in {mattered}")
  own = 1.0 / (odds_against + 2.0)
  hold_enough(shares, own, 1.0 - own, 0.92) and mattered >= 900
}

// x0 now and then changes the sign of the others' sum, which is smooth.
fn check_change_of_sign(others: Size, budget: Int, least: F64) -> Bool {
  chance = 0.015
  reports = reports_of(setup_of(numbered(others + 1), budget), x => {
    x[1..].sum(value => value - 0.5) * if x[0] < chance { -1.0 } else { 1.0 }
  })

  Console.print("a rare change of sign in a sum of {others}, {budget} runs:")
  hold_enough(shares_of("x0", reports), 0.0, 4.0 * chance * (1.0 - chance), least)
}

// Returns whether all but the first few of thirty inputs are nearly always safe to fix.
fn clears_the_rest(strong: Int, reports: [Report]) -> Bool {
  idle: List<Text> = List.filled_by(30 - strong, at => "x{strong + at}")
  cleared = reports.count(report => report.safe_to_fix.sorted() == idle.sorted())
  Console.print("{strong} of thirty matter: the rest were safe to fix in {cleared}")
  cleared >= 950
}

fn check_an_ordinary_sum() -> Bool {
  reports = reports_of(setup_of(numbered(30), 1000), x => x[..3].sum())
  width = shares_of("x0", reports).sum(share => share.total.high - share.total.low) / 1000.0
  Console.print("a sum of three: the first's total is {width.to_fixed(3)} wide")
  clears_the_rest(3, reports) and width <= 0.21
}

fn check_an_ordinary_pass_or_fail() -> Bool {
  reports = reports_of(setup_of(numbered(30), 3000), x => if x[0] + x[1] > 1.0 { 1.0 } else { 0.0 })
  clears_the_rest(2, reports)
}

fn main() -> u8 {
  passes = [
    check_pass_or_fail(0.08, threshold: 0.05, confidence: 0.95, budget: 400, least: 0.92),
    check_pass_or_fail(0.016, threshold: 0.01, confidence: 0.95, budget: 2000, least: 0.92),
    check_pass_or_fail(0.08, threshold: 0.05, confidence: 0.999, budget: 1000, least: 0.99),
    check_both_at_once(4.0, 1000),
    check_both_at_once(9.0, 8000),
    check_change_of_sign(1, 400, least: 0.92),
    check_change_of_sign(2, 5000, least: 0.92),
    // This jump is larger than any one input's usual ones, which is the limit that README.md gives.
    check_change_of_sign(2, 600, least: 0.8),
    check_an_ordinary_sum(),
    check_an_ordinary_pass_or_fail(),
  ]
  if passes.has(false) { 1 } else { 0 }
}
