// Counts how often the totals' 95% intervals hold the truth when an input has a long tail. The
// output is a log-normal plus a normal of the same variance, so each has half. README.md gives
// these figures.
import sensitivity { Input, Report }
import ./helpers { own_share, report_of, setup_of }
import ./scoring { Coverage, Truth }

const studies = 1000
const ln_deviation = 1.5

// Returns the mean of a power of the log-normal, when it's cut off at `high`.
fn moment(power: F64, high: F64) -> F64 {
  (end, shift) = (high.ln() / ln_deviation, power * ln_deviation)
  (shift * shift / 2.0).exp() * chance_below(end - shift) / chance_below(end)
}

fn chance_below(score: F64) -> F64 { (-score / (2.0).sqrt()).erfc() / 2.0 }

fn reports_up_to(high: F64, budget: Int) -> List<Report> {
  variance = moment(2.0, high) - moment(1.0, high).powi(2)
  inputs: List<Input> = [
    Input { name: "long", low: 0.0, high, distribution: :log_normal(0.0, ln_deviation) },
    Input { name: "bell", distribution: :normal(0.0, variance.sqrt()) },
  ]
  List.filled_by(studies, seed => {
    report_of(setup_of(inputs, budget, seed), run => :value(run.values.sum()))
  })
}

// Returns false if either total holds the truth in less than `least` of the studies, or if they're
// wider than `widest` on average.
fn check(high: F64, budget: Int, least: F64, widest: F64) -> Bool {
  reports = reports_up_to(high, budget)
  totals = ["long", "bell"].map(input => {
    shares = reports.map(report => own_share(report, input))
    Coverage.of(shares, _ => Truth { own: 0.5, total: 0.5 }).total
  })

  held = totals.map(total => total.held)
  width = totals.sum(total => total.width) / F64(totals.size)
  Console.print("up to {high}, {budget} runs: held in {held}, width {width.to_fixed(3)}")
  held.all(fraction => fraction >= least) and width <= widest
}

fn main() -> u8 {
  passes = [
    // Most samples miss the far end of the tail, which is the limit that README.md gives.
    check(F64.infinity(), 1000, least: 0.75, widest: 0.68),
    check(F64.infinity(), 5000, least: 0.81, widest: 0.55),
    check(F64.infinity(), 25_000, least: 0.83, widest: 0.38),
    check(100.0, 1000, least: 0.91, widest: 0.62),
    check(100.0, 5000, least: 0.93, widest: 0.28),
  ]
  if passes.has(false) { 1 } else { 0 }
}
