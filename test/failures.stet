// Counts reports and links in many studies whose runs fail.
import random
import sensitivity { EstimateError, Outcome, Report, Run, Setup }
import ./helpers { numbered, report_of, setup_of }

const studies = 1000

// The output is the sum of the last `strong` inputs. Any run fails with a chance of `rate`, and so
// does every run in which x0 is above `limit` or below `floor`.
type Model { inputs: Size, strong: Size = 1, rate: F64 = 0.0, limit: F64 = 1.0, floor: F64 = 0.0 }

fn Model.report(self, budget: Int, seed: Int, confidence: F64 = 0.95) -> Report {
  var rng = random.stream(seed, -1)  // No block uses this stream.
  setup = Setup { ..setup_of(numbered(@inputs), budget, seed), confidence }
  report_of(setup, run => @outcome(run, edit rng), batch: 1000)
}

fn Model.outcome(self, run: Run, edit rng: random.Rng) -> Outcome {
  has_crashed = rng.chance(@rate) or not (@floor <= run.values[0] <= @limit)
  if has_crashed { :failed("crashed") } else { :value(run.values.last_items(@strong).sum()) }
}

fn Model.fraction(self, budget: Int, confidence: F64, is_counted: fn(Report) -> Bool) -> F64 {
  var count = 0
  for seed in 0..studies {
    report = @report(budget, seed, confidence) catch EstimateError.too_few_blocks(_) { continue }
    if is_counted(report) { count += 1 }
  }

  F64(count) / F64(studies)
}

// The test is exact and its parts overlap, so chance links are somewhat rarer than they may be.
fn check_chance_links(inputs: Size, rate: F64, confidence: F64) -> Bool {
  linked = Model { inputs, rate }.fraction(
    3000,
    confidence,
    report => not report.linked_to_failures.is_empty(),
  )
  Console.print("{inputs} inputs, rate {rate}, confidence {confidence}: a link in {linked}")
  0.3 <= linked / (1.0 - confidence) <= 1.1
}

fn check_real_link(inputs: Size, limit: F64, least: F64) -> Bool {
  linked =
    Model { inputs, limit }.fraction(3000, 0.95, report => report.linked_to_failures.has("x0"))
  Console.print("{inputs} inputs, failing above {limit}: linked in {linked}")
  linked >= least
}

// README.md gives these figures, for links that are usually missed.
fn check_missed_link(model: Model, figure: F64) -> Bool {
  linked = model.fraction(3000, 0.95, report => report.linked_to_failures.has("x0"))
  Console.print(
    "{model.strong} matter, failing outside {model.floor} to {model.limit}: linked in {linked}"
  )
  linked.is_near(figure, 0.005)
}

fn check_reports(strong: Size, budget: Int, rate: F64) -> Bool {
  reported = Model { inputs: 30, strong, rate }.fraction(budget, 0.95, _ => true)
  Console.print("{strong} of 30 inputs, {budget} runs, rate {rate}: a report in {reported}")
  reported >= 0.96
}

// Any bias in the rule would link innocent inputs in a study this large.
fn check_a_million_runs() -> Bool {
  report = Model { inputs: 30, strong: 3, rate: 0.1, limit: 0.8 }.report(1_000_000, 1)
  report.linked_to_failures == ["x0"] and report.safe_to_fix.size == 26
}

fn main() -> u8 {
  passes = [
    check_chance_links(1, 0.1, 0.95),
    check_chance_links(5, 0.01, 0.95),
    check_chance_links(5, 0.1, 0.8),
    check_chance_links(30, 0.1, 0.95),
    check_chance_links(100, 0.1, 0.95),
    check_real_link(5, 0.99, least: 0.95),
    check_real_link(30, 0.99, least: 0.9),
    check_missed_link(Model { inputs: 30, strong: 10, limit: 0.99 }, 0.06),
    check_missed_link(Model { inputs: 30, limit: 0.99, floor: 0.01 }, 0.19),
    check_reports(3, 3000, 0.3),
    check_reports(30, 5000, 0.05),
    check_reports(30, 5000, 0.4),
    check_a_million_runs(),
  ]
  if passes.has(false) { 1 } else { 0 }
}
