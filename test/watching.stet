// Times large studies whose caller asks about them after each outcome.
import sensitivity { EstimateError, Input, Setup, Study, Unfinished }

// Each takes about a second, or minutes if asking looks at every run.
const limit = 10s

// Returns false if the study is too slow, or if `is_right` isn't true after each outcome. That's
// given the ids that have failed so far.
fn check(
  title: Str,
  failing: [Int],
  is_right: fn(Study, [Int]) -> Bool fails EstimateError,
) -> Bool {
  start = Clock.monotonic()
  inputs = List.filled_by(30, at => Input { name: "x{at}", low: 0.0, high: 1.0 })
  var study = Study.new(Setup { inputs, budget: 500_000, randomness: :seed(1) })
  var failed = List<Int>()
  while not study.is_done() and Clock.monotonic() - start < limit {
    for run in study.pending(limit: 1000) {
      has_crashed = failing.has(run.id)
      if has_crashed { failed.push(run.id) }
      study.record(
        run.id,
        if has_crashed { :failed("crashed") } else { :value(run.values[..3].sum()) },
      )
      if not is_right(study, failed) {
        Console.print("{title}: a wrong answer after run {run.id}")
        return false
      }
    }
  }

  Console.print(
    "{title}: {if study.is_done() { "done" } else { "unfinished" }} after {Clock.monotonic() - start}"
  )
  study.is_done() and failed == failing
}

fn lists_failures(study: Study, failed: [Int]) -> Bool {
  study.failures().map(failure => failure.run.id) == failed
}

// Makes every call that only reads a study, while it's under way.
fn answers_everything(study: Study, failed: [Int]) -> Bool {
  if study.is_done() { return true }
  has_report = (study.report().blocks_used > 0) catch Unfinished(_) { false }
  has_list = (study.untried_choices().is_empty()) catch Unfinished(_) { false }
  lists_failures(study, failed)
    and study.pending(limit: 1).size == 1
    and not has_report
    and not has_list
}

fn main() -> u8 {
  passes = [
    check("no failures", [], lists_failures),
    check("two failures", [10, 200_000], lists_failures),
    check("every question", [10, 99_000, 200_000], answers_everything),
  ]
  if passes.has(false) { 1 } else { 0 }
}
