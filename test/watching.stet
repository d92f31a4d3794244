// Times large studies whose caller asks about them after each outcome.
import sensitivity { EstimateError, Outcome, Run, Study, Unfinished }
import ./helpers { numbered, run_while, setup_of }

// Each takes about a second, or minutes if asking looks at every run.
const limit = 10s

// Returns false if the study is too slow, or if `is_right` isn't true after each outcome. That's
// given the ids that have failed so far.
fn check(
  title: Str,
  failing: [Int],
  is_right: fn(Study, [Int]) -> Bool fails EstimateError,
) -> Bool {
  start = Clock.monotonic()
  var study = Study.new(setup_of(numbered(30), 500_000))
  var failed = List<Int>(), was_right = true
  run_while(edit study, run => outcome_of(run, failing), 1000, (so_far, run) => {
    if failing.has(run.id) { failed.push(run.id) }
    was_right = is_right(so_far, failed)
    if not was_right { Console.print("{title}: a wrong answer after run {run.id}") }
    was_right and Clock.monotonic() - start < limit
  })

  Console.print(
    "{title}: {if study.is_done() { "done" } else { "unfinished" }} after {Clock.monotonic() - start}"
  )
  was_right and study.is_done() and failed == failing
}

fn outcome_of(run: Run, failing: [Int]) -> Outcome {
  if failing.has(run.id) { :failed("crashed") } else { :value(run.values[..3].sum()) }
}

fn lists_failures(study: Study, failed: [Int]) -> Bool {
  study.failures().map(failure => failure.run.id) == failed
}

// Makes every call that only reads a study, while it's under way.
fn answers_everything(study: Study, failed: [Int]) -> Bool {
  if study.is_done() { return true }
  has_report = (study.report().blocks_used > 0) catch Unfinished(_) { false }
  has_list = (study.untried_choices().is_empty()) catch Unfinished(_) { false }
  lists_failures(study, failed)
    and study.pending(limit: 1).size == 1
    and not has_report
    and not has_list
}

fn main() -> u8 {
  passes = [
    check("no failures", [], lists_failures),
    check("two failures", [10, 200_000], lists_failures),
    check("every question", [10, 99_000, 200_000], answers_everything),
  ]
  if passes.has(false) { 1 } else { 0 }
}
