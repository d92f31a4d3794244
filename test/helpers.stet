// Sets up, runs and reads whole studies, both for the scripts here and for the tests in tests/.
import sensitivity { Choice, Group, Input, Outcome, Report, Run, Setup, Share, Study }

// A batch of this size has every run that's pending.
const whole_stage = 1 << 56

pub fn even(name: Str) -> Input { Input { name, low: 0.0, high: 1.0 } }

// Returns even inputs that are named x0, x1 and so on.
pub fn numbered(count: Size) -> List<Input> { List.filled_by(count, at => even("x{at}")) }

// Returns an even input for each letter.
pub fn lettered(letters: Str) -> List<Input> { letters.char_list().map(letter => even("{letter}")) }

// Each pair is a value and its weight.
pub fn one_of(name: Str, pairs: [(F64, F64)]) -> Input {
  Input { name, distribution: :choices(pairs.map(((value, weight)) => Choice { value, weight })) }
}

pub fn setup_of(
  inputs: [Input],
  budget: Int,
  seed: Int = 1,
  groups: [Group] = [],
  always_measure: [Text] = [],
) -> Setup {
  Setup { inputs, groups, budget, randomness: :seed(seed), always_measure }
}

// Returns the message that a setup is refused with.
pub fn refusal_of(take setup: Setup) -> Text? {
  _ = Study.new(setup) catch e { return "{e}" }
  none
}

// Evaluates every run that's handed out, a batch at a time, until the study is done. It stops early
// if `goes_on` is false once a run has been recorded.
pub fn run_while<E>(
  edit study: Study,
  model: fn(Run) -> Outcome,
  batch: Size,
  goes_on: fn(Study, Run) -> Bool fails E,
) {
  while not study.is_done() {
    for run in study.pending(limit: batch) {
      study.record(run.id, model(run))
      if not goes_on(study, run) { return }
    }
  }
}

// Finishes a study, and returns the runs that it asked for.
pub fn run_all(
  edit study: Study,
  model: fn(Run) -> Outcome,
  batch: Size = whole_stage,
) -> List<Run> {
  var asked = List<Run>()
  run_while(edit study, model, batch, (_, run) => {
    asked.push(run)
    true
  })

  asked
}

// This keeps no runs, so it suits a study of any size.
pub fn report_of(setup: Setup, model: fn(Run) -> Outcome, batch: Size = whole_stage) -> Report {
  var study = Study.new(setup)
  run_while(edit study, model, batch, (_, _) => true)
  study.report()
}

// x0 has a fifth of the variance, x1 has the rest, and any other inputs have none.
pub fn two_matter(run: Run) -> Outcome { :value(run.values[0] + 2.0 * run.values[1]) }

// The output is the sum of the first two inputs.
pub fn sum_of_two_unless(has_crashed: Bool, run: Run) -> Outcome {
  if has_crashed { :failed("crashed") } else { :value(run.values[0] + run.values[1]) }
}

// Returns the ranked shares, and then that of any inputs which were screened out.
pub fn every_share(report: Report) -> List<Share> {
  var shares = copy report.shares
  if report.screened_out is some(rest) { shares.push(rest) }
  shares
}

// Returns the share of an input that mustn't have been screened out.
pub fn own_share(report: Report, input: Str) -> Share {
  report.shares.first_where(share => share.name == input) else panic("{input} has no share")
}

// Returns the share that an input is in, whether or not it was screened out.
pub fn share_with(report: Report, input: Text) -> Share {
  every_share(report).first_where(share => share.inputs.has(input))
    else panic("{input} is in no share")
}
