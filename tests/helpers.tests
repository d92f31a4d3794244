import sensitivity { Choice, Input, Outcome, Report, Run, Setup, Study }

// Its inputs are named x0, x1 and so on, and each goes from 0 to 1.
pub fn unit_setup(inputs: Size, budget: Int, seed: Int = 1) -> Setup {
  Setup {
    inputs: List.filled_by(inputs, at => Input { name: "x{at}", low: 0.0, high: 1.0 }),
    budget,
    randomness: :seed(seed),
  }
}

pub fn even(name: Str) -> Input { Input { name, low: 0.0, high: 1.0 } }

// Each pair is a value and its weight.
pub fn one_of(name: Str, pairs: [(F64, F64)]) -> Input {
  Input { name, distribution: :choices(pairs.map(((value, weight)) => Choice { value, weight })) }
}

pub fn setup_of(inputs: [Input], budget: Int, seed: Int = 1) -> Setup {
  Setup { inputs, budget, randomness: :seed(seed) }
}

// Evaluates every run that's handed out, and returns them all.
pub fn run_all(edit study: Study, model: fn(Run) -> Outcome) -> List<Run> {
  var asked = List<Run>()
  while not study.is_done() {
    for run in study.pending() {
      study.record(run.id, model(run))
      asked.push(run)
    }
  }

  asked
}

pub fn report_of(setup: Setup, model: fn(Run) -> Outcome) -> Report {
  var study = Study.new(setup)
  _ = run_all(edit study, model)
  study.report()
}

// x0 has a fifth of the variance, x1 has the rest, and any other inputs have none.
pub fn two_matter(run: Run) -> Outcome { :value(run.values[0] + 2.0 * run.values[1]) }
