// Finds which of a model's uncertain inputs matter, by Morris screening and Sobol variance shares.
//
// A Study plans runs, and its caller evaluates them and records their outcomes. The screening runs
// come first. When those are in, the study plans the runs that measure the shares.

pub module

import ./src/budget
import ./src/ledger
import ./src/morris { Selection }
import ./src/report
import ./src/sampling
import ./src/shares
import ./src/sobol
import ./src/space { Space }
import ./src/stage { Stage }

pub type Input = space.Input
pub type Group = space.Group
pub type Randomness = sampling.Randomness
pub type Run = stage.Run
pub type Method = stage.Method
pub type Outcome = ledger.Outcome

pub type Report = report.Report
pub type Failure = report.Failure
pub type Share = shares.Share
pub type Verdict = shares.Verdict
pub type Interval = sobol.Interval
pub type Effect = morris.Effect

pub type InputError = space.InputError
pub type RandomnessError = sampling.RandomnessError
pub type RunError = ledger.RunError
pub type EstimateError = sobol.EstimateError

pub data Setup {
  inputs: List<Input>,
  groups: List<Group> = [],
  // This is the most runs that the study may ask for, in both stages together.
  budget: Int,
  randomness: Randomness,
  // A total effect is negligible when it's surely below this fraction of the output's variance.
  threshold: F64 = 0.05,
  // This is how often each interval should hold the true share.
  confidence: F64 = 0.95,
}

pub type SetupError =
  | budget_too_small(needed: Int)
  | budget_too_large
  | bad_threshold
  | bad_confidence

SetupError is Shown {
  fn text(self) -> Text {
    match self {
      :budget_too_small(needed) => "these inputs need a budget of at least {needed} runs"
      :budget_too_large => "the budget is more runs than a list can count, which is 2^56"
      :bad_threshold => "the threshold must be above 0 and below 1"
      :bad_confidence => "the confidence must be above 0 and below 1"
    }
  }
}

// A report was asked for while runs were still pending.
pub data Unfinished {}

Unfinished is Shown {
  fn text(self) -> Text { "some runs still need an outcome" }
}

pub type Study {
  setup: Setup,
  space: Space,
  screening: Stage,
  // This is planned as soon as screening is done.
  measuring: Measuring? = none,
}
  claim @screening.ledger.layout.fits_in(@setup.budget)
  claim if @measuring is some(second) { second.stage.ledger.layout.fits_in(@setup.budget) }

type Measuring { selection: Selection, stage: Stage }

pub fn Study.new(take setup: Setup) -> Study fails SetupError | InputError | RandomnessError {
  claim if succeeds { identical(result.setup, old setup) }

  if not (0.0 < setup.threshold < 1.0) { fail SetupError.bad_threshold }
  if not (0.0 < setup.confidence < 1.0) { fail SetupError.bad_confidence }
  inputs = Space.new(setup.inputs, setup.groups)

  factors = inputs.factors.size
  needed = budget.smallest(factors)
  if setup.budget < needed { fail SetupError.budget_too_small(needed) }
  runs = Size.of(setup.budget) else fail SetupError.budget_too_large
  setup.randomness.check_supply(budget.most_blocks(runs, factors), inputs.axis_count)

  screening = stage.screening(inputs, budget.screening(runs, factors))
  Study { setup, space: inputs, screening }
}

// Returns the planned runs that still need an outcome, in order of id. To hand them out in batches,
// pass a `limit`, and one more than the last id that you handed out as `from`.
pub fn Study.pending(self, from: Int = 0, limit: Size = 1 << 56) -> List<Run> {
  // There are only as many of these ids as the budget has runs.
  claim every run in result { 0 <= run.id < @setup.budget }

  current = @current_stage()
  current.ledger.pending(from, limit).map(id => @run(current, id))
}

// Records how a run ended. Outcomes may come in any order, and the same one may come twice.
pub fn Study.record(edit self, id: Int, outcome: Outcome) fails RunError {
  claim identical(@setup, old @setup)

  if edit @measuring is some(measuring) and measuring.stage.ledger.layout.has(id) {
    return measuring.stage.ledger.record(id, outcome)
  }

  @screening.ledger.record(id, outcome)
  if @measuring is none and @screening.ledger.is_done() { @measuring = @plan_measuring() }
}

// Returns true once no more outcomes are needed.
pub fn Study.is_done(self) -> Bool { @current_stage().ledger.is_done() }

// Returns the runs that have failed so far, in order of id. It works even if there's no report.
pub fn Study.failures(self) -> List<Failure> {
  var failures = @failures_in(@screening)
  if @measuring is some(measuring) { failures.append(@failures_in(measuring.stage)) }
  failures
}

// Returns the ranked shares, once the study is done.
pub fn Study.report(self) -> Report fails Unfinished | EstimateError {
  spec threshold = @setup.threshold

  claim if succeeds {
    every share in result.shares {
      (share.verdict is :negligible) == (share.total.high < threshold)
    }
  }

  claim if succeeds and result.screened_out is some(rest) {
    (rest.verdict is :negligible) == (rest.total.high < threshold)
  }

  claim if succeeds {
    every name in result.safe_to_fix {
      result.shares.any(share => share.clears(name, threshold))
        or (result.screened_out is some(rest) and rest.clears(name, threshold))
    }
  }

  claim if succeeds {
    shares.stay_below_together(result.safe_to_fix, result.all_shares(), threshold)
  }

  measuring = @measuring else fail Unfinished {}
  if not @is_done() { fail Unfinished {} }

  selection = measuring.selection
  blocks = measuring.stage.ledger.complete_blocks()
  indices = sobol.divide(blocks.map(found => found.outputs), @setup.confidence)
  ranked = @kept_shares(selection, indices).sorted_by(share => -share.total.estimate)
  screened_out = @screened_share(selection, indices)
  var all = copy ranked
  if screened_out is some(share) { all.push(share) }

  Report {
    shares: ranked,
    screened_out,
    safe_to_fix: shares.safe_to_fix(all, @setup.threshold),
    screening: selection.effects,
    failures: @failures(),
    blocks_planned: measuring.stage.ledger.layout.blocks,
    blocks_used: blocks.size,
  }
}

fn Study.current_stage(self) -> read Stage {
  if @measuring is some(measuring) { measuring.stage } else { @screening }
}

fn Study.run(self, its_stage: Stage, id: Int) -> Run {
  values = @space.values_at(its_stage.positions(id, @setup.randomness))
  Run { id, method: its_stage.method, values }
}

fn Study.plan_measuring(self) -> Measuring {
  earlier = @screening.ledger.layout
  max_shares = budget.affordable_shares(@setup.budget, earlier.end())
  trials = @screening.trials(@setup.randomness)
  selection = morris.screen(@space.factors, trials, @setup.threshold, max_shares)
  layout = budget.measuring(@setup.budget, earlier.end(), selection.shares().size)
  Measuring { stage: stage.measuring(@space, selection, layout, earlier.blocks), selection }
}

fn Study.failures_in(self, its_stage: Stage) -> List<Failure> {
  layout = its_stage.ledger.layout
  its_stage.ledger.failures().map(((id, reason)) => {
    block_start = layout.start_of(layout.block_of(id))
    Failure { run: @run(its_stage, id), reason, block_start, block_size: layout.block_size }
  })
}

fn Study.kept_shares(self, selection: Selection, indices: [sobol.Indices]) -> List<Share> {
  List.filled_by(selection.kept.size, at => {
    factor = @space.factors[selection.kept[at]]
    shares.judge(factor.name, factor.inputs, indices[at], @setup.threshold)
  })
}

fn Study.screened_share(self, selection: Selection, indices: [sobol.Indices]) -> Share? {
  if selection.screened_out.is_empty() { return none }
  inputs = selection.screened_out.flat_map(at => @space.factors[at].inputs)
  shares.judge("(screened out)", inputs, indices[selection.kept.size], @setup.threshold)
}
