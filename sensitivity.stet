// Finds which of a model's uncertain inputs matter, by Morris screening and Sobol variance shares.
//
// A Study plans runs, and its caller evaluates them and records their outcomes. The screening runs
// come first. When those are in, the study plans the runs that measure the shares.

pub module

part proofs/study

import ./src/budget
import ./src/choices
import ./src/distribution
import ./src/intervals { Indices }
import ./src/ledger { Complete, Ledger }
import ./src/links
import ./src/morris { Findings, Selection }
import ./src/plans { MeasuringPlan, ScreeningPlan }
import ./src/report
import ./src/sampling
import ./src/shares
import ./src/sobol
import ./src/space { Space }
import ./src/tried

pub type Input = space.Input
pub type Distribution = distribution.Distribution
pub type Choice = choices.Choice
pub type Group = space.Group
pub type Randomness = sampling.Randomness
pub type Run = plans.Run
pub type Method = plans.Method
pub type Outcome = ledger.Outcome

pub type Report = report.Report
pub type Failure = report.Failure
pub type Held = space.Held
pub type Untried = tried.Untried
pub type Share = shares.Share
pub type Verdict = shares.Verdict
pub type Interval = intervals.Interval
pub type Effect = morris.Effect

pub type InputError = space.InputError
pub type Flaw = distribution.Flaw
pub type RandomnessError = sampling.RandomnessError
pub type RunError = ledger.RunError
pub type EstimateError = sobol.EstimateError

pub data Setup {
  inputs: List<Input>,
  groups: List<Group> = [],
  // This is the most runs that the study may ask for, in both stages together.
  budget: Int,
  randomness: Randomness,
  // A total effect is negligible when it's surely below this fraction of the output's variance.
  threshold: F64 = 0.05,
  // This is how often each interval should hold the true share.
  confidence: F64 = 0.95,
  // These inputs and groups are never screened out. A member's name stands for its whole group.
  always_measure: List<Text> = [],
}

pub type SetupError =
  | budget_too_small(needed: Int)
  | budget_too_large
  | bad_threshold
  | bad_confidence

SetupError is Shown {
  fn text(self) -> Text {
    match self {
      :budget_too_small(needed) => "these inputs need a budget of at least {needed} runs"
      :budget_too_large => "the budget is more runs than a list can count, which is 2^56"
      :bad_threshold => "the threshold must be above 0 and below 1"
      :bad_confidence => "the confidence must be above 0 and below 1"
    }
  }
}

// A report or a list of untried choices was asked for while runs were still pending.
pub data Unfinished {}

Unfinished is Shown {
  fn text(self) -> Text { "some runs still need an outcome" }
}

pub type Study {
  setup: Setup,
  space: Space,
  screening: Screening,
  // This is planned as soon as screening is done.
  measuring: Measuring? = none,
}
  claim identical(@space.inputs, @setup.inputs)
  claim @space.always_measures(@setup.always_measure, @setup.groups)
  claim (@measuring is not none) == @screening.ledger.is_done()
  // The ids start at 0, measuring's follow screening's, and they all fit in the budget.
  claim @screening.plan.layout.first_run == 0 and @screening.plan.layout.fits_in(@setup.budget)
  claim if @measuring is some(measuring) {
    measuring.plan.layout.first_run == @screening.plan.layout.end()
      and measuring.plan.layout.fits_in(@setup.budget)
  }
  claim @screening.ledger.layout == @screening.plan.layout
  claim if @measuring is some(measuring) { measuring.ledger.layout == measuring.plan.layout }
  claim if @measuring is some(measuring) {
    measuring.findings.selection.keeps_always_measured(@space.factors)
  }
  // Measuring's plan depends on no outcomes but those of screening's complete blocks.
  claim if @measuring is some(measuring) {
    @screening.ledger.are_complete_blocks(measuring.screening_blocks)
  }
  claim if @measuring is some(measuring) {
    measuring.screening_blocks.size <= 1 << 48
      and identical(
        (measuring.findings, measuring.plan),
        plan_measuring(@setup, @space, @screening.plan, measuring.screening_blocks),
      )
  }

// Each stage has a plan of its runs, and a ledger of what has come back for them.
type Screening { plan: ScreeningPlan, ledger: Ledger }

type Measuring {
  plan: MeasuringPlan,
  ledger: Ledger,
  findings: Findings,
  screening_blocks: ProofOnly<List<Complete>>,
}

pub fn Study.new(take setup: Setup) -> Study fails SetupError | InputError | RandomnessError {
  claim if succeeds { identical(result.setup, old setup) }

  // No study has both a normal or a log-normal, and a number that stands for the end of its tail.
  claim if succeeds and (old setup).randomness is :numbers(numbers) {
    every input in (old setup).inputs {
      if input.distribution is :normal(_, _) | :log_normal(_, _) {
        every number in numbers { 0.0 < number < 1.0 }
      }
    }
  }

  if not (0.0 < setup.threshold < 1.0) { fail SetupError.bad_threshold }
  if not (0.0 < setup.confidence < 1.0) { fail SetupError.bad_confidence }
  space = Space.new(setup.inputs, setup.groups, setup.always_measure)

  factors = space.factor_counts()
  needed = budget.smallest(factors)
  if setup.budget < needed { fail SetupError.budget_too_small(needed) }
  runs = Size.of(setup.budget) else fail SetupError.budget_too_large
  setup.randomness.check_supply(budget.most_blocks(runs, factors), space.axis_count)

  // Rounded numbers are often 0 or 1, which are so far out in a tail that they'd decide the
  // ranking.
  if setup.inputs.first_where(input => input.distribution.has_tails()) is some(tailed) {
    setup.randomness.check_no_ends(tailed.name)
  }

  layout = budget.screening(runs, factors)
  screening = Screening { plan: ScreeningPlan.new(space, layout), ledger: Ledger.new(layout) }
  Study { setup, space, screening }
}

// Returns the planned runs that still need an outcome, in order of id. To hand them out in batches,
// pass a `limit`, and one more than the last id that you handed out as `from`.
pub fn Study.pending(self, from: Int = 0, limit: Size = 1 << 56) -> List<Run> {
  // There are only as many of these ids as the budget has runs.
  claim every run in result { 0 <= run.id < @planned() <= @setup.budget }
  claim every at in 1..result.size { result[at - 1].id < result[at].id }

  // Each is the run that its id stands for, and has no outcome yet.
  claim every run in result { identical(run, @run(run.id)) and @outcome(run.id) is none }

  // The model is only given finite values inside each range, and for choices, listed ones.
  claim every run in result {
    run.values.size == @setup.inputs.size
      and every at, input in @setup.inputs { input.allows(run.values[at]) }
  }

  // A batch keeps to `from` and `limit`, and passes over no run that's needed.
  claim result.size <= limit and every run in result { run.id >= from }
  claim every id in max(from, 0)..@planned() {
    if @outcome(id) is none and not @is_lost(id) {
      (any run in result { run.id == id })
        or (result.size == limit and every run in result { run.id < id })
    }
  }

  // There's something to evaluate until the study is done.
  claim if from <= 0 and limit > 0 { result.is_empty() == @is_done() }

  @current_ledger().pending(from, limit).map(id => @run(id))
}

// Records how a run ended. Outcomes may come in any order, and the same one may come twice.
pub fn Study.record(edit self, id: Int, outcome: Outcome) fails RunError {
  claim @has_start_of(old self)

  // Only an unplanned run or a different outcome is refused, and then nothing changes.
  spec kept = outcome.as_kept()
  claim fails
    == (not (0 <= id < (old self).planned())
      or ((old self).outcome(id) is some(earlier) and earlier != kept))
  claim if fails { identical(self, old self) }

  // It keeps this outcome, and leaves all the others alone.
  claim if succeeds { identical(@outcome(id), some(kept)) }
  claim every other: Int {
    other == id or identical(@outcome(other), (old self).outcome(other))
  }

  // A repeat changes no outcome.
  claim if (old self).outcome(id) is some(earlier) { identical(@outcome(id), some(earlier)) }

  // An id that has been planned goes on standing for the same run.
  claim @planned() >= (old self).planned()
  claim every earlier in 0..(old self).planned() {
    if (old self).run(earlier) returns run { identical(@run(earlier), run) }
  }

  if edit @measuring is some(measuring) and measuring.ledger.layout.has(id) {
    return measuring.ledger.record(id, outcome)
  }

  spec was = @screening.ledger
  @screening.ledger.record(id, outcome)
  proof if @measuring is some(measuring) {
    stragglers_complete_nothing(was, @screening.ledger, measuring.screening_blocks)
  }

  if @measuring is none and @screening.ledger.is_done() {
    blocks = @screening.ledger.complete_blocks()
    (findings, plan) = plan_measuring(@setup, @space, @screening.plan, blocks)
    @measuring = Measuring {
      ledger: Ledger.new(plan.layout),
      plan,
      findings,
      screening_blocks: proof_only(blocks),
    }
  }
}

// Returns true once no more outcomes are needed.
pub fn Study.is_done(self) -> Bool { @current_ledger().is_done() }

// Returns the runs that have failed so far, in order of id. It works even if there's no report.
pub fn Study.failures(self) -> List<Failure> {
  claim @are_its_failures(result)
  claim if result.is_empty() {
    not @screening.ledger.has_failure() and not @current_ledger().has_failure()
  }

  var failures = @failures_in(@screening.ledger)
  if @measuring is some(measuring) { failures.append(@failures_in(measuring.ledger)) }
  failures
}

// Returns the choices that no run of a surviving measuring block had, once the study is done. It
// works even if there's no report.
pub fn Study.untried_choices(self) -> List<Untried> fails Unfinished {
  claim succeeds == @is_done()
  claim if succeeds {
    every at, input in @setup.inputs {
      if input.distribution is :choices(choices) {
        every choice in choices {
          @has_tried(at, choice.value) or tried.lists(result, input.name, choice.value)
        }
      }
    }
  }

  measuring = @measuring else fail Unfinished {}
  if not @is_done() { fail Unfinished {} }

  measuring.plan.tried(measuring.ledger.losses(), @space, @setup.randomness).missing(@setup.inputs)
}

// Returns the ranked shares, once the study is done.
pub fn Study.report(self) -> Report fails Unfinished | EstimateError {
  spec threshold = @setup.threshold

  claim succeeds == @has_report()

  // The largest total comes first.
  claim if succeeds {
    every at in 1..result.shares.size {
      result.shares[at - 1].total.estimate >= result.shares[at].total.estimate
    }
  }

  // Each name to always measure has its own share, or its group has.
  claim if succeeds { @has_always_measured_in(result.shares) }

  // Only a total's upper end makes it negligible, or its inputs safe to fix.
  claim if succeeds {
    every share in result.shares {
      (share.verdict is :negligible) == (share.total.high < threshold)
    }
  }

  claim if succeeds and result.screened_out is some(rest) {
    (rest.verdict is :negligible) == (rest.total.high < threshold)
  }

  claim if succeeds {
    every name in result.safe_to_fix {
      result.shares.any(share => share.clears(name, threshold))
        or (result.screened_out is some(rest) and rest.clears(name, threshold))
    }
  }

  claim if succeeds {
    barred = barred_by(result.linked_to_failures, result.untried_choices, @setup.groups)
    fixable = result.all_shares().map(share => shares.without(share, barred))
    shares.stay_below_together(result.safe_to_fix, fixable, threshold)
  }

  // An input that's linked to failures is never safe to fix, and neither is the rest of its group.
  claim if succeeds {
    every name in result.linked_to_failures { @keeps_out(name, result.safe_to_fix) }
  }

  // The same goes for an input with an untried choice, and the report lists every such choice.
  claim if succeeds {
    every at, input in @setup.inputs {
      if input.distribution is :choices(choices) {
        every choice in choices {
          @has_tried(at, choice.value)
            or (@keeps_out(input.name, result.safe_to_fix)
              and tried.lists(result.untried_choices, input.name, choice.value))
        }
      }
    }
  }

  claim if succeeds and @untried_choices() returns untried {
    identical(result.untried_choices, untried)
  }

  // Each input that's safe to fix has a value to hold it at, which its model may be given.
  claim if succeeds { result.hold_at.map(held => held.input) == result.safe_to_fix }
  claim if succeeds {
    every held in result.hold_at { held.is_allowed_by(@setup.inputs) }
  }

  // Nothing is linked to failures unless there were some.
  claim if succeeds and result.failures.is_empty() { result.linked_to_failures.is_empty() }

  // Every failed run is reported, and no other.
  claim if succeeds { @are_its_failures(result.failures) }

  // The shares come from each block in which no run failed, once, and from no other.
  claim before sobol.divide(blocks, screening_outputs, confidence) {
    @measuring is some(measuring)
      and measuring.ledger.are_surviving_outputs(blocks)
      and @screening.ledger.are_surviving_outputs(screening_outputs)
      and identical(confidence, @setup.confidence)
  }

  claim if succeeds {
    last sobol.divide returned indices and every share in result.all_shares() {
      any found in indices {
        identical(
          (share.own, share.interactions, share.total),
          (found.own, found.interactions, found.total),
        )
      }
    }
  }

  claim if succeeds {
    @measuring is some(measuring) and result.blocks_used == measuring.ledger.surviving_blocks().size
  }

  measuring = @measuring else fail Unfinished {}
  if not @is_done() { fail Unfinished {} }

  selection = measuring.findings.selection
  blocks = ledger.into_outputs(measuring.ledger.complete_blocks())
  screening_outputs = ledger.into_outputs(@screening.ledger.complete_blocks())
  indices = sobol.divide(blocks, screening_outputs, @setup.confidence)
  ranked = @kept_shares(selection, indices).sorted_by(share => -share.total.estimate)
  prove @has_always_measured_in(ranked)
  screened_out = @screened_out_share(selection, indices)
  var all = copy ranked
  if screened_out is some(share) { all.push(share) }
  linked = @linked_to_failures(measuring)
  untried = @untried_choices()
  barred = barred_by(linked, untried, @setup.groups)
  safe_to_fix = shares.safe_to_fix(all, barred, @setup.threshold)

  Report {
    shares: ranked,
    screened_out,
    safe_to_fix,
    hold_at: @space.medians(safe_to_fix),
    linked_to_failures: linked,
    untried_choices: untried,
    screening: measuring.findings.effects,
    failures: @failures(),
    blocks_planned: measuring.ledger.layout.blocks,
    blocks_used: blocks.size,
  }
}

fn Study.current_ledger(self) -> read Ledger {
  if @measuring is some(measuring) { measuring.ledger } else { @screening.ledger }
}

fn Study.run(self, id: Int) -> Run {
  if @measuring is some(measuring) and not @screening.plan.layout.has(id) {
    measuring.plan.run(id, @space, @setup.randomness)
  } else {
    @screening.plan.run(id, @space, @setup.randomness)
  }
}

// Plans measuring from screening's complete blocks.
fn plan_measuring(
  setup: Setup,
  space: Space,
  screening: ScreeningPlan,
  blocks: [Complete],
) -> (Findings, MeasuringPlan) {
  claim result.1.layout.first_run == screening.layout.end()
    and result.1.layout.fits_in(setup.budget)
  claim result.0.selection.keeps_always_measured(space.factors)

  // Screening is given every one of these blocks.
  claim before morris.screen(_, trials, _, _) {
    identical(trials.map(trial => trial.outputs), blocks.map(found => found.outputs))
  }

  spent = screening.layout.end()
  factors = space.factor_counts()
  max_shares = budget.bearable_shares(setup.budget, factors, screening.layout, blocks.size)
  trials = screening.trials(blocks, setup.randomness)
  findings = morris.screen(space.factors, trials, setup.threshold, max_shares)
  layout = budget.measuring(setup.budget, spent, findings.selection.shares().size)
  plan = MeasuringPlan.new(space, findings.selection, layout, screening.layout.blocks)
  (findings, plan)
}

fn Study.failures_in(self, ledger: Ledger) -> List<Failure> {
  layout = ledger.layout
  ledger.failures().map(((id, reason)) => {
    block_start = layout.start_of(layout.block_of(id))
    Failure { run: @run(id), reason, block_start, block_size: layout.block_size }
  })
}

fn Study.linked_to_failures(self, measuring: Measuring) -> List<Text> {
  claim result.is_empty() or @screening.ledger.has_failure() or measuring.ledger.has_failure()

  links.find(
    @space,
    @screening.plan.tally(@screening.ledger.losses(), @setup.randomness),
    measuring.plan.tally(measuring.ledger.losses(), @setup.randomness),
    @setup.confidence,
  )
}

// Returns the inputs that can't be called safe to fix, whatever their shares.
fn barred_by(linked: [Text], untried: [Untried], groups: [Group]) -> Set<Text> {
  space.with_their_groups(linked + untried.map(entry => entry.input), groups)
}

fn Study.kept_shares(self, selection: Selection, indices: [Indices]) -> List<Share> {
  proved require selection.keeps_always_measured(@space.factors)

  claim @has_always_measured_in(result)
  claim every share in result {
    (share.verdict is :negligible) == (share.total.high < @setup.threshold)
  }

  List.filled_by(selection.kept.size, at => {
    factor = @space.factors[selection.kept[at]]
    shares.judge(factor.name, factor.inputs, indices[at], @setup.threshold)
  })
}

fn Study.screened_out_share(self, selection: Selection, indices: [Indices]) -> Share? {
  if selection.screened_out.is_empty() { return none }
  inputs = selection.screened_out.flat_map(at => @space.factors[at].inputs)
  shares.judge("(screened out)", inputs, indices[selection.kept.size], @setup.threshold)
}

// Returns how many runs have been planned so far. Their ids count from 0.
spec fn Study.planned(self) -> Int { @current_ledger().layout.end() }

spec fn Study.ledger_of(self, id: Int) -> read Ledger {
  if @screening.ledger.layout.has(id) { @screening.ledger } else { @current_ledger() }
}

internal spec fn Study.outcome(self, id: Int) -> Outcome? { @ledger_of(id).outcomes.get(id) }

// Whether it's done, and at least 30 measuring blocks survive, whose base runs aren't all alike.
internal spec fn Study.has_report(self) -> Bool {
  measuring = @measuring else return false
  bases = measuring.ledger.surviving_bases()
  @is_done() and bases.size >= 30 and any base in bases { base != bases[0] }
}

// Whether these are all the runs that failed, once each and in order, with their reasons and
// blocks.
spec fn Study.are_its_failures(self, failures: [Failure]) -> Bool {
  (every failure in failures { @has_failed(failure) })
    and (every at in 1..failures.size { failures[at - 1].run.id < failures[at].run.id })
    and every id: Int {
      if @outcome(id) is some(:failed(_)) {
        any failure in failures { failure.run.id == id }
      }
    }
}

spec fn Study.has_failed(self, failure: Failure) -> Bool {
  id = failure.run.id
  layout = @ledger_of(id).layout
  (@outcome(id) is some(:failed(reason)) and reason == failure.reason)
    and (@run(id) returns _ and identical(failure.run, @run(id)))
    and failure.block_size == layout.block_size
    and failure.block_start == id - (id - layout.first_run) % layout.block_size
}

// Whether each name to always measure has one of these shares, or its group has.
spec fn Study.has_always_measured_in(self, measured: [Share]) -> Bool {
  opaque
  every name in @setup.always_measure {
    any share in measured { space.stands_for(name, share.name, @setup.groups) }
  }
}

// Whether neither an input nor any member of its group is among these.
spec fn Study.keeps_out(self, input: Text, fixed: [Text]) -> Bool {
  not fixed.has(input) and every group in @setup.groups {
    if group.members.has(input) {
      every member in group.members { not fixed.has(member) }
    }
  }
}

// Whether some run of a surviving block that measures shares gives an input this value.
spec fn Study.has_tried(self, input: Int, value: F64) -> Bool {
  any id in @screening.plan.layout.end()..@planned() {
    not @is_lost(id) and @run(id) returns _ and identical(@run(id).values.get(input), some(value))
  }
}

// Whether two studies began alike, as copies of one study did.
internal spec fn Study.has_start_of(self, other: Study) -> Bool {
  identical((@setup, @space, @screening.plan), (other.setup, other.space, other.screening.plan))
}

// Whether the same runs failed in two studies, and every run gave the same outcome in both, unless
// another run of its block failed.
internal spec fn Study.agrees_with(self, other: Study) -> Bool {
  every id: Int {
    identical(@outcome(id), other.outcome(id))
      or (@is_lost(id)
        and @outcome(id) is not some(:failed(_))
        and other.outcome(id) is not some(:failed(_)))
  }
}

spec fn Study.is_lost(self, id: Int) -> Bool {
  ledger = @ledger_of(id)
  ledger.layout.has(id)
    and ledger.has_failure_in((id - ledger.layout.first_run) / ledger.layout.block_size)
}
