// Runs whole studies with a list of inputs to always measure.
import random
import sensitivity { Group, Outcome, Report, Run, Setup, SetupError, Study }
import /test/helpers { even, lettered, numbered, one_of, report_of, run_all, setup_of }

const a_to_f = lettered("abcdef")

fn a_plus_b(run: Run) -> Outcome { :value(run.values[0] + run.values[1]) }

fn runs_and_report(setup: Setup) -> (List<Run>, Report) {
  var study = Study.new(setup)
  runs = run_all(edit study, a_plus_b)
  (runs, study.report())
}

fn measured(report: Report) -> List<Text> { report.shares.map(share => share.name).sorted() }

test "a rare switch that's listed is always measured" {
  others: List<Text> = List.filled_by(27, at => "x{at}")
  switch = one_of("switch", [(0.0, 19.0), (1.0, 1.0)])
  inputs = [even("a"), even("b"), switch] + others.map(name => even(name))
  var sound = 0
  for seed in 1..=100 {
    setup = setup_of(inputs, 3000, seed, always_measure: ["switch"])
    report = report_of(setup, run => :value(run.values[0] + run.values[1] + 1.3 * run.values[2]))
    share = report.shares.first_where(one => one.name == "switch")
    expect share is not none
    if share?.verdict == :matters and report.safe_to_fix.sorted() == others.sorted() { sound += 1 }
  }

  expect sound >= 95
}

test "a listed input that does nothing is negligible, and safe to fix" {
  seed = each(1..=100)
  report = report_of(setup_of(a_to_f, 3000, seed, always_measure: ["c"]), a_plus_b)
  expect measured(report) == ["a", "b", "c"] and report.screened_out?.inputs == ["d", "e", "f"]
  expect report.shares[2].name == "c" and report.shares[2].verdict == :negligible
  expect "{report}".ends_with("The shares rest on 400 of 400 blocks.")
  expect report.screening.any(
    effect => effect.name == "c" and effect.mu_star == 0.0 and effect.mu == 0.0
  )
  expect report.screening == report_of(setup_of(a_to_f, 3000, seed), a_plus_b).screening
  expect report.safe_to_fix.sorted() == ["c", "d", "e", "f"]
}

test "the list's order and its repeats don't matter" {
  seed = each(1..=100)
  expect runs_and_report(setup_of(a_to_f, 3000, seed, always_measure: ["c", "a", "c"]))
    == runs_and_report(setup_of(a_to_f, 3000, seed, always_measure: ["c"]))
  expect runs_and_report(setup_of(a_to_f, 3000, seed, always_measure: ["e", "c"]))
    == runs_and_report(setup_of(a_to_f, 3000, seed, always_measure: ["c", "e"]))
}

test "listing inputs that pass screening changes nothing" {
  seed = each(1..=100)
  (runs, report) = runs_and_report(setup_of(a_to_f, 3000, seed, always_measure: ["b", "a"]))
  expect report.screened_out?.inputs == ["c", "d", "e", "f"] and report.blocks_used == 480
  expect (runs, report) == runs_and_report(setup_of(a_to_f, 3000, seed))
}

test "the one input that the list would leave screened out gets its own share" {
  report =
    report_of(setup_of(a_to_f, 3000, each(1..=100), always_measure: ["c", "d", "e"]), a_plus_b)
  expect measured(report) == ["a", "b", "c", "d", "e", "f"]
  expect report.screened_out is none and report.blocks_used == 300
}

test "a member's name stands for its group" {
  seed = each(1..=100)
  groups: List<Group> = [Group { name: "g", members: ["c", "d"] }]
  (runs, report) = runs_and_report(setup_of(a_to_f, 3000, seed, groups, always_measure: ["g"]))
  expect measured(report) == ["a", "b", "g"] and report.screened_out?.inputs == ["e", "f"]
  expect (runs, report)
    == runs_and_report(setup_of(a_to_f, 3000, seed, groups, always_measure: ["d"]))
}

test "a listed input that's linked to failures isn't safe to fix" {
  reports = List.filled_by(100, at => {
    report_of(setup_of(a_to_f, 3000, at + 1, always_measure: ["c"]), run => {
      if run.values[2] > 0.8 { :failed("crashed") } else { a_plus_b(run) }
    })
  })

  for report in reports {
    expect measured(report).has("c")
    expect report.linked_to_failures.has("c") and not report.safe_to_fix.has("c")
  }

  expect reports.count(report => report.safe_to_fix.sorted() == ["d", "e", "f"]) >= 90
}

test "a name that's neither an input's nor a group's is refused" {
  setup = setup_of(a_to_f, 3000, each(1..=100), always_measure: ["c", "z"])
  expect Study.new(setup) fails :unknown_name("z")
  _ = Study.new(setup) catch e {
    expect "{e}" == "always_measure lists z, which isn't an input or a group"
  }
}

test "a budget that's too small for the list is refused, and a group counts once" {
  groups: List<Group> = [Group { name: "g", members: ["c", "d"] }]
  setup = setup_of(a_to_f, 3000, 1, groups, always_measure: ["c", "d", "g", "e", "e"])
  expect Study.new(Setup { ..setup, budget: 349 }) fails :budget_too_small(350)
  report = report_of(Setup { ..setup, budget: 350 }, a_plus_b)
  expect measured(report) == ["e", "g"] and report.blocks_used == 64
}

test "a listed input is measured after an outage, on the smallest budget" {
  report = report_of(setup_of(numbered(30), 411, always_measure: ["x29"]), run => {
    if run.method == :morris { :failed("down") } else { a_plus_b(run) }
  })

  expect measured(report) == ["x29"]
}

data Drawn { weight: u8, is_grouped: Bool, is_always_measured: Bool }
type Model = List<Drawn> where 1 <= it.size <= 12
type Percent = Int where 0 <= it <= 100

test "whatever fails in screening, each listed input is moved alone or with its group, and has a share" (
  model: Model,
  extra: u8,
  failing: Percent,
  seed: Int,
) {
  all = List.filled_by(model.size, at => at)
  (grouped, always_measured) =
    (all.filter(at => model[at].is_grouped), all.filter(at => model[at].is_always_measured))
  var setup =
    setup_of(numbered(model.size), 0, seed, always_measure: always_measured.map(at => "x{at}"))
  if not grouped.is_empty() {
    setup.groups.push(Group { name: "g", members: grouped.map(at => "x{at}") })
  }

  _ = Study.new(setup) catch SetupError.budget_too_small(needed) { setup.budget = needed + extra }

  var study = Study.new(setup), rng = random.stream(seed, -1)
  runs = run_all(edit study, run => {
    if run.method == :morris and rng.chance(F64(failing) / 100.0) { return :failed("crashed") }
    :value(run.values[0] + all.sum(at => F64(model[at].weight) * run.values[at]))
  })

  report = study.report()
  expect runs.size <= setup.budget and report.blocks_used >= 64
  measuring = runs.filter(run => run.method == :sobol)
  block = measuring[..measuring.size / report.blocks_used]
  moves = block.map(run => all.filter(at => run.values[at] != block[0].values[at]))
  for input in always_measured {
    together = if model[input].is_grouped { grouped } else { List.filled(1, input) }
    expect moves.has(together)
    expect report.shares.any(share => share.inputs == together.map(at => "x{at}"))
  }
}
