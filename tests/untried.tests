// Runs whole studies that may never meet some of an input's choices.
import sensitivity { Group, Report, Study, Unfinished, Untried }
import /test/helpers { even, one_of, report_of, run_all, setup_of }

fn flood_report(budget: Int, seed: Int) -> Report {
  inputs = [even("a"), one_of("flood", [(0.0, 999.0), (1.0, 1.0)]), even("c"), even("d")]
  report_of(setup_of(inputs, budget, seed), run => :value(run.values[0] + 100.0 * run.values[1]))
}

test "a flood that never came up isn't safe to fix, but those screened out with it are" {
  reports = List.filled_by(100, at => flood_report(1000, at + 1))
  expect not reports.any(report => report.safe_to_fix.has("flood"))
  expect reports.count(report => {
    report.safe_to_fix == ["c", "d"]
      and report.untried_choices == [Untried { input: "flood", values: [1.0] }]
      and "{report}".contains("\nHas untried choices: flood\nThe shares rest on ")
  }) >= 45
}

test "a flood matters once the budget is large enough to meet it" {
  report = flood_report(50_000, 1)
  share = report.shares.first_where(one => one.name == "flood") else report.screened_out
  expect share?.verdict == :matters
  expect report.untried_choices.is_empty() and not "{report}".contains("untried")
}

const mode = one_of("mode", [(1.0, 500.0), (2.0, 1.0), (3.0, 499.0)])

test "a choice whose runs all fail is untried, and its group isn't safe to fix" {
  inputs = [even("a"), even("b"), even("c"), even("d"), mode]
  groups: List<Group> = [Group { name: "pair", members: ["d", "mode"] }]
  reports = List.filled_by(100, at => {
    report_of(setup_of(inputs, 3000, at + 1, groups), run => {
      if run.values[4] == 2.0 { :failed("crashed") } else { :value(run.values[0] + run.values[1]) }
    })
  })

  for report in reports {
    expect report.untried_choices == [Untried { input: "mode", values: [2.0] }]
    expect not report.safe_to_fix.has("d") and not report.safe_to_fix.has("mode")
  }

  expect reports.count(report => report.safe_to_fix.has("c")) >= 90
}

test "an untried choice changes no estimate, interval or verdict" {
  rare = one_of("b", [(0.0, 1.0), (1.0, 1e-12)])
  report = report_of(setup_of([even("a"), rare], 1000), run => :value(run.values[0]))
  plain = report_of(setup_of([even("a"), even("b")], 1000), run => :value(run.values[0]))
  expect report.shares == plain.shares and report.shares[1].verdict == :negligible
  expect report.safe_to_fix == [] and plain.safe_to_fix == ["b"]
}

test "untried choices are printed in the setup's order, after any links" {
  rare = [(9.0, 1e-12), (0.0, 1.0), (-4.0, 1e-12)]
  report = report_of(setup_of([one_of("z", rare), even("a"), one_of("m", rare)], 1000), run => {
    if run.values[1] > 0.8 { :failed("crashed") } else { :value(run.values[1]) }
  })

  expect report.untried_choices.all(untried => untried.values == [-4.0, 9.0])
  expect "{report}".contains("\nLinked to failures: a\nHas untried choices: z, m\nThe shares rest")
}

test "a study with no report names its untried choices, once it's done" {
  inputs = [even("a"), one_of("flood", [(0.0, 1e9), (1.0, 1.0)])]
  var study = Study.new(setup_of(inputs, 3000, each(1..=100)))
  while not study.is_done() {
    for run in study.pending() {
      expect study.untried_choices() fails Unfinished {}
      study.record(run.id, :value(run.values[1]))
    }
  }

  expect study.report() fails :no_variation
  expect study.untried_choices() == [Untried { input: "flood", values: [1.0] }]
}

test "every choice is untried if every run fails" {
  var study = Study.new(setup_of([even("a"), mode], 1000))
  _ = run_all(edit study, _ => :failed("crashed"))
  expect study.report() fails :too_few_blocks(_)
  expect study.untried_choices() == [Untried { input: "mode", values: [1.0, 2.0, 3.0] }]
}

// A choice's weight is 1 in 2 to the power of its rarity.
type Rarity = Int where 0 <= it <= 10
type Rarities = List<Rarity> where 1 <= it.size <= 12
type Model = List<Rarities> where it.size <= 4

test "the untried choices are just those in no run of a surviving measuring block" (
  model: Model,
  failing: [u8; 9],
  seed: Int,
) {
  var inputs = List.filled_by(model.size, at => {
    one_of(
      "x{at}",
      List.filled_by(model[at].size, value => (F64(value), (0.5).powi(model[at][value]))),
    )
  })

  inputs.push(even("last"))
  var study = Study.new(setup_of(inputs, 600, seed))
  runs = run_all(edit study, run => {
    if failing.has(u8(run.id % 256)) { :failed("crashed") } else { :value(run.values.sum()) }
  })

  report = study.report()
  counted = runs.filter(run => {
    run.method == :sobol
      and not report.failures.any(lost => 0 <= run.id - lost.block_start < lost.block_size)
  })

  var expected = List<Untried>()
  for at, rarities in model {
    choices = List.filled_by(rarities.size, value => F64(value))
    values = choices.filter(value => not counted.any(run => run.values[at] == value))
    if not values.is_empty() { expected.push(Untried { input: "x{at}", values }) }
  }

  expect report.untried_choices == expected
  expect study.untried_choices() == expected
  expect not expected.any(untried => report.safe_to_fix.has(untried.input))
}
