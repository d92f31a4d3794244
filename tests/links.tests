// Runs whole studies of models that fail in one part of an input's range.
import sensitivity { Group, Input, Outcome, Report, Run, Study }
import /test/helpers { lettered, numbered, one_of, report_of, run_all, setup_of, sum_of_two_unless }

test "an input isn't safe to fix because its effect is where runs fail" {
  for seed in 1..=100 {
    report = report_of(setup_of(lettered("ab"), 5000, seed), run => {
      (a, b) = (run.values[0], run.values[1])
      if a > 0.8 { :failed("crashed") } else { :value((10.0 * a).exp() / 10_000.0 + 1.5 * b) }
    })

    expect report.safe_to_fix == [] and report.linked_to_failures.has("a")
    expect report.shares[1].name == "a" and report.shares[1].verdict == :negligible
  }
}

type InputCount = Int where 2 <= it <= 12
type Percent = Int where 5 <= it <= 40
type Grouping = alone | loose | lockstep

test "wherever an input makes runs fail, neither it nor its group is safe to fix" (
  inputs: InputCount,
  choice: u8,
  place: u8,
  percent: Percent,
  grouping: Grouping,
  seed: Int,
) {
  cause = Int(choice) % inputs
  width = F64(percent) / 100.0
  low = (1.0 - width) * F64(place) / 255.0
  members: List<Text> = ["x{cause}", "x{(cause + 1) % inputs}"]
  pair = Group { name: "pair", members, in_lockstep: grouping == :lockstep }
  groups: List<Group> = if grouping == :alone { [] } else { [pair] }
  report = report_of(setup_of(numbered(inputs), 4000, seed, groups), run => {
    if low < run.values[cause] < low + width { :failed("crashed") } else { :value(run.values[0]) }
  })

  expect not report.safe_to_fix.has(members[0])
  expect grouping == :alone or not report.safe_to_fix.has(members[1])
}

fn fails_at_high_e(run: Run) -> Outcome { sum_of_two_unless(run.values[4] > 0.8, run) }

test "inputs that were screened out with a linked one are still safe to fix" {
  (low, high) = each((0.8, 1.0), (0.4, 0.6))
  reports = List.filled_by(100, at => {
    report_of(
      setup_of(lettered("abcde"), 3000, at + 1),
      run => sum_of_two_unless(low < run.values[4] < high, run),
    )
  })

  expect reports.all(
    report => report.linked_to_failures.has("e") and not report.safe_to_fix.has("e")
  )
  caution = "Check the failed runs first: one of these inputs may be a cause."
  lines = "\nSafe to hold fixed: c, d\n{caution}\nLinked to failures: e\n"
  expect reports.count(report => "{report}".contains(lines)) >= 90
}

test "the rest of a linked input's group isn't linked, but isn't safe to fix" {
  groups: List<Group> = [Group { name: "pair", members: ["d", "e"] }]
  reports = List.filled_by(100, at => {
    report_of(setup_of(lettered("abcde"), 3000, at + 1, groups), fails_at_high_e)
  })

  expect not reports.any(report => report.safe_to_fix.has("d") or report.safe_to_fix.has("e"))
  expect reports.count(report => report.safe_to_fix == ["c"] and report.linked_to_failures == ["e"])
    >= 90
}

test "linked inputs are printed in the setup's order" {
  report = report_of(setup_of(lettered("zbcda"), 3000, 1), run => {
    sum_of_two_unless(run.values[0] < 0.1 or run.values[4] > 0.8, run)
  })

  expect report.linked_to_failures == ["z", "a"]
  expect "{report}".contains("\nLinked to failures: z, a\n")
}

test "either stage can show a link" {
  method = each(sensitivity.Method.all)
  report = report_of(setup_of(lettered("abcde"), 3000, 1), run => {
    sum_of_two_unless(run.method == method and run.values[4] > 0.8, run)
  })

  expect report.linked_to_failures == ["e"]
}

test "inputs in lockstep are linked together, unless a range is a single point" {
  var setup = setup_of(lettered("abcde"), 3000, 1)
  setup.inputs[2].high = 0.0
  setup.groups.push(Group { name: "three", members: ["e", "d", "c"], in_lockstep: true })
  expect report_of(setup, fails_at_high_e).linked_to_failures == ["d", "e"]
}

test "an input with one possible value isn't linked, whatever its distribution" {
  var setup = setup_of(lettered("abcdef"), 3000, 1)
  setup.inputs[2] = one_of("c", [(3.0, 1.0)])
  setup.inputs[3] = Input { name: "d", low: 3.0, high: 3.0, distribution: :normal(0.0, 1.0) }
  setup.inputs[5] = one_of("f", [(1.0, 1.0), (2.0, 1.0)])
  setup.groups.push(Group { name: "four", members: ["c", "d", "e", "f"], in_lockstep: true })
  expect report_of(setup, fails_at_high_e).linked_to_failures == ["e", "f"]
}

test "a link goes by percentiles, and not by values" {
  plain = setup_of(lettered("abcde"), 3000, each(1..=20))
  var skewed = copy plain
  skewed.inputs[4] = Input { name: "e", low: 1.0, high: 1e10, distribution: :log_uniform }
  expected = report_of(plain, run => sum_of_two_unless(run.values[4] < 0.2, run))
  report = report_of(skewed, run => sum_of_two_unless(run.values[4] < 100.0, run))
  expect report.linked_to_failures.has("e") and "{report}" == "{expected}"
}

test "links don't depend on which runs of a lost block are evaluated" {
  setup = setup_of(lettered("abcde"), 3000, each(1..=100))
  var singly = Study.new(setup), backward = Study.new(setup)
  _ = run_all(edit singly, fails_at_high_e, batch: 1)
  while not backward.is_done() {
    for run in reverse backward.pending() { backward.record(run.id, fails_at_high_e(run)) }
  }

  expect singly.failures().size < backward.failures().size
  expect singly.report() == Report { ..backward.report(), failures: singly.failures() }
}
