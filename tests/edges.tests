// Runs whole studies at the edges of the rules, where one run or one number changes the answer.
import sensitivity { Input, Outcome, Report, Run, Setup, Study }
import /test/helpers {
  even, lettered, one_of, refusal_of, report_of, run_all, run_while, setup_of, sum_of_two_unless,
}

test "a setup's faults are refused in a fixed order" {
  var setup = Setup {
    inputs: [
      Input { name: "a", distribution: :normal(0.0, 1.0) },
      Input { name: "b", low: 1.0, high: 0.0 },
    ],
    budget: 270,
    randomness: :numbers([0.0]),
    threshold: 0.0,
    confidence: 1.0,
    always_measure: ["z"],
  }

  expect refusal_of(setup) == "the threshold must be above 0 and below 1"
  setup.threshold = 0.05
  expect refusal_of(setup) == "the confidence must be above 0 and below 1"
  setup.confidence = 0.95
  expect refusal_of(setup) == "the range of b must be finite, with its low end first"
  setup.inputs[1] = even("b")
  expect refusal_of(setup) == "always_measure lists z, which isn't an input or a group"
  setup.always_measure = []
  expect refusal_of(setup) == "these inputs need a budget of at least 271 runs"
  setup.budget = 271
  expect refusal_of(setup) == "this study needs 276 random numbers"
  setup.randomness = :numbers([0.0, 2.0] + List.filled(274, 0.5))
  expect refusal_of(setup) == "the random number at index 1 isn't from 0 to 1"
  setup.randomness = :numbers([0.0] + List.filled(275, 0.5))
  expect refusal_of(setup)
    == "a is normal or log-normal, so give random numbers strictly between 0 and 1: the one at index 0 isn't"
  setup.randomness = :numbers(List.filled(276, 0.5))
  expect refusal_of(setup) is none
}

// Runs 0 to 14 screen, in blocks of three, and runs 15 to 270 measure, in blocks of four.
const smallest = setup_of(lettered("ab"), 271)

test "30 surviving blocks give a report, and 29 don't" {
  report = report_of(smallest, run => sum_of_two_unless(run.id >= 135, run))
  expect "{report}".contains("\nThe shares rest on 30 of 64 blocks.\n")

  printed = ("{report_of(smallest, run => sum_of_two_unless(run.id >= 134, run))}") catch e {
    "{e}"
  }

  expect printed == "failed runs left 29 of the 30 blocks that shares need"
}

test "the rest of a lost block isn't asked for, and can only add to the failures" {
  var study = Study.new(smallest)
  runs = run_all(edit study, run => sum_of_two_unless(run.id == 0 or run.id == 15, run), batch: 1)
  expect not runs.any(run => [1, 2, 16, 17, 18].has(run.id))

  before = study.report()
  study.record(16, :value(1e9))
  expect study.report() == before

  study.record(2, :failed("crashed"))
  expect study.report().failures.map(failure => failure.run.id) == [0, 2, 15]
  expect Report { ..study.report(), failures: before.failures } == before
}

fn refusal_to_record(edit study: Study, id: Int, outcome: Outcome) -> Text? {
  study.record(id, outcome) catch e { return "{e}" }
  none
}

test "NaN may be recorded twice, but no other failure in its place" {
  var study = Study.new(smallest)
  for _ in 0..2 { study.record(0, :value(F64.nan())) }
  for other in [Outcome.value(F64.infinity()), :failed("crashed")] {
    expect refusal_to_record(edit study, 0, other) == "run 0 already has a different outcome"
  }

  expect refusal_to_record(edit study, 15, :value(1.0)) == "run 15 hasn't been planned"
}

test "one surviving screening block gives a rate of failure, and none is an outage" {
  (first_failure, measured, blocks) = each((6, "a", 80), (0, "a b", 64))
  report = report_of(setup_of(lettered("abcdef"), 400), run => {
    if first_failure <= run.id <= 77 { :failed("crashed") } else { :value(run.values[4]) }
  })

  expect report.shares.map(share => share.name).join(" ") == measured
  expect report.blocks_planned == blocks and report.blocks_used == blocks
  expect report.screening.is_empty() and report.screened_out?.verdict == :matters
}

const with_a_rare_choice =
  setup_of(lettered("abcd") + [one_of("e", [(0.0, 1e12), (1.0, 1.0)])], 3000)

fn fails_at_high_d(run: Run) -> Outcome { sum_of_two_unless(run.values[3] > 0.8, run) }

test "a report with a link and an untried choice prints every line in its place" {
  printed = "{report_of(with_a_rare_choice, fails_at_high_d, batch: 1)}"
  below_table = (printed.cut_text("\n\n").1 else panic("a blank line ends the table")).lines()
  expect below_table[..5] == [
    "Screened out: c, d, e",
    "Safe to hold fixed: c",
    "Check the failed runs first: one of these inputs may be a cause.",
    "Linked to failures: d",
    "Has untried choices: e",
  ]
  expect below_table[5..] is [blocks, failures]
    and blocks.starts_with("The shares rest on ")
    and failures.contains(" runs failed, starting with run ")
}

test "a study that's resumed in either stage asks for what was left, and gives the same report" {
  stop = each(100, 1000)
  var original = Study.new(with_a_rare_choice), saved = List<Run>()
  run_while(edit original, fails_at_high_d, 1, (_, run) => {
    saved.push(run)
    saved.size < stop
  })

  var resumed = Study.new(with_a_rare_choice)
  for run in saved { resumed.record(run.id, fails_at_high_d(run)) }
  expect not resumed.is_done() and resumed.pending() == original.pending()
  expect run_all(edit resumed, fails_at_high_d, batch: 1)
    == run_all(edit original, fails_at_high_d, batch: 1)
  expect resumed.report() == original.report()
}

test "a percentile that's just between two choices gives the lower" {
  (number, value) = each((0.5, 1.0), (0.5000001, 2.0))
  inputs: List<Input> = [one_of("a", [(2.0, 1.0), (1.0, 1.0)]), even("b")]
  study = Study.new(Setup { inputs, budget: 271, randomness: :numbers(List.filled(276, number)) })
  expect study.pending()[0].values[0] == value
}
