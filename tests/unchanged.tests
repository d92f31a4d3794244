// Pins studies to the runs and the answers that earlier versions gave.
import random
import sensitivity { Group, Input, Randomness, Run, Setup, Study }
import /test/helpers { every_share, numbered, one_of, report_of, run_all, setup_of }

const inputs: List<Input> = [
  Input { name: "a", low: -1.0, high: 5.0 },
  Input { name: "b", low: 0.1, high: 0.9 },
  Input { name: "c", low: 3.0, high: 3.0 },
  Input { name: "d", low: -F64.max_value(), high: F64.max_value() },
  Input { name: "e", low: -0.0, high: 1e-310 },
  Input { name: "f", low: 40.0, high: 90.0 },
  Input { name: "g", low: -7.0, high: -6.5 },
]

// Covers every bit of every run's values.
fn checksum_of(runs: [Run]) -> u64 {
  var checksum: u64 = 0
  for value in runs.flat_map(run => run.values) { checksum = checksum *% 1_000_003 +% value.bits() }
  checksum
}

fn checksum_of_text(text: Str) -> u64 {
  var checksum: u64 = 0
  for byte in text.bytes { checksum = checksum *% 1_000_003 +% u64(byte) }
  checksum
}

// Covers all that a finished study says, but for its intervals and what follows from them.
fn checksum_of_findings(study: Study) -> u64 {
  checksum_of_text(
    "{study.failures()} {study.untried_choices()} " + (estimates_and_links(study) catch e { "{e}" })
  )
}

fn estimates_and_links(study: Study) -> Text {
  report = study.report()
  estimates = every_share(report).map(share => {
    (share.inputs, share.total.estimate, share.own.estimate, share.interactions.estimate)
  })

  "{estimates} {report.screening} {report.linked_to_failures} {report.blocks_used} {report.blocks_planned}"
}

// Returns the checksums of a study's runs and of its findings.
fn fingerprint(take randomness: Randomness) -> (u64, u64) {
  groups: List<Group> = [
    Group { name: "tight", members: ["b", "c"], in_lockstep: true },
    Group { name: "loose", members: ["e", "f"] },
  ]
  var study = Study.new(Setup { inputs, groups, budget: 2000, randomness })
  runs = run_all(edit study, run => {
    if run.values[5] > 85.0 { :failed("crashed") } else { :value(run.values[0] * run.values[1]) }
  })

  (checksum_of(runs), checksum_of_findings(study))
}

test "even inputs keep their runs and their findings" {
  expect fingerprint(:seed(1)) == (10400051996367238308, 831915251848107569)
}

test "even inputs keep their runs with the user's own numbers, including 0 and 1" {
  numbers = List.filled_by(14_000, at => F64(at * 389 % 1001) / 1000.0)
  expect fingerprint(:numbers(numbers)) == (8107596702965045453, 15276376327633516591)
}

test "with no list to always measure, tight budgets and failures screen out what they used to" {
  var checksum: u64 = 0
  for seed in 0..210 {
    setup = setup_of(numbered([1, 2, 3, 4, 6, 12, 30][seed % 7]), [411, 700, 2000][seed % 3], seed)
    rate = [0.0, 0.02, 0.15, 0.35, 0.7][seed % 5]
    var study = Study.new(setup), rng = random.stream(seed, -1)
    runs = run_all(edit study, run => {
      var output = 0.0
      for value in run.values { output = output / 2.0 + value }
      if rng.chance(rate) { :failed("crashed") } else { :value(output) }
    })

    checksum = checksum *% 1_000_003 +% checksum_of(runs) +% checksum_of_findings(study)
  }

  expect checksum == 5774937941150288627
}

test "uneven inputs and a pass-or-fail output keep their runs and their findings" {
  uneven: List<Input> = [
    Input { name: "a", distribution: :normal(0.0, 1.0) },
    Input { name: "b", low: 0.0, distribution: :log_normal(0.0, 0.5) },
    one_of("c", [(0.0, 4.0), (1.0, 1.0)]),
  ]
  var rng = random.new(1)
  numbers = List.filled_by(3000, _ => F64(1 + rng.below(99)) / 100.0)
  var study = Study.new(Setup { inputs: uneven, budget: 1000, randomness: :numbers(numbers) })
  runs = run_all(edit study, run => {
    if run.values[1] > 2.0 {
      :failed("crashed")
    } else {
      :value(if run.values.sum() > 1.5 { 1.0 } else { 0.0 })
    }
  })

  expect (checksum_of(runs), checksum_of_findings(study))
    == (2811701597639009699, 8504803811516104339)
}

// Between them, these outputs need each of an interval's allowances.
type Shape = smooth | skewed | pass_or_fail | graded | spiked

fn Shape.output(self, x: [F64]) -> F64 {
  match self {
    :smooth => x[0] + 2.0 * x[1] * x[2]
    :skewed => (x[0] * x[1] + 0.1 * x[2]).powi(8)
    :pass_or_fail => if x[0] + 0.08 * x[1] > 0.54 { 1.0 } else { 0.0 }
    :graded => (2.0 * x[..3].sum()).floor()
    :spiked => x[1] + if x[0] < 0.003 { 8.0 } else { 0.0 }
  }
}

test "every interval keeps each of its digits, and every report its verdicts and its list to fix" {
  var answers = ""
  for seed in 0..420 {
    setup = Setup {
      ..setup_of(numbered(3 + seed % 7), [500, 900, 2000][seed % 3], seed),
      confidence: [0.95, 0.8, 0.95, 0.999][seed % 4],
      always_measure: if seed % 11 < 3 { ["x2"] } else { [] },
    }

    report = report_of(setup, run => {
      if run.id % 97 == seed {
        :failed("crashed")
      } else {
        :value(Shape.all[seed % 5].output(run.values))
      }
    })

    answers.add("{report.shares} {report.hold_at} {report}")
    if report.screened_out is some(rest) { answers.add("{rest}") }
  }

  expect checksum_of_text(answers) == 16540763904208031943
}
