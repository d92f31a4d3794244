// Runs whole studies in which runs fail at random, whatever their values.
import random
import sensitivity { Report, Setup }
import ./helpers { report_of, unit_setup }

fn report_despite(setup: Setup, rate: F64, seed: Int, model: fn([F64]) -> F64) -> Report {
  var rng = random.stream(seed, -1)  // No block uses this stream.
  report_of(setup, run => {
    if rng.chance(rate) { :failed("crashed") } else { :value(model(run.values)) }
  })
}

// Returns the reports that 100 studies of thirty inputs give.
fn reports_of_thirty(budget: Int, rate: F64, model: fn([F64]) -> F64) -> List<Report> {
  var reports = List<Report>()
  for seed in 1..=100 {
    report = report_despite(
      unit_setup(30, budget, seed),
      rate,
      seed,
      model,
    ) catch :too_few_blocks(_) {
      continue
    }

    reports.push(report)
  }

  reports
}

fn last_three(values: [F64]) -> F64 { values[27] + 2.0 * values[28] + 3.0 * values[29] }

const first_27: List<Text> = List.filled_by(27, at => "x{at}")

test "three of thirty inputs are found though one run in ten fails" {
  reports = reports_of_thirty(3000, 0.1, last_three)
  expect reports.size >= 98
  expect reports.count(
    report => report.shares.first_items(3).map(share => share.name) == ["x29", "x28", "x27"]
  ) >= 90
  expect reports.count(report => report.linked_to_failures.is_empty()) >= 88
  expect reports.count(report => report.safe_to_fix.sorted() == first_27.sorted()) >= 85
}

test "three of thirty inputs are usually told from the rest though one run in five fails" {
  reports = reports_of_thirty(3000, 0.2, last_three)
  expect reports.count(report => report.safe_to_fix.sorted() == first_27.sorted()) >= 80
}

test "thirty inputs that all matter get a report though one run in ten fails" {
  expect reports_of_thirty(5000, 0.1, values => values.sum()).size >= 95
}

test "a study with no failures pays little for being ready for them" {
  reports = reports_of_thirty(3000, 0.0, last_three)
  expect reports.size == 100
  for report in reports {
    expect report.safe_to_fix == first_27 and report.shares[0].name == "x29"
    expect report.linked_to_failures.is_empty() and not "{report}".contains("Linked")
  }

  expect reports.sum(report => report.shares[0].total.high - report.shares[0].total.low) / 100.0
    <= 0.187
  expect reports_of_thirty(5000, 0.0, values => values.sum())
      .count(report => report.shares.size == 30)
    == 100
}

test "failures that repeat with the ids neither hide an input nor link one" {
  // Thirty inputs take six blocks of six runs to move once each.
  report = report_of(unit_setup(30, 3000), run => {
    if run.id % 36 == 30 { :failed("a bad worker") } else { :value(last_three(run.values)) }
  })

  expect report.screening.size == 30 and report.linked_to_failures.is_empty()
  expect report.shares.map(share => share.name) == ["x29", "x28", "x27"]
}

type InputCount = Int where 1 <= it <= 40
type Percent = Int where 0 <= it <= 15

test "whichever inputs matter, scattered failures seldom cost the report, or hide a few" (
  inputs: InputCount,
  first: u8,
  spacing: InputCount,
  percent: Percent,
  seed: u32,
) {
  strong = List.filled_by(inputs, at => at).filter(at => (at + first) % inputs % spacing == 0)
  var sound = 0
  for attempt in 0..5 {
    setup = unit_setup(inputs, 4000, Int(seed) + attempt)
    report = report_despite(
      setup,
      F64(percent) / 100.0,
      Int(seed) + attempt,
      values => strong.sum(at => values[at]),
    ) catch :too_few_blocks(_) {
      continue
    }

    has_each = strong.all(at => report.shares.any(share => share.name == "x{at}"))
    if has_each or strong.size > 3 { sound += 1 }
  }

  // Any one study may be unlucky.
  expect sound >= 3
}
