// Runs whole studies in which runs fail at random, whatever their values.
import random
import sensitivity { EstimateError, Report }
import /test/helpers { numbered, report_of, setup_of }

// Returns none if too few blocks survive.
fn report_despite(
  inputs: Size,
  budget: Int,
  rate: F64,
  seed: Int,
  model: fn([F64]) -> F64,
) -> Report? {
  var rng = random.stream(seed, -1)  // No block uses this stream.
  report = report_of(setup_of(numbered(inputs), budget, seed), run => {
    if rng.chance(rate) { :failed("crashed") } else { :value(model(run.values)) }
  }) catch EstimateError.too_few_blocks(_) {
    return none
  }

  report
}

// Returns the reports that 100 studies of thirty inputs give.
fn reports_of_thirty(budget: Int, rate: F64, model: fn([F64]) -> F64) -> List<Report> {
  seeds = List.filled_by(100, at => at + 1)
  seeds.filter_map(seed => report_despite(30, budget, rate, seed, model))
}

fn last_three(values: [F64]) -> F64 { values[27] + 2.0 * values[28] + 3.0 * values[29] }

const first_27: List<Text> = List.filled_by(27, at => "x{at}")

test "three of thirty inputs are found though one run in ten fails" {
  reports = reports_of_thirty(3000, 0.1, last_three)
  expect reports.size >= 98
  expect reports.count(
    report => report.shares.first_items(3).map(share => share.name) == ["x29", "x28", "x27"]
  ) >= 90
  expect reports.count(report => report.linked_to_failures.is_empty()) >= 88
  expect reports.count(report => report.safe_to_fix.sorted() == first_27.sorted()) >= 85
}

test "three of thirty inputs are usually told from the rest though one run in five fails" {
  reports = reports_of_thirty(3000, 0.2, last_three)
  expect reports.count(report => report.safe_to_fix.sorted() == first_27.sorted()) >= 80
}

test "thirty inputs that all matter get a report though one run in ten fails" {
  expect reports_of_thirty(5000, 0.1, values => values.sum()).size >= 95
}

test "a study with no failures pays little for being ready for them" {
  reports = reports_of_thirty(3000, 0.0, last_three)
  expect reports.size == 100
  for report in reports {
    expect report.safe_to_fix == first_27 and report.shares[0].name == "x29"
    expect report.linked_to_failures.is_empty() and not "{report}".contains("Linked")
  }

  expect reports.sum(report => report.shares[0].total.high - report.shares[0].total.low) / 100.0
    <= 0.187
  expect reports_of_thirty(5000, 0.0, values => values.sum())
      .count(report => report.shares.size == 30)
    == 100
}

test "failures that repeat with the ids neither hide an input nor link one" {
  // Thirty inputs take six blocks of six runs to move once each.
  report = report_of(setup_of(numbered(30), 3000), run => {
    if run.id % 36 == 30 { :failed("a bad worker") } else { :value(last_three(run.values)) }
  })

  expect report.screening.size == 30 and report.linked_to_failures.is_empty()
  expect report.shares.map(share => share.name) == ["x29", "x28", "x27"]
  for at, slope in [3.0, 2.0, 1.0, 0.0] {
    expect report.screening[at].mu is some(mu) and mu.is_near(slope, 1e-9)
  }
}

type InputCount = Int where 1 <= it <= 40
type Percent = Int where 0 <= it <= 15

test "whichever inputs matter, scattered failures seldom cost the report, or hide a few" (
  inputs: InputCount,
  first: u8,
  spacing: InputCount,
  percent: Percent,
  first_seed: u32,
) {
  strong = List.filled_by(inputs, at => at).filter(at => (at + first) % inputs % spacing == 0)
  rate = F64(percent) / 100.0
  var sound = 0
  for seed in first_seed..Int(first_seed) + 5 {
    found = report_despite(inputs, 4000, rate, seed, values => strong.sum(at => values[at]))
    report = found else continue
    has_each = strong.all(at => report.shares.any(share => share.name == "x{at}"))
    if has_each or strong.size > 3 { sound += 1 }
  }

  // Any one study may be unlucky.
  expect sound >= 3
}
