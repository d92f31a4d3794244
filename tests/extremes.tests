// Runs whole studies of models whose variance is mostly in a small part of one input's range.
import sensitivity { Study }
import /test/helpers { every_share, numbered, run_all, setup_of }

// x0 has 97.6% of the variance, x1 has the rest, and they don't interact.
fn spike(values: [F64]) -> F64 {
  values[1].exp() + if values[0] < 0.001 { 100.0 } else { 0.0 }
}

test "a study that met a spike doesn't report as if it hadn't" {
  // Only screening meets it with the first seed, and only a moved point with the second.
  var study = Study.new(setup_of(numbered(2), 1000, each(18, 3)))
  runs = run_all(edit study, run => :value(spike(run.values)))
  expect runs.any(run => spike(run.values) > 100.0)

  report = study.report()
  expect not report.safe_to_fix.has("x0")
  expect report.shares.any(share => share.name == "x1" and share.verdict != :matters)
}

type InputCount = Int where 2 <= it <= 6
type RunId = Int where 0 <= it < 590
type Magnitude = Int where 6 <= it <= 308

test "whichever run meets an extreme, every interval holds its true share" (
  inputs: InputCount,
  seed: Int,
  id: RunId,
  choice: u8,
  magnitude: Magnitude,
  is_dip: Bool,
) {
  setup = setup_of(numbered(inputs), 600, seed)
  var rehearsal = Study.new(setup), study = Study.new(setup)
  cause = Int(choice) % inputs
  place = run_all(edit rehearsal, run => :value(run.values[0]))[id].values[cause]

  // This is too narrow for a second block to meet, and so high that it has over 99.9% of the
  // variance.
  height = (10.0).powi(magnitude) * if is_dip { -1.0 } else { 1.0 }
  _ = run_all(edit study, run => {
    :value(if run.values[cause].is_near(place, 1e-10) { height } else { run.values[0] })
  })

  for share in every_share(study.report()) {
    truth = if share.inputs.has("x{cause}") { 1.0 } else { 0.0 }
    for (found, exact) in [(share.total, truth), (share.own, truth), (share.interactions, 0.0)] {
      expect found.low - 0.001 <= exact <= found.high + 0.001
    }
  }
}

test "an event that only some runs met isn't taken for a constant output" {
  var study = Study.new(setup_of(numbered(2), 1000, 3))
  runs = run_all(edit study, run => :value(if run.values[0] < 0.001 { 1.0 } else { 0.0 }))
  expect runs.any(run => run.values[0] < 0.001)
  expect study.report() fails :rare_variation
}

test "a huge output from one input's run doesn't make another's effect look linear" {
  var study = Study.new(setup_of(numbered(2), 1000))
  _ = run_all(edit study, run => {
    :value(if run.id == 1 { F64.max_value() } else { run.values[1].powi(2) })
  })

  expect study.report().screening is [_, curved] and curved.sigma is some(sigma) and sigma > 0.2
}
