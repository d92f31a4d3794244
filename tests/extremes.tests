// Runs whole studies of models whose variance is mostly in a small part of one input's range.
import sensitivity { Study }
import ./helpers { run_all, unit_setup }

// x0 has 97.6% of the variance, x1 has the rest, and they don't interact.
fn spike(values: [F64]) -> F64 {
  values[1].exp() + if values[0] < 0.001 { 100.0 } else { 0.0 }
}

test "a study that met a spike doesn't report as if it hadn't" {
  // Only screening meets it with the first seed, and only a moved point with the second.
  var study = Study.new(unit_setup(2, 1000, each(18, 3)))
  runs = run_all(edit study, run => :value(spike(run.values)))
  expect runs.any(run => spike(run.values) > 100.0)

  report = study.report()
  expect not report.safe_to_fix.has("x0")
  expect report.shares.any(share => share.name == "x1" and share.verdict != :matters)
}
