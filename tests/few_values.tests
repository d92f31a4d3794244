// Runs single studies whose output has only a few values. test/few_values.stet counts over many.
import /test/helpers { even, one_of, report_of, setup_of }

test "an input that never happened to tip a pass-or-fail output isn't safe to fix" {
  report = report_of(setup_of([even("a"), even("b")], 400, 5), run => {
    :value(if run.values[0] + 0.08 * run.values[1] > 0.54 { 1.0 } else { 0.0 })
  })

  b = report.shares[1]
  expect b.name == "b" and b.total.estimate == 0.0
  expect b.total.high >= 0.0534 and b.interactions.high >= 0.0512
  expect report.safe_to_fix.is_empty()
}

test "an own effect that needs two things at once isn't ruled out for lack of sightings" {
  inputs = ["a", "b"].map(name => one_of(name, [(0.0, 4.0), (1.0, 1.0)]))
  report = report_of(setup_of(inputs, 1000, 19), run => :value(run.values[0] * run.values[1]))
  expect report.shares.all(share => share.own.low <= 1.0 / 6.0 <= share.own.high)
}
