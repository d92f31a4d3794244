import random
import sensitivity { Group, Outcome, Report, Run, Setup, Study }
import /test/helpers { numbered, report_of, setup_of, two_matter }

fn sometimes_fails(run: Run) -> Outcome {
  if run.id % 37 < 2 { :failed("crashed") } else { two_matter(run) }
}

test "two of thirty inputs matter, and the rest are safe to fix" {
  report = report_of(setup_of(numbered(30), 5000), two_matter)
  expect report.shares.map(share => (share.name, share.verdict))
    == [("x1", :matters), ("x0", :matters)]
  expect report.shares[0].own.estimate.is_near(0.8, 0.06)
  expect report.shares[1].total.estimate.is_near(0.2, 0.03)
  expect report.screening[0].name == "x1" and report.screening[0].mu_star.is_near(2.0, 1e-9)
  expect report.screened_out?.verdict == :negligible
  expect report.safe_to_fix == List.filled_by(28, at => "x{at + 2}")
}

test "an interval's width follows the confidence that was asked for" {
  (confidence, critical) = each((0.8, 1.282), (0.99, 2.576))
  setup = setup_of(numbered(2), 10_000)
  usual = report_of(setup, two_matter).shares[0].own
  asked = report_of(Setup { ..setup, confidence }, two_matter).shares[0].own
  expect asked.estimate == usual.estimate
  expect ((asked.high - asked.low) / (usual.high - usual.low)).is_near(critical / 1.96, 0.02)
}

test "a lone input has all the variance" {
  report = report_of(setup_of(numbered(1), 3000), run => :value(run.values[0]))
  expect report.shares is [only] and only.own.estimate > 0.9
  expect report.screened_out is none and report.safe_to_fix.is_empty()
}

test "an interaction is told from an own effect, unless it's inside a group" {
  groups: List<Group> = [Group { name: "pair", members: ["x2", "x3"] }]
  report = report_of(setup_of(numbered(4), 20_000, groups: groups), run => {
    centered = run.values.map(value => value - 0.5)
    :value(centered[0] * centered[1] + centered[2] * centered[3])
  })

  expect report.shares.size == 3
  for share in report.shares {
    own = if share.name == "pair" { 0.5 } else { 0.0 }
    expect share.own.estimate.is_near(own, 0.05)
    expect share.interactions.estimate.is_near(0.5 - own, 0.05)
  }
}

test "opposite effects cancel only in lockstep" {
  in_lockstep = each(false, true)
  groups: List<Group> = [Group { name: "pair", members: ["x0", "x1"], in_lockstep }]
  report = report_of(setup_of(numbered(3), 1000, groups: groups), run => {
    :value(run.values[0] - run.values[1] + run.values[2])
  })

  expect report.safe_to_fix.join(" ") == if in_lockstep { "x0 x1" } else { "" }
}

test "a strong input that screening missed isn't called negligible" {
  report = report_of(setup_of(numbered(6), 2000), run => {
    :value(run.values[0] + if run.method == :sobol { run.values[5] } else { 0.0 })
  })

  expect report.screened_out is some(rest) and rest.inputs.has("x5") and rest.verdict == :matters
  expect report.safe_to_fix.is_empty()
}

test "inputs that a tight budget leaves out aren't called negligible" {
  report = report_of(setup_of(numbered(30), 411), run => :value(run.values.sum()))
  expect report.screened_out is some(rest) and rest.inputs.size == 29 and rest.verdict == :matters
}

test "inputs that are each negligible aren't fixed if they really matter together" {
  // Each has a thirtieth of the variance, so two are over the threshold.
  report = report_of(setup_of(numbered(30), 50_000), run => :value(run.values.sum()))
  expect report.shares.count(share => share.verdict == :negligible) == 30
  expect report.safe_to_fix.size == 1
}

test "results in any order, and in batches of any size, give the same report" (
  seed: Int,
  more: u8,
) {
  setup = setup_of(numbered(4), 400)
  var study = Study.new(setup), rng = random.new(seed), under_way = List<Run>(), next = 0
  loop {
    // Stragglers from screening mix with the second stage's runs.
    fresh = study.pending(from: next)
    if fresh.last() is some(last) { next = last.id + 1 }
    under_way.append(fresh)
    if under_way.is_empty() { break }

    rng.shuffle(edit under_way)
    for _ in 0..=Int(more) {
      run = under_way.pop() else break
      study.record(run.id, sometimes_fails(run))
    }
  }

  expect study.report() == report_of(setup, sometimes_fails)
}

test "a second failure in a block that's never asked for changes only the list of failures" {
  setup = setup_of(numbered(4), 500)
  one_by_one = report_of(setup, sometimes_fails, batch: 1)
  all_at_once = report_of(setup, sometimes_fails)
  expect one_by_one.failures.size < all_at_once.failures.size
  expect one_by_one == Report { ..all_at_once, failures: one_by_one.failures }
}

test "each failed run is reported, and nothing else in its block has any effect" {
  setup = setup_of(numbered(4), 500)  // Both stages have blocks of five.
  report = report_of(setup, sometimes_fails)
  failed = List.filled_by(500, id => id).filter(id => id % 37 < 2)
  expect report.failures.map(failure => failure.run.id) == failed
  expect report.failures.map(failure => failure.block_start) == failed.map(id => id / 5 * 5)
  expect report.failures.all(failure => failure.reason == "crashed" and failure.block_size == 5)

  lost = Set.of(failed.map(id => id / 5))
  expect report.blocks_planned == 80 and report.blocks_used == 80 - lost.count(block => block >= 20)
  expect report == report_of(setup, run => {
    if lost.has(run.id / 5) and not failed.has(run.id) { :value(1e9) } else { sometimes_fails(run) }
  })
}

test "screening finds a linear model's slopes, whichever of its blocks fail" (failing: List<u8>) {
  // Screening has runs 0 to 299, so some of its blocks survive.
  report = report_of(setup_of(numbered(2), 1500), run => {
    if failing.any(id => id == run.id) { :failed("crashed") } else { two_matter(run) }
  })

  for at, slope in [2.0, 1.0] {
    expect report.screening[at].mu is some(mu) and mu.is_near(slope, 1e-9)
  }
}

test "if all of screening fails, every input is measured" {
  report = report_of(setup_of(numbered(4), 1000), run => {
    if run.method == :morris { :failed("no license") } else { two_matter(run) }
  })

  expect report.screening.is_empty()
  expect report.shares.map(share => share.name) == ["x1", "x0", "x2", "x3"]
}

test "there's no report until the study is done, or if it has nothing to go on" {
  var study = Study.new(setup_of(numbered(4), 500))
  for _ in 0..2 {
    expect study.report() fails sensitivity.Unfinished {}
    for run in study.pending() { study.record(run.id, :value(F64.nan())) }
  }

  expect study.report() fails :too_few_blocks(0)
  expect study.failures().size == 496
  expect report_of(setup_of(numbered(4), 500), _ => :value(3.0)) fails :no_variation
}
