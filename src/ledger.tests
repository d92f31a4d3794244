// Its three blocks are runs 10 and 11, 12 and 13, and 14 and 15.
fn small_ledger() -> Ledger {
  Ledger.new(Layout { first_run: 10, block_size: 2, blocks: 3 })
}

fn outputs_in(ledger: Ledger) -> List<List<F64>> { into_outputs(ledger.complete_blocks()) }

test "outputs are read in the order of their ids" {
  var ledger = small_ledger()
  for run in [15, 10, 12, 14, 11, 13] {
    expect not ledger.is_done()
    ledger.record(run, :value(F64(run)))
  }

  expect ledger.is_done()
  expect outputs_in(ledger) == [[10.0, 11.0], [12.0, 13.0], [14.0, 15.0]]
}

test "a failed run removes its block, whose other runs are no longer asked for" {
  var ledger = small_ledger()
  ledger.record(12, :failed("diverged"))
  expect ledger.pending(0, 9) == [10, 11, 14, 15]
  expect ledger.pending(11, 2) == [11, 14]
  for run in ledger.pending(0, 9) { ledger.record(run, :value(F64(run))) }
  expect ledger.is_done()

  ledger.record(13, :value(13.0))  // It was already under way.
  expect ledger.complete_blocks()
    == [Complete { block: 0, outputs: [10.0, 11.0] }, Complete { block: 2, outputs: [14.0, 15.0] }]
  expect ledger.failures() == [(12, "diverged")]
}

test "an output that isn't finite is a failure" {
  var ledger = small_ledger()
  ledger.record(14, :value(F64.infinity()))
  for _ in 0..2 { ledger.record(10, :value(F64.nan())) }
  expect ledger.failures() == [(10, "the output was NaN"), (14, "the output was Infinity")]
}

test "a repeat is accepted, but not a different outcome or a run from elsewhere" {
  var ledger = small_ledger()
  ledger.record(11, :value(1.0))
  before = ledger
  ledger.record(11, :value(1.0))
  expect ledger.record(11, :value(2.0)) fails :conflicting_outcome(11)
  expect ledger.record(11, :failed("late")) fails :conflicting_outcome(11)
  expect ledger.record(each(Int.min_value(), 9, 16), :value(1.0)) fails :unknown_run(_)
  expect ledger == before
}

test "zero is kept the same way, whichever of its signs comes last" {
  var ledger = small_ledger()
  for zero in each([0.0, -0.0], [-0.0, 0.0]) { ledger.record(10, :value(zero)) }
  ledger.record(11, :value(1.0))
  expect outputs_in(ledger)[0][0].bits() == 0
}

type RunId = Int where 10 <= it < 16

test "it agrees with a plain list of results" (arrived: List<RunId>, bad: List<RunId>) {
  var ledger = small_ledger()
  for run in arrived {
    ledger.record(run, if bad.has(run) { :failed("bad") } else { :value(F64(run)) })
  }

  all = [10, 11, 12, 13, 14, 15]
  failed = all.filter(run => arrived.has(run) and bad.has(run))
  good = all.filter(run => arrived.has(run) and not bad.has(run))
  pending =
    all.filter(run => not arrived.has(run) and not failed.any(other => other / 2 == run / 2))
  complete = [10, 12, 14].filter(run => good.has(run) and good.has(run + 1))
  expect ledger.failures().map(failure => failure.0) == failed
  expect ledger.pending(0, 9) == pending and ledger.is_done() == pending.is_empty()
  expect outputs_in(ledger).map(outputs => outputs[0]) == complete.map(run => F64(run))
}
