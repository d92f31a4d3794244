// Keeps the results of one stage. Everything is read out in order of id, so the order in which the
// results arrived leaves no trace.

import ./budget { Layout }

// How a run ended. A value that's NaN or infinite counts as a failure.
pub type Outcome = value(F64) | failed(reason: Text)

pub type RunError = unknown_run(id: Int) | conflicting_outcome(id: Int)

RunError is Shown {
  fn text(self) -> Text {
    match self {
      :unknown_run(id) => "run {id} hasn't been planned"
      :conflicting_outcome(id) => "run {id} already has a different outcome"
    }
  }
}

// The outputs of a block whose runs all gave a value.
pub data Complete { block: Int, outputs: List<F64> }

pub type Ledger {
  pub readonly layout: Layout,
  pub readonly outcomes: Map<Int, Outcome> = Map(),
  // The runs that failed are kept apart, so that listing them needn't look at the others.
  failed: Set<Int> = Set(),
  // These are the blocks in which a run failed.
  pub readonly lost: Set<Int> = Set(),
  // This is the lowest id that's pending, or the layout's end.
  first_pending: Int,
}
  claim every run, _ in @outcomes { @layout.has(run) }
  claim every _, outcome in @outcomes {
    if outcome is :value(output) { output.is_finite() and not identical(output, -0.0) }
  }
  claim every run, outcome in @outcomes {
    if outcome is :failed(_) { @failed.has(run) }
  }
  claim every run in @failed { @outcomes.get(run) is some(:failed(_)) }
  // A block is lost just when one of its runs has failed.
  claim every run, outcome in @outcomes {
    if outcome is :failed(_) { @lost.has(@layout.block_of(run)) }
  }
  claim every block in @lost { @has_failure_in(block) }
  claim @layout.first_run <= @first_pending <= @layout.end()
  claim @is_done() or @is_pending(@first_pending)
  claim every run in @layout.first_run..@first_pending { not @is_pending(run) }

pub fn Ledger.new(layout: Layout) -> Ledger {
  claim result.layout == layout and result.outcomes.is_empty()

  Ledger { layout, first_pending: layout.first_run }
}

// Keeps a run's outcome. The same one may come again, as it can from a job queue. A different one
// is refused, since keeping either silently would make the answer depend on their order.
pub fn Ledger.record(edit self, run: Int, outcome: Outcome) fails RunError {
  spec is_conflict = (old @outcomes).get(run) is some(earlier) and earlier != outcome.as_kept()
  spec is_failure = not (outcome is :value(output) and output.is_finite())

  claim fails == (not @layout.has(run) or is_conflict)
  claim if fails { identical(self, old self) }
  claim if succeeds { identical(@outcomes.get(run), some(outcome.as_kept())) }

  // A repeat changes no outcome.
  claim if (old @outcomes).get(run) is some(earlier) {
    identical(@outcomes.get(run), some(earlier))
  }

  claim @layout == old @layout
  claim every other: Int {
    other == run or identical(@outcomes.get(other), (old @outcomes).get(other))
  }

  // A failure loses its own block, and no other.
  claim if succeeds {
    every block: Int {
      @lost.has(block)
        == ((old @lost).has(block) or (is_failure and block == @layout.block_of(run)))
    }
  }

  if not @layout.has(run) { fail :unknown_run(run) }
  kept = outcome.as_kept()
  if @outcomes.get(run) is some(earlier) and earlier != kept { fail :conflicting_outcome(run) }

  if kept is :failed(_) {
    @failed.add(run)
    @lost.add(@layout.block_of(run))
  }

  @outcomes[run] = kept

  // This can't call `is_pending`, since the type's claims don't hold until it ends.
  while @first_pending < @layout.end() {
    if not @outcomes.has(@first_pending) and not @lost.has(@layout.block_of(@first_pending)) {
      break
    }

    @first_pending += 1
  }
}

// 0 and -0 are equal, so either is accepted as a repeat of the other. They're kept alike, or the
// order of the two would leave a trace.
pub fn Outcome.as_kept(self) -> Outcome {
  claim if self is :value(output) and output.is_finite() {
    result == self
  } else {
    result is :failed(_)
  }

  claim if self is :failed(_) { result == self }

  match self {
    :value(output) if not output.is_finite() => :failed("the output was {output}")
    :value(output) if output == 0.0 => :value(0.0)
    else => self
  }
}

pub fn Ledger.is_done(self) -> Bool { @first_pending >= @layout.end() }

// Nobody has to evaluate the rest of a lost block.
fn Ledger.is_pending(self, run: Int) -> Bool {
  not @outcomes.has(run) and not @lost.has(@layout.block_of(run))
}

// Returns the first ids, from `from` on, whose outcomes are still needed.
pub fn Ledger.pending(self, from: Int, limit: Size) -> List<Int> {
  claim every run in result { run >= from and @layout.has(run) and @is_pending(run) }
  claim every at in 1..result.size { result[at - 1] < result[at] }
  claim result.size <= limit
  claim every run in @layout.first_run..@layout.end() {
    if run >= from and @is_pending(run) {
      result.has(run) or (result.size == limit and every given in result { given < run })
    }
  }

  var runs = List<Int>()
  for run in max(from, @first_pending)..@layout.end() {
    if runs.size == limit { break }
    if @is_pending(run) { runs.push(run) }
  }

  runs
}

// Returns each block whose runs all gave a value, once and in order.
pub fn Ledger.complete_blocks(self) -> List<Complete> {
  claim @are_complete_blocks(result)

  // Once it's done, the only blocks that are missing are those with a failed run.
  claim if @is_done() { result.map(found => found.block) == @surviving_blocks() }

  var complete = List<Complete>()
  for block in 0..@layout.blocks {
    if @outputs_of(block) is some(outputs) { complete.push(Complete { block, outputs }) }
  }

  // Without this step, the second claim takes a long search.
  proof if @is_done() {
    filter_same(
      range_list(0, @layout.blocks),
      block => @is_complete(block),
      block => not @has_failure_in(block),
    )
  }

  complete
}

// This moves the outputs, where `map` would copy them all.
pub fn into_outputs(take blocks: List<Complete>) -> List<List<F64>> {
  claim identical(result, (old blocks).map(found => found.outputs))

  var outputs = List<List<F64>>()
  for found in take blocks { outputs.push(found.outputs) }
  outputs
}

// Returns none unless every run of the block gave a value.
fn Ledger.outputs_of(self, block: Int) -> List<F64>? {
  claim (result is not none) == @is_complete(block)
  claim if result is some(found) { @has_outputs(block, found) }

  start = @layout.start_of(block)
  var outputs = List<F64>()
  for slot in 0..@layout.block_size {
    some(:value(output)) = @outcomes.get(start + slot) else return none
    outputs.push(output)
  }

  outputs
}

// Returns whether each block was lost.
pub fn Ledger.losses(self) -> List<Bool> {
  claim result.size == @layout.blocks
  claim every block, is_lost in result { is_lost == @has_failure_in(block) }

  List.filled_by(@layout.blocks, block => @lost.has(block))
}

// Returns the id and the reason of each failed run, once and in order.
pub fn Ledger.failures(self) -> List<(Int, Text)> {
  claim every run, outcome in @outcomes {
    if outcome is :failed(reason) { result.has((run, reason)) }
  }

  claim every failure in result {
    @outcomes.get(failure.0) is some(:failed(reason)) and reason == failure.1
  }

  claim every at in 1..result.size { result[at - 1].0 < result[at].0 }

  var failures = List<(Int, Text)>()
  for run in @failed {
    invariant every j in 0..failures.size {
      every i in 0..j { failures[i].0 != failures[j].0 }
    }

    :failed(reason) = @outcomes[run] else panic("each of these runs has failed")
    failures.push((run, reason))
  }

  failures.sort_by(failure => failure.0)
  failures
}

// Whether every run of the block gave a value.
pub spec fn Ledger.is_complete(self, block: Int) -> Bool {
  first = @layout.first_run + block * @layout.block_size
  every run in first..first + @layout.block_size { @outcomes.get(run) is some(:value(_)) }
}

pub spec fn Ledger.has_failure(self) -> Bool {
  any _, outcome in @outcomes { outcome is :failed(_) }
}

pub spec fn Ledger.has_failure_in(self, block: Int) -> Bool {
  first = @layout.first_run + block * @layout.block_size
  any run in first..first + @layout.block_size { @outcomes.get(run) is some(:failed(_)) }
}

// Whether these are the values that the block's runs gave, in order of id.
pub spec fn Ledger.has_outputs(self, block: Int, outputs: [F64]) -> Bool {
  first = @layout.first_run + block * @layout.block_size
  outputs.size == @layout.block_size and every slot, output in outputs {
    @outcomes.get(first + slot) is some(:value(recorded)) and identical(recorded, output)
  }
}

// Whether these are the blocks whose runs all gave a value, once each and in order.
pub spec fn Ledger.are_complete_blocks(self, blocks: [Complete]) -> Bool {
  blocks.map(found => found.block)
      == range_list(0, @layout.blocks).filter(block => @is_complete(block))
    and every found in blocks { @has_outputs(found.block, found.outputs) }
}

pub spec fn Ledger.surviving_blocks(self) -> [Int] {
  range_list(0, @layout.blocks).filter(block => not @has_failure_in(block))
}

// Returns the outcome of each surviving block's first run.
pub spec fn Ledger.surviving_bases(self) -> [Outcome?] {
  @surviving_blocks().map(block => @outcomes.get(@layout.first_run + block * @layout.block_size))
}

// Whether these are the outputs of each block in which no run failed, once each and in order.
pub spec fn Ledger.are_surviving_outputs(self, blocks: [List<F64>]) -> Bool {
  surviving = @surviving_blocks()
  blocks.size == surviving.size
    and every at, outputs in blocks { @has_outputs(surviving[at], outputs) }
}
