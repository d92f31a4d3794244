// Why a report depends on nothing but the failures and the outputs of the surviving blocks.
part of sensitivity

// Nothing from a failed run's block has any effect, in either stage. Nor has anything else about
// how the outcomes came in.
pub proof fn same_report(a: Study, b: Study) {
  require a.has_start_of(b), a.agrees_with(b), a.is_done()

  claim b.is_done()
  claim a.has_report() == b.has_report()
  claim if a.report() returns first {
    if b.report() returns second { identical(first, second) }
  }

  same_progress(a.screening.ledger, b.screening.ledger)
  if a.measuring is some(x) and b.measuring is some(y) {
    same_complete_blocks(a.screening.ledger, b.screening.ledger, x.screened, y.screened)
    prove identical(x.selection, y.selection) and identical(x.stage.plan, y.stage.plan)
    same_complete_blocks(
      a.screening.ledger,
      b.screening.ledger,
      a.screening.ledger.complete_blocks(),
      b.screening.ledger.complete_blocks(),
    )
    same_progress(x.stage.ledger, y.stage.ledger)
    same_bases(x.stage.ledger, y.stage.ledger)
    same_complete_blocks(
      x.stage.ledger,
      y.stage.ledger,
      x.stage.ledger.complete_blocks(),
      y.stage.ledger.complete_blocks(),
    )
    same_losses(a.screening.ledger, b.screening.ledger)
    same_losses(x.stage.ledger, y.stage.ledger)
    same_failures(a, b, a.failures(), b.failures())
  }
}

spec fn ledgers_agree(a: Ledger, b: Ledger) -> Bool {
  a.layout == b.layout and every run in a.layout.first_run..a.layout.end() {
    identical(a.outcomes.get(run), b.outcomes.get(run))
      or (a.has_failure_in((run - a.layout.first_run) / a.layout.block_size)
        and a.outcomes.get(run) is not some(:failed(_))
        and b.outcomes.get(run) is not some(:failed(_)))
  }
}

proof fn same_progress(a: Ledger, b: Ledger) {
  require ledgers_agree(a, b), a.is_done()

  claim b.is_done()
}

proof fn same_losses(a: Ledger, b: Ledger) {
  require ledgers_agree(a, b)

  claim identical(a.losses(), b.losses())
}

proof fn same_bases(a: Ledger, b: Ledger) {
  require ledgers_agree(a, b)

  claim identical(a.surviving_bases(), b.surviving_bases())

  filter_same(
    range_list(0, a.layout.blocks),
    block => not a.has_failure_in(block),
    block => not b.has_failure_in(block),
  )
  prove every block in a.surviving_blocks() {
    identical(
      a.outcomes.get(a.layout.first_run + block * a.layout.block_size),
      b.outcomes.get(b.layout.first_run + block * b.layout.block_size),
    )
  }
}

proof fn same_complete_blocks(a: Ledger, b: Ledger, of_a: [Complete], of_b: [Complete]) {
  require ledgers_agree(a, b), a.are_complete_blocks(of_a), b.are_complete_blocks(of_b)

  claim identical(of_a, of_b)

  prove every block in 0..a.layout.blocks { a.is_complete(block) == b.is_complete(block) }

  filter_same(
    range_list(0, a.layout.blocks),
    block => a.is_complete(block),
    block => b.is_complete(block),
  )
  prove of_a.size == of_b.size
  prove every at in 0..of_a.size {
    of_a[at].block == of_b[at].block
      and 0 <= of_a[at].block < a.layout.blocks
      and a.is_complete(of_a[at].block)
  }

  prove every at in 0..of_a.size { identical(of_a[at].outputs, of_b[at].outputs) }
}

proof fn same_failures(a: Study, b: Study, of_a: [Failure], of_b: [Failure]) {
  require a.has_start_of(b), a.agrees_with(b)
  require a.measuring is some(x)
    and b.measuring is some(y)
    and identical(x.stage.plan, y.stage.plan)
  require a.are_its_failures(of_a), b.are_its_failures(of_b)

  claim identical(of_a, of_b)

  same_members_sorted(of_a, of_b, (left, right) => left.run.id < right.run.id)
}

// Outcomes that come after a stage is done don't change which of its blocks are complete.
proof fn stragglers_complete_nothing(was: Ledger, now: Ledger, blocks: [Complete]) {
  require was.is_done(), now.layout == was.layout, was.are_complete_blocks(blocks)
  require every run, outcome in was.outcomes { identical(now.outcomes.get(run), some(outcome)) }

  claim now.are_complete_blocks(blocks)

  prove every block in 0..was.layout.blocks {
    was.is_complete(block) == not was.has_failure_in(block)
  }

  prove every block in 0..was.layout.blocks { was.is_complete(block) == now.is_complete(block) }

  filter_same(
    range_list(0, was.layout.blocks),
    block => was.is_complete(block),
    block => now.is_complete(block),
  )
}
