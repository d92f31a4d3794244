// Why a report depends on nothing but the failures and the outputs of the surviving blocks.
part of sensitivity

// Two finished studies of one model differ at most in their lists of failures, whichever runs of
// the lost blocks each one evaluated.
pub proof fn same_findings(a: Study, b: Study) {
  require a.has_start_of(b), a.is_done(), b.is_done()
  require every id: Int {
    a.outcome(id) is none or b.outcome(id) is none or identical(a.outcome(id), b.outcome(id))
  }

  claim a.has_report() == b.has_report()
  claim if a.report() returns first {
    if b.report() returns second {
      identical(first, Report { ..second, failures: first.failures })
    }
  }

  done_ledgers_agree(a.screening.ledger, b.screening.ledger)
  if a.measuring is some(x) and b.measuring is some(y) {
    same_complete_blocks(
      a.screening.ledger, b.screening.ledger, x.screening_blocks, y.screening_blocks,
    )
    prove identical(x.findings, y.findings) and identical(x.plan, y.plan)
    done_ledgers_agree(x.ledger, y.ledger)
    same_but_for_failures(a, b)
  }
}

// No output from a failed run's block has any effect, in either stage. Nor has anything else about
// how the outcomes came in.
pub proof fn same_report(a: Study, b: Study) {
  require a.has_start_of(b), a.agrees_with(b), a.is_done()

  claim b.is_done()
  claim a.has_report() == b.has_report()
  claim if a.report() returns first {
    if b.report() returns second { identical(first, second) }
  }

  same_progress(a.screening.ledger, b.screening.ledger)
  if a.measuring is some(x) and b.measuring is some(y) {
    same_complete_blocks(
      a.screening.ledger, b.screening.ledger, x.screening_blocks, y.screening_blocks,
    )
    same_progress(x.ledger, y.ledger)
    same_but_for_failures(a, b)
    same_failures(a, b, a.failures(), b.failures())
  }
}

proof fn same_but_for_failures(a: Study, b: Study) {
  require a.has_start_of(b), a.is_done(), b.is_done()
  require ledgers_agree(a.screening.ledger, b.screening.ledger)
  require a.measuring is some(x)
    and b.measuring is some(y)
    and identical((x.findings, x.plan), (y.findings, y.plan))
    and ledgers_agree(x.ledger, y.ledger)

  claim a.has_report() == b.has_report()
  claim if a.report() returns first {
    if b.report() returns second {
      identical(first, Report { ..second, failures: first.failures })
    }
  }

  if a.measuring is some(x) and b.measuring is some(y) {
    same_evidence(a.screening.ledger, b.screening.ledger)
    same_evidence(x.ledger, y.ledger)
    same_bases(x.ledger, y.ledger)
  }
}

// Whether two ledgers differ only in blocks that both have lost.
spec fn ledgers_agree(a: Ledger, b: Ledger) -> Bool {
  a.layout == b.layout and every run in a.layout.first_run..a.layout.end() {
    block = (run - a.layout.first_run) / a.layout.block_size
    identical(a.outcomes.get(run), b.outcomes.get(run))
      or (a.has_failure_in(block) and b.has_failure_in(block))
  }
}

proof fn done_ledgers_agree(a: Ledger, b: Ledger) {
  require a.layout == b.layout, a.is_done(), b.is_done()
  require every run, outcome in a.outcomes {
    if b.outcomes.get(run) is some(other) { identical(outcome, other) }
  }

  claim ledgers_agree(a, b)

  prove every block in a.lost { b.lost.has(block) }
  prove every block in b.lost { a.lost.has(block) }
}

proof fn same_progress(a: Ledger, b: Ledger) {
  require a.layout == b.layout, a.is_done()
  require every run in a.layout.first_run..a.layout.end() {
    identical(a.outcomes.get(run), b.outcomes.get(run))
      or (a.has_failure_in((run - a.layout.first_run) / a.layout.block_size)
        and a.outcomes.get(run) is not some(:failed(_))
        and b.outcomes.get(run) is not some(:failed(_)))
  }

  claim ledgers_agree(a, b)
  claim b.is_done()
}

proof fn same_evidence(a: Ledger, b: Ledger) {
  require ledgers_agree(a, b)

  claim identical(a.losses(), b.losses())
  claim identical(a.complete_blocks(), b.complete_blocks())

  same_complete_blocks(a, b, a.complete_blocks(), b.complete_blocks())
}

proof fn same_bases(a: Ledger, b: Ledger) {
  require ledgers_agree(a, b)

  claim identical(a.surviving_bases(), b.surviving_bases())

  filter_same(
    range_list(0, a.layout.blocks),
    block => not a.has_failure_in(block),
    block => not b.has_failure_in(block),
  )
  prove every block in a.surviving_blocks() {
    identical(
      a.outcomes.get(a.layout.first_run + block * a.layout.block_size),
      b.outcomes.get(b.layout.first_run + block * b.layout.block_size),
    )
  }
}

proof fn same_complete_blocks(a: Ledger, b: Ledger, of_a: [Complete], of_b: [Complete]) {
  require ledgers_agree(a, b), a.are_complete_blocks(of_a), b.are_complete_blocks(of_b)

  claim identical(of_a, of_b)

  filter_same(
    range_list(0, a.layout.blocks),
    block => a.is_complete(block),
    block => b.is_complete(block),
  )
  prove of_a.size == of_b.size
  prove every at in 0..of_a.size {
    of_a[at].block == of_b[at].block
      and 0 <= of_a[at].block < a.layout.blocks
      and a.is_complete(of_a[at].block)
  }

  prove every at in 0..of_a.size { identical(of_a[at].outputs, of_b[at].outputs) }
}

proof fn same_failures(a: Study, b: Study, of_a: [Failure], of_b: [Failure]) {
  require a.has_start_of(b), a.agrees_with(b)
  require a.measuring is some(x) and b.measuring is some(y) and identical(x.plan, y.plan)
  require a.are_its_failures(of_a), b.are_its_failures(of_b)

  claim identical(of_a, of_b)

  same_members_sorted(of_a, of_b, (left, right) => left.run.id < right.run.id)
}

// Outcomes that come after a stage is done don't change which of its blocks are complete.
proof fn stragglers_complete_nothing(was: Ledger, now: Ledger, blocks: [Complete]) {
  require was.is_done(), now.layout == was.layout, was.are_complete_blocks(blocks)
  require every run, outcome in was.outcomes { identical(now.outcomes.get(run), some(outcome)) }

  claim now.are_complete_blocks(blocks)

  prove every block in 0..was.layout.blocks {
    was.is_complete(block) == not was.has_failure_in(block)
  }

  prove every block in 0..was.layout.blocks { was.is_complete(block) == now.is_complete(block) }

  filter_same(
    range_list(0, was.layout.blocks),
    block => was.is_complete(block),
    block => now.is_complete(block),
  )
}
