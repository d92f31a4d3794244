// Laws about several calls. This file is only here for its proofs.
import ./src/ledger { Ledger, Outcome }

// Swapping two results that arrive one after the other changes neither the outcomes that are kept
// nor the blocks that are dropped. Such swaps lead from any order to any other.
pub fn swap_arrivals(start: Ledger, a: (Int, Outcome), b: (Int, Outcome)) -> ProofOnly<Bool> {
  require a.0 != b.0

  claim if succeeds { result }

  var forward = copy start, backward = copy start
  forward.record(a.0, a.1)
  forward.record(b.0, b.1)
  backward.record(b.0, b.1)
  backward.record(a.0, a.1)
  proof_only(
    (every run: Int {
      identical(forward.outcomes.get(run), backward.outcomes.get(run))
    }) and every block: Int { forward.dropped.has(block) == backward.dropped.has(block) },
  )
}
