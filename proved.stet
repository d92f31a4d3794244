// Laws about several calls. This file is only here for its proofs.
import ./sensitivity { Outcome, RunError, Study }

pub type Arrival = (Int, Outcome)

// The same results give the same report, whatever their order and however often each is repeated.
pub fn any_order(start: Study, first: [Arrival], second: [Arrival]) -> ProofOnly<Bool>
    fails RunError {
  proved require is_among(first, second) and is_among(second, first)

  claim if succeeds { result }

  one = after(start, first)
  other = after(start, second)

  // Both end with the same outcomes, and `same_report` needs no more than that.
  prove every id: Int { identical(one.outcome(id), other.outcome(id)) }
  proof if one.is_done() { sensitivity.same_report(one, other) }
  proof if other.is_done() { sensitivity.same_report(other, one) }
  proof_only(
    one.is_done() == other.is_done()
      and one.has_report() == other.has_report()
      and if one.report() returns a {
        if other.report() returns b { identical(a, b) }
      }
  )
}

fn after(start: Study, arrivals: [Arrival]) -> Study fails RunError {
  claim if succeeds {
    result.has_start_of(start) and has_just(result, start, arrivals)
  }

  var study = copy start
  for at, (id, outcome) in arrivals {
    invariant study.has_start_of(start) and has_just(study, start, arrivals[..at])

    study.record(id, outcome)
  }

  study
}

// Whether a study has these outcomes, and otherwise just those that it started with.
spec fn has_just(study: Study, start: Study, arrivals: [Arrival]) -> Bool {
  (every arrival in arrivals {
    arrival.1.as_kept() returns _ and identical(study.outcome(arrival.0), some(arrival.1.as_kept()))
  })
    and every id: Int {
      identical(study.outcome(id), start.outcome(id)) or any arrival in arrivals { arrival.0 == id }
    }
}

spec fn is_among(arrivals: [Arrival], others: [Arrival]) -> Bool {
  every arrival in arrivals {
    any other in others { identical(arrival, other) }
  }
}
