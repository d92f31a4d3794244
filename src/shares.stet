// Judges each measured share against the threshold, and chooses the inputs to hold fixed.

import ./intervals { Indices, Interval }

// Says whether a total effect's interval is wholly below the threshold, wholly at or above it, or
// neither. A larger budget narrows the interval.
pub type Verdict = negligible | matters | undecided

// The part of the output's variance that's due to an input, or to several taken as one.
pub data Share {
  name: Text,
  inputs: List<Text>,
  // This is what they explain by themselves, which is Sobol's first-order index.
  own: Interval,
  // This is what they explain only together with other inputs.
  interactions: Interval,
  total: Interval,
  verdict: Verdict,
}

pub fn judge(name: Str, inputs: [Text], indices: Indices, threshold: F64) -> Share {
  Indices { own, interactions, total } = indices
  Share { name, inputs, own, interactions, total, verdict: verdict(total, threshold) }
}

fn verdict(total: Interval, threshold: F64) -> Verdict {
  claim (result is :negligible) == (total.high < threshold)
  claim (result is :matters) == (total.low >= threshold)

  if total.high < threshold {
    :negligible
  } else if total.low >= threshold {
    :matters
  } else {
    :undecided
  }
}

// Returns inputs whose total effect seems below the threshold even when they're all fixed at once.
// None of them is `barred`. A share's total is still a bound on that of its other inputs.
pub fn safe_to_fix(shares: [Share], barred: Set<Text>, threshold: F64) -> List<Text> {
  require threshold > 0.0

  claim every name in result { not barred.has(name) }
  claim every name in result { shares.any(share => share.clears(name, threshold)) }
  claim stay_below_together(result, shares.map(share => without(share, barred)), threshold)

  // A share that has no inputs left mustn't use up any of the threshold.
  fixable = shares.map(share => without(share, barred)).filter(share => not share.inputs.is_empty())
  cheapest_within(fixable, threshold).flat_map(share => share.inputs)
}

pub fn without(share: Share, barred: Set<Text>) -> Share {
  claim identical(result.total, share.total)
  claim every name: Text {
    result.inputs.has(name) == (share.inputs.has(name) and not barred.has(name))
  }

  Share { ..share, inputs: share.inputs.filter(name => not barred.has(name)) }
}

// Returns shares whose upper ends add up to less than the threshold. Those that cost least for each
// input are taken first.
fn cheapest_within(shares: [Share], threshold: F64) -> List<Share> {
  require threshold > 0.0

  claim every share in result { shares.has(share) and share.total.high < threshold }
  claim result.sum(share => share.total.high) < threshold

  // The list is only empty if it has to be.
  claim result.is_empty() == every share in shares { share.total.high >= threshold }

  var chosen = List<Share>(), combined = 0.0
  by_cost = shares.sorted_by(share => share.total.high / F64(share.inputs.size))
  for at, share in by_cost {
    invariant if chosen.is_empty() {
      combined == 0.0 and every i in 0..at { by_cost[i].total.high >= threshold }
    }

    invariant 0.0 <= combined < threshold
    invariant identical(combined, chosen.sum(one => one.total.high))

    // Each share that's chosen is negligible by itself, too.
    invariant every one in chosen { shares.has(one) and one.total.high < threshold }

    if combined + share.total.high < threshold {
      prove share.total.high < threshold
      combined += share.total.high
      chosen.push(share)
    }
  }

  chosen
}

// Whether these are just the inputs of some shares whose upper ends add up to less than the
// threshold. The total effect of fixing them all is at most the sum of those shares' totals.
pub spec fn stay_below_together(inputs: [Text], shares: [Share], threshold: F64) -> Bool {
  any chosen: List<Share> {
    (every share in chosen { shares.has(share) })
      and inputs == chosen.flat_map(share => share.inputs)
      and chosen.sum(share => share.total.high) < threshold
  }
}

// Whether this share shows that an input's total effect is below the threshold.
pub spec fn Share.clears(self, input: Text, threshold: F64) -> Bool {
  @inputs.has(input) and @total.high < threshold
}
