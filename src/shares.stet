// Judges each measured share against the threshold, and chooses the inputs to hold fixed.

import ./sobol { Indices, Interval }

// Says whether a total effect's interval is wholly below the threshold, wholly at or above it, or
// neither. A larger budget narrows the interval.
pub type Verdict = negligible | matters | undecided

// The part of the output's variance that's due to an input, or to several taken as one.
pub data Share {
  name: Text,
  inputs: List<Text>,
  // This is what they explain by themselves, which is Sobol's first-order index.
  own: Interval,
  // This is what they explain only together with other inputs.
  interactions: Interval,
  total: Interval,
  verdict: Verdict,
}

pub fn judge(name: Str, inputs: [Text], indices: Indices, threshold: F64) -> Share {
  Indices { own, interactions, total } = indices
  Share { name, inputs, own, interactions, total, verdict: verdict(total, threshold) }
}

fn verdict(total: Interval, threshold: F64) -> Verdict {
  claim (result is :negligible) == (total.high < threshold)
  claim (result is :matters) == (total.low >= threshold)

  if total.high < threshold {
    :negligible
  } else if total.low >= threshold {
    :matters
  } else {
    :undecided
  }
}

// Returns inputs whose total effect is below the threshold even when they're all fixed at once.
// That effect is at most the sum of their shares' totals. Those that cost least for each input are
// taken first.
pub fn safe_to_fix(shares: [Share], threshold: F64) -> List<Text> {
  claim every name in result { shares.any(share => share.clears(name, threshold)) }

  var inputs = List<Text>(), combined = 0.0
  for share in shares.sorted_by(share => share.total.high / F64(share.inputs.size)) {
    invariant combined >= 0.0
    invariant every name in inputs { shares.any(one => one.clears(name, threshold)) }

    if combined + share.total.high < threshold {
      prove share.total.high < threshold
      prove shares.has(share)
      prove every name in share.inputs { share.clears(name, threshold) }
      combined += share.total.high
      inputs.extend(share.inputs)
    }
  }

  inputs
}

// Whether this share shows that an input's total effect is below the threshold.
pub spec fn Share.clears(self, input: Text, threshold: F64) -> Bool {
  @inputs.has(input) and @total.high < threshold
}
