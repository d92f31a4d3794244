// Counts how often a share's intervals hold the truth, over many studies. Each script works out its
// own models' truths.
import sensitivity { Interval, Share }

// A share's exact effects. `rounding` is how far off the arithmetic that found them may be.
pub data Truth { own: F64, total: F64, rounding: F64 = 0.0 }

// The fraction of studies in which an interval held, and its mean width. Both matter, since an
// interval from 0 to 1 would never miss.
pub data Score { held: F64, width: F64 }

pub data Coverage { total: Score, own: Score, interactions: Score }

// There's one share from each study.
pub fn Coverage.of(shares: [Share], truth_of: fn(Share) -> Truth) -> Coverage {
  require not shares.is_empty()

  truths = shares.map(share => truth_of(share))
  Coverage {
    total: score(shares, truths, (share, truth) => (share.total, truth.total)),
    own: score(shares, truths, (share, truth) => (share.own, truth.own)),
    interactions: score(
      shares,
      truths,
      (share, truth) => (share.interactions, truth.total - truth.own),
    ),
  }
}

// Returns how often the worst of all their intervals held, and the mean width of them all.
pub fn overall(coverages: [Coverage]) -> Score {
  var scores = List<Score>()
  for one in coverages { scores.extend([one.total, one.own, one.interactions]) }
  Score {
    held: scores.map(one => one.held).min() else panic("there were no intervals"),
    width: scores.sum(one => one.width) / F64(scores.size),
  }
}

// `pick` returns one of a share's intervals, and the value that it should hold.
fn score(shares: [Share], truths: [Truth], pick: fn(Share, Truth) -> (Interval, F64)) -> Score {
  var held = 0, width = 0.0
  for at, truth in truths {
    (found, exact) = pick(shares[at], truth)
    if found.low - truth.rounding <= exact <= found.high + truth.rounding { held += 1 }
    width += found.high - found.low
  }

  Score { held: F64(held) / F64(shares.size), width: width / F64(shares.size) }
}
