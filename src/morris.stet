// Morris screening, which decides from a few blocks which factors are worth a share of their own.
//
// A factor's *elementary effect* in a block is the change in the output when it moves, divided by
// the fraction of its probability that it moved across.

import ./scale { Scale }
import ./space { Factor }

// The factors that are screened out may seem to have this much of the threshold between them. The
// rest is room for screening's error, and for the width of their interval when they're measured.
const weak_part_of_threshold = 0.25

// An elementary effect can be about 8 times the largest output, and so could overflow without this.
const headroom = 16.0

// A complete block. Its outputs are the base point's, and then one for each of its factors.
// It keeps just how far those moved, since whole points would cost memory for every input.
pub data Trial { factors: List<Int>, steps: List<F64>, outputs: List<F64> }

// A summary of the elementary effects of an input or a group, in the output's own unit.
pub data Effect {
  name: Text,
  // This is their mean size, which says how much the input matters.
  mu_star: F64,
  // These are their mean and standard deviation. A large sigma shows curvature or interactions. A
  // group whose members move in different directions has neither.
  mu: F64?,
  sigma: F64?,
}

// Which factors get a share of their own. Both lists hold their indexes.
pub data Selection { kept: List<Int>, screened_out: List<Int> }

pub data Findings { effects: List<Effect>, selection: Selection }

// The factors' indexes, from the strongest to the weakest. Those after the first `strong` are weak.
type Ranking { order: List<Int>, strong: Size }
  claim every factor in 0..@order.size { @order.has(factor) }

// Screens out the weakest factors, apart from any that are always measured. They share one of the
// `max_shares` that can be measured.
pub fn screen(factors: [Factor], trials: [Trial], threshold: F64, max_shares: Int) -> Findings {
  require max_shares >= 1

  claim result.selection.keeps_always_measured(factors)

  // One block is too little to say how strong the strongest factors are.
  by_factor = shrunk_effects(factors.size, if trials.size < 2 { [] } else { trials })
  selection = select(factors, rank(weights_of(by_factor), threshold), max_shares)
  Findings { effects: summaries(factors, by_factor), selection }
}

// Returns the factors that each measured share covers. Those that were screened out come last.
pub fn Selection.shares(self) -> List<List<Int>> {
  var shares: List<List<Int>> = @kept.map(factor => List.filled(1, factor))
  if not @screened_out.is_empty() { shares.push(@screened_out) }
  shares
}

// Returns each factor's elementary effects, divided by `headroom`.
fn shrunk_effects(factors: Size, trials: [Trial]) -> List<List<F64>> {
  var by_factor = List.filled(factors, List<F64>())
  for trial in trials {
    for slot, at in trial.factors {
      change = trial.outputs[slot + 1] / headroom - trial.outputs[0] / headroom
      by_factor[at].push(change / trial.steps[slot])
    }
  }

  by_factor
}

// The largest mu* comes first. A factor with a single effect has no sigma, and is left out.
fn summaries(factors: [Factor], by_factor: [List<F64>]) -> List<Effect> {
  var effects = List<Effect>()
  for at, shrunk in by_factor {
    if shrunk.size >= 2 { effects.push(summarize(factors[at], shrunk)) }
  }

  effects.sort_by(effect => -effect.mu_star)
  effects
}

// Each summary has its own scale, or one huge effect would zero the others.
fn summarize(factor: Factor, shrunk: [F64]) -> Effect {
  scale = Scale.fitting([shrunk])
  elementary = shrunk.map(effect => scale.apply(effect) * headroom)
  mu_star = scale.undo(mean(elementary.map(effect => effect.abs())))
  if factor.axes.size > 1 {
    return Effect { name: factor.name, mu_star, mu: none, sigma: none }
  }

  mu = mean(elementary)
  variance = elementary.sum(effect => (effect - mu).powi(2)) / F64(elementary.size - 1)
  Effect { name: factor.name, mu_star, mu: scale.undo(mu), sigma: scale.undo(variance.sqrt()) }
}

// A factor's weight is its mean squared effect, which unlike mu* is roughly in proportion to its
// total effect. It has none if failures left no evidence about it. A single effect is enough, since
// a wrong weight shows up when the factors that were screened out are measured, while keeping a
// factor makes every block longer.
fn weights_of(by_factor: [List<F64>]) -> List<F64?> {
  scale = Scale.fitting(by_factor.map(shrunk => shrunk[..]))
  by_factor.map(shrunk => {
    if shrunk.is_empty() { none } else { mean(shrunk.map(effect => scale.apply(effect).powi(2))) }
  })
}

// A factor that's always measured is ranked like any other, so that it doesn't change which of the
// others are weak.
fn rank(known: [F64?], threshold: F64) -> Ranking {
  allowed = known.filter_map(weight => weight).sum() * threshold * weak_part_of_threshold

  // A factor with no weight counts as just too strong to screen out, unless the budget has to.
  weights = known.map(weight => weight else allowed)
  order = List
    .filled_by(weights.size, factor => factor)
    .sorted_by(factor => (-weights[factor], known[factor] is not none))
  var strong = order.size, weak_weight = 0.0
  while strong > 0 and weak_weight + weights[order[strong - 1]] < allowed {
    strong -= 1
    weak_weight += weights[order[strong]]
  }

  Ranking { order, strong }
}

// Keeps the factors that are always measured, and then as many strong ones as there are shares for.
fn select(factors: [Factor], ranking: Ranking, max_shares: Int) -> Selection {
  require ranking.order.size == factors.size

  claim result.keeps_always_measured(factors)

  others = ranking.order.filter(at => not factors[at].is_always_measured)
  var others_kept = ranking.order[..ranking.strong].count(at => not factors[at].is_always_measured)

  // Screening out n factors saves n - 1 shares, so it's no use to screen out just one.
  shares_short = factors.size - max_shares
  if shares_short > 0 {
    others_kept = min(others_kept, others.size - (shares_short + 1))
  }

  if others_kept == others.size - 1 { others_kept = others.size }

  screened_out = Set.of(others[others_kept..])
  kept = ranking.order.filter(at => not screened_out.has(at))
  prove every at, factor in factors {
    if factor.is_always_measured { not screened_out.has(at) }
  }

  Selection { kept, screened_out: screened_out.keys().sorted() }
}

fn mean(numbers: [F64]) -> F64 { numbers.sum() / F64(numbers.size) }

// Whether each factor that's always measured is kept.
pub spec fn Selection.keeps_always_measured(self, factors: [Factor]) -> Bool {
  opaque
  every at, factor in factors {
    if factor.is_always_measured { @kept.has(at) }
  }
}
