// Morris screening, which decides from a few blocks which factors are worth a share of their own.
//
// A factor's *elementary effect* in a block is the change in the output when it moves, divided by
// the fraction of its probability that it moved across.

import ./scale { Scale }
import ./space { Factor }

// The factors that are screened out may seem to have this much of the threshold between them. The
// rest is room for screening's error, and for the width of their interval when they're measured.
const screened_part_of_threshold = 0.25

// An elementary effect can be about 8 times the largest output, and so could overflow without this.
const headroom = 16.0

// A complete block. Its outputs are the base point's, and then one for each of its factors.
// It keeps just how far those moved, since whole points would cost memory for every input.
pub data Trial { factors: List<Int>, steps: List<F64>, outputs: List<F64> }

// A summary of the elementary effects of an input or a group, in the output's own unit.
pub data Effect {
  name: Text,
  // This is their mean size, which says how much the input matters.
  mu_star: F64,
  // These are their mean and standard deviation. A large sigma shows curvature or interactions. A
  // group whose members move in different directions has neither.
  mu: F64?,
  sigma: F64?,
}

// What screening found. `kept` and `screened_out` hold the indexes of factors.
pub data Selection { effects: List<Effect>, kept: List<Int>, screened_out: List<Int> }

// Screens out the weakest factors, apart from any that are always measured. They share one of the
// `max_shares` that can be measured.
pub fn screen(factors: [Factor], trials: [Trial], threshold: F64, max_shares: Int) -> Selection {
  require max_shares >= 1

  claim result.keeps_listed(factors)

  listed =
    Set.of(List.filled_by(factors.size, at => at).filter(at => factors[at].is_always_measured))

  // One block is too little to say how strong the strongest factors are.
  if trials.size < 2 {
    return select([], List.filled(factors.size, none), threshold, max_shares, listed)
  }

  // The weights share a scale. Each summary has its own, or one huge effect would zero the others.
  by_factor = shrunk_effects(factors.size, trials)
  scale = Scale.fitting(by_factor.map(shrunk => shrunk[..]))
  var effects = List<Effect>(), weights = List<F64?>.filled(factors.size, none)
  for at, shrunk in by_factor {
    // One effect has no sigma. It does give a weight, since a wrong one shows up when the factors
    // that were screened out are measured, while keeping a factor makes every block longer.
    if shrunk.is_empty() { continue }
    if shrunk.size >= 2 { effects.push(summarize(factors[at], shrunk)) }

    // Unlike mu*, the mean square is roughly in proportion to the factor's total effect.
    weights[at] = mean(shrunk.map(effect => scale.apply(effect).powi(2)))
  }

  effects.sort_by(effect => -effect.mu_star)
  select(effects, weights, threshold, max_shares, listed)
}

// Returns the factors that each measured share covers. Those that were screened out come last.
pub fn Selection.shares(self) -> List<List<Int>> {
  var shares: List<List<Int>> = @kept.map(factor => List.filled(1, factor))
  if not @screened_out.is_empty() { shares.push(@screened_out) }
  shares
}

// Returns each factor's elementary effects, divided by `headroom`.
fn shrunk_effects(factors: Size, trials: [Trial]) -> List<List<F64>> {
  var by_factor = List.filled(factors, List<F64>())
  for trial in trials {
    for slot, at in trial.factors {
      change = trial.outputs[slot + 1] / headroom - trial.outputs[0] / headroom
      by_factor[at].push(change / trial.steps[slot])
    }
  }

  by_factor
}

fn summarize(factor: Factor, shrunk: [F64]) -> Effect {
  scale = Scale.fitting([shrunk])
  elementary = shrunk.map(effect => scale.apply(effect) * headroom)
  mu_star = scale.undo(mean(elementary.map(effect => effect.abs())))
  if factor.axes.size > 1 {
    return Effect { name: factor.name, mu_star, mu: none, sigma: none }
  }

  mu = mean(elementary)
  variance = elementary.sum(effect => (effect - mu).powi(2)) / F64(elementary.size - 1)
  Effect { name: factor.name, mu_star, mu: scale.undo(mu), sigma: scale.undo(variance.sqrt()) }
}

// A factor has no weight in `found` if failures left no evidence about it. One that's `listed` is
// weighed like any other, so that listing it doesn't change which of the others count as weak.
fn select(
  take effects: List<Effect>,
  found: [F64?],
  threshold: F64,
  max_shares: Int,
  listed: Set<Int> = Set(),
) -> Selection {
  claim every factor in 0..found.size {
    if listed.has(factor) { result.kept.has(factor) }
  }

  allowed = found.filter_map(weight => weight).sum() * threshold * screened_part_of_threshold

  // A factor with no weight counts as just too strong to screen out, unless the budget has to.
  weights = found.map(weight => weight else allowed)
  ranked = List
    .filled_by(weights.size, factor => factor)
    .sorted_by(factor => (-weights[factor], found[factor] is not none))
  var passed = ranked.size, screened_weight = 0.0
  while passed > 0 and screened_weight + weights[ranked[passed - 1]] < allowed {
    passed -= 1
    screened_weight += weights[ranked[passed]]
  }

  others = ranked.filter(factor => not listed.has(factor))
  var others_kept = ranked[..passed].count(factor => not listed.has(factor))
  if ranked.size > max_shares { others_kept = min(others_kept, max_shares - 1 - listed.size) }

  // Screening out a single factor would save no runs.
  if others_kept == others.size - 1 { others_kept = others.size }
  screened_out = Set.of(others[others_kept..])
  kept = ranked.filter(factor => not screened_out.has(factor))
  Selection { effects, kept, screened_out: screened_out.keys().sorted() }
}

fn mean(numbers: [F64]) -> F64 { numbers.sum() / F64(numbers.size) }

// Whether each factor that's always measured is kept.
pub spec fn Selection.keeps_listed(self, factors: [Factor]) -> Bool {
  opaque
  every at, factor in factors {
    if factor.is_always_measured { @kept.has(at) }
  }
}
