import math { pi }
import random
import ./intervals { Interval }

// Returns the blocks of a model whose three inputs each go from 0 to 1.
fn sample(seed: Int, count: Size, model: fn(F64, F64, F64) -> F64) -> List<List<F64>> {
  var rng = random.new(seed), blocks = List<List<F64>>()
  for _ in 0..count {
    (x, y, z) = (rng.float(), rng.float(), rng.float())
    (u, v, w) = (rng.float(), rng.float(), rng.float())
    blocks.push([model(x, y, z), model(u, y, z), model(x, v, z), model(x, y, w), model(u, v, w)])
  }

  blocks
}

fn ishigami(x: F64, y: F64, z: F64) -> F64 {
  (a, b, c) = ((2.0 * x - 1.0) * pi, (2.0 * y - 1.0) * pi, (2.0 * z - 1.0) * pi)
  a.sin() + 7.0 * b.sin().powi(2) + 0.1 * c.powi(4) * a.sin()
}

// These are the published values.
const ishigami_own = [0.3139, 0.4424, 0.0]
const ishigami_total = [0.5576, 0.4424, 0.2437]

fn holds(found: Interval, truth: F64) -> Bool { found.low <= truth <= found.high }

test "it finds the shares of the Ishigami function, with narrow intervals" {
  for at, found in divide(sample(1, 10_000, ishigami), [], 0.95) {
    expect found.own.estimate.is_near(ishigami_own[at], 0.025)
    expect found.total.estimate.is_near(ishigami_total[at], 0.025)
    expect found.interactions.estimate.is_near(ishigami_total[at] - ishigami_own[at], 0.025)
    expect [found.own, found.interactions, found.total].all(part => part.high - part.low < 0.06)
  }
}

test "intervals hold the true shares about as often as they say" {
  confidence = each(0.8, 0.95)
  studies = List.filled_by(400, seed => divide(sample(seed, 64, ishigami), [], confidence))

  // Chance alone moves a count by up to three of its standard deviations.
  least = 400.0 * confidence - 3.0 * (400.0 * confidence * (1.0 - confidence)).sqrt()
  for at in 0..3 {
    (own, total) = (ishigami_own[at], ishigami_total[at])
    expect F64(studies.count(found => holds(found[at].own, own))) >= least
    expect F64(studies.count(found => holds(found[at].total, total))) >= least
    expect F64(studies.count(found => holds(found[at].interactions, total - own))) >= least
  }
}

test "the output's unit and offset don't matter" {
  (unit, offset) = each((1e300, 0.0), (-1e-300, 0.0), (1.0, 1e9))
  plain = divide(sample(1, 100, ishigami), [], 0.95)
  for at, found in divide(
    sample(1, 100, (x, y, z) => ishigami(x, y, z) * unit + offset),
    [],
    0.95,
  ) {
    expect found.own.estimate.is_near(plain[at].own.estimate, 1e-6)
    expect found.total.high.is_near(plain[at].total.high, 1e-6)
  }
}

test "an input that never moved the output may still have a small effect" {
  unused = divide(sample(1, 100, (x, y, _) => x + y), [], 0.95)[2].total
  expect unused.estimate == 0.0 and unused.high.is_near(0.0369, 0.0001)
}

test "that effect may be larger if another input moves the output far by itself" {
  expect divide(sample(1, 100, (x, _, _) => x), [], 0.95)[2].total.high.is_near(0.0603, 0.0001)

  // Each jump from 0 to 1 would add about a fiftieth, and 3.69 of them may have been missed.
  unused = divide(sample(1, 100, (x, _, _) => x.round()), [], 0.95)[2]
  expect unused.total.high.is_near(0.0738, 0.002)
  expect unused.own == unused.total and unused.interactions == unused.total
}

test "a sample that one block dominates is sure of nothing" {
  // Without the allowance for unseen variance, this would look like pure interaction.
  var blocks = sample(1, 500, (x, y, z) => x + y + z)
  blocks[7][0] = 1000.0
  for found in divide(blocks, [], 0.95) {
    parts = [found.own, found.interactions, found.total]
    expect parts.all(part => part.low == 0.0 and part.high == 1.0)
  }
}

test "the most extreme confidence levels still give intervals" {
  found = divide(sample(1, 30, ishigami), [], each(1e-300, 1.0 - F64.epsilon() / 2.0))
  expect found.all(share => share.total.low < share.total.high)
}

test "an input behind a rare event isn't cleared for lack of sightings" {
  // The event has a chance of 1.7%, and y's total effect is 15%.
  var cleared = 0
  for seed in 0..200 {
    blocks = sample(seed, 150, (x, y, _) => if x < 0.02 and y < 0.85 { 1.0 } else { 0.0 })
    found = divide(blocks, [], 0.95) catch :no_variation | :rare_variation { continue }
    if found[1].total.high < 0.15 { cleared += 1 }
  }

  expect cleared <= 5
}

test "one wild output doesn't make a strong input look weak" {
  var blocks = sample(1, 500, (x, y, z) => x + y + z)
  blocks[7][each(0..5)] = each(1e6, -1e160, F64.max_value())
  expect divide(blocks, [], 0.95).all(found => found.total.high > 0.3)
}

test "there are no shares without enough blocks, or without variance" {
  expect divide(sample(1, 29, ishigami), [], 0.95) fails :too_few_blocks(29)
  expect divide(sample(1, 30, (_, _, _) => 0.1), [], 0.95) fails :no_variation
}

test "any finite outputs give shares that add up" (usual: F64, odd: List<(u8, F64)>) {
  var blocks = List.filled(30, List.filled(3, if usual.is_finite() { usual } else { 0.0 }))
  for (place, output) in odd {
    if output.is_finite() { blocks[place / 3 % 30][place % 3] = output }
  }

  found = divide(blocks, [], 0.95) catch :no_variation | :rare_variation { return }
  Indices { own, interactions, total } = found[0]
  expect (own.estimate + interactions.estimate).is_near(total.estimate, 1e-15)
}
