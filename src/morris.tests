import ./sampling { Block }

fn trial(base: [F64], moved: [F64], outputs: [F64], unit: F64) -> Trial {
  steps = factors.map(factor => Block { base, moved }.step(factor.axes))
  Trial { factors: [0, 1], steps, outputs: outputs.map(output => output * unit) }
}

const factors: List<Factor> = [
  Factor { name: "x", axes: [0] },
  Factor { name: "pair", axes: [1, 2] },
]

test "the effects match those worked out by hand, in any unit" {
  unit = (1.0).ldexp(each(0, 900, -900))

  // The elementary effects are 2, -2 and 6 for x, and 8, -4 and 0 for the pair.
  trials = [
    trial([0.0, 0.0, 0.75], [0.5, 0.25, 0.0], [1.0, 2.0, 5.0], unit),
    trial([0.5, 0.0, 0.0], [0.0, 0.5, 0.5], [1.0, 2.0, -1.0], unit),
    trial([0.5, 0.0, 0.0], [0.75, 0.5, 0.5], [0.0, 1.5, 0.0], unit),
  ]
  expect screen(factors, trials, 0.05, 2).effects == [
    Effect { name: "pair", mu_star: 4.0 * unit, mu: none, sigma: none },
    Effect { name: "x", mu_star: 10.0 / 3.0 * unit, mu: 2.0 * unit, sigma: 4.0 * unit },
  ]
}

type Exponent = Int where -900 <= it <= 900

test "a factor's effects depend only on the changes that it made" (own: Exponent, other: Exponent) {
  (unit, wild) = ((1.0).ldexp(own), (1.0).ldexp(other))

  // The elementary effects are 4, -4 and 0 for x, whatever the pair does and wherever x starts.
  trials = [[0.0, 2.0 * unit, wild], [unit, -unit, -wild], [wild, wild, 0.0]].map(outputs => {
    trial([0.0, 0.0, 0.0], [0.5, 0.5, 0.5], outputs, 1.0)
  })

  expected = Effect { name: "x", mu_star: 8.0 / 3.0 * unit, mu: 0.0, sigma: 4.0 * unit }
  expect screen(factors, trials, 0.05, 2).effects.has(expected)
}

test "the largest change over the shortest step doesn't overflow" {
  rise = trial([0.0, 0.0, 0.0], [0.25, 0.25, 0.25], [-1.0, 1.0, -1.0], F64.max_value())
  flat = Trial { ..rise, outputs: [0.0, 0.0, 0.0] }
  found = screen(factors, [rise] + List.filled(15, flat), 0.05, 2)
  expect found.effects[0].mu_star == F64.max_value() / 2.0
}

test "nothing is screened out without evidence" {
  expect screen(factors, [], 0.05, 2)
    == Findings { effects: [], selection: Selection { kept: [0, 1], screened_out: [] } }
}

test "an output belongs to the factor that its own block moved" {
  trials = List.filled(2, Trial { factors: [1], steps: [0.5], outputs: [1.0, 2.0] })
  expect screen(factors, trials, 0.05, 2).effects
    == [Effect { name: "pair", mu_star: 2.0, mu: none, sigma: none }]
}

fn select_by(
  weights: [F64?],
  threshold: F64,
  max_shares: Int,
  always_measured: [Int] = [],
) -> Selection {
  weighed = List.filled_by(weights.size, at => {
    Factor { name: "x{at}", is_always_measured: always_measured.has(at) }
  })

  select(weighed, rank(weights, threshold), max_shares)
}

test "a factor with no evidence comes after the strong ones, and only a budget screens it out" {
  expect select_by([0.0, none, 9.0, 0.0, none], 0.05, 9).shares() == [[2], [1], [4], [0, 3]]
  expect select_by([0.0, none, 9.0, 0.0, none], 0.05, 3).shares() == [[2], [1], [0, 3, 4]]
  expect select_by([0.0, 0.0, none], 0.05, 2).shares() == [[2], [0, 1]]
}

test "weak factors are screened out only while they are weak together" {
  expect select_by([0.5, 98.0, 0.0, 0.6, 0.9], 0.05, 9).shares() == [[1], [4], [0, 2, 3]]
}

test "one weak factor keeps its own share" { expect select_by([0.0, 1.0], 0.05, 2).kept == [1, 0] }

test "a tight budget keeps only the strongest" {
  expect select_by([1.0, 4.0, 2.0, 3.0], 0.05, 3).shares() == [[1], [3], [0, 2]]
}

test "a listed factor is put back, and no other is screened out in its place" {
  expect select_by([0.5, 98.0, 0.0, 0.6, 0.7], 0.05, 9, always_measured: [3]).shares()
    == [[1], [4], [3], [0, 2]]
}

test "a tight budget keeps the listed factors, and then the strongest" {
  expect select_by([1.0, 4.0, 2.0, 3.0], 0.05, 3, always_measured: [0]).shares()
    == [[1], [0], [2, 3]]
  expect select_by([1.0, 4.0, 2.0, 3.0], 0.05, 2, always_measured: [0]).shares() == [[0], [1, 2, 3]]
}

test "each factor is in exactly one share" (weights: List<u8?>, more_shares: u8) {
  max_shares = 1 + Int(more_shares)
  shares =
    select_by(weights.map(weight => weight.map(known => F64(known))), 0.5, max_shares).shares()
  expect shares.size <= max_shares
  expect shares.flat_map(share => share).sorted() == List.filled_by(weights.size, factor => factor)
}
