const infinity = F64.infinity()

// Each row has a range, a position and its value, which was worked out with 400 digits.
const exact: List<(F64, F64, F64, F64)> = [
  (-infinity, infinity, 0.975, 1.9599639845400538),
  (-infinity, infinity, 0.4999, -0.00025066283008800747),
  (-infinity, infinity, 1e-15, -7.941345326170997),
  (0.0, infinity, 0.5, 0.6744897501960817),
  (-1.0, 2.0, 0.1, -0.7046478210947452),
  (-1.0, 2.0, 0.9, 1.2557153641502152),
  (10.0, 11.0, 0.5, 10.068409369547618),
  (-11.0, -10.0, 0.01, -10.446037673210268),
  (30.0, infinity, 0.5, 30.02307046782731),
  (-infinity, -30.0, 1e-12, -30.906352764856116),
  (35.0, infinity, 0.999999, 35.392213400813894),
  (30.0, 30.00001, 0.25, 30.000002499718764),
]

test "values match the exact ones, in the middle and far out in either tail" {
  for (low, high, position, value) in exact {
    expect Normal.new(0.0, 1.0, low, high).at(position).is_near(value, 1e-13)
    moved = Normal.new(10.0, 2.0, 10.0 + 2.0 * low, 10.0 + 2.0 * high)
    expect moved.at(position).is_near(10.0 + 2.0 * value, 1e-13)
  }
}

test "every score that a range can reach is found from its tail" {
  for step in 0..=3700 {
    score = F64(step) / 100.0
    expect score_with_tail(chance_above(score)).is_near(score, 1e-13)
  }
}

test "with nothing cut off, the middle is the mean, and the ends aren't huge" {
  whole = Normal.new(0.0, 1.0, -infinity, infinity)
  expect whole.at(0.5) == 0.0
  expect whole.at(0.0).is_near(-8.21, 0.01) and whole.at(1.0).is_near(8.21, 0.01)
}
