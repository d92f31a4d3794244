const largest = F64.max_value()
const smallest = 5e-324

test "a log-uniform's logarithm is even, over any range" (step: u8) {
  (low, high) = each((1.0, 10.0), (0.001, 0.002), (1e-300, largest))
  position = F64(step) / 255.0
  value = Quantiles.new(:log_uniform, low, high).at(position)
  expect ((value.ln() - low.ln()) / (high.ln() - low.ln())).is_near(position, 1e-12)
}

test "a triangle has the right area below each value" (step: u8) {
  peak = each(2.0, 3.0, 7.0, 11.5, 12.0)
  position = F64(step) / 255.0
  value = Quantiles.new(:triangular(peak), 2.0, 12.0).at(position)
  area = if value < peak {
    (value - 2.0).powi(2) / (10.0 * (peak - 2.0))
  } else if value > peak {
    1.0 - (12.0 - value).powi(2) / (10.0 * (12.0 - peak))
  } else {
    (peak - 2.0) / 10.0
  }

  expect area.is_near(position, 1e-12)
}

test "the widest and the narrowest triangles work" {
  expect Quantiles.new(:triangular(largest), -largest, largest).at(0.25) == 0.0
  expect Quantiles.new(:triangular(smallest), 0.0, smallest).at(0.5) == smallest
  expect Quantiles.new(:triangular(0.1), 0.1, 0.1).at(each(0.0, 0.3, 1.0)) == 0.1
}

test "a normal's values don't pile up in a range that's tiny beside its deviation" {
  deviation = (10.0).powi(each(6..=300))
  quantiles = Quantiles.new(:normal(deviation * each(0.0, 1.0, -30.0), deviation), 0.0, 1.0)
  for position in [0.0, 0.1, 0.5, 0.77, 1.0] {
    expect quantiles.at(position).is_near(position, 1e-5)
  }
}

test "a normal may span all of the floats" {
  median = Quantiles.new(:normal(-largest, largest), -largest, largest).at(0.5)
  expect (median / largest).is_near(Quantiles.new(:normal(-1.0, 1.0), -1.0, 1.0).at(0.5), 1e-12)
}

const sizes: List<F64> = [
  0.0,
  smallest,
  1e-300,
  1e-9,
  1.0,
  1.0000001,
  34.9,
  700.0,
  1e300,
  largest,
  F64.infinity(),
]

const extremes: List<F64> = sizes + sizes.map(size => -size) + [F64.nan()]

test "any distribution that's accepted gives rising, finite values in its range" {
  (low, high) = (extremes[each(0..extremes.size)], extremes[each(0..extremes.size)])
  var distributions: List<Distribution> = [:even, :log_uniform]
  for first in extremes {
    distributions.push(:triangular(first))
    for second in sizes {
      distributions.extend([:normal(first, second), :log_normal(first, second)])
    }
  }

  for distribution in distributions {
    if distribution.needs_finite_range() and not (low.is_finite() and high.is_finite()) { continue }
    quantiles = Quantiles.new(distribution, low, high) catch _ { continue }
    values = [0.0, smallest, 1e-17, 0.3, 0.5, 1.0 - 1e-16, 1.0].map(at => quantiles.at(at))
    expect values.all(value => value.is_finite() and low <= value <= high)
    expect quantiles.at(0.0) <= quantiles.at(0.5) <= quantiles.at(1.0)
  }
}
