const largest = F64.max_value()
const smallest = 5e-324

test "a log-uniform's logarithm is even, over any range" (step: u8) {
  (low, high) = each((1.0, 10.0), (0.001, 0.002), (1e-300, largest))
  position = F64(step) / 255.0
  value = Quantiles.new(:log_uniform, low, high).at(position)
  expect ((value.ln() - low.ln()) / (high.ln() - low.ln())).is_near(position, 1e-12)
}

test "a triangle has the right area below each value" (step: u8) {
  peak = each(2.0, 3.0, 7.0, 11.5, 12.0)
  position = F64(step) / 255.0
  value = Quantiles.new(:triangular(peak), 2.0, 12.0).at(position)
  area = if value < peak {
    (value - 2.0).powi(2) / (10.0 * (peak - 2.0))
  } else if value > peak {
    1.0 - (12.0 - value).powi(2) / (10.0 * (12.0 - peak))
  } else {
    (peak - 2.0) / 10.0
  }

  expect area.is_near(position, 1e-12)
}

test "the widest and the narrowest triangles work" {
  expect Quantiles.new(:triangular(largest), -largest, largest).at(0.25) == 0.0
  expect Quantiles.new(:triangular(smallest), 0.0, smallest).at(0.5) == smallest
  expect Quantiles.new(:triangular(0.1), 0.1, 0.1).at(each(0.0, 0.3, 1.0)) == 0.1
}
