const rows: List<[F64; 2]> = [[1.0, 0.0], [3.0, 0.0], [3.0, 0.0], [9.0, 4.0]]

test "a mean has its usual standard error" {
  mean = Statistic.of(rows, means => means[0])
  expect mean.value == 4.0 and mean.standard_error().is_near((12.0 / 4.0).sqrt(), 1e-12)
}

test "errors that two statistics share cancel in their difference" {
  difference =
    Statistic.of(rows, means => means[0] + 1.0).minus(Statistic.of(rows, means => means[0]))
  expect difference.value == 1.0 and difference.standard_error() < 1e-12
}

test "a ratio that rests on one block is wholly uncertain" {
  expect Statistic.of(rows, means => means[0] / means[1]).standard_error() == F64.infinity()
}

test "a huge row doesn't swamp the rest when it's left out" {
  uneven: List<[F64; 1]> = [[1.0], [1e100], [3.0]]
  expect Statistic.of(uneven, means => means[0]).without_each[1] == 2.0
}

expect critical_value(0.95).is_near(1.959964, 1e-6)
expect critical_value(0.999).is_near(3.290527, 1e-6)

test "an even sample gets Student's interval" {
  even: List<[F64; 1]> = List.filled_by(30, at => [F64(at % 2)])
  mean = Statistic.of(even, means => means[0])
  (low, high) = mean.interval(critical_value(0.95))
  expect ((high - 0.5) / mean.standard_error()).is_near(2.045, 0.005)
  expect (low + high).is_near(1.0, 1e-9)
}

test "an interval reaches further on the side of the long tail" {
  sign = each(1.0, -1.0)
  (low, high) = Statistic.of(rows, means => sign * means[0]).interval(1.96)
  expect sign * (low + high) / 2.0 > 4.5
}
