// These own and total effects come from Gauss quadrature of their definitions, with no sampling.
const exact: List<(Text, F64, F64)> = [
  ("radius", 0.8289, 0.8668),
  ("heads", 0.0828, 0.1082),
  ("length", 0.0393, 0.0521),
  ("conductivity", 0.0095, 0.0127),
]

test "the borehole's intervals hold its exact shares" {
  report = study_borehole(inputs)
  expect report.shares.map(share => share.name) == exact.map(row => row.0)
  for at, share in report.shares {
    expect share.own.low <= exact[at].1 <= share.own.high
    expect share.total.low <= exact[at].2 <= share.total.high
  }

  // The conductivity's upper end of 1.7% and the others' 0.4% don't fit under 2% together.
  expect report.shares[3].verdict == :negligible
  expect report.safe_to_fix == ["reach", "upper transmissivity", "lower transmissivity"]
}

test "the radius has a smaller share with its usual bell curve" {
  var usual = copy inputs
  usual[0].distribution = :normal(0.1, 0.0161812)
  radius = study_borehole(usual).shares[0]
  expect radius.name == "radius" and radius.total.low <= 0.69 <= radius.total.high < 0.8
}
