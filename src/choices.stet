// A distribution over listed values.

import ./scale { Scale }

// A value whose chance is in proportion to its weight.
pub data Choice { value: F64, weight: F64 }

// The values are from the lowest up. Each one's weight so far includes its own.
pub type Choices { pub readonly values: List<F64>, weight_so_far: List<F64> }

// The values have to be finite, and the weights finite and above 0.
pub fn Choices.new(choices: [Choice]) -> Choices {
  require not choices.is_empty()

  claim every value in result.values { is_one_of(value, choices) }

  rising = choices.sorted_by(choice => choice.value)
  scale = Scale.fitting([rising.map(choice => choice.weight)])
  var weight_so_far = rising.map(choice => scale.apply(choice.weight))
  for at in 1..weight_so_far.size { weight_so_far[at] += weight_so_far[at - 1] }
  Choices { values: rising.map(choice => choice.value), weight_so_far }
}

// Returns the lowest value at which the weights so far reach this fraction of their sum.
pub fn Choices.at(self, position: F64) -> F64 {
  claim any value in @values { identical(value, result) }

  needed = position * @weight_so_far[@weight_so_far.size - 1]
  @values[@weight_so_far.partition_point(weight => weight < needed)]
}

// Weights such as 0.3, 0.1 and 0.2 reach exactly half on paper, and fall just short in floats. So
// this allows for the rounding of each.
pub fn Choices.median(self) -> F64 { @at(0.5 - F64(@values.size) * F64.epsilon() / 2.0) }

// Whether it's one of these choices, bit for bit.
pub spec fn is_one_of(value: F64, choices: [Choice]) -> Bool {
  any choice in choices { identical(choice.value, value) }
}
