// Brings numbers to below 1 in size, so that their sums and squares neither overflow nor vanish,
// whatever their unit. A scale is a power of two, and so it doesn't round them.

pub type Scale { exponent: Int }

pub fn Scale.fitting(outputs: [[F64]]) -> Scale {
  var largest = 0.0
  for row in outputs {
    for output in row { largest = max(largest, output.abs()) }
  }

  Scale { exponent: largest.frexp().1 }
}

pub fn Scale.apply(self, output: F64) -> F64 { output.ldexp(-@exponent) }

pub fn Scale.undo(self, scaled: F64) -> F64 { scaled.ldexp(@exponent) }
