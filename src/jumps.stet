// Judges how large a jump in the output a sample may have missed.
//
// An input may act in only a few blocks, as when it tips a pass into a fail. A sample that lacks
// those shows neither the effect nor any error in it, so their size is judged by the other jumps.

// An output has few values if its base runs have at most this many, as a count or a grade does.
const most_for_few_values = 12

// With few values, a missed jump may be this many times the size that's typical of moving
// everything. With less, intervals are too sure of an input that now and then reverses a grade.
const few_values_reach = 1.4

// How far a move changes the output. Each size is squared, and is given as what one block with
// such a jump adds to a total effect.
pub type Jumps { typical: F64, largest: F64 }

// The outputs have to be scaled already, so that their squares can't overflow.
pub fn Jumps.between(base: [F64], moved: [F64]) -> Jumps {
  sizes = List.filled_by(base.size, at => (moved[at] - base[at]).abs())
  largest = sizes.max() else panic("there are blocks")
  if largest == 0.0 { return Jumps { typical: 0.0, largest: 0.0 } }

  // Each size is its own weight, so that many slight changes don't hide a few real jumps.
  typical = sizes.sum(size => size * size) / sizes.sum()
  mean = base.sum() / F64(base.size)
  spread = 2.0 * base.sum(output => (output - mean).powi(2))
  Jumps { typical: typical.powi(2) / spread, largest: largest.powi(2) / spread }
}

// Returns what one missed jump could add to a total. Any share may jump as far as another does. If
// the output has few values, it may also jump as far as moving everything does. A smooth output is
// spared that, or its idle inputs would take several times the blocks to clear.
pub fn possible(by_share: [Jumps], all_moved: Jumps, base: [F64]) -> F64 {
  of_one = by_share.map(jumps => jumps.typical).max() else panic("there's a share")
  of_all = min(few_values_reach.powi(2) * all_moved.typical, all_moved.largest)
  if has_few_values(base) { max(of_one, of_all) } else { of_one }
}

fn has_few_values(outputs: [F64]) -> Bool {
  var values = List<F64>()
  for output in outputs {
    values.push_unique(output)
    if values.size > most_for_few_values { return false }
  }

  true
}
