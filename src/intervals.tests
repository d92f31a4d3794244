// Its variance is a quarter, so a jump of 1 in one block adds 0.02 to a total.
const coin: List<F64> = List.filled_by(100, at => F64(at % 2))

test "a jump's size doesn't depend on how many blocks have it" {
  flips = each(1, 7, 100)
  moved = List.filled_by(100, at => if at < flips { 1.0 - coin[at] } else { coin[at] })
  expect Jumps.between(Column.new(coin), moved) == Jumps { typical: 0.02, largest: 0.02 }
}

test "slight changes in the other blocks hardly shrink a typical jump" {
  moved = List.filled_by(100, at => if at < 10 { 1.0 - coin[at] } else { coin[at] + 0.001 })
  expect Jumps.between(Column.new(coin), moved).typical.is_near(0.02, 0.0005)
}

const idle = Jumps.between(Column.new(coin), coin)
const active = Jumps { typical: 0.125, largest: 0.5 }

test "moving everything only counts if the output has few values" {
  all_moved = Jumps { typical: 0.25, largest: 1.0 }
  grades = List.filled_by(13, at => F64(at))
  expect possible_jump([idle, active], all_moved, grades) == 0.125
  expect possible_jump([idle, active], all_moved, grades[..12]).is_near(0.49, 1e-12)
}

test "a pass-or-fail output is allowed no larger jump than from one to the other" {
  expect possible_jump([idle, active], Jumps { typical: 0.25, largest: 0.25 }, coin) == 0.25
}
