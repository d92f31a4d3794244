// Turns the user's random numbers into the points of each block.
//
// Blocks are radial in both stages (Campolongo, Saltelli and Cariboni, 2011). Each has a base point
// and a moved point, and each of its runs takes some axes from the moved point and the rest from
// the base. A block depends only on its index, so points are worked out when they're asked for.

import random

// A study's only source of chance. `numbers` have to be independent and uniform from 0 to 1. The
// budget times the number of inputs is always enough of them.
pub type Randomness = seed(Int) | numbers(List<F64>)

pub type RandomnessError =
  | too_few_numbers(needed: i128)
  | bad_number(index: Int)
  | number_at_end(input: Text, index: Int)

RandomnessError is Shown {
  fn text(self) -> Text {
    match self {
      :too_few_numbers(needed) => "this study needs {needed} random numbers"
      :bad_number(index) => "the random number at index {index} isn't from 0 to 1"
      :number_at_end(input, index) => "{input} is normal or log-normal, so give random numbers strictly between 0 and 1: the one at index {index} isn't"
    }
  }
}

pub data Block { base: List<F64>, moved: List<F64> }

// Fails unless there are good numbers for that many blocks.
pub fn Randomness.check_supply(self, blocks: Size, axes: Size) fails RandomnessError {
  :numbers(numbers) = self else return
  needed: i128 = 2 * blocks * axes
  if numbers.size < needed { fail :too_few_numbers(needed) }
  if numbers.find_where(number => not (0.0 <= number <= 1.0)) is some(at) { fail :bad_number(at) }
}

// Fails in an input's name if any number is exactly 0 or 1.
pub fn Randomness.check_no_ends(self, input: Str) fails RandomnessError {
  :numbers(numbers) = self else return
  if numbers.find_where(number => not (0.0 < number < 1.0)) is some(at) {
    fail :number_at_end(input, at)
  }
}

// Returns a block whose two points are independent, as Sobol's method needs.
internal fn Randomness.measuring_block(self, index: Size, axes: Size) -> Block {
  match self {
    :seed(seed) => {
      var rng = random.stream(seed, index)
      base = List.filled_by(axes, _ => rng.float())
      Block { base, moved: List.filled_by(axes, _ => rng.float()) }
    }
    :numbers(numbers) => {
      unused = numbers[2 * axes * index..]
      Block { base: unused[..axes], moved: unused[axes..2 * axes] }
    }
  }
}

// Returns a block whose moved point is a long step from its base, on every axis.
internal fn Randomness.screening_block(self, index: Size, axes: Size) -> Block {
  Block { base, moved } = @measuring_block(index, axes)
  Block { base, moved: List.filled_by(axes, axis => step_from(base[axis], moved[axis])) }
}

// Steps a quarter to three quarters of the axis, and wraps around at its end. The usual grid of
// levels would miss an effect that repeats with the grid, and would run the model at its extremes.
fn step_from(position: F64, chance: F64) -> F64 {
  ahead = position + 0.25 + 0.5 * chance
  if ahead >= 1.0 { ahead - 1.0 } else { ahead }
}

// Returns the base point with just these axes moved.
pub fn Block.moving(self, axes: [Int]) -> List<F64> {
  var positions = @base
  for axis in axes { positions[axis] = @moved[axis] }
  positions
}

// Returns how far one axis moves, with its sign, or the mean distance that several move.
pub fn Block.step(self, axes: [Int]) -> F64 {
  if axes is [only] { return @moved[only] - @base[only] }
  axes.sum(axis => (@moved[axis] - @base[axis]).abs()) / F64(axes.size)
}
