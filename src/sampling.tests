test "a seed repeats its blocks, and no two are alike" {
  block = Randomness.seed(1).measuring_block(3, 4)
  expect block == Randomness.seed(1).measuring_block(3, 4) and block.base != block.moved
  expect block != Randomness.seed(1).measuring_block(4, 4)
  expect block != Randomness.seed(2).measuring_block(2, 4)
}

test "the user's own numbers are used in order" {
  given = Randomness.numbers([0.0, 0.1, 0.2, 0.3, 0.4, 0.5, 0.6, 1.0])
  given.check_supply(2, 2)
  expect given.measuring_block(1, 2) == Block { base: [0.4, 0.5], moved: [0.6, 1.0] }
  expect given.check_supply(3, 2) fails :too_few_numbers(12)
}

test "a number outside 0 to 1 is refused" {
  given = Randomness.numbers([0.5, each(-0.1, 1.1, F64.nan())])
  expect given.check_supply(1, 1) fails :bad_number(1)
}

test "a screening step is long, and stays in the range" (start: u8, chance: u8) {
  block = Randomness.numbers([F64(start) / 255.0, F64(chance) / 255.0]).screening_block(0, 1)
  expect 0.0 <= block.moved[0] <= 1.0
  expect block.step([0]).abs().is_near(0.5, 0.25 + 1e-12)
}

test "a run moves only the axes that it's given" {
  block = Block { base: [0.5, 0.5, 0.5], moved: [0.0, 0.1, 0.75] }
  expect block.moving([0, 2]) == [0.0, 0.5, 0.75]
  expect block.step([0]) == -0.5 and block.step([0, 2]) == 0.375
}
