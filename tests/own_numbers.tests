// Makes studies from the user's own random numbers, which may have been rounded to 0 or 1.
import random
import sensitivity { Distribution, Input, Setup, Study }
import ./helpers { even, one_of, report_of }

const log_normal = Input { name: "a", low: 0.0, distribution: :log_normal(0.0, 0.5) }

// Its numbers are from 0.01 to 0.99, but for those that are changed.
fn rounded_setup(take first: Input, changes: [(Int, F64)], seed: Int = 1) -> Setup {
  var rng = random.new(seed)
  var numbers = List.filled_by(12_000, _ => F64(1 + rng.below(99)) / 100.0)
  for (at, number) in changes { numbers[at] = number }
  inputs: List<Input> = [first, even("b"), even("c"), even("d")]
  Setup { inputs, budget: 3000, randomness: :numbers(numbers) }
}

fn refusal_of(take setup: Setup) -> Text? {
  _ = Study.new(setup) catch e { return "{e}" }
  none
}

test "numbers with two places rank a log-normal rightly, if none is 0 or 1" {
  setup = rounded_setup(log_normal, [], each(1..=100))
  expect report_of(setup, run => :value(run.values[0] + 5.0 * run.values[1])).shares[0].name == "b"
}

test "a normal or a log-normal refuses any 0 or 1, even one that wouldn't be used" {
  first = each(log_normal, Input { name: "a", distribution: :normal(0.0, 0.5) })
  at = each(0, 1, 11_999)
  expect refusal_of(rounded_setup(first, [(at, each(0.0, -0.0, 1.0))]))
    == "a is normal or log-normal, so give random numbers strictly between 0 and 1: the one at index {at} isn't"
}

test "other distributions accept 0 and 1" {
  coin = one_of("a", [(1.0, 1.0), (2.0, 1.0)]).distribution
  distribution = each(Distribution.even, :triangular(1.5), :log_uniform, coin)
  first = Input { name: "a", low: 1.0, high: 2.0, distribution }
  expect refusal_of(rounded_setup(first, [(0, 0.0), (4, 1.0)])) is none
}
