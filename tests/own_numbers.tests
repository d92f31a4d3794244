// Makes studies from the user's own random numbers, which may have been rounded to 0 or 1.
import random
import sensitivity { Distribution, Input, Setup }
import /test/helpers { even, one_of, refusal_of, report_of }

const log_normal = Input { name: "a", low: 0.0, distribution: :log_normal(0.0, 0.5) }

// Its numbers are from 0.01 to 0.99, but for those that are changed.
fn rounded_setup(take first: Input, changes: [(Int, F64)], seed: Int = 1) -> Setup {
  var rng = random.new(seed)
  var numbers = List.filled_by(12_000, _ => F64(1 + rng.below(99)) / 100.0)
  for (at, number) in changes { numbers[at] = number }
  inputs: List<Input> = [first, even("b"), even("c"), even("d")]
  Setup { inputs, budget: 3000, randomness: :numbers(numbers) }
}

test "numbers with two places rank a log-normal rightly, if none is 0 or 1" {
  setup = rounded_setup(log_normal, [], each(1..=100))
  expect report_of(setup, run => :value(run.values[0] + 5.0 * run.values[1])).shares[0].name == "b"
}

test "a normal or a log-normal refuses any 0 or 1, even one that wouldn't be used" {
  first = each(log_normal, Input { name: "a", distribution: :normal(0.0, 0.5) })
  at = each(0, 1, 11_999)
  expect refusal_of(rounded_setup(first, [(at, each(0.0, -0.0, 1.0))]))
    == "a is normal or log-normal, so give random numbers strictly between 0 and 1: the one at index {at} isn't"
}

test "other distributions accept 0 and 1" {
  coin = one_of("a", [(1.0, 1.0), (2.0, 1.0)]).distribution
  distribution = each(Distribution.even, :triangular(1.5), :log_uniform, coin)
  first = Input { name: "a", low: 1.0, high: 2.0, distribution }
  expect refusal_of(rounded_setup(first, [(0, 0.0), (4, 1.0)])) is none
}

type Kind = even | normal | log_normal
type Kinds = List<Kind> where 1 <= it.size <= 5
type Quarters = Int where 0 <= it <= 4

test "only a 0 or a 1 is refused, in the name of the first normal or log-normal, however it's cut off" (
  kinds: Kinds,
  width: Quarters,
  number: Quarters,
  place: u8,
) {
  inputs = List.filled_by(kinds.size, at => {
    distribution: Distribution = match kinds[at] {
      :even => :even
      :normal => :normal(0.0, 1.0)
      :log_normal => :log_normal(0.0, 1.0)
    }

    Input { name: "x{at}", low: 1.0, high: 1.0 + F64(width) / 4.0, distribution }
  })

  var numbers = List.filled(2000, 0.5)
  numbers[place] = F64(number) / 4.0
  refusal = refusal_of(Setup { inputs, budget: 400, randomness: :numbers(numbers) })
  if number % 4 == 0 and kinds.find_where(kind => kind != :even) is some(first) {
    expect refusal is some(message) and message.starts_with("x{first} is normal or log-normal")
  } else {
    expect refusal is none
  }
}
