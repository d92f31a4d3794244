// The first weight is for the value 0, the next for 1, and so on. They're listed from the top down.
fn weighted(weights: [F64]) -> Choices {
  Choices.new(
    List.filled_by(weights.size, at => Choice { value: F64(at), weight: weights[at] }).reversed()
  )
}

type Tickets = Int where 1 <= it <= 9
type Lottery = List<Tickets> where 1 <= it.size <= 30

test "chances are in proportion to the weights, in any unit" (lottery: Lottery) {
  unit = each(1.0, 0.1, 5e-324, F64.max_value() / 10.0)
  choices = weighted(lottery.map(tickets => F64(tickets) * unit))
  owners = List.filled_by(lottery.size, at => at).flat_map(at => List.filled(lottery[at], F64(at)))
  for ticket, owner in owners {
    expect choices.at((F64(ticket) + 0.5) / F64(owners.size)) == owner
  }

  expect choices.at(0.0) == 0.0 and choices.at(1.0) == F64(lottery.size - 1)
}

test "the median is the lowest value at which the weights reach half, in any unit" (
  lottery: Lottery,
) {
  // Its two halves tie, unless there's an extra ticket on one side.
  var tickets: List<Int> = (lottery + lottery.sorted()).map(count => Int(count))
  tickets[each(0, tickets.size - 1)] += each(0, 1)
  divisor = each(1.0, 10.0, F64(tickets.sum()), 1e-307)
  lowest = List
    .filled_by(tickets.size, at => at)
    .first_where(at => 2 * tickets[..=at].sum() >= tickets.sum())
  expect weighted(tickets.map(count => F64(count) / divisor)).median().to_int() == lowest
}

test "only rounding is allowed for in a median" {
  expect weighted([0.3, 0.1, 0.2]).median() == 0.0
  expect weighted([1.0, 1.0 + 1e-14]).median() == 1.0
}
