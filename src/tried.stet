// Keeps track of which choices some runs have had, and lists those that none has.

import ./space { Input }

// An input's untried choices, from the lowest up.
pub data Untried { input: Text, values: List<F64> }

// Each choice is kept as its input's index and its value's bits, since a float can't be a key.
pub type Tried { choices: Set<(Int, u64)> = Set() }

pub fn Tried.new() -> Tried { Tried {} }

// Adds the choices among one run's values.
pub fn Tried.add(edit self, inputs: [Input], values: [F64]) {
  claim every at: Int {
    every value: F64 {
      if @has(at, value) {
        (old self).has(at, value) or identical(values.get(at), some(value))
      }
    }
  }

  for at, value in values {
    if inputs[at].has_choices() { @choices.add((at, value.bits())) }
  }
}

pub fn Tried.has(self, input: Int, value: F64) -> Bool { @choices.has((input, value.bits())) }

// Returns each input that has untried choices, in order.
pub fn Tried.missing(self, inputs: [Input]) -> List<Untried> {
  claim every at, input in inputs {
    if input.distribution is :choices(choices) {
      every choice in choices {
        @has(at, choice.value) or lists(result, input.name, choice.value)
      }
    }
  }

  by_input = List.filled_by(inputs.size, at => {
    values = inputs[at].distribution.choice_values().filter(value => not @has(at, value))
    Untried { input: inputs[at].name, values: values.sorted() }
  })

  by_input.filter(untried => not untried.values.is_empty())
}

pub spec fn lists(untried: [Untried], input: Text, value: F64) -> Bool {
  any entry in untried {
    entry.input == input and any one in entry.values { identical(one, value) }
  }
}
