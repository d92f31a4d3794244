// Runs whole studies of generated inputs and groups.
import random
import sensitivity { Group, Input, Run, Setup, Study }
import /test/helpers { every_share, run_all, setup_of }

// An input's range is from `low` to `low + 4`, and its weight is how much it adds to the output.
data Drawn { low: i8, weight: Weight, place: Place }
type Weight = Int where 0 <= it <= 3
type Place = alone | loose | other_loose | lockstep
type Model = List<Drawn> where 1 <= it.size <= 7

fn grouped_setup(model: [Drawn], budget: Int, seed: Int) -> Setup {
  inputs = List.filled_by(model.size, at => {
    Input { name: "x{at}", low: F64(model[at].low), high: F64(model[at].low) + 4.0 }
  })

  groups = [Place.loose, :other_loose, :lockstep].map(place => {
    members = members_of(model, place).reversed().map(at => "x{at}")
    Group { name: place.name, members, in_lockstep: place == :lockstep }
  })

  setup_of(inputs, budget, seed, groups.filter(group => not group.members.is_empty()))
}

fn members_of(model: [Drawn], place: Place) -> List<Int> {
  List.filled_by(model.size, at => at).filter(at => model[at].place == place)
}

fn output(model: [Drawn], run: Run) -> F64 {
  List.filled_by(model.size, at => F64(model[at].weight) * run.values[at]).sum()
}

// Returns the variance that some inputs cause, in twelfths of a range's square.
fn variance(model: [Drawn]) -> F64 {
  in_lockstep = model.filter(input => input.place == :lockstep).sum(input => input.weight)
  others = model.filter(input => input.place != :lockstep)
  F64(in_lockstep * in_lockstep + others.sum(input => input.weight * input.weight))
}

test "any groups move together, in every run" (model: Model, seed: Int, extra: u8) {
  var study = Study.new(grouped_setup(model, 300 + Int(extra), seed))
  runs = run_all(edit study, run => :value(output(model, run)))
  for place in [Place.loose, :other_loose, :lockstep] {
    members = members_of(model, place)

    // If two runs share one member's value, they share all of them.
    for member in members {
      for _, alike in runs.group_by(run => run.values[member].bits()) {
        expect alike.all(run => members.all(at => run.values[at] == alike[0].values[at]))
      }
    }

    for run in runs {
      offsets = members.map(at => run.values[at] - F64(model[at].low))
      if place == :lockstep {
        expect offsets.all(offset => offset.is_near(offsets[0], 1e-9))
      }
    }
  }
}

test "each input is in one share, which is its own part of the variance" (model: Model) {
  // With this budget, the tolerances below are at least five standard errors.
  var study = Study.new(grouped_setup(model, 20_000, 1))
  _ = run_all(edit study, run => :value(output(model, run)))
  if variance(model) == 0.0 {
    expect study.report() fails :no_variation
    return
  }

  report = study.report()
  shares = every_share(report)
  expect shares.flat_map(share => share.inputs).sorted()
    == List.filled_by(model.size, at => "x{at}")
  for share in shares {
    inside = List.filled_by(model.size, at => at).filter(at => share.inputs.has("x{at}"))
    truth = variance(inside.map(at => model[at])) / variance(model)
    expect share.total.estimate.is_near(truth, 0.12) and share.own.estimate.is_near(truth, 0.15)
  }

  // No further share would fit in the list of inputs to fix.
  fixed = shares.filter(share => report.safe_to_fix.has(share.inputs[0]))
  combined = fixed.sum(share => share.total.high)
  expect shares.all(share => fixed.has(share) or combined + share.total.high >= 0.05)
}

test "the budget times the number of inputs is enough of the user's numbers" (
  model: Model,
  extra: u8,
) {
  setup = grouped_setup(model, 300 + Int(extra), 0)
  var rng = random.new(1)
  numbers = List.filled_by(setup.budget * model.size, _ => rng.float())

  // So are as many as a refusal asks for, however few inputs screening keeps.
  needed = Study.new(Setup { ..setup, randomness: :numbers([]) })
      .pending().size catch :too_few_numbers(count) {
    Int(count)
  }

  expect 0 < needed <= numbers.size

  var study = Study.new(Setup { ..setup, randomness: :numbers(numbers[..needed]) })
  runs = run_all(edit study, run => :value(output(model, run)))
  expect runs.size > setup.budget - (model.size + 2)
}
