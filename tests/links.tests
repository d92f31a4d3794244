// Runs whole studies of models that fail in one part of an input's range.
import sensitivity { Group, Input, Setup }
import ./helpers { report_of, unit_setup }

// Each letter names an input that goes from 0 to 1.
fn lettered(letters: Str, budget: Int, seed: Int) -> Setup {
  inputs = letters.char_list().map(letter => Input { name: "{letter}", low: 0.0, high: 1.0 })
  Setup { inputs, budget, randomness: :seed(seed) }
}

test "an input isn't safe to fix because its effect is where runs fail" {
  for seed in 1..=100 {
    report = report_of(lettered("ab", 5000, seed), run => {
      (a, b) = (run.values[0], run.values[1])
      if a > 0.8 { :failed("crashed") } else { :value((10.0 * a).exp() / 10_000.0 + 1.5 * b) }
    })

    expect report.safe_to_fix == []
  }
}

type InputCount = Int where 2 <= it <= 12
type Percent = Int where 5 <= it <= 40
type Grouping = alone | loose | lockstep

test "wherever an input makes runs fail, neither it nor its group is safe to fix" (
  inputs: InputCount,
  choice: u8,
  place: u8,
  percent: Percent,
  grouping: Grouping,
  seed: Int,
) {
  cause = Int(choice) % inputs
  width = F64(percent) / 100.0
  low = (1.0 - width) * F64(place) / 255.0
  members: List<Text> = ["x{cause}", "x{(cause + 1) % inputs}"]
  pair = Group { name: "pair", members, in_lockstep: grouping == :lockstep }
  groups: List<Group> = if grouping == :alone { [] } else { [pair] }
  report = report_of(Setup { ..unit_setup(inputs, 4000, seed), groups }, run => {
    if low < run.values[cause] < low + width { :failed("crashed") } else { :value(run.values[0]) }
  })

  expect not report.safe_to_fix.has(members[0])
  expect grouping == :alone or not report.safe_to_fix.has(members[1])
}
