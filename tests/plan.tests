import sensitivity { Group, Input, Run, Setup, Study }
import /test/helpers { numbered, run_all, setup_of, two_matter }

// Returns the indexes of the inputs that differ between two runs.
fn changed(base: Run, run: Run) -> List<Int> {
  List.filled_by(base.values.size, at => at).filter(at => base.values[at] != run.values[at])
}

test "a group moves as one in both stages, and so do the inputs that were screened out" {
  groups: List<Group> = [Group { name: "pair", members: ["x1", "x3"] }]
  var study = Study.new(setup_of(numbered(5), 500, groups: groups))
  runs = run_all(edit study, two_matter)
  expect runs.map(run => run.id) == List.filled_by(500, id => id)
  for block in runs[..100].chunks(5) {
    expect block.all(run => run.method == :morris)
    expect block.map(run => changed(block[0], run)) == [[], [0], [1, 3], [2], [4]]
  }

  for block in runs[100..].chunks(5) {
    expect block.all(run => run.method == :sobol)
    expect block.map(run => changed(block[0], run)) == [[], [1, 3], [0], [2, 4], [0, 1, 2, 3, 4]]
  }

  expect Set.of(runs.chunks(5).map(block => block[0].values[0].bits())).size == 100
}

type ManyInputs = Int where 1 <= it <= 40

test "screening moves one input at a time, and all about equally often" (
  inputs: ManyInputs,
  extra: u8,
) {
  runs = Study.new(setup_of(numbered(inputs), 461 + 10 * Int(extra))).pending()
  var turns = List.filled(inputs, 0)
  for block in runs.chunks(min(inputs, 5) + 1) {
    moved = block[1..].map(run => changed(block[0], run))
    expect moved.all(one => one.size == 1) and Set.of(moved).size == moved.size
    for one in moved { turns[one[0]] += 1 }
  }

  expect turns.all(count => count >= 4 and turns.all(other => other <= count + 1))
}

type InputCount = Int where 1 <= it <= 8

test "a study keeps to its budget, whatever fails" (
  inputs: InputCount,
  extra: u8,
  seed: Int,
  failing: List<u8>,
) {
  budget = 301 + Int(extra)
  var study = Study.new(setup_of(numbered(inputs), budget, seed))
  runs = run_all(edit study, run => {
    if failing.has(u8(run.id % 256)) { :failed("crashed") } else { :value(run.values.sum()) }
  })

  expect runs.size <= budget and Set.of(runs.map(run => run.id)).size == runs.size
  if failing.is_empty() { expect runs.size > budget - (inputs + 2) }
}

test "values fill their ranges, and stay inside them" {
  inputs: List<Input> = [
    Input { name: "a", low: -3.0, high: -1.0 },
    Input { name: "b", low: 7.0, high: 7.0 },
  ]
  var study = Study.new(Setup { inputs, budget: 400, randomness: :seed(1) })
  runs = run_all(edit study, two_matter)
  expect runs.all(run => -3.0 <= run.values[0] <= -1.0 and run.values[1] == 7.0)
  expect runs.any(run => run.values[0] < -2.9) and runs.any(run => run.values[0] > -1.1)
}

test "a huge budget is handed out in batches" {
  study = Study.new(setup_of(numbered(30), 1 << 56))
  expect study.pending(from: 5, limit: 2) == study.pending(limit: 7)[5..]
}

test "a run that isn't planned yet, or has another outcome, is refused" {
  var study = Study.new(setup_of(numbered(4), 500))
  expect study.record(100, :value(1.0)) fails :unknown_run(100)
  _ = run_all(edit study, two_matter)
  expect study.record(each(-1, 500), :value(1.0)) fails :unknown_run(_)
  expect study.record(each(0, 100), :value(9.0)) fails :conflicting_outcome(_)
}

test "a bad setup is refused before any run" {
  setup = setup_of(numbered(30), 411)
  bad = each(0.0, 1.0, F64.nan())
  expect Study.new(Setup { ..setup, threshold: bad }) fails :bad_threshold
  expect Study.new(Setup { ..setup, confidence: bad }) fails :bad_confidence
  expect Study.new(Setup { ..setup, budget: each(410, Int.min_value()) }) fails :budget_too_small(
    411
  )
  expect Study.new(Setup { ..setup, budget: Int.max_value() }) fails :budget_too_large
  expect Study.new(Setup { ..setup, inputs: [] }) fails :no_inputs
}

test "as many of the user's own numbers as the study asks for are enough" {
  setup = setup_of(numbered(4), 500)
  numbers = List.filled_by(960, at => (F64(at * at) * 0.618).floor_mod(1.0))
  expect Study.new(Setup { ..setup, randomness: :numbers(numbers[1..]) }) fails :too_few_numbers(
    960
  )

  var study = Study.new(Setup { ..setup, randomness: :numbers(numbers) })
  runs = run_all(edit study, run => :value(run.values[0]))
  expect runs[0].values == numbers[..4] and runs[499].values == numbers[956..]
}
