const abc: List<Input> = [
  Input { name: "a", low: 0.0, high: 10.0 },
  Input { name: "b", low: -1.0, high: 1.0 },
  Input { name: "c", low: 100.0, high: 200.0 },
]

fn group(name: Str, members: [Text]) -> Group { Group { name, members } }

fn space_of(inputs: [Input], groups: [Group]) -> Space {
  Space.new(inputs, groups, always_measure: [])
}

test "a group is one factor, whose members have their own values" {
  space = space_of(abc, [group("ends", ["c", "a"])])
  expect space.factors == [
    Factor { name: "ends", inputs: ["a", "c"], axes: [0, 2] },
    Factor { name: "b", inputs: ["b"], axes: [1] },
  ]
  expect space.values_at([0.5, 0.0, 1.0]) == [5.0, -1.0, 200.0]
}

test "inputs in lockstep are at the same fraction of their ranges" {
  space = space_of(abc, [Group { name: "ends", members: ["a", "c"], in_lockstep: true }])
  expect space.values_at([0.25, 1.0]) == [2.5, 1.0, 125.0]
}

test "bad inputs are refused" {
  expect space_of([], []) fails :no_inputs
  expect space_of(abc + abc, []) fails :repeated_name("a")
  high = each(-1.0, F64.nan(), F64.infinity())
  expect space_of([Input { name: "x", low: 0.0, high }], []) fails :bad_range("x")
}

test "bad groups are refused" {
  expect space_of(abc, [group("b", ["a"])]) fails :repeated_name("b")
  expect space_of(abc, [group("g", [])]) fails :empty_group("g")
  expect space_of(abc, [group("g", ["z"])]) fails :unknown_member("g", "z")
  expect space_of(abc, [group("g", ["a"]), group("h", ["a"])]) fails :grouped_twice("a")
}

test "the widest and the narrowest ranges both work" {
  wide = Input { name: "wide", low: -F64.max_value(), high: F64.max_value() }
  narrow = Input { name: "narrow", low: 0.1, high: 0.1 }
  expect space_of([wide, narrow], []).values_at([0.5, F64(each(0..=10)) / 10.0]) == [0.0, 0.1]
}
