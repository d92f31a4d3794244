// Runs whole studies, and reads where their reports say to hold each input.
import sensitivity { Held, Input }
import /test/helpers { even, one_of, report_of, setup_of }

test "each input that's safe to fix is held at its median" {
  inputs: List<Input> = [
    even("a"),
    Input { name: "b", low: 0.0, distribution: :normal(0.0, 1.0) },
    Input { name: "c", low: 10.0, high: 11.0, distribution: :normal(0.0, 1.0) },
    Input { name: "d", low: 1.0, distribution: :log_normal(0.0, 1.0) },
    Input { name: "e", low: 1.0, high: 100.0, distribution: :log_uniform },
    Input { name: "f", low: 0.0, high: 1.0, distribution: :triangular(0.0) },
    one_of("g", [(2.0, 1.0), (1.0, 1.0)]),
  ]
  report = report_of(setup_of(inputs, 3000, each(1..=100)), run => :value(run.values[0]))
  expect report.safe_to_fix == ["b", "c", "d", "e", "f", "g"]
  expect report.hold_at.map(held => held.input) == report.safe_to_fix
  for at, median in [0.67449, 10.06841, 1.96303, 10.0, 0.29289, 1.0] {
    expect report.hold_at[at].value.is_near(median, 0.00001)
  }
}

test "the values follow the list to fix, and aren't printed" {
  inputs: List<Input> = [
    even("strong"),
    Input { name: "weak", low: 7777.0, high: 7778.0 },
    one_of("untried", [(0.0, 1.0), (1.0, 1e-12)]),
    Input { name: "idle", low: -F64.max_value(), high: F64.max_value() },
  ]
  report = report_of(setup_of(inputs, 20_000), run => :value(run.values[0] + 0.15 * run.values[1]))
  expect report.safe_to_fix == ["idle", "weak"]
  expect report.hold_at
    == [Held { input: "idle", value: 0.0 }, Held { input: "weak", value: 7777.5 }]
  expect not "{report}".contains("7777")
}
