// Pins studies to what they gave before inputs had distributions, or could be always measured.
import random
import sensitivity { Group, Input, Randomness, Setup, Study }
import ./helpers { run_all, unit_setup }

const inputs: List<Input> = [
  Input { name: "a", low: -1.0, high: 5.0 },
  Input { name: "b", low: 0.1, high: 0.9 },
  Input { name: "c", low: 3.0, high: 3.0 },
  Input { name: "d", low: -F64.max_value(), high: F64.max_value() },
  Input { name: "e", low: -0.0, high: 1e-310 },
  Input { name: "f", low: 40.0, high: 90.0 },
  Input { name: "g", low: -7.0, high: -6.5 },
]

// Returns a checksum of every bit of every run's values, and the printed report.
fn fingerprint(take randomness: Randomness) -> (u64, Text) {
  groups: List<Group> = [
    Group { name: "tight", members: ["b", "c"], in_lockstep: true },
    Group { name: "loose", members: ["e", "f"] },
  ]
  var study = Study.new(Setup { inputs, groups, budget: 2000, randomness })
  runs = run_all(edit study, run => {
    if run.values[5] > 85.0 { :failed("crashed") } else { :value(run.values[0] * run.values[1]) }
  })

  var checksum: u64 = 0
  for value in runs.flat_map(run => run.values) { checksum = checksum *% 1_000_003 +% value.bits() }
  (checksum, "{study.report()}")
}

test "even inputs keep their runs and their printed report" {
  (checksum, printed) = fingerprint(:seed(1))
  expect checksum == 10400051996367238308
  expect printed == """
    input           total %           own %             interactions %   verdict
    a               82.2 (68.3-97.3)  65.2 (51.5-79.8)  17.0 (5.4-29.9)  matters
    tight           27.3 (20.9-34.6)  14.1 (5.1-23.2)   13.2 (5.2-21.8)  matters
    (screened out)   0.0 (0.0-1.4)     0.0 (0.0-1.4)     0.0 (0.0-1.4)   negligible

    Screened out: d, e, f, g
    Safe to hold fixed: d, g
    Linked to failures: f
    The shares rest on 263 of 320 blocks.
    187 runs failed, starting with run 76: crashed
    """
}

test "even inputs keep their runs with the user's own numbers, including 0 and 1" {
  numbers = List.filled_by(14_000, at => F64(at * 389 % 1001) / 1000.0)
  expect fingerprint(:numbers(numbers)).0 == 8107596702965045453
}

test "with no list to always measure, tight budgets and failures screen out what they used to" {
  var checksum: u64 = 0
  for seed in 0..210 {
    setup = unit_setup([1, 2, 3, 4, 6, 12, 30][seed % 7], [411, 700, 2000][seed % 3], seed)
    rate = [0.0, 0.02, 0.15, 0.35, 0.7][seed % 5]
    var study = Study.new(setup), rng = random.stream(seed, -1)
    runs = run_all(edit study, run => {
      var output = 0.0
      for value in run.values { output = output / 2.0 + value }
      if rng.chance(rate) { :failed("crashed") } else { :value(output) }
    })

    printed = ("{study.report()}") catch e { "{e}" }
    for value in runs.flat_map(run => run.values) {
      checksum = checksum *% 1_000_003 +% value.bits()
    }

    for byte in printed.bytes { checksum = checksum *% 1_000_003 +% u64(byte) }
  }

  expect checksum == 2793298196002992816
}
