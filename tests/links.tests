// Runs whole studies of models that fail in one part of an input's range.
import sensitivity { Input, Setup }
import ./helpers { report_of }

// Each letter names an input that goes from 0 to 1.
fn lettered(letters: Str, budget: Int, seed: Int) -> Setup {
  inputs = letters.char_list().map(letter => Input { name: "{letter}", low: 0.0, high: 1.0 })
  Setup { inputs, budget, randomness: :seed(seed) }
}

test "an input isn't safe to fix because its effect is where runs fail" {
  for seed in 1..=100 {
    report = report_of(lettered("ab", 5000, seed), run => {
      (a, b) = (run.values[0], run.values[1])
      if a > 0.8 { :failed("crashed") } else { :value((10.0 * a).exp() / 10_000.0 + 1.5 * b) }
    })

    expect report.safe_to_fix == []
  }
}
