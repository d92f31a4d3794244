// Finds what decides the flow of water through a borehole between two aquifers. This is a standard
// test model (Harper and Gupta, 1983).
import math { tau }
import sensitivity { Group, Input, Report, Setup, Study }

const inputs: List<Input> = [
  Input { name: "radius", low: 0.05, high: 0.15 },
  Input { name: "reach", low: 100.0, high: 50_000.0 },
  Input { name: "upper transmissivity", low: 63_070.0, high: 115_600.0 },
  Input { name: "lower transmissivity", low: 63.1, high: 116.0 },
  Input { name: "upper head", low: 990.0, high: 1110.0 },
  Input { name: "lower head", low: 700.0, high: 820.0 },
  Input { name: "length", low: 1120.0, high: 1680.0 },
  Input { name: "conductivity", low: 9855.0, high: 12_045.0 },
]

// Returns cubic meters a year. The values are in the order of the inputs.
fn flow(values: [F64]) -> F64 {
  [radius, reach, upper, lower, upper_head, lower_head, length, conductivity] = values else {
    panic("a run has one value for each input")
  }

  spread = (reach / radius).ln()
  resistance =
    spread * (1.0 + upper / lower) + 2.0 * length * upper / (radius * radius * conductivity)
  tau * upper * (upper_head - lower_head) / resistance
}

fn study_borehole(uncertain: [Input]) -> Report {
  heads = Group { name: "heads", members: ["upper head", "lower head"] }
  var study = Study.new(Setup {
    inputs: uncertain,
    groups: [heads],
    budget: 10_000,
    randomness: :seed(1),
    threshold: 0.02,
  })

  // This goes around twice: once to screen, and once to measure.
  while not study.is_done() {
    for run in study.pending() { study.record(run.id, :value(flow(run.values))) }
  }

  study.report()
}

fn main() { Console.print("{study_borehole(inputs)}") }
