// Draws models whose output has only a few values, works out their exact shares, and counts how
// often every 95% interval holds. README.md gives these figures.
import random
import sensitivity { Choice, EstimateError, Input, Setup, Share, Study }

const models = 60
const studies = 400

// Chance alone can take 95% of 400 studies this low, which is three standard deviations.
const least_held = 0.917

// Intervals from 0 to 1 would never miss, so their mean width is checked too.
const widest = 0.42

// There are three inputs. Each is 0, 1 or 2, and so is one digit of a cell's number in base 3.
const names: List<Text> = ["a", "b", "c"]
const cells = 27

type Model { chances: List<List<F64>>, outputs: List<F64> }

type Kind = arbitrary | all_at_once | graded | vetoed | reversed

fn level(cell: Int, input: Int) -> Int { cell / (3).pow(input) % 3 }

fn Model.draw(kind: Kind, edit rng: random.Rng) -> Model {
  var chances = List.filled_by(3, _ => spread_from(0.1 + 0.3 * rng.float()))
  if kind != :all_at_once { chances[2] = spread_from(0.01 + 0.05 * rng.float()) }
  values = 2 + rng.below(3)
  outputs = List.filled_by(cells, cell => {
    (a, b, c) = (level(cell, 0), level(cell, 1), level(cell, 2))
    grade = (a + b) * values / 5
    F64(match kind {
      :arbitrary => rng.below(values)
      :all_at_once => if a == 0 and b == 0 and c < values { 1 } else { 0 }
      :graded => (a + b + min(c, 1)) * values / 6
      :vetoed => if c == 0 { 0 } else { grade }
      :reversed => if c == 0 { values - 1 - grade } else { grade }
    })
  })

  Model { chances, outputs }
}

// Returns the chances of an input's levels, given the first.
fn spread_from(first: F64) -> List<F64> { [first, (1.0 - first) / 2.0, (1.0 - first) / 2.0] }

fn Model.chance_of(self, cell: Int) -> F64 {
  @chances[0][level(cell, 0)] * @chances[1][level(cell, 1)] * @chances[2][level(cell, 2)]
}

// Returns the variance that some of the inputs explain by themselves.
fn Model.explained_by(self, known: [Text]) -> F64 {
  var chances = Map<List<Int>, F64>(), sums = Map<List<Int>, F64>()
  for cell, output in @outputs {
    levels = List.filled_by(3, at => if known.has(names[at]) { level(cell, at) } else { 0 })
    chances.get_or_insert(levels, 0.0) += @chance_of(cell)
    sums.get_or_insert(levels, 0.0) += @chance_of(cell) * output
  }

  sums.map((levels, sum) => sum * sum / chances[levels]).sum() - sums.values().sum().powi(2)
}

// Returns whether each of a share's intervals holds its truth.
fn Model.is_held_by(self, share: Share) -> List<Bool> {
  variance = @explained_by(names)
  own = @explained_by(share.inputs) / variance
  total = 1.0 - @explained_by(names.filter(name => not share.inputs.has(name))) / variance
  [(share.total, total), (share.own, own), (share.interactions, total - own)].map(
    ((found, truth)) => {
      // The truths have rounding errors of their own.
      found.low - 1e-12 <= truth <= found.high + 1e-12
    }
  )
}

// Returns the share that each input is in, or nothing if the output hardly varied.
fn Model.shares(self, budget: Int, seed: Int) -> List<Share> {
  inputs = List.filled_by(3, at => {
    choices = List.filled_by(3, value => Choice { value: F64(value), weight: @chances[at][value] })
    Input { name: names[at], distribution: :choices(choices) }
  })

  var study = Study.new(Setup { inputs, budget, randomness: :seed(seed) })
  while not study.is_done() {
    for run in study.pending() {
      x = run.values
      cell = (x[0] + 3.0 * x[1] + 9.0 * x[2]).to_int() else panic("each level is whole")
      study.record(run.id, :value(@outputs[cell]))
    }
  }

  report = study.report() catch EstimateError.no_variation | EstimateError.rare_variation {
    return []
  }

  names.map(name => {
    report.shares.first_where(share => share.name == name)
      else report.screened_out
      else panic("an input is in no share")
  })
}

// Returns how often the worst of the nine intervals held, and their mean width.
fn Model.try_out(self, budget: Int) -> (F64, F64) {
  var held = Map<(Int, Int), Int>(), widths = List<F64>(), reports = 0
  for seed in 0..studies {
    shares = @shares(budget, seed)
    if not shares.is_empty() { reports += 1 }
    for input, share in shares {
      for part, holds in @is_held_by(share) {
        held.get_or_insert((input, part), 0) += if holds { 1 } else { 0 }
      }

      for found in [share.total, share.own, share.interactions] {
        widths.push(found.high - found.low)
      }
    }
  }

  worst = held.values().min() else panic("there were no reports")
  (F64(worst) / F64(reports), widths.sum() / F64(widths.size))
}

fn main() -> u8 {
  var rng = random.new(1), too_sure = 0, mean_width = 0.0
  for at in 0..models {
    kind = Kind.all[at % Kind.all.size]
    budget = [400, 700, 1200, 2000][at % 4]
    (worst, width) = Model.draw(kind, edit rng).try_out(budget)
    Console.print(
      "{kind.name}, {budget} runs: the worst held {worst.to_fixed(3)}, width {width.to_fixed(3)}"
    )
    if worst < least_held { too_sure += 1 }
    mean_width += width / F64(models)
  }

  Console.print("{too_sure} of {models} models were too sure, width {mean_width.to_fixed(3)}")
  if too_sure == 0 and mean_width <= widest { 0 } else { 1 }
}
