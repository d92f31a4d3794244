// Draws models whose output has only a few values, works out their exact shares, and counts how
// often every 95% interval holds. README.md gives these figures.
import random
import sensitivity { EstimateError, Report, Share }
import ./helpers { one_of, report_of, setup_of, share_with }
import ./scoring { Coverage, Score, Truth }

const models = 60
const studies = 400

// Chance alone can take 95% of 400 studies this low, which is three standard deviations.
const least_held = 0.917

// Intervals from 0 to 1 would never miss, so their mean width is checked too.
const widest = 0.42

// There are three inputs. Each is 0, 1 or 2, and so is one digit of a cell's number in base 3.
const names: List<Text> = ["a", "b", "c"]
const cells = 27

type Model { chances: List<List<F64>>, outputs: List<F64> }

type Kind = arbitrary | all_at_once | graded | vetoed | reversed

fn level(cell: Int, input: Int) -> Int { cell / (3).pow(input) % 3 }

fn Model.draw(kind: Kind, edit rng: random.Rng) -> Model {
  var chances = List.filled_by(3, _ => spread_from(0.1 + 0.3 * rng.float()))
  if kind != :all_at_once { chances[2] = spread_from(0.01 + 0.05 * rng.float()) }
  values = 2 + rng.below(3)
  outputs = List.filled_by(cells, cell => {
    (a, b, c) = (level(cell, 0), level(cell, 1), level(cell, 2))
    grade = (a + b) * values / 5
    F64(match kind {
      :arbitrary => rng.below(values)
      :all_at_once => if a == 0 and b == 0 and c < values { 1 } else { 0 }
      :graded => (a + b + min(c, 1)) * values / 6
      :vetoed => if c == 0 { 0 } else { grade }
      :reversed => if c == 0 { values - 1 - grade } else { grade }
    })
  })

  Model { chances, outputs }
}

// Returns the chances of an input's levels, given the first.
fn spread_from(first: F64) -> List<F64> { [first, (1.0 - first) / 2.0, (1.0 - first) / 2.0] }

fn Model.chance_of(self, cell: Int) -> F64 {
  @chances[0][level(cell, 0)] * @chances[1][level(cell, 1)] * @chances[2][level(cell, 2)]
}

// Returns the variance that some of the inputs explain by themselves.
fn Model.explained_by(self, known: [Text]) -> F64 {
  var chances = Map<List<Int>, F64>(), sums = Map<List<Int>, F64>()
  for cell, output in @outputs {
    levels = List.filled_by(3, at => if known.has(names[at]) { level(cell, at) } else { 0 })
    chances.get_or_insert(levels, 0.0) += @chance_of(cell)
    sums.get_or_insert(levels, 0.0) += @chance_of(cell) * output
  }

  sums.map((levels, sum) => sum * sum / chances[levels]).sum() - sums.values().sum().powi(2)
}

fn Model.truth_of(self, share: Share) -> Truth {
  variance = @explained_by(names)
  own = @explained_by(share.inputs) / variance
  total = 1.0 - @explained_by(names.filter(name => not share.inputs.has(name))) / variance
  Truth { own, total, rounding: 1e-12 }
}

// Returns none if the output hardly varied.
fn Model.report(self, budget: Int, seed: Int) -> Report? {
  inputs = List.filled_by(3, at => {
    one_of(names[at], List.filled_by(3, value => (F64(value), @chances[at][value])))
  })

  report = report_of(setup_of(inputs, budget, seed), run => {
    x = run.values
    cell = (x[0] + 3.0 * x[1] + 9.0 * x[2]).to_int() else panic("each level is whole")
    :value(@outputs[cell])
  }) catch EstimateError.no_variation | EstimateError.rare_variation {
    return none
  }

  report
}

// Returns how often the worst of the nine intervals held, and their mean width.
fn Model.try_out(self, budget: Int) -> Score {
  reports = List.filled_by(studies, seed => seed).filter_map(seed => @report(budget, seed))
  by_input = names.map(name => reports.map(report => share_with(report, name)))
  scoring.overall(by_input.map(shares => Coverage.of(shares, share => @truth_of(share))))
}

fn main() -> u8 {
  var rng = random.new(1), too_sure = 0, mean_width = 0.0
  for at in 0..models {
    kind = Kind.all[at % Kind.all.size]
    budget = [400, 700, 1200, 2000][at % 4]
    Score { held, width } = Model.draw(kind, edit rng).try_out(budget)
    Console.print(
      "{kind.name}, {budget} runs: the worst held {held.to_fixed(3)}, width {width.to_fixed(3)}"
    )
    if held < least_held { too_sure += 1 }
    mean_width += width / F64(models)
  }

  Console.print("{too_sure} of {models} models were too sure, width {mean_width.to_fixed(3)}")
  if too_sure == 0 and mean_width <= widest { 0 } else { 1 }
}
