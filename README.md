# sensitivity: which inputs matter

A model with thirty uncertain inputs usually depends on only a few. This Stet package finds out
which ones, and which of the others you can safely hold fixed. You give it each input's range, and
the number of times that you can afford to run your model. It tells you which values to try, and you
tell it what came out. It never calls your model, so you can do that wherever you like, and in any
order.

## Running a study
Add the package with `stet add DIR local/sensitivity`, where DIR is this folder. This program asks
what decides a shop's profit.

```stet
import local/sensitivity { Input, Setup, Study }

fn main() {
  inputs: List<Input> = [
    Input { name: "margin", low: -1.0, high: 5.0 },
    Input { name: "sales", low: 100.0, high: 900.0 },
    Input { name: "rent", low: 400.0, high: 500.0 },
    Input { name: "power", low: 40.0, high: 90.0 },
  ]
  var study = Study.new(Setup { inputs, budget: 5000, randomness: :seed(1) })
  while not study.is_done() {  // This goes around once to screen, and once to measure.
    for run in study.pending() {
      x = run.values  // These are in the order of the inputs.
      study.record(run.id, :value(x[0] * x[1] - x[2] - x[3]))  // Or record :failed("why").
    }
  }

  Console.print("{study.report()}")
}
```
It prints this report.
```text
input           total %           own %             interactions %    verdict
margin          82.3 (74.3-90.6)  71.8 (63.9-79.9)  10.5 (4.9-16.4)   matters
sales           32.3 (28.1-36.8)  16.4 (11.0-22.0)  15.9 (10.7-21.3)  matters
(screened out)   0.1 (0.1-0.8)     0.1 (0.1-0.9)     0.0 (0.0-0.8)    negligible

Screened out: rent, power
Safe to hold fixed: rent, power
The shares rest on 800 of 800 blocks.
```

A **run** is one evaluation of your model. Runs come in matched sets called **blocks**. A block
starts from a random point, and each of its other runs changes some inputs to see what they do. If a
run fails, its whole block is **lost**. The other blocks **survive**.

A study has two stages. **Screening** spends about a fifth of the budget to find the weak inputs, by
Morris's method. **Measuring** spends the rest to divide the output's variance among the inputs, by
Sobol's method. The part that's due to an input is its **share**. The weak inputs are **screened
out**, which means that they keep varying, but get one share between them.

## Reading the report
Each row of the table is a share, and they're ranked by their estimated totals. An input's **own**
effect is the variance that it explains alone. Its **interactions** are what it explains only
together with other inputs, and its **total** is the sum of the two. So the margin explains about
72% by itself, and 82% in all. Each estimate is followed by its 95% confidence interval.

The verdict compares the total's interval with a **threshold** of 5%. A share is `negligible` if
that interval is wholly below the threshold, `matters` if it's wholly at or above it, and is
otherwise `undecided`. If the screened-out inputs aren't negligible, screening missed something or
the budget was too small.

The inputs that are **safe to hold fixed** are negligible, and seem to stay below the threshold even
when they're taken together. An input is never on that list if it's **linked to failures**, which
means that lost blocks crowd into one part of its range. Nor is one with an **untried choice**,
which is a value that you listed for it, and that no surviving measuring block had. If any run
failed and the list isn't empty, a caution below it tells you to check those runs first.

Your program can read the same things from the report's fields.

| Field | What it holds |
|-|-|
| `shares`, `screened_out` | These are the rows of the table. |
| `safe_to_fix`, `hold_at` | These are the inputs to hold fixed, and the value for each, which is its median. The values aren't printed. |
| `linked_to_failures` | These are the inputs that seem to make runs fail. |
| `untried_choices` | These are each input's untried choices, from the lowest up. |
| `screening` | These are Morris's effects. Each is a change in the output, divided by the fraction of the input's probability that it moved across. |
| `failures` | These are the failed runs, each with its values, its reason and its block. |
| `blocks_used`, `blocks_planned` | These count the measuring blocks that survived, and all of them. |

## What's proved
The compiler proves these rules for every call that returns. Some mention [options](#options) that
are described below.

- **The budget.** You're never asked for more different runs than your budget, over both stages. Ids
  count from 0, and each always stands for the same values. A run isn't handed out twice in one
  batch, or once it has an outcome, and some run is pending until the study is done.
- **Batches.** `pending` keeps to `from` and `limit`, and passes over no run that's still needed.
- **The ranges.** Every run that's handed out has a finite value for each of your inputs, inside its
  range. For choices, it's exactly one that you listed. For other distributions, that it isn't NaN
  is checked on every call.
- **Outcomes.** `record` refuses only an unplanned run or a different outcome. Otherwise it keeps
  the outcome, and changes no other.
- **Order.** With the same setup, the same results give exactly the same report, or always none.
  That's so in any order that `record` accepts, and however often each is repeated. Whether you
  evaluate the rest of a lost block can only change the report's `failures`.
- **Failed runs.** A report lists every run that failed, once, with its values, its reason and its
  block, and lists no other. Each stage's estimates start from just the blocks in which no run
  failed, once each. The outputs of a lost block's successful runs have no effect on the report.
- **Getting a report.** A finished study has one exactly when at least 30 measuring blocks survive,
  and their first runs don't all have the same output. Its shares are ranked by their totals.
- **Inputs to always measure.** For each name that you list, every report has a share with that
  name, or with the name of a group that it's in.
- **The threshold.** A share is called negligible exactly when its total's upper end is below the
  threshold. Inputs are only called safe to fix if their shares are negligible, and those shares'
  upper ends add up to less than the threshold.
- **Links.** An input that a report links to failures is never safe to fix, and nor is any member of
  its group. With no failures, nothing is linked. Finding the links is only tested.
- **The caution.** A report that has a failed run and any input to fix always has the caution when
  it's printed.
- **Your own numbers.** If a study has a normal or a log-normal input, each of your random numbers
  is strictly between 0 and 1.
- **Untried choices.** If no run of a surviving measuring block has one of your choices, the report
  lists it, and neither its input nor any member of its group is safe to fix. `untried_choices()`
  answers exactly when the study is done, and lists each such choice too. If there's a report, the
  two lists are the same.
- **Where to hold it.** `hold_at` has just the inputs that are safe to fix, each at a finite value
  in its range, and for choices, a listed one.

That each interval is in order, and within 0 to 1, is checked on every call.

## What's only tested
It isn't proved that no call panics, and these are only tested too.

- **The statistics.** All of them are only tested, including that an upper end is really above the
  true share. They're compared with known answers for the Ishigami, G and borehole functions, and
  for skewed and jumping models.
- **The setup.** Tests check that a good one is accepted, including a 0 or a 1 where that's allowed,
  and that enough random numbers are asked for. They check the refusal of a bad distribution, an
  unknown name or too small a budget, and which input a refusal names.
- **The runs.** Tests check that values follow their distributions, that groups move together, and
  that a study finishes and uses nearly all of its budget.
- **Screening.** Tests check that it moves every input about equally often, that it pairs each
  block's outputs with that block's own inputs and steps, and which inputs it screens out.
- **The shares.** Tests check that each input is in exactly one, and that each measures just the
  inputs that it names.
- **The rest of a report.** Tests check which shares the list to fix takes first, that `hold_at` has
  medians, and that the untried choices are in order and include no others. They check that the
  printed form matches the fields, with the caution in its place, and only when it's due.
- **Failures.** Tests check which inputs are linked, how many failures a study bears, and that
  asking for the failures after each outcome stays quick.
- **Earlier answers.** Tests pin the runs and the reports of some studies, down to the last digit.

## Options
| Field of `Setup` | Meaning |
|-|-|
| `inputs` | Each has a name and a range, and is spread evenly over it unless it has a `distribution`. |
| `groups` | A `Group { name, members }` is always changed in one run, and gets one share. Its members' values are independent, unless `in_lockstep: true` puts them all at the same percentile. demo/main.stet has an example. |
| `budget` | This is the most runs that you'll be asked for. Thirty inputs need at least 411, and a few thousand give useful intervals. Too small a budget is refused, with the number that it would take. |
| `randomness` | Give `:seed(n)`, or `:numbers(list)` with your own independent numbers from 0 to 1. The budget times the number of inputs is always enough. |
| `threshold` | An input is negligible if its total effect is below this. It's 0.05 by default. |
| `confidence` | This is the level of each interval. It's 0.95 by default. |
| `always_measure` | These inputs or groups are never screened out. It's empty by default. |

### The calls
| Call | What it does |
|-|-|
| `Study.new(setup)` | It checks the setup, and plans the screening runs. |
| `pending(from, limit)` | It returns the runs that still need an outcome. Both arguments are optional. For batches, pass one more than the last id that you handed out as `from`, or each call searches again from the oldest run that's still out. |
| `record(id, outcome)` | It takes `:value(y)` or `:failed(reason)`. NaN and infinity count as failures. The same outcome may come twice. |
| `is_done()` | It says whether all the outcomes that are needed are in. |
| `report()` | It returns the report, once the study is done. |
| `failures()` | It returns the failed runs so far. Its time goes by the failures and not by the runs, so you may ask after each outcome. |
| `untried_choices()` | It answers once the study is done, even if there's no report. If nothing varied, look here for a rare choice that never came up. |

To resume after a restart, make a study from the same setup, and record your saved outcomes again
in order of id.

### Distributions
```stet
import local/sensitivity { Choice, Input }

const inputs: List<Input> = [
  Input { name: "length", low: 1120.0, high: 1680.0 },
  Input { name: "leakage", low: 0.001, high: 10.0, distribution: :log_uniform },
  Input { name: "price", low: 2.0, high: 9.0, distribution: :triangular(peak: 3.0) },
  Input { name: "noise", distribution: :normal(mean: 0.0, deviation: 1.0) },
  Input { name: "radius", low: 0.05, high: 0.15, distribution: :normal(0.1, 0.016) },
  Input { name: "reach", low: 0.0, distribution: :log_normal(mean: 7.7, deviation: 1.0) },
  Input {
    name: "flood",
    distribution: :choices([
      Choice { value: 0.0, weight: 999.0 },
      Choice { value: 1.0, weight: 1.0 },
    ]),
  },
]
```
| Distribution | Meaning | Its range |
|-|-|-|
| `:even` | This is the default. | It's finite. |
| `:log_uniform` | Its logarithm is even. | It's finite, and above 0. |
| `:triangular(peak)` | The peak may be anywhere in the range, even at an end. | It's finite. |
| `:normal(mean, deviation)` | The standard deviation is above 0. | An end that you leave out is infinite. |
| `:log_normal(mean, deviation)` | Those two are for its natural logarithm. | Give a `low` of 0 or above. `high` is above 0, or left out. |
| `:choices(list)` | Different values, in any order, whose chances are in proportion to their weights. Each weight is above 0. | It needs none. |

A normal or a log-normal is cut off at its range and rescaled. `Study.new` refuses a bad
distribution with the input's name and what's wrong. Lockstep, screening and links all go by
percentiles. The median of choices is the lowest value at which the weights so far reach half of
their sum.

### Inputs to always measure
```stet
setup = Setup { inputs, budget: 3000, randomness: :seed(1), always_measure: ["switch"] }
```
List an input if you need its share however small that is, or if it acts so rarely that screening
may miss it. It still takes part in screening, and is ranked, judged and printed like any other, so
it may be negligible and safe to fix.

A member's name stands for its whole group. Order and repeats don't matter, and an unknown name is
refused. With or without a list, if just one input or group would be left screened out, it gets its
own share too.

## Limits
[FIGURES.md](FIGURES.md) has the measurements behind these, and says how fast the package is.

- **Intervals are approximate, and each stands alone.** Of many inputs near the threshold, one may
  be called safe to fix by chance.
- **Intervals can be too sure.** That happens with a rare extreme that no run met, a rare jump
  that's larger than any input's usual change, or an input with a long tail. For an event with one
  chance in n, allow 5n blocks. End a long tail at the largest value that can really happen.
- **Intervals are wide if the output is skewed,** so study its logarithm if you can. One extreme
  output widens them all, so record a run that went wrong as `:failed`, and not as a huge number.
- **Nothing is negligible on little evidence.** The defaults take at least 74 blocks, each with a
  run for every share and two more. It takes more if one input dominates, or if the output jumps, as
  a pass or fail does.
- **The list to fix isn't always the longest that fits,** since it starts with the shares that cost
  least for each input. Holding many inputs at their medians can shift the output, or even make it
  constant.
- **The shares say nothing about an untried choice, or a region where runs fail.** Mend those runs,
  or raise the budget. One try of a choice isn't enough for a sound interval, and a combination of
  choices that never came up isn't reported.
- **A cause of failures can be missed, and called safe to fix.** It may lose few blocks, hide behind
  other failures, or lie at both ends of a range, in thin stripes or in a combination of inputs. It
  may even be at the value in `hold_at`. A higher confidence misses more.
- **Failures can cost you shares, or the report,** which needs 30 surviving blocks. A small budget
  bears fewer. The plan takes failures to be scattered, so it may give up more shares than it had
  to. It can't allow for those that start after screening, lose all of screening, or come at regular
  steps, as from one broken worker.
- **A long list to always measure is costly.** It needs a larger budget, widens the intervals, and
  loses more blocks to failures, which may cost the report. If shares run short, those on the list
  get them first, so even the strongest of the others may be screened out.
- **A normal or a log-normal only goes so far out.** Its range can't be wholly beyond 35 standard
  deviations. With any such input, even one that's cut off, a random number of 0 or 1 is refused in
  the first one's name, since it's far enough out to reverse the ranking.
- **Everything has to be repeatable.** Your model's own noise counts as interactions of every input,
  so fix its seed, or make that an input. Resume a study with the same version of this package,
  since another may plan different runs.
