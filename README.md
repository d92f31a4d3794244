# sensitivity: which inputs matter

A Stet package that ranks a model's uncertain inputs. It plans runs within your budget, screens out
weak inputs by Morris's method, and divides the output's variance among the rest by Sobol's. You
evaluate the runs, wherever and in whatever order you like.

Add it with `stet add DIR local/sensitivity`, where DIR is this folder.

```stet
import local/sensitivity { Input, Setup, Study }

fn main() {
  inputs: List<Input> = [
    Input { name: "margin", low: -1.0, high: 5.0 },
    Input { name: "sales", low: 100.0, high: 900.0 },
    Input { name: "rent", low: 400.0, high: 500.0 },
    Input { name: "power", low: 40.0, high: 90.0 },
  ]
  var study = Study.new(Setup { inputs, budget: 5000, randomness: :seed(1) })
  while not study.is_done() {  // This goes around once to screen, and once to measure.
    for run in study.pending() {
      x = run.values  // These are in the order of the inputs.
      study.record(run.id, :value(x[0] * x[1] - x[2] - x[3]))  // Or record :failed("why").
    }
  }

  Console.print("{study.report()}")
}
```
```text
input           total %           own %             interactions %    verdict
margin          82.3 (74.3-90.6)  71.8 (63.9-79.9)  10.5 (4.9-16.4)   matters
sales           32.3 (28.1-36.8)  16.4 (11.0-22.0)  15.9 (10.7-21.3)  matters
(screened out)   0.1 (0.1-0.8)     0.1 (0.1-0.9)     0.0 (0.0-0.8)    negligible

Screened out: rent, power
Safe to hold fixed: rent, power
The shares rest on 800 of 800 blocks.
```
An input's **own** effect is the part of the variance that it explains alone. Its **total** adds its
**interactions** with other inputs. demo/main.stet is a larger example, with a group.

## The setup
| Field | Meaning |
|-|-|
| `inputs` | Each has a name and a range, and is spread evenly over it unless it has a `distribution`. |
| `groups` | A `Group { name, members }` is always changed in one run, and gets one share. With `in_lockstep: true`, its members are also all at the same percentile. |
| `budget` | The most runs that you'll be asked for. Thirty inputs need at least 411, and a few thousand give useful intervals. |
| `randomness` | `:seed(n)`, or `:numbers(list)` with your own independent numbers from 0 to 1. The budget times the number of inputs is always enough. |
| `threshold` | The total effect below which an input is negligible. It's 0.05 by default. |
| `confidence` | The level of each interval. It's 0.95 by default. |
| `always_measure` | The names of inputs or groups that are never screened out. It's empty by default. |

## Inputs to always measure
```stet
setup = Setup { inputs, budget: 3000, randomness: :seed(1), always_measure: ["switch"] }
```
List an input if you need its share however small that is, or if it acts so rarely that screening
may miss it. Among thirty inputs, a switch that's on one time in twenty, and has a third of the
variance, was screened out in 23 of 100 studies of 3,000 runs, and then nothing was safe to fix.
Once listed, it mattered in all 100, and the 27 idle inputs were safe to fix.

- A member's name stands for its whole group. Order and repeats don't matter, and `Study.new`
  refuses a name that's neither an input's nor a group's.
- A listed input still takes part in screening. It's ranked, judged and printed like any other, so
  it may be negligible and safe to fix.
- If just one input or group would be left screened out, it gets its own share too.

**Keep the list short,** since each share makes every measuring block one run longer.
- Fewer blocks give wider intervals, and so fewer inputs to fix. With the switch and nine idle
  inputs listed, none of those 27 was safe to fix.
- The smallest budget grows by up to 64 runs for each listed input or group after the first. Listing
  all thirty takes 2,203. A smaller budget is refused, with the number that it would take.
- If the budget or failures leave too few shares, the listed inputs get them first. So even the
  strongest of the others may be screened out.
- Longer blocks are lost more often, and the list is kept even if that costs the report. With one
  run in ten failing, 97 of those 100 studies had a report with ten inputs listed, and 2 with
  fifteen.

## Distributions
```stet
import local/sensitivity { Choice, Input }

const inputs: List<Input> = [
  Input { name: "length", low: 1120.0, high: 1680.0 },
  Input { name: "leakage", low: 0.001, high: 10.0, distribution: :log_uniform },
  Input { name: "price", low: 2.0, high: 9.0, distribution: :triangular(peak: 3.0) },
  Input { name: "noise", distribution: :normal(mean: 0.0, deviation: 1.0) },
  Input { name: "radius", low: 0.05, high: 0.15, distribution: :normal(0.1, 0.016) },
  Input { name: "reach", low: 0.0, distribution: :log_normal(mean: 7.7, deviation: 1.0) },
  Input {
    name: "flood",
    distribution: :choices([
      Choice { value: 0.0, weight: 999.0 },
      Choice { value: 1.0, weight: 1.0 },
    ]),
  },
]
```
| Distribution | Meaning | Its range |
|-|-|-|
| `:even` | This is the default. | It's finite. |
| `:log_uniform` | Its logarithm is even. | It's finite, and above 0. |
| `:triangular(peak)` | The peak may be anywhere in the range, even at an end. | It's finite. |
| `:normal(mean, deviation)` | The standard deviation is above 0. | An end that you leave out is infinite. |
| `:log_normal(mean, deviation)` | Those two are for its natural logarithm. | Give a `low` of 0 or above. `high` is above 0, or left out. |
| `:choices(list)` | Different values, in any order, whose chances are in proportion to their weights. Each weight is above 0. | It needs none. |

A normal or a log-normal is cut off at its range and rescaled. That range may be far out in a tail,
but not wholly beyond 35 standard deviations. `Study.new` refuses a bad distribution with the
input's name and what's wrong.

**If any input is normal or log-normal, your own random numbers have to be strictly between 0 and
1.** Rounded numbers are often at an end, which is so far out in a tail that it can reverse the
ranking. So `Study.new` refuses a list with any 0 or 1, and names the first such input, even if its
range is cut off. Other setups accept 0 and 1.

Lockstep, screening and links all go by percentiles. So a screening effect is the change in the
output, divided by the fraction of the input's probability that it moved across.

## The calls
| Call | What it does |
|-|-|
| `Study.new(setup)` | Checks the setup, and plans the screening runs. |
| `pending(from, limit)` | Returns the runs that still need an outcome. Both arguments are optional. For batches, pass one more than the last id that you handed out as `from`, or each call searches again from the oldest run that's still out. |
| `record(id, outcome)` | Takes `:value(y)` or `:failed(reason)`. NaN and infinity count as failures. |
| `is_done()` | Says whether all the outcomes that are needed are in. |
| `report()` | Returns the ranked `shares`, `screened_out`, `safe_to_fix`, `hold_at`, `linked_to_failures`, `untried_choices`, the Morris `screening` and the `failures` (src/report.stet). |
| `failures()` | Returns each failed run so far, with its values, its reason and the block that it removed. Its time goes by the failures and not by the runs, so you may ask after each outcome. |
| `untried_choices()` | Returns the same list as a report does, even if there's no report. Like `report()`, it's refused until the study is done. If nothing varied, look here for a rare choice that never came up. |

To resume after a restart, make a study from the same setup, and record your saved outcomes again
in order of id. Use the same version of this package, since another may plan different runs.

## Reading a report
- A share is `negligible` if its total's interval is below the threshold, `matters` if the interval
  is at or above it, and is otherwise `undecided`.
- Inputs that are screened out keep varying, and are measured as one group. If that group isn't
  negligible, screening missed something or the budget was too small.
- `safe_to_fix` has only as many negligible inputs as seem to stay below the threshold *together*.
  Each interval stands alone, so of many inputs near the threshold, one may be listed by chance.
  The list takes first the shares that cost least for each input, so it isn't always the longest
  that fits.
- `hold_at` has each of those inputs with the value to hold it at, which is its median. For choices,
  that's the lowest value at which the weights so far reach half of their sum. It isn't printed.
  Holding many inputs at their medians can shift the output, or even make it constant.
- Nothing is negligible on little evidence. At 95% confidence, a threshold of 0.05 takes at least 74
  blocks, and 0.01 takes 369. A block has a run for each share, and two more. It takes half as many
  again if one input has nearly all the variance, and more if the output jumps, as below.
- The shares say nothing about a part of the ranges where runs fail. So an input that's
  `linked_to_failures` is never safe to fix, whatever its verdict, and nor is the rest of its group.
- Nor do they say anything about a choice that no run of a surviving measuring block had.
  `untried_choices` lists those for each input, from the lowest up, and the printed report has a
  line such as `Has untried choices: flood`. Such an input is never safe to fix, and nor is the rest
  of its group. No share or verdict allows for that choice, so mend any runs that fail with it, or
  raise the budget. One try isn't enough for a sound interval: for one chance in n, allow 5n blocks.
  A combination of choices that never came up isn't reported.
- The same values should always give your model the same output. Its own noise would count as
  interactions of every input, so fix its seed, or make that an input.

A million runs of thirty inputs take under a second, apart from your model, or about a second
if some fail. If all thirty are normal or log-normal, they take about four.

## When runs fail
A failed run removes its whole block, and the report lists the inputs that seem to be the cause.

**The rule for a link.** Every block's runs are made from two random points, and it *touches* a part
of an input's range if either point is there. Each range has nine parts, each with a fifth of its
probability: percentiles 0 to 20, 10 to 30, and so on. An input is linked if the lost blocks touch
one part more often than blocks that were picked at random from the same stages would. That's
Fisher's exact test, and Sidak's correction makes the confidence apply to the whole list. At 95%,
runs that failed at random gave a link in 2 to 5% of studies, with 1 to 100 inputs.

**What the rule can miss.** An input that's missed may still be called safe to fix, so look at the
failures too. If any run has failed and there are inputs to fix, this is printed just below them:
```text
Check the failed runs first: one of these inputs may be a cause.
```
A link can be missed for any of these:
- A cause that loses fewer than about ten blocks. The more inputs matter, the fewer blocks there
  are. With 30 inputs and 3,000 runs, this is how often an input that fails in the top 1% of its
  range was linked, in 1,000 studies. For the top 0.5%, even the first figure is under a quarter.

  | Inputs that matter | 1 | 2 | 3 | 5 | 10 |
  |-|-|-|-|-|-|
  | It's linked | 92% | 77% | 58% | 29% | 6% |

- Failures at both ends of a range. If the bottom 1% fails too, that 92% falls to 19%.
- A narrow cause behind a broader one, such as one input's top 3% behind another's top 40%.
- A narrow cause at the very value in `hold_at`. Holding the input there makes every run fail.
- A narrow cause among many scattered failures. If one run in ten also fails at random, that top 1%
  is hardly ever found.
- Failures that no fifth of a range has more of. They may come in many thin stripes, or only from a
  combination of inputs, such as two that are nearly equal.

A higher confidence misses more, since a link then needs more evidence. At 99.9%, that 92% is 59%.

**How many failures a study can bear.** A screening block has at most six runs. The study works out
a rate of failure from how many of those it lost, and measures fewer shares, in shorter blocks, if
it would otherwise expect fewer than 50 to survive. A report needs 30. These figures are from 1,000
studies of thirty inputs, with none to always measure, whose runs failed at random.

| Runs that fail | 2% | 10% | 20% | 30% | 40% | 50% |
|-|-|-|-|-|-|-|
| *Three inputs matter, 3,000 runs* | | | | | | |
| There's a report | 100% | 100% | 100% | 99.8% | 98% | 73% |
| Those three are its first shares | 100% | 100% | 99.8% | 38% | 0% | 0% |
| The other 27 are all safe to fix | 97% | 96% | 88% | 0% | 0% | 0% |
| *All thirty matter, 5,000 runs* | | | | | | |
| There's a report | 100% | 99% | 99.5% | 99% | 98% | 88% |
| Inputs with their own share, on average | 30 | 12 | 6 | 3 | 2 | 1 |

- Fewer runs for each input bear less. With 1,000 runs and one in ten failing, the three are found
  in 94% of studies, and the other 27 are safe to fix in 18%.
- The plan can't allow for failures that only start after screening, or that lose all of its blocks.
- Failures at regular steps, as from one broken worker, can lose every block. Run those again before
  recording them.
- It takes every failure to be scattered. If one input causes them, long blocks do better than it
  expects, so it may measure fewer shares than it could have.

## How far to trust an interval
Intervals are approximate, and each stands alone. This is how often a model's worst 95% interval
held the truth, in 1,000 studies with every input from 0 to 1 (test/coverage.stet).

| Output | 1,000 runs | 5,000 runs | 25,000 runs |
|-|-|-|-|
| exp(6a + 5b + 4c + d + 0.5e + 0.1f) | 99.6% | 97% | 93% |
| 1 / (a + 0.01) + exp(4b) + exp(3c) | **88%** | 95% | |
| exp(b), plus 100 when a < 0.001 | **40%** | 93% | 99.9% |

On the Ishigami function it was 94% with 64 blocks, and 95% with 256.

- **A skewed output gets wide intervals,** since a few runs hold most of its variance. In the first
  row they are 86, 52 and 19 points wide on average. If the logarithm of your output would answer
  your question, study that.
- **One extreme output widens every interval,** up to 0 to 100%, whichever stage it's in. So record
  a run that went wrong as `:failed`, and not as a huge number.
- **No sample can show an extreme that it never met.** In the last row, a has nearly all the
  variance, yet it's called negligible in 60% of studies with 1,000 runs, 7% with 5,000, and none
  with 25,000. To meet an event that has one chance in n, allow at least 5n blocks.

**An output that jumps needs more runs,** as a pass or fail, a count or a grade does. An input may
tip it in only a few blocks, so each interval allows for jumps that the study happened to miss. This
is how often the worst of b's three intervals held, or of a's in the last two rows, in 1,000 studies
at 95% (test/few_values.stet).

| Output | Runs | It held in |
|-|-|-|
| 1 if a + 0.08b > 0.54, and otherwise 0 | 400 | 99.6% |
| 1 if a + 0.016b > 0.508, and otherwise 0 | 2,000 | 99% |
| a × b, where each is 1 one time in five, and otherwise 0 | 1,000 | 98% |
| The same, one time in ten | 8,000 | 98% |

Of 60 drawn models with two to four values, none had an interval that held in under 92% of 400
studies (test/drawn_models.stet).

- **Idle inputs take longer to clear.** With the defaults, that's about 150 blocks if half of the
  runs pass, and 400 if a tenth do. For a count of three coins, it's about 250.
- **A rare jump that's much larger than the usual changes is a rare extreme,** even if it lands on
  an ordinary value. One input flipped the sign of a smooth sum of two others in 1.5% of runs. Its
  worst interval held in **84%** of studies with 600 runs, and in 96% with 5,000.

**A long-tailed input makes intervals too sure.** Here the output is a log-normal whose logarithm
has a mean of 0 and a deviation of 1.5, plus a normal of the same variance. This is how often the
worse of the two totals' 95% intervals held the truth, in 1,000 studies (test/long_tail.stet).

| The log-normal's range | 1,000 runs | 5,000 runs | 25,000 runs |
|-|-|-|-|
| From 0 up | **77%** | **83%** | **85%** |
| From 0 to 100 | 92% | 96% | |

More runs help only slowly, since much of the variance is in values that hardly ever come up. So end
the range at the largest value that can really happen. That changes the shares too: cutting at 100
removes one value in 1,000, and half of this input's variance. If the whole tail is real, study the
logarithm of your output, or treat the intervals and the verdicts as rough.

## What's proved
These hold for every call that returns. That no call panics isn't proved. Two things about a report
are only tested: that its printed form matches its fields, and that each share measures just the
inputs that it names.

- **The budget.** You're never asked for more different runs than your budget, over both stages. Ids
  count from 0, and each always stands for the same values. A run isn't handed out twice in one
  batch, or once it has an outcome, and some run is pending until the study is done.
- **Batches.** `pending` keeps to `from` and `limit`, and passes over no run that's still needed.
- **The ranges.** Every run that's handed out has a finite value for each of your inputs, inside its
  range. For choices, it's exactly one that you listed. For other distributions, that it isn't NaN
  is checked on every call.
- **Outcomes.** `record` refuses only an unplanned run or a different outcome. Otherwise it keeps
  the outcome, and changes no other.
- **Order.** With the same setup, the same results give exactly the same report, or always none.
  That's so in any order that `record` accepts, and however often each is repeated. Whether you
  evaluate the rest of a lost block can only change the report's `failures`.
- **Failed runs.** A report lists every run that failed, once, with its values, its reason and its
  block, and lists no other. Each stage's estimates start from just the blocks in which no run
  failed, once each. The outputs of a lost block's successful runs have no effect on the report.
- **Getting a report.** A finished study has one exactly when at least 30 measuring blocks survive,
  and their first runs don't all have the same output. Its shares are ranked by their totals.
- **Inputs to always measure.** For each name that you list, every report has a share with that
  name, or with the name of a group that it's in. Which others are screened out is only tested.
- **The threshold.** A share is called negligible exactly when its total's upper end is below the
  threshold. Inputs are only called safe to fix if their shares are negligible, and those shares'
  upper ends add up to less than the threshold. Which shares the list takes first, and that an
  upper end is really above the true share, are only tested.
- **Links.** An input that a report links to failures is never safe to fix, and nor is any member of
  its group. With no failures, nothing is linked. Finding the links is only tested.
- **The caution.** A report that has a failed run and any input to fix always has the caution when
  it's printed. That it's just below the list, and absent otherwise, is only tested.
- **Your own numbers.** If a study has a normal or a log-normal input, each of your numbers is
  strictly between 0 and 1. That other setups accept those two, and which input a refusal names, are
  only tested.
- **Untried choices.** If no run of a surviving measuring block has one of your choices, the report
  lists it, and neither its input nor any member of its group is safe to fix. `untried_choices()`
  answers exactly when the study is done, and lists each such choice too. If there's a report, the
  two lists are the same. That they have no other choice, and their order, are only tested.
- **Where to hold it.** `hold_at` has just the inputs that are safe to fix, each at a finite value
  in its range, and for choices, a listed one. That it's the median is only tested.

## What's only tested
- All of the statistics, from the blocks on. Shares and intervals are compared with known answers
  for the Ishigami, G and borehole functions, and for the skewed and jumping models above.
- That values follow their distributions, and that a bad one is refused. A normal's are compared
  with exact ones, out to 35 standard deviations.
- That a setup which is still accepted gets the same runs, estimates, links and failures as in
  earlier versions. Its intervals, verdicts and list to fix may differ.
- That an unknown name in `always_measure`, or a budget that's too small for that list, is refused.
- That asking for the failures after each outcome stays quick (test/watching.stet).
- That screening moves every input about equally often, and pairs each block's outputs with that
  block's own inputs and steps.
- Which inputs are linked to failures, and how many failures a study bears. test/failures.stet and
  tests/scattered.tests check some of the figures above. The exact test is compared with a count of
  every case, on small stages.
- That groups move together, that each input is in exactly one share, and that a share has the right
  inputs' names. These are tried on generated inputs and groups.
- That a good setup is accepted, that enough random numbers are asked for, and that a study finishes
  and uses nearly all of its budget.

That each interval is in order, and within 0 to 1, is checked at run time.
