# Figures

These are the measurements behind the limits in [README.md](README.md), which explains the terms.

## Speed
A million runs of thirty inputs take under a second, apart from your model, or about a second
if some fail. If all thirty are normal or log-normal, they take about four.

## How many blocks it takes to clear an input
At 95% confidence, a threshold of 0.05 takes at least 74 blocks, and 0.01 takes 369. It takes half
as many again if one input has nearly all the variance, and more if the output jumps, as below.

## How far to trust an interval
Intervals are approximate, and each stands alone. This is how often a model's worst 95% interval
held the truth, in 1,000 studies with every input from 0 to 1 (test/coverage.stet).

| Output | 1,000 runs | 5,000 runs | 25,000 runs |
|-|-|-|-|
| exp(6a + 5b + 4c + d + 0.5e + 0.1f) | 99.6% | 97% | 93% |
| 1 / (a + 0.01) + exp(4b) + exp(3c) | **88%** | 95% | |
| exp(b), plus 100 when a < 0.001 | **40%** | 93% | 99.9% |

On the Ishigami function it was 94% with 64 blocks, and 95% with 256.

- **A skewed output gets wide intervals,** since a few runs hold most of its variance. In the first
  row they are 86, 52 and 19 points wide on average. If the logarithm of your output would answer
  your question, study that.
- **One extreme output widens every interval,** up to 0 to 100%, whichever stage it's in. So record
  a run that went wrong as `:failed`, and not as a huge number.
- **No sample can show an extreme that it never met.** In the last row, a has nearly all the
  variance, yet it's called negligible in 60% of studies with 1,000 runs, 7% with 5,000, and none
  with 25,000. To meet an event that has one chance in n, allow at least 5n blocks.

**An output that jumps needs more runs,** as a pass or fail, a count or a grade does. An input may
tip it in only a few blocks, so each interval allows for jumps that the study happened to miss. This
is how often the worst of b's three intervals held, or of a's in the last two rows, in 1,000 studies
at 95% (test/few_values.stet).

| Output | Runs | It held in |
|-|-|-|
| 1 if a + 0.08b > 0.54, and otherwise 0 | 400 | 99.6% |
| 1 if a + 0.016b > 0.508, and otherwise 0 | 2,000 | 99% |
| a × b, where each is 1 one time in five, and otherwise 0 | 1,000 | 98% |
| The same, one time in ten | 8,000 | 98% |

Of 60 drawn models with two to four values, none had an interval that held in under 92% of 400
studies (test/drawn_models.stet).

- **Idle inputs take longer to clear.** With the defaults, that's about 150 blocks if half of the
  runs pass, and 400 if a tenth do. For a count of three coins, it's about 250.
- **A rare jump that's much larger than the usual changes is a rare extreme,** even if it lands on
  an ordinary value. One input flipped the sign of a smooth sum of two others in 1.5% of runs. Its
  worst interval held in **84%** of studies with 600 runs, and in 96% with 5,000.

**A long-tailed input makes intervals too sure.** Here the output is a log-normal whose logarithm
has a mean of 0 and a deviation of 1.5, plus a normal of the same variance. This is how often the
worse of the two totals' 95% intervals held the truth, in 1,000 studies (test/long_tail.stet).

| The log-normal's range | 1,000 runs | 5,000 runs | 25,000 runs |
|-|-|-|-|
| From 0 up | **77%** | **83%** | **85%** |
| From 0 to 100 | 92% | 96% | |

More runs help only slowly, since much of the variance is in values that hardly ever come up. So end
the range at the largest value that can really happen. That changes the shares too: cutting at 100
removes one value in 1,000, and half of this input's variance. If the whole tail is real, study the
logarithm of your output, or treat the intervals and the verdicts as rough.

## Links to failures
**The rule for a link.** Every block's runs are made from two random points, and it *touches* a part
of an input's range if either point is there. Each range has nine parts, each with a fifth of its
probability: percentiles 0 to 20, 10 to 30, and so on. An input is linked if the lost blocks touch
one part more often than blocks that were picked at random from the same stages would. That's
Fisher's exact test, and Sidak's correction makes the confidence apply to the whole list. At 95%,
runs that failed at random gave a link in 2 to 5% of studies, with 1 to 100 inputs.

**What the rule can miss.** An input that's missed may still be called safe to fix, so look at the
failures too. A link can be missed for any of these:
- A cause that loses fewer than about ten blocks. The more inputs matter, the fewer blocks there
  are. With 30 inputs and 3,000 runs, this is how often an input that fails in the top 1% of its
  range was linked, in 1,000 studies. For the top 0.5%, even the first figure is under a quarter.

  | Inputs that matter | 1 | 2 | 3 | 5 | 10 |
  |-|-|-|-|-|-|
  | It's linked | 92% | 77% | 58% | 29% | 6% |

- Failures at both ends of a range. If the bottom 1% fails too, that 92% falls to 19%.
- A narrow cause behind a broader one, such as one input's top 3% behind another's top 40%.
- A narrow cause at the very value in `hold_at`. Holding the input there makes every run fail.
- A narrow cause among many scattered failures. If one run in ten also fails at random, that top 1%
  is hardly ever found.
- Failures that no fifth of a range has more of. They may come in many thin stripes, or only from a
  combination of inputs, such as two that are nearly equal.

A higher confidence misses more, since a link then needs more evidence. At 99.9%, that 92% is 59%.

## How many failures a study can bear
A screening block has at most six runs. The study works out a rate of failure from how many of those
it lost, and measures fewer shares, in shorter blocks, if it would otherwise expect fewer than 50 to
survive. A report needs 30. These figures are from 1,000 studies of thirty inputs, with none to
always measure, whose runs failed at random. test/failures.stet and tests/scattered.tests check some
of them, and some of those for links.

| Runs that fail | 2% | 10% | 20% | 30% | 40% | 50% |
|-|-|-|-|-|-|-|
| *Three inputs matter, 3,000 runs* | | | | | | |
| There's a report | 100% | 100% | 100% | 99.8% | 98% | 73% |
| Those three are its first shares | 100% | 100% | 99.8% | 38% | 0% | 0% |
| The other 27 are all safe to fix | 97% | 96% | 88% | 0% | 0% | 0% |
| *All thirty matter, 5,000 runs* | | | | | | |
| There's a report | 100% | 99% | 99.5% | 99% | 98% | 88% |
| Inputs with their own share, on average | 30 | 12 | 6 | 3 | 2 | 1 |

- Fewer runs for each input bear less. With 1,000 runs and one in ten failing, the three are found
  in 94% of studies, and the other 27 are safe to fix in 18%.
- The plan can't allow for failures that only start after screening, or that lose all of its blocks.
- Failures at regular steps, as from one broken worker, can lose every block. Run those again before
  recording them.
- It takes every failure to be scattered. If one input causes them, long blocks do better than it
  expects, so it may measure fewer shares than it could have.

## Inputs to always measure
Among thirty inputs, a switch that's on one time in twenty, and has a third of the variance, was
screened out in 23 of 100 studies of 3,000 runs, and then nothing was safe to fix. Once listed, it
mattered in all 100, and the 27 idle inputs were safe to fix.

**Keep the list short,** since each share makes every measuring block one run longer.
- Fewer blocks give wider intervals, and so fewer inputs to fix. With the switch and nine idle
  inputs listed, none of those 27 was safe to fix.
- The smallest budget grows by up to 64 runs for each listed input or group after the first. Listing
  all thirty takes 2,203. A smaller budget is refused, with the number that it would take.
- If the budget or failures leave too few shares, the listed inputs get them first. So even the
  strongest of the others may be screened out.
- Longer blocks are lost more often, and the list is kept even if that costs the report. With one
  run in ten failing, 97 of those 100 studies had a report with ten inputs listed, and 2 with
  fifteen.
