# Reviews

## 2027-01-08, at b4bd0b8
Inputs are even from 0 to 1 unless they're described, and the threshold and the confidence are the
defaults.

### What I tried
- **100,000 generated studies,** with extreme ranges, weights, outputs, thresholds and confidences,
  groups, lists to always measure, the smallest budgets, random numbers of 0 and 1, failures and
  shuffled batches. None panicked, overran its budget, lost an input or left a listed one without a
  share.
- **Models with known shares,** in 1,000 studies each: sums, ties, products, a maximum, a large
  offset, steps and rare switches, at several budgets. Apart from bug 1, intervals held about as
  often as they say, unless an event was too rare for the budget.
- **Time.** A million runs took about as long as README.md says, and little longer with ties, the
  user's own numbers or 200,000 choices. 200,000 runs of 5,000 inputs took 13 s, or 40 s with
  failures.
- **README.md's figures.** Its first example is exact. Those that I tried for scattered failures and
  long lists held. Those for links didn't, which is bug 2.

### Bugs
**1. Intervals are too sure when the output needs two things at once.**
- *Input:* a and b are each 0 or 1, with the weights 4 and 1. The output is a × b, the budget is
  1,000, and the seeds are 1 to 1,000.
- *Right answer:* if each is on with a chance of p, its own effect is p / (1 + p), and its total is
  1 / (1 + p). Here that's 16.7% and 83.3%. By rule 6 in NOTES.md, each interval should hold its
  share in about 950 studies. The rule's exception doesn't apply, since at least 15 measuring runs
  of every study had both on. Each row below also has more than the 5n blocks that README.md asks
  for.
- *What it did:* a's own interval missed three to four times as often as it should, with no warning.
  With seed 19, it's 2.4 (0.0-10.6). Even inputs do the same, if the output is 1 when both are below
  p and otherwise 0. The first two models recover with three times the budget.

| Weights | Budget | Blocks | a's own interval held | a's total interval held |
|-|-|-|-|-|
| 4 and 1 | 1,000 | 200 | 836 | 898 |
| 9 and 1 | 8,000 | 1,600 | 814 | 880 |
| 19 and 1 | 64,000 | 12,800 | 802 | 822 |

**2. An input that makes runs fail is called safe to fix far more often than README.md says.**
- *Input:* thirty inputs, 3,000 runs, and the seeds 1 to 1,000. A run fails just when the first
  input is above 0.99. The output is the sum of the last few inputs.
- *Right answer:* "With 30 inputs and 3,000 runs, an input that fails in the top 1% of its range is
  linked in 92% of studies." README.md puts no condition on the output.
- *What it did:* that only holds if a single input matters. In every study that missed the link, the
  failing input was called safe to fix. Seed 1 shows it, with two or more in the sum.

| Inputs in the sum | 1 | 2 | 3 | 5 | 10 |
|-|-|-|-|-|-|
| Linked | 921 | 765 | 577 | 290 | 59 |
| Called safe to fix | 79 | 235 | 423 | 710 | 941 |

### For the owner to decide
These come from gaps that the documents already name, but each could hurt a user. Unless it says
otherwise, each has thirty inputs, 3,000 runs, an output that's the sum of two, and 200 studies.

1. **Should anything be safe to fix while failures are unexplained?** An idle input that makes runs
   fail was called safe to fix:
   - in all 200, if runs fail when it's within 0.05 of another input.
   - in 197, if they fail in its top 3% and also in another input's top 40%. With just the first
     cause, it was in none.
   - in 180, if they fail within 0.0025 of its median. That's the value in `hold_at`, so a user who
     follows the report makes every run fail.
2. **Should a higher confidence make that likelier?** It does, since a link then needs more
   evidence. An input that fails in its top 1% was safe to fix in 54 studies at 95%, 94 at 99% and
   141 at 99.9%. A careful user would expect the opposite.
3. **Should a combination of choices that never came up be reported?** Take six inputs, of which two
   are listed switches that are each on 3% of the time. Their being on together has half of the
   variance. A switch was called safe to fix in 173 of 1,000 studies. Likewise, README.md's spike at
   a < 0.001 left a safe to fix in 126 of 200 studies of 1,000 runs.
4. **Should a study warn that it's unlikely to give what was wanted, before it spends the budget?**
   - With one run in ten failing and ten idle inputs listed, the strongest input was screened out in
     178 studies, though it had 90% of the variance. With fifteen listed, 195 had no report.
   - With all thirty listed and the 2,203 runs that this takes, nothing was ever safe to fix. That
     gives 64 blocks, and a share can't be negligible with fewer than 74.
   - With 5,000 runs, all thirty mattering, and one run in ten failing only after screening, no
     study had a report.
