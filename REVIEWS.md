# Reviews

## 2027-01-08, at b4bd0b8
Inputs are even from 0 to 1 unless they're described, and the threshold and the confidence are the
defaults.

### What I tried
- **100,000 generated studies,** with extreme ranges, weights, outputs, thresholds and confidences,
  groups, lists to always measure, the smallest budgets, random numbers of 0 and 1, failures and
  shuffled batches. None panicked, overran its budget, lost an input or left a listed one without a
  share.
- **Models with known shares,** in 1,000 studies each: sums, ties, products, a maximum, a large
  offset, steps and rare switches, at several budgets. Apart from bug 1, intervals held about as
  often as they say, unless an event was too rare for the budget.
- **Time.** A million runs took about as long as README.md says, and little longer with ties, the
  user's own numbers or 200,000 choices. 200,000 runs of 5,000 inputs took 13 s, or 40 s with
  failures.
- **README.md's figures.** Its first example is exact. Those that I tried for scattered failures and
  long lists held. Those for links didn't, which is bug 2.

### Bugs
**1. Intervals are too sure when the output needs two things at once.**
- *Input:* a and b are each 0 or 1, with the weights 4 and 1. The output is a × b, the budget is
  1,000, and the seeds are 1 to 1,000.
- *Right answer:* if each is on with a chance of p, its own effect is p / (1 + p), and its total is
  1 / (1 + p). Here that's 16.7% and 83.3%. By rule 6 in NOTES.md, each interval should hold its
  share in about 950 studies. The rule's exception doesn't apply, since at least 15 measuring runs
  of every study had both on. Each row below also has more than the 5n blocks that README.md asks
  for.
- *What it did:* a's own interval missed three to four times as often as it should, with no warning.
  With seed 19, it's 2.4 (0.0-10.6). Even inputs do the same, if the output is 1 when both are below
  p and otherwise 0. The first two models recover with three times the budget.

| Weights | Budget | Blocks | a's own interval held | a's total interval held |
|-|-|-|-|-|
| 4 and 1 | 1,000 | 200 | 836 | 898 |
| 9 and 1 | 8,000 | 1,600 | 814 | 880 |
| 19 and 1 | 64,000 | 12,800 | 802 | 822 |

**2. An input that makes runs fail is called safe to fix far more often than README.md says.**
- *Input:* thirty inputs, 3,000 runs, and the seeds 1 to 1,000. A run fails just when the first
  input is above 0.99. The output is the sum of the last few inputs.
- *Right answer:* "With 30 inputs and 3,000 runs, an input that fails in the top 1% of its range is
  linked in 92% of studies." README.md puts no condition on the output.
- *What it did:* that only holds if a single input matters. In every study that missed the link, the
  failing input was called safe to fix. Seed 1 shows it, with two or more in the sum.

| Inputs in the sum | 1 | 2 | 3 | 5 | 10 |
|-|-|-|-|-|-|
| Linked | 921 | 765 | 577 | 290 | 59 |
| Called safe to fix | 79 | 235 | 423 | 710 | 941 |

### For the owner to decide
These come from gaps that the documents already name, but each could hurt a user. Unless it says
otherwise, each has thirty inputs, 3,000 runs, an output that's the sum of two, and 200 studies.

1. **Should anything be safe to fix while failures are unexplained?** An idle input that makes runs
   fail was called safe to fix:
   - in all 200, if runs fail when it's within 0.05 of another input.
   - in 197, if they fail in its top 3% and also in another input's top 40%. With just the first
     cause, it was in none.
   - in 180, if they fail within 0.0025 of its median. That's the value in `hold_at`, so a user who
     follows the report makes every run fail.
2. **Should a higher confidence make that likelier?** It does, since a link then needs more
   evidence. An input that fails in its top 1% was safe to fix in 54 studies at 95%, 94 at 99% and
   141 at 99.9%. A careful user would expect the opposite.
3. **Should a combination of choices that never came up be reported?** Take six inputs, of which two
   are listed switches that are each on 3% of the time. Their being on together has half of the
   variance. A switch was called safe to fix in 173 of 1,000 studies. Likewise, README.md's spike at
   a < 0.001 left a safe to fix in 126 of 200 studies of 1,000 runs.
4. **Should a study warn that it's unlikely to give what was wanted, before it spends the budget?**
   - With one run in ten failing and ten idle inputs listed, the strongest input was screened out in
     178 studies, though it had 90% of the variance. With fifteen listed, 195 had no report.
   - With all thirty listed and the 2,203 runs that this takes, nothing was ever safe to fix. That
     gives 64 blocks, and a share can't be negligible with fewer than 74.
   - With 5,000 runs, all thirty mattering, and one run in ten failing only after screening, no
     study had a report.

## 2027-01-08, a second review, at aec9bf6
This looked where the first didn't, and has the same defaults. The code hasn't changed, so the bugs
and questions above still stand.

### What I tried
- **Fourteen models,** against shares from a separate sample of two million points, with 1,000
  studies for each budget and confidence (80% to 99.9%). Sums, a ratio, an exponential, a step,
  grades and the Ishigami function held about as often as they say. Pass-or-fail outputs and a rare
  change of sign didn't, which is bug 1. On small budgets, the worst 95% intervals of a hinge, a
  bump and a minimum held in 90 to 92% of studies.
- **An input that fails in 20 to 75% of its range.** Every report linked it, and the strongest
  input's total held its share of what was left. Failing at both ends is bug 2.
- **Use from another project,** by `stet add`. 500 studies with failures were resumed after every
  shuffled batch, and gave the same reports as without a restart, apart from `failures`.
- **Five distributions in lockstep** with an even input. Their percentiles were within 1e-13 of
  those that Python gives.
- **Odd names in the table.** It stays lined up. Shares print to 0.1%, so with a threshold of 0.0001
  a total of `0.0 (0.0-0.0)` can matter.
- **Ways of calling.** Batches of one and results in reverse cost nothing to speak of. Watching the
  failures is bug 3.

### Bugs
**1. With a pass-or-fail output, intervals are too sure, and an input above the threshold is called
safe to fix.**
- *Input:* the inputs are a and b. The output is 1 if a + cb > (1 + c) / 2, and otherwise 0. Take
  c = 0.08, a budget of 400, and the seeds 1 to 1,000.
- *Right answer:* b's total is 2c / 3, and its own effect is c² / 3. Here that's 5.3% and 0.2%. By
  rule 6 in NOTES.md, each interval should hold in about 950 studies, so b should be safe to fix in
  about 25, and no more than 50. The rule's exception doesn't apply, since the output has no rare
  extreme: it's 0 or 1 equally often.
- *What it did:* b was safe to fix in 116 studies. In 65 of those, the same report's `screening`
  shows that b changed the output. With seed 5, all three of its intervals are 0.0 (0.0-4.6). The
  first model recovers with 3,000 runs.

| c | Threshold | Confidence | Budget | b's interactions held | b's total held | b was safe to fix |
|-|-|-|-|-|-|-|
| 0.08 | 0.05 | 95% | 400 | 697 | 882 | 116 |
| 0.08 | 0.05 | 95% | 500 | 749 | 928 | 70 |
| 0.08 | 0.05 | 99.9% | 1,000 | 937 | 997 | 3 |
| 0.016 | 0.01 | 95% | 2,000 | 657 | 887 | 111 |
| 0.016, with 28 idle inputs | 0.01 | 95% | 2,000 | 706 | 911 | 89 |

**2. An input that makes runs fail at both ends of its range is usually called safe to fix.**
- *Input:* thirty inputs, 3,000 runs, and the seeds 1 to 1,000. The output is the last input. A run
  fails just when the first is below 0.01 or above 0.99.
- *Right answer:* it should be linked at least as often as when only its top 1% fails, which is
  README.md's 92%. It's the sole cause of twice as many failures. It's also none of the cases under
  "What the rule can miss": every study lost at least ten blocks, no failure was scattered, and each
  end's fifth has more than its part of them.
- *What it did:* it was linked in 190 studies, and called safe to fix in the other 810. With seed 1,
  it's linked if just the top fails, and safe to fix if both ends do. The program does follow
  README.md's rule for a link. Unlike the first review's bug 2, this needs only one input to matter.

| Runs fail in its | Top 1% | Top 2% | Top and bottom 1% | Top and bottom 2% |
|-|-|-|-|-|
| Lost blocks, on average | 13 | 26 | 26 | 52 |
| Called safe to fix | 79 | 0 | 810 | 280 |

**3. Watching a large study's failures takes minutes, even if there are none.**
- *Input:* thirty inputs, 500,000 runs and seed 1. The output is the sum of three, and no run fails.
  Call `failures()` after each `record`, as you would to stop early if too many runs fail.
- *Right answer:* about a second. The study takes 0.5 s without those calls, and each returns an
  empty list. README.md offers the call for "each failed run so far", and gives no cost.
- *What it did:* it took 303 s. With 200,000 runs it took 34 s, and with 50,000 it took 1.8 s.

### For the owner to decide
Each of these follows a rule in the documents, but could hurt a user.

1. **Should a report warn that holding many inputs at their medians can change the output a lot?**
   Take thirty inputs from -1 to 1, and 3,000 runs. The output is the first, times the root of the
   sum of the others' squares, as when tolerances add up. Those 29 rightly have under 1% of the
   variance, and were safe to fix in all 200 studies. But `hold_at` puts each at 0, and then the
   output is always 0.
2. **Should a user's random number of exactly 0 or 1 stand for 8.2 standard deviations?** Numbers
   that were saved to a few places have many of those. Take four inputs, 3,000 runs and the output
   a + 5b, where a is log-normal with a mean of 0 and a deviation of 0.5. It has 15% of the variance.
   With numbers rounded to two places, a's total averaged 86%, and it was ranked first in 179 of 200
   studies. With three places that was 35% and 46. With no 0 or 1, it was never first.
3. **Should the plan allow for one broken worker, when runs are dealt out in turn?** Take thirty
   inputs that all matter, and 5,000 runs. If every 32nd run fails, none of 100 studies had a
   report, though all did if one in 32 failed at random. Every 8th, 10th, 16th or 20th gave none
   either. README.md's figures are for random failures, and it doesn't mention this case.
4. **Should the list to fix be the longest that fits?** README.md says that it "has as many as would
   fit". Take a, a group of ten and two idle inputs, with 5,000 runs. The output is a, plus 0.065
   times the group's sum. In 128 of 200 studies, such as seed 1, the group was negligible, but the
   list had the two idle inputs and not those ten.
