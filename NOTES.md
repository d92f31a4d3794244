# Notes

## Open questions
- **Should a smooth output's intervals allow for a rare jump that's larger than any input's usual
  change?** They don't: it's taken for a rare extreme, and README.md has figures. Allowing for it,
  as is done with few values, would leave nothing safe to fix in an ordinary study of 1,000 runs.

## Rules that must always hold
1. However many runs fail, I'm never asked for more than my budget, over both stages together.
2. I get the same answer whatever order my results come back in. Apart from its list of failed runs,
   that holds for any size of batch too, whether or not I evaluate the rest of a lost block.
3. When a run fails, nothing from its block is used, no other block is lost, and I'm told.
4. An input is called negligible, or safe to hold fixed, only when the upper end of its total effect
   is below my threshold. Screening alone never decides that.
5. Whatever my random numbers are, my model only gets finite values inside each range, and for
   choices, exactly a value that I listed. A group always moves together.
6. The shares are right: an interval holds the true share about as often as it says, also when my
   output has only a few values. The exception is a rare extreme that every run misses, which is a
   limit of the budget.
7. An input that's linked to failures, or is in a group with one, is never called safe to hold
   fixed.
8. An input with an untried choice, or in a group with one, is never called safe to hold fixed.
9. A setup that was written before inputs had distributions works unchanged. Every setup that's
   still accepted keeps exactly its runs, estimates, links and failures.
10. In every report, each input that I list to always measure has its own share, or its group has.
11. Once a run has failed, I'm never shown inputs to fix in a printed report without the caution.

## Other rules
- Lockstep, screening's steps and the parts for a link all go by percentiles. Choices count from the
  lowest value up, and a percentile that's just between two gives the lower. So an input with
  choices may be moved, alone or with its group, and keep its value.
- An end of a range that's left out is infinite, so a log-normal has to give its low end. Every
  range has to hold a finite number.
- Choices may be given a range, and one that's outside it is refused. 0 and -0 are the same choice.
- With a normal or a log-normal, a random number of 0, -0 or 1 is refused even if the study wouldn't
  use it. Any other fault in the setup is reported first.
- For those inputs, any other number within 2^-53 of 0 or 1 counts as that far from it, which is 8.2
  standard deviations out if nothing is cut off. A value that's too large for a float is given as
  the largest one.
- In a median of choices, weights that miss half of their sum only by rounding count as reaching it.
  So with 0.3, 0.1 and 0.2, it's the first.
- A group's members have independent values, are always changed in the same run, and get one share.
  With `in_lockstep`, they also rise and fall as one.
- The user's random numbers may be a seed, or the numbers themselves.
- The threshold is a share of the variance. It's 5%, and intervals are at 95%, unless the user sets
  them.
- The confidence is for each interval, and not for the whole list to fix.
- Not every negligible input is safe to hold fixed. The list has only as many as stay below the
  threshold together.
- Screening takes a fifth of the budget, but enough to move each input or group at least 4 times,
  and always leaves 64 blocks for measuring, with room in them for all that must always be measured.
  A budget that can't cover that is refused, with the number that it would take.
- Screening removes the weakest inputs while their mean squared effects add up to less than a
  quarter of the threshold, as a fraction of all of them. It never removes just one input or group.
  Those to always measure count in both sums, and are then put back.
- If the budget can't give 64 blocks to all that passed screening, the weakest are screened out too.
  So they are if fewer than 50 blocks would be expected to survive, with each run failing at the
  rate that screening's lost blocks suggest. Those to always measure get their shares first, and at
  least one input or group always keeps its own.
- If several names to always measure are unknown, the refusal gives the first.
- Losing every screening block is an outage, and not a rate of failure. The study then measures as
  many inputs as the budget allows.
- If fewer than 2 screening blocks survive, only the budget screens inputs out, starting with the
  setup's last.
- An input that no surviving screening block moved isn't taken to be weak. If shares run short, it
  comes after the strong inputs. One that a single block moved is judged by it, but is left out of
  the report's `screening`.
- Once a run fails, the rest of its block is no longer asked for, though their outcomes are still
  accepted. Lost blocks aren't replaced.
- The same outcome may be recorded twice. A different one for the same run is refused, even if only
  a failure's reason differs, and so is an outcome for a run that isn't planned yet. 0 and -0 are
  the same outcome.
- There's no report if fewer than 30 measuring blocks survive, or if all their base runs have the
  same output. That's `:no_variation` if every run of every surviving block has it too, in both
  stages, and otherwise `:rare_variation`.
- A finished study gives its untried choices with or without a report. If no measuring block
  survived, that's every choice.
- Every interval also allows for variance that no block met, so none is a single point, and all are
  wider when a few blocks hold most of the variance. They're wider too when any run of a surviving
  block, in either stage, is over twice as far from the mean as any measuring block's base run. For
  own effects and interactions, the same goes for those blocks' last runs.
- Every interval also reaches as far as a few missed jumps would take it, each as large as is
  typical of the share that jumps furthest. If the measuring blocks' base runs have at most 12
  different outputs, a jump may also be 1.4 times what's typical of moving everything, up to the
  largest such change.
- Shares are ranked by their total's estimate. Estimates are kept to 0 <= own <= total <= 1, and the
  interactions are the difference.
- Inputs in lockstep are linked to failures together. An input with only one possible value is never
  linked.
- A share whose inputs are all kept from being fixed by a link or an untried choice uses up none of
  the threshold.
- A range may be a single point. No two inputs or groups share a name, and an input is in at most
  one group.
