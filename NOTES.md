# Notes

## Open questions
- **What should a study do when every screening block is lost?** That gives no rate of failure, so
  it's taken for an outage, and the study measures as many inputs as the budget allows. If about
  half of all runs really fail, that costs the report. The alternative is to measure only the first
  input against the rest.

## Rules that must always hold
1. However many runs fail, I'm never asked for more than my budget, over both stages together.
2. I get the same answer whatever order my results come back in. Apart from its list of failed runs,
   that holds for any size of batch too, whether or not I evaluate the rest of a lost block.
3. When a run fails, nothing from its block is used, no other block is lost, and I'm told.
4. An input is called negligible, or safe to hold fixed, only when the upper end of its total effect
   is below my threshold. Screening alone never decides that.
5. My model is never given a value outside an input's range, and a group always moves together.
6. The shares are right: an interval holds the true share about as often as it says. The exception
   is a rare extreme that every run misses, which is a limit of the budget.
7. An input that's linked to failures, or is in a group with one, is never called safe to hold
   fixed.

## Other rules
- An input is spread evenly over its range.
- A group's members have independent values, are always changed in the same run, and get one share.
  With `in_lockstep`, they also rise and fall as one.
- The user's random numbers may be a seed, or the numbers themselves.
- The threshold is a share of the variance. It's 5%, and intervals are at 95%, unless the user sets
  them.
- The confidence is for each interval, and not for the whole list to fix.
- Not every negligible input is safe to hold fixed. The list has only as many as stay below the
  threshold together.
- Screening takes a fifth of the budget, but enough to move each input or group at least 4 times,
  and always leaves 64 blocks for measuring. A budget that can't cover that is refused, with the
  number that it would take.
- Screening removes the weakest inputs while their mean squared effects add up to less than a
  quarter of the threshold, as a fraction of all of them. It never removes just one input or group.
- If the budget can't give 64 blocks to all that passed screening, the weakest are screened out too.
  So they are if fewer than 50 blocks would be expected to survive, with each run failing at the
  rate that screening's lost blocks suggest. At least one always keeps its own share.
- If fewer than 2 screening blocks survive, only the budget screens inputs out, last listed first.
- An input that no surviving screening block moved isn't taken to be weak. If shares run short, it
  comes after the strong inputs. One that a single block moved is judged by it, but is left out of
  the report's `screening`.
- Once a run fails, the rest of its block is no longer asked for, though their outcomes are still
  accepted. Lost blocks aren't replaced.
- The same outcome may be recorded twice. A different one for the same run is refused, even if only
  a failure's reason differs, and so is an outcome for a run that isn't planned yet. 0 and -0 are
  the same outcome.
- There's no report if fewer than 30 measuring blocks survive, or if all their base runs have the
  same output. That's `:no_variation` if every run of every surviving block has it too, in both
  stages, and otherwise `:rare_variation`.
- Every interval also allows for variance that no block met, so none is a single point, and all are
  wider when a few blocks hold most of the variance. They're wider too when any run of a surviving
  block, in either stage, is over twice as far from the mean as any measuring block's base run. For
  own effects and interactions, the same goes for those blocks' last runs.
- Shares are ranked by their total's estimate. Estimates are kept to 0 <= own <= total <= 1, and the
  interactions are the difference.
- Inputs in lockstep are linked to failures together. An input whose range is a single point is
  never linked.
- A share whose inputs are all kept from being fixed by a link uses up none of the threshold.
- A range may be a single point. No two inputs or groups share a name, and an input is in at most
  one group.
