# Notes

## Rules that must always hold
1. However many runs fail, I'm never asked for more than my budget, over both stages together.
2. I get the same answer whatever order my results come back in. Apart from its list of failed runs,
   that holds for any size of batch too, whether or not I evaluate the rest of a lost block.
3. When a run fails, nothing from its block is used, no other block is lost, and I'm told.
4. An input is called negligible, or safe to hold fixed, only when the upper end of its total effect
   is below my threshold. Screening alone never decides that.
5. Whatever my random numbers are, my model only gets finite values inside each range, and for
   choices, exactly a value that I listed. A group always moves together.
6. The shares are right: an interval holds the true share about as often as it says, also when my
   output has only a few values. The exceptions are a rare extreme that every run misses, a rare
   jump that's larger than any input's usual change, and an input with a long tail.
7. An input that's linked to failures or has an untried choice is never called safe to hold fixed,
   and nor is any other input in its group.
8. In every report, each input that I list to always measure has its own share, or its group has.
9. Once a run has failed, I'm never shown inputs to fix in a printed report without the caution.

## Other rules
### The setup
- A range may be a single point, and has to hold a finite number.
- No two inputs or groups share a name, and an input is in at most one group.
- Choices may be given a range, and one that's outside it is refused. 0 and -0 are the same choice.
- If several names to always measure are unknown, the refusal gives the first.
- With a normal or a log-normal, a random number of 0, -0 or 1 is refused even if the study wouldn't
  use it. Any other fault in the setup is reported first.

### An input's values
- For a normal or a log-normal, a random number within 2^-53 of 0 or 1 counts as that far from it,
  which is 8.2 standard deviations out if nothing is cut off. A value that's too large for a float
  is given as the largest one.
- The percentiles of choices count from the lowest value up, and one that's just between two choices
  gives the lower. An input with choices may be moved, alone or with its group, and keep its value.
- In a median of choices, weights that miss half of their sum only by rounding count as reaching it.
  So with 0.3, 0.1 and 0.2, it's the first.

### Screening
- Screening takes a fifth of the budget, but enough to move each input or group at least 4 times,
  and always leaves 64 blocks for measuring, with room in them for all that must always be measured.
- Screening removes the weakest inputs while their mean squared effects add up to less than a
  quarter of the threshold, as a fraction of all of them. Those to always measure count in both
  sums, and are then put back.
- If the budget can't give 64 blocks to all that passed screening, the weakest are screened out too.
  So they are if fewer than 50 blocks would be expected to survive, with each run failing at the
  rate that screening's lost blocks suggest. At least one input or group always keeps its own share.
- If fewer than 2 screening blocks survive, screening calls no input weak. If shares then run short,
  the setup's last inputs are screened out first.
- Losing every screening block is an outage, and not a rate of failure. The study then measures as
  many inputs as the budget allows.
- An input that no surviving screening block moved isn't taken to be weak. If shares run short, it
  comes after the strong inputs. One that a single block moved is judged by it, but is left out of
  the report's `screening`.

### Outcomes
- Once a run fails, the rest of its block is no longer asked for, though their outcomes are still
  accepted. Lost blocks aren't replaced.
- Two failures are different outcomes if their reasons differ. 0 and -0 are the same outcome.

### The report
- If the surviving measuring blocks' base runs all have the same output, the report is refused with
  `:no_variation` if every run of every surviving block has it too, in both stages, and otherwise
  with `:rare_variation`.
- Estimates are kept to 0 <= own <= total <= 1, and the interactions are the difference.
- Every interval allows for variance that no block met, so none is a single point, and all are wider
  when a few blocks hold most of the variance. They're wider too when any run of a surviving block,
  in either stage, is over twice as far from the mean as any measuring block's base run. For own
  effects and interactions, the same goes for those blocks' last runs.
- Every interval also reaches as far as a few missed jumps would take it, each as large as is
  typical of the share that jumps furthest. If the measuring blocks' base runs have at most 12
  different outputs, a jump may also be 1.4 times what's typical of moving everything, up to the
  largest such change.
- Inputs in lockstep are linked to failures together. An input with only one possible value is never
  linked.
- A share whose inputs are all kept from being fixed by a link or an untried choice uses up none of
  the threshold.
