// What a finished study found.

import ./morris { Effect }
import ./shares { Share }
import ./stage { Run }

// A failed run. None of the `block_size` runs from the id `block_start` on was used.
pub data Failure { run: Run, reason: Text, block_start: Int, block_size: Int }

pub data Report {
  // Each input or group that passed screening has one. The largest total effect comes first.
  shares: List<Share>,
  // All the other inputs, measured as one. None of them has a larger total effect than this.
  screened_out: Share?,
  // These inputs' total effect is below the threshold even when they're all fixed at once.
  safe_to_fix: List<Text>,
  // The largest mu* comes first. This is empty if failures left fewer than two screening blocks.
  screening: List<Effect>,
  failures: List<Failure>,
  // These count the blocks that measure the shares.
  blocks_planned: Int,
  blocks_used: Int,
}
