// Divides the run budget between the two stages: screening, and then measuring the shares.

// Screening takes a fifth of the budget, unless either stage would then have too few blocks.
const screening_divisor = 5

// Screening moves each factor at least this many times.
const min_moves = 4

// One failed run loses a block, so they're kept small. Smaller ones would spend more on base runs.
const max_factors_in_block = 5

// This is about twice what an interval needs, so that a study can afford to lose some.
pub const min_measuring_blocks = 64

// A report needs 30 blocks. The rest allow for bad luck, and for error in the rate of failure.
const min_expected_blocks = 50.0

pub type Count = Size where it >= 1

// How many factors a study has, and how many of those are always measured.
pub data FactorCounts { all: Count, always_measured: Size }

// A stage's runs, which have consecutive ids and come in matched blocks of one size.
pub data Layout { first_run: Size, block_size: Count, blocks: Size }
  where first_run + blocks * block_size <= 1 << 56

// Returns the id that follows the stage's last run.
pub fn Layout.end(self) -> Int { @start_of(@blocks) }

pub fn Layout.start_of(self, block: Int) -> Int { @first_run + block * @block_size }

pub fn Layout.has(self, run: Int) -> Bool { @first_run <= run < @end() }

pub fn Layout.block_of(self, run: Int) -> Int {
  claim if run >= @first_run { 0 <= run - (@first_run + result * @block_size) < @block_size }

  (run - @first_run) / @block_size
}

pub spec fn Layout.fits_in(self, budget: Int) -> Bool {
  @first_run + @blocks * @block_size <= budget
}

// Returns the runs that it takes to screen every factor, and then to measure the fewest shares.
pub fn smallest(factors: FactorCounts) -> Int {
  smallest_screening(factors) + smallest_measuring(factors)
}

// A factor needs a run for each of its moves, and its part of those blocks' base runs, rounded up.
// The spare runs are those that cutting the stage into whole blocks may lose.
fn smallest_screening(factors: FactorCounts) -> Int {
  runs_per_factor = min_moves + min_moves.ceil_div(max_factors_in_block)
  spare_runs = max_factors_in_block
  runs_per_factor * factors.all + spare_runs
}

fn smallest_measuring(factors: FactorCounts) -> Int {
  min_measuring_blocks * (fewest_shares(factors) + 2)
}

// Each factor that's always measured has a share, or else the strongest has, and any others have
// one between them.
fn fewest_shares(factors: FactorCounts) -> Count {
  min(factors.all, max(factors.always_measured, 1) + 1)
}

// A screening block has a base run, and a run for each of a few factors.
pub fn screening(budget: Size, factors: FactorCounts) -> Layout {
  require budget >= smallest(factors)

  claim result.blocks >= 5
  claim result.end() + smallest_measuring(factors) <= budget

  // There are enough runs to move every factor four times.
  claim result.blocks * (result.block_size - 1) >= 4 * factors.all

  block_size = min(factors.all, max_factors_in_block) + 1
  runs = min(budget / screening_divisor, budget - smallest_measuring(factors))
  Layout { first_run: 0, block_size, blocks: max(runs, smallest_screening(factors)) / block_size }
}

// Returns how many shares can be measured with the runs that are left.
pub fn affordable_shares(budget: Size, spent: Size) -> Int {
  (budget - spent) / min_measuring_blocks - 2
}

// Returns how many shares can be measured if runs go on failing as they did in screening.
// Each share makes a block one run longer, and so likelier to be lost.
pub fn bearable_shares(
  budget: Size,
  factors: FactorCounts,
  screening_layout: Layout,
  surviving: Size,
) -> Int {
  fewest = fewest_shares(factors)
  most = min(factors.all, affordable_shares(budget, screening_layout.end()))

  // Losing every block gives no rate to plan by, so it's taken for an outage.
  if surviving == 0 { return most }

  run_survival =
    (F64(surviving) / F64(screening_layout.blocks)).pow(1.0 / F64(screening_layout.block_size))
  for shares in reverse fewest + 1..=most {
    layout = measuring(budget, screening_layout.end(), shares)
    expected_blocks = F64(layout.blocks) * run_survival.pow(F64(layout.block_size))
    if expected_blocks >= min_expected_blocks { return shares }
  }

  fewest
}

// A measuring block has a base run, a run for each share, and a run with everything changed.
pub fn measuring(budget: Size, spent: Size, shares: Count) -> Layout {
  require spent <= budget, shares <= affordable_shares(budget, spent)

  claim result.first_run == spent and result.blocks >= min_measuring_blocks

  // It fits, and another block wouldn't.
  claim budget - result.block_size < result.end() <= budget

  block_size = shares + 2
  Layout { first_run: spent, block_size, blocks: (budget - spent) / block_size }
}

// Returns the most blocks that the two stages can have, which is when screening keeps least.
pub fn most_blocks(budget: Size, factors: FactorCounts) -> Int {
  screening_layout = screening(budget, factors)
  screening_layout.blocks + measuring(budget, screening_layout.end(), fewest_shares(factors)).blocks
}
