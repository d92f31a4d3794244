const thirty = FactorCounts { all: 30, always_measured: 0 }

test "thirty factors and five shares divide 5,000 runs" {
  expect screening(5000, thirty) == Layout { first_run: 0, block_size: 6, blocks: 166 }
  expect measuring(5000, 996, 5) == Layout { first_run: 996, block_size: 7, blocks: 572 }
}

test "the smallest budget is spent to the last block" {
  expect smallest(thirty) == 411
  expect screening(411, thirty).end() == 150
  expect affordable_shares(411, 150) == 2
  expect measuring(411, 150, 2).end() == 410
}

test "both stages fit in any budget that's accepted" (more_factors: u8, more_runs: u32) {
  factors = FactorCounts { all: 1 + Int(more_factors), always_measured: 0 }
  budget = smallest(factors) + more_runs
  spent = screening(budget, factors).end()
  shares = min(factors.all, affordable_shares(budget, spent))
  expect shares >= min(factors.all, 2)
  expect measuring(budget, spent, shares).end() <= budget
}

test "the more blocks screening loses, the fewer shares are planned" {
  // 88 of 166 blocks is one run in ten failing. That would leave 55 blocks of 15, or 46 of 16.
  (surviving, shares) = each((166, 30), (160, 30), (88, 13), (1, 2), (0, 30))
  expect bearable_shares(5000, thirty, screening(5000, thirty), surviving) == shares
}

test "shares are only given up for failures, and two are always left" (
  more_factors: u8,
  more_runs: u16,
  surviving: u16,
) {
  factors = FactorCounts { all: 1 + Int(more_factors), always_measured: 0 }
  budget = smallest(factors) + more_runs
  screening_layout = screening(budget, factors)
  most = min(factors.all, affordable_shares(budget, screening_layout.end()))
  expect bearable_shares(budget, factors, screening_layout, screening_layout.blocks) == most
  expect min(factors.all, 2)
    <= bearable_shares(budget, factors, screening_layout, surviving % screening_layout.blocks)
    <= most
}

test "each factor to always measure takes 64 more runs, apart from the first and the last" {
  (always_measured, runs) = each((1, 411), (2, 475), (29, 2203), (30, 2203))
  expect smallest(FactorCounts { all: 30, always_measured }) == runs
}

test "screening only gives up the runs that the factors to always measure need" {
  all_thirty = FactorCounts { all: 30, always_measured: 30 }
  expect screening(3000, all_thirty) == screening(3000, thirty)
  expect screening(2300, all_thirty).end() == 2300 - 64 * 32
}

test "whatever fails, there's a share for each factor to always measure, and one for any others" (
  always_measured: u8,
  others: u8,
  more_runs: u16,
  surviving: u16,
) {
  factors = FactorCounts { all: max(Int(always_measured) + others, 1), always_measured }
  budget = smallest(factors) + more_runs
  screening_layout = screening(budget, factors)
  shares =
    bearable_shares(budget, factors, screening_layout, surviving % (screening_layout.blocks + 1))
  expect shares > always_measured or shares == factors.all
  measuring_layout = measuring(budget, screening_layout.end(), shares)
  expect screening_layout.blocks + measuring_layout.blocks <= most_blocks(budget, factors)
}
