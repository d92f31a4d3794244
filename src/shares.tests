fn share(inputs: [Text], low: F64, high: F64) -> Share {
  total = Interval { estimate: low, low, high }
  judge(inputs[0], inputs, Indices { own: total, interactions: total, total }, 0.05)
}

test "only the upper end can make a share negligible, and a tie doesn't" {
  expect share(["a"], 0.0, 0.0499).verdict == :negligible
  expect share(["a"], 0.0, 0.05).verdict == :undecided
  expect share(["a"], 0.0499, 0.9).verdict == :undecided
  expect share(["a"], 0.05, 0.9).verdict == :matters
}

test "inputs that are each negligible aren't all fixed if they matter together" {
  shares = [share(["a"], 0.0, 0.03), share(["b"], 0.0, 0.02), share(["c"], 0.0, 0.01)]
  expect safe_to_fix(shares, Set(), 0.05) == ["c", "b"]
}

test "a share with many inputs is fixed before a slightly smaller one" {
  shares = [share(["a"], 0.0, 0.03), share(["b", "c"], 0.0, 0.04)]
  expect safe_to_fix(shares, Set(), 0.05) == ["b", "c"]
}

test "a barred input isn't fixed, and takes no room from those that can be" {
  barred: List<Text> = ["a", "b"]
  other = share(["d"], 0.0, 0.03)
  expect safe_to_fix([share(["a", "c"], 0.0, 0.01), other], Set.of(barred), 0.05) == ["c", "d"]
  expect safe_to_fix([share(["a"], 0.0, 0.025), other], Set.of(barred), 0.05) == ["d"]
  expect safe_to_fix([share(["a", "b", "c"], 0.0, 0.04), other], Set.of(barred), 0.05) == ["d"]
}

type Permille = Int where 0 <= it <= 100

test "what's fixed stays below the threshold, and nothing more would" (highs: List<Permille>) {
  shares = List.filled_by(highs.size, at => share(["{at}"], 0.0, F64(highs[at]) / 1000.0))
  fixed = safe_to_fix(shares, Set(), 0.0505)
  combined = shares.filter(one => fixed.has(one.name)).sum(one => one.total.high)
  expect combined < 0.0505
  expect shares.all(one => fixed.has(one.name) or combined + one.total.high > 0.0505)
}
