test "a printed report has its shares, the inputs to fix and its failures" {
  small = Interval { estimate: 0.0, low: 0.0, high: 0.012 }
  own = Interval { estimate: 0.5, low: 0.4, high: 0.6 }
  total = Interval { estimate: 0.5, low: 0.45, high: 0.55 }
  run = Run { id: 7, method: :morris, values: [] }
  report = Report {
    shares: [
      Share { name: "a", inputs: ["a"], own, interactions: small, total, verdict: :matters },
    ],
    screened_out: Share {
      name: "rest",
      inputs: ["b", "c"],
      own: small,
      interactions: small,
      total: small,
      verdict: :negligible,
    },
    safe_to_fix: ["b", "c"],
    screening: [],
    failures: [Failure { run, reason: "diverged", block_start: 4, block_size: 4 }],
    blocks_planned: 90,
    blocks_used: 89,
  }

  expect "{report}" == """
    input  total %           own %             interactions %  verdict
    a      50.0 (45.0-55.0)  50.0 (40.0-60.0)   0.0 (0.0-1.2)  matters
    rest    0.0 (0.0-1.2)     0.0 (0.0-1.2)     0.0 (0.0-1.2)  negligible

    Screened out: b, c
    Safe to hold fixed: b, c
    Check the failed runs first: one of these inputs may be a cause.
    The shares rest on 89 of 90 blocks.
    1 run failed, starting with run 7: diverged
    """
}
