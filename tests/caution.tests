// Prints the reports of studies in which runs failed.
import sensitivity { Report }
import /test/helpers { numbered, report_of, setup_of }

const caution = "Check the failed runs first: one of these inputs may be a cause."

// Runs fail when x0 is outside these limits.
fn report_of_thirty(low: F64, high: F64) -> Report {
  report_of(setup_of(numbered(30), 3000), run => {
    if low <= run.values[0] <= high { :value(run.values[29]) } else { :failed("crashed") }
  })
}

fn list_from(first: Int) -> Text {
  "Safe to hold fixed: " + List.filled_by(29 - first, at => "x{first + at}").join(", ")
}

test "a cause of failures that isn't linked is only listed with a caution" {
  report = report_of_thirty(0.01, 0.99)
  expect report.linked_to_failures.is_empty()
  expect "{report}".contains("\n{list_from(0)}\n{caution}\nThe shares rest on ")
}

test "the caution comes between the list to fix and the links" {
  expect "{report_of_thirty(0.0, 0.99)}".contains(
    "\n{list_from(1)}\n{caution}\nLinked to failures: x0\n"
  )
}

test "there's no caution if no run failed" {
  expect "{report_of_thirty(0.0, 1.0)}".contains("\n{list_from(0)}\nThe shares rest on ")
}

test "there's no caution if nothing is safe to fix" {
  report = report_of(setup_of(numbered(2), 1000), run => {
    if run.id == 0 { :failed("crashed") } else { :value(run.values.sum()) }
  })

  expect "{report}".contains("\nSafe to hold fixed: none\nThe shares rest on ")
}

type Strong = Int where 1 <= it <= 4
type RunId = Int where 0 <= it < 1500
type Failing = List<RunId> where it.size <= 40

test "whichever runs fail, and however, a list to fix is followed by the caution" (
  strong: Strong,
  failing: Failing,
  is_nan: Bool,
  seed: Int,
) {
  var has_failed = false
  report = report_of(setup_of(numbered(4), 1500, seed), run => {
    if not failing.has(run.id) { return :value(run.values[..strong].sum()) }
    has_failed = true
    if is_nan { :value(F64.nan()) } else { :failed("crashed") }
  })

  printed = "{report}"
  lines = printed.lines()
  list = lines.find_where(line => line.starts_with("Safe to hold fixed: ")) else panic("no list")
  is_due = has_failed and lines[list] != "Safe to hold fixed: none"
  for at, line in lines { expect (line == caution) == (is_due and at == list + 1) }
}
