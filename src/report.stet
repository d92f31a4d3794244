// What a finished study found.

import unicode
import ./intervals { Interval }
import ./morris { Effect }
import ./plans { Run }
import ./shares { Share }
import ./space { Held }
import ./tried { Untried }

// A failed run. None of the `block_size` runs from the id `block_start` on was used.
pub data Failure { run: Run, reason: Text, block_start: Int, block_size: Int }

pub data Report {
  // Each input or group that wasn't screened out has one. The largest total effect comes first.
  shares: List<Share>,
  // All the other inputs, measured as one. None of them has a larger total effect than this.
  screened_out: Share?,
  // The upper ends of these inputs' total effects add up to less than the threshold. None is linked
  // to failures or has an untried choice, and none is in a group with such an input.
  safe_to_fix: List<Text>,
  // The median of each input in `safe_to_fix`, in the same order.
  hold_at: List<Held> = [],
  // Lost blocks crowd into one part of each of these inputs' ranges. They're in the setup's order.
  linked_to_failures: List<Text> = [],
  // No run of a surviving block that measures shares had these. They're in the setup's order.
  untried_choices: List<Untried> = [],
  // The largest mu* comes first. It leaves out any that failures left with fewer than two blocks.
  screening: List<Effect>,
  failures: List<Failure>,
  // These count the blocks that measure the shares.
  blocks_planned: Int,
  blocks_used: Int,
}

pub spec fn Report.all_shares(self) -> [Share] {
  if @screened_out is some(rest) { @shares + [rest] } else { @shares }
}

// A link can be missed, so an input may be safe to fix by its share and still make runs fail.
const caution = "Check the failed runs first: one of these inputs may be a cause."

// A report prints as a table for people to read.
Report is Shown {
  fn text(self) -> Text {
    claim @failures.is_empty() or @safe_to_fix.is_empty() or result.contains(caution)

    var rows: List<List<Text>> = [["input", "total %", "own %", "interactions %", "verdict"]]
    for share in @shares { rows.push(row(share)) }
    if @screened_out is some(share) { rows.push(row(share)) }

    var lines: List<Text> = [unicode.format_table(rows, [])]
    if @screened_out is some(share) { lines.push("Screened out: {share.inputs.join(", ")}") }
    lines.push(
      "Safe to hold fixed: {if @safe_to_fix.is_empty() { "none" } else { @safe_to_fix.join(", ") }}"
    )
    if not @failures.is_empty() and not @safe_to_fix.is_empty() { lines.push(caution) }
    if not @linked_to_failures.is_empty() {
      lines.push("Linked to failures: {@linked_to_failures.join(", ")}")
    }

    if not @untried_choices.is_empty() {
      lines.push("Has untried choices: {@untried_choices.map(untried => untried.input).join(", ")}")
    }

    lines.push("The shares rest on {@blocks_used} of {@blocks_planned} blocks.")
    if @failures.first() is some(first) {
      lines.push(
        "{@failures.size.with_noun("run", "runs")} failed, starting with run {first.run.id}: {first.reason}"
      )
    }

    lines.join("\n")
  }
}

fn row(share: Share) -> List<Text> {
  [share.name, cell(share.total), cell(share.own), cell(share.interactions), share.verdict.name]
}

fn cell(part: Interval) -> Text {
  "{percent(part.estimate).pad_start(4)} ({percent(part.low)}-{percent(part.high)})"
}

fn percent(fraction: F64) -> Text { (100.0 * fraction).to_fixed(1) }
