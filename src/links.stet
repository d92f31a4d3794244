// Finds the inputs that are linked to failures, by the percentiles at which blocks are lost.
//
// A block *touches* a part of an axis if either of its two points is there. Which of its runs
// failed is ignored, since that depends on the order in which they were evaluated.

import ./sampling { Block }
import ./space { Space }

// A part is a fifth of an axis, and one starts at every tenth. They overlap so that a narrow band
// of failures is wholly inside one of them.
const steps = 10
const parts = steps - 1

data Losses { blocks: Int = 0, lost: Int = 0 }

// Counts one stage's blocks, and those that touch each part of each axis.
pub type Tally { all: Losses, touching: List<[Losses; parts]> }

// A stage that lost no block is left empty, since it can't show a link.
pub fn Tally.of_stage(losses: [Bool], axes: Size, points_of: pure fn(Int) -> Block) -> Tally {
  var tally = Tally.new(axes)
  if not losses.has(true) { return tally }
  for block, is_lost in losses { tally.add(points_of(block), is_lost) }
  tally
}

fn Tally.new(axes: Size) -> Tally {
  Tally { all: Losses {}, touching: List.filled(axes, [Losses {}; parts]) }
}

fn Tally.add(edit self, block: Block, is_lost: Bool) {
  @all.add(is_lost)
  for axis, edit by_part in @touching {
    for part in 0..parts {
      if is_in(part, block.base[axis]) or is_in(part, block.moved[axis]) {
        by_part[part].add(is_lost)
      }
    }
  }
}

fn Losses.add(edit self, is_lost: Bool) {
  @blocks += 1
  if is_lost { @lost += 1 }
}

fn is_in(part: Int, position: F64) -> Bool { F64(part) <= position * F64(steps) <= F64(part + 2) }

// Returns the inputs that have a part which too many lost blocks touch, in the setup's order.
pub fn find(space: Space, screening: Tally, measuring: Tally, confidence: F64) -> List<Text> {
  if screening.all.lost == 0 and measuring.all.lost == 0 { return [] }

  // This is Sidak's correction, by which the confidence is for the whole list.
  varying = space.varying_inputs()
  tests = parts * Set.of(varying.map(((_, axis)) => axis)).size
  level = -(confidence.ln() / F64(tests)).expm1()

  var linked = List<Text>()
  for (name, axis) in varying {
    chances = List.filled_by(parts, part => chance_of_crowding(screening, measuring, axis, part))
    if chances.any(chance => chance < level) { linked.push(name) }
  }

  linked
}

// Returns the chance that at least this many lost blocks would touch a part, if each stage had lost
// its blocks at random. This is Fisher's exact test. The stages aren't pooled, since they differ in
// both how often a block is lost and how often it touches a part, which would look like a link.
fn chance_of_crowding(screening: Tally, measuring: Tally, axis: Int, part: Int) -> F64 {
  (in_screening, in_measuring) = (screening.touching[axis][part], measuring.touching[axis][part])
  var at_least = overlap_chances(measuring.all, in_measuring.blocks)
  for count in reverse 1..at_least.size { at_least[count - 1] += at_least[count] }

  var total = 0.0
  for count, chance in overlap_chances(screening.all, in_screening.blocks) {
    needed = max(in_screening.lost + in_measuring.lost - count, 0)
    if needed < at_least.size { total += chance * at_least[needed] }
  }

  total
}

// Returns the chances that 0, 1, 2 and so on are lost, of some blocks that are drawn at random.
fn overlap_chances(all: Losses, drawn: Int) -> List<F64> {
  surviving = all.blocks - all.lost
  fewest = max(drawn - surviving, 0)

  // The first chances can be too small for a float, so each comes from the last one's logarithm.
  var ln_chance = ln_choose(all.lost, fewest)
    + ln_choose(surviving, drawn - fewest)
    - ln_choose(all.blocks, drawn)
  var chances = List.filled(fewest, 0.0)
  chances.push(ln_chance.exp())
  for count in fewest..min(all.lost, drawn) {
    ratio = F64(all.lost - count) * F64(drawn - count)
      / (F64(count + 1) * F64(surviving - drawn + count + 1))
    ln_chance += ratio.ln()
    chances.push(ln_chance.exp())
  }

  chances
}

fn ln_choose(from: Int, count: Int) -> F64 {
  F64(from + 1).ln_gamma() - F64(count + 1).ln_gamma() - F64(from - count + 1).ln_gamma()
}
