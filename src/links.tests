data Drawn { touches: Bool, is_lost: Bool }
type Few = List<Drawn> where it.size <= 7

// The blocks that touch do so in the lowest part of the only axis.
fn tally_of(blocks: [Drawn]) -> Tally {
  var tally = Tally.new(1)
  for block in blocks {
    tally.add(
      Block { base: [0.55], moved: [if block.touches { 0.05 } else { 0.55 }] },
      block.is_lost,
    )
  }

  tally
}

// Returns how many lost blocks would touch, for each way of losing as many blocks as these did.
fn every_overlap(blocks: [Drawn]) -> List<Int> {
  indexes = List.filled_by(blocks.size, at => at)
  List
    .filled_by(1 << blocks.size, bits => indexes.filter(at => ((bits >> at) & 1) == 1))
    .filter(lost => lost.size == blocks.count(block => block.is_lost))
    .map(lost => lost.count(at => blocks[at].touches))
}

test "the chance of crowding matches a count of every way to lose the blocks" (
  screening: Few,
  measuring: Few,
) {
  seen = (screening + measuring).count(block => block.touches and block.is_lost)
  in_measuring = every_overlap(measuring)
  ways = every_overlap(screening).flat_map(one => in_measuring.map(other => one + other))
  exact = F64(ways.count(overlap => overlap >= seen)) / F64(ways.size)
  expect chance_of_crowding(tally_of(screening), tally_of(measuring), 0, 0).is_near(exact, 1e-12)
}

test "the chances of a large stage still add up to 1" {
  expect overlap_chances(Losses { blocks: 200_000, lost: 150_000 }, 72_000).sum().is_near(1.0, 1e-6)
}

test "a block counts once in each part that either of its points is in" {
  var tally = Tally.new(2)
  tally.add(Block { base: [0.0, 0.35], moved: [1.0, 0.45] }, true)
  expect tally.touching[0].map(part => part.lost) == [1, 0, 0, 0, 0, 0, 0, 0, 1]
  expect tally.touching[1].map(part => part.lost) == [0, 0, 1, 1, 1, 0, 0, 0, 0]
}
