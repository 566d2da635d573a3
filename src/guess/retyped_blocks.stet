// Undoes moves that are only coincidences. If one department's rent goes from 100 to 200 while
// another's goes from 200 to 300, the two rows with 200 match exactly, and yet nothing moved.
import ../pairing { Pairing }
import ./profile { Feature, Profile }

// What each part of an explanation costs. Changed logic is less likely than a move or a new number.
fn cost_of(feature: Feature) -> Int {
  if feature.kind is :shape | :targets { 3 } else { 1 }
}

const move_cost = 2
const unpaired_cost = 1
const other_ends_cost = 5
const other_ranges_cost = 1

// Lines that could be paired by position: `count` of them, from these indexes on.
data Block { old_start: Size, new_start: Size, count: Size }

// Pairs lines by position wherever their labels allow it, and that explains them at least as
// simply.
pub fn prefer_edits(before: [Profile], after: [Profile], edit pairs: Pairing<Size>) {
  ordered = pairs.forward.map((from, to) => (Int(from), Int(to))).sorted()
  stayed = pairing.stayed_put(ordered.map(((_, to)) => to))
  var moved = Set<Int>(), anchors: List<(Int, Int)> = [(-1, -1)]
  for index, (from, to) in ordered {
    // A pair is no coincidence if a neighbor came along with it.
    has_company =
      ordered.get(index - 1) == (from - 1, to - 1) or ordered.get(index + 1) == (from + 1, to + 1)
    if not stayed[index] { _ = moved.add(from) } else if has_company { anchors.push((from, to)) }
  }

  anchors.push((before.size, after.size))
  var blocks = List<(Block, Int)>()  // each with what it would save
  for index in 1..anchors.size {
    (old_start, new_start) = (anchors[index - 1].0 + 1, anchors[index - 1].1 + 1)
    block = Block { old_start, new_start, count: anchors[index].0 - old_start }
    if block.count == 0 or anchors[index].1 - new_start != block.count { continue }
    cost = cost_by_position(before, after, block) else continue
    blocks.push((block, cost_as_paired(before, after, block, pairs, moved) - cost))
  }

  drop_poor_bargains(before, after, pairs, edit blocks)
  for (block, _) in blocks {
    for offset in 0..block.count {
      pairs.relink(block.old_start + offset, block.new_start + offset)
    }
  }
}

// A block has to save enough to pay for the lines elsewhere that it leaves without a partner.
// Dropping one block can strand the partners of another.
fn drop_poor_bargains(
  before: [Profile],
  after: [Profile],
  pairs: Pairing<Size>,
  edit blocks: List<(Block, Int)>,
) {
  loop {
    var old_in_block = List.filled(before.size, false)
    var new_in_block = List.filled(after.size, false)
    for (block, _) in blocks {
      old_in_block[block.old_start..block.old_start + block.count].fill(true)
      new_in_block[block.new_start..block.new_start + block.count].fill(true)
    }

    count = blocks.size
    blocks.retain(((block, saving)) => {
      var cost = 0
      for offset in 0..block.count {
        if pairs.new_of(Size(block.old_start + offset)) is some(to) and not new_in_block[to] {
          cost += cost_alone(after[to])
        }

        if pairs.old_of(Size(block.new_start + offset)) is some(from) and not old_in_block[from] {
          cost += cost_alone(before[from])
        }
      }

      if cost == 0 { saving >= 0 } else { saving > cost + other_ranges_cost }
    })

    if blocks.size == count { return }
  }
}

fn cost_alone(line: Profile) -> Int { unpaired_cost + line.features.sum(cost_of) }

fn edit_cost(before: Profile, after: Profile) -> Int {
  var cost = max(before.features.sum(cost_of), after.features.sum(cost_of))
  before.each_shared(after, feature => cost -= cost_of(feature))
  if before.readers.ends != after.readers.ends { cost += other_ends_cost }
  if before.readers.ranges != after.readers.ranges { cost += other_ranges_cost }
  cost
}

// Returns none if the labels don't line up.
fn cost_by_position(before: [Profile], after: [Profile], block: Block) -> Int? {
  var cost = 0
  for offset in 0..block.count {
    (line, other) = (before[block.old_start + offset], after[block.new_start + offset])
    if line.wording != other.wording { return none }
    cost += edit_cost(line, other)
  }

  cost
}

fn cost_as_paired(
  before: [Profile],
  after: [Profile],
  block: Block,
  pairs: Pairing<Size>,
  moved: Set<Int>,
) -> Int {
  var cost = 0
  for offset in 0..block.count {
    (from, to) = (Size(block.old_start + offset), Size(block.new_start + offset))
    if pairs.new_of(from) is some(partner) {
      cost += edit_cost(before[from], after[partner])
      if moved.has(from) { cost += move_cost }
    } else {
      cost += cost_alone(before[from])
    }

    if pairs.old_of(to) is none { cost += cost_alone(after[to]) }
  }

  cost
}
