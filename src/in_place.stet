// Undoes moves that are only coincidences. If one department's rent goes from 100 to 200 while
// another's goes from 200 to 300, the two rows with 200 match exactly, and yet nothing moved.
import ./pairing { Pairing }
import ./profile { Feature, Profile }

// What each part of an explanation costs. Changed logic is less likely than a move or a new number.
fn cost_of(feature: Feature) -> Int {
  if feature.kind is :shape | :targets { 3 } else { 1 }
}

const move_cost = 2
const unpaired_cost = 1
const other_readers_cost = 6

// Lines that could be paired by position: `count` of them, from these indexes on.
data Gap { old_start: Int, new_start: Int, count: Int }

// Pairs lines by position wherever their labels allow it, and that explains them at least as
// simply.
pub fn prefer_edits(before: [Profile], after: [Profile], edit pairs: Pairing<Size>) {
  ordered = pairs.forward.map((from, to) => (Int(from), Int(to))).sorted()
  stayed = pairing.stayed_put(ordered.map(((_, to)) => to))
  var moved = Set<Int>(), anchors: List<(Int, Int)> = [(-1, -1)]
  for index, (from, to) in ordered {
    // A pair is no coincidence if a neighbor came along with it.
    has_company =
      ordered.get(index - 1) == (from - 1, to - 1) or ordered.get(index + 1) == (from + 1, to + 1)
    if not stayed[index] { _ = moved.add(from) } else if has_company { anchors.push((from, to)) }
  }

  anchors.push((before.size, after.size))
  for index in 1..anchors.size {
    (old_start, new_start) = (anchors[index - 1].0 + 1, anchors[index - 1].1 + 1)
    gap = Gap { old_start, new_start, count: anchors[index].0 - old_start }
    if anchors[index].1 - new_start != gap.count { continue }
    cost = cost_by_position(before, after, gap) else continue
    if cost <= cost_as_paired(before, after, gap, pairs, moved) {
      for offset in 0..gap.count { pairs.relink(old_start + offset, new_start + offset) }
    }
  }
}

fn edit_cost(before: Profile, after: Profile) -> Int {
  var cost = max(before.features.sum(cost_of), after.features.sum(cost_of))
  before.each_shared(after, feature => cost -= cost_of(feature))
  if before.readers == after.readers { cost } else { cost + other_readers_cost }
}

// Returns none if the labels don't line up.
fn cost_by_position(before: [Profile], after: [Profile], gap: Gap) -> Int? {
  var cost = 0
  for offset in 0..gap.count {
    (line, other) = (before[gap.old_start + offset], after[gap.new_start + offset])
    if line.wording != other.wording { return none }
    cost += edit_cost(line, other)
  }

  cost
}

fn cost_as_paired(
  before: [Profile],
  after: [Profile],
  gap: Gap,
  pairs: Pairing<Size>,
  moved: Set<Int>,
) -> Int {
  var cost = 0
  for offset in 0..gap.count {
    (from, to) = (gap.old_start + offset, gap.new_start + offset)
    if pairs.new_of(from) is some(partner) {
      cost += edit_cost(before[from], after[partner])
      if moved.has(from) { cost += move_cost }
    } else {
      cost += unpaired_cost + before[from].features.sum(cost_of)
    }

    if pairs.old_of(to) is none { cost += unpaired_cost + after[to].features.sum(cost_of) }
  }

  cost
}
