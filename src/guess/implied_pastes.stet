// Finds the areas that went along with a paste or a drag that's already known. They carry off no
// cells of their own.
import ../address { Area }
import ../edits { Copies }

// Whether a range went as far as a dragged table, and is blank in both copies where it sticks out
// of that. It needn't be read cell by cell, which would be slow for a column of running totals.
pub fn is_over_table(copies: Copies, from: Area, to: Area) -> Bool {
  drags = copies.alignment.drags
  from.dimensions() == to.dimensions() and drags.on(:before, from.sheet).any(drag => {
    part = drag.from.overlap(from) else return false
    moved = drags.new_part(part) else return false
    not from.is_single()
      and moved.top_left() == to.same_part_as(from, part.top_left())
      and copies.before.count_in(part) == copies.before.count_in(from)
      and copies.after.count_in(moved) == copies.after.count_in(to)
  })
}

// Such a range went with its table, unless a cell was also pasted out of it or into it.
pub fn add_ranges_over_tables(edit copies: Copies, ranges: Set<(Area, Area)>) {
  claim if (old copies).covers_rows() { copies.covers_rows() }

  for (from, to) in ranges {
    if copies.alignment.first_pasted_across(from, to) is none {
      copies.alignment.add_paste(copies.after, from, to, [])
    }
  }
}

// A part of a block may show no paste by itself, as when it's blank.
pub fn add_parts_of_blocks(edit copies: Copies, parts: Set<(Area, Area)>) {
  claim if (old copies).covers_rows() { copies.covers_rows() }

  blocks = copies.alignment.pasted_areas.keys().filter(((from, _)) => not from.is_single())
  for (from, to) in parts {
    is_part = if from.is_single() and copies.before.id_at(from.top_left()) is not none {
      to.is_single() and copies.alignment.carried_to(from.top_left()) == to.top_left()
    } else {
      blocks.any(block => is_same_part(block, from, to))
    }

    if is_part { copies.alignment.add_paste(copies.after, from, to, []) }
  }
}

// Whether two areas are the same part of a block, before and after it was pasted.
fn is_same_part(block: (Area, Area), from: Area, to: Area) -> Bool {
  (source, target) = block
  source.covers(from)
    and target.covers(to)
    and from.dimensions() == to.dimensions()
    and from.rows.first - source.rows.first == to.rows.first - target.rows.first
    and from.columns.first - source.columns.first == to.columns.first - target.columns.first
}
