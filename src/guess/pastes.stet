// Finds cells that were cut and pasted apart from their rows and columns. The evidence is a formula
// that followed them: what it read has left one place, and turned up in the blank that it reads
// now.
part edited_pastes

import ../address { Area, Line, Place }
import ../alignment { Alignment }
import ../workbook { Cell, Workbook }

pub fn add_pastes(before: Workbook, after: Workbook, edit alignment: Alignment) {
  claim if (old alignment).covers(after, :rows) { alignment.covers(after, :rows) }

  pending = List.filled_by(before.cells.size, id => Size(id))
  follow(before, after, edit alignment, pending, none)
}

// Adds the pastes that were edited afterward, and returns whether there were any.
pub fn add_edited_pastes(before: Workbook, after: Workbook, edit alignment: Alignment) -> Bool {
  claim if (old alignment).covers(after, :rows) { alignment.covers(after, :rows) }

  var pending = List.filled_by(before.cells.size, id => Size(id)).filter(id => {
    counterparts_of(before.cells[id], after, alignment).any(((from, to)) => {
      from.dimensions() == to.dimensions() and not alignment.follows(from, to)
    })
  })

  if pending.is_empty() { return false }
  edited = EditedRanges { before: Captions(before), after: Captions(after) }

  // A formula that has lost its caption may have the wrong partner, so the others are taken first.
  pending.sort_by(id => {
    cell = before.cells[id]
    (not edited.has_caption_left(alignment, cell.place), size_of_ranges(cell))
  })

  count = alignment.pasted_areas.size
  follow(before, after, edit alignment, pending, edited)
  alignment.pasted_areas.size > count
}

// Returns what an old formula read, with what its partner reads instead, if the two look alike.
fn counterparts_of(was: Cell, after: Workbook, alignment: Alignment) -> List<(Area, Area)> {
  if was.references().is_empty() { return [] }
  now = after.cell_at(alignment.new_place(was.place) else return []) else return []
  if was.looks_like(now) { alignment.counterparts(was, now) } else { [] }
}

// Adds the pastes that some old cells have followed, starting with the last of those.
fn follow(
  before: Workbook,
  after: Workbook,
  edit alignment: Alignment,
  take pending: List<Size>,
  take edited: EditedRanges?,
) {
  claim if (old alignment).covers(after, :rows) { alignment.covers(after, :rows) }

  // A formula that turns out to have been pasted has a new partner, so it's looked at again.
  var unexplained = Set<(Area, Area)>(), dragged = Set<(Area, Area)>()
  while pending.pop() is some(id) {
    for (from, to) in counterparts_of(before.cells[id], after, alignment) {
      if alignment.follows(from, to) { continue }
      if has_only_dragged_cells(before, after, alignment, from, to) {
        _ = dragged.add((from, to))
        continue
      }

      with_edits = if not unexplained.has((from, to)) and edit edited is some(ranges) {
        ranges.pasted_cells(alignment, from, to)
      } else {
        none
      }

      moves = with_edits else pasted_cells(before, after, alignment, from, to) else {
        _ = unexplained.add((from, to))
        continue
      }

      start = pending.size
      for (source, _) in moves {
        if alignment.carried_to(source) is none {
          pending.push(before.id_at(source) else panic("only cells are pasted"))
        }
      }

      if edited is not none {
        pending[start..].sort_by_int(each => size_of_ranges(before.cells[each]))
      }

      alignment.add_paste(after, from, to, moves)
    }
  }

  for (from, to) in dragged {
    if alignment.first_pasted_across(from, to) is none { alignment.add_paste(after, from, to, []) }
  }

  // A part of a block may show no paste by itself, as when it's blank.
  blocks = alignment.pasted_areas.keys().filter(((from, _)) => not from.is_single())
  for (from, to) in unexplained {
    is_part = if from.is_single() and before.id_at(from.top_left()) is not none {
      to.is_single() and alignment.carried_to(from.top_left()) == to.top_left()
    } else {
      blocks.any(block => is_same_part(block, from, to))
    }

    if is_part { alignment.add_paste(after, from, to, []) }
  }
}

// Whether a range went as far as a dragged table, and is blank in both copies where it sticks out
// of that. It needn't be read cell by cell, which would be slow for a column of running totals.
fn has_only_dragged_cells(
  before: Workbook,
  after: Workbook,
  alignment: Alignment,
  from: Area,
  to: Area,
) -> Bool {
  from.dimensions() == to.dimensions() and alignment.drags.on(:before, from.sheet).any(drag => {
    part = drag.from.overlap(from) else return false
    moved = alignment.drags.new_part(part) else return false
    not from.is_single()
      and moved.top_left() == to.same_part_as(from, part.top_left())
      and before.count_in(part) == before.count_in(from)
      and after.count_in(moved) == after.count_in(to)
  })
}

// Whether two areas are the same part of a block, before and after it was pasted.
fn is_same_part(block: (Area, Area), from: Area, to: Area) -> Bool {
  (source, target) = block
  source.covers(from)
    and target.covers(to)
    and from.dimensions() == to.dimensions()
    and from.rows.first - source.rows.first == to.rows.first - target.rows.first
    and from.columns.first - source.columns.first == to.columns.first - target.columns.first
}

// Returns where each cell went, if one area's cells are now in the other.
fn pasted_cells(
  before: Workbook,
  after: Workbook,
  alignment: Alignment,
  from: Area,
  to: Area,
) -> List<(Place, Place)>? {
  if from.dimensions() != to.dimensions() { return none }
  var moves = List<(Place, Place)>()
  for stretch in before.stretches_in(from) {
    for cell in before.cells[stretch.start..stretch.end] {
      target = to.same_part_as(from, cell.place)
      if not cell.looks_like(try after.cell_at(target)) { return none }
      if alignment.carried_to(cell.place) != target {
        // A cell that has only gone with its table may have been cut again.
        if alignment.pasted.forward.has(cell.place) { return none }
        if alignment.carried_from(target) is not none { return none }

        // The two areas may overlap, and otherwise both places have to have been blank.
        if alignment.new_place(cell.place) is some(left)
            and not to.has(left)
            and after.id_at(left) is not none {
          return none
        }

        if not was_blank(before, alignment, target, from) { return none }
      }

      moves.push((cell.place, target))
    }
  }

  if moves.is_empty() or moves.size != after.ids_in(to).size { none } else { moves }
}

// Whether a place of the new copy had no cell, unless that was in the area that was cut.
fn was_blank(before: Workbook, alignment: Alignment, place: Place, cut: Area) -> Bool {
  hit = alignment.old_place(place) else return true
  cut.has(hit) or before.id_at(hit) is none
}
