// Finds cells that were cut and pasted apart from their rows and columns. The evidence is a formula
// that followed them: what it read has left one place, and turned up in the blank that it reads
// now.
import ./address { Area, Place }
import ./alignment { Alignment }
import ./workbook { Workbook }

pub fn add_pastes(before: Workbook, after: Workbook, edit alignment: Alignment) {
  claim if (old alignment).covers(after, :rows) { alignment.covers(after, :rows) }

  // A formula that turns out to have been pasted has a new partner, so it's looked at again.
  var pending = List.filled_by(before.cells.size, id => Size(id))
  var unexplained = Set<(Area, Area)>()
  while pending.pop() is some(id) {
    was = before.cells[id]
    if was.references().is_empty() { continue }
    now = after.cell_at(alignment.new_place(was.place) else continue) else continue
    if not was.looks_like(now) { continue }
    for (from, to) in alignment.counterparts(was, now) {
      if alignment.follows(from, to) { continue }
      moves = pasted_cells(before, after, alignment, from, to) else {
        _ = unexplained.add((from, to))
        continue
      }

      for (source, _) in moves {
        if not alignment.pasted.forward.has(source) {
          pending.push(before.id_at(source) else panic("only cells are pasted"))
        }
      }

      alignment.add_paste(after, from, to, moves)
    }
  }

  // A part of a block may show no paste by itself, as when it's blank.
  blocks = alignment.pasted_areas.keys().filter(((from, _)) => not from.is_single())
  for (from, to) in unexplained {
    if blocks.any(block => is_same_part(block, from, to)) {
      alignment.add_paste(after, from, to, [])
    }
  }
}

// Whether two areas are the same part of a block, before and after it was pasted.
fn is_same_part(block: (Area, Area), from: Area, to: Area) -> Bool {
  (source, target) = block
  source.covers(from)
    and target.covers(to)
    and from.dimensions() == to.dimensions()
    and from.rows.first - source.rows.first == to.rows.first - target.rows.first
    and from.columns.first - source.columns.first == to.columns.first - target.columns.first
}

// Returns where each cell went, if one area's cells are now in the other.
fn pasted_cells(
  before: Workbook,
  after: Workbook,
  alignment: Alignment,
  from: Area,
  to: Area,
) -> List<(Place, Place)>? {
  if from.dimensions() != to.dimensions() { return none }
  var moves = List<(Place, Place)>()
  for stretch in before.stretches_in(from) {
    for cell in before.cells[stretch.start..stretch.end] {
      row = cell.place.row - from.rows.first + to.rows.first
      column = cell.place.column - from.columns.first + to.columns.first
      target = Place { sheet: to.sheet, row, column }
      if not cell.looks_like(try after.cell_at(target)) { return none }
      if alignment.pasted.new_of(cell.place) != target {
        if not alignment.pasted.are_free(cell.place, target) { return none }

        // The two areas may overlap, and otherwise both places have to have been blank.
        if alignment.new_place(cell.place) is some(left)
            and not to.has(left)
            and after.id_at(left) is not none {
          return none
        }

        if alignment.old_place(target) is some(hit)
            and not from.has(hit)
            and before.id_at(hit) is not none {
          return none
        }
      }

      moves.push((cell.place, target))
    }
  }

  if moves.is_empty() or moves.size != after.ids_in(to).size { none } else { moves }
}
