// Finds the lines of one copy that are identical: they have the same labels and numbers, and the
// same formulas over their own line or over the same other cells.
import ../address { Area, Axis, Line }
import ../workbook { Cell }
import ./profile { Feature, mix }

// Returns a hash for each of a sheet's lines that hold something. Identical lines share theirs.
pub fn of_lines(cells: [Cell], axis: Axis, lines: [Line]) -> List<u64> {
  // A range that several lines read alike is the same cells to all of them, even to one that it
  // ends on. A running total's isn't.
  var readers = Map<(u64, Area), Int>()
  for cell in cells {
    for nth, area in cell.areas() {
      if area.span(axis).is_single() { continue }
      readers.increment((mix(looks_of(cell, axis), u64(nth)), area))
    }
  }

  var sums = Map<Line, u64>()
  for cell in cells {
    (looks, line) = (looks_of(cell, axis), cell.place.line(axis))
    var hash = looks
    for nth, area in cell.areas() {
      is_fixed = area.sheet != cell.place.sheet
        or (readers.get((mix(looks, u64(nth)), area)) is some(count) and count > 1)
      hash = mix(hash, hash_of(area, axis, if is_fixed { none } else { line }))
    }

    edit sum = sums.get_or_insert(line, 0)
    sum = sum +% hash
  }

  lines.map(line => sums.get(line) else panic("each line holds something"))
}

// What a cell holds, and how far along its line it is.
fn looks_of(cell: Cell, axis: Axis) -> u64 {
  mix(Feature.of(cell).hash, u64(cell.place.line(axis.other())))
}

fn hash_of(area: Area, axis: Axis, own: Line?) -> u64 {
  (along, across) = (area.span(axis), area.span(axis.other()))
  var hash = mix(mix(u64(area.sheet), u64(across.first)), u64(across.last))
  for end in [along.first, along.last] {
    hash = mix(hash, if end == own { 0 } else { u64(end) })
  }

  hash
}
