// Finds ranges that may be wrong now, whether or not anybody touched their formulas.
part drift, edge_rule, readings, run_warnings

import ./address { Area, Axis, Line, Place, Span }
import ./alignment { Alignment }
import ./edits { Copies }
import ./formula { Reference }
import ./workbook { Cell, Workbook }

pub type Arrival = inserted | duplicated | blank | moved

// Lines are numbered as in the new copy, apart from those that were lost.
pub type Concern =
  | left_out(Axis, Span, Arrival)
  | lost(Axis, List<Span>)          // old lines that a move took out of the range
  | gained(Axis, List<Span>)        // old lines that a move brought into it
  | stretched(Axis, Span)           // inserted lines that it was extended over
  | miscounts(Axis)                 // its function goes by position, and the positions have changed
  | pasted(from: Place, to: Place)  // a cell was cut and pasted into the range, or out of it
  | repointed(Axis, from: Area)     // it reads other blank lines, though no line has moved
  | lost_sheet(old_sheet: Size)
  | gained_sheet(Size)
  | stretched_to_sheet(Size)  // a new sheet that the run was extended to

// `area` is the range, as the new formula has it. That's on one sheet, unless the concern is about
// the sheets of a run, which then goes on to `run_end`.
pub data Warning { area: Area, concern: Concern, run_end: Size? = none }

pub fn Warning.covers(self, place: Place) -> Bool {
  @area.sheet <= place.sheet <= (@run_end else @area.sheet)
    and Area { ..@area, sheet: place.sheet }.has(place)
}

pub fn for_cell(copies: Copies, new_id: Size) -> List<Warning> {
  claim every reference in copies.after.cells[new_id].references() {
    every sheet: Size, row: Line {
      if omits_row(copies, new_id, reference, sheet, row) {
        any warning in result {
          warning.area == reference.on(sheet) and names_row(warning.concern, row)
        }
      }
    }
  }

  // The harm: a range never takes in an old line, loses one, or is pointed at other blank ones,
  // without a word. Only a run's empty sheet is let off the last of those.
  claim if result.is_empty() {
    every nth, reference in copies.after.cells[new_id].references() {
      every sheet: Size {
        if followed_from(copies, new_id, nth, sheet) is some(origin) {
          copies.alignment.has_same_lines(origin, reference.on(sheet))
            and (copies.alignment.follows(origin, reference.on(sheet))
              or is_spacer(copies.after, reference, sheet))
        }
      }
    }
  }

  references = copies.after.cells[new_id].references()
  var warnings = List<Warning>()
  for nth, reference in references {
    invariant every done in 0..nth {
      every sheet: Size {
        if references[done].has_sheet(sheet) { says_enough(warnings, copies, new_id, done, sheet) }
      }
    }

    add_new(edit warnings, reference.area, sheet_concerns(copies, new_id, nth), reference.run_end)
    add_for_each_sheet(edit warnings, copies, new_id, nth)
  }

  warnings
}

// Whether some warnings have what's due about a formula's nth reference, on one of its sheets.
spec fn says_enough(
  warnings: [Warning],
  copies: Copies,
  new_id: Size,
  nth: Int,
  sheet: Size,
) -> Bool {
  cell = copies.after.cells.get(new_id) else return false
  reference = cell.references().get(nth) else return false
  (every row: Line {
    if omits_row(copies, new_id, reference, sheet, row) {
      any warning in warnings {
        warning.area == reference.on(sheet) and names_row(warning.concern, row)
      }
    }
  })
    and if warnings.is_empty() and followed_from(copies, new_id, nth, sheet) is some(origin) {
      copies.alignment.has_same_lines(origin, reference.on(sheet))
        and (copies.alignment.follows(origin, reference.on(sheet))
          or is_spacer(copies.after, reference, sheet))
    }
}

fn add_for_each_sheet(edit warnings: List<Warning>, copies: Copies, new_id: Size, nth: Size) {
  claim every warning in old warnings { warnings.has(warning) }
  claim every sheet: Size {
    if copies.after.cells[new_id].references()[nth].has_sheet(sheet) {
      says_enough(warnings, copies, new_id, nth, sheet)
    }
  }

  reference = copies.after.cells[new_id].references()[nth]
  for sheet in reference.area.sheet..reference.last_sheet() + 1 {
    invariant every done: Size {
      if reference.area.sheet <= done < sheet { says_enough(warnings, copies, new_id, nth, done) }
    }

    add_new(edit warnings, reference.on(sheet), concerns_about(copies, new_id, nth, sheet))
  }
}

// A formula can read the same range twice.
fn add_new(edit warnings: List<Warning>, area: Area, concerns: [Concern], run_end: Size? = none) {
  claim every warning in old warnings { warnings.has(warning) }
  claim every concern in concerns { warnings.has(Warning { area, concern, run_end }) }

  for concern in concerns { warnings.push_unique(Warning { area, concern, run_end }) }
}

// Returns what may be wrong with a formula's nth reference, on one of its sheets.
pub fn concerns_about(copies: Copies, new_id: Size, nth: Size, sheet: Size) -> List<Concern> {
  claim every row: Line {
    if omits_row(copies, new_id, copies.after.cells[new_id].references()[nth], sheet, row) {
      any concern in result { names_row(concern, row) }
    }
  }

  claim if result.is_empty() and followed_from(copies, new_id, nth, sheet) is some(origin) {
    now = copies.after.cells[new_id].references()[nth]
    copies.alignment.has_same_lines(origin, now.on(sheet))
      and (copies.alignment.follows(origin, now.on(sheet)) or is_spacer(copies.after, now, sheet))
  }

  cell = copies.after.cells[new_id]
  reference = cell.references()[nth]
  area = reference.on(sheet)
  old_id = copies.old_id(new_id)
  origin = if old_id is some(id) {
    origin_of(copies, copies.before.cells[id], cell, nth, area)
  } else {
    none
  }

  dragged = dragged_part(copies, cell, area)
  reading = Reading { cell, reference, area, origin, dragged, is_in_new_cell: old_id is none }
  (rows, columns) = (reading.left_out(copies, :rows), reading.left_out(copies, :columns))

  // This is the order in which they're printed.
  var concerns = List<Concern>()
  if origin is some(from) and repointed_axis(copies, from, reference, sheet) is some(axis) {
    concerns.push(:repointed(axis, from))
  }

  if reading.crossing_paste(copies) is some(concern) { concerns.push(concern) }
  concerns += rows.on_sheet + reading.drift(copies, :rows)
  concerns += columns.on_sheet + reading.drift(copies, :columns)
  if dragged is some(part) {
    if part.crossing_paste(copies, area) is some(concern) { concerns.push(concern) }
    concerns += part.stretches(area, :rows) + rows.beside_table
    concerns += part.stretches(area, :columns) + columns.beside_table
  }

  concerns
}
