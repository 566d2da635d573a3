// Finds what a range has gained or lost, though its formula isn't called changed.
part of warnings

import ./names

// Following its cells can change what a range means, although its formula hasn't changed.
fn Reading.drift(self, copies: Copies, axis: Axis) -> List<Concern> {
  claim if result.is_empty()
      and copies.alignment.lines(@area.sheet, axis) is some(map)
      and @origin is some(origin)
      and not origin.span(axis).is_single() {
    map.has_same_lines(origin.span(axis), @area.span(axis))
  }

  before = (@origin else return []).span(axis)
  after = @area.span(axis)
  map = copies.alignment.lines(@area.sheet, axis) else return []
  if before.is_single() or map.differs_in_blanks(before, after) { return [] }

  var concerns = List<Concern>()

  // One more than the report names shows that there are more.
  lost = map.lost(before, after, names.max_named_spans + 1)
  gained = map.gained(before, after, names.max_named_spans + 1)
  if not lost.is_empty() { concerns.push(:lost(axis, lost)) }
  if not gained.is_empty() { concerns.push(:gained(axis, gained)) }

  // A range such as A:A takes in every new row by itself.
  if not @area.is_whole(axis) {
    for lines in edges.stretched_over(map, before, after) { concerns.push(:stretched(axis, lines)) }
  }

  if @counts_along(axis) and not map.keeps_positions(before, after) {
    concerns.push(:miscounts(axis))
  }

  concerns
}

// Whether a line's position in the range matters, as the third column's does to VLOOKUP(x, A:D, 3).
fn Reading.counts_along(self, axis: Axis) -> Bool {
  // MATCH works a position out afresh, so it keeps up with a move.
  is_fixed =
    not @cell.references().any(each => each.function() is "match" | "xmatch" | "_xlfn.xmatch")
  match @reference.function() {
    "vlookup" => axis is :columns and is_fixed
    "hlookup" => axis is :rows and is_fixed
    "index" => is_fixed
    "npv" | "irr" | "mirr" => true
    else => false
  }
}

// Returns the first cell that was pasted across the range's border.
fn Reading.crossing_paste(self, copies: Copies) -> Concern? {
  (before, after) = (try @origin, @area)
  if before.is_single() and after.is_single() { return none }
  (from, to) = try (copies.alignment.drags.first_crossing(before, after)
    else copies.alignment.first_pasted_across(before, after))
  :pasted(from, to)
}

// The same for a range that went with a dragged table, and is `area` now.
fn DraggedPart.crossing_paste(self, copies: Copies, area: Area) -> Concern? {
  if area.is_single() { return none }
  (from, to) = try copies.alignment.first_pasted_across(@from, area)
  :pasted(from, to)
}

// Returns the new lines that such a range was extended over.
fn DraggedPart.stretches(self, area: Area, axis: Axis) -> List<Concern> {
  @to.span(axis).margins_in(area.span(axis)).map(lines => Concern.stretched(axis, lines))
}

// Whether a sheet is an empty one of a run that has cells on another, as Start often is in
// SUM(Start:End!B2:B9). It can't show whether rows have moved, so the others speak for it.
pub fn is_spacer(book: Workbook, reference: Reference, sheet: Size) -> Bool {
  claim result
    == ((every cell in book.cells { cell.place.sheet != sheet })
      and any cell in book.cells { reference.has_sheet(cell.place.sheet) })

  not book.has_cells_on(sheet, sheet)
    and book.has_cells_on(reference.area.sheet, reference.last_sheet())
}

// Returns the axis on which a reference was pointed from one area at other blank lines of a sheet.
fn repointed_axis(copies: Copies, from: Area, reference: Reference, sheet: Size) -> Axis? {
  axis = try copies.alignment.blank_change(from, reference.on(sheet))
  if is_spacer(copies.after, reference, sheet) { none } else { axis }
}

// Whether any reference of a formula was. The two have to look alike.
pub fn is_repointed(copies: Copies, was: Cell, now: Cell) -> Bool {
  for nth, reference in now.references() {
    for sheet in reference.area.sheet..reference.last_sheet() + 1 {
      from = was.references()[nth].on_or_first(copies.alignment.sheets.old_of(sheet))
      if repointed_axis(copies, from, reference, sheet) is not none { return true }
    }
  }

  false
}
