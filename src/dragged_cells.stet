// Dragged tables take precedence over the rows and columns, which only pair the rest of the sheet.
part of alignment

// Turns an alignment of the copies without their dragged tables into one of the copies themselves.
pub fn Alignment.put_back(edit self, before: Workbook, after: Workbook, take drags: Drags) {
  require @drags.cells.backward.is_empty()
  claim every lifted: Workbook {
    if (old self).covers(lifted, :rows) and (old drags).has_left_the_rest(after, :after, lifted) {
      @covers(after, :rows)
    }
  }

  (old_count, new_count) = (before.sheet_names.size, after.sheet_names.size)
  for nth in 0..drags.by_sheet.size { @sheets.unlink(old_count + nth) }

  // What's in and around each table goes by the drags and the lines, and not by any paste.
  pasted = replace(edit @pasted, Pairing())
  @drags = copy drags
  drags.survey(before, after, self)

  // A range that may have had a table's cells has to be found again, now that they're back.
  @pasted_areas.retain(((from, to)) => {
    is_apart = drags.on(:before, from.sheet).all(drag => drag.from.overlap(from) is none)
      and drags.on(:after, to.sheet).all(drag => drag.to.overlap(to) is none)
    from.sheet < old_count and to.sheet < new_count and (is_apart or from.is_single())
  })

  @drags = drags
  for from, to in pasted.forward {
    if from.sheet < old_count and to.sheet < new_count and not @has_carried(from, to) {
      @pasted.link(from, to)
    }
  }
}

// Whether an area was pasted to another, by itself or as a part of a dragged table.
pub fn Alignment.is_pasted(self, before: Area, after: Area) -> Bool {
  claim if @drags.cells.forward.is_empty() { result == @pasted_areas.has((before, after)) }

  @pasted_areas.has((before, after))
    or (not @drags.cells.forward.is_empty() and @dragged_into(before, after) is not none)
}

// Returns where a range went with its table, if that's `after`, or if `after` only has inserted
// lines besides.
pub fn Alignment.dragged_into(self, before: Area, after: Area) -> Area? {
  part = try @drags.new_part(before)
  if part == after { return part }
  is_extended = after.covers(part) and after.open_axis is none and Axis.all.all(axis => {
    (inner, outer) = (part.span(axis), after.span(axis))
    inner == outer
      or (not inner.is_single() and inner.margins_in(outer)
        .all(lines => { @are_new_lines(after.with_span(axis, lines), axis) }))
  })

  if is_extended { part } else { none }
}

// Whether an area beside a dragged table has new lines, and no old ones.
fn Alignment.are_new_lines(self, area: Area, axis: Axis) -> Bool {
  tables = @drags.on(:after, area.sheet)
  if tables.any(table => table.to.overlap(area) is not none) { return false }
  (map, span) = (@lines(area.sheet, axis) else return false, area.span(axis))
  tables.any(table => table.grown.covers(area))
    or (map.after.used_between(span.first - 1, span.last + 1) is not none
      and not map.has_old_lines(span))
}

// Whether a range of dragged cells is now written another way. Their old lines can't excuse that.
fn Alignment.is_redrawn(self, before: Area, after: Area) -> Bool {
  claim if result { @drags.has(:before, before.top_left()) }

  (before.rows, before.columns) != (after.rows, after.columns)
    and @drags.has(:before, before.top_left())
    and @drags.has(:before, before.bottom_right())
}

// Returns where an old cell would be if it had only been pushed along by whole rows and columns.
pub fn Alignment.place_if_kept(self, place: Place) -> Place? {
  sheet = try @sheets.new_of(place.sheet)
  row = try @paired_lines(sheet, :rows).line_if_kept(place.row)
  Place { sheet, row, column: try @paired_lines(sheet, :columns).line_if_kept(place.column) }
}
