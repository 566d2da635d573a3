// A range's edge reaches across blank lines, as far as the next old one. A dragged table's lines
// aren't among the paired ones, so this has them stop it as they would have without the drag.
import ./address { Area, Axis, Line, Span }
import ./drags { Drag }
import ./line_map { LineMap, Survivor }

// Whether a line is one of a dragged table that a range starts or ends in.
pub spec fn is_in_own_table(tables: [Drag], area: Area, axis: Axis, line: Int) -> Bool {
  any table in tables {
    table.to.span(axis).has(line)
      and (table.to.has(area.top_left()) or table.to.has(area.bottom_right()))
  }
}

// Returns the lines that aren't too far from a range of the new copy to be at its edges. The
// tables are those that were dragged on its sheet.
pub fn reach_of(tables: [Drag], area: Area, map: LineMap, axis: Axis) -> Span {
  claim every line: Line {
    touches = line == area.span(axis).first - 1 or line == area.span(axis).last + 1
    if touches and not is_in_own_table(tables, area, axis, line) { result.has(line) }
  }

  if tables.is_empty() { return Span.between(1, address.last_row) }
  span = area.span(axis)
  above = tables.first_where(table => table.to.has(area.top_left()))
  below = tables.first_where(table => table.to.has(area.bottom_right()))
  first = if above is some(own) and own.to.span(axis).first < span.first {
    span.first
  } else {
    max(min(first_in_reach(tables, above, span.first, map) else 1, span.first - 1), 1)
  }

  last = if below is some(own) and span.last < own.to.span(axis).last {
    span.last
  } else {
    farthest = last_in_reach(tables, below, span.last, map) else address.last_row
    min(max(farthest, span.last + 1), address.last_row)
  }

  Span.between(first, last)
}

// These two count the blank lines that were between an edge and the nearest dragged table, and
// return the farthest line that's past no more. An edge that went with its `own` table goes by its
// other old neighbors too.
fn first_in_reach(tables: [Drag], own: read Drag?, edge: Line, map: LineMap) -> Line? {
  inside = try anchor(own, map.axis, span => span.first, map.after.survivor_after(edge - 1))
  var neighbors = tables
    .map(table => table.from.span(map.axis))
    .filter_map(span => if span.first < inside.partner { Int(span.last) } else { none })
  if own is not none {
    neighbors.push(map.before.used_between(0, inside.partner)?.last else 0)
  }

  blanks = max(inside.partner - (try neighbors.max()) - 1, 0)
  map.after.first_within(blanks, inside.line)
}

fn last_in_reach(tables: [Drag], own: read Drag?, edge: Line, map: LineMap) -> Line? {
  inside = try anchor(own, map.axis, span => span.last, map.after.survivor_before(edge + 1))
  var neighbors = tables
    .map(table => table.from.span(map.axis))
    .filter_map(span => if inside.partner < span.last { span.first } else { none })
  if own is not none
      and map.before.used_between(inside.partner, address.last_row + 1) is some(rest) {
    neighbors.push(rest.first)
  }

  blanks = max((try neighbors.min()) - inside.partner - 1, 0)
  map.after.last_within(blanks, inside.line)
}

// Returns an end of a dragged table in each copy, or else the paired line.
fn anchor(own: read Drag?, axis: Axis, end: fn(Span) -> Line, paired: Survivor?) -> Survivor? {
  table = own else return paired
  Survivor { line: end(table.to.span(axis)), partner: end(table.from.span(axis)) }
}

// Returns the new lines along a table's sides that a range in it runs up to, and leaves out. They
// needn't be inserted ones, since the table may be beside another.
pub fn added_beside(tables: [Drag], area: Area, axis: Axis) -> List<Span> {
  table = tables.first_where(each => each.grown.covers(area) and each.to.overlap(area) is not none)
    else return []
  area.span(axis)
    .margins_in(table.grown.span(axis))
    .filter(lines => lines.overlap(table.to.span(axis)) is none)
}

// Whether a table is as far from a range as it was, on the side where some blank rows seem to have
// been inserted. Then they're beyond that table.
pub fn keeps_distance(table: Drag, before: Span, after: Span, blanks: Span) -> Bool {
  (was, now) = (table.from.rows, table.to.rows)
  if blanks.last < after.first {
    was.last < before.first and before.first - was.last == after.first - now.last
  } else {
    before.last < was.first and was.first - before.last == now.first - after.last
  }
}
