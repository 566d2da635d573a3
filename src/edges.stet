// Finds the lines that turned up at the edge of a range, and that it leaves out. A spreadsheet only
// stretches a range over a line that's inserted inside it.
import ./address { Line, Span }
import ./line_map { LineMap }

// Returns the inserted lines between a span of the new copy and the nearest old line on each side.
// If the formula is in line with its range, `own` is its line: what's there or beyond it is no part
// of the list that it adds up. Nor is what's out of `reach`.
pub fn inserted_beside(
  map: LineMap,
  span: Span,
  own: Line?,
  reach: Span = Span { first: 1, last: address.last_row },
) -> List<Span> {
  // A new line that touches either edge is always found, unless it's one of those.
  claim every line in map.after.used {
    touches = line == span.first - 1 or line == span.last + 1
    if touches and map.pairing.old_of(line) is none and own != line and reach.has(line) {
      any lines in result { lines.first <= line <= lines.last }
    }
  }

  // The harm: a range is never accused of leaving out a line that it covers.
  claim every lines in result { lines.last < span.first or span.last < lines.first }

  var low: Int = map.after.survivor_before(span.first)?.line else 0
  var high: Int = map.after.survivor_after(span.last)?.line else (address.last_row + 1)
  low = max(low, reach.first - 1)
  high = min(high, reach.last + 1)
  if own is some(line) {
    if line < span.first { low = max(low, line) }
    if line > span.last { high = min(high, line) }
  }

  var found = List<Span>()
  if map.after.used_between(low, span.first) is some(above) { found.push(above) }
  if map.after.used_between(span.last, high) is some(below) { found.push(below) }
  found
}

// Returns the neighbors of a span that have been duplicated, where either twin could be the new
// line.
pub fn twins_beside(map: LineMap, span: Span) -> List<Line> {
  [map.after.survivor_before(span.first), map.after.survivor_after(span.last)]
    .filter_map(neighbor => neighbor?.line)
    .filter(line => map.twins.has(line))
}

// A blank line only shows as a wider gap between a range and its neighbor. Returns the lines by
// which each gap has grown, if it's still all blank.
pub fn blanks_beside(map: LineMap, before: Span, after: Span) -> List<Span> {
  var found = List<Span>()
  if map.after.survivor_before(after.first) is some(above)
      and map.before.survivor_before(before.first)?.line == above.partner
      and map.after.used_between(above.line, after.first) is none {
    growth = (after.first - above.line) - (before.first - above.partner)
    if growth > 0 {
      found.push(Span.between(after.first - growth, after.first - 1))
    }
  }

  if map.after.survivor_after(after.last) is some(below)
      and map.before.survivor_after(before.last)?.line == below.partner
      and map.after.used_between(after.last, below.line) is none {
    growth = (below.line - after.last) - (below.partner - before.last)
    if growth > 0 {
      found.push(Span.between(after.last + 1, after.last + growth))
    }
  }

  found
}

// Returns the lines that were cut from somewhere else and inserted next to a range. One that moved
// together with the range isn't among them, and nor is one that was in it.
pub fn moved_beside(map: LineMap, before: Span, after: Span) -> List<Line> {
  if map.moved.is_empty() { return [] }
  var found = List<Line>()
  for side, (outside, inside) in map.after.edges(after) {
    neighbor = outside else continue
    if inside?.run_end == neighbor.run_end or before.has(neighbor.partner) { continue }

    // Moving a line past others looks the same as moving them past it. So a line that has come
    // between the range and its old neighbor counts, whichever of them is listed as moved.
    has_come_between = match map.before.edges(before)[side].0 {
      some(former) if side == 0 => former.partner < neighbor.line
      some(former) => neighbor.line < former.partner
      none => true
    }

    if has_come_between or map.moved.has(neighbor.partner) { found.push(neighbor.line) }
  }

  found
}

// Returns the inserted lines that a range reaches over, beyond the lines that were its ends.
// Somebody has extended it, or let the spreadsheet do so.
pub fn stretched_over(map: LineMap, before: Span, after: Span) -> List<Span> {
  var found = List<Span>()
  if map.after.survivor_after(after.first - 1) is some(first) and first.partner == before.first {
    if map.after.used_between(after.first - 1, first.line) is some(above) { found.push(above) }
  }

  if map.after.survivor_before(after.last + 1) is some(last) and last.partner == before.last {
    if map.after.used_between(last.line, after.last + 1) is some(below) { found.push(below) }
  }

  found
}
