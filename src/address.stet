// Where things are in a workbook, and how that's written in A1 notation.

// These are the limits of the notation, whose last cell is XFD1048576.
pub const last_row = 1_048_576
pub const last_column = 16_384

// A line is a row or a column. Both are numbered from 1.
pub type Line = Int where 1 <= it <= last_row

pub table Axis | noun: Str | last_line: Line {
  rows         | "row"     | last_row
  columns      | "column"  | last_column
}

pub fn Axis.other(self) -> Axis {
  if self is :rows { :columns } else { :rows }
}

// A line as a spreadsheet shows it: a number for a row, and letters for a column.
pub fn Axis.line_name(self, line: Line) -> Text {
  if self is :rows { return "{line}" }
  var letters = "", rest: Int = line
  while rest > 0 {
    letters.insert(0, "{Char(u8('A' + (rest - 1) % 26))}")
    rest = (rest - 1) / 26
  }

  letters
}

// Neighboring lines, including both ends.
pub data Span { first: Line, last: Line } where first <= last

pub fn Span.between(one: Line, other: Line) -> Span {
  Span { first: min(one, other), last: max(one, other) }
}

pub fn Span.of_line(line: Line) -> Span { Span { first: line, last: line } }
pub fn Span.has(self, line: Int) -> Bool { @first <= line <= @last }
pub fn Span.count(self) -> Int { @last - @first + 1 }
pub fn Span.is_whole(self, axis: Axis) -> Bool { @first == 1 and @last == axis.last_line }
pub fn Span.is_single(self) -> Bool { @first == @last }

// Returns what a span around this one has on each side of it.
pub fn Span.margins_in(self, outer: Span) -> List<Span> {
  var margins = List<Span>()
  if outer.first < @first { margins.push(Span { first: outer.first, last: @first - 1 }) }
  if @last < outer.last { margins.push(Span { first: @last + 1, last: outer.last }) }
  margins
}

pub fn Span.overlap(self, other: Span) -> Span? {
  (first, last) = (max(@first, other.first), min(@last, other.last))
  if first <= last { Span { first, last } } else { none }
}

// One cell's position. `sheet` is an index into its workbook's sheets.
pub data Place { sheet: Size, row: Line, column: Line }

// The place where a line along `axis` meets one that crosses it.
pub fn Place.at(sheet: Size, axis: Axis, line: Line, crossing: Line) -> Place {
  if axis is :rows {
    Place { sheet, row: line, column: crossing }
  } else {
    Place { sheet, row: crossing, column: line }
  }
}

pub fn Place.line(self, axis: Axis) -> Line {
  if axis is :rows { @row } else { @column }
}

// A workbook has a sheet's cells in the order of these.
pub fn Place.sheet_order(self) -> (Int, Int) { (@column, @row) }

pub fn Place.name(self) -> Text { "{Axis.columns.line_name(@column)}{@row}" }

// A rectangle of cells on one sheet.
pub data Area {
  sheet: Size,
  rows: Span,
  columns: Span,
  // the way that it runs to the sheet's end, if it's written as B2:B or B2:2
  open_axis: Axis? = none,
}
  where (open_axis != Axis.rows or not rows.is_single())
    and (open_axis != Axis.columns or not columns.is_single())

pub fn Area.of_place(place: Place) -> Area {
  Area { sheet: place.sheet, rows: Span.of_line(place.row), columns: Span.of_line(place.column) }
}

pub fn Area.span(self, axis: Axis) -> Span {
  if axis is :rows { @rows } else { @columns }
}

pub fn Area.with_span(self, axis: Axis, span: Span) -> Area {
  area = Area { ..self, open_axis: if @open_axis == axis { none } else { @open_axis } }
  if axis is :rows { Area { ..area, rows: span } } else { Area { ..area, columns: span } }
}

// B1:B has the cells of B:B, but it has a start too, which can move.
pub fn Area.is_whole(self, axis: Axis) -> Bool { @span(axis).is_whole(axis) and @open_axis != axis }

pub fn Area.dimensions(self) -> (Int, Int) { (@rows.count(), @columns.count()) }
pub fn Area.is_single(self) -> Bool { @rows.is_single() and @columns.is_single() }

pub fn Area.top_left(self) -> Place {
  Place { sheet: @sheet, row: @rows.first, column: @columns.first }
}

pub fn Area.bottom_right(self) -> Place {
  Place { sheet: @sheet, row: @rows.last, column: @columns.last }
}

pub fn Area.has(self, place: Place) -> Bool {
  place.sheet == @sheet and @rows.has(place.row) and @columns.has(place.column)
}

pub fn Area.covers(self, other: Area) -> Bool {
  @has(other.top_left()) and @has(other.bottom_right())
}

// Returns the cells that both have.
pub fn Area.overlap(self, other: Area) -> Area? {
  if @sheet != other.sheet { return none }
  rows = try @rows.overlap(other.rows)
  Area { sheet: @sheet, rows, columns: try @columns.overlap(other.columns) }
}

// Returns the place that's as far into this area as another is into `other`.
pub fn Area.same_part_as(self, other: Area, place: Place) -> Place {
  row = place.row - other.rows.first + @rows.first
  Place { sheet: @sheet, row, column: place.column - other.columns.first + @columns.first }
}

pub fn Area.extended_to(self, place: Place) -> Area {
  Area {
    sheet: @sheet,
    rows: Span.between(min(@rows.first, place.row), max(@rows.last, place.row)),
    columns: Span.between(min(@columns.first, place.column), max(@columns.last, place.column)),
  }
}

pub fn Area.name(self) -> Text {
  left = Axis.columns.line_name(@columns.first)
  right = Axis.columns.line_name(@columns.last)
  if @open_axis == Axis.rows { return "{left}{@rows.first}:{right}" }
  if @open_axis == Axis.columns { return "{left}{@rows.first}:{@rows.last}" }
  if @rows.count() == last_row { return "{left}:{right}" }
  if @columns.count() == last_column { return "{@rows.first}:{@rows.last}" }
  if @is_single() { "{left}{@rows.first}" } else { "{left}{@rows.first}:{right}{@rows.last}" }
}

// How far something has gone within its sheet.
pub data Shift { down: Int = 0, across: Int = 0 }

pub fn Shift.between(from: Place, to: Place) -> Shift {
  Shift { down: Int(to.row) - from.row, across: Int(to.column) - from.column }
}

pub fn Shift.distance(self) -> Int { @down.abs() + @across.abs() }

// Returns none if that's off the sheet.
pub fn Shift.place(self, from: Place) -> Place? {
  column = try Line.of(from.column + @across)
  if column > last_column { return none }
  Place { ..from, row: try Line.of(from.row + @down), column }
}

// The same for an area, whose sheet has the index `sheet` now.
pub fn Shift.area(self, from: Area, sheet: Size) -> Area? {
  (start, end) = (try @place(from.top_left()), try @place(from.bottom_right()))
  Area { ..Area.of_place(start).extended_to(end), sheet }
}

fn parse_row(text: Str) -> Line? { Line.of(try text.trim_prefix("$").parse_digits(10)) }

fn parse_column(text: Str) -> Line? {
  var number = 0
  for letter in text.trim_prefix("$").bytes {
    if not letter.is_letter() { return none }
    number = number * 26 + Int(letter.lower_ascii()) - Int('a') + 1
    if number > last_column { return none }
  }

  Line.of(number)
}

// Reads an address such as B7 or $b$7.
pub fn parse_place(text: Str, sheet: Size) -> Place? {
  row_start = try text.bytes.find_where(byte => byte.is_digit())
  column = try parse_column(text[..row_start].trim_suffix("$"))
  Place { sheet, row: try parse_row(text[row_start..]), column }
}

// Reads the row and column after a range's colon, and the axis of the one that's left out, if any.
fn parse_end(text: Str) -> (Line, Line, Axis?)? {
  if parse_place(text, 0) is some(place) { return (place.row, place.column, none) }
  if parse_column(text) is some(column) { return (last_row, column, Axis.rows) }
  (try parse_row(text), last_column, Axis.columns)
}

// Reads B7, B2:D7, open ranges such as B2:D and B2:7, whole columns such as B:D, or whole rows such
// as 2:7.
pub fn parse_area(text: Str, sheet: Size) -> Area? {
  (start, some(end)) = text.cut(':') else return Area.of_place(try parse_place(text, sheet))
  if parse_place(start, sheet) is some(corner) {
    (row, column, open_axis) = try parse_end(end)
    area = Area {
      sheet,
      rows: Span.between(corner.row, row),
      columns: Span.between(corner.column, column),
    }

    // B1048576:B is just one cell.
    is_open = open_axis is some(axis) and not area.span(axis).is_single()
    return if is_open { Area { ..area, open_axis } } else { area }
  }

  if parse_column(start) is some(one) and parse_column(end) is some(other) {
    return Area { sheet, rows: Span.between(1, last_row), columns: Span.between(one, other) }
  }

  rows = Span.between(try parse_row(start), try parse_row(end))
  Area { sheet, rows, columns: Span.between(1, last_column) }
}
