// Names cells and lines as a reader knows them: by address, and by the labels around them.
import ./address { Area, Axis, Line, Span }
import ./workbook { Workbook }

pub const max_named_spans = 5

pub type Names {
  book: read Workbook,
  labels: Map<(Size, Axis, Line), Str>,  // each line's first text, by its sheet
  headings: List<Str?>,                  // the nearest text above each cell that isn't text
}

pub fn Names.new(book: Workbook) -> Names {
  var labels = Map<(Size, Axis, Line), Str>(), headings = List<Str?>()
  for column in book.cells.chunks_by(cell => (cell.place.sheet, cell.place.column)) {
    var heading: Str? = none
    for cell in column {
      headings.push(if cell.is_text() { none } else { heading })
      if cell.content is not :text(text) { continue }
      heading = text
      for axis in Axis.all {
        _ = labels.get_or_insert((cell.place.sheet, axis, cell.place.line(axis)), text)
      }
    }
  }

  Names { book, labels, headings }
}

// A sheet's name, quoted as a formula would need it.
pub fn Names.sheet(self, sheet: Size) -> Text { quoted([@book.sheet_names[sheet]]) }

// What comes before the name of a sheet's row or column, which is nothing if there's only one
// sheet.
pub fn Names.prefix(self, sheet: Size) -> Text {
  if @book.sheet_names.size == 1 { "" } else { "{@sheet(sheet)}: " }
}

// The two ends of a run share their quotes.
fn quoted(sheets: [Str]) -> Text {
  is_plain =
    sheets.all(name => name.bytes.all(byte => byte.is_letter() or byte.is_digit() or byte == '_'))
  if is_plain { sheets.join(":") } else { "'{sheets.join(":").replace("'", "''")}'" }
}

// The sheet is left out if there's only one.
pub fn Names.area(self, area: Area, run_end: Size? = none) -> Text {
  if @book.sheet_names.size == 1 { return area.name() }
  last = run_end else return "{@sheet(area.sheet)}!{area.name()}"
  "{quoted([@book.sheet_names[area.sheet], @book.sheet_names[last]])}!{area.name()}"
}

pub fn Names.address(self, id: Size) -> Text { @area(Area.of_place(@book.cells[id].place)) }

// Such as "B4 (Rent, March)".
pub fn Names.cell(self, id: Size) -> Text {
  cell = @book.cells[id]
  var labels = List<Str>()
  if @labels.get((cell.place.sheet, Axis.rows, cell.place.row)) is some(label) {
    if not (cell.content is :text(own) and own == label) { labels.push(label) }
  }

  if @headings[id] is some(heading) { labels.push(heading) }
  with_labels(@address(id), labels, ", ")
}

// Such as "row 4 (Rent)" or "columns B to D (March to May)".
pub fn Names.lines(self, sheet: Size, axis: Axis, span: Span) -> Text {
  ends: List<Line> = if span.is_single() { [span.first] } else { [span.first, span.last] }
  labels = ends.filter_map(line => @labels.get((sheet, axis, line)))
  with_labels(bare_lines(axis, span), labels, " to ")
}

// A sort can scatter thousands of lines, so this names only the first few spans.
pub fn Names.some_lines(self, sheet: Size, axis: Axis, spans: [Span]) -> Text {
  named = spans.first_items(max_named_spans).map(span => @lines(sheet, axis, span)).join(", ")
  if spans.size > max_named_spans { "{named} and more" } else { named }
}

pub fn bare_lines(axis: Axis, span: Span) -> Text {
  if span.is_single() { return "{axis.noun} {axis.line_name(span.first)}" }
  "{axis.noun}s {axis.line_name(span.first)} to {axis.line_name(span.last)}"
}

fn with_labels(name: Str, labels: [Str], separator: Str) -> Text {
  if labels.is_empty() { name } else { "{name} ({labels.join(separator)})" }
}
