// Finds the cells that the user means by a total's name.
import unicode
import ./address { Area, Axis, Span }
import ./edits { Copies }
import ./formula
import ./workbook { Cell, Workbook }

pub data Total {
  area: Area,
  label: Text?,
  ids: List<Size>,  // the cells in the area, of which there's at least one
  scope: Area,      // where its amounts could be, which for a label is all the rest of its line
}

// Whether an old cell was one of the total's amounts. One that has been cleared or typed over with
// text is no longer among its cells, and yet the total has changed.
pub fn Total.used_to_have(self, copies: Copies, old_id: Size) -> Bool {
  cell = copies.before.cells[old_id]
  not cell.is_text()
    and copies.alignment.sheets.new_of(cell.place.sheet) == @scope.sheet
    and Axis.all.all(axis => {
      copies.alignment.lines(@scope.sheet, axis) is some(map)
        and map.would_be_in(cell.place.line(axis), @scope.span(axis))
    })
}

// Returns where the total was, or none if it has no old row or no old column.
pub fn Total.old_area(self, copies: Copies) -> Area? {
  Area {
    sheet: try copies.alignment.sheets.old_of(@area.sheet),
    rows: try (try copies.alignment.lines(@area.sheet, :rows)).old_extent(@area.rows),
    columns: try (try copies.alignment.lines(@area.sheet, :columns)).old_extent(@area.columns),
  }
}

// A name is an address, a range or a label, with or without a sheet in front. Returns every total
// that fits it, since a guess could show that no edit reaches the wrong one.
pub fn find(book: Workbook, name: Str) -> List<Total> {
  (sheets, rest) = split_sheet(book, name)
  by_address = sheets.filter_map(sheet => {
    area = try address.parse_area(rest, sheet)
    ids = book.ids_in(area)
    if ids.is_empty() { none } else { Total { area, label: none, ids, scope: area } }
  })

  key = label_key(rest)
  labels = sheets.flat_map(sheet => book.cells_on(sheet)
    .filter(cell => { cell.content is :text(text) and label_key(text) == key }))

  by_address + labels.flat_map(label => labeled_by(book, label))
}

// A label stands for the amounts to its right, or else for those below it. But a column's heading
// can have years to its right, so a label whose next cell down is an amount stands for both.
fn labeled_by(book: Workbook, label: Cell) -> List<Total> {
  var found = List<Total>()
  if amounts_after(book, label, :columns) is some(row) { found.push(row) }
  if found.is_empty() or is_above_an_amount(book, label) {
    if amounts_after(book, label, :rows) is some(column) { found.push(column) }
  }

  found
}

// Cells are in order by column, so the next one down has the next id.
fn is_above_an_amount(book: Workbook, label: Cell) -> Bool {
  id = book.id_at(label.place) else panic("the label is one of the book's cells")
  book.cells.get(id + 1) is some(next)
    and (next.place.sheet, next.place.column) == (label.place.sheet, label.place.column)
    and not next.is_text()
}

fn label_key(label: Str) -> Text { unicode.lower(unicode.trim(label).trim_suffix(":")) }

// Returns the sheet that the name begins with, or else all of them, and the rest of the name.
fn split_sheet(book: Workbook, name: Str) -> (List<Size>, Str) {
  if name.cut_last('!') is (written, some(rest)) {
    key = formula.sheet_key(written.trim_prefix("'").trim_suffix("'").replace("''", "'"))
    if book.sheet_names.find_where(each => formula.sheet_key(each) == key) is some(sheet) {
      return ([sheet], rest)
    }
  }

  (List.filled_by(book.sheet_names.size, sheet => Size(sheet)), name)
}

// Returns the numbers and formulas in the columns to the right of a label, or in the rows below it.
fn amounts_after(book: Workbook, label: Cell, axis: Axis) -> Total? {
  onward =
    Area.of_place(label.place).with_span(axis, Span.between(label.place.line(axis), axis.last_line))
  ids = book.ids_in(onward).filter(id => not book.cells[id].is_text())
  span = Span.between(
    book.cells[try ids.first()].place.line(axis),
    book.cells[try ids.last()].place.line(axis),
  )
  Total { area: onward.with_span(axis, span), label: label.source, ids, scope: onward }
}
