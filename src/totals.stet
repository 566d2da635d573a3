// Finds the cells that the user means by a total's name.
import unicode
import ./address { Area, Axis, Place, Span }
import ./edits { Copies }
import ./formula
import ./workbook { Cell, Workbook }

pub data Total {
  area: Area,
  label: Text?,
  ids: List<Size>,  // its cells in the new copy, of which there are none if all were cleared
  scope: Area,  // where its amounts could be, which for a label is all the rest of its line
  wiped: Set<Size> = Set(),  // the old amounts of its label that are gone, or are text now
}

// A label's amounts are all gone, and so are their rows or columns. The area is in the old copy.
pub data NoPlace { old_area: Area }

// Whether an old cell was one of the total's amounts. One that has been cleared or typed over with
// text is no longer among its cells, and yet the total has changed.
pub fn Total.used_to_have(self, copies: Copies, old_id: Size) -> Bool {
  if @wiped.has(old_id) { return true }
  cell = copies.before.cells[old_id]
  if cell.is_text() { return false }
  if copies.alignment.carried_to(cell.place) is some(place) and @scope.has(place) { return true }
  if copies.alignment.drags.has(:before, cell.place) { return false }
  copies.alignment.sheets.new_of(cell.place.sheet) == @scope.sheet and Axis.all.all(axis => {
    copies.alignment.lines(@scope.sheet, axis) is some(map)
      and map.would_be_in(cell.place.line(axis), @scope.span(axis))
  })
}

// Returns where the total was, or none if it has no old row or no old column.
pub fn Total.old_area(self, copies: Copies) -> Area? {
  if copies.alignment.drags.around(:after, @area) is some(drag) { return drag.old_part(@area) }
  Area {
    sheet: try copies.alignment.sheets.old_of(@area.sheet),
    rows: try (try copies.alignment.lines(@area.sheet, :rows)).old_extent(@area.rows),
    columns: try (try copies.alignment.lines(@area.sheet, :columns)).old_extent(@area.columns),
  }
}

// A name is an address, a range or a label, with or without a sheet in front. Returns every total
// that fits it, since a guess could show that no edit reaches the wrong one.
pub fn find(copies: Copies, name: Str) -> List<Total> {
  book = copies.after
  (sheets, rest) = split_sheet(book, name)
  by_address = sheets.filter_map(sheet => {
    area = try address.parse_area(rest, sheet)
    ids = book.ids_in(area)
    if ids.is_empty() { none } else { Total { area, label: none, ids, scope: area } }
  })

  key = label_key(rest)
  labels = sheets.flat_map(sheet => book.cells_on(sheet).filter(cell => is_label(cell, key)))
  formers = former_labels(copies, labels, key)
  by_address + labels.flat_map(label => totals_of(copies, label, formers.get(label.place)))
}

// Returns what a label stands for, given the id that it had in the old copy. It keeps a total that
// has lost amounts, and finds none in another direction instead of one that has lost them all.
fn totals_of(copies: Copies, label: Cell, former: Size?) -> List<Total> {
  var found = labeled_by(copies.after, label)
  olds = labeled_by(copies.before, copies.before.cells[former else return found.values()])
  for axis, was in olds {
    wiped = Set.of(was.ids.filter(id => is_wiped(copies, id)))
    if wiped.is_empty() { continue }
    now = amounts_after(copies.after, label, axis)
    if now is none or wiped.size == was.ids.size { found.retain((each, _) => olds.has(each)) }
    found[axis] = if now is some(total) {
      Total { ..total, wiped }
    } else {
      in_new_places(copies, label, wiped) else fail NoPlace { old_area: was.area }
    }
  }

  [Axis.columns, Axis.rows].filter_map(axis => copy found.get(axis))
}

fn is_wiped(copies: Copies, old_id: Size) -> Bool {
  copies.after.cells[copies.new_id(old_id) else return true].is_text()
}

// Returns the total that's left where some amounts were, or none if they have no new place.
fn in_new_places(copies: Copies, label: Cell, take wiped: Set<Size>) -> Total? {
  places = wiped.filter_map(id => copies.alignment.new_place(copies.before.cells[id].place))
  var area = Area.of_place(try places.first())
  for place in places {
    if place.sheet == area.sheet { area = area.extended_to(place) }
  }

  ids = places.filter_map(place => copies.after.id_at(place))
  Total { area, label: label.source, ids, scope: area, wiped }
}

// Returns the id that each label had in the old copy, by its new place.
fn former_labels(copies: Copies, labels: [Cell], key: Str) -> Map<Place, Size> {
  var formers = Map<Place, Size>()
  for label in labels {
    id = copies.before.id_at(copies.alignment.old_place(label.place) else continue) else continue
    if is_label(copies.before.cells[id], key) { formers[label.place] = id }
  }

  if formers.size == labels.size { return formers }

  // A label that was cut and pasted has no partner. It's known by an amount that it has kept, or
  // else it's taken for one that has lost them all, if it has none beside it.
  var owners = Map<Size, Size>(), emptied = List<Size>()
  for id, cell in reverse copies.before.cells {
    if not is_label(cell, key) { continue }
    if copies.new_id(id) is some(partner) and is_label(copies.after.cells[partner], key) {
      continue
    }

    for _, was in labeled_by(copies.before, cell) {
      for amount in was.ids { owners[amount] = id }
      if was.ids.all(amount => is_wiped(copies, amount)) { emptied.push(id) }
    }
  }

  for label in labels.filter(each => not formers.has(each.place)) {
    found = labeled_by(copies.after, label)
    amounts = found.values().flat_map(total => total.ids)
    if amounts.filter_map(id => owners.get(try copies.old_id(id))).first() is some(owner) {
      formers[label.place] = owner
    } else if not found.has(:columns) and found.get(:rows)?.area.rows.first != label.place.row + 1 {
      formers[label.place] = emptied.pop() else continue
    }
  }

  formers
}

// A label stands for the amounts to its right, or else for those below it. But a column's heading
// can have years to its right, so a label whose next cell down is an amount stands for both.
fn labeled_by(book: Workbook, label: Cell) -> Map<Axis, Total> {
  var found = Map<Axis, Total>()
  if amounts_after(book, label, :columns) is some(row) { found[:columns] = row }
  if found.is_empty() or is_above_an_amount(book, label) {
    if amounts_after(book, label, :rows) is some(column) { found[:rows] = column }
  }

  found
}

// Cells are in order by column, so the next one down has the next id.
fn is_above_an_amount(book: Workbook, label: Cell) -> Bool {
  id = book.id_at(label.place) else panic("the label is one of the book's cells")
  book.cells.get(id + 1) is some(next)
    and (next.place.sheet, next.place.column) == (label.place.sheet, label.place.column)
    and not next.is_text()
}

fn is_label(cell: Cell, key: Str) -> Bool { cell.content is :text(text) and label_key(text) == key }

fn label_key(label: Str) -> Text { unicode.lower(unicode.trim(label).trim_suffix(":")) }

// Returns the sheet that the name begins with, or else all of them, and the rest of the name.
fn split_sheet(book: Workbook, name: Str) -> (List<Size>, Str) {
  if name.cut_last('!') is (written, some(rest)) {
    key = formula.sheet_key(written.trim_prefix("'").trim_suffix("'").replace("''", "'"))
    if book.sheet_names.find_where(each => formula.sheet_key(each) == key) is some(sheet) {
      return ([sheet], rest)
    }
  }

  (List.filled_by(book.sheet_names.size, sheet => Size(sheet)), name)
}

// Returns the numbers and formulas in the columns to the right of a label, or in the rows below it.
fn amounts_after(book: Workbook, label: Cell, axis: Axis) -> Total? {
  onward =
    Area.of_place(label.place).with_span(axis, Span.between(label.place.line(axis), axis.last_line))
  ids = book.ids_in(onward).filter(id => not book.cells[id].is_text())
  span = Span.between(
    book.cells[try ids.first()].place.line(axis),
    book.cells[try ids.last()].place.line(axis),
  )
  Total { area: onward.with_span(axis, span), label: label.source, ids, scope: onward }
}
