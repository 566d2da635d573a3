// One copy of the spreadsheet: its sheets, and the cells that aren't blank.
import ./address { Area, Line, Place }
import ./formula { Formula, Reference }

// A number is held in its canonical spelling.
pub type Content = number(Text) | text(Text) | formula(Formula)

// `source` is the content as the listing has it.
pub data Cell { place: Place, source: Text, content: Content }

pub fn Cell.references(self) -> [Reference] {
  if @content is :formula(formula) { formula.references } else { [] }
}

// Returns what its references read, on each of their sheets.
pub fn Cell.areas(self) -> List<Area> {
  var areas = List<Area>()
  for reference in @references() {
    for sheet in reference.area.sheet..reference.last_sheet() + 1 {
      areas.push(reference.on(sheet))
    }
  }

  areas
}

pub fn Cell.has_run(self) -> Bool { @references().any(reference => reference.is_run()) }

pub fn Cell.blind_spot(self) -> Str? {
  if @content is :formula(formula) { try formula.blind_spot } else { none }
}

pub fn Cell.may_spill(self) -> Bool { @content is :formula(formula) and formula.may_spill }

pub fn Cell.is_text(self) -> Bool { @content is :text(_) }

// Whether the cell works its value out. A formula such as =1200+50 is only a way to type a number.
pub fn Cell.has_logic(self) -> Bool { @content is :formula(formula) and not formula.is_constant }

// Whether two cells are the same, apart from where their references point.
pub fn Cell.looks_like(self, other: Cell) -> Bool {
  match (@content, other.content) {
    (:number(a), :number(b)) | (:text(a), :text(b)) => a == b
    (:formula(a), :formula(b)) => a.shape == b.shape and a.references.size == b.references.size
    else => false
  }
}

pub type Workbook {
  pub readonly sheet_names: List<Text>,
  // These are sorted by sheet, column and row. A cell's index here is its id.
  pub readonly cells: List<Cell>,
  pub readonly spilling: List<Size>,  // the ids of the formulas that may spill
  ids: Map<Place, Size>,
  tops: List<Line>,  // for each cell, the row where its column last began after a blank
}
  claim every cell in @cells { cell.place.sheet < max_sheets }
  claim every later in 0..@cells.size {
    every id in 0..later { @cells[id].sort_key() <= @cells[later].sort_key() }
  }
  claim every id, cell in @cells { @ids.get(cell.place) == id }
  claim every place, id in @ids { @cells.get(id) is some(cell) and cell.place == place }
  claim every id, cell in @cells {
    if cell.may_spill() { @spilling.has(id) }
  }
  claim are_filled_from(@cells, @tops, @ids)

spec fn are_filled_from(cells: [Cell], tops: [Line], ids: Map<Place, Size>) -> Bool {
  tops.size == cells.size and every id, cell in cells {
    every row: Line {
      if tops[id] <= row <= cell.place.row { ids.has(Place { ..cell.place, row }) }
    }
  }
}

// The ids from `start` up to, but not including, `end`.
pub data Stretch { start: Size, end: Size }

// These keep a sort key within an Int. No row or column gets to `stride`, even one past a range.
const stride = address.last_row + 2
pub const max_listed_sheets = 1 << 22

// Each of those may need a spare one, for its dragged tables.
const max_sheets = 2 * max_listed_sheets

spec fn is_before(place: Place, sheet: Int, column: Int, row: Int) -> Bool {
  place.sheet < sheet
    or (place.sheet == sheet
      and (place.column < column or (place.column == column and place.row < row)))
}

fn sort_key(sheet: Int, column: Int, row: Int) -> Int {
  ((sheet - max_listed_sheets) * stride + column) * stride + row
}

fn Cell.sort_key(self) -> Int { sort_key(@place.sheet, @place.column, @place.row) }

// No two of the cells may be in the same place.
pub fn Workbook.new(take sheet_names: List<Text>, take cells: List<Cell>) -> Workbook {
  require cells.all(cell => cell.place.sheet < max_sheets)
  claim is_permutation(result.cells, old cells)

  cells.sort_by_int(cell => cell.sort_key())
  var ids = Map<Place, Size>()
  for id, cell in cells {
    if ids.has(cell.place) { panic("two cells are in the same place") }
    ids[cell.place] = id
  }

  spilling = List.filled_by(cells.size, id => Size(id)).filter(id => cells[id].may_spill())
  tops = find_tops(cells)
  Workbook { sheet_names, cells, spilling, ids, tops }
}

fn find_tops(cells: [Cell]) -> List<Line> {
  var tops = List<Line>()
  for id, cell in cells {
    is_below_last = cells.get(id - 1) is some(above)
      and above.place.row + 1 == cell.place.row
      and (above.place.sheet, above.place.column) == (cell.place.sheet, cell.place.column)
    tops.push(if is_below_last { tops[id - 1] } else { cell.place.row })
  }

  tops
}

pub fn Workbook.id_at(self, place: Place) -> Size? { @ids.get(place) }
pub fn Workbook.cell_at(self, place: Place) -> read Cell? { @cells[try @ids.get(place)] }

// Returns the row of the nearest blank cell at or above a place, or 0 if there's none.
pub fn Workbook.blank_row_up_from(self, place: Place) -> Int {
  claim every row: Line {
    if result < row <= place.row { @id_at(Place { ..place, row }) is not none }
  }

  if @id_at(place) is some(id) { @tops[id] - 1 } else { place.row }
}

fn Workbook.first_id_from(self, sheet: Int, column: Int, row: Int) -> Size {
  require 0 <= column < stride, 0 <= row < stride
  claim result <= @cells.size
  claim every id, cell in @cells { (id < result) == is_before(cell.place, sheet, column, row) }

  key = sort_key(sheet, column, row)
  @cells.partition_point(cell => cell.sort_key() < key)
}

// The ids of a sheet's cells count up from this one.
pub fn Workbook.first_id_on(self, sheet: Size) -> Size { @first_id_from(sheet, 0, 0) }

pub fn Workbook.cells_on(self, sheet: Size) -> [Cell] {
  claim every cell in @cells {
    if cell.place.sheet == sheet {
      any each in result { each.place == cell.place }
    }
  }

  @cells[@first_id_from(sheet, 0, 0)..@first_id_from(sheet + 1, 0, 0)]
}

// Whether any of the sheets from `first` to `last` has a cell.
pub fn Workbook.has_cells_on(self, first: Size, last: Size) -> Bool {
  claim result == any cell in @cells { first <= cell.place.sheet <= last }

  @cells.get(@first_id_from(first, 0, 0)) is some(cell) and cell.place.sheet <= last
}

// Returns the cells in an area, a column at a time. Blank columns cost nothing.
pub fn Workbook.stretches_in(self, area: Area) -> List<Stretch> {
  claim every stretch in result { stretch.end <= @cells.size }
  claim every id, cell in @cells {
    area.has(cell.place) == any stretch in result { stretch.start <= id < stretch.end }
  }

  var stretches = List<Stretch>(), id = @first_id_from(area.sheet, area.columns.first, 0)
  while @cells.get(id) is some(cell) and cell.place.sheet == area.sheet {
    invariant every other in id..@cells.size {
      not is_before(@cells[other].place, area.sheet, area.columns.first, 0)
    }

    invariant every stretch in stretches {
      every other in stretch.start..stretch.end { area.has(@cells[other].place) }
    }

    invariant every other, each in @cells {
      if other < id and area.has(each.place) {
        any stretch in stretches { stretch.start <= other < stretch.end }
      }
    }

    column = cell.place.column
    if column > area.columns.last { break }
    start = @first_id_from(area.sheet, column, area.rows.first)
    end = @first_id_from(area.sheet, column, area.rows.last + 1)
    if start < end { stretches.push(Stretch { start, end }) }
    id = @first_id_from(area.sheet, column + 1, 0)
  }

  stretches
}

pub fn Workbook.ids_in(self, area: Area) -> List<Size> {
  var ids = List<Size>()
  for stretch in @stretches_in(area) {
    for id in stretch.start..stretch.end { ids.push(id) }
  }

  ids
}

pub fn Workbook.count_in(self, area: Area) -> Int {
  @stretches_in(area).sum(stretch => stretch.end - stretch.start)
}

pub fn Workbook.has_amounts_in(self, area: Area) -> Bool {
  @stretches_in(area).any(each => @cells[each.start..each.end].any(cell => not cell.is_text()))
}

test "an area's cells are found" (places: List<(u8, u8, Bool)>, corners: [u8; 4]) {
  spots = Set.of(places.map(((row, column, is_second)) => {
    Place { sheet: if is_second { 1 } else { 0 }, row: 1 + row % 5, column: 1 + column % 5 }
  }))

  book = Workbook(["a", "b"], spots.map(place => Cell { place, source: "", content: :text("") }))
  rows = address.Span.between(1 + corners[0] % 6, 1 + corners[1] % 6)
  columns = address.Span.between(1 + corners[2] % 6, 1 + corners[3] % 6)
  area = Area { sheet: each(0, 1), rows, columns }

  found = book.stretches_in(area).flat_map(each => copy book.cells[each.start..each.end])
  expect found == book.cells.filter(cell => area.has(cell.place))
}
