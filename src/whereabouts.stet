// Finds where the tables of one sheet are now, whatever its rows and columns say. A table is where
// all of its texts are.
import ./address { Place, Shift }
import ./alignment { Alignment }
import ./tables { Table, tables_of }
import ./workbook { Cell, Workbook }

// A table is looked for in at most this many places, so that many like ones don't take time by the
// square of their number.
const max_places = 64

// A sheet in both copies. Its cells go by their indexes among those of the sheet.
pub type Sheet {
  pub readonly olds: [Cell],
  pub readonly news: [Cell],
  pub readonly partners: List<Size?>,  // each old cell's, going by whole rows and columns
  after: read Workbook,
  index: Size,  // in the new copy
  first_id: Size,
}

pub fn Sheet.new(
  before: Workbook,
  after: Workbook,
  alignment: Alignment,
  old_index: Size,
) -> Sheet {
  from before, after

  index = alignment.sheets.new_of(old_index) else panic("only paired sheets have dragged tables")
  (olds, first_id) = (before.cells_on(old_index), after.first_id_on(index))
  partners = olds.map(cell => {
    place = alignment.new_place_by_lines(cell.place) else return none
    after.id_at(place).map(id => Size(id - first_id))
  })

  Sheet { olds, news: after.cells_on(index), partners, after, index, first_id }
}

pub fn Sheet.count_pairs(self) -> Int { @partners.count(partner => partner is not none) }

// Returns the new cell that's a shift away from an old one.
pub fn Sheet.cell_beyond(self, from: Size, shift: Shift) -> Size? {
  place = try shift.place(@olds[from].place)
  Size(try @after.id_at(Place { ..place, sheet: @index }) - @first_id)
}

// Returns that cell only if the two look alike.
fn Sheet.alike(self, from: Size, to: Size?) -> Size? {
  if @olds[from].looks_like(@news[try to]) { to } else { none }
}

pub data Whereabouts {
  tables: List<Table>,
  shifts: List<Shift?>,  // how far each table's texts have gone, if they all went together
  // For each old cell, the new one that it seems to be. That may be wrong, or missing.
  sightings: List<Size?>,
}

// A place where all of a table's texts are, and how many of its other cells aren't there.
data Option { table: Size, shift: Shift, missing: Int }

type Finder {
  sheet: read Sheet,
  found: Whereabouts,
  is_taken: List<Bool>,  // for each new cell, whether an old one was sighted there
  is_added: List<Bool>,  // by whole rows and columns
}

pub fn Whereabouts.new(sheet: Sheet) -> Whereabouts {
  tables = tables_of(sheet.olds)
  var is_added = List.filled(sheet.news.size, true)
  for partner in sheet.partners { is_added[partner else continue] = false }
  found = Whereabouts {
    shifts: List.filled(tables.size, none),
    sightings: List.filled(sheet.olds.size, none),
    tables,
  }

  var finder = Finder { sheet, found, is_taken: List.filled(sheet.news.size, false), is_added }
  finder.place_nearby()
  finder.place_anywhere()
  finder.sight_the_rest()
  take finder.found
}

// Most tables are where they were, or where their rows and columns have taken them.
fn Finder.place_nearby(edit self) {
  var options = List<Option>()
  for index, table in @found.tables {
    anchor = @sheet.olds[table.texts.first() else continue].place
    var shifts: List<Shift> = [Shift {}]
    partners = table.texts.filter_map(from => @sheet.alike(from, @sheet.partners[from]))
    if partners.min() is some(to) {
      shifts.push_unique(Shift.between(anchor, @sheet.news[to].place))
    }

    options += shifts.filter_map(shift => @option(index, shift))
  }

  // Tables with the same texts are told apart by their other cells.
  for option in options.sorted_by(each => (each.missing, each.shift.distance())) {
    if @found.shifts[option.table] is none and @has_texts_at(option.table, option.shift) {
      @place(option)
    }
  }
}

// A table whose texts all have partners is left alone, since it's only had lines put in it.
fn Finder.place_anywhere(edit self) {
  var free = @free_texts()
  for index in 0..@found.tables.size {
    texts = @found.tables[index].texts
    if @found.shifts[index] is not none or texts.all(from => @free_partner(from) is not none) {
      continue
    }

    anchor = texts.min_by(from => free.get(text_of(@sheet.olds[from]))?.size else 0)
      else panic("it has a text with no partner")
    from = @sheet.olds[anchor]
    edit places = free.get(text_of(from)) else continue
    while places.last() is some(to) and @is_taken[to] { _ = places.pop() }
    options = places.last_items(max_places)
      .filter_map(to => @option(index, Shift.between(from.place, @sheet.news[to].place)))
    if options.min_by(each => (each.missing, each.shift.distance())) is some(best) { @place(best) }
  }
}

fn text_of(cell: Cell) -> Str {
  :text(text) = cell.content else panic("only texts are looked for")
  text
}

// Returns the new cells with each text that aren't taken, from the last to the first.
fn Finder.free_texts(self) -> Map<Text, List<Size>> {
  var free = Map<Text, List<Size>>()
  for to, cell in reverse @sheet.news {
    if cell.is_text() and not @is_taken[to] { free.get_or_insert(text_of(cell), []).push(to) }
  }

  free
}

fn Finder.free_partner(self, from: Size) -> Size? {
  to = try @sheet.alike(from, @sheet.partners[from])
  if @is_taken[to] { none } else { to }
}

fn Finder.has_texts_at(self, table: Size, shift: Shift) -> Bool {
  @found.tables[table].texts.all(from => {
    @sheet.alike(from, @sheet.cell_beyond(from, shift)) is some(to) and not @is_taken[to]
  })
}

fn Finder.option(self, table: Size, shift: Shift) -> Option? {
  if not @has_texts_at(table, shift) { return none }
  missing = @found.tables[table].cells.count(from => {
    @sheet.alike(from, @sheet.cell_beyond(from, shift)) is none
  })

  Option { table, shift, missing }
}

// A cell that differs there may only have been pushed along, unless nothing else accounts for it.
fn Finder.place(edit self, option: Option) {
  @found.shifts[option.table] = option.shift
  for from in copy @found.tables[option.table].cells {
    to = @sheet.cell_beyond(from, option.shift) else continue
    if @sheet.partners[from] == to or @sheet.alike(from, to) == to or @are_unpaired(from, to) {
      @sight(from, to)
    }
  }
}

fn Finder.are_unpaired(self, from: Size, to: Size) -> Bool {
  @sheet.partners[from] is none and @is_added[to]
}

fn Finder.sight(edit self, from: Size, to: Size) {
  @found.sightings[from] = to
  @is_taken[to] = true
}

// The cells of the other tables go by their partners, or else by their texts or their addresses.
fn Finder.sight_the_rest(edit self) {
  var lost = List<Size>()
  for index in 0..@found.tables.size {
    if @found.shifts[index] is not none { continue }
    for from in copy @found.tables[index].cells {
      if @free_partner(from) is some(to) { @sight(from, to) } else { lost.push(from) }
    }
  }

  var free = @free_texts()
  for from in lost {
    cell = @sheet.olds[from]
    if cell.is_text() and free.get(text_of(cell))?.pop() is some(to) {
      @sight(from, to)
    } else if @sheet.cell_beyond(from, Shift {}) is some(to)
        and @are_unpaired(from, to)
        and not @is_taken[to] {
      @sight(from, to)
    }
  }
}
