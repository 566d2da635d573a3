// Finds where the tables of one sheet are now, whatever its rows and columns say. A table is where
// all of its texts are.
import ./address { Place, Shift }
import ./alignment { Alignment }
import ./sheets
import ./tables { Table, tables_of }
import ./workbook { Cell, Workbook }

// A table is looked for in at most this many places, so that many like ones don't take time by the
// square of their number.
const max_places = 64

// A sheet in both copies. Its cells go by their indexes among those of the sheet.
pub type Sheet {
  pub readonly olds: [Cell],
  pub readonly news: [Cell],
  pub readonly partners: List<Size?>,  // each old cell's, going by whole rows and columns
  after: read Workbook,
  pub readonly index: Size,  // in the new copy
  first_id: Size,
}

pub fn Sheet.new(
  before: Workbook,
  after: Workbook,
  alignment: Alignment,
  old_index: Size,
) -> Sheet {
  from before, after

  index = alignment.sheets.new_of(old_index) else panic("only paired sheets have dragged tables")
  (olds, first_id) = (before.cells_on(old_index), after.first_id_on(index))
  partners = olds.map(cell => {
    place = alignment.new_place_by_lines(cell.place) else return none
    after.id_at(place).map(id => Size(id - first_id))
  })

  Sheet { olds, news: after.cells_on(index), partners, after, index, first_id }
}

pub fn Sheet.count_pairs(self) -> Int { @partners.count(partner => partner is not none) }

// Returns the new cell that's a shift away from an old one.
pub fn Sheet.cell_beyond(self, from: Size, shift: Shift) -> Size? {
  place = try shift.place(@olds[from].place)
  Size(try @after.id_at(Place { ..place, sheet: @index }) - @first_id)
}

// Returns that cell only if the two look alike.
fn Sheet.alike(self, from: Size, to: Size?) -> Size? {
  if @olds[from].looks_like(@news[try to]) { to } else { none }
}

pub data Whereabouts {
  tables: List<Table>,
  shifts: List<Shift?>,  // how far each table's texts have gone, if they all went together
  // For each old cell, the new one that it seems to be. That may be wrong, or missing.
  sightings: List<Size?>,
}

// A place where all of a table's texts are, and how many of its other cells aren't there.
data Option { table: Size, shift: Shift, missing: Int }

type Finder {
  sheet: read Sheet,
  found: Whereabouts,
  is_taken: List<Bool>,  // for each new cell, whether an old one was sighted there
  is_added: List<Bool>,  // by whole rows and columns
}

pub fn Whereabouts.new(sheet: Sheet) -> Whereabouts {
  tables = tables_of(sheet.olds)
  var is_added = List.filled(sheet.news.size, true)
  for partner in sheet.partners { is_added[partner else continue] = false }
  found = Whereabouts {
    shifts: List.filled(tables.size, none),
    sightings: List.filled(sheet.olds.size, none),
    tables,
  }

  var finder = Finder { sheet, found, is_taken: List.filled(sheet.news.size, false), is_added }
  finder.place_nearby()
  finder.place_anywhere()
  finder.sight_the_rest()
  take finder.found
}

// Most tables are where they were, or where their rows and columns have taken them.
fn Finder.place_nearby(edit self) {
  var options = List<Option>()
  for index, table in @found.tables {
    var shifts: List<Shift> = [Shift {}]
    partners = table.texts.filter_map(from => @sheet.alike(from, @sheet.partners[from]))
    if partners.min() is some(to) {
      shifts.push_unique(Shift.between(@sheet.olds[table.texts[0]].place, @sheet.news[to].place))
    }

    options += shifts.filter_map(shift => @option(index, shift))
  }

  // Tables with the same texts are told apart by their other cells.
  for option in options.sorted_by(each => (each.missing, each.shift.distance())) {
    if @found.shifts[option.table] is none and @has_texts_at(option.table, option.shift) {
      @place(option)
    }
  }
}

// The other tables keep the partners that look right, unless they're then found somewhere else.
fn Finder.place_anywhere(edit self) {
  unplaced = List
    .filled_by(@found.tables.size, index => Size(index))
    .filter(index => @found.shifts[index] is none)
  for index in unplaced { @keep_partners(index) }
  var free = @free_cells()
  for index in unplaced {
    lost = @found.tables[index].texts.filter(from => @found.sightings[from] is none)
    anchor = lost.min_by(from => free.get(content_of(@sheet.olds[from]))?.size else 0) else continue
    from = @sheet.olds[anchor]
    var places = @release(index).filter(to => from.looks_like(@sheet.news[to]))
    if edit free.get(content_of(from)) is some(others) {
      while others.last() is some(to) and @is_taken[to] { _ = others.pop() }
      places.extend(others.last_items(max_places))
    }

    options = places.last_items(max_places)
      .filter_map(to => @option(index, Shift.between(from.place, @sheet.news[to].place)))
    match options.min_by(each => (each.missing, each.shift.distance())) {
      some(best) => @place(best)
      none => @keep_partners(index)
    }
  }
}

fn Finder.keep_partners(edit self, table: Size) {
  for from in copy @found.tables[table].cells {
    if @sheet.alike(from, @sheet.partners[from]) is some(to) and not @is_taken[to] {
      @sight(from, to)
    }
  }
}

// Forgets where a table's cells were sighted, and returns those places.
fn Finder.release(edit self, table: Size) -> List<Size> {
  var released = List<Size>()
  for from in copy @found.tables[table].cells {
    to = @found.sightings[from].take() else continue
    @is_taken[to] = false
    released.push(to)
  }

  released
}

fn content_of(cell: Cell) -> u64 { sheets.feature_of(cell).hash }

// Returns the new cells that aren't taken, by their content and from the last to the first. Numbers
// often match by chance, so only the added ones count.
fn Finder.free_cells(self) -> Map<u64, List<Size>> {
  var free = Map<u64, List<Size>>()
  for to, cell in reverse @sheet.news {
    if not @is_taken[to] and (cell.is_text() or @is_added[to]) {
      free.get_or_insert(content_of(cell), []).push(to)
    }
  }

  free
}

fn Finder.has_texts_at(self, table: Size, shift: Shift) -> Bool {
  @found.tables[table].texts.all(from => {
    @sheet.alike(from, @sheet.cell_beyond(from, shift)) is some(to) and not @is_taken[to]
  })
}

fn Finder.option(self, table: Size, shift: Shift) -> Option? {
  if not @has_texts_at(table, shift) { return none }
  missing = @found.tables[table].cells.count(from => {
    @sheet.alike(from, @sheet.cell_beyond(from, shift)) is none
  })

  // Without a text to go by, all of its cells have to be there.
  if missing > 0 and @found.tables[table].texts.is_empty() { return none }
  Option { table, shift, missing }
}

fn Finder.place(edit self, option: Option) {
  Option { table, shift, missing } = option
  @found.shifts[table] = shift
  is_followed = @is_followed(@found.tables[table], shift)
  for from in copy @found.tables[table].cells {
    (partner, beyond) = (@sheet.partners[from], @sheet.cell_beyond(from, shift))
    if is_followed and partner is some(to) {
      @sight(from, to)
    } else if beyond is some(to) {
      is_likely = if is_followed {
        missing == 0 and @is_added[to]
      } else {
        partner == to or @sheet.alike(from, to) == to or @are_unpaired(from, to)
      }

      if is_likely { @sight(from, to) }
    }
  }
}

// Whether whole lines take a table's texts where they are, and account for as many of its numbers.
// A line with no text may have come or gone in it, and formulas that were filled can't show that.
fn Finder.is_followed(self, table: Table, shift: Shift) -> Bool {
  var lead = 0
  for from in table.cells {
    (cell, partner) = (@sheet.olds[from], @sheet.partners[from])
    beyond = @sheet.cell_beyond(from, shift)
    if partner == beyond or cell.has_logic() { continue }
    if cell.is_text() { return false }
    if @sheet.alike(from, partner) is not none { lead += 1 }
    if @sheet.alike(from, beyond) is not none { lead -= 1 }
  }

  lead >= 0
}

fn Finder.are_unpaired(self, from: Size, to: Size) -> Bool {
  @sheet.partners[from] is none and @is_added[to]
}

fn Finder.sight(edit self, from: Size, to: Size) {
  @found.sightings[from] = to
  @is_taken[to] = true
}

// What's left of the tables that weren't found goes by its addresses, or else by its content.
fn Finder.sight_the_rest(edit self) {
  var free = @free_cells()
  for index in 0..@found.tables.size {
    if @found.shifts[index] is not none { continue }
    for from in @found.tables[index].cells.filter(each => @found.sightings[each] is none) {
      cell = @sheet.olds[from]
      there = @sheet.cell_beyond(from, Shift {})
      anywhere = if cell.is_text() or @sheet.partners[from] is none {
        free.get(content_of(cell))?.pop()
      } else {
        none
      }

      to = @sheet.alike(from, there) else anywhere else there else continue
      if not @is_taken[to] and (cell.looks_like(@sheet.news[to]) or @are_unpaired(from, to)) {
        @sight(from, to)
      }
    }
  }
}
