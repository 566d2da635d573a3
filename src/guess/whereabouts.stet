// Finds where the tables of one sheet are now, whatever its rows and columns say. A table is where
// all of its texts are.
import ../address { Place, Shift }
import ../alignment { Alignment }
import ../workbook { Cell, Workbook }
import ./profile { Feature }
import ./tables { Table, tables_of }

// A table is looked for in at most this many places, so that many like ones don't take time by the
// square of their number.
const max_places = 64

// A sheet in both copies. Its cells go by their indexes among those of the sheet.
pub type Sheet {
  pub readonly olds: [Cell],
  pub readonly news: [Cell],
  pub readonly partners: List<Size?>,  // each old cell's, going by whole rows and columns
  after: read Workbook,
  pub readonly index: Size,  // in the new copy
  first_id: Size,
}

pub fn Sheet.new(
  before: Workbook,
  after: Workbook,
  alignment: Alignment,
  old_index: Size,
) -> Sheet {
  from before, after

  index = alignment.sheets.new_of(old_index) else panic("only paired sheets have dragged tables")
  (olds, first_id) = (before.cells_on(old_index), after.first_id_on(index))
  partners = olds.map(cell => {
    place = alignment.new_place_by_lines(cell.place) else return none
    after.id_at(place).map(id => Size(id - first_id))
  })

  Sheet { olds, news: after.cells_on(index), partners, after, index, first_id }
}

pub fn Sheet.count_pairs(self) -> Int { @partners.count(partner => partner is not none) }

// Returns the new cell that's a shift away from an old one.
pub fn Sheet.cell_beyond(self, from: Size, shift: Shift) -> Size? {
  place = try shift.place(@olds[from].place)
  Size(try @after.id_at(Place { ..place, sheet: @index }) - @first_id)
}

fn Sheet.shift_between(self, from: Size, to: Size) -> Shift {
  Shift.between(@olds[from].place, @news[to].place)
}

// Returns a new cell only if it looks like an old one.
fn Sheet.alike(self, from: Size, to: Size?) -> Size? {
  if @olds[from].looks_like(@news[try to]) { to } else { none }
}

pub data Whereabouts {
  tables: List<Table>,
  shifts: List<Shift?>,  // how far each table's texts have gone, if they all went together
  // For each old cell, the new one that it seems to be. That may be wrong, or missing.
  sightings: List<Size?>,
}

// A place where all of a table's texts are, and how many of its other cells aren't there.
data Option { table: Size, shift: Shift, missing: Int }

type Finder {
  sheet: read Sheet,
  found: Whereabouts,
  is_taken: List<Bool>,  // for each new cell, whether an old one was sighted there
  is_added: List<Bool>,  // by whole rows and columns
}

pub fn Whereabouts.new(sheet: Sheet) -> Whereabouts {
  tables = tables_of(sheet.olds)
  var is_added = List.filled(sheet.news.size, true)
  for partner in sheet.partners { is_added[partner else continue] = false }
  found = Whereabouts {
    shifts: List.filled(tables.size, none),
    sightings: List.filled(sheet.olds.size, none),
    tables,
  }

  var finder = Finder { sheet, found, is_taken: List.filled(sheet.news.size, false), is_added }
  finder.place_nearby()
  finder.place_anywhere()
  finder.sight_the_rest()
  take finder.found
}

// Most tables are where they were, or where their rows and columns have taken them.
fn Finder.place_nearby(edit self) {
  var options = List<Option>()
  for index, table in @found.tables {
    var shifts = Set.of([Shift {}])
    for from in table.texts {
      to = @free_partner(from) else continue
      if shifts.size < max_places { _ = shifts.add(@sheet.shift_between(from, to)) }
    }

    options += shifts.filter_map(shift => @option(index, shift))
  }

  // Tables with the same texts are told apart by their other cells.
  for option in options.sorted_by(each => (each.missing, each.shift.distance())) {
    if @found.shifts[option.table] is none and @has_texts_at(option.table, option.shift) {
      @place(option)
    }
  }
}

// Any other is looked for by a text that has no partner, in the cells that are no other table's.
fn Finder.place_anywhere(edit self) {
  var free = @free_cells(), is_spoken_for = List.filled(@sheet.news.size, false)
  for index in @unplaced() {
    for from in @found.tables[index].texts {
      is_spoken_for[@free_partner(from) else continue] = true
    }
  }

  for _, edit places in free { places.retain(to => not is_spoken_for[to]) }

  // One that's lost a row may fit where a like one has gone, so the best fits are placed first.
  fits = @unplaced().filter_map(index => @best_option(index, edit free))
  for fit in fits.sorted_by(each => each.missing) {
    if @best_option(fit.table, edit free) is some(best) { @place(best) }
  }
}

fn Finder.best_option(self, table: Size, edit free: Map<u64, List<Size>>) -> Option? {
  texts = @found.tables[table].texts
  lost = texts.filter(from => @free_partner(from) is none)
  anchor = try lost.min_by(from => free.get(content_of(@sheet.olds[from]))?.size else 0)
  var places = texts.filter_map(from => @sheet.alike(anchor, @free_partner(from)))
  places.truncate(max_places)
  if edit free.get(content_of(@sheet.olds[anchor])) is some(others) {
    while others.last() is some(to) and @is_taken[to] { _ = others.pop() }
    places.extend(others.last_items(max_places))
  }

  options = places.filter_map(to => @option(table, @sheet.shift_between(anchor, to)))
  copy options.min_by(each => (each.missing, each.shift.distance()))
}

fn Finder.unplaced(self) -> List<Size> {
  List
    .filled_by(@found.tables.size, index => Size(index))
    .filter(index => @found.shifts[index] is none)
}

// Returns a cell's partner if the two look alike, unless it's been taken for another cell.
fn Finder.free_partner(self, from: Size) -> Size? {
  to = try @sheet.alike(from, @sheet.partners[from])
  if @is_taken[to] { none } else { to }
}

fn content_of(cell: Cell) -> u64 { Feature.of(cell).hash }

// Returns the new cells that aren't taken, by their content and from the last to the first. Numbers
// often match by chance, so only the added ones count.
fn Finder.free_cells(self) -> Map<u64, List<Size>> {
  var free = Map<u64, List<Size>>()
  for to, cell in reverse @sheet.news {
    if not @is_taken[to] and (cell.is_text() or @is_added[to]) {
      free.get_or_insert(content_of(cell), []).push(to)
    }
  }

  free
}

fn Finder.has_texts_at(self, table: Size, shift: Shift) -> Bool {
  @found.tables[table].texts.all(from => {
    @sheet.alike(from, @sheet.cell_beyond(from, shift)) is some(to) and not @is_taken[to]
  })
}

fn Finder.option(self, table: Size, shift: Shift) -> Option? {
  if not @has_texts_at(table, shift) { return none }
  missing = @found.tables[table].cells.count(from => {
    @sheet.alike(from, @sheet.cell_beyond(from, shift)) is none
  })

  // Without a text to go by, all of its cells have to be there.
  if missing > 0 and @found.tables[table].texts.is_empty() { return none }
  Option { table, shift, missing }
}

fn Finder.place(edit self, option: Option) {
  Option { table, shift, missing } = option
  @found.shifts[table] = shift
  is_followed = @is_followed(@found.tables[table], shift)
  for from in copy @found.tables[table].cells {
    (partner, beyond) = (@sheet.partners[from], @sheet.cell_beyond(from, shift))
    if is_followed and partner is some(to) {
      @sight(from, to)
    } else if beyond is some(to) {
      is_likely = if is_followed {
        missing == 0 and @is_added[to]
      } else {
        partner == to or @sheet.alike(from, to) == to or @are_unpaired(from, to)
      }

      if is_likely { @sight(from, to) }
    }
  }
}

// Whether whole lines take a table's texts where they are, and account for as many of its numbers.
// A line with no text may have come or gone in it, and formulas that were filled can't show that.
fn Finder.is_followed(self, table: Table, shift: Shift) -> Bool {
  var lead = 0
  for from in table.cells {
    (cell, partner) = (@sheet.olds[from], @sheet.partners[from])
    beyond = @sheet.cell_beyond(from, shift)
    if partner == beyond or cell.has_logic() { continue }
    if cell.is_text() { return false }
    if @sheet.alike(from, partner) is not none { lead += 1 }
    if @sheet.alike(from, beyond) is not none { lead -= 1 }
  }

  lead >= 0
}

fn Finder.are_unpaired(self, from: Size, to: Size) -> Bool {
  @sheet.partners[from] is none and @is_added[to]
}

fn Finder.sight(edit self, from: Size, to: Size) {
  @found.sightings[from] = to
  @is_taken[to] = true
}

// The tables that weren't found go by their cells' partners, addresses or content, in that order.
fn Finder.sight_the_rest(edit self) {
  var lost = List<Size>()
  for from in @unplaced().flat_map(index => @found.tables[index].cells) {
    if @free_partner(from) is some(to) { @sight(from, to) } else { lost.push(from) }
  }

  var free = @free_cells()
  for from in lost {
    (cell, there) = (@sheet.olds[from], @sheet.cell_beyond(from, Shift {}))
    is_sought = cell.is_text() or @sheet.partners[from] is none
    anywhere = if is_sought { free.get(content_of(cell))?.pop() } else { none }
    to = @sheet.alike(from, there) else anywhere else there else continue
    if not @is_taken[to] and (cell.looks_like(@sheet.news[to]) or @are_unpaired(from, to)) {
      @sight(from, to)
    }
  }
}
