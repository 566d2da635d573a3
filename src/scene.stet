// What there is to calculate: what each cell holds, and which cells its references read.
import ./address { Area }
import ./alignment { Version }
import ./edits { CellId }
import ./formula { Reference }
import ./spills
import ./workbook { Cell, Workbook }

// Some of one copy's cells, in the order of their ids, from `start` up to, but not including,
// `end`.
pub data Strip {
  version: Version,
  is_unpaired: Bool = false,  // whether only the cells that have no partner are counted
  start: Size,
  end: Size,
}

// What one reference reads.
pub data Reading {
  is_single: Bool,
  strips: List<Strip> = [],
  spill: CellId? = none,  // a formula that may spill into it
}

pub fn Reading.new(book: Workbook, version: Version, reference: Reference) -> Reading {
  var reading = Reading { is_single: reference.area.is_single() and not reference.is_run() }
  for area in reference.areas() { reading.add(book, version, area) }
  reading
}

fn Reading.add(edit self, book: Workbook, version: Version, area: Area) {
  @strips += book.stretches_in(area)
    .map(each => Strip { version, start: each.start, end: each.end })
  if @spill is none {
    @spill = spills.first_into(book, area).map(id => CellId { version, id })
  }
}

pub trait Scene {
  cell_in(self, strip: Strip, index: Size) -> CellId

  // Returns none for a blank.
  content(self, cell: CellId) -> read Cell?

  // Returns one for each reference of that content.
  readings(self, cell: CellId) -> List<Reading>
}

// One copy by itself.
pub type Alone {
  book: read Workbook,
  version: Version,
  taken_in: Map<(Size, Size), List<Area>> = Map(),  // by a formula's id and its reference's index
}

pub fn Alone.new(book: Workbook, version: Version) -> Alone { Alone { book, version } }

// Has a formula's nth reference read an area too, until it's restored.
pub fn Alone.take_in(edit self, id: Size, nth: Size, area: Area) {
  @taken_in.get_or_insert((id, nth), []).push(area)
}

pub fn Alone.restore(edit self, id: Size, nth: Size) { _ = @taken_in.swap_remove((id, nth)) }

pub Alone is Scene {
  fn cell_in(self, _strip: Strip, index: Size) -> CellId { CellId { version: @version, id: index } }

  fn content(self, cell: CellId) -> read Cell? { @book.cells[cell.id] }

  fn readings(self, cell: CellId) -> List<Reading> {
    var readings = @book.cells[cell.id].references().map(each => Reading(@book, @version, each))
    for nth in 0..readings.size {
      for area in @taken_in.get((cell.id, nth)) else continue {
        readings[nth].is_single = false
        readings[nth].add(@book, @version, area)
      }
    }

    readings
  }
}
