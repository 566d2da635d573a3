// A cell's caption is the nearest text to its left. Unlike its row's label, that's its own table's
// even where tables stand side by side, so it shows where a cell went whose number was retyped.
import ../address { Area, Line, Place }
import ../edits { Copies }
import ../workbook { Cell, Workbook }

type Texts {
  book: Frozen<Workbook>,
  by_row: Map<(Size, Line), List<Size>>,  // their ids, from left to right
}

fn Texts.new(book: Frozen<Workbook>) -> Texts {
  var by_row = Map<(Size, Line), List<Size>>()
  for id, cell in book.cells {
    if cell.is_text() {
      by_row.get_or_insert((cell.place.sheet, cell.place.row), []).push(id)
    }
  }

  Texts { book, by_row }
}

fn Texts.left_of(self, place: Place) -> read Cell? {
  ids = try @by_row.get((place.sheet, place.row))
  count = ids.partition_point(id => @book.cells[id].place.column < place.column)
  @book.cells[try ids.get(count - 1)]
}

pub type Captions { before: Texts, after: Texts }

pub fn Captions.new(copies: Copies) -> Captions {
  Captions { before: Texts(copies.before), after: Texts(copies.after) }
}

// Whether an old place and a new one have the same caption.
pub fn Captions.agree(self, source: Place, target: Place) -> Bool {
  @before.left_of(source) is some(was)
    and @after.left_of(target) is some(now)
    and was.looks_like(now)
}

// Whether an old cell's caption has no partner, or one that's something else.
pub fn Captions.has_left(self, copies: Copies, old_place: Place) -> Bool {
  caption = @before.left_of(old_place) else return false
  place = copies.alignment.new_place(caption.place) else return true
  not (copies.after.cell_at(place) is some(partner) and caption.looks_like(partner))
}

// Whether an old cell's caption is now just as far away as a range went, and not where it was.
pub fn Captions.has_come_along(
  self,
  copies: Copies,
  old_place: Place,
  from: Area,
  to: Area,
) -> Bool {
  caption = @before.left_of(old_place) else return false
  (row, column) = (caption.place.row, caption.place.column)
  place = Place {
    sheet: to.sheet,
    row: Line.of(row - from.rows.first + to.rows.first) else return false,
    column: Line.of(column - from.columns.first + to.columns.first) else return false,
  }

  copies.after.cell_at(place) is some(now)
    and caption.looks_like(now)
    and place.name() != caption.place.name()
    and (copies.alignment.new_place(caption.place) == place or @has_left(copies, old_place))
}
