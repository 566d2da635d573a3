// What the tests that draw a budget of their own build it from.
import ./address { Axis }
import ./colleague { Book, Spot, Value }

// These are ids on the first sheet. The items are lines along `axis`, and the months cross them.
pub data Budget { book: Book, axis: Axis, months: List<Int> = [], items: List<Int> = [] }

// It has one empty sheet.
pub fn Budget.new(axis: Axis) -> Budget {
  var book = Book { labels: :unique }
  book.add_sheet("Budget")
  Budget { book, axis }
}

pub fn Budget.lines(self, axis: Axis, sheet: Int = 0) -> [Int] { @book.sheets[sheet].lines(axis) }

// Where a line along the budget's axis meets one that crosses it.
pub fn Budget.spot(self, line: Int, across: Int) -> Spot {
  Spot { row: across, column: across }.with_line(@axis, line)
}

// A line's label is in its first cell.
pub fn Budget.label_of(self, axis: Axis, line: Int, sheet: Int = 0) -> Spot {
  first = @lines(axis.other(), sheet)[0]
  Spot { row: first, column: first }.with_line(axis, line)
}

// Adds a line after the last, and returns its id.
pub fn Budget.add_line(edit self, axis: Axis, label: Str? = none, sheet: Int = 0) -> Int {
  line = @book.insert_blank(sheet, axis, @lines(axis, sheet).size)
  if label is some(text) { @book.cells[@label_of(axis, line, sheet)] = :text(text) }
  line
}

pub fn sum(one: Spot, other: Spot) -> Value { :formula(:sum, [:range(one, other)]) }

// Has a line add up some items, in each of the lines that cross them.
pub fn Budget.add_up(edit self, total: Int, items: [Int], crossing: [Int]) {
  for across in crossing {
    @book.cells[@spot(total, across)] =
      sum(@spot(items[0], across), @spot(items[items.size - 1], across))
  }
}

// Has a line across the items add up each one's months.
pub fn Budget.add_up_months(edit self, year: Int, item: Int) {
  @book.cells[@spot(item, year)] =
    sum(@spot(item, @months[0]), @spot(item, @months[@months.size - 1]))
}
