// Draws workbooks that look like budgets, for the simulated colleague to edit.
import random { Rng }
import ./colleague { Book, Labeling, Spot, Term, any_number }

const months: List<Text> = ["Jan", "Feb", "Mar", "Apr"]

// The ids of the columns of the sheet Budget.
data Columns { label: Int, months: List<Int>, year: Int, share: Int }

fn Columns.amounts(self) -> List<Int> { @months + [@year] }

// The sheet Budget has sections of items by month, each with a Subtotal, and then a total and a
// running total. The sheet Summary has a rate, which Budget reads, and results from Budget.
pub fn draw(edit rng: Rng, labels: Labeling) -> Book {
  var book = Book { labels }
  book.add_sheet("Budget")
  book.add_sheet("Summary")
  columns = Columns {
    label: book.sheets[0].columns[0],
    months: months[..rng.between(2, 4)].map(month => add_column(edit book, 0, month)),
    year: add_column(edit book, 0, "Year"),
    share: add_column(edit book, 0, "Share"),
  }

  amount = add_column(edit book, 1, "Amount")
  rate = Spot { row: add_row(edit book, 1, "Rate"), column: amount }
  book.cells[rate] = any_number(edit rng)
  _ = book.anchored.add(rate)

  var subtotals = List<Int>()
  for nth in 0..rng.between(2, 3) {
    _ = add_row(edit book, 0, "Section {nth}")
    subtotal = add_section(edit book, edit rng, columns, rate)
    subtotals.push(subtotal)
    book.cells[Spot { row: add_row(edit book, 1, "Section {nth}"), column: amount }] =
      :formula(:difference, [:cell(Spot { row: subtotal, column: columns.year })])
  }

  add_totals(edit book, columns, subtotals)
  add_results(edit book, edit rng, columns, subtotals, amount)
  book
}

fn add_column(edit book: Book, sheet: Int, heading: Str) -> Int {
  column = book.insert_blank(sheet, :columns, book.sheets[sheet].columns.size)
  book.cells[Spot { row: book.sheets[sheet].rows[0], column }] = :text(heading)
  column
}

fn add_row(edit book: Book, sheet: Int, label: Str?) -> Int {
  row = book.insert_blank(sheet, :rows, book.sheets[sheet].rows.size)
  if label is some(text) {
    book.cells[Spot { row, column: book.sheets[sheet].columns[0] }] = :text(text)
  }

  row
}

fn across(row: Int, columns: [Int]) -> Term {
  :range(Spot { row, column: columns[0] }, Spot { row, column: columns[columns.size - 1] })
}

fn down(rows: [Int], column: Int) -> Term {
  :range(Spot { row: rows[0], column }, Spot { row: rows[rows.size - 1], column })
}

// Returns the row of its subtotal. A blank row may come before that, inside the range or outside.
fn add_section(edit book: Book, edit rng: Rng, columns: Columns, rate: Spot) -> Int {
  var rows = List<Int>()
  for _ in 0..rng.between(2, 4) {
    row = add_row(edit book, 0, none)
    book.add_label(edit rng, Spot { row, column: columns.label }, row)
    is_charge = not rows.is_empty() and rng.below(4) == 0
    for column in columns.months {
      book.cells[Spot { row, column }] = if is_charge {
        :formula(:product, [:cell(Spot { row: rows[rows.size - 1], column }), :cell(rate)])
      } else {
        any_number(edit rng)
      }
    }

    book.cells[Spot { row, column: columns.year }] = :formula(:sum, [across(row, columns.months)])
    rows.push(row)
  }

  if rng.below(3) == 0 {
    spacer = add_row(edit book, 0, none)
    if rng.below(2) == 0 { rows.push(spacer) }
  }

  row = add_row(edit book, 0, "Subtotal")
  for column in columns.amounts() {
    book.cells[Spot { row, column }] = :formula(:sum, [down(rows, column)])
  }

  row
}

fn add_totals(edit book: Book, columns: Columns, subtotals: [Int]) {
  total = add_row(edit book, 0, "Total")
  for column in columns.amounts() {
    book.cells[Spot { row: total, column }] =
      :formula(:sum, subtotals.map(row => Term.cell(Spot { row, column })))
  }

  whole = Spot { row: total, column: columns.year }
  _ = book.anchored.add(whole)
  for row in subtotals {
    book.cells[Spot { row, column: columns.share }] =
      :formula(:difference, [:cell(whole), :cell(Spot { row, column: columns.year })])
  }

  running = add_row(edit book, 0, "So far")
  _ = book.anchored.add(Spot { row: total, column: columns.months[0] })
  for nth, column in columns.months {
    book.cells[Spot { row: running, column }] =
      :formula(:sum, [across(total, columns.months[..nth + 1])])
  }
}

fn add_results(edit book: Book, edit rng: Rng, columns: Columns, subtotals: [Int], amount: Int) {
  month = columns.months[rng.below(columns.months.size)]
  book.cells[Spot { row: add_row(edit book, 1, "Checksum"), column: amount }] =
    :formula(:sum, [:whole_column(month)])

  // The first section's first two items.
  items = copy book.sheets[0].rows[2..4]
  book.cells[Spot { row: add_row(edit book, 1, "First items"), column: amount }] =
    :formula(:sum, [down(items, month)])
  book.cells[Spot { row: add_row(edit book, 1, "Last section"), column: amount }] =
    :formula(:sum, [across(subtotals[subtotals.size - 1], columns.months)])
}
