// Draws budgets that come back with new headings over new amounts. Each cell has to be paired with
// the one that it really is, unless a formula shows that its line was replaced.
import random { Rng }
import ./address { Axis }
import ./budget_parts { Budget }
import ./colleague { Labeling, Spot, Step, Term, any_number }
import ./trials { Trial, insertions, seeds }

fn Budget.add_labeled(edit self, axis: Axis, sheet: Int = 0) -> Int {
  @add_line(axis, "line {@book.next_id}", sheet)
}

// Sections of items by month. Their subtotals may have no labels, and there may be a year's column.
// The second sheet is a summary.
fn budget_in_sections(edit rng: Rng, has_labeled_sums: Bool = true) -> Budget {
  var budget = Budget(:rows)
  budget.book.add_sheet("Summary")
  _ = budget.add_labeled(:rows, 1)
  budget.months = List.filled_by(rng.between(1, 3), _ => budget.add_labeled(:columns))
  for _ in 0..rng.between(1, 3) { budget.add_section(edit rng, has_labeled_sums) }
  if budget.months.size > 1 and rng.below(2) == 0 {
    year = budget.add_labeled(:columns)
    for item in copy budget.items { budget.add_up_months(year, item) }
  }

  budget
}

fn Budget.add_section(edit self, edit rng: Rng, has_labeled_sum: Bool) {
  items = List.filled_by(rng.between(4, 8), _ => @add_labeled(:rows))
  total = @add_labeled(:rows)
  if not has_labeled_sum { _ = @book.cells.swap_remove(@label_of(:rows, total)) }
  for column in copy @months {
    for row in items {
      @book.cells[Spot { row, column }] = :number(100 * row + column)
    }

    @add_up(total, items, [column])
  }

  @items += items
}

fn Budget.add_reader(edit self, term: Term) {
  @book.cells[Spot { row: @add_labeled(:rows, 1), column: @add_labeled(:columns, 1) }] =
    :formula(if term is :cell(_) { :difference } else { :sum }, [term])
}

// Gives a line a new label, and retypes about `percent` of its numbers.
fn Budget.revise(edit self, edit rng: Rng, axis: Axis, line: Int, percent: Int) {
  @book.cells[@label_of(axis, line)] = :text("revised {line}")
  for spot, value in copy @book.cells {
    if spot.line(axis) == line and value is :number(_) and rng.below(100) < percent {
      @book.cells[spot] = any_number(edit rng, is_late: true)
    }
  }
}

// Deletes a line, and inserts another in its place with a label and numbers of its own.
fn Budget.replace(edit self, edit rng: Rng, axis: Axis, line: Int) {
  (at, cells) = (@book.position(axis, line), copy @book.cells)
  @book.delete(axis, line)
  other = @book.insert_blank(0, axis, at)
  for spot, value in cells {
    if spot.line(axis) == line {
      @book.cells[spot.with_line(axis, other)] = any_number(edit rng)
    }
  }

  @revise(edit rng, axis, other, 100)
}

fn any_of(edit rng: Rng, lines: [Int]) -> Int { lines[rng.below(lines.size)] }

const row_events: List<Step> = [:insert(:rows), :insert_blank_row, :move(:rows), :overwrite]

test "months that get new headings and any share of new amounts are paired with themselves" {
  set_time_limit(120s)
  var rng = random.new(each(0..seeds))
  has_labeled_sums = rng.below(2) == 0
  var budget = budget_in_sections(edit rng, has_labeled_sums)
  if rng.below(2) == 0 {
    column = any_of(edit rng, budget.months)
    budget.add_reader(:cell(Spot { row: any_of(edit rng, budget.items), column }))
  }

  before = copy budget.book
  event: Step? = if each(false, true) { row_events[rng.below(row_events.size)] } else { none }
  if event is some(step) { budget.book.apply(edit rng, step) }

  percent = each(50, 80, 100)
  for month in rng.sample(budget.months, rng.between(1, budget.months.size)) {
    budget.revise(edit rng, :columns, month, percent)
  }

  trial = Trial.of(before, budget.book)

  // A row with no label that has also moved may be shown as deleted and inserted.
  if has_labeled_sums or event != Step.move(:rows) { expect trial.mispaired() == [] }
  expect trial.changes() == trial.real_changes()
  expect trial.missed_edges() == []
}

test "a month that's replaced isn't renamed if a formula broke or shrank by it" {
  var rng = random.new(each(0..seeds))
  var budget = budget_in_sections(edit rng)
  column = any_of(edit rng, budget.months)
  spot = Spot { row: any_of(edit rng, budget.items), column }

  // The last of these ranges has only headings, so it isn't flagged.
  budget.add_reader(
    each(
      Term.cell(spot),
      Term.whole_column(column),
      Term.range(budget.label_of(:rows, spot.row), spot),
      Term.range(
        budget.label_of(:rows, budget.book.sheets[0].rows[0]),
        budget.label_of(:columns, column),
      ),
    )
  )

  before = copy budget.book
  budget.replace(edit rng, :columns, column)
  trial = Trial.of(before, budget.book)
  expect trial.mispaired() == []
  expect trial.changes() == trial.real_changes()
}

test "a new row is flagged, and changes no formula, even if only the renamed month tells it apart" {
  set_time_limit(5m)
  var rng = random.new(each(0..seeds))
  var budget = budget_in_sections(edit rng, has_labeled_sums: rng.below(2) == 0)
  budget.book.labels = [Labeling.repeated, Labeling.missing][rng.below(2)]
  for item in copy budget.items {
    _ = budget.book.cells.swap_remove(budget.label_of(:rows, item))
    budget.book.add_label(edit rng, budget.label_of(:rows, item), item)
  }

  before = copy budget.book
  budget.book.apply(edit rng, :insert(:rows))
  for month in copy budget.months { budget.revise(edit rng, :columns, month, 100) }
  trial = Trial.of(before, budget.book)
  expect trial.changes().all((_, change) => change is :input)
  expect trial.missed_edges() == []
}

// Has the summary read an item by one cell, or by a range within its row.
fn Budget.read_alone(edit self, edit rng: Rng, row: Int) {
  (one, other) = (any_of(edit rng, @months), any_of(edit rng, @months))
  spot = Spot { row, column: one }
  @add_reader(if one == other { :cell(spot) } else { :range(spot, Spot { row, column: other }) })
}

test "items that get new labels and new amounts are paired with themselves if they're read alone" {
  set_time_limit(120s)
  var rng = random.new(each(0..seeds))
  var budget = budget_in_sections(edit rng)
  revised = rng.sample(budget.items, rng.between(1, 4))
  for item in revised { budget.read_alone(edit rng, item) }
  before = copy budget.book
  if each(false, true) {
    budget.book.apply(edit rng, insertions[rng.below(insertions.size)])
  }

  for item in revised { budget.revise(edit rng, :rows, item, 100) }

  trial = Trial.of(before, budget.book)
  expect trial.mispaired() == []
  expect trial.changes() == trial.real_changes()
  expect trial.missed_edges() == []
}

test "an item that's replaced is still new, whatever is read or renamed beside it" {
  set_time_limit(120s)
  var rng = random.new(each(0..seeds))
  var budget = budget_in_sections(edit rng)
  nth = rng.below(budget.items.size - 1)
  neighbors = copy budget.items[nth..nth + 2]
  (replaced, revised) = (neighbors[nth % 2], neighbors[1 - nth % 2])
  budget.read_alone(edit rng, revised)
  if each(false, true) { budget.read_alone(edit rng, replaced) }
  before = copy budget.book
  budget.replace(edit rng, :rows, replaced)
  budget.revise(edit rng, :rows, revised, 100)

  trial = Trial.of(before, budget.book)
  expect trial.mispaired() == []
  expect trial.changes() == trial.real_changes()
  expect trial.missed_edges() == []
}
