// Draws budgets of round numbers, and retypes so many that some match others by chance. The items
// are rows or columns. Whatever matches, each cell has to be paired with the one that it really is.
import random { Rng }
import ./address { Axis }
import ./budget_parts { Budget }
import ./colleague { Term }
import ./edits
import ./grids { compared, copies_of }
import ./trials { Trial, name_of, seeds }

// An item has the same amount in every month.
fn Budget.type_amounts(edit self, edit rng: Rng, item: Int) {
  amount = 100 * rng.between(1, 20)
  for month in @months { @book.cells[@spot(item, month)] = :number(amount) }
}

// Every department has the same labels. Each item has a total for the year.
fn round_budget(edit rng: Rng, axis: Axis, departments: Int) -> Budget {
  var budget = Budget(axis)
  budget.months = List.filled_by([4, 12][rng.below(2)], _ => budget.add_line(axis.other()))
  year = budget.add_line(axis.other())
  for across in copy budget.lines(axis.other()) {
    budget.book.cells[budget.label_of(axis.other(), across)] = :text("heading {across}")
  }

  for nth in 0..departments { budget.add_department(edit rng, nth, 20 / departments, year) }
  budget
}

fn Budget.add_department(edit self, edit rng: Rng, number: Int, size: Int, year: Int) {
  items = List.filled_by(size, nth => {
    item = @add_line(@axis, "item {nth}")
    @type_amounts(edit rng, item)
    @add_up_months(year, item)
    item
  })

  @add_up(@add_line(@axis, "Total {number}"), items, @months + [year])
  @items += items
}

// What the months have in place of a text heading. A date is typed in the first and counted on.
type Heading = none_at_all | date

// Takes the months' headings away, and gives each month amounts of its own, from a narrow range.
fn Budget.vary_months(edit self, edit rng: Rng, heading: Heading) {
  top = @lines(@axis)[0]
  for nth, month in copy @months {
    _ = @book.cells.swap_remove(@spot(top, month))
    if heading is :date {
      @book.cells[@spot(top, month)] = if @months.get(nth - 1) is some(last) {
        :formula(:plus_one, [Term.cell(@spot(top, last))])
      } else {
        :number(46388)
      }
    }

    for item in copy @items {
      @book.cells[@spot(item, month)] = :number(10 * rng.between(1, 12))
    }
  }
}

fn Budget.raise(edit self, items: [Int]) {
  for item in items {
    for month in copy @months {
      if edit @book.cells.get(@spot(item, month)) is some(:number(amount)) { amount += 10 }
    }
  }
}

// Adds a sheet that has nothing but formulas, which repeat each item's label and its first month.
fn Budget.add_mirror(edit self) {
  @book.add_sheet("Mirror")
  (labels, amounts) = (@lines(@axis.other(), 1)[0], @add_line(@axis.other(), sheet: 1))
  for item in copy @items {
    line = @add_line(@axis, sheet: 1)
    for (across, source) in [(labels, @label_of(@axis, item)), (amounts, @spot(item, @months[0]))] {
      @book.cells[@spot(line, across)] = :formula(:difference, [Term.cell(source)])
    }
  }
}

// What happens besides the retyping.
type Event = nothing | insert | delete | move

// Returns the item that it happened to.
fn Budget.undergo(edit self, edit rng: Rng, event: Event) -> Int? {
  item = @items[rng.below(@items.size)]
  at = @book.position(@axis, @items[rng.below(@items.size)]) + rng.below(2)
  match event {
    :nothing => return none
    :insert => {
      line = @book.insert_blank(0, @axis, at)
      @book.cells[@label_of(@axis, line)] = :text("new item")
      @type_amounts(edit rng, line)
      return line
    }
    :delete => @book.delete(@axis, item)
    :move => @book.edit_lines(0, @axis, (edit lines) => {
      lines.retain(line => line != item)
      lines.insert(at, item)
    })
  }

  item
}

// Retypes about half of the items, but not the one that the event happened to.
fn retyped(seed: Int, departments: Int, event: Event, has_mirror: Bool = false) -> Trial {
  var rng = random.new(seed)
  var budget = round_budget(edit rng, Axis.all[seed % 2], departments)
  if has_mirror { budget.add_mirror() }
  before = copy budget.book
  spared = budget.undergo(edit rng, event)
  for item in copy budget.items {
    if item != spared and rng.below(2) == 0 { budget.type_amounts(edit rng, item) }
  }

  Trial.of(before, budget.book)
}

// Returns the labels that are paired with anything else.
fn changed_labels(trial: Trial) -> List<Text> {
  edits.find_edits(trial.copies).filter_map(each => {
    :changed(_, old_id, _) = each else return none
    if trial.copies.before.cells[old_id].is_text() {
      name_of(trial.copies.before, old_id)
    } else {
      none
    }
  })
}

test "whatever is retyped, an item with a label of its own is paired with itself" {
  set_time_limit(120s)
  trial = retyped(each(0..seeds), 1, each(Event.all))
  expect trial.mispaired() == []
}

test "a retyped item is paired with itself, even if a sheet of formulas repeats the items" {
  set_time_limit(120s)
  trial = retyped(each(0..seeds), 1, each(Event.nothing, Event.insert), has_mirror: true)
  expect trial.mispaired() == []
}

// An item that has all of another department's old amounts may have come from there.
test "whatever is retyped, no item is renamed in departments that have the same labels" {
  set_time_limit(120s)
  trial = retyped(each(0..seeds), each(2, 4), each(Event.nothing, Event.insert))
  expect changed_labels(trial) == []
}

// Whether more than half of a line's numbers turn up in another line, and fewer in its own.
fn shows_a_move(trial: Trial, axis: Axis) -> Bool {
  lines = trial.before.sheets[0].lines(axis)
  lines.any(line => {
    numbers = trial.before.cells.keys().filter(spot => {
      spot.line(axis) == line
        and trial.before.cells.get(spot) is some(:number(_))
        and trial.after.cells.has(spot)
    })

    found = Map.of(lines, other => {
      (
        other,
        numbers.count(
          spot => trial.after.cells.get(spot.with_line(axis, other)) == trial.before.cells.get(spot)
        ),
      )
    })

    found.any(
      (_, count) => 2 * count > numbers.size
        and count > (found.get(line) else panic("it's one of the lines"))
    )
  })
}

test "when every amount is raised, months with no text heading keep their places" {
  set_time_limit(120s)
  seed = each(0..seeds)
  var rng = random.new(seed)
  var budget = round_budget(edit rng, Axis.all[seed % 2], 1)
  budget.vary_months(edit rng, each(Heading.all))
  if rng.below(2) == 0 { budget.add_mirror() }
  before = copy budget.book
  _ = budget.undergo(edit rng, [Event.nothing, Event.insert][rng.below(2)])
  budget.raise(copy budget.items)
  trial = Trial.of(before, budget.book)
  expect trial.mispaired() == [] or shows_a_move(trial, budget.axis.other())
}

test "a month with no heading is still followed if it's moved, and less than half retyped" {
  set_time_limit(120s)
  seed = each(0..seeds)
  var rng = random.new(seed)
  var budget = round_budget(edit rng, Axis.all[seed % 2], 1)
  budget.vary_months(edit rng, :none_at_all)
  before = copy budget.book

  // The first and last stay, so that no formula gives the move away.
  inside = budget.months.size - 2
  (from, to) = (2 + rng.below(inside), 2 + rng.below(inside))
  budget.book.edit_lines(
    0,
    budget.axis.other(),
    (edit lines) => lines.insert(to, lines.remove(from)),
  )
  budget.raise(rng.sample(budget.items, rng.below(7)))
  expect Trial.of(before, budget.book).mispaired() == []
}

// Each cell of a small grid is blank, one of a few texts, a formula, or one of a few numbers.
test "if two copies differ only in their numbers, no text is called changed" {
  // In seed 8317, a wrong guess at the rows bears out one at the columns.
  // In seed 1308, one leaves a column deleted, and another inserted in its place.
  var rng = random.new(if each(true, false) { each(0..seeds) } else { each(8317, 1308) })
  var grids: List<Text> = ["", ""]
  (height, width) = (rng.between(2, 7), rng.between(4, 9))
  has_one_amount = each(true, false)
  for _ in 0..height {
    amounts = [rng.below(3), rng.below(3)]
    for column in 0..width {
      kind = if column == 0 { rng.below(3) } else { rng.below(16) }
      fixed = match kind {
        0 | 1 => ["a", "b", "c"][rng.below(3)]
        2 => ""
        else => "={Char(u8('A' + rng.below(width)))}{rng.between(1, height)}"
      }

      for nth in 0..2 {
        number = if has_one_amount { amounts[nth] } else { rng.below(3) }
        grids[nth].add(if kind <= 3 { "{fixed}|" } else { "{number}|" })
      }
    }

    for edit grid in grids { grid.add(";") }
  }

  copies = copies_of(grids[0], grids[1])
  for each in edits.find_edits(copies) {
    :changed(_, old_id, new_id) = each else continue
    expect not copies.before.cells[old_id].is_text() and not copies.after.cells[new_id].is_text()
  }
}

test "no item is renamed even where most numbers match by chance, and no sum holds them in place" {
  set_time_limit(120s)
  var rng = random.new(each(0..seeds)), copies = List<Text>()
  new_at = rng.below(24)
  for is_new in [false, true] {
    var labels = List.filled_by(24, nth => "item {nth % 6}")
    if is_new { labels.insert(new_at, "new item") }
    copies.push(labels.map(label => label + "|{rng.below(5)}".repeat(12)).join(";"))
  }

  expect not compared(copies[0], copies[1]).contains("input A")
}
