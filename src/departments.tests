// Draws budgets whose departments all have the same Contingency line, and edits what reads those
// lines. The lines are rows or columns. No history here leaves the same listings as a simpler one.
import random { Rng }
import ./address { Axis }
import ./colleague { Book, Spot, Term, any_number }
import ./edits { Change }
import ./trials { Trial }

// What each item has beside its amount.
type Extra = nothing | own_line | rate | share | running_total

// These are ids. `item` is the last line that no other department has too.
data Department { lines: List<Int>, item: Int, repeat: Int, subtotal: Int }

data Budget {
  book: Book,
  axis: Axis,
  departments: List<Department> = [],
  tax: Int = 0,  // a line that reads the second department's Contingency
  changes: Map<Spot, Change> = Map(),
}

// The first cell of a line has its label, and the second has its amount.
fn Budget.spot(self, line: Int, nth: Int = 1) -> Spot {
  across = @book.sheets[0].lines(@axis.other())[nth]
  Spot { row: across, column: across }.with_line(@axis, line)
}

fn Budget.lines(self) -> [Int] { @book.sheets[0].lines(@axis) }

fn Budget.add_line(edit self, label: Str, amount: colleague.Value) -> Int {
  line = @book.insert_blank(0, @axis, @lines().size)
  @book.cells[@spot(line, 0)] = :text(label)
  @book.cells[@spot(line)] = amount
  line
}

fn Budget.add_item(edit self, edit rng: Rng) -> Int {
  @add_line("item {@book.next_id}", any_number(edit rng, is_late: true))
}

fn Budget.add_repeat(edit self) -> Int { @add_line("Contingency", :number(50)) }

fn Budget.new(edit rng: Rng, axis: Axis, extra: Extra) -> Budget {
  var budget = Budget { book: Book { labels: :unique }, axis }
  budget.book.add_sheet("Budget")
  for at in 1..=2 { _ = budget.book.insert_blank(0, axis.other(), at) }
  for nth, heading in ["Item", "Amount", "Extra"] {
    budget.book.cells[budget.spot(budget.lines()[0], nth)] = :text(heading)
  }

  rate = budget.add_item(edit rng)
  (are_named, has_postage) = (rng.below(2) == 0, rng.below(3) == 0)
  for nth in 0..rng.between(3, 4) {
    budget.add_department(edit rng, if are_named { "Total {nth}" } else { "Subtotal" }, has_postage)
  }

  budget.add_extras(extra, rate)
  taxed: List<Term> = [:cell(budget.spot(budget.departments[1].repeat)), :cell(budget.spot(rate))]
  budget.tax = budget.add_line("Tax", :formula(:product, taxed))
  parts = budget.departments.map(each => each.subtotal) + [budget.tax]
  _ = budget.add_line("All", :formula(:sum, parts.map(line => Term.cell(budget.spot(line)))))
  budget
}

fn Budget.add_department(edit self, edit rng: Rng, label: Str, has_postage: Bool) {
  var lines = List<Int>()
  for _ in 0..rng.between(2, 4) { lines.push(@add_item(edit rng)) }
  item = lines[lines.size - 1]
  if has_postage { lines.push(@add_line("Postage", :number(7))) }
  repeat = @add_repeat()
  subtotal = @add_line(label, :formula(:sum, [:range(@spot(lines[0]), @spot(repeat))]))
  @departments.push(Department { lines: lines + [repeat, subtotal], item, repeat, subtotal })
}

fn Budget.add_extras(edit self, extra: Extra, rate: Int) {
  items = @departments.flat_map(each => each.lines.filter(line => line != each.subtotal))
  (first, last) = (@spot(items[0]), @spot(items[items.size - 1]))
  for line in items {
    own = @spot(line)
    @book.cells[@spot(line, 2)] = match extra {
      :nothing => continue
      :own_line => :formula(:plus_one, [:cell(own)])
      :rate => :formula(:product, [:cell(own), :cell(@spot(rate))])
      :share => :formula(:sum, [:cell(own), :range(first, last)])
      :running_total => :formula(:sum, [:range(first, own)])
    }
  }
}

// Moves some lines to just before another.
fn Budget.move(edit self, moved: [Int], next: Int) {
  @book.edit_lines(0, @axis, (edit lines) => {
    lines.retain(line => not moved.has(line))
    for line in moved { lines.insert(lines.find(next) else panic("it stays"), line) }
  })
}

pub type Edit = nothing | repoint | cut_short | both

fn Budget.edit_formulas(edit self, what: Edit) {
  last = copy @departments[@departments.size - 1]
  if what is :repoint | :both { @point(@tax, :cell(@spot(last.repeat))) }
  if what is :cut_short | :both {
    @point(last.subtotal, :range(@spot(last.lines[0]), @spot(last.lines[last.lines.size - 3])))
  }
}

fn Budget.point(edit self, line: Int, term: Term) {
  spot = @spot(line)
  if edit @book.cells.get(spot) is some(:formula(_, terms)) { terms[0] = term }
  @changes[spot] = :logic
}

// What else happens, mostly to the first department.
pub table Event    | is_move: Bool {
  nothing          | false
  insert_items     | false
  insert_repeat    | false
  delete_item      | false
  delete_repeat    | false
  retype_repeats   | false
  move_item        | true
  move_repeat      | true
  move_department  | true
  swap_departments | true
}

fn Budget.undergo(edit self, edit rng: Rng, event: Event) {
  departments = copy @departments
  (first, second, last) = (departments[0], departments[1], departments[departments.size - 1])
  elsewhere = [last.item, last.lines[0], @tax][rng.below(3)]
  match event {
    :nothing => {}
    :insert_items => for _ in 0..rng.between(1, 6) {
      next = @lines()[rng.between(1, @lines().size - 1)]
      @move([@add_item(edit rng)], next)
    }
    :insert_repeat => {
      line = @add_repeat()
      @move([line], elsewhere)
      @copy_extra(second.repeat, line)
      @point(@tax, :cell(@spot(line)))
    }
    :delete_item => @book.delete(@axis, first.item)
    :delete_repeat => {
      @book.delete(@axis, second.repeat)
      @point(@tax, :cell(@spot(first.repeat)))
    }
    :retype_repeats => for each in departments {
      // One that has left its sum and has another amount may be a new line at the sum's edge.
      if rng.below(3) == 0 or @changes.has(@spot(each.subtotal)) { continue }
      @book.cells[@spot(each.repeat)] = :number(60)
      @changes[@spot(each.repeat)] = :input
    }
    :move_item => @move([first.item], [elsewhere, second.repeat][rng.below(2)])
    :move_repeat => @move([first.repeat], elsewhere)
    :move_department => @move(first.lines, [last.lines[0], @tax][rng.below(2)])
    :swap_departments => {
      @move(last.lines, first.lines[0])
      @move(first.lines, @tax)
    }
  }
}

fn Budget.copy_extra(edit self, from: Int, to: Int) {
  some(:formula(function, terms)) = @book.cells.get(@spot(from, 2)) else return
  copied: List<Term> = terms.map(term => match term {
    :cell(spot) if spot == @spot(from) => Term.cell(@spot(to))
    :range(first, spot) if spot == @spot(from) => Term.range(first, @spot(to))
    else => term
  })

  @book.cells[@spot(to, 2)] = :formula(function, copied)
}

// Returns the two copies, and what has really changed in them.
pub fn draw(seed: Int, what: Edit, event: Event) -> (Trial, Map<Text, Change>) {
  var rng = random.new(seed)
  (axis, extra) = (Axis.all[rng.below(2)], Extra.all[rng.below(Extra.all.size)])
  var budget = Budget(edit rng, axis, extra)
  before = copy budget.book
  budget.edit_formulas(what)
  budget.undergo(edit rng, event)
  after = budget.book
  changes = Map.of_pairs(budget.changes.map((spot, change) => (after.name(spot), change)))
  (Trial.of(before, after), changes)
}
