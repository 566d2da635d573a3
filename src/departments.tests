// Draws budgets whose departments all have the same Contingency line, and edits what reads those
// lines. The lines are rows or columns. No history here leaves the same listings as a simpler one.
import random { Rng }
import ./address { Axis }
import ./budget_parts { Budget, sum }
import ./colleague { Spot, Term, any_number }
import ./edits { Change }
import ./trials { Trial }

// What each item has beside its amount.
type Extra = nothing | own_line | rate | share | running_total

// These are ids. `item` is the last line that no other department has too.
data Department { lines: List<Int>, item: Int, repeat: Int, subtotal: Int }

data Firm {
  budget: Budget,
  departments: List<Department> = [],
  tax: Int = 0,  // a line that reads the second department's Contingency
  changes: Map<Spot, Change> = Map(),
}

// After its label, a line has its amount and then its extra.
fn Firm.amount(self, line: Int) -> Spot { @budget.spot(line, @budget.months[0]) }
fn Firm.extra(self, line: Int) -> Spot { @budget.spot(line, @budget.months[1]) }

fn Firm.add_line(edit self, label: Str, amount: colleague.Value) -> Int {
  line = @budget.add_line(@budget.axis, label)
  @budget.book.cells[@amount(line)] = amount
  line
}

fn Firm.add_item(edit self, edit rng: Rng) -> Int {
  @add_line("item {@budget.book.next_id}", any_number(edit rng, is_late: true))
}

fn Firm.add_repeat(edit self) -> Int { @add_line("Contingency", :number(50)) }

fn Firm.new(edit rng: Rng, axis: Axis, extra: Extra) -> Firm {
  var budget = Budget(axis)
  budget.book.cells[budget.label_of(axis, budget.lines(axis)[0])] = :text("Item")
  budget.months = [budget.add_line(axis.other(), "Amount"), budget.add_line(axis.other(), "Extra")]

  var firm = Firm { budget }
  rate = firm.add_item(edit rng)
  (are_named, has_postage) = (rng.below(2) == 0, rng.below(3) == 0)
  for nth in 0..rng.between(3, 4) {
    firm.add_department(edit rng, if are_named { "Total {nth}" } else { "Subtotal" }, has_postage)
  }

  firm.add_extras(extra, rate)
  taxed: List<Term> = [:cell(firm.amount(firm.departments[1].repeat)), :cell(firm.amount(rate))]
  firm.tax = firm.add_line("Tax", :formula(:product, taxed))
  parts = firm.departments.map(each => each.subtotal) + [firm.tax]
  _ = firm.add_line("All", :formula(:sum, parts.map(line => Term.cell(firm.amount(line)))))
  firm
}

fn Firm.add_department(edit self, edit rng: Rng, label: Str, has_postage: Bool) {
  var lines = List<Int>()
  for _ in 0..rng.between(2, 4) { lines.push(@add_item(edit rng)) }
  item = lines[lines.size - 1]
  if has_postage { lines.push(@add_line("Postage", :number(7))) }
  repeat = @add_repeat()
  subtotal = @add_line(label, sum(@amount(lines[0]), @amount(repeat)))
  @departments.push(Department { lines: lines + [repeat, subtotal], item, repeat, subtotal })
}

fn Firm.add_extras(edit self, extra: Extra, rate: Int) {
  items = @departments.flat_map(each => each.lines.filter(line => line != each.subtotal))
  (first, last) = (@amount(items[0]), @amount(items[items.size - 1]))
  for line in items {
    own = @amount(line)
    @budget.book.cells[@extra(line)] = match extra {
      :nothing => continue
      :own_line => :formula(:plus_one, [:cell(own)])
      :rate => :formula(:product, [:cell(own), :cell(@amount(rate))])
      :share => :formula(:sum, [:cell(own), :range(first, last)])
      :running_total => sum(first, own)
    }
  }
}

// Moves some lines to just before another.
fn Firm.move(edit self, moved: [Int], next: Int) {
  @budget.book.edit_lines(0, @budget.axis, (edit lines) => {
    lines.retain(line => not moved.has(line))
    for line in moved { lines.insert(lines.find(next) else panic("it stays"), line) }
  })
}

pub type Edit = nothing | repoint | cut_short | both

fn Firm.edit_formulas(edit self, what: Edit) {
  last = copy @departments[@departments.size - 1]
  if what is :repoint | :both { @point(@tax, :cell(@amount(last.repeat))) }
  if what is :cut_short | :both {
    @point(last.subtotal, :range(@amount(last.lines[0]), @amount(last.lines[last.lines.size - 3])))
  }
}

fn Firm.point(edit self, line: Int, term: Term) {
  spot = @amount(line)
  if edit @budget.book.cells.get(spot) is some(:formula(_, terms)) { terms[0] = term }
  @changes[spot] = :logic
}

// What else happens, mostly to the first department.
pub table Event    | is_move: Bool {
  nothing          | false
  insert_items     | false
  insert_repeat    | false
  delete_item      | false
  delete_repeat    | false
  retype_repeats   | false
  move_item        | true
  move_repeat      | true
  move_department  | true
  swap_departments | true
}

fn Firm.undergo(edit self, edit rng: Rng, event: Event) {
  departments = copy @departments
  (first, second, last) = (departments[0], departments[1], departments[departments.size - 1])
  elsewhere = [last.item, last.lines[0], @tax][rng.below(3)]
  match event {
    :nothing => {}
    :insert_items => for _ in 0..rng.between(1, 6) {
      lines = @budget.lines(@budget.axis)
      next = lines[rng.between(1, lines.size - 1)]
      @move([@add_item(edit rng)], next)
    }
    :insert_repeat => {
      line = @add_repeat()
      @move([line], elsewhere)
      @copy_extra(second.repeat, line)
      @point(@tax, :cell(@amount(line)))
    }
    :delete_item => @budget.book.delete(@budget.axis, first.item)
    :delete_repeat => {
      @budget.book.delete(@budget.axis, second.repeat)
      @point(@tax, :cell(@amount(first.repeat)))
    }
    :retype_repeats => for each in departments {
      // One that has left its sum and has another amount may be a new line at the sum's edge.
      if rng.below(3) == 0 or @changes.has(@amount(each.subtotal)) { continue }
      @budget.book.cells[@amount(each.repeat)] = :number(60)
      @changes[@amount(each.repeat)] = :input
    }
    :move_item => @move([first.item], [elsewhere, second.repeat][rng.below(2)])
    :move_repeat => @move([first.repeat], elsewhere)
    :move_department => @move(first.lines, [last.lines[0], @tax][rng.below(2)])
    :swap_departments => {
      @move(last.lines, first.lines[0])
      @move(first.lines, @tax)
    }
  }
}

fn Firm.copy_extra(edit self, from: Int, to: Int) {
  some(:formula(function, terms)) = @budget.book.cells.get(@extra(from)) else return
  copied: List<Term> = terms.map(term => match term {
    :cell(spot) if spot == @amount(from) => Term.cell(@amount(to))
    :range(first, spot) if spot == @amount(from) => Term.range(first, @amount(to))
    else => term
  })

  @budget.book.cells[@extra(to)] = :formula(function, copied)
}

// Returns the two copies, and what has really changed in them.
pub fn draw(seed: Int, what: Edit, event: Event) -> (Trial, Map<Text, Change>) {
  var rng = random.new(seed)
  (axis, extra) = (Axis.all[rng.below(2)], Extra.all[rng.below(Extra.all.size)])
  var firm = Firm(edit rng, axis, extra)
  before = copy firm.budget.book
  firm.edit_formulas(what)
  firm.undergo(edit rng, event)
  after = firm.budget.book
  changes = Map.of_pairs(firm.changes.map((spot, change) => (after.name(spot), change)))
  (Trial.of(before, after), changes)
}
