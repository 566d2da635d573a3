// Tries the rules for amounts and shares on workbooks that the simulated colleague has edited.
import big { Integer }
import random
import ./address { Area }
import ./amounts { Accountant }
import ./colleague { Book, Labeling }
import ./decimals { Number }
import ./edits { CellId, Copies }
import ./evaluation { Operand, Tally, Value }
import ./findings { Finding, find_all, section_of }
import ./formula { Reference }
import ./instructions
import ./real { Real }
import ./report
import ./small_changes { Sifted, sift }
import ./totals { Total }
import ./trials { Style, Trial, every_step, name_of, seeds }
import ./workbook { Workbook }

fn any_trial() -> Trial {
  // Seed 9035 has the ABS of one negative cell.
  (seed, style) = (if each(true, false) { each(0..seeds) } else { 9035 }, each(Style.all))
  var rng = random.new(seed)
  var book = trials.draw(edit rng, style, Labeling.all[seed % 3])
  if seed % 5 == 0 { book.add_spilling_formula(edit rng) }
  Trial.editing(edit rng, book, every_step, max_steps: 10)
}

// The colleague's numbers are mostly from 0 to 5, so some changes are below 3 and some aren't.
fn any_limit() -> Number? {
  if each(false, true) { small_changes.parse_limit("3") } else { none }
}

fn in_report_order(copies: Copies) -> List<Finding> {
  find_all(copies).sorted_by(finding => {
    place = copies.cell(finding.cell()).place
    (Int(section_of(finding)), place.sheet, place.row, place.column)
  })
}

// Returns none if the colleague's numbers get too long for Excel.
fn cents_by_name(book: Book) -> Map<Text, Integer>? {
  values = book.calculate()
  if values.any((_, value) => i128(value).abs() >= 10.pow(15)) { return none }
  Map.of_pairs(values.map((name, value) => (name, Integer.from_int(100 * value))))
}

test "each amount is what the colleague's own copy comes to" {
  set_time_limit(120s)
  Trial { before, after, copies } = any_trial()
  (olds, news) = (cents_by_name(before) else return, cents_by_name(after) else return)
  found = in_report_order(copies)
  var accountant = Accountant(copies, found, [])
  for id, cell in copies.after.cells {
    if cell.is_text() { continue }
    account = accountant.account(id) catch fault {
      // The colleague counts text as 0, and knows what spills. It has no value for the rest.
      if fault.cause is not :text_as_number | :formatted_text | :not_a_number | :range_as_value
          | :spill {
        values = if fault.cell.version is :before { olds } else { news }
        expect not values.has(name_of(copies.book(fault.cell.version), fault.cell.id))
      }

      continue
    }

    expect account.after == news.get(name_of(copies.after, id))
    expect account.before == match copies.old_id(id) {
      some(old_id) => olds.get(name_of(copies.before, old_id))
      none => Integer.from_int(0)
    }
  }
}

fn cents_in(word: Str) -> Integer {
  Integer.parse_decimal(word.trim_prefix("+").replace(".", "")) else panic("it's an amount")
}

test "the printed shares add up, and the rest of the report is as it was" {
  set_time_limit(120s)
  (copies, limit) = (any_trial().copies, any_limit())
  named = List
    .filled_by(copies.after.cells.size, id => Size(id))
    .filter(id => copies.after.cells[id].has_logic())
    .map(id => {
      area = Area.of_place(copies.after.cells[id].place)
      Total { area, label: none, ids: [id], scope: area }
    })

  sections = report.write(copies, named, with_amounts: true, ignore_below: limit).text
    .split_text("\n\n")
    .list()
  expect sections.filter(section => not section.starts_with("Amount of ")).join("\n\n")
    == report.write(copies, named, ignore_below: limit).text

  for index, section in sections {
    lines = section.lines()
    if not (section.starts_with("Amount of ") and lines[0].contains(" -> ")) { continue }
    [was, _, now] = lines[0].words().list().last_items(3) else panic("it has two amounts")
    shares = lines[1..].filter(line => not line.starts_with("  not counted: "))
    var figure = cents_in(was)
    for share in shares { figure = figure.add(cents_in(share.trim().cut(' ').0)) }
    expect figure == cents_in(now)
    is_reached = sections[index - 1].contains("\n  [")
    if limit is none and not is_reached { expect shares.is_empty() and was == now }
    if sections[index - 1].contains("none of the findings") {
      expect shares.is_empty() and was == now
    }
  }
}

// A cell's id in each copy that has it.
data Slot { old_id: Size?, new_id: Size? }

// The ticket's rules, with everything looked for among all the cells and calculated afresh.
type Model { copies: read Copies, slots: List<Slot>, found: [Finding], done: List<Finding> = [] }

fn Model.new(copies: Copies, found: [Finding]) -> Model {
  news =
    List.filled_by(copies.after.cells.size, id => Slot { old_id: copies.old_id(id), new_id: id })
  olds =
    List.filled_by(copies.before.cells.size, id => Slot { old_id: id, new_id: copies.new_id(id) })
  Model { copies, found, slots: news + olds.filter(slot => slot.new_id is none) }
}

fn covers(book: Workbook, references: [Reference], id: Size?) -> Bool {
  place = book.cells[id else return false].place
  references.any(reference => reference.areas().any(area => area.has(place)))
}

fn is_about(finding: Finding, slot: Slot) -> Bool {
  match finding {
    :edited(:changed(_, _, id) | :added(id)) | :warned(id, _) => slot.new_id == id
    :edited(:removed(id)) => slot.old_id == id
  }
}

fn is_edited(slot: Slot, some_findings: [Finding]) -> Bool {
  some_findings.any(finding => finding is :edited(_) and is_about(finding, slot))
}

// Whether one cell's edits pass straight to another.
fn Model.feeds(self, source: Slot, reader: Slot) -> Bool {
  (before, after) = (@copies.before, @copies.after)
  if reader.new_id is some(id) {
    if not after.cells[id].has_logic() { return false }
    if covers(after, after.cells[id].references(), source.new_id) { return true }
  }

  source.new_id is none
    and reader.old_id is some(id)
    and covers(before, before.cells[id].references(), source.old_id)
}

// The small changes are those from `first_small` on.
fn Model.steps(self, total: Slot, first_small: Size) -> List<List<Size>> {
  var reached: List<Slot> = [total], done = 0
  while reached.get(done) is some(reader) {
    reached += @slots.filter(slot => @feeds(slot, reader) and not reached.has(slot))
    done += 1
  }

  List
    .filled_by(@found.size, index => Size(index))
    .filter(index => reached.any(slot => is_about(@found[index], slot)))
    .sorted_by(index => @found[index] is not :edited(:added(_)))
    .group_by(index => {
      place = @copies.cell(@found[index].cell()).place
      if index < first_small {
        some((section_of(@found[index]), place.sheet, place.row))
      } else {
        none
      }
    })
    .values()
}

fn Model.reads(self, reader: Slot, nth: Size, source: Slot) -> Bool {
  (before, after) = (@copies.before, @copies.after)
  is_new = is_edited(reader, @done)
  is_kept = not is_edited(reader, @found)
  was_in = not is_new
    and reader.old_id is some(id)
    and covers(before, before.cells[id].references()[nth..nth + 1], source.old_id)
  is_in = (is_new or is_kept)
    and reader.new_id is some(id)
    and covers(after, after.cells[id].references()[nth..nth + 1], source.new_id)
  if not is_kept or source.old_id is none or source.new_id is none { return was_in or is_in }
  if @done.any(finding => is_about(finding, reader)) { is_in } else { was_in }
}

type Circle {}

// A cell that's being worked out is in `known`, with no value.
fn Model.value(self, slot: Slot, edit known: Map<Slot, Value?>) -> Value fails Circle {
  if known.get(slot) is some(value) { return value else fail Circle {} }
  home = if is_edited(slot, @done) {
    CellId { version: :after, id: slot.new_id else return :blank }
  } else {
    CellId { version: :before, id: slot.old_id else return :blank }
  }

  known[slot] = none
  value: Value = match @copies.cell(home).content {
    :text(text) => :text(text)
    :number(number) => :number(Real.parse(number) catch _ { panic("they're all small") })
    :formula(formula) => evaluation.evaluate(home, instructions.compile(formula.shape), nth => {
      values = @slots
        .filter(source => @reads(slot, nth, source))
        .map(source => @value(source, edit known))
        .filter(each => each is not :blank)
      var tally = Tally()
      for each in values { tally.add(each) }
      match (formula.references[nth].area.is_single(), values) {
        (true, []) => Operand.cell(:blank)
        (true, [only]) => :cell(only)
        (true, _) => :both(tally)
        (false, _) => :range(tally)
      }
    })
  }

  known[slot] = value
  value
}

fn Model.figure(self, total: Slot) -> Integer? {
  var known = Map<Slot, Value?>()
  @value(total, edit known).cents(CellId { version: :after, id: 0 }) catch _ { none }
}

test "the shares are those of a plain model" {
  set_time_limit(120s)
  copies = any_trial().copies
  if not (copies.before.spilling.is_empty() and copies.after.spilling.is_empty()) { return }
  Sifted { findings: listed, small } = sift(copies, in_report_order(copies), any_limit())
  found = listed + small
  var accountant = Accountant(copies, listed, small), model = Model(copies, found)
  for id, cell in copies.after.cells {
    if not cell.has_logic() { continue }
    account = accountant.account(id) catch _ { continue }
    total = Slot { old_id: copies.old_id(id), new_id: id }
    model.done = []
    var expected = List<(Integer, List<Size>, Bool)>(), joined = List<Size>()
    var last = model.figure(total) else panic("the old amount is a number")
    expect last == account.before
    for step in take model.steps(total, listed.size) {
      model.done += step.map(index => found[index])
      joined += step
      figure = model.figure(total) else continue
      numbered = joined.filter(index => index < listed.size).sorted()
      if figure != last {
        expected.push((figure.sub(last), numbered, numbered.size < joined.size))
      }

      (last, joined) = (figure, [])
    }

    expect joined.is_empty() and last == account.after
    expect account.shares.map(share => (share.amount, share.findings, share.ends_small))
      == expected.sorted_by(((amount, _, _)) => -(amount.abs().to_float() else 0.0))
  }
}
