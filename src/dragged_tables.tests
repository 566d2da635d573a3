// Draws a sheet with several tables, drags one of them, and edits the others.
import random { Rng }
import ./address { Axis, Line, Place }
import ./edits
import ./findings
import ./grids { copies_of_listings }
import ./trials { name_of, seeds }

// One that's `left_out` isn't in its table's sums.
data Item { id: Int, label: Text, amounts: List<Int>, is_left_out: Bool = false }

type Sums = in_table | on_summary | typed_over

// Its lines are its headings, its items, its sums and then its share, if it has those.
data Table {
  line: Int,
  across: Int,
  has_headings: Bool,
  items: List<Item>,
  sums: Sums,
  share_of: Int?,  // the table whose item 0 its last line reads
  rate: Int = 2,
}

fn Table.first_item(self) -> Int {
  if @has_headings { 1 } else { 0 }
}

fn Table.sum_line(self) -> Int { @first_item() + @items.size }
fn Table.months(self) -> Int { @items[0].amounts.size }

fn Table.size(self) -> Int {
  @sum_line() + (if @sums is :on_summary { 0 } else { 1 }) + (if @share_of is none { 0 } else { 1 })
}

// Each item is a row, or a column if the sheet is drawn sideways.
data Sheet { axis: Axis, tables: List<Table> = [] }

fn any_amounts(edit rng: Rng, months: Int) -> List<Int> {
  List.filled_by(months, _ => 10 * rng.between(1, 30))
}

// The tables may all have the same labels.
fn Sheet.new(edit rng: Rng, axis: Axis, are_labels_shared: Bool) -> Sheet {
  var sheet = Sheet { axis }, line = rng.between(1, 3)
  (count, across) = (rng.between(2, 4), rng.between(1, 3))
  for nth in 0..count {
    (months, name) = (rng.between(1, 3), if are_labels_shared { 0 } else { nth })
    table = Table {
      line,
      across,
      has_headings: rng.chance(0.5),
      items: List.filled_by(rng.between(2, 5), id => Item {
        id,
        label: "item {name}.{id}",
        amounts: any_amounts(edit rng, months),
      }),
      sums: if rng.chance(0.7) { :in_table } else { :on_summary },
      share_of: if rng.chance(0.5) { rng.below(count) } else { none },
    }

    line += table.size() + rng.between(1, 2)
    sheet.tables.push(table)
  }

  sheet
}

fn Sheet.place(self, table: Table, line: Int, across: Int) -> Place {
  Place.at(0, @axis, Line(table.line + line), Line(table.across + across))
}

fn Sheet.range(self, table: Table, month: Int) -> Text {
  first = table.items.find_where(item => not item.is_left_out) else panic("item 0 is in it")
  last = table.items.find_last_where(item => not item.is_left_out) else panic("item 0 is in it")
  [first, last].map(nth => @place(table, table.first_item() + nth, month).name()).join(":")
}

fn Sheet.cells(self, table: Table) -> Map<Place, Text> {
  var cells = Map<Place, Text>()
  for nth, item in table.items {
    cells[@place(table, table.first_item() + nth, 0)] = item.label
  }

  if table.has_headings { cells[@place(table, 0, 0)] = "Item" }
  if table.sums is not :on_summary { cells[@place(table, table.sum_line(), 0)] = "Total" }
  for month in 1..=table.months() {
    if table.has_headings { cells[@place(table, 0, month)] = "month {month}" }
    for nth, item in table.items {
      cells[@place(table, table.first_item() + nth, month)] = "{item.amounts[month - 1]}"
    }

    match table.sums {
      :in_table => cells[@place(table, table.sum_line(), month)] = "=SUM({@range(table, month)})"
      :typed_over => cells[@place(table, table.sum_line(), month)] = "77"
      :on_summary => {}
    }
  }

  if table.share_of is some(index) {
    other = @tables[index]
    nth = other.items.find_where(item => item.id == 0) else panic("item 0 is never deleted")
    source = @place(other, other.first_item() + nth, 1)
    cells[@place(table, table.size() - 1, 0)] = "Share"
    cells[@place(table, table.size() - 1, 1)] = "={source.name()}/{table.rate}"
  }

  cells
}

fn Sheet.listing(self) -> Text {
  var text = "[Budget]\n", summary = "[Summary]\n"
  for nth, table in @tables {
    for place, content in @cells(table) { text.add("{place.name()} {content}\n") }
    if table.sums is :on_summary {
      summary.add("A{nth + 1} part {nth}\nB{nth + 1} =SUM(Budget!{@range(table, 1)})\n")
    }
  }

  text + summary
}

// Drags a table onto cells that are blank, or its own, both here and in an earlier copy.
fn Sheet.dragged(self, edit rng: Rng, nth: Int, earlier: Sheet, goes_across: Bool) -> Sheet {
  var taken = Set<Place>(), sheet = self
  for each in [self, earlier] {
    for index, table in each.tables {
      if index != nth { taken.extend(each.cells(table).keys()) }
    }
  }

  was = @tables[nth]
  loop {
    line = if rng.chance(0.4) { was.line } else { rng.between(1, 30) }
    sheet.tables[nth] = Table { ..was, line, across: rng.between(1, 9) }
    has_moved = sheet.tables[nth].across != was.across or (line != was.line and not goes_across)
    if has_moved and not sheet.cells(sheet.tables[nth]).any((place, _) => taken.has(place)) {
      return sheet
    }
  }
}

table Edit {
  retype
  rename
  type_over
  change_rate
  insert
  insert_left_out
  delete
}

// Inserting or deleting an item pushes the later tables along.
fn Sheet.apply(edit self, edit rng: Rng, nth: Int, step: Edit) {
  edit table = @tables[nth]
  (size, at) = (table.size(), rng.below(table.items.size))
  added = Item {
    id: 9,
    label: "new",
    amounts: List.filled_by(table.months(), month => 501 + month),
  }

  match step {
    :retype => table.items[at].amounts[0] += 5
    :rename => table.items[at].label = "renamed"
    :type_over => if table.sums is :in_table { table.sums = :typed_over }
    :change_rate => table.rate += 1
    :insert => table.items.insert(rng.between(0, table.items.size), added)
    :insert_left_out => table.items.insert(
      if rng.chance(0.5) { 0 } else { table.items.size },
      Item { ..added, is_left_out: true },
    )
    :delete => if table.items[at].id != 0 { _ = table.items.remove(at) }
  }

  growth = table.size() - size
  for edit later in @tables[nth + 1..] { later.line += growth }
}

test "dragging a table, and changing nothing else, never makes a cell added or removed" {
  var rng = random.new(each(0..seeds))
  before = Sheet(edit rng, each(Axis.all), are_labels_shared: each(false, true))
  after = before.dragged(edit rng, rng.below(before.tables.size), before, goes_across: false)
  expect edits.find_edits(copies_of_listings(before.listing(), after.listing()))
      .filter(each => each is not :changed(_, _, _))
    == []
}

// Says what was found, and of which old cell or else which new one. Ranges that start in `unasked`
// are left out.
fn findings_by_old_name(before: Sheet, after: Sheet, unasked: Table?) -> List<Text> {
  copies = copies_of_listings(before.listing(), after.listing())
  skipped = if unasked is some(table) { after.cells(table) } else { Map() }
  var found = List<Text>()
  for finding in findings.find_all(copies) {
    match finding {
      :edited(:changed(change, id, _)) => found.push("{change.name} {name_of(copies.before, id)}")
      :edited(:added(id)) => found.push("added {name_of(copies.after, id)}")
      :edited(:removed(id)) => found.push("removed {name_of(copies.before, id)}")
      :warned(id, warnings) => for each in warnings {
        if skipped.has(each.area.top_left()) { continue }
        was = copies.old_id(id) else panic("no formula is added")
        found.push("{name_of(copies.before, was)} {each.concern}")
      }
    }
  }

  found.sorted()
}

test "an edit gets the findings that it would if no table had been dragged" {
  var rng = random.new(each(0..seeds))
  before = Sheet(edit rng, each(Axis.all), are_labels_shared: false)
  (count, step) = (before.tables.size, each(Edit.all))
  nth = rng.below(count)
  var edited = copy before
  edited.apply(edit rng, (nth + rng.between(1, count - 1)) % count, step)
  edited.apply(edit rng, nth, [Edit.retype, Edit.type_over, Edit.change_rate][rng.below(3)])
  after = edited.dragged(edit rng, nth, before, goes_across: true)

  // With no heading or no sums of its own, its edges are wherever it's been dragged to. A column is
  // only flagged there if it has amounts in the range's rows.
  (was, now) = (edited.tables[nth], after.tables[nth])
  has_other_edges = (now.line != was.line or before.axis is :columns)
    and (not was.has_headings or was.sums is :on_summary)
  expect findings_by_old_name(before, after, if has_other_edges { now } else { none })
    == findings_by_old_name(before, edited, if has_other_edges { was } else { none })
}
