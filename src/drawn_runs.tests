// Draws workbooks with a sheet for each month, and a sum over a run of them. On each of its sheets,
// the run has to be treated as that range would be by itself.
import random { Rng }
import ./grids { report_of }
import ./trials { seeds }

data Month { id: Int, name: Text, rows: List<Text> }

// The sum is over B`top`:B`bottom`, on the months from the id `first` to the id `last`.
data Year { months: List<Month>, first: Int, last: Int, top: Int, bottom: Int }

fn any_month(id: Int) -> Month {
  // Some names look like addresses, and some need quotes.
  name = if id % 3 == 2 { "Month {id}" } else { "M{id + 1}" }
  Month { id, name, rows: List.filled_by(5, row => "item {id}.{row}|{100 * id + row}") }
}

fn Year.new(edit rng: Rng) -> Year {
  (first, top) = (rng.between(0, 2), rng.between(1, 3))
  months = List.filled_by(5, any_month)
  Year { months, first, last: first + rng.between(1, 2), top, bottom: top + rng.between(0, 2) }
}

fn Year.position(self, id: Int) -> Int {
  @months.find_where(month => month.id == id) else panic("an end is never deleted")
}

fn Year.run(self) -> [Month] {
  (one, other) = (@position(@first), @position(@last))
  @months[min(one, other)..max(one, other) + 1]
}

fn Year.sum_over(self, sheets: Str) -> Text {
  "=SUM({if sheets.has(' ') { "'{sheets}'" } else { sheets }}!B{@top}:B{@bottom})"
}

fn Year.sum_over_run(self) -> Text {
  @sum_over("{@months[@position(@first)].name}:{@months[@position(@last)].name}")
}

fn Year.sum_over_month(self, id: Int) -> Text { @sum_over(@months[@position(id)].name) }

fn Year.with_total(self, total: Str) -> Text {
  sheets = @months.map(month => "[{month.name}]; {month.rows.join("; ")}")
  "[Summary]; Total|{total}; {sheets.join("; ")}"
}

fn Year.edit_rows(edit self, edit rng: Rng, step: Int) {
  (month, at) = (rng.below(@months.size), rng.below(5))
  match rng.below(4) {
    0 => @months[month].rows.insert(at, "new {step}|{9000 + step}")
    1 => @months[month].rows[at] += "7"
    2 => @months[month].name += "x"
    else => {
      for edit each in @months { each.rows.insert(at, "new {step}|{9000 + step}") }
      if at < @top { @top += 1 }
      if at < @bottom { @bottom += 1 }
    }
  }
}

fn warnings_in(text: Str) -> List<Text> {
  text.lines().filter(line => line.contains(" its edge")).map(line => Text(line.trim()))
}

// The edits of the months that are listed as reaching the total, without their numbers.
fn reaching_in(text: Str) -> List<Text> {
  (_, some(reach)) = text.cut_text("What can reach") else panic("there's a total")
  reach.lines()
    .filter_map(line => line.cut_text("] ").1)
    .filter(line => not line.starts_with("Summary"))
    .map(line => Text(line))
}

test "a run has the findings that its range would have on each of its sheets" {
  var rng = random.new(each(0..seeds))
  before = Year(edit rng)
  var after = copy before
  for step in 0..rng.between(1, 3) { after.edit_rows(edit rng, step) }

  text = report_of(
    before.with_total(before.sum_over_run()),
    after.with_total(after.sum_over_run()),
    "Total",
  )
  parts = before.run().map(
    month => report_of(
      before.with_total(before.sum_over_month(month.id)),
      after.with_total(after.sum_over_month(month.id)),
      "Total",
    )
  )

  expect text.contains("Changed logic") == parts.any(part => part.contains("Changed logic"))
  expect warnings_in(text) == parts.flat_map(warnings_in)
  expect reaching_in(text).sorted() == parts.flat_map(reaching_in).sorted()
  expect text.contains("Summary!B1 uses a run of sheets")
}

test "a run is flagged just if moving, adding and deleting sheets changed its old ones" {
  var rng = random.new(each(0..seeds))
  before = Year(edit rng)
  var after = copy before
  for step in 0..rng.between(1, 3) {
    (from, to) = (rng.below(after.months.size), rng.below(after.months.size))
    match rng.below(3) {
      0 => after.months.insert(to, any_month(5 + step))
      1 => if not [after.first, after.last].has(after.months[from].id) {
        _ = after.months.remove(from)
      }
      else => after.months.insert(to, after.months.remove(from))
    }
  }

  text = report_of(
    before.with_total(before.sum_over_run()),
    after.with_total(after.sum_over_run()),
    "Total",
  )
  expect not text.contains("Changed logic")
  for month in after.months.filter(month => month.id < 5) {
    (was_in, is_in) = (before.run().has(month), after.run().has(month))
    name = if month.name.has(' ') { "'{month.name}'" } else { month.name }
    expect text.contains("now also covers sheet {name}\n") == (is_in and not was_in)
    expect text.contains("no longer covers old sheet {name}\n") == (was_in and not is_in)
  }

  expect text.contains("Ranges to check") == text.contains(" covers ")
}
