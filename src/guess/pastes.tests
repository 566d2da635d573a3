// Draws tables that are cut and pasted, and then edited where they've landed.
import random { Rng }
import ../address { Line }
import ../edits { Change }
import ../grids { compared, copies_of, copies_of_listings, report_on }
import ../trials { name_of, seeds }

// Each item has a label and an amount for each month. Its last row adds up the months' columns, and
// its last column adds up the items' rows.
data Table {
  corner: Place,
  amounts: List<List<Int>>,
  has_headings: Bool,
  // How many new lines are between the amounts and their sums.
  extra_rows: Int = 0,
  extra_columns: Int = 0,
}

fn Table.new(edit rng: Rng) -> Table {
  (items, months) = (rng.between(2, 5), rng.between(1, 3))
  Table {
    corner: Place { sheet: 0, row: 1, column: 1 },
    amounts: List.filled_by(items, _ => List.filled_by(months, _ => 10 * rng.between(1, 30))),
    has_headings: rng.chance(0.5),
  }
}

fn Table.sum_row(self) -> Int { @amounts.size + @extra_rows + 1 }
fn Table.sum_column(self) -> Int { @amounts[0].size + @extra_columns + 1 }

// Items and months are counted from 1.
fn Table.address(self, down: Int, across: Int) -> Text {
  Place { ..@corner, row: Line(@corner.row + down), column: Line(@corner.column + across) }.name()
}

fn Table.listing(self) -> Text {
  (items, months) = (@amounts.size, @amounts[0].size)
  var text = "{@address(@sum_row(), 0)} Costs\n"
  for down in 1..@sum_row() {
    text.add("{@address(down, 0)} item {down}\n")
    for across in 1..@sum_column() {
      amount = @amounts.get(down - 1)?.get(across - 1) else (7000 + 10 * down + across)
      text.add("{@address(down, across)} {amount}\n")
    }

    if months > 1 and down <= items {
      text.add(
        "{@address(down, @sum_column())} =SUM({@address(down, 1)}:{@address(down, months)})\n"
      )
    }
  }

  for across in 1..=months {
    if @has_headings { text.add("{@address(0, across)} month {across}\n") }
    text.add(
      "{@address(@sum_row(), across)} =SUM({@address(1, across)}:{@address(items, across)})\n"
    )
  }

  text
}

// The sheet Summary has the total Tax, which reads each of the table's sums on the sheet `home`.
fn Table.summary(self, home: Str) -> Text {
  (items, months) = (@amounts.size, @amounts[0].size)
  var sums = List.filled_by(months, nth => @address(@sum_row(), nth + 1))
  if months > 1 {
    sums += List.filled_by(items, nth => @address(nth + 1, @sum_column()))
  }

  "[Summary]\nA1 Tax\nB1 ={sums.map(sum => "{home}!{sum}").join("+")}\n"
}

fn any_corner(edit rng: Rng) -> Place {
  Place { sheet: 0, row: Line(rng.between(1, 12)), column: Line(rng.between(1, 8)) }
}

// The report on two listings, from the section after its Layout.
fn past_layout(before: Str, after: Str) -> Text {
  report_on(copies_of_listings(before, after), "Tax", with_amounts: true).cut_text("\n\n").1
    else panic("a paste is a change of layout")
}

test "a table's edges are checked on a new sheet just as on an old one that was empty" {
  var rng = random.new(each(0..seeds))
  was = Table(edit rng)
  now = Table {
    ..was,
    corner: any_corner(edit rng),
    extra_rows: rng.below(3),
    extra_columns: rng.below(2),
  }

  before = "[Budget]\n{was.listing()}{was.summary("Budget")}"
  after = "[Budget]\n{now.summary("Office")}[Office]\n{now.listing()}"
  found = past_layout(before, after)
  expect found == past_layout(before + "[Office]\n", after)
  expect now.extra_rows == 0 or found.contains("not counted: +")
}

// Retypes one amount, or some, or all. A new number is often another cell's old one.
fn Table.retyped(self, edit rng: Rng) -> Table {
  var edited = self
  share = [0.0, 0.3, 0.7, 1.0][rng.below(4)]
  for edit row in edited.amounts {
    for edit amount in row {
      if rng.chance(share) { amount = 10 * rng.between(1, 30) }
    }
  }

  edited.amounts[rng.below(@amounts.size)][0] += 5
  edited
}

// What else is on the table's sheet.
type Company = nothing | rows_below | table_beside

fn Company.listing(self) -> Text {
  lines = List.filled_by(20, nth => match self {
    :nothing => ""
    :rows_below => "A{nth + 30} note {nth}\nB{nth + 30} {nth}.5\nC{nth + 30} {nth}.25\n"
    :table_beside => "P{nth + 1} note {nth}\nQ{nth + 1} {nth}.5\nR{nth + 1} {nth}.25\n"
  })

  "[Budget]\n" + lines.join("")
}

// Returns the kind of each change, by its new cell's address.
fn changes_between(before: Str, after: Str) -> Map<Text, Change> {
  copies = copies_of_listings(before, after)
  Map.of_pairs(edits.find_edits(copies).filter_map(each => {
    :changed(change, _, id) = each else return none
    (name_of(copies.after, id), change)
  }))
}

test "the numbers that are retyped in a table on another sheet are its only changes" {
  var rng = random.new(each(0..seeds))
  (was, company) = (Table(edit rng), each(Company.all).listing())
  now = Table { ..was.retyped(edit rng), corner: any_corner(edit rng) }
  var retyped = Map<Text, Change>()
  for down, row in was.amounts {
    for across, amount in row {
      if now.amounts[down][across] != amount {
        retyped["Office!{now.address(down + 1, across + 1)}"] = :input
      }
    }
  }

  office = if rng.chance(0.5) { "[Office]\n" } else { "" }
  expect changes_between(
    "{company}{was.listing()}{was.summary("Budget")}{office}",
    "{company}{now.summary("Office")}[Office]\n{now.listing()}",
  ) == retyped
}

test "retyping numbers changes no sum of a table that's pasted within its sheet" {
  set_time_limit(120s)

  // In these seeds, the rows and columns are misled. The table lands on part of its old place, or
  // in the last two, a row is given another's old amounts.
  var rng = random.new(
    if each(true, false) { each(0..seeds) } else { each(384, 4565, 5062, 5215, 18481, 19170) }
  )
  (was, company) = (Table(edit rng), each(Company.all).listing())
  now = Table { ..was.retyped(edit rng), corner: any_corner(edit rng) }
  changes = changes_between(
    "{company}{was.listing()}{was.summary("Budget")}",
    "{company}{now.listing()}{now.summary("Budget")}",
  )
  expect changes.keys().filter(name => name.starts_with("Budget!") and changes.get(name) != :input)
    == []
}

// The changes, when a sum over a|1 to d|4 is pointed at the same cells of another sheet.
fn moved(left: Str, landed: Str, target_was: Str = "") -> Text {
  compared(
    "[S]; t|=SUM(A!B1:B4); [A]; a|1; b|2; c|3; d|4; [B]; {target_was}",
    "[S]; t|=SUM(B!B1:B4); [A]; {left}; [B]; {landed}",
  )
}

test "a pasted range has to keep more than half of its cells, each by its content or its label" {
  (landed, is_pasted) = each(
    ("a|5; b|6; c|7; d|8", true),
    ("|1; |2; |3; |8", true),
    ("a|5; x|2; y|3; z|8", true),
    ("a|1; b; c|n/a; d|4", true),
    ("a|1; b|2; y|7; z|8", false),
    ("|1; |2; |7; |8", false),
    ("d|5; c|6; b|7; a|8", false),
    ("a; b; c; d", false),
  )
  changes = moved("", landed)
  expect changes.contains("old A!B1:B4 pasted to B!B1:B4") == is_pasted
  expect changes.contains("logic B1") == not is_pasted
}

test "an edited copy isn't a paste, and nor is one that landed on other cells" {
  edited = "a|1; b|2; c|3; d|9"
  expect moved(each("a|1; b|2; c|3; d|4", "a|5; b|6; c|7; d|8", "|1; |2; |3; |4"), edited)
    .contains("logic B1")
  expect moved("", edited, target_was: "a|7; b|7; c|7; d|7").contains("logic B1")
}

test "a sum that's rolled on by a month has changed, though its label is the same" {
  expect compared("|p|q|r|s; a|1|2|3||=SUM(B2:D2)", "|p|q|r|s; a||2|3|4|=SUM(C2:E2)") == "logic F2"
}

test "a sum that's pointed from one renamed column to another has changed" {
  expect compared(
    "i|p|x|q; a|1|k|3; b|2|l|4; t||=SUM(B2:B3)",
    "i|r|x|s; a|5|k|7; b|6|l|8; t||=SUM(D2:D3)",
  ).contains("logic C4")
}

test "a paste that wasn't edited comes before one that was" {
  expect compared(
    "[S]; t|=SUM(A!B1:B2); u|=SUM(A!B1:B2); [A]; a|1; b|2; [B]; [C]",
    "[S]; t|=SUM(B!B1:B2); u|=SUM(C!B1:B2); [A]; [B]; a|1; b|2; [C]; a|1; b|9",
  ).ends_with("old A!B1:B2 pasted to B!B1:B2, logic B2")
}

test "a cell that's retyped, cleared or added in a pasted range reaches whatever has it" {
  (row, name) = each(("a|7||3", "B1"), ("a|||3", "B1"), ("a|n/a||3", "B1"), ("a|1|2|3", "C1"))
  copies = copies_of(
    "[S]; t|=SUM(A!B1:D1); u|=A!{name}; [A]; a|1||3; ; k|0",
    "[S]; t|=SUM(B!B1:D1); u|=B!{name}; [A]; ; ; k|0; [B]; {row}",
  )
  text = report_on(copies, each("t", "u", "a", "B!B1:D1"))
  expect text.contains("pasted to B!B1:D1") and not text.contains("Changed logic")
  expect not text.contains("none of the findings")
}

// Random pastes found this. The columns take old C3 to D3, and no cell of old D2:D3 lands there.
test "a pasted range doesn't take in an old cell from outside it without a word" {
  copies = copies_of_listings(
    "D2 3\nA3 a\nC3 8\nB4 7\nB11 =SUM(D2:D3)",
    "D2 3\nD3 8\nB11 Total\nC11 =SUM(D2:D3)",
  )
  expect not report_on(copies, "Total").contains("none of the findings")
}
