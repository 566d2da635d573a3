import ./address { Axis, Line }
import ./colleague { Book, Labeling }
import ./edits { Copies }
import ./grids { by_whole_lines, compared }
import ./trials { Style, Trial, deletions, fills, seeds, shifts }

// Where each old cell went, a column at a time.
fn destinations(before: Str, after: Str) -> Text {
  copies = by_whole_lines(before, after)
  copies.before.cells
    .map(cell => copies.alignment.new_place(cell.place).map(to => to.name()) else "-")
    .join(" ")
}

test "rows and columns are aligned together" {
  expect destinations(
    "Item|Qty|Price; a|1|2; b|3|4",
    "Price|Note|Item|Qty; 4||b|3; 9||x|9; 2|new|a|1",
  ) == "C1 C4 C2 D1 D4 D2 A1 A4 A2"
}

test "columns with the same numbers are told apart by their rows" {
  expect destinations("a|1|2; b|2|3; c|3|1", "a|2|1; b|3|2; c|1|3") == "A1 A2 A3 C1 C2 C3 B1 B2 B3"
}

test "a sum says which of two identical rows is the copy" {
  expect destinations("1; 2; =SUM(A1:A2)", "1; 1; 2; =SUM(A2:A3)") == "A2 A3 A4"
  expect destinations("1; 2; =SUM(A1:A2)", "1; 2; 2; =SUM(A1:A2)") == "A1 A2 A4"
}

test "rows of formulas are told apart by what they read" {
  expect destinations(
    "[Data]; a; b; [View]; =Data!A1; =Data!A2",
    "[Data]; a; b; [View]; =Data!A2; =Data!A1",
  ) == "A1 A2 A2 A1"
}

test "a renamed sheet is found, but an unrelated one isn't" {
  before = "[Keep]; 1; [Costs]; Rent|1; Food|2; [Old]; Total|5; a|6"
  after = "[New]; Total|7; b|8; [Spending]; Rent|3; Food|4; [KEEP]; 2"
  expect by_whole_lines(before, after).alignment.sheets.forward
    == Map.of_pairs([(Size(0), Size(2)), (Size(1), Size(1))])
}

test "a bare grid is aligned even if its columns look alike" {
  before = "4|2|2|2; 4|3|5|3; 9|2|1|4; 4|4|3|5; 4|0|2|1; 2|2|1|3; 5|0|1|1; 2|2|4|1"
  after = "2|2|3|1; 4|2|2|2; 4|3|3|5; 9|2|4|1; 4|4|5|3; 4|0|1|2; 5|0|1|1; 2|2|1|4; 70|71|72|73"
  expect destinations(before, after).ends_with("C2 C3 C4 C5 C6 C1 C7 C8")
}

test "a row that's only in a new column isn't taken for a deleted one" {
  expect destinations("h|i; a|1; b|2", "h|i|j; a|1|5; ||6") == "A1 A2 - B1 B2 -"
}

// The lines of a sheet that hold something, by id.
fn used_lines(model: Book, sheet: Size, axis: Axis) -> Map<Int, Line> {
  ids = model.sheets[sheet].lines(axis).filter(id => model.is_used(axis, id))
  Map.of(ids, id => (id, Line(model.position(axis, id) + 1)))
}

// Aligns the copies by what really happened, in place of the guess.
fn with_true_alignment(trial: Trial) -> Trial {
  var alignment = Alignment { sheets: Pairing(), maps: Map() }
  for sheet in 0..trial.after.sheets.size {
    alignment.sheets.link(sheet, sheet)
    for axis in Axis.all {
      (olds, news) = (used_lines(trial.before, sheet, axis), used_lines(trial.after, sheet, axis))
      var pairs = Pairing<Line>()
      for id, line in olds { pairs.link(line, news.get(id) else continue) }
      alignment.maps[(sheet, axis)] = LineMap(axis, olds.values(), news.values(), pairs)
    }
  }

  Trial { ..trial, copies: Copies { ..trial.copies, alignment } }
}

const history: List<colleague.Step> = shifts + fills + deletions + [:copy_row, :retype, :overwrite]

test "given the true alignment, just what was changed is called changed" {
  trial = with_true_alignment(Trial(each(0..seeds), each(Style.all), each(Labeling.all), history))
  expect trial.changes() == trial.real_changes()
}

test "given the true alignment, a sum with a new row just outside its range is flagged" {
  trial = with_true_alignment(Trial(each(0..seeds), each(Style.all), each(Labeling.all), history))
  expect trial.missed_edges() == []
}

// These seeds move a subtotal into another section's range, or that range over the subtotal.
test "a subtotal is found by the total that reads it, though little else about it is the same" {
  (seed, steps) = each(
    (15299, shifts + deletions + fills),
    (55242, shifts + deletions + fills),
    (4328, shifts + fills + deletions),
    (82404, shifts + [:retype, :overwrite]),
  )
  trial = Trial(seed, :budget, :unique, steps)
  expect trial.changes() == trial.real_changes()
}

test "half of a column's numbers in another column show no move, but more than half do" {
  before = "a|1|5; b|2|6; c|3|7; d|4|8"
  expect not compared(before, "a|5|1; b|6|2; c|10|11; d|12|13").contains("column")
  expect compared(before, "a|5|1; b|6|2; c|7|3; d|12|13")
    == "old column B moved to column C, input B4, input C4"
}

test "numbers in deleted rows don't count against a move" {
  expect compared("a|1|5; b|2|6; c|3|7; d|4|8; e|9|0", "a|5|1; b|6|2")
    == "old rows 3 to 5 (c to e) deleted, old column B moved to column C"
}

// Two of the five rows show that the first month was dropped, and another added.
const months = "a|11|12|13; b|21|22|23; c|31|32|33; d|41|42|43; e|51|52|53"
const rolled = "a|12|13|14; b|22|23|24; c|1|2|3; d|4|5|6; e|7|8|9"

test "a few matches show a change of layout if a formula followed it, or broke" {
  (was, now, shows) = each(
    ("=S!C1", "=S!C1", false),
    ("=S!C1", "=S!B1", true),
    ("=S!B1", "=#REF!", true),
    ("=S!C1", "=S!C2", false),
  )
  said = compared("[S]; {months}; [T]; t|{was}", "[S]; {rolled}; [T]; t|{now}")
  expect said.starts_with("S: old column B deleted, S: column D inserted") == shows
  expect said.contains("column") == shows
}

test "a few matches show no change of layout if as many formulas stayed behind as followed" {
  said = compared("[S]; {months}; [T]; t|=S!C1; u|=S!D1", "[S]; {rolled}; [T]; t|=S!B1; u|=S!D1")
  expect said.contains("logic B1") and not said.contains("column")
}

test "a formula that was only edited doesn't show that its column was inserted" {
  sums = "t|=SUM(B1:B5)|=SUM(C1:C5)"
  said = compared("{months}; {sums}|=SUM(D1:D5)", "{rolled}; {sums}|=2*SUM(D1:D5)")
  expect said.ends_with("logic D6") and not said.contains("column")
}

test "a move shows in a row's other texts too" {
  expect compared("r|x|1; r|y|2", "r|y|3; r|x|4")
    == "old row 1 (r) moved to row 2, input C1, input C2"
}

test "texts that stayed outrank numbers that seem to have moved" {
  expect not compared("r|x|1|1|1|1|1|1; r|y|2|2|2|2|2|2", "r|x|2|2|2|2|2|2; r|y|1|1|1|1|1|1")
    .contains("row")
}
