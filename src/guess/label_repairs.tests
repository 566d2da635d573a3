import ../grids { compared }

// A digit after a # stands for six cells that all hold it, which is enough to outweigh a label.
fn spelled_out(grid: Str) -> Text {
  var text = Text(grid)
  for digit in 0..=9 { text = text.replace("#{digit}", "|{digit}".repeat(6)) }
  text
}

// Of the changed inputs, this has only those in the first two columns.
fn outline(before: Str, after: Str) -> Text {
  compared(spelled_out(before), spelled_out(after))
    .split_text(", ")
    .filter(each => not each.starts_with("input ") or each[6] is 'A' | 'B')
    .join(", ")
}

test "a row keeps its label when it's given the numbers of one that was deleted" {
  expect outline("h; a#1; b#2; t", "h; a#2; t") == "old row 3 (b) deleted, input B2"
}

test "a row's label is its first text, whatever became of its other texts" {
  expect outline("h|i; a#1|note; t", "h|i; a#2|other; b#1|note; t")
    == "row 3 (b) inserted, input B2"
}

test "a row isn't renamed by a new column that gives it another first text" {
  expect compared("|x|y; x|3|1; y|3|1", "|y|x|y; x|7|3|1; x|8|3|1; y|9|3|1")
    == "row 3 (x) inserted, column B (y) inserted"
  expect outline("h; a#1; t", "1st|h; 2nd|a#2; 3rd|b#1; 4th|t")
    == "row 3 (3rd) inserted, column A (1st) inserted"
}

test "a row that was moved and retyped keeps its label too" {
  expect outline("a#1; b#2; c#3; d#4", "b#1; c#3; d#4; a#2")
    == "old row 1 (a) moved to row 4, input B1, input B4"
}

test "a row keeps its label even if another row then has to have been renamed" {
  expect outline("h; a#1; b#2; t", "h; a#2; c#1; t") == "input A3, input B2, input B3"
}

test "a row is renamed if keeping its label would take more changes of layout" {
  expect outline("a#1; b#2; c#3", "x#1; a#2; b#3") == "input A1, input A2, input A3"
  expect outline("a#1; b#2; c#3", "x#1; b#2; c#3; a#4") == "row 4 (a) inserted, input A1"
}

test "a row is renamed if keeping its label would change a formula that followed it" {
  expect outline("h; a#1; t|=B2", "h; a#2; b#1; t|=B3") == "row 2 (a) inserted, input A3"
  expect outline("h; a#1; t|=B2", "h; a#2; b#1; t|=B2") == "row 3 (b) inserted, input B2"
}

test "a coincidence is undone beside labels that really traded places" {
  expect outline("a#1; b#2; c#3; d#4; e#5; f#6", "d#1; b#2; c#3; a#4; e#6; f#5")
    == "input A1, input A4, input B5, input B6"
}

test "a coincidence is undone beside a rename that a formula followed" {
  expect outline("a#1; m; c#3; n; d#4; t|=B1|=B3|=B5", "a#2; b#1; m; c#4; n; d#3; t|=B2|=B4|=B6")
    == "row 1 (a) inserted, input A2, input B4, input B6"
}

test "a coincidence is undone beside rows with one label that visibly changed places" {
  expect outline("r#1; m; n; r#2; c#3; d#4", "r#2; m; n; r#1; c#4; d#3")
    == "old row 1 (r) moved to row 4, old row 4 (r) moved to row 1, input B5, input B6"
}

test "a row isn't deleted to make way for a namesake" {
  expect outline("r#1; a; b; r#2; c", "r#3; a; b; r#1; c") == "input B1, input B4"
}

test "undoing a coincidence doesn't undo a sort of the rows that share its labels" {
  before = "a#1; b#2; a#3; a#4; b#5; a#6; b#7; b#8"
  after = "b#7; a#6; b#5; a#4; b#2; a#8; a#1; b#3"
  expect outline(before, after).split_text(", ").filter(each => each.starts_with("input"))
    == ["input B6", "input B8"]
}
