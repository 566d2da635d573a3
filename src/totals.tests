import ./grids { book, copies_of }
import ./guess/passes

fn found(name: Str) -> Text {
  grid = "[Costs]; |Q1|Year|Total; a|1|2|3; Total:|4|5|6|ok; [Ann's]; Net!|7; Total|8"
  find(copies_of(grid, grid), name).map(total => "{total.area.sheet}/{total.area.name()}").join(" ")
}

expect found(each("Costs!B3", "costs!$b$3", "B3")) == "0/B3"
expect found(each("'Ann''s'!B2", "Ann's!B2", "Ann's!total")) == "1/B2"
expect found("B2") == "0/B2 1/B2"
expect found("Costs!B3:C3") == "0/B3:C3"
expect found("TOTAL") == "0/B3:D3 0/D2:D3 1/B2"
expect found("Net!") == "1/B1"
expect found("Q1") == "0/B2:B3"
expect found(each("Z9", "Nowhere!B2", "ok", "")) == ""

// The label is also an address.
table Sample | source: Str {
  blank      | ""
  label      | "B2"
  other_text | "Rent"
  amount     | "7"
}

test "all that a name fits is shown, whatever else it fits" (sheets: [[[Sample; 3]; 3]; 2]) {
  grids = sheets.map(rows => rows.map(row => row.map(cell => cell.source).join("|")).join(";"))
  drawn = book("[A]; {grids[0]}; [B]; {grids[1]}")
  shown = find(passes.align(drawn, drawn), "B2").flat_map(total => total.ids)
  for id, cell in drawn.cells {
    here = cell.place
    labels = drawn.cells_on(here.sheet).filter(each => each.source == "B2").map(each => each.place)

    // How far the cell is past each label that's above it or to its left.
    distances = labels
      .filter(label => label.row == here.row or label.column == here.column)
      .map(label => (here.row - label.row) + (here.column - label.column))
      .filter(distance => distance > 0)
    if here.name() == "B2" or (cell.source == "7" and distances.has(1)) {
      expect shown.has(id)
    } else if cell.source != "7" or distances.is_empty() {
      expect not shown.has(id)
    }
  }
}

// What the label t stands for, each with how many of its old amounts are wiped.
fn found_after(before: Str, after: Str) -> Text {
  find(copies_of(before, after), "t")
    .map(total => "{total.area.name()}-{total.wiped.size}")
    .join(" ")
}

test "a label finds new amounts instead of the wiped ones, but only in the same direction" {
  (after, expected) = each(
    ("a|1|2; t||7; b|3", "C2-1"),
    ("a|1|2; t|n/a|7; b|3", "C2-1"),
    ("a|1|2; t; 7|3", "B2-1"),
    ("a|1|2; t||7; 7|3", "C2-1"),
  )
  expect found_after("a|1|2; t|=B1; b|3", after) == expected
}

test "a label that stands for two totals keeps both, whichever was typed over" {
  (after, expected) = each(
    ("i|t|FY; a|1|4; b|2|5", "C1-1 B2:B3-0"),
    ("i|t|2026; a|x|4; b|y|5", "C1-0 B2:B3-2"),
    ("i|t|2026; a|x|4; b|2|5", "C1-0 B3-1"),
  )
  expect found_after("i|t|2026; a|1|4; b|2|5", after) == expected
}

test "a total whose rows were all replaced stands for the new ones" {
  expect found_after("i|t; a|1; b|2", "i|t; x|7; y|8; z|9") == "B2:B4-2"
}

test "a total that was deleted with its label is no longer meant" {
  expect found_after("a|1; t|=B1; b|2; t|=B3", "a|1; b|2; t|=B2") == "B3-0"
  expect found_after("a|1; t|=B1; b|2", "i||t; a|1|5; b|2|6") == "C2:C3-0"
}

test "a label that was cut and pasted is still in both copies" {
  rest = "a|x|1; b|y|2; c|z|3"
  expect found_after("{rest}; t||=C1|k; u||=C2", "{rest}; |t|n/a|k; u||=C2") == "C4-1"
  expect found_after("[A]; t|1|2; u|=B1; [B]; v|9", "[A]; ; u|=B!B2; [B]; v|9; t|1|n/a") == "B2-1"
  expect found_after("[A]; t|1; t|2; [B]; v|9", "[A]; ; t|2; [B]; v|9; t|n/a") fails NoPlace { .. }
}
