import ./grids { book }

fn found(name: Str) -> Text {
  grid = "[Costs]; |Q1|Year|Total; a|1|2|3; Total:|4|5|6|ok; [Ann's]; Net!|7; Total|8"
  find(book(grid), name).map(total => "{total.area.sheet}/{total.area.name()}").join(" ")
}

expect found(each("Costs!B3", "costs!$b$3", "B3")) == "0/B3"
expect found(each("'Ann''s'!B2", "Ann's!B2", "Ann's!total")) == "1/B2"
expect found("B2") == "0/B2 1/B2"
expect found("Costs!B3:C3") == "0/B3:C3"
expect found("TOTAL") == "0/B3:D3 0/D2:D3 1/B2"
expect found("Net!") == "1/B1"
expect found("Q1") == "0/B2:B3"
expect found(each("Z9", "Nowhere!B2", "ok", "")) == ""

// The label is also an address.
table Sample | source: Str {
  blank      | ""
  label      | "B2"
  other_text | "Rent"
  amount     | "7"
}

test "all that a name fits is shown, whatever else it fits" (sheets: [[[Sample; 3]; 3]; 2]) {
  grids = sheets.map(rows => rows.map(row => row.map(cell => cell.source).join("|")).join(";"))
  drawn = book("[A]; {grids[0]}; [B]; {grids[1]}")
  shown = find(drawn, "B2").flat_map(total => total.ids)
  for id, cell in drawn.cells {
    here = cell.place
    labels = drawn.cells_on(here.sheet).filter(each => each.source == "B2").map(each => each.place)

    // How far the cell is past each label that's above it or to its left.
    distances = labels
      .filter(label => label.row == here.row or label.column == here.column)
      .map(label => (here.row - label.row) + (here.column - label.column))
      .filter(distance => distance > 0)
    if here.name() == "B2" or (cell.source == "7" and distances.has(1)) {
      expect shown.has(id)
    } else if cell.source != "7" or distances.is_empty() {
      expect not shown.has(id)
    }
  }
}
