import ./grids { book }

fn found(name: Str) -> Text {
  grid = "[Costs]; |Q1|Year|Total; a|1|2|3; Total:|4|5|6|ok; [Ann's]; Net!|7; Total|8"
  find(book(grid), name).map(total => "{total.area.sheet}/{total.area.name()}").join(" ")
}

expect found(each("Costs!B3", "costs!$b$3", "B3")) == "0/B3"
expect found(each("'Ann''s'!B2", "Ann's!B2", "Ann's!total")) == "1/B2"
expect found("B2") == "0/B2 1/B2"
expect found("Costs!B3:C3") == "0/B3:C3"
expect found("TOTAL") == "0/B3:D3 1/B2"
expect found("Net!") == "1/B1"
expect found("Q1") == "0/B2:B3"
expect found(each("Z9", "Nowhere!B2", "ok", "")) == ""
