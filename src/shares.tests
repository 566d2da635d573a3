// Each step has one finding, and the first figure is the old amount.
fn shares_of(figures: [Int?], after: Int) -> Text {
  steps = List.filled_by(figures.size - 1, index => {
    Step { findings: [index + 1], figure: figures[index + 1].map(n => Integer.from_int(n)) }
  })

  split(Integer.from_int(figures[0] else 0), steps, Integer.from_int(after))
    .map(share => "{share.amount}{share.findings}{if share.is_joint { "*" } else { "" }}")
    .join(" ")
}

expect shares_of([5], 5) == ""
expect shares_of([0, 3, 3, -6, -3, -6], -6) == "-9[3] 3[1] 3[4] -3[5]"
expect shares_of([0, none, none, 4, 5], 5) == "4[1, 2, 3]* 1[4]"
expect shares_of([0, none, 0, 2], 2) == "2[3]"
expect shares_of([0, 1, none, none], 7) == "6[2, 3]* 1[1]"
