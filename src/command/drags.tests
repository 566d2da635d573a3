// Runs the command on tables that were dragged within their sheets.
import server/scenarios { CommandResult, run_command }
import ../grids { listing_of }
import ../main { with_listings }

const income_and_costs = "Income|9000; Rate|0.2; Tax|=(B1-B10)*B2; ; "
  + "Item|Amount; Rent|900; Power|80; Water|40; Wages|3000; Costs|=SUM(B6:B9)"

test "a table that's dragged aside is one line of the layout, and no finding" with scenarios {
  before = listing_of(income_and_costs)
  after = listing_of(
    "Income|9000; Rate|0.2; Tax|=(B1-C10)*B2; ; |Item|Amount; |Rent|900; |Power|80; "
      + "|Water|40; |Wages|3000; |Costs|=SUM(C6:C9)"
  )
  with_listings(before, after, () => {
    expect run_command("old new --total Tax --explain") == CommandResult {
      exit_code: 0,
      stdout: """
        Layout
          old A5:B10 pasted to B5:C10

        What can reach B3 (Tax)
          none of the findings

        Amount of B3 (Tax): 996.00 -> 996.00

        0 findings. 2 formulas only followed moved cells.

        """,
    }
  })
}

test "a dragged table's cells are compared with those that are as far away" with scenarios {
  before = listing_of(income_and_costs)
  after = listing_of(
    "Income|9000||Item|Amount; Rate|0.2||Rent|900; Tax|=(B1-E6)*B2||Power|80; |||Water|40; "
      + "|||Wages|3100; |||Costs|=SUM(E2:E5)"
  )
  with_listings(before, after, () => {
    expect run_command("old new --total B3 --explain") == CommandResult {
      exit_code: 1,
      stdout: """
        Layout
          old A5:B10 pasted to D1:E6

        Changed inputs
          [1] E5 (Wages, Amount), was B9: 3000 -> 3100

        What can reach B3 (Tax)
          [1] E5 (Wages, Amount), was B9: 3000 -> 3100
              through E6, then B3

        Amount of B3 (Tax): 996.00 -> 976.00
          -20.00 [1] row 5 (Wages), changed inputs

        1 finding. 2 formulas only followed moved cells.

        """,
    }
  })
}

test "a formula that's typed over isn't hidden by a dragged table" with scenarios {
  before = listing_of(income_and_costs)
  after = listing_of(
    "Income|9000; Rate|0.2; Tax|500; ; |||Item|Amount; |||Rent|900; |||Power|80; "
      + "|||Water|40; |||Wages|3000; |||Costs|=SUM(E6:E9)"
  )
  with_listings(before, after, () => {
    expect run_command("old new --total Tax --explain") == CommandResult {
      exit_code: 1,
      stdout: """
        Layout
          old A5:B10 pasted to D5:E10

        Formulas replaced by typed values
          [1] B3 (Tax): =(B1-B10)*B2 -> 500

        What can reach B3 (Tax)
          [1] B3 (Tax): =(B1-B10)*B2 -> 500
              at the total itself

        Amount of B3 (Tax): 996.00 -> 500.00
          -496.00 [1] row 3 (Tax), formulas replaced by typed values

        1 finding. 1 formula only followed moved cells.

        """,
    }
  })
}

test "a row that's inserted at a range's edge isn't hidden by a dragged table" with scenarios {
  before = listing_of(
    "Fees|700; Gifts|200; Income|=SUM(B1:B2); ; Item|Amount; Rent|900; Power|80; Water|40; "
      + "Wages|3000; Costs|=SUM(B6:B9)"
  )
  after = listing_of(
    "Fees|700; Gifts|200; Grants|500; Income|=SUM(B1:B2); ; |||Item|Amount; |||Rent|900; "
      + "|||Power|80; |||Water|40; |||Wages|3000; |||Costs|=SUM(E7:E10)"
  )
  with_listings(before, after, () => {
    expect run_command("old new --total Income --explain") == CommandResult {
      exit_code: 1,
      stdout: """
        Layout
          row 3 (Grants) inserted
          old A5:B10 pasted to D6:E11

        Ranges to check
          [1] B4 (Income): =SUM(B1:B2)
              B1:B2 leaves out row 3 (Grants), inserted at its edge

        Added cells
          [2] A3: Grants
          [3] B3 (Grants): 500

        What can reach B4 (Income)
          [1] B4 (Income): =SUM(B1:B2)
              at the total itself

        Amount of B4 (Income): 900.00 -> 900.00
          not counted: +500.00 row 3 (Grants)

        3 findings. 1 formula only followed moved cells.

        """,
    }
  })
}

test "a table that no formula reads can be dragged too" with scenarios {
  before = listing_of(income_and_costs)
  after = listing_of(
    "|||Income|9000; |||Rate|0.25; |||Tax|=(E1-B10)*E2; ; Item|Amount; Rent|900; Power|80; "
      + "Water|40; Wages|3000; Costs|=SUM(B6:B9)"
  )
  with_listings(before, after, () => {
    expect run_command("old new --total Tax --explain") == CommandResult {
      exit_code: 1,
      stdout: """
        Layout
          old A1:B3 pasted to D1:E3

        Changed inputs
          [1] E2 (Rate), was B2: 0.2 -> 0.25

        What can reach E3 (Tax)
          [1] E2 (Rate), was B2: 0.2 -> 0.25
              through E3

        Amount of E3 (Tax): 996.00 -> 1245.00
          +249.00 [1] row 2 (Rate), changed inputs

        1 finding. 1 formula only followed moved cells.

        """,
    }
  })
}

test "a formula on another sheet follows a dragged table" with scenarios {
  before = listing_of(
    "[Budget]; Office budget; Staff|12; ; Item|Jan|Feb|Both; Rent|900|910|=SUM(B5:C5); "
      + "Power|80|95|=SUM(B6:C6); Costs|=SUM(B5:B6)|=SUM(C5:C6)|=SUM(D5:D6); [Summary]; "
      + "Per head|=Budget!D7/Budget!B2"
  )
  after = listing_of(
    "[Budget]; Office budget; Staff|12; ; |||||Item|Jan|Feb|Both; "
      + "|||||Rent|900|910|=SUM(G5:H5); |||||Power|80|95|=SUM(G6:H6); "
      + "|||||Costs|=SUM(G5:G6)|=SUM(H5:H6)|=SUM(I5:I6); [Summary]; Per head|=Budget!I7/Budget!B2"
  )
  with_listings(before, after, () => {
    expect run_command("old new") == CommandResult {
      exit_code: 0,
      stdout: """
        Layout
          old Budget!A4:D7 pasted to Budget!F4:I7

        0 findings. 6 formulas only followed moved cells.

        """,
    }
  })
}

test "a move that whole columns explain as well isn't a drag" with scenarios {
  before = listing_of(
    "Fees|700||Rent|900; Gifts|200||Power|80; Income|=SUM(B1:B2)||Costs|=SUM(E1:E2); ; "
      + "Net|=B3-E3"
  )
  after = listing_of(
    "Fees|700|due in May||Rent|900; Gifts|200|||Power|80; "
      + "Income|=SUM(B1:B2)|||Costs|=SUM(F1:F2); ; Net|=B3-F3"
  )
  with_listings(before, after, () => {
    expect run_command("old new --total Net") == CommandResult {
      exit_code: 1,
      stdout: """
        Layout
          column C (due in May) inserted

        Added cells
          [1] C1 (Fees): due in May

        What can reach B5 (Net)
          none of the findings

        1 finding. 2 formulas only followed moved cells.

        """,
    }
  })
}

test "a row that's added below a dragged table is flagged, and isn't counted" with scenarios {
  before = listing_of(
    "Income|5000; Rate|0.2; Tax|=(B1-B5)*B2; ; Costs|=SUM(B6:B8); Rent|900; Power|80; Water|40"
  )
  after = listing_of(
    "Income|5000; Rate|0.2; Tax|=(B1-E5)*B2; ; |||Costs|=SUM(E6:E8); |||Rent|900; "
      + "|||Power|80; |||Water|40; |||Gas|50"
  )
  with_listings(before, after, () => {
    expect run_command("old new --total Tax --explain") == CommandResult {
      exit_code: 1,
      stdout: """
        Layout
          row 9 (Gas) inserted
          columns D to E (Costs) inserted
          old A5:B8 pasted to D5:E8

        Ranges to check
          [1] E5 (Costs): =SUM(E6:E8)
              E6:E8 leaves out row 9 (Gas), inserted at its edge

        Added cells
          [2] D9: Gas
          [3] E9 (Gas): 50

        What can reach B3 (Tax)
          [1] E5 (Costs): =SUM(E6:E8)
              through B3

        Amount of B3 (Tax): 796.00 -> 796.00
          not counted: -10.00 row 9 (Gas)

        3 findings. 2 formulas only followed moved cells.

        """,
    }
  })
}
