// Runs the command on rows and columns that have both a new label and new amounts.
import server/scenarios { CommandResult, run_command }
import ../grids { listing_of }
import ../main { with_listings }

test "a column with a new heading and new amounts is renamed, so its short sum shows"
    with scenarios {
  before = listing_of("Item|Draft; Rent|900; Power|80; Water|30; Costs|=SUM(B2:B4)")
  after = listing_of("Item|Final; Rent|950; Power|85; Water|30; Costs|=SUM(B2:B3)")
  with_listings(before, after, () => {
    expect run_command("old new --total Costs --explain") == CommandResult {
      exit_code: 1,
      stdout: """
        Changed logic
          [1] B5 (Costs, Final): =SUM(B2:B4) -> =SUM(B2:B3)

        Changed inputs
          [2] B1 (Item): Draft -> Final
          [3] B2 (Rent, Final): 900 -> 950
          [4] B3 (Power, Final): 80 -> 85

        What can reach B5 (Costs)
          [1] B5 (Costs, Final): =SUM(B2:B4) -> =SUM(B2:B3)
              at the total itself
          [3] B2 (Rent, Final): 900 -> 950
              through B5
          [4] B3 (Power, Final): 80 -> 85
              through B5

        Amount of B5 (Costs, Final): 1010.00 -> 1035.00
          +50.00 [3] row 2 (Rent), changed inputs
          -30.00 [1] row 5 (Costs), changed logic
          +5.00 [4] row 3 (Power), changed inputs

        4 findings. 0 formulas only followed moved cells.

        """,
    }
  })
}

test "a formula that's typed over in a renamed column is reported as that" with scenarios {
  before = listing_of("Item|Draft; Rent|900; Power|80; Yearly|=12*SUM(B2:B3)")
  after = listing_of("Item|Final; Rent|950; Power|85; Yearly|12000")
  with_listings(before, after, () => {
    expect run_command("old new") == CommandResult {
      exit_code: 1,
      stdout: """
        Formulas replaced by typed values
          [1] B4 (Yearly, Final): =12*SUM(B2:B3) -> 12000

        Changed inputs
          [2] B1 (Item): Draft -> Final
          [3] B2 (Rent, Final): 900 -> 950
          [4] B3 (Power, Final): 80 -> 85

        4 findings. 0 formulas only followed moved cells.

        """,
    }
  })
}

test "two columns side by side are both renamed" with scenarios {
  before = listing_of("Item|Q1|Q2|Half; Rent|900|910|=SUM(B2:C2); Power|80|70|=SUM(B3:C3)")
  after = listing_of("Item|Winter|Spring|Half; Rent|950|960|=SUM(B2:C2); Power|85|75|=SUM(B3:C3)")
  with_listings(before, after, () => {
    expect run_command("old new") == CommandResult {
      exit_code: 1,
      stdout: """
        Changed inputs
          [1] B1 (Item): Q1 -> Winter
          [2] C1 (Item): Q2 -> Spring
          [3] B2 (Rent, Winter): 900 -> 950
          [4] C2 (Rent, Spring): 910 -> 960
          [5] B3 (Power, Winter): 80 -> 85
          [6] C3 (Power, Spring): 70 -> 75

        6 findings. 0 formulas only followed moved cells.

        """,
    }
  })
}

test "a new row is flagged at the edge of a renamed column's sum" with scenarios {
  before = listing_of("Item|Draft; Rent|900; Power|80; Costs|=SUM(B2:B3)")
  after = listing_of("Item|Final; Rent|950; Power|85; Water|30; Costs|=SUM(B2:B3)")
  with_listings(before, after, () => {
    expect run_command("old new") == CommandResult {
      exit_code: 1,
      stdout: """
        Layout
          row 4 (Water) inserted

        Ranges to check
          [1] B5 (Costs, Final): =SUM(B2:B3)
              B2:B3 leaves out row 4 (Water), inserted at its edge

        Changed inputs
          [2] B1 (Item): Draft -> Final
          [3] B2 (Rent, Final): 900 -> 950
          [4] B3 (Power, Final): 80 -> 85

        Added cells
          [5] A4: Water
          [6] B4 (Water, Final): 30

        6 findings. 0 formulas only followed moved cells.

        """,
    }
  })
}

test "a column that replaced the last one of a sum is flagged" with scenarios {
  before = listing_of("Item|Jan|Feb|Mar|Total; Rent|900|910|920|=SUM(B2:D2)")
  after = listing_of("Item|Jan|Feb|Apr|Total; Rent|900|910|950|=SUM(B2:C2)")
  with_listings(before, after, () => {
    expect run_command("old new") == CommandResult {
      exit_code: 1,
      stdout: """
        Layout
          old column D (Mar) deleted
          column D (Apr) inserted

        Ranges to check
          [1] E2 (Rent, Total): =SUM(B2:C2)
              B2:C2 leaves out column D (Apr), inserted at its edge

        Added cells
          [2] D1 (Item): Apr
          [3] D2 (Rent, Apr): 950

        Removed cells
          [4] old D1 (Item): Mar
          [5] old D2 (Rent, Mar): 920

        5 findings. 1 formula only followed moved cells.

        """,
    }
  })
}

test "a row with a new label and a new amount is renamed if a formula still reads it"
    with scenarios {
  before = listing_of("Sales|1000; Rate|0.2; Tax|=B1*B2")
  after = listing_of("Sales|1000; Tax rate|0.25; Tax|=B1*B2")
  with_listings(before, after, () => {
    expect run_command("old new --total Tax --explain") == CommandResult {
      exit_code: 1,
      stdout: """
        Changed inputs
          [1] A2: Rate -> Tax rate
          [2] B2 (Tax rate): 0.2 -> 0.25

        What can reach B3 (Tax)
          [2] B2 (Tax rate): 0.2 -> 0.25
              through B3

        Amount of B3 (Tax): 200.00 -> 250.00
          +50.00 [2] row 2 (Tax rate), changed inputs

        2 findings. 0 formulas only followed moved cells.

        """,
    }
  })
}

test "a row that replaced the last one of a sum is flagged" with scenarios {
  before = listing_of("Rent|900; Power|80; Water|30; Costs|=SUM(B1:B3)")
  after = listing_of("Rent|900; Power|80; Fuel|45; Costs|=SUM(B1:B2)")
  with_listings(before, after, () => {
    expect run_command("old new") == CommandResult {
      exit_code: 1,
      stdout: """
        Layout
          old row 3 (Water) deleted
          row 3 (Fuel) inserted

        Ranges to check
          [1] B4 (Costs): =SUM(B1:B2)
              B1:B2 leaves out row 3 (Fuel), inserted at its edge

        Added cells
          [2] A3: Fuel
          [3] B3 (Fuel): 45

        Removed cells
          [4] old A3: Water
          [5] old B3 (Water): 30

        5 findings. 1 formula only followed moved cells.

        """,
    }
  })
}
