// Runs the command on retyped numbers that match others by chance.
import server/scenarios { CommandResult, run_command }
import ../grids { listing_of }
import ../main { with_listings }

// A row with the same amount in each quarter.
fn quarters(label: Str, amount: Int) -> Text { label + "|{amount}".repeat(4) }

fn yearly_budget(first: Text, last: Text) -> Text {
  listing_of(
    "Item|Q1|Q2|Q3|Q4|Year; {first}|=SUM(B2:E2); {quarters("Power", 50)}|=SUM(B3:E3); "
      + "{quarters("Water", 70)}|=SUM(B4:E4); {last}|=SUM(B5:E5); Total|||||=SUM(F2:F5)"
  )
}

test "rows that are given each other's amounts keep their labels" with scenarios {
  before = yearly_budget(quarters("Rent", 900), quarters("Insurance", 800))
  with_listings(before, yearly_budget(quarters("Rent", 800), quarters("Insurance", 900)), () => {
    expect run_command("old new --total F2 --explain") == CommandResult {
      exit_code: 1,
      stdout: """
        Changed inputs
          [1] B2 (Rent, Q1): 900 -> 800
          [2] C2 (Rent, Q2): 900 -> 800
          [3] D2 (Rent, Q3): 900 -> 800
          [4] E2 (Rent, Q4): 900 -> 800
          [5] B5 (Insurance, Q1): 800 -> 900
          [6] C5 (Insurance, Q2): 800 -> 900
          [7] D5 (Insurance, Q3): 800 -> 900
          [8] E5 (Insurance, Q4): 800 -> 900

        What can reach F2 (Rent, Year)
          [1] B2 (Rent, Q1): 900 -> 800
              through F2
          [2] C2 (Rent, Q2): 900 -> 800
              through F2
          [3] D2 (Rent, Q3): 900 -> 800
              through F2
          [4] E2 (Rent, Q4): 900 -> 800
              through F2

        Amount of F2 (Rent, Year): 3600.00 -> 3200.00
          -400.00 [1-4] row 2 (Rent), changed inputs

        8 findings. 0 formulas only followed moved cells.

        """,
    }
  })
}

test "two labels that traded places are two changed inputs" with scenarios {
  before = yearly_budget(quarters("Rent", 900), quarters("Insurance", 800))
  with_listings(before, yearly_budget(quarters("Insurance", 900), quarters("Rent", 800)), () => {
    expect run_command("old new") == CommandResult {
      exit_code: 1,
      stdout: """
        Changed inputs
          [1] A2: Rent -> Insurance
          [2] A5: Insurance -> Rent

        2 findings. 0 formulas only followed moved cells.

        """,
    }
  })
}

test "a new row that has its neighbor's old amounts is flagged" with scenarios {
  top = "Item|Q1|Q2|Q3|Q4; {quarters("Rent", 900)}; {quarters("Power", 50)}"
  before = listing_of("{top}; {quarters("Water", 70)}; Total|=SUM(B2:E4)")
  after = listing_of("{top}; {quarters("Water", 80)}; {quarters("Parking", 70)}; Total|=SUM(B2:E4)")
  with_listings(before, after, () => {
    expect run_command("old new --total Total --explain") == CommandResult {
      exit_code: 1,
      stdout: """
        Layout
          row 5 (Parking) inserted

        Ranges to check
          [1] B6 (Total, Q1): =SUM(B2:E4)
              B2:E4 leaves out row 5 (Parking), inserted at its edge

        Changed inputs
          [2] B4 (Water, Q1): 70 -> 80
          [3] C4 (Water, Q2): 70 -> 80
          [4] D4 (Water, Q3): 70 -> 80
          [5] E4 (Water, Q4): 70 -> 80

        Added cells
          [6] A5: Parking
          [7] B5 (Parking, Q1): 70
          [8] C5 (Parking, Q2): 70
          [9] D5 (Parking, Q3): 70
          [10] E5 (Parking, Q4): 70

        What can reach B6 (Total)
          [1] B6 (Total, Q1): =SUM(B2:E4)
              at the total itself
          [2] B4 (Water, Q1): 70 -> 80
              through B6
          [3] C4 (Water, Q2): 70 -> 80
              through B6
          [4] D4 (Water, Q3): 70 -> 80
              through B6
          [5] E4 (Water, Q4): 70 -> 80
              through B6

        Amount of B6 (Total, Q1): 4080.00 -> 4120.00
          +40.00 [2-5] row 4 (Water), changed inputs
          not counted: +280.00 row 5 (Parking)

        10 findings. 0 formulas only followed moved cells.

        """,
    }
  })
}

test "a row that's given another's old amounts isn't deleted" with scenarios {
  top = "Item|Q1|Q2|Q3|Q4; {quarters("Rent", 900)}"
  (fuel, post) = (quarters("Fuel", 20), quarters("Post", 5))
  before = listing_of(
    "{top}; {quarters("Power", 50)}; {fuel}; {quarters("Water", 70)}; {post}; Total|=SUM(B2:E6)"
  )
  after = listing_of(
    "{top}; {quarters("Power", 70)}; {fuel}; {quarters("Water", 80)}; {quarters("Parking", 30)}; "
      + "{post}; Total|=SUM(B2:E7)"
  )
  with_listings(before, after, () => {
    expect run_command("old new") == CommandResult {
      exit_code: 1,
      stdout: """
        Layout
          row 6 (Parking) inserted

        Changed inputs
          [1] B3 (Power, Q1): 50 -> 70
          [2] C3 (Power, Q2): 50 -> 70
          [3] D3 (Power, Q3): 50 -> 70
          [4] E3 (Power, Q4): 50 -> 70
          [5] B5 (Water, Q1): 70 -> 80
          [6] C5 (Water, Q2): 70 -> 80
          [7] D5 (Water, Q3): 70 -> 80
          [8] E5 (Water, Q4): 70 -> 80

        Added cells
          [9] A6: Parking
          [10] B6 (Parking, Q1): 30
          [11] C6 (Parking, Q2): 30
          [12] D6 (Parking, Q3): 30
          [13] E6 (Parking, Q4): 30

        13 findings. 1 formula only followed moved cells.

        """,
    }
  })
}

fn department(amounts: [Int; 5]) -> Text {
  labels = ["Rent", "Power", "Water", "Phones", "Post"]
  List.filled_by(5, nth => quarters(labels[nth], amounts[nth])).join("; ")
}

test "rows keep labels that another department has too" with scenarios {
  form = "Item|Q1|Q2|Q3|Q4; Sales; {department([300, 20, 30, 40, 6])}; Subtotal|=SUM(B3:E7); "
    + "Ops; ITEMS; Subtotal|=SUM(B10:E14)"
  before = listing_of(form.replace("ITEMS", department([900, 50, 10, 70, 5])))
  with_listings(before, listing_of(form.replace("ITEMS", department([900, 70, 10, 50, 5]))), () => {
    expect run_command("old new") == CommandResult {
      exit_code: 1,
      stdout: """
        Changed inputs
          [1] B11 (Power, Q1): 50 -> 70
          [2] C11 (Power, Q2): 50 -> 70
          [3] D11 (Power, Q3): 50 -> 70
          [4] E11 (Power, Q4): 50 -> 70
          [5] B13 (Phones, Q1): 70 -> 50
          [6] C13 (Phones, Q2): 70 -> 50
          [7] D13 (Phones, Q3): 70 -> 50
          [8] E13 (Phones, Q4): 70 -> 50

        8 findings. 0 formulas only followed moved cells.

        """,
    }
  })
}

test "months with no text heading keep their places when every amount is raised" with scenarios {
  form = "Month|46388|=EDATE(B1,1)|=EDATE(C1,1)|=EDATE(D1,1); ITEMS; "
    + "Total|=SUM(B2:B4)|=SUM(C2:C4)|=SUM(D2:D4)|=SUM(E2:E4)"
  before = form.replace("ITEMS", "Rent|840|880|830|900; Power|100|80|140|140; Water|20|20|30|40")
  after = form.replace("ITEMS", "Rent|850|890|840|910; Power|110|90|150|150; Water|30|30|40|50")
  with_listings(listing_of(before), listing_of(after), () => {
    expect run_command("old new") == CommandResult {
      exit_code: 1,
      stdout: """
        Changed inputs
          [1] B2 (Rent): 840 -> 850
          [2] C2 (Rent): 880 -> 890
          [3] D2 (Rent): 830 -> 840
          [4] E2 (Rent): 900 -> 910
          [5] B3 (Power): 100 -> 110
          [6] C3 (Power): 80 -> 90
          [7] D3 (Power): 140 -> 150
          [8] E3 (Power): 140 -> 150
          [9] B4 (Water): 20 -> 30
          [10] C4 (Water): 20 -> 30
          [11] D4 (Water): 30 -> 40
          [12] E4 (Water): 40 -> 50

        12 findings. 0 formulas only followed moved cells.

        """,
    }
  })
}

test "a forecast that's rolled on by a month has lost a column and gained one" with scenarios {
  before = listing_of("Month|46388|46419|46447; Rent|900|910|920; Power|50|65|80; Water|7|8|9")
  after = listing_of("Month|46419|46447|46478; Rent|910|920|930; Power|65|80|45; Water|8|9|6")
  with_listings(before, after, () => {
    expect run_command("old new") == CommandResult {
      exit_code: 1,
      stdout: """
        Layout
          old column B deleted
          column D inserted

        Added cells
          [1] D1 (Month): 46478
          [2] D2 (Rent): 930
          [3] D3 (Power): 45
          [4] D4 (Water): 6

        Removed cells
          [5] old B1 (Month): 46388
          [6] old B2 (Rent): 900
          [7] old B3 (Power): 50
          [8] old B4 (Water): 7

        8 findings. 0 formulas only followed moved cells.

        """,
    }
  })
}
