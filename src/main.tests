// These tests run the real main on a simulated machine. Here are the report's outline, the exit
// codes and what's refused. Each other subject has a file in command/.
import server/scenarios { CommandResult, run_command }
import ./grids { listing_of }

pub fn with_listings(before: Str, after: Str, scene: fn()) {
  scenarios.run(main, autostart: false, files: [("old", before), ("new", after)], scene)
}

test "every kind of edit is reported" with scenarios {
  before = listing_of(
    "Item|Qty|Cost; Rent|12|=B2*900; Gym|12|=B3*30; Food|52|=B4*80; Tax|1|=B5; Fun|2|=B3; Car|1|=B7"
  )
  after = listing_of(
    "Item|Qty|Cost; Tax|1|=B5; Pets|4; Rent|13|=B4*900; Food|52|4160; Fun|2|=#REF!; Car|1|=B7"
  )
  with_listings(before, after, () => {
    expect run_command("old new") == CommandResult {
      exit_code: 1,
      stdout: """
        Layout
          old row 3 (Gym) deleted
          old row 5 (Tax) moved to row 2
          row 3 (Pets) inserted

        Formulas replaced by typed values
          [1] C5 (Food, Cost), was C4: =B4*80 -> 4160

        Changed logic
          [2] C2 (Tax, Cost), was C5: =B5 -> =B5
              old B5 is now B2
          [3] C6 (Fun, Cost): =B3 -> =#REF!
              old B3 was deleted

        Changed inputs
          [4] B4 (Rent, Qty), was B2: 12 -> 13

        Added cells
          [5] A3: Pets
          [6] B3 (Pets, Qty): 4

        Removed cells
          [7] old A3: Gym
          [8] old B3 (Gym, Qty): 12
          [9] old C3 (Gym, Cost): =B3*30

        9 findings. 1 formula only followed moved cells.

        """,
    }
  })
}

test "copies that only differ by a shift exit with 0" with scenarios {
  with_listings("A1 5\nA2 =A1*2", "B3 5\nB4 =B3*2", () => {
    expect run_command("old new")
      == CommandResult { stdout: "0 findings. 1 formula only followed moved cells.\n" }
  })
}

test "an empty listing is an empty workbook" with scenarios {
  with_listings("", "A1 5", () => {
    expect run_command("old old").exit_code == 0
    expect run_command("old new").stdout.contains("[1] A1: 5")
    expect run_command("new old").stdout.contains("[1] old A1: 5")
  })
}

test "a listing can't send commands to the terminal" with scenarios {
  with_listings("A1 a", "A1 \u{1b}[2J", () => {
    expect run_command("old new").stdout.contains("a -> \u{fffd}[2J")
  })
}

test "trouble exits with 2, and prints no report" with scenarios {
  with_listings("A1 5", "A1 5\nA1 6", () => {
    expect run_command("old new")
      == CommandResult { exit_code: 2, stderr: "sheetdiff: new:2: A1 is listed twice\n" }
    expect run_command("old x")
      == CommandResult { exit_code: 2, stderr: "sheetdiff: \"x\": no such file or folder\n" }
    expect run_command("old old -t Net")
      == CommandResult { exit_code: 2, stderr: "sheetdiff: old has no total at or labeled Net\n" }
    expect run_command("old").exit_code == 2
  })
}

test "a listing with CR line endings is refused, even if it begins with a comment" with scenarios {
  with_listings("# Budget\rA1 5\rA2 =A1*2\r", "# Budget\rA1 5\rA2 7\r", () => {
    expect run_command("old new")
      == CommandResult { exit_code: 2, stderr: "sheetdiff: old:1: a line has to end with LF\n" }
  })
}

test "a sum that's cut short of one of two identical rows has changed" with scenarios {
  before = listing_of(
    "Rent|900; Power|80; Phones|50; Sales total|=SUM(B1:B3); Travel|300; Phones|50; "
      + "Legal|200; Admin total|=SUM(B5:B7)"
  )
  after = listing_of(
    "Rent|900; Power|80; Phones|50; Sales total|=SUM(B1:B2); Travel|300; Phones|50; "
      + "Legal|200; Admin total|=SUM(B5:B7)"
  )
  with_listings(before, after, () => {
    expect run_command("old new --total 'Admin total'") == CommandResult {
      exit_code: 1,
      stdout: """
        Changed logic
          [1] B4 (Sales total): =SUM(B1:B3) -> =SUM(B1:B2)

        What can reach B8 (Admin total)
          none of the findings

        1 finding. 0 formulas only followed moved cells.

        """,
    }
  })
}

test "a formula that's pointed at an identical row has changed" with scenarios {
  before = listing_of(
    "Rent|900; Power|80; Phones|50; Sales total|=SUM(B1:B3); Travel|300; Phones|50; "
      + "Legal|200; Admin total|=SUM(B5:B7); VAT|=B3*0.2"
  )
  after = listing_of(
    "Rent|900; Power|80; Phones|50; Sales total|=SUM(B1:B3); Travel|300; Phones|50; "
      + "Legal|200; Admin total|=SUM(B5:B7); VAT|=B6*0.2"
  )
  with_listings(before, after, () => {
    expect run_command("old new --total VAT") == CommandResult {
      exit_code: 1,
      stdout: """
        Changed logic
          [1] B9 (VAT): =B3*0.2 -> =B6*0.2

        What can reach B9 (VAT)
          [1] B9 (VAT): =B3*0.2 -> =B6*0.2
              at the total itself

        1 finding. 0 formulas only followed moved cells.

        """,
    }
  })
}

test "a formula that's pointed at an identical row has changed, even with no sum" with scenarios {
  before = listing_of("North; Rate|0.2; Sales|900; Tax|=B3*B2; South; Rate|0.2; Sales|500")
  after = listing_of("North; Rate|0.2; Sales|900; Tax|=B3*B6; South; Rate|0.2; Sales|500")
  with_listings(before, after, () => {
    expect run_command("old new --total Tax") == CommandResult {
      exit_code: 1,
      stdout: """
        Changed logic
          [1] B4 (Tax): =B3*B2 -> =B3*B6

        What can reach B4 (Tax)
          [1] B4 (Tax): =B3*B2 -> =B3*B6
              at the total itself

        1 finding. 0 formulas only followed moved cells.

        """,
    }
  })
}

test "identical rows may read their own cells, and be pushed along" with scenarios {
  before = listing_of(
    "Item|Jan|Feb|Year; Rent|900|910|=SUM(B2:C2); Power|80|85|=SUM(B3:C3); "
      + "Contingency|100|100|=SUM(B4:C4); Sales total|||=SUM(D2:D4); Travel|300|320|=SUM(B6:C6); "
      + "Legal|200|210|=SUM(B7:C7); Contingency|100|100|=SUM(B8:C8); Admin total|||=SUM(D6:D8)"
  )
  after = listing_of(
    "Draft; Item|Jan|Feb|Year; Rent|900|910|=SUM(B3:C3); Power|80|85|=SUM(B4:C4); "
      + "Contingency|100|100|=SUM(B5:C5); Sales total|||=SUM(D3:D4); Travel|300|320|=SUM(B7:C7); "
      + "Legal|200|210|=SUM(B8:C8); Contingency|100|100|=SUM(B9:C9); Admin total|||=SUM(D7:D9)"
  )
  with_listings(before, after, () => {
    expect run_command("old new") == CommandResult {
      exit_code: 1,
      stdout: """
        Layout
          row 1 (Draft) inserted

        Changed logic
          [1] D6 (Sales total, Year), was D5: =SUM(D2:D4) -> =SUM(D3:D4)
              old D2:D4 is now D3:D5

        Added cells
          [2] A1: Draft

        2 findings. 7 formulas only followed moved cells.

        """,
    }
  })
}

test "a formula that's pointed at an identical column has changed" with scenarios {
  before = listing_of("North|Rate|Tax|South|Rate|Staff; 900|0.2|=A2*B2|500|0.2|12")
  after = listing_of("North|Rate|Tax|South|Rate|Staff; 900|0.2|=A2*E2|500|0.2|12")
  with_listings(before, after, () => {
    expect run_command("old new") == CommandResult {
      exit_code: 1,
      stdout: """
        Changed logic
          [1] C2 (Tax): =A2*B2 -> =A2*E2

        1 finding. 0 formulas only followed moved cells.

        """,
    }
  })
}

test "one of two identical rows is followed if its move shows" with scenarios {
  before = listing_of("North; Rate|0.2; Sales|900; Tax|=B3*B2; South; Rate|0.2; Sales|500")
  after = listing_of("North; Sales|900; Tax|=B2*B7; South; Rate|0.2; Sales|500; Rate|0.2")
  with_listings(before, after, () => {
    expect run_command("old new --total Tax") == CommandResult {
      exit_code: 0,
      stdout: """
        Layout
          old row 2 (Rate) moved to row 7

        What can reach B3 (Tax)
          none of the findings

        0 findings. 1 formula only followed moved cells.

        """,
    }
  })
}

test "rows that differ are followed when they trade places" with scenarios {
  before = listing_of("North; Low rate|0.1; Sales|900; Tax|=B3*B2; South; High rate|0.2; Sales|500")
  after = listing_of("North; High rate|0.2; Sales|900; Tax|=B3*B6; South; Low rate|0.1; Sales|500")
  with_listings(before, after, () => {
    expect run_command("old new") == CommandResult {
      exit_code: 0,
      stdout: """
        Layout
          old row 2 (Low rate) moved to row 6
          old row 6 (High rate) moved to row 2

        0 findings. 1 formula only followed moved cells.

        """,
    }
  })
}

test "a moved row that has its old number has kept its place" with scenarios {
  before = listing_of(
    "[Budget]; Rent|900; Phones|50; Power|75; Travel|300; Phones|50; Legal|200; Audit|120; "
      + "VAT|=B2*0.2; [Quotes]; Rent|880; Power|70; Phones|45"
  )
  after = listing_of(
    "[Budget]; Rent|900; Power|75; Travel|300; Phones|50; Legal|200; Phones|50; Audit|120; "
      + "VAT|=B6*0.2; [Quotes]; Phones|45; Power|70; Rent|880"
  )
  with_listings(before, after, () => {
    expect run_command("old new --total VAT") == CommandResult {
      stdout: """
        Layout
          Budget: old row 2 (Phones) moved to row 6
          Quotes: old row 1 (Rent) moved to row 3
          Quotes: row 2 (Power) kept its place while others moved past it

        What can reach Budget!B8 (VAT)
          none of the findings

        0 findings. 1 formula only followed moved cells.

        """,
    }
  })
}

// A row with the same amount in each quarter.
fn quarters(label: Str, amount: Int) -> Text { label + "|{amount}".repeat(4) }

fn yearly_budget(first: Text, last: Text) -> Text {
  listing_of(
    "Item|Q1|Q2|Q3|Q4|Year; {first}|=SUM(B2:E2); {quarters("Power", 50)}|=SUM(B3:E3); "
      + "{quarters("Water", 70)}|=SUM(B4:E4); {last}|=SUM(B5:E5); Total|||||=SUM(F2:F5)"
  )
}

test "rows that are given each other's amounts keep their labels" with scenarios {
  before = yearly_budget(quarters("Rent", 900), quarters("Insurance", 800))
  with_listings(before, yearly_budget(quarters("Rent", 800), quarters("Insurance", 900)), () => {
    expect run_command("old new --total F2 --explain") == CommandResult {
      exit_code: 1,
      stdout: """
        Changed inputs
          [1] B2 (Rent, Q1): 900 -> 800
          [2] C2 (Rent, Q2): 900 -> 800
          [3] D2 (Rent, Q3): 900 -> 800
          [4] E2 (Rent, Q4): 900 -> 800
          [5] B5 (Insurance, Q1): 800 -> 900
          [6] C5 (Insurance, Q2): 800 -> 900
          [7] D5 (Insurance, Q3): 800 -> 900
          [8] E5 (Insurance, Q4): 800 -> 900

        What can reach F2 (Rent, Year)
          [1] B2 (Rent, Q1): 900 -> 800
              through F2
          [2] C2 (Rent, Q2): 900 -> 800
              through F2
          [3] D2 (Rent, Q3): 900 -> 800
              through F2
          [4] E2 (Rent, Q4): 900 -> 800
              through F2

        Amount of F2 (Rent, Year): 3600.00 -> 3200.00
          -400.00 [1-4] row 2 (Rent), changed inputs

        8 findings. 0 formulas only followed moved cells.

        """,
    }
  })
}

test "two labels that traded places are two changed inputs" with scenarios {
  before = yearly_budget(quarters("Rent", 900), quarters("Insurance", 800))
  with_listings(before, yearly_budget(quarters("Insurance", 900), quarters("Rent", 800)), () => {
    expect run_command("old new") == CommandResult {
      exit_code: 1,
      stdout: """
        Changed inputs
          [1] A2: Rent -> Insurance
          [2] A5: Insurance -> Rent

        2 findings. 0 formulas only followed moved cells.

        """,
    }
  })
}

test "a new row that has its neighbor's old amounts is flagged" with scenarios {
  top = "Item|Q1|Q2|Q3|Q4; {quarters("Rent", 900)}; {quarters("Power", 50)}"
  before = listing_of("{top}; {quarters("Water", 70)}; Total|=SUM(B2:E4)")
  after = listing_of("{top}; {quarters("Water", 80)}; {quarters("Parking", 70)}; Total|=SUM(B2:E4)")
  with_listings(before, after, () => {
    expect run_command("old new --total Total --explain") == CommandResult {
      exit_code: 1,
      stdout: """
        Layout
          row 5 (Parking) inserted

        Ranges to check
          [1] B6 (Total, Q1): =SUM(B2:E4)
              B2:E4 leaves out row 5 (Parking), inserted at its edge

        Changed inputs
          [2] B4 (Water, Q1): 70 -> 80
          [3] C4 (Water, Q2): 70 -> 80
          [4] D4 (Water, Q3): 70 -> 80
          [5] E4 (Water, Q4): 70 -> 80

        Added cells
          [6] A5: Parking
          [7] B5 (Parking, Q1): 70
          [8] C5 (Parking, Q2): 70
          [9] D5 (Parking, Q3): 70
          [10] E5 (Parking, Q4): 70

        What can reach B6 (Total)
          [1] B6 (Total, Q1): =SUM(B2:E4)
              at the total itself
          [2] B4 (Water, Q1): 70 -> 80
              through B6
          [3] C4 (Water, Q2): 70 -> 80
              through B6
          [4] D4 (Water, Q3): 70 -> 80
              through B6
          [5] E4 (Water, Q4): 70 -> 80
              through B6

        Amount of B6 (Total, Q1): 4080.00 -> 4120.00
          +40.00 [2-5] row 4 (Water), changed inputs
          not counted: +280.00 row 5 (Parking)

        10 findings. 0 formulas only followed moved cells.

        """,
    }
  })
}

test "a row that's given another's old amounts isn't deleted" with scenarios {
  top = "Item|Q1|Q2|Q3|Q4; {quarters("Rent", 900)}"
  (fuel, post) = (quarters("Fuel", 20), quarters("Post", 5))
  before = listing_of(
    "{top}; {quarters("Power", 50)}; {fuel}; {quarters("Water", 70)}; {post}; Total|=SUM(B2:E6)"
  )
  after = listing_of(
    "{top}; {quarters("Power", 70)}; {fuel}; {quarters("Water", 80)}; {quarters("Parking", 30)}; "
      + "{post}; Total|=SUM(B2:E7)"
  )
  with_listings(before, after, () => {
    expect run_command("old new") == CommandResult {
      exit_code: 1,
      stdout: """
        Layout
          row 6 (Parking) inserted

        Changed inputs
          [1] B3 (Power, Q1): 50 -> 70
          [2] C3 (Power, Q2): 50 -> 70
          [3] D3 (Power, Q3): 50 -> 70
          [4] E3 (Power, Q4): 50 -> 70
          [5] B5 (Water, Q1): 70 -> 80
          [6] C5 (Water, Q2): 70 -> 80
          [7] D5 (Water, Q3): 70 -> 80
          [8] E5 (Water, Q4): 70 -> 80

        Added cells
          [9] A6: Parking
          [10] B6 (Parking, Q1): 30
          [11] C6 (Parking, Q2): 30
          [12] D6 (Parking, Q3): 30
          [13] E6 (Parking, Q4): 30

        13 findings. 1 formula only followed moved cells.

        """,
    }
  })
}

fn department(amounts: [Int; 5]) -> Text {
  labels = ["Rent", "Power", "Water", "Phones", "Post"]
  List.filled_by(5, nth => quarters(labels[nth], amounts[nth])).join("; ")
}

test "rows keep labels that another department has too" with scenarios {
  form = "Item|Q1|Q2|Q3|Q4; Sales; {department([300, 20, 30, 40, 6])}; Subtotal|=SUM(B3:E7); "
    + "Ops; ITEMS; Subtotal|=SUM(B10:E14)"
  before = listing_of(form.replace("ITEMS", department([900, 50, 10, 70, 5])))
  with_listings(before, listing_of(form.replace("ITEMS", department([900, 70, 10, 50, 5]))), () => {
    expect run_command("old new") == CommandResult {
      exit_code: 1,
      stdout: """
        Changed inputs
          [1] B11 (Power, Q1): 50 -> 70
          [2] C11 (Power, Q2): 50 -> 70
          [3] D11 (Power, Q3): 50 -> 70
          [4] E11 (Power, Q4): 50 -> 70
          [5] B13 (Phones, Q1): 70 -> 50
          [6] C13 (Phones, Q2): 70 -> 50
          [7] D13 (Phones, Q3): 70 -> 50
          [8] E13 (Phones, Q4): 70 -> 50

        8 findings. 0 formulas only followed moved cells.

        """,
    }
  })
}

test "months with no text heading keep their places when every amount is raised" with scenarios {
  form = "Month|46388|=EDATE(B1,1)|=EDATE(C1,1)|=EDATE(D1,1); ITEMS; "
    + "Total|=SUM(B2:B4)|=SUM(C2:C4)|=SUM(D2:D4)|=SUM(E2:E4)"
  before = form.replace("ITEMS", "Rent|840|880|830|900; Power|100|80|140|140; Water|20|20|30|40")
  after = form.replace("ITEMS", "Rent|850|890|840|910; Power|110|90|150|150; Water|30|30|40|50")
  with_listings(listing_of(before), listing_of(after), () => {
    expect run_command("old new") == CommandResult {
      exit_code: 1,
      stdout: """
        Changed inputs
          [1] B2 (Rent): 840 -> 850
          [2] C2 (Rent): 880 -> 890
          [3] D2 (Rent): 830 -> 840
          [4] E2 (Rent): 900 -> 910
          [5] B3 (Power): 100 -> 110
          [6] C3 (Power): 80 -> 90
          [7] D3 (Power): 140 -> 150
          [8] E3 (Power): 140 -> 150
          [9] B4 (Water): 20 -> 30
          [10] C4 (Water): 20 -> 30
          [11] D4 (Water): 30 -> 40
          [12] E4 (Water): 40 -> 50

        12 findings. 0 formulas only followed moved cells.

        """,
    }
  })
}

test "a forecast that's rolled on by a month has lost a column and gained one" with scenarios {
  before = listing_of("Month|46388|46419|46447; Rent|900|910|920; Power|50|65|80; Water|7|8|9")
  after = listing_of("Month|46419|46447|46478; Rent|910|920|930; Power|65|80|45; Water|8|9|6")
  with_listings(before, after, () => {
    expect run_command("old new") == CommandResult {
      exit_code: 1,
      stdout: """
        Layout
          old column B deleted
          column D inserted

        Added cells
          [1] D1 (Month): 46478
          [2] D2 (Rent): 930
          [3] D3 (Power): 45
          [4] D4 (Water): 6

        Removed cells
          [5] old B1 (Month): 46388
          [6] old B2 (Rent): 900
          [7] old B3 (Power): 50
          [8] old B4 (Water): 7

        8 findings. 0 formulas only followed moved cells.

        """,
    }
  })
}

test "a column with a new heading and new amounts is renamed, so its short sum shows"
    with scenarios {
  before = listing_of("Item|Draft; Rent|900; Power|80; Water|30; Costs|=SUM(B2:B4)")
  after = listing_of("Item|Final; Rent|950; Power|85; Water|30; Costs|=SUM(B2:B3)")
  with_listings(before, after, () => {
    expect run_command("old new --total Costs --explain") == CommandResult {
      exit_code: 1,
      stdout: """
        Changed logic
          [1] B5 (Costs, Final): =SUM(B2:B4) -> =SUM(B2:B3)

        Changed inputs
          [2] B1 (Item): Draft -> Final
          [3] B2 (Rent, Final): 900 -> 950
          [4] B3 (Power, Final): 80 -> 85

        What can reach B5 (Costs)
          [1] B5 (Costs, Final): =SUM(B2:B4) -> =SUM(B2:B3)
              at the total itself
          [3] B2 (Rent, Final): 900 -> 950
              through B5
          [4] B3 (Power, Final): 80 -> 85
              through B5

        Amount of B5 (Costs, Final): 1010.00 -> 1035.00
          +50.00 [3] row 2 (Rent), changed inputs
          -30.00 [1] row 5 (Costs), changed logic
          +5.00 [4] row 3 (Power), changed inputs

        4 findings. 0 formulas only followed moved cells.

        """,
    }
  })
}

test "a formula that's typed over in a renamed column is reported as that" with scenarios {
  before = listing_of("Item|Draft; Rent|900; Power|80; Yearly|=12*SUM(B2:B3)")
  after = listing_of("Item|Final; Rent|950; Power|85; Yearly|12000")
  with_listings(before, after, () => {
    expect run_command("old new") == CommandResult {
      exit_code: 1,
      stdout: """
        Formulas replaced by typed values
          [1] B4 (Yearly, Final): =12*SUM(B2:B3) -> 12000

        Changed inputs
          [2] B1 (Item): Draft -> Final
          [3] B2 (Rent, Final): 900 -> 950
          [4] B3 (Power, Final): 80 -> 85

        4 findings. 0 formulas only followed moved cells.

        """,
    }
  })
}

test "two columns side by side are both renamed" with scenarios {
  before = listing_of("Item|Q1|Q2|Half; Rent|900|910|=SUM(B2:C2); Power|80|70|=SUM(B3:C3)")
  after = listing_of("Item|Winter|Spring|Half; Rent|950|960|=SUM(B2:C2); Power|85|75|=SUM(B3:C3)")
  with_listings(before, after, () => {
    expect run_command("old new") == CommandResult {
      exit_code: 1,
      stdout: """
        Changed inputs
          [1] B1 (Item): Q1 -> Winter
          [2] C1 (Item): Q2 -> Spring
          [3] B2 (Rent, Winter): 900 -> 950
          [4] C2 (Rent, Spring): 910 -> 960
          [5] B3 (Power, Winter): 80 -> 85
          [6] C3 (Power, Spring): 70 -> 75

        6 findings. 0 formulas only followed moved cells.

        """,
    }
  })
}

test "a new row is flagged at the edge of a renamed column's sum" with scenarios {
  before = listing_of("Item|Draft; Rent|900; Power|80; Costs|=SUM(B2:B3)")
  after = listing_of("Item|Final; Rent|950; Power|85; Water|30; Costs|=SUM(B2:B3)")
  with_listings(before, after, () => {
    expect run_command("old new") == CommandResult {
      exit_code: 1,
      stdout: """
        Layout
          row 4 (Water) inserted

        Ranges to check
          [1] B5 (Costs, Final): =SUM(B2:B3)
              B2:B3 leaves out row 4 (Water), inserted at its edge

        Changed inputs
          [2] B1 (Item): Draft -> Final
          [3] B2 (Rent, Final): 900 -> 950
          [4] B3 (Power, Final): 80 -> 85

        Added cells
          [5] A4: Water
          [6] B4 (Water, Final): 30

        6 findings. 0 formulas only followed moved cells.

        """,
    }
  })
}

test "a column that replaced the last one of a sum is flagged" with scenarios {
  before = listing_of("Item|Jan|Feb|Mar|Total; Rent|900|910|920|=SUM(B2:D2)")
  after = listing_of("Item|Jan|Feb|Apr|Total; Rent|900|910|950|=SUM(B2:C2)")
  with_listings(before, after, () => {
    expect run_command("old new") == CommandResult {
      exit_code: 1,
      stdout: """
        Layout
          old column D (Mar) deleted
          column D (Apr) inserted

        Ranges to check
          [1] E2 (Rent, Total): =SUM(B2:C2)
              B2:C2 leaves out column D (Apr), inserted at its edge

        Added cells
          [2] D1 (Item): Apr
          [3] D2 (Rent, Apr): 950

        Removed cells
          [4] old D1 (Item): Mar
          [5] old D2 (Rent, Mar): 920

        5 findings. 1 formula only followed moved cells.

        """,
    }
  })
}

test "a row with a new label and a new amount is renamed if a formula still reads it"
    with scenarios {
  before = listing_of("Sales|1000; Rate|0.2; Tax|=B1*B2")
  after = listing_of("Sales|1000; Tax rate|0.25; Tax|=B1*B2")
  with_listings(before, after, () => {
    expect run_command("old new --total Tax --explain") == CommandResult {
      exit_code: 1,
      stdout: """
        Changed inputs
          [1] A2: Rate -> Tax rate
          [2] B2 (Tax rate): 0.2 -> 0.25

        What can reach B3 (Tax)
          [2] B2 (Tax rate): 0.2 -> 0.25
              through B3

        Amount of B3 (Tax): 200.00 -> 250.00
          +50.00 [2] row 2 (Tax rate), changed inputs

        2 findings. 0 formulas only followed moved cells.

        """,
    }
  })
}

test "a row that replaced the last one of a sum is flagged" with scenarios {
  before = listing_of("Rent|900; Power|80; Water|30; Costs|=SUM(B1:B3)")
  after = listing_of("Rent|900; Power|80; Fuel|45; Costs|=SUM(B1:B2)")
  with_listings(before, after, () => {
    expect run_command("old new") == CommandResult {
      exit_code: 1,
      stdout: """
        Layout
          old row 3 (Water) deleted
          row 3 (Fuel) inserted

        Ranges to check
          [1] B4 (Costs): =SUM(B1:B2)
              B1:B2 leaves out row 3 (Fuel), inserted at its edge

        Added cells
          [2] A3: Fuel
          [3] B3 (Fuel): 45

        Removed cells
          [4] old A3: Water
          [5] old B3 (Water): 30

        5 findings. 1 formula only followed moved cells.

        """,
    }
  })
}

test "a renamed sheet is found however much it has grown" with scenarios {
  before = listing_of("[Sheet2]; Ann|100; Bob|200; Total|=SUM(B1:B2); [Summary]; Wages|=Sheet2!B3")
  after = listing_of(
    "[Staff]; Ann|100|Clerk; Bob|200|Cook; Cy|300|Porter; Di|400|Driver; "
      + "Total|=SUM(B1:B2); [Summary]; Wages|=Staff!B5"
  )
  with_listings(before, after, () => {
    expect run_command("old new --total Wages") == CommandResult {
      exit_code: 1,
      stdout: """
        Layout
          sheet Sheet2 renamed to Staff
          Staff: rows 3 to 4 (Cy to Di) inserted
          Staff: column C (Clerk) inserted

        Ranges to check
          [1] Staff!B5 (Total): =SUM(B1:B2)
              Staff!B1:B2 leaves out rows 3 to 4 (Cy to Di), inserted at its edge

        Added cells
          [2] Staff!C1 (Ann): Clerk
          [3] Staff!C2 (Bob): Cook
          [4] Staff!A3: Cy
          [5] Staff!B3 (Cy): 300
          [6] Staff!C3 (Cy): Porter
          [7] Staff!A4: Di
          [8] Staff!B4 (Di): 400
          [9] Staff!C4 (Di): Driver

        What can reach Summary!B1 (Wages)
          [1] Staff!B5 (Total): =SUM(B1:B2)
              through Summary!B1

        9 findings. 1 formula only followed moved cells.

        """,
    }
  })
}

test "a sheet that was really replaced isn't taken for renamed" with scenarios {
  before = listing_of("[Sheet2]; Ann|100; Bob|200; Total|=SUM(B1:B2); [Summary]; Wages|=Sheet2!B3")
  after = listing_of("[Agency]; Temps|640; Fee|35; [Summary]; Wages|=Agency!B1")
  with_listings(before, after, () => {
    expect run_command("old new") == CommandResult {
      exit_code: 1,
      stdout: """
        Layout
          sheet Sheet2 deleted
          sheet Agency inserted

        Changed logic
          [1] Summary!B1 (Wages): =Sheet2!B3 -> =Agency!B1
              old Sheet2!B3 was deleted

        Added cells
          [2] Agency!A1: Temps
          [3] Agency!B1 (Temps): 640
          [4] Agency!A2: Fee
          [5] Agency!B2 (Fee): 35

        Removed cells
          [6] old Sheet2!A1: Ann
          [7] old Sheet2!B1 (Ann): 100
          [8] old Sheet2!A2: Bob
          [9] old Sheet2!B2 (Bob): 200
          [10] old Sheet2!A3: Total
          [11] old Sheet2!B3 (Total): =SUM(B1:B2)

        11 findings. 0 formulas only followed moved cells.

        """,
    }
  })
}

test "a sum is unchanged if its sheet was renamed and grew, and a number was retyped"
    with scenarios {
  before = listing_of("[Sheet2]; Ann|100; Bob|200; Total|=SUM(B1:B2); [Summary]; Wages|=Sheet2!B3")
  after = listing_of(
    "[Staff]; Ann|110|Clerk; Bob|200|Cook; Cy|300|Porter; Di|400|Driver; Total|=SUM(B1:B2); "
      + "[Summary]; Wages|=Staff!B5"
  )
  with_listings(before, after, () => {
    report = run_command("old new").stdout
    expect report.contains("Changed inputs\n  [2] Staff!B1 (Ann): 100 -> 110\n")
    expect not report.contains("Changed logic")
  })
}

test "a range that's pasted onto a new sheet is flagged at its edge" with scenarios {
  before = listing_of("[Budget]; Rent|900; Power|80; Costs|=SUM(B1:B2); ; Tax|=B3*0.2")
  after = listing_of(
    "[Budget]; ; ; ; ; Tax|=Office!B4*0.2; [Office]; Rent|900; Power|80; Gas|50; "
      + "Costs|=SUM(B1:B2)"
  )
  with_listings(before, after, () => {
    expect run_command("old new --total Tax") == CommandResult {
      exit_code: 1,
      stdout: """
        Layout
          Budget: old rows 1 to 3 (Rent to Costs) deleted
          sheet Office inserted
          old B1:B2 pasted to Office!B1:B2
          old B3 pasted to Office!B4

        Ranges to check
          [1] Office!B4 (Costs): =SUM(B1:B2)
              Office!B1:B2 leaves out row 3 (Gas), inserted at its edge

        Added cells
          [2] Office!A1: Rent
          [3] Office!A2: Power
          [4] Office!A3: Gas
          [5] Office!B3 (Gas): 50
          [6] Office!A4: Costs

        Removed cells
          [7] old A1: Rent
          [8] old A2: Power
          [9] old A3: Costs

        What can reach Budget!B5 (Tax)
          [1] Office!B4 (Costs): =SUM(B1:B2)
              through Budget!B5

        9 findings. 1 formula only followed moved cells.

        """,
    }
  })
}

test "a backup isn't taken for the sheet that the formulas followed" with scenarios {
  before = listing_of("[Draft]; Rent|900; Power|80; Costs|=SUM(B1:B2); [Summary]; Spend|=Draft!B3")
  after = listing_of(
    "[Final]; Rent|900; Power|80; Gas|50; Costs|=SUM(B1:B2); [Summary]; Spend|=Final!B4; "
      + "[Backup]; Rent|900; Power|80; Costs|=SUM(B1:B2)"
  )
  with_listings(before, after, () => {
    expect run_command("old new --total Spend") == CommandResult {
      exit_code: 1,
      stdout: """
        Layout
          sheet Draft renamed to Final
          Final: row 3 (Gas) inserted
          sheet Backup inserted

        Ranges to check
          [1] Final!B4 (Costs): =SUM(B1:B2)
              Final!B1:B2 leaves out row 3 (Gas), inserted at its edge

        Added cells
          [2] Final!A3: Gas
          [3] Final!B3 (Gas): 50
          [4] Backup!A1: Rent
          [5] Backup!B1 (Rent): 900
          [6] Backup!A2: Power
          [7] Backup!B2 (Power): 80
          [8] Backup!A3: Costs
          [9] Backup!B3 (Costs): =SUM(B1:B2)

        What can reach Summary!B1 (Spend)
          [1] Final!B4 (Costs): =SUM(B1:B2)
              through Summary!B1

        9 findings. 1 formula only followed moved cells.

        """,
    }
  })
}

test "a pasted table with a retyped number has one changed input" with scenarios {
  before = listing_of("[Budget]; Fees|70; Gifts|20; Income|=SUM(B1:B2); ; Tax|=B3*0.2")
  after = listing_of(
    "[Budget]; ; ; ; ; Tax|=Sales!C3*0.2; [Sales]; |Fees|75; |Gifts|20; |Income|=SUM(C1:C2)"
  )
  with_listings(before, after, () => {
    expect run_command("old new --total Tax --explain") == CommandResult {
      exit_code: 1,
      stdout: """
        Layout
          Budget: old rows 1 to 3 (Fees to Income) deleted
          sheet Sales inserted
          old B1:B2 pasted to Sales!C1:C2
          old B3 pasted to Sales!C3

        Changed inputs
          [1] Sales!C1 (Fees), was B1: 70 -> 75

        Added cells
          [2] Sales!B1: Fees
          [3] Sales!B2: Gifts
          [4] Sales!B3: Income

        Removed cells
          [5] old A1: Fees
          [6] old A2: Gifts
          [7] old A3: Income

        What can reach Budget!B5 (Tax)
          [1] Sales!C1 (Fees), was B1: 70 -> 75
              through Sales!C3, then Budget!B5

        Amount of Budget!B5 (Tax): 18.00 -> 19.00
          +1.00 [1] Sales: row 1 (Fees), changed inputs

        7 findings. 2 formulas only followed moved cells.

        """,
    }
  })
}

test "a number that's retyped in a table pasted within its sheet may be a small change"
    with scenarios {
  rest = "Rent|900; Power|80; Water|30; Tax|=SUM*0.2"
  before = listing_of("Fees|70; Gifts|20; Income|=SUM(B1:B2); {rest.replace("SUM", "B3")}")
  after =
    listing_of("|||Fees|70.004; |||Gifts|20; |||Income|=SUM(E1:E2); {rest.replace("SUM", "E3")}")
  with_listings(before, after, () => {
    report = run_command("old new").stdout
    expect report.contains("""
        old B1:B2 pasted to E1:E2
        old B3 pasted to E3

      Changed inputs
        [1] E1 (Fees), was B1: 70 -> 70.004

      Added cells
      """)
    expect run_command("old new -t Tax --ignore-below 0.01").stdout
      .contains("It may have changed: 1 small change can reach it.")
  })
}

const income_and_costs = "Income|9000; Rate|0.2; Tax|=(B1-B10)*B2; ; "
  + "Item|Amount; Rent|900; Power|80; Water|40; Wages|3000; Costs|=SUM(B6:B9)"

test "a table that's dragged aside is one line of the layout, and no finding" with scenarios {
  before = listing_of(income_and_costs)
  after = listing_of(
    "Income|9000; Rate|0.2; Tax|=(B1-C10)*B2; ; |Item|Amount; |Rent|900; |Power|80; "
      + "|Water|40; |Wages|3000; |Costs|=SUM(C6:C9)"
  )
  with_listings(before, after, () => {
    expect run_command("old new --total Tax --explain") == CommandResult {
      exit_code: 0,
      stdout: """
        Layout
          old A5:B10 pasted to B5:C10

        What can reach B3 (Tax)
          none of the findings

        Amount of B3 (Tax): 996.00 -> 996.00

        0 findings. 2 formulas only followed moved cells.

        """,
    }
  })
}

test "a dragged table's cells are compared with those that are as far away" with scenarios {
  before = listing_of(income_and_costs)
  after = listing_of(
    "Income|9000||Item|Amount; Rate|0.2||Rent|900; Tax|=(B1-E6)*B2||Power|80; |||Water|40; "
      + "|||Wages|3100; |||Costs|=SUM(E2:E5)"
  )
  with_listings(before, after, () => {
    expect run_command("old new --total B3 --explain") == CommandResult {
      exit_code: 1,
      stdout: """
        Layout
          old A5:B10 pasted to D1:E6

        Changed inputs
          [1] E5 (Wages, Amount), was B9: 3000 -> 3100

        What can reach B3 (Tax)
          [1] E5 (Wages, Amount), was B9: 3000 -> 3100
              through E6, then B3

        Amount of B3 (Tax): 996.00 -> 976.00
          -20.00 [1] row 5 (Wages), changed inputs

        1 finding. 2 formulas only followed moved cells.

        """,
    }
  })
}

test "a formula that's typed over isn't hidden by a dragged table" with scenarios {
  before = listing_of(income_and_costs)
  after = listing_of(
    "Income|9000; Rate|0.2; Tax|500; ; |||Item|Amount; |||Rent|900; |||Power|80; "
      + "|||Water|40; |||Wages|3000; |||Costs|=SUM(E6:E9)"
  )
  with_listings(before, after, () => {
    expect run_command("old new --total Tax --explain") == CommandResult {
      exit_code: 1,
      stdout: """
        Layout
          old A5:B10 pasted to D5:E10

        Formulas replaced by typed values
          [1] B3 (Tax): =(B1-B10)*B2 -> 500

        What can reach B3 (Tax)
          [1] B3 (Tax): =(B1-B10)*B2 -> 500
              at the total itself

        Amount of B3 (Tax): 996.00 -> 500.00
          -496.00 [1] row 3 (Tax), formulas replaced by typed values

        1 finding. 1 formula only followed moved cells.

        """,
    }
  })
}

test "a row that's inserted at a range's edge isn't hidden by a dragged table" with scenarios {
  before = listing_of(
    "Fees|700; Gifts|200; Income|=SUM(B1:B2); ; Item|Amount; Rent|900; Power|80; Water|40; "
      + "Wages|3000; Costs|=SUM(B6:B9)"
  )
  after = listing_of(
    "Fees|700; Gifts|200; Grants|500; Income|=SUM(B1:B2); ; |||Item|Amount; |||Rent|900; "
      + "|||Power|80; |||Water|40; |||Wages|3000; |||Costs|=SUM(E7:E10)"
  )
  with_listings(before, after, () => {
    expect run_command("old new --total Income --explain") == CommandResult {
      exit_code: 1,
      stdout: """
        Layout
          row 3 (Grants) inserted
          old A5:B10 pasted to D6:E11

        Ranges to check
          [1] B4 (Income): =SUM(B1:B2)
              B1:B2 leaves out row 3 (Grants), inserted at its edge

        Added cells
          [2] A3: Grants
          [3] B3 (Grants): 500

        What can reach B4 (Income)
          [1] B4 (Income): =SUM(B1:B2)
              at the total itself

        Amount of B4 (Income): 900.00 -> 900.00
          not counted: +500.00 row 3 (Grants)

        3 findings. 1 formula only followed moved cells.

        """,
    }
  })
}

test "a table that no formula reads can be dragged too" with scenarios {
  before = listing_of(income_and_costs)
  after = listing_of(
    "|||Income|9000; |||Rate|0.25; |||Tax|=(E1-B10)*E2; ; Item|Amount; Rent|900; Power|80; "
      + "Water|40; Wages|3000; Costs|=SUM(B6:B9)"
  )
  with_listings(before, after, () => {
    expect run_command("old new --total Tax --explain") == CommandResult {
      exit_code: 1,
      stdout: """
        Layout
          old A1:B3 pasted to D1:E3

        Changed inputs
          [1] E2 (Rate), was B2: 0.2 -> 0.25

        What can reach E3 (Tax)
          [1] E2 (Rate), was B2: 0.2 -> 0.25
              through E3

        Amount of E3 (Tax): 996.00 -> 1245.00
          +249.00 [1] row 2 (Rate), changed inputs

        1 finding. 1 formula only followed moved cells.

        """,
    }
  })
}

test "a formula on another sheet follows a dragged table" with scenarios {
  before = listing_of(
    "[Budget]; Office budget; Staff|12; ; Item|Jan|Feb|Both; Rent|900|910|=SUM(B5:C5); "
      + "Power|80|95|=SUM(B6:C6); Costs|=SUM(B5:B6)|=SUM(C5:C6)|=SUM(D5:D6); [Summary]; "
      + "Per head|=Budget!D7/Budget!B2"
  )
  after = listing_of(
    "[Budget]; Office budget; Staff|12; ; |||||Item|Jan|Feb|Both; "
      + "|||||Rent|900|910|=SUM(G5:H5); |||||Power|80|95|=SUM(G6:H6); "
      + "|||||Costs|=SUM(G5:G6)|=SUM(H5:H6)|=SUM(I5:I6); [Summary]; Per head|=Budget!I7/Budget!B2"
  )
  with_listings(before, after, () => {
    expect run_command("old new") == CommandResult {
      exit_code: 0,
      stdout: """
        Layout
          old Budget!A4:D7 pasted to Budget!F4:I7

        0 findings. 6 formulas only followed moved cells.

        """,
    }
  })
}

test "a move that whole columns explain as well isn't a drag" with scenarios {
  before = listing_of(
    "Fees|700||Rent|900; Gifts|200||Power|80; Income|=SUM(B1:B2)||Costs|=SUM(E1:E2); ; "
      + "Net|=B3-E3"
  )
  after = listing_of(
    "Fees|700|due in May||Rent|900; Gifts|200|||Power|80; "
      + "Income|=SUM(B1:B2)|||Costs|=SUM(F1:F2); ; Net|=B3-F3"
  )
  with_listings(before, after, () => {
    expect run_command("old new --total Net") == CommandResult {
      exit_code: 1,
      stdout: """
        Layout
          column C (due in May) inserted

        Added cells
          [1] C1 (Fees): due in May

        What can reach B5 (Net)
          none of the findings

        1 finding. 2 formulas only followed moved cells.

        """,
    }
  })
}
