// These tests run the real main on a simulated machine. Here are the report's outline, the exit
// codes and what's refused. Each other subject has a file in command/.
import server/scenarios { CommandResult, run_command }
import ./grids { listing_of }

pub fn with_listings(before: Str, after: Str, scene: fn()) {
  scenarios.run(main, autostart: false, files: [("old", before), ("new", after)], scene)
}

test "every kind of edit is reported" with scenarios {
  before = listing_of(
    "Item|Qty|Cost; Rent|12|=B2*900; Gym|12|=B3*30; Food|52|=B4*80; Tax|1|=B5; Fun|2|=B3; Car|1|=B7"
  )
  after = listing_of(
    "Item|Qty|Cost; Tax|1|=B5; Pets|4; Rent|13|=B4*900; Food|52|4160; Fun|2|=#REF!; Car|1|=B7"
  )
  with_listings(before, after, () => {
    expect run_command("old new") == CommandResult {
      exit_code: 1,
      stdout: """
        Layout
          old row 3 (Gym) deleted
          old row 5 (Tax) moved to row 2
          row 3 (Pets) inserted

        Formulas replaced by typed values
          [1] C5 (Food, Cost), was C4: =B4*80 -> 4160

        Changed logic
          [2] C2 (Tax, Cost), was C5: =B5 -> =B5
              old B5 is now B2
          [3] C6 (Fun, Cost): =B3 -> =#REF!
              old B3 was deleted

        Changed inputs
          [4] B4 (Rent, Qty), was B2: 12 -> 13

        Added cells
          [5] A3: Pets
          [6] B3 (Pets, Qty): 4

        Removed cells
          [7] old A3: Gym
          [8] old B3 (Gym, Qty): 12
          [9] old C3 (Gym, Cost): =B3*30

        9 findings. 1 formula only followed moved cells.

        """,
    }
  })
}

test "copies that only differ by a shift exit with 0" with scenarios {
  with_listings("A1 5\nA2 =A1*2", "B3 5\nB4 =B3*2", () => {
    expect run_command("old new")
      == CommandResult { stdout: "0 findings. 1 formula only followed moved cells.\n" }
  })
}

test "an empty listing is an empty workbook" with scenarios {
  with_listings("", "A1 5", () => {
    expect run_command("old old").exit_code == 0
    expect run_command("old new").stdout.contains("[1] A1: 5")
    expect run_command("new old").stdout.contains("[1] old A1: 5")
  })
}

test "a listing can't send commands to the terminal" with scenarios {
  with_listings("A1 a", "A1 \u{1b}[2J", () => {
    expect run_command("old new").stdout.contains("a -> \u{fffd}[2J")
  })
}

test "trouble exits with 2, and prints no report" with scenarios {
  with_listings("A1 5", "A1 5\nA1 6", () => {
    expect run_command("old new")
      == CommandResult { exit_code: 2, stderr: "sheetdiff: new:2: A1 is listed twice\n" }
    expect run_command("old x")
      == CommandResult { exit_code: 2, stderr: "sheetdiff: \"x\": no such file or folder\n" }
    expect run_command("old old -t Net")
      == CommandResult { exit_code: 2, stderr: "sheetdiff: old has no total at or labeled Net\n" }
    expect run_command("old").exit_code == 2
  })
}

test "a listing with CR line endings is refused, even if it begins with a comment" with scenarios {
  with_listings("# Budget\rA1 5\rA2 =A1*2\r", "# Budget\rA1 5\rA2 7\r", () => {
    expect run_command("old new")
      == CommandResult { exit_code: 2, stderr: "sheetdiff: old:1: a line has to end with LF\n" }
  })
}

test "a range that's pasted onto a new sheet is flagged at its edge" with scenarios {
  before = listing_of("[Budget]; Rent|900; Power|80; Costs|=SUM(B1:B2); ; Tax|=B3*0.2")
  after = listing_of(
    "[Budget]; ; ; ; ; Tax|=Office!B4*0.2; [Office]; Rent|900; Power|80; Gas|50; "
      + "Costs|=SUM(B1:B2)"
  )
  with_listings(before, after, () => {
    expect run_command("old new --total Tax") == CommandResult {
      exit_code: 1,
      stdout: """
        Layout
          Budget: old rows 1 to 3 (Rent to Costs) deleted
          sheet Office inserted
          old B1:B2 pasted to Office!B1:B2
          old B3 pasted to Office!B4

        Ranges to check
          [1] Office!B4 (Costs): =SUM(B1:B2)
              Office!B1:B2 leaves out row 3 (Gas), inserted at its edge

        Added cells
          [2] Office!A1: Rent
          [3] Office!A2: Power
          [4] Office!A3: Gas
          [5] Office!B3 (Gas): 50
          [6] Office!A4: Costs

        Removed cells
          [7] old A1: Rent
          [8] old A2: Power
          [9] old A3: Costs

        What can reach Budget!B5 (Tax)
          [1] Office!B4 (Costs): =SUM(B1:B2)
              through Budget!B5

        9 findings. 1 formula only followed moved cells.

        """,
    }
  })
}

test "a pasted table with a retyped number has one changed input" with scenarios {
  before = listing_of("[Budget]; Fees|70; Gifts|20; Income|=SUM(B1:B2); ; Tax|=B3*0.2")
  after = listing_of(
    "[Budget]; ; ; ; ; Tax|=Sales!C3*0.2; [Sales]; |Fees|75; |Gifts|20; |Income|=SUM(C1:C2)"
  )
  with_listings(before, after, () => {
    expect run_command("old new --total Tax --explain") == CommandResult {
      exit_code: 1,
      stdout: """
        Layout
          Budget: old rows 1 to 3 (Fees to Income) deleted
          sheet Sales inserted
          old B1:B2 pasted to Sales!C1:C2
          old B3 pasted to Sales!C3

        Changed inputs
          [1] Sales!C1 (Fees), was B1: 70 -> 75

        Added cells
          [2] Sales!B1: Fees
          [3] Sales!B2: Gifts
          [4] Sales!B3: Income

        Removed cells
          [5] old A1: Fees
          [6] old A2: Gifts
          [7] old A3: Income

        What can reach Budget!B5 (Tax)
          [1] Sales!C1 (Fees), was B1: 70 -> 75
              through Sales!C3, then Budget!B5

        Amount of Budget!B5 (Tax): 18.00 -> 19.00
          +1.00 [1] Sales: row 1 (Fees), changed inputs

        7 findings. 2 formulas only followed moved cells.

        """,
    }
  })
}

test "a number that's retyped in a table pasted within its sheet may be a small change"
    with scenarios {
  rest = "Rent|900; Power|80; Water|30; Tax|=SUM*0.2"
  before = listing_of("Fees|70; Gifts|20; Income|=SUM(B1:B2); {rest.replace("SUM", "B3")}")
  after =
    listing_of("|||Fees|70.004; |||Gifts|20; |||Income|=SUM(E1:E2); {rest.replace("SUM", "E3")}")
  with_listings(before, after, () => {
    report = run_command("old new").stdout
    expect report.contains("""
        old B1:B2 pasted to E1:E2
        old B3 pasted to E3

      Changed inputs
        [1] E1 (Fees), was B1: 70 -> 70.004

      Added cells
      """)
    expect run_command("old new -t Tax --ignore-below 0.01").stdout
      .contains("It may have changed: 1 small change can reach it.")
  })
}

const income_and_costs = "Income|9000; Rate|0.2; Tax|=(B1-B10)*B2; ; "
  + "Item|Amount; Rent|900; Power|80; Water|40; Wages|3000; Costs|=SUM(B6:B9)"

test "a table that's dragged aside is one line of the layout, and no finding" with scenarios {
  before = listing_of(income_and_costs)
  after = listing_of(
    "Income|9000; Rate|0.2; Tax|=(B1-C10)*B2; ; |Item|Amount; |Rent|900; |Power|80; "
      + "|Water|40; |Wages|3000; |Costs|=SUM(C6:C9)"
  )
  with_listings(before, after, () => {
    expect run_command("old new --total Tax --explain") == CommandResult {
      exit_code: 0,
      stdout: """
        Layout
          old A5:B10 pasted to B5:C10

        What can reach B3 (Tax)
          none of the findings

        Amount of B3 (Tax): 996.00 -> 996.00

        0 findings. 2 formulas only followed moved cells.

        """,
    }
  })
}

test "a dragged table's cells are compared with those that are as far away" with scenarios {
  before = listing_of(income_and_costs)
  after = listing_of(
    "Income|9000||Item|Amount; Rate|0.2||Rent|900; Tax|=(B1-E6)*B2||Power|80; |||Water|40; "
      + "|||Wages|3100; |||Costs|=SUM(E2:E5)"
  )
  with_listings(before, after, () => {
    expect run_command("old new --total B3 --explain") == CommandResult {
      exit_code: 1,
      stdout: """
        Layout
          old A5:B10 pasted to D1:E6

        Changed inputs
          [1] E5 (Wages, Amount), was B9: 3000 -> 3100

        What can reach B3 (Tax)
          [1] E5 (Wages, Amount), was B9: 3000 -> 3100
              through E6, then B3

        Amount of B3 (Tax): 996.00 -> 976.00
          -20.00 [1] row 5 (Wages), changed inputs

        1 finding. 2 formulas only followed moved cells.

        """,
    }
  })
}

test "a formula that's typed over isn't hidden by a dragged table" with scenarios {
  before = listing_of(income_and_costs)
  after = listing_of(
    "Income|9000; Rate|0.2; Tax|500; ; |||Item|Amount; |||Rent|900; |||Power|80; "
      + "|||Water|40; |||Wages|3000; |||Costs|=SUM(E6:E9)"
  )
  with_listings(before, after, () => {
    expect run_command("old new --total Tax --explain") == CommandResult {
      exit_code: 1,
      stdout: """
        Layout
          old A5:B10 pasted to D5:E10

        Formulas replaced by typed values
          [1] B3 (Tax): =(B1-B10)*B2 -> 500

        What can reach B3 (Tax)
          [1] B3 (Tax): =(B1-B10)*B2 -> 500
              at the total itself

        Amount of B3 (Tax): 996.00 -> 500.00
          -496.00 [1] row 3 (Tax), formulas replaced by typed values

        1 finding. 1 formula only followed moved cells.

        """,
    }
  })
}

test "a row that's inserted at a range's edge isn't hidden by a dragged table" with scenarios {
  before = listing_of(
    "Fees|700; Gifts|200; Income|=SUM(B1:B2); ; Item|Amount; Rent|900; Power|80; Water|40; "
      + "Wages|3000; Costs|=SUM(B6:B9)"
  )
  after = listing_of(
    "Fees|700; Gifts|200; Grants|500; Income|=SUM(B1:B2); ; |||Item|Amount; |||Rent|900; "
      + "|||Power|80; |||Water|40; |||Wages|3000; |||Costs|=SUM(E7:E10)"
  )
  with_listings(before, after, () => {
    expect run_command("old new --total Income --explain") == CommandResult {
      exit_code: 1,
      stdout: """
        Layout
          row 3 (Grants) inserted
          old A5:B10 pasted to D6:E11

        Ranges to check
          [1] B4 (Income): =SUM(B1:B2)
              B1:B2 leaves out row 3 (Grants), inserted at its edge

        Added cells
          [2] A3: Grants
          [3] B3 (Grants): 500

        What can reach B4 (Income)
          [1] B4 (Income): =SUM(B1:B2)
              at the total itself

        Amount of B4 (Income): 900.00 -> 900.00
          not counted: +500.00 row 3 (Grants)

        3 findings. 1 formula only followed moved cells.

        """,
    }
  })
}

test "a table that no formula reads can be dragged too" with scenarios {
  before = listing_of(income_and_costs)
  after = listing_of(
    "|||Income|9000; |||Rate|0.25; |||Tax|=(E1-B10)*E2; ; Item|Amount; Rent|900; Power|80; "
      + "Water|40; Wages|3000; Costs|=SUM(B6:B9)"
  )
  with_listings(before, after, () => {
    expect run_command("old new --total Tax --explain") == CommandResult {
      exit_code: 1,
      stdout: """
        Layout
          old A1:B3 pasted to D1:E3

        Changed inputs
          [1] E2 (Rate), was B2: 0.2 -> 0.25

        What can reach E3 (Tax)
          [1] E2 (Rate), was B2: 0.2 -> 0.25
              through E3

        Amount of E3 (Tax): 996.00 -> 1245.00
          +249.00 [1] row 2 (Rate), changed inputs

        1 finding. 1 formula only followed moved cells.

        """,
    }
  })
}

test "a formula on another sheet follows a dragged table" with scenarios {
  before = listing_of(
    "[Budget]; Office budget; Staff|12; ; Item|Jan|Feb|Both; Rent|900|910|=SUM(B5:C5); "
      + "Power|80|95|=SUM(B6:C6); Costs|=SUM(B5:B6)|=SUM(C5:C6)|=SUM(D5:D6); [Summary]; "
      + "Per head|=Budget!D7/Budget!B2"
  )
  after = listing_of(
    "[Budget]; Office budget; Staff|12; ; |||||Item|Jan|Feb|Both; "
      + "|||||Rent|900|910|=SUM(G5:H5); |||||Power|80|95|=SUM(G6:H6); "
      + "|||||Costs|=SUM(G5:G6)|=SUM(H5:H6)|=SUM(I5:I6); [Summary]; Per head|=Budget!I7/Budget!B2"
  )
  with_listings(before, after, () => {
    expect run_command("old new") == CommandResult {
      exit_code: 0,
      stdout: """
        Layout
          old Budget!A4:D7 pasted to Budget!F4:I7

        0 findings. 6 formulas only followed moved cells.

        """,
    }
  })
}

test "a move that whole columns explain as well isn't a drag" with scenarios {
  before = listing_of(
    "Fees|700||Rent|900; Gifts|200||Power|80; Income|=SUM(B1:B2)||Costs|=SUM(E1:E2); ; "
      + "Net|=B3-E3"
  )
  after = listing_of(
    "Fees|700|due in May||Rent|900; Gifts|200|||Power|80; "
      + "Income|=SUM(B1:B2)|||Costs|=SUM(F1:F2); ; Net|=B3-F3"
  )
  with_listings(before, after, () => {
    expect run_command("old new --total Net") == CommandResult {
      exit_code: 1,
      stdout: """
        Layout
          column C (due in May) inserted

        Added cells
          [1] C1 (Fees): due in May

        What can reach B5 (Net)
          none of the findings

        1 finding. 2 formulas only followed moved cells.

        """,
    }
  })
}
