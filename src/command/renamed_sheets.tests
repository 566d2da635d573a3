// Runs the command on sheets that were renamed, replaced or copied.
import server/scenarios { CommandResult, run_command }
import ../grids { listing_of }
import ../main { with_listings }

test "a renamed sheet is found however much it has grown" with scenarios {
  before = listing_of("[Sheet2]; Ann|100; Bob|200; Total|=SUM(B1:B2); [Summary]; Wages|=Sheet2!B3")
  after = listing_of(
    "[Staff]; Ann|100|Clerk; Bob|200|Cook; Cy|300|Porter; Di|400|Driver; "
      + "Total|=SUM(B1:B2); [Summary]; Wages|=Staff!B5"
  )
  with_listings(before, after, () => {
    expect run_command("old new --total Wages") == CommandResult {
      exit_code: 1,
      stdout: """
        Layout
          sheet Sheet2 renamed to Staff
          Staff: rows 3 to 4 (Cy to Di) inserted
          Staff: column C (Clerk) inserted

        Ranges to check
          [1] Staff!B5 (Total): =SUM(B1:B2)
              Staff!B1:B2 leaves out rows 3 to 4 (Cy to Di), inserted at its edge

        Added cells
          [2] Staff!C1 (Ann): Clerk
          [3] Staff!C2 (Bob): Cook
          [4] Staff!A3: Cy
          [5] Staff!B3 (Cy): 300
          [6] Staff!C3 (Cy): Porter
          [7] Staff!A4: Di
          [8] Staff!B4 (Di): 400
          [9] Staff!C4 (Di): Driver

        What can reach Summary!B1 (Wages)
          [1] Staff!B5 (Total): =SUM(B1:B2)
              through Summary!B1

        9 findings. 1 formula only followed moved cells.

        """,
    }
  })
}

test "a sum is unchanged if its sheet was renamed and grew, and a number was retyped"
    with scenarios {
  before = listing_of("[Sheet2]; Ann|100; Bob|200; Total|=SUM(B1:B2); [Summary]; Wages|=Sheet2!B3")
  after = listing_of(
    "[Staff]; Ann|110|Clerk; Bob|200|Cook; Cy|300|Porter; Di|400|Driver; Total|=SUM(B1:B2); "
      + "[Summary]; Wages|=Staff!B5"
  )
  with_listings(before, after, () => {
    report = run_command("old new").stdout
    expect report.contains("Changed inputs\n  [2] Staff!B1 (Ann): 100 -> 110\n")
    expect not report.contains("Changed logic")
  })
}

test "a sheet that was really replaced isn't taken for renamed" with scenarios {
  before = listing_of("[Sheet2]; Ann|100; Bob|200; Total|=SUM(B1:B2); [Summary]; Wages|=Sheet2!B3")
  after = listing_of("[Agency]; Temps|640; Fee|35; [Summary]; Wages|=Agency!B1")
  with_listings(before, after, () => {
    expect run_command("old new") == CommandResult {
      exit_code: 1,
      stdout: """
        Layout
          sheet Sheet2 deleted
          sheet Agency inserted

        Changed logic
          [1] Summary!B1 (Wages): =Sheet2!B3 -> =Agency!B1
              old Sheet2!B3 was deleted

        Added cells
          [2] Agency!A1: Temps
          [3] Agency!B1 (Temps): 640
          [4] Agency!A2: Fee
          [5] Agency!B2 (Fee): 35

        Removed cells
          [6] old Sheet2!A1: Ann
          [7] old Sheet2!B1 (Ann): 100
          [8] old Sheet2!A2: Bob
          [9] old Sheet2!B2 (Bob): 200
          [10] old Sheet2!A3: Total
          [11] old Sheet2!B3 (Total): =SUM(B1:B2)

        11 findings. 0 formulas only followed moved cells.

        """,
    }
  })
}

test "a backup isn't taken for the sheet that the formulas followed" with scenarios {
  before = listing_of("[Draft]; Rent|900; Power|80; Costs|=SUM(B1:B2); [Summary]; Spend|=Draft!B3")
  after = listing_of(
    "[Final]; Rent|900; Power|80; Gas|50; Costs|=SUM(B1:B2); [Summary]; Spend|=Final!B4; "
      + "[Backup]; Rent|900; Power|80; Costs|=SUM(B1:B2)"
  )
  with_listings(before, after, () => {
    expect run_command("old new --total Spend") == CommandResult {
      exit_code: 1,
      stdout: """
        Layout
          sheet Draft renamed to Final
          Final: row 3 (Gas) inserted
          sheet Backup inserted

        Ranges to check
          [1] Final!B4 (Costs): =SUM(B1:B2)
              Final!B1:B2 leaves out row 3 (Gas), inserted at its edge

        Added cells
          [2] Final!A3: Gas
          [3] Final!B3 (Gas): 50
          [4] Backup!A1: Rent
          [5] Backup!B1 (Rent): 900
          [6] Backup!A2: Power
          [7] Backup!B2 (Power): 80
          [8] Backup!A3: Costs
          [9] Backup!B3 (Costs): =SUM(B1:B2)

        What can reach Summary!B1 (Spend)
          [1] Final!B4 (Costs): =SUM(B1:B2)
              through Summary!B1

        9 findings. 1 formula only followed moved cells.

        """,
    }
  })
}
