// Runs the command on cells that were cut and pasted.
import server/scenarios { CommandResult, run_command }
import ../grids { listing_of }
import ../main { with_listings }

test "a range that's pasted onto a new sheet is flagged at its edge" with scenarios {
  before = listing_of("[Budget]; Rent|900; Power|80; Costs|=SUM(B1:B2); ; Tax|=B3*0.2")
  after = listing_of(
    "[Budget]; ; ; ; ; Tax|=Office!B4*0.2; [Office]; Rent|900; Power|80; Gas|50; "
      + "Costs|=SUM(B1:B2)"
  )
  with_listings(before, after, () => {
    expect run_command("old new --total Tax") == CommandResult {
      exit_code: 1,
      stdout: """
        Layout
          Budget: old rows 1 to 3 (Rent to Costs) deleted
          sheet Office inserted
          old B1:B2 pasted to Office!B1:B2
          old B3 pasted to Office!B4

        Ranges to check
          [1] Office!B4 (Costs): =SUM(B1:B2)
              Office!B1:B2 leaves out row 3 (Gas), inserted at its edge

        Added cells
          [2] Office!A1: Rent
          [3] Office!A2: Power
          [4] Office!A3: Gas
          [5] Office!B3 (Gas): 50
          [6] Office!A4: Costs

        Removed cells
          [7] old A1: Rent
          [8] old A2: Power
          [9] old A3: Costs

        What can reach Budget!B5 (Tax)
          [1] Office!B4 (Costs): =SUM(B1:B2)
              through Budget!B5

        9 findings. 1 formula only followed moved cells.

        """,
    }
  })
}

test "a pasted table with a retyped number has one changed input" with scenarios {
  before = listing_of("[Budget]; Fees|70; Gifts|20; Income|=SUM(B1:B2); ; Tax|=B3*0.2")
  after = listing_of(
    "[Budget]; ; ; ; ; Tax|=Sales!C3*0.2; [Sales]; |Fees|75; |Gifts|20; |Income|=SUM(C1:C2)"
  )
  with_listings(before, after, () => {
    expect run_command("old new --total Tax --explain") == CommandResult {
      exit_code: 1,
      stdout: """
        Layout
          Budget: old rows 1 to 3 (Fees to Income) deleted
          sheet Sales inserted
          old B1:B2 pasted to Sales!C1:C2
          old B3 pasted to Sales!C3

        Changed inputs
          [1] Sales!C1 (Fees), was B1: 70 -> 75

        Added cells
          [2] Sales!B1: Fees
          [3] Sales!B2: Gifts
          [4] Sales!B3: Income

        Removed cells
          [5] old A1: Fees
          [6] old A2: Gifts
          [7] old A3: Income

        What can reach Budget!B5 (Tax)
          [1] Sales!C1 (Fees), was B1: 70 -> 75
              through Sales!C3, then Budget!B5

        Amount of Budget!B5 (Tax): 18.00 -> 19.00
          +1.00 [1] Sales: row 1 (Fees), changed inputs

        7 findings. 2 formulas only followed moved cells.

        """,
    }
  })
}

test "a number that's retyped in a table pasted within its sheet may be a small change"
    with scenarios {
  rest = "Rent|900; Power|80; Water|30; Tax|=SUM*0.2"
  before = listing_of("Fees|70; Gifts|20; Income|=SUM(B1:B2); {rest.replace("SUM", "B3")}")
  after =
    listing_of("|||Fees|70.004; |||Gifts|20; |||Income|=SUM(E1:E2); {rest.replace("SUM", "E3")}")
  with_listings(before, after, () => {
    report = run_command("old new").stdout
    expect report.contains("""
        old B1:B2 pasted to E1:E2
        old B3 pasted to E3

      Changed inputs
        [1] E1 (Fees), was B1: 70 -> 70.004

      Added cells
      """)
    expect run_command("old new -t Tax --ignore-below 0.01").stdout
      .contains("It may have changed: 1 small change can reach it.")
  })
}

test "a total that followed a pasted cell isn't reached by the sum that lost it" with scenarios {
  before = listing_of("Rent|900|due; Power|80; Water|40; Costs|=SUM(B1:B3); Levy|=B2*0.1")
  after = listing_of("Rent|900|due; Power||80; Water|40; Costs|=SUM(B1:B3); Levy|=C2*0.1")
  with_listings(before, after, () => {
    expect run_command("old new --total Levy") == CommandResult {
      exit_code: 1,
      stdout: """
        Layout
          old B2 pasted to C2

        Ranges to check
          [1] B4 (Costs): =SUM(B1:B3)
              B1:B3 no longer covers old B2, which was pasted to C2

        What can reach B5 (Levy)
          none of the findings

        1 finding. 1 formula only followed moved cells.

        """,
    }
  })
}
