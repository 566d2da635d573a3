// Runs the command on the ranges to check.
import server/scenarios { CommandResult, run_command }
import ../grids { listing_of }
import ../main { with_listings }

test "a sum that leaves out a new row is flagged, and not called changed" with scenarios {
  before = listing_of("Rent|900; Food|300; Total|=SUM(B1:B2)")
  with_listings(before, listing_of("Rent|900; Food|300; Pets; Total|=SUM(B1:B2)"), () => {
    expect run_command("old new").stdout == """
      Layout
        row 3 (Pets) inserted

      Ranges to check
        [1] B4 (Total): =SUM(B1:B2)
            B1:B2 leaves out row 3 (Pets), inserted at its edge

      Added cells
        [2] A3: Pets

      2 findings. 0 formulas only followed moved cells.

      """
  })
}

test "a range that a move has changed is flagged, and not called changed" with scenarios {
  before = listing_of("a|1; b|2; c|3; Total|=NPV(0.1,B1:B3); d|4; e|5; f|6")
  with_listings(
    before,
    listing_of("a|1; f|6; x|7; c|3; y|8; Total|=NPV(0.1,B1:B5); d|4; e|5; b|2"),
    () => {
      expect run_command("old new").stdout.contains("""
        Ranges to check
          [1] B6 (Total): =NPV(0.1,B1:B5)
              B1:B5 no longer covers old row 2 (b)
              B1:B5 now also covers row 2 (f)
              B1:B5 was extended over row 5 (y), inserted at its edge
              B1:B5 is read by position, and its rows have changed places
        """)
    },
  )
}

test "a cell that's pasted out of a range is flagged" with scenarios {
  before = listing_of("a|1|x; b|2|=B2; c|3|y; Total|=SUM(B1:B3)")
  with_listings(before, listing_of("a|1|x; b||=D1; c|3|y; Total|=SUM(B1:B3)") + "D1 2", () => {
    expect run_command("old new").stdout == """
      Layout
        column D inserted
        old B2 pasted to D1

      Ranges to check
        [1] B4 (Total): =SUM(B1:B3)
            B1:B3 no longer covers old B2, which was pasted to D1

      1 finding. 1 formula only followed moved cells.

      """
  })
}

test "an open range is followed, flagged and traced" with scenarios {
  before = listing_of("[Data]; Item|Cost; Rent|900; Power|75; [Summary]; Costs|=SUM(Data!B2:B)")
  after = listing_of(
    "[Data]; Item||Cost; Travel||50; Rent||900; Power||75; Legal||20; "
      + "[Summary]; Costs|=SUM(Data!C3:C)"
  )
  with_listings(before, after, () => {
    expect run_command("old new --total Costs") == CommandResult {
      exit_code: 1,
      stdout: """
        Layout
          Data: row 2 (Travel) inserted
          Data: row 5 (Legal) inserted

        Ranges to check
          [1] Summary!B1 (Costs): =SUM(Data!C3:C)
              Data!C3:C leaves out row 2 (Travel), inserted at its edge

        Added cells
          [2] Data!A2: Travel
          [3] Data!C2 (Travel, Cost): 50
          [4] Data!A5: Legal
          [5] Data!C5 (Legal, Cost): 20

        What can reach Summary!B1 (Costs)
          [1] Summary!B1 (Costs): =SUM(Data!C3:C)
              at the total itself
          [5] Data!C5 (Legal, Cost): 20
              through Summary!B1

        5 findings. 1 formula only followed moved cells.

        """,
    }
  })
}

test "a sum that's cut back to its last item is a range to check" with scenarios {
  before = listing_of(
    "[Budget]; Rent|900; Power|75; Phones|40; ; ; ; Costs|=SUM(B1:B6); Income|=SUM(Sales!B1:B500); "
      + "[Sales]; North|2000; South|1500"
  )
  with_listings(before, before.replace("B1:B6", "B1:B3").replace("B1:B500", "B1:B2"), () => {
    expect run_command("old new --total Income") == CommandResult {
      exit_code: 1,
      stdout: """
        Ranges to check
          [1] Budget!B7 (Costs): =SUM(B1:B3)
              Budget!B1:B3 was Budget!B1:B6, though no row has moved
          [2] Budget!B8 (Income): =SUM(Sales!B1:B2)
              Sales!B1:B2 was Sales!B1:B500, though no row has moved

        What can reach Budget!B8 (Income)
          [2] Budget!B8 (Income): =SUM(Sales!B1:B2)
              at the total itself

        2 findings. 0 formulas only followed moved cells.

        """,
    }
  })
}

test "one sum is extended over a new row, and another leaves out a blank one" with scenarios {
  before =
    listing_of("Rent|900; Power|80; Costs|=SUM(B1:B2); Fees|70; Gifts|20; Income|=SUM(B4:B5)")
  after = listing_of(
    "Rent|900; Power|80; Gas|50; Costs|=SUM(B1:B3); Fees|70; Gifts|20; ; Income|=SUM(B5:B6)"
  )
  with_listings(before, after, () => {
    expect run_command("old new") == CommandResult {
      exit_code: 1,
      stdout: """
        Layout
          row 3 (Gas) inserted

        Ranges to check
          [1] B4 (Costs): =SUM(B1:B3)
              B1:B3 was extended over row 3 (Gas), inserted at its edge
          [2] B8 (Income): =SUM(B5:B6)
              B5:B6 leaves out row 7, inserted at its edge and still blank

        Added cells
          [3] A3: Gas
          [4] B3 (Gas): 50

        4 findings. 2 formulas only followed moved cells.

        """,
    }
  })
}

test "a row that moves from one sum to another is flagged in both, and has a share" with scenarios {
  before = listing_of(
    "Rent|900; Phone|30; Power|80; Office|=SUM(B1:B3); Fuel|200; Tolls|15; Vans|=SUM(B5:B6)"
  )
  after = listing_of(
    "Rent|900; Power|80; Office|=SUM(B1:B2); Fuel|200; Phone|30; Tolls|15; Vans|=SUM(B4:B6)"
  )
  with_listings(before, after, () => {
    expect run_command("old new --total Office --explain") == CommandResult {
      exit_code: 1,
      stdout: """
        Layout
          old row 2 (Phone) moved to row 5

        Ranges to check
          [1] B3 (Office): =SUM(B1:B2)
              B1:B2 no longer covers old row 2 (Phone)
          [2] B7 (Vans): =SUM(B4:B6)
              B4:B6 now also covers row 5 (Phone)

        What can reach B3 (Office)
          [1] B3 (Office): =SUM(B1:B2)
              at the total itself

        Amount of B3 (Office): 1010.00 -> 980.00
          -30.00 [1] row 3 (Office), ranges to check

        2 findings. 2 formulas only followed moved cells.

        """,
    }
  })
}

test "a lookup is flagged when the columns that it counts change places" with scenarios {
  before = listing_of(
    `[Prices]; Part|Price|Cost|Stock; Bolt|12|7|400; Nut|5|3|900; `
      + `[Order]; Quote|=VLOOKUP("Bolt",Prices!A2:D3,2,FALSE)`
  )
  after = listing_of(
    `[Prices]; Part|Cost|Price|Stock; Bolt|7|12|400; Nut|3|5|900; `
      + `[Order]; Quote|=VLOOKUP("Bolt",Prices!A2:D3,2,FALSE)`
  )
  with_listings(before, after, () => {
    expect run_command("old new --total Quote") == CommandResult {
      exit_code: 1,
      stdout: """
        Layout
          Prices: old column B (Price) moved to column C

        Ranges to check
          [1] Order!B1 (Quote): =VLOOKUP("Bolt",Prices!A2:D3,2,FALSE)
              Prices!A2:D3 is read by position, and its columns have changed places

        What can reach Order!B1 (Quote)
          [1] Order!B1 (Quote): =VLOOKUP("Bolt",Prices!A2:D3,2,FALSE)
              at the total itself

        1 finding. 0 formulas only followed moved cells.

        """,
    }
  })
}
