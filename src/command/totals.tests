// Runs the command on what a total's name stands for, and what can reach it.
import server/scenarios { CommandResult, run_command }
import ../grids { listing_of }
import ../main { with_listings }

test "each total shows the edits that can reach it" with scenarios {
  before = listing_of(
    "[In]; a|1; b|2; c|3; d|4; Sum|=SUM(B1:B3); [Out]; Net|=In!B5*2; Idle|=In!B2; Own|=In!B4"
  )
  after =
    listing_of("[In]; a|9; b|2; d|5; Sum|=SUM(B1:B2); [Out]; Net|=In!B4*2; Idle|=In!B2; Own|4")
  with_listings(before, after, () => {
    expect run_command("old new --total net -t Out!B2 -t Own").stdout.contains("""
      What can reach Out!B1 (Net)
        [2] In!B1 (a): 1 -> 9
            through In!B4, then Out!B1
        [5] old In!B3 (c): 3
            through In!B4, then Out!B1

      What can reach Out!B2 (Idle)
        none of the findings

      What can reach Out!B3 (Own)
        [1] Out!B3 (Own): =In!B4 -> 4
            at the total itself

      5 findings.
      """)
  })
}

test "a long way to a total is cut short" with scenarios {
  chain = "; =A1; =A2; =A3; =A4; =A5; =A6; =A7"
  with_listings(listing_of("1{chain}"), listing_of("2{chain}"), () => {
    expect run_command("old new -t A8").stdout
      .contains("through A2, then A3, then A4, then A5, then A6, then 2 more\n")
  })
}

test "a total isn't passed over because its name fits something else too" with scenarios {
  (grid, name, total) = each(
    ("Item|Jan|Feb|||||Notes; Rent|900|2; H1|=B2+C2", "H1", "B3"),
    ("Item|Total|2026|2027; Rent|=C2+D2|1|900", "Total", "B2"),
    ("[A]; Item|Jan|Total; Rent|900|=B2*12; [B]; Pets|1; Total|=B1", "Total", "A!C2"),
  )
  with_listings(listing_of(grid), listing_of(grid.replace("900", "950")), () => {
    expect run_command("old new -t {name}").stdout
      .contains("What can reach {total} ({name})\n  [1] ")
  })
}

test "a total of several cells is reached if one of them is gone" with scenarios {
  (row, finding) = each(
    ("Total|=B1|n/a|=D1", "[1] C2 (Total): =C1 -> n/a"),
    ("Total|=B1|=C1|n/a", "[1] D2 (Total): =D1 -> n/a"),
    ("Total|=B1||=D1", "[1] old C2 (Total): =C1"),
    ("Total|=B1|=C1", "[1] old D2 (Total): =D1"),
  )
  with_listings(listing_of("a|1|2|3; Total|=B1|=C1|=D1"), listing_of("a|1|2|3; {row}"), () => {
    expect run_command("old new -t {each("Total", "B2:D2")}").stdout
      .contains("{finding}\n      at the total itself\n")
    expect run_command("old new -t B2").stdout.contains("none of the findings")
  })
}

test "a range of totals is reached by a row deleted inside it, but not beside it" with scenarios {
  with_listings(listing_of("a|1; b|2; c|3; d|4"), listing_of("a|1; b|2; d|4"), () => {
    expect run_command("old new -t B2:B3").stdout.contains("(c): 3\n      at the total itself")
    expect run_command("old new -t B1:B2").stdout.contains("none of the findings")
  })
}

test "a total that's typed over with text is still what its label stands for" with scenarios {
  before = listing_of("Code|Amount; 4010|900; Costs|=SUM(B2:B2); ; Income; 5010|70")
  after = listing_of("Code|Amount; 4010|900; Costs|1,500; ; Income; 5010|70")
  with_listings(before, after, () => {
    expect run_command("old new --total Costs --explain") == CommandResult {
      exit_code: 1,
      stdout: """
        Formulas replaced by typed values
          [1] B3 (Costs): =SUM(B2:B2) -> 1,500

        What can reach B3 (Costs)
          [1] B3 (Costs): =SUM(B2:B2) -> 1,500
              at the total itself

        1 finding. 0 formulas only followed moved cells.

        """,
    }
  })
}

test "a total that's cleared isn't left out for another with its label" with scenarios {
  before = listing_of("Rent|900; Total|=B1; ; Fees|70; Total|=B4")
  after = listing_of("Rent|900; Total; ; Fees|70; Total|=B4")
  with_listings(before, after, () => {
    expect run_command("old new --total Total") == CommandResult {
      exit_code: 1,
      stdout: """
        Removed cells
          [1] old B2 (Total): =B1

        What can reach B2 (Total)
          [1] old B2 (Total): =B1
              at the total itself

        What can reach B5 (Total)
          none of the findings

        1 finding. 0 formulas only followed moved cells.

        """,
    }
  })
}

test "a total that's moved along its row is still the one that its label means" with scenarios {
  before = listing_of("Item|Plan|Actual; Rent|900|910; Power|80|85; Costs|=SUM(B2:B3)")
  after = listing_of("Item|Plan|Actual; Rent|950|910; Power|80|85; Costs||=SUM(B2:B3)")
  with_listings(before, after, () => {
    expect run_command("old new --total Costs --explain") == CommandResult {
      exit_code: 1,
      stdout: """
        Changed inputs
          [1] B2 (Rent, Plan): 900 -> 950

        Added cells
          [2] C4 (Costs, Actual): =SUM(B2:B3)

        Removed cells
          [3] old B4 (Costs, Plan): =SUM(B2:B3)

        What can reach C4 (Costs)
          [1] B2 (Rent, Plan): 900 -> 950
              through C4
          [2] C4 (Costs, Actual): =SUM(B2:B3)
              at the total itself
          [3] old B4 (Costs, Plan): =SUM(B2:B3)
              at the total itself

        Amount of C4 (Costs, Actual): 0.00 -> 1030.00
          +980.00 [2] row 4 (Costs), added cells
          +50.00 [1] row 2 (Rent), changed inputs

        3 findings. 0 formulas only followed moved cells.

        """,
    }
  })
}

test "a name is refused if its total's cells have no new place" with scenarios {
  rest = each("Income; 5010||70", "Fees||70; Costs||=C3")
  before = listing_of("Rent|900|5; Costs|=B1; {rest}")
  with_listings(before, listing_of("Rent||5; Costs; {rest}"), () => {
    expect run_command("old new --total Costs") == CommandResult {
      exit_code: 2,
      stderr: "sheetdiff: new has no place for the total labeled Costs, which was at B2\n",
    }
  })
}
