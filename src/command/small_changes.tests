// Runs the command with --ignore-below.
import server/scenarios { CommandResult, run_command }
import ../grids { listing_of }
import ../main { with_listings }

test "changes below the amount are counted, and not listed" with scenarios {
  before = listing_of("Item|Amount; Rent|900.004; Power|80; Water|30.5; Costs|=SUM(B2:B4)")
  after = listing_of("Item|Amount; Rent|900; Power|95; Water|31; Costs|=SUM(B2:B4)")
  with_listings(before, after, () => {
    expect run_command("old new --ignore-below 1") == CommandResult {
      exit_code: 1,
      stdout: """
        Changed inputs
          [1] B3 (Power, Amount): 80 -> 95

        1 finding. 0 formulas only followed moved cells. 2 small changes ignored.

        """,
    }
  })
}

test "copies with only small changes exit with 0" with scenarios {
  before = listing_of("Item|Amount; Rent|900.004; Power|80; Costs|=SUM(B2:B3)")
  after = listing_of("Item|Amount; Rent|900; Power|80; Costs|=SUM(B2:B3)")
  with_listings(before, after, () => {
    expect run_command("old new --ignore-below 0.01") == CommandResult {
      exit_code: 0,
      stdout: """
        0 findings. 0 formulas only followed moved cells. 1 small change ignored.

        """,
    }
  })
}

test "a change is compared exactly, up or down" with scenarios {
  before = listing_of("Item|Amount; Rate|0.3; Refund|-0.06; Rounding|-0.04; Fee|2E3; Rent|900")
  after = listing_of("Item|Amount; Rate|0.2; Refund|0.06; Rounding|0.04; Fee|2000.09; Rent|900")
  with_listings(before, after, () => {
    expect run_command("old new --ignore-below 0.1") == CommandResult {
      exit_code: 1,
      stdout: """
        Changed inputs
          [1] B2 (Rate, Amount): 0.3 -> 0.2
          [2] B3 (Refund, Amount): -0.06 -> 0.06

        2 findings. 0 formulas only followed moved cells. 2 small changes ignored.

        """,
    }
  })
}

test "text, arithmetic, logic and cells that came or went are never small" with scenarios {
  before = listing_of(
    "Item|Amount|Code; Rent|900|'10; Power|=80+5|P; Water|30|W; Stamps|0.4|S; "
      + "Tips||T; Costs|=SUM(B2:B6); Tax|=B7*0.2"
  )
  after = listing_of(
    "Item|Amount|Code; Rent|900|'10.5; Power|=80+5.5|P; Water|30|W; Stamps||S; "
      + "Tips|0.3|T; Costs|1015.5; Tax|=B7*0.21"
  )
  with_listings(before, after, () => {
    expect run_command("old new --ignore-below 1") == CommandResult {
      exit_code: 1,
      stdout: """
        Formulas replaced by typed values
          [1] B7 (Costs, Amount): =SUM(B2:B6) -> 1015.5

        Changed logic
          [2] B8 (Tax, Amount): =B7*0.2 -> =B7*0.21

        Changed inputs
          [3] C2 (Rent): '10 -> '10.5
          [4] B3 (Power, Amount): =80+5 -> =80+5.5

        Added cells
          [5] B6 (Tips, Amount): 0.3

        Removed cells
          [6] old B5 (Stamps, Amount): 0.4

        6 findings. 0 formulas only followed moved cells.

        """,
    }
  })
}

test "a change is small in a row that was pushed along too" with scenarios {
  before = listing_of("Item|Amount; Rent|900; Power|80; Water|30; Costs|=SUM(B2:B4); Area|120.4")
  after =
    listing_of("Item|Amount; Rent|900; Power|80; Water|30; Stamps|0.5; Costs|=SUM(B2:B4); Area|120")
  with_listings(before, after, () => {
    expect run_command("old new --ignore-below 1") == CommandResult {
      exit_code: 1,
      stdout: """
        Layout
          row 5 (Stamps) inserted

        Ranges to check
          [1] B6 (Costs, Amount): =SUM(B2:B4)
              B2:B4 leaves out row 5 (Stamps), inserted at its edge

        Added cells
          [2] A5: Stamps
          [3] B5 (Stamps, Amount): 0.5

        3 findings. 0 formulas only followed moved cells. 1 small change ignored.

        """,
    }
  })
}

test "a small change that doesn't reach a total leaves its section alone" with scenarios {
  before = listing_of("Item|Amount; Area|120.4; Rent|900; Power|80; Costs|=SUM(B3:B4)")
  after = listing_of("Item|Amount; Area|120; Rent|950; Power|80; Costs|=SUM(B3:B4)")
  with_listings(before, after, () => {
    expect run_command("old new --total Costs --explain --ignore-below 1") == CommandResult {
      exit_code: 1,
      stdout: """
        Changed inputs
          [1] B3 (Rent, Amount): 900 -> 950

        What can reach B5 (Costs)
          [1] B3 (Rent, Amount): 900 -> 950
              through B5

        Amount of B5 (Costs, Amount): 980.00 -> 1030.00
          +50.00 [1] row 3 (Rent), changed inputs

        1 finding. 0 formulas only followed moved cells. 1 small change ignored.

        """,
    }
  })
}

test "a total that a small change moved says so, and the exit code is still 0" with scenarios {
  before = listing_of("Rate|0.2; Income|30000; Tax|=B1*B2")
  with_listings(before, before.replace("0.2", "0.25"), () => {
    expect run_command("old new -t Tax -e --ignore-below 1") == CommandResult {
      stdout: """
        What can reach B3 (Tax)
          It may have changed: 1 small change can reach it.

        Amount of B3 (Tax): 6000.00 -> 7500.00
          +1500.00 small changes

        0 findings. 0 formulas only followed moved cells. 1 small change ignored.

        """,
    }

    expect run_command("old new -t Tax -e --ignore-below 0") == run_command("old new -t Tax -e")
  })
}

test "an amount that isn't a plain number, zero or more, is refused" with scenarios {
  with_listings("A1 900", "A1 901", () => {
    result = run_command("old new --ignore-below{each(" 5%", " -1", " -x", " one", "=", "")}")
    expect result.exit_code == 2 and result.stdout == ""
    expect result.stderr.contains("--ignore-below")
  })
}
