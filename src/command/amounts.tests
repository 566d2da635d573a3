// Runs the command with --explain.
import server/scenarios { CommandResult, run_command }
import ../grids { listing_of }
import ../main { with_listings }

test "each total's amounts come after what can reach it" with scenarios {
  summary = "[Summary]; Income|30000; Tax|=B1*0.2; Left over|=B1-B2-Budget!D5"
  before = "[Budget]; Item|Months|Monthly|Yearly; Rent|12|900|=B2*C2; Power|12|80|=B3*C3; "
    + "Heating|5|140|=B4*C4; Costs|||=SUM(D2:D4); {summary}"
  after = "[Budget]; Item|Monthly|Months|Yearly; Rent|950|12|=C2*B2; Power|80|12|900; "
    + "Heating|140|5|=C4*B4; Insurance|||420; Costs|||=SUM(D2:D4); "
    + summary.replace("0.2", "0.25").replace("D5", "D6")
  costs = """
    Amount of Budget!D6 (Costs, Yearly): 12460.00 -> 13000.00
      +600.00 [4] Budget: row 2 (Rent), changed inputs
      -60.00 [1] Budget: row 3 (Power), formulas replaced by typed values
      not counted: +420.00 Budget: row 5 (Insurance)
    """
  left_over = """
    Amount of Summary!B3 (Left over): 11540.00 -> 9500.00
      -1500.00 [2] Summary: row 2 (Tax), changed logic
      -600.00 [4] Budget: row 2 (Rent), changed inputs
      +60.00 [1] Budget: row 3 (Power), formulas replaced by typed values
      not counted: -420.00 Budget: row 5 (Insurance)
    """
  with_listings(listing_of(before), listing_of(after), () => {
    stdout = run_command("old new -t Costs -t Summary!A3:B3").stdout
      .replace("What can reach Summary", "{costs}\n\nWhat can reach Summary")
      .replace("6 findings.", "{left_over}\n\n6 findings.")
    expect run_command("old new -t Costs -t Summary!A3:B3 --explain")
      == CommandResult { exit_code: 1, stdout }
  })
}

test "an amount that can't be calculated says why" with scenarios {
  before = listing_of(
    `Rent|900||=SORT(B1:B2); Staff|0; Each|=B1/B2; Found|=VLOOKUP("Rent",A1:B2,2,0); `
      + "Yearly|=B4*12; Second|=D2"
  )
  with_listings(before, before.replace("B2 0", "B2 3"), () => {
    expect run_command("old new -t B3 -t B5 -t B6 -e") == CommandResult {
      exit_code: 1,
      stdout: """
        Changed inputs
          [1] B2 (Staff): 0 -> 3

        What can reach B3 (Each)
          [1] B2 (Staff): 0 -> 3
              through B3

        Amount of B3 (Each): can't be calculated, as old B3 divides by zero

        What can reach B5 (Yearly)
          [1] B2 (Staff): 0 -> 3
              through B4, then B5

        Amount of B5 (Yearly): can't be calculated, as B4 uses VLOOKUP

        What can reach B6 (Second)
          Any edit may reach it: D1 may spill, which can't be traced.

        Amount of B6 (Second): can't be calculated, as D1 may spill

        1 finding. 0 formulas only followed moved cells.

        """,
    }
  })
}

test "--explain is refused without a total" with scenarios {
  with_listings("A1 5", "A1 6", () => {
    result = run_command("old new {each("-e", "--explain")}")
    expect result.exit_code == 2 and result.stdout == ""
    expect result.stderr.contains("--explain needs a --total")
  })
}
