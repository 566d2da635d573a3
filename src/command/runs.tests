// Runs the command on runs of sheets.
import server/scenarios { CommandResult, run_command }
import ../grids { listing_of }
import ../main { with_listings }

const quarter = "[Jan]; Item; Rent|900; Power|75; [Feb]; Item; Rent|910; Power|70; "
  + "[Mar]; Item; Rent|920; Power|65"

test "a run of sheets is flagged and traced on each of them" with scenarios {
  before = "[Summary]; Quarter|=SUM(Jan:Mar!B2:B3); {quarter}; [Apr]; Item; Rent|930; Power|60"
  after = before.replace("|75", "|85").replace("|70", "|70; Travel|50") + "; Legal|20"
  with_listings(listing_of(before), listing_of(after), () => {
    expect run_command("old new --total Quarter") == CommandResult {
      exit_code: 1,
      stdout: """
        Layout
          Feb: row 4 (Travel) inserted
          Apr: row 4 (Legal) inserted

        Ranges to check
          [1] Summary!B1 (Quarter): =SUM(Jan:Mar!B2:B3)
              Feb!B2:B3 leaves out row 4 (Travel), inserted at its edge

        Changed inputs
          [2] Jan!B3 (Power): 75 -> 85

        Added cells
          [3] Feb!A4: Travel
          [4] Feb!B4 (Travel): 50
          [5] Apr!A4: Legal
          [6] Apr!B4 (Legal): 20

        What can reach Summary!B1 (Quarter)
          [1] Summary!B1 (Quarter): =SUM(Jan:Mar!B2:B3)
              at the total itself
          [2] Jan!B3 (Power): 75 -> 85
              through Summary!B1
          Any edit may reach it: Summary!B1 uses a run of sheets, which can't be traced.

        6 findings. 0 formulas only followed moved cells.

        """,
    }
  })
}

test "a run follows its rows, and an end that's renamed" with scenarios {
  before = "[Summary]; Quarter|=SUM(Jan:Mar!B2:B3); {quarter}"
  after = before.replace("Jan", "January").replace("Item", "; Item").replace("B2:B3", "B3:B4")
  with_listings(listing_of(before), listing_of(after), () => {
    expect run_command("old new") == CommandResult {
      stdout: """
        Layout
          sheet Jan renamed to January

        0 findings. 1 formula only followed moved cells.

        """,
    }
  })
}

test "a run that failed to follow on one of its sheets has changed" with scenarios {
  before = "[Summary]; Power|=SUM(Jan:Mar!B3); {quarter}"
  with_listings(listing_of(before), listing_of(before.replace("[Feb]", "[Feb];")), () => {
    expect run_command("old new") == CommandResult {
      exit_code: 1,
      stdout: """
        Changed logic
          [1] Summary!B1 (Power): =SUM(Jan:Mar!B3) -> =SUM(Jan:Mar!B3)
              old Feb!B3 is now Feb!B4

        1 finding. 0 formulas only followed moved cells.

        """,
    }
  })
}

test "a run that has lost a sheet is a range to check, and its total is never safe" with scenarios {
  before = "[Summary]; t|=SUM(Jan:Mar!B9); {quarter}"
  with_listings(listing_of(before), listing_of(before.replace("Jan:", "Feb:")), () => {
    expect run_command("old new").stdout.starts_with("""
      Ranges to check
        [1] Summary!B1 (t): =SUM(Feb:Mar!B9)
            Feb:Mar!B9 no longer covers old sheet Jan
      """)
  })
}

test "a total isn't safe even if its run is down to one sheet" with scenarios {
  before = listing_of("[Summary]; t|=SUM(Start:Jan!B1); [Start]; [Jan]; a|1")
  with_listings(before, listing_of("[Summary]; t|=SUM(Jan!B1); [Jan]; a|1"), () => {
    expect run_command("old new -t t").stdout.contains("uses a run of sheets")
  })
}

test "a run is flagged for a cell that's pasted to a new sheet, or from one that's gone"
    with scenarios {
  year = "[Y]; t|=SUM(Jan:Mar!B1:B2); u|=CELL; [Jan]; a|1"
  apart = listing_of("{year.replace("CELL", "Notes!B3")}; [Mar]; a|2; [Notes]; n|5; ; m|70")
  within = listing_of("{year.replace("CELL", "Feb!B1")}; [Feb]; |70; [Mar]; a|2; [Notes]; n|5; ; m")
  with_listings(apart, within, () => {
    gained = run_command("old new -t t -e").stdout
    expect gained.contains("Jan:Mar!B1:B2 now also covers old Notes!B3, which was pasted to Feb!B1")
    expect gained.contains(": 3.00 -> 73.00\n  +70.00 [1] Y: row 1 (t), ranges to check\n")

    lost = run_command("new old -t t -e").stdout
    expect lost.contains("Jan:Mar!B1:B2 no longer covers old Feb!B1, which was pasted to Notes!B3")
    expect lost.contains(": 73.00 -> 3.00\n  -70.00 [1] Y: row 1 (t), ranges to check\n")
  })
}

test "a run's empty sheets get no warning if another of its sheets has cells" with scenarios {
  (was, now) = each(("a|1; b|2", "a|1; ; b|2"), ("a|1; b|2", "|a|1; |b|2"))
  range = if now.starts_with("a") { "B1:B3" } else { "C1:C2" }
  before = listing_of("[Year]; t|=SUM(Start:End!B1:B2); [Start]; [Jan]; {was}; [End]")
  after = listing_of("[Year]; t|=SUM(Start:End!{range}); [Start]; [Jan]; {now}; [End]")
  with_listings(before, after, () => {
    expect run_command("old new")
      == CommandResult { stdout: "0 findings. 1 formula only followed moved cells.\n" }
  })
}

test "a run that's pointed at other blank rows is still flagged" with scenarios {
  (january, warned) = each(("a|1; b|2", "Jan"), ("", "Start Jan End"))
  before =
    listing_of("[Year]; t|=SUM(Start:End!B1:B2); [Start]; [Jan]; {january}; [End]; [Notes]; x")
  details =
    warned.words().map(sheet => "      {sheet}!B1:B9 was {sheet}!B1:B2, though no row has moved\n")
  with_listings(before, before.replace("B1:B2", "B1:B9"), () => {
    expect run_command("old new").stdout
      == "Ranges to check\n  [1] Year!B1 (t): =SUM(Start:End!B1:B9)\n{details.join("")}\n"
        + "1 finding. 0 formulas only followed moved cells.\n"
  })
}

test "a run is flagged for a sheet that's moved out of it" with scenarios {
  before =
    listing_of("[Jan]; Rent|900; [Feb]; Rent|910; [Mar]; Rent|920; [Year]; Spend|=SUM(Jan:Mar!B1)")
  after =
    listing_of("[Jan]; Rent|900; [Mar]; Rent|920; [Feb]; Rent|910; [Year]; Spend|=SUM(Jan:Mar!B1)")
  with_listings(before, after, () => {
    expect run_command("old new --total Spend --explain") == CommandResult {
      exit_code: 1,
      stdout: """
        Ranges to check
          [1] Year!B1 (Spend): =SUM(Jan:Mar!B1)
              Jan:Mar!B1 no longer covers old sheet Feb

        What can reach Year!B1 (Spend)
          [1] Year!B1 (Spend): =SUM(Jan:Mar!B1)
              at the total itself
          Any edit may reach it: Year!B1 uses a run of sheets, which can't be traced.

        Amount of Year!B1 (Spend): 2730.00 -> 1820.00
          -910.00 [1] Year: row 1 (Spend), ranges to check

        1 finding. 0 formulas only followed moved cells.

        """,
    }
  })
}
