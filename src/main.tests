// These tests run the real main on a simulated machine. Here are the report's outline, the exit
// codes and what's refused. Each other subject has a file in command/.
import server/scenarios { CommandResult, run_command }
import ./grids { listing_of }

pub fn with_listings(before: Str, after: Str, scene: fn()) {
  scenarios.run(main, autostart: false, files: [("old", before), ("new", after)], scene)
}

test "every kind of edit is reported" with scenarios {
  before = listing_of(
    "Item|Qty|Cost; Rent|12|=B2*900; Gym|12|=B3*30; Food|52|=B4*80; Tax|1|=B5; Fun|2|=B3; Car|1|=B7"
  )
  after = listing_of(
    "Item|Qty|Cost; Tax|1|=B5; Pets|4; Rent|13|=B4*900; Food|52|4160; Fun|2|=#REF!; Car|1|=B7"
  )
  with_listings(before, after, () => {
    expect run_command("old new") == CommandResult {
      exit_code: 1,
      stdout: """
        Layout
          old row 3 (Gym) deleted
          old row 5 (Tax) moved to row 2
          row 3 (Pets) inserted

        Formulas replaced by typed values
          [1] C5 (Food, Cost), was C4: =B4*80 -> 4160

        Changed logic
          [2] C2 (Tax, Cost), was C5: =B5 -> =B5
              old B5 is now B2
          [3] C6 (Fun, Cost): =B3 -> =#REF!
              old B3 was deleted

        Changed inputs
          [4] B4 (Rent, Qty), was B2: 12 -> 13

        Added cells
          [5] A3: Pets
          [6] B3 (Pets, Qty): 4

        Removed cells
          [7] old A3: Gym
          [8] old B3 (Gym, Qty): 12
          [9] old C3 (Gym, Cost): =B3*30

        9 findings. 1 formula only followed moved cells.

        """,
    }
  })
}

test "copies that only differ by a shift exit with 0" with scenarios {
  with_listings("A1 5\nA2 =A1*2", "B3 5\nB4 =B3*2", () => {
    expect run_command("old new")
      == CommandResult { stdout: "0 findings. 1 formula only followed moved cells.\n" }
  })
}

test "an empty listing is an empty workbook" with scenarios {
  with_listings("", "A1 5", () => {
    expect run_command("old old").exit_code == 0
    expect run_command("old new").stdout.contains("[1] A1: 5")
    expect run_command("new old").stdout.contains("[1] old A1: 5")
  })
}

test "a listing can't send commands to the terminal" with scenarios {
  with_listings("A1 a", "A1 \u{1b}[2J", () => {
    expect run_command("old new").stdout.contains("a -> \u{fffd}[2J")
  })
}

test "trouble exits with 2, and prints no report" with scenarios {
  with_listings("A1 5", "A1 5\nA1 6", () => {
    expect run_command("old new")
      == CommandResult { exit_code: 2, stderr: "sheetdiff: new:2: A1 is listed twice\n" }
    expect run_command("old x")
      == CommandResult { exit_code: 2, stderr: "sheetdiff: \"x\": no such file or folder\n" }
    expect run_command("old old -t Net")
      == CommandResult { exit_code: 2, stderr: "sheetdiff: old has no total at or labeled Net\n" }
    expect run_command("old").exit_code == 2
  })
}

test "a listing with CR line endings is refused, even if it begins with a comment" with scenarios {
  with_listings("# Budget\rA1 5\rA2 =A1*2\r", "# Budget\rA1 5\rA2 7\r", () => {
    expect run_command("old new")
      == CommandResult { exit_code: 2, stderr: "sheetdiff: old:1: a line has to end with LF\n" }
  })
}

test "a cell that's listed again is refused at its own line, counting comments" with scenarios {
  with_listings("A1 Rent\nB1 900\n", "A1 Rent\nB1 900\n# again\nB1 950\n", () => {
    expect run_command("old new")
      == CommandResult { exit_code: 2, stderr: "sheetdiff: new:4: B1 is listed twice\n" }
  })
}
