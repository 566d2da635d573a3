// Runs the command on the totals that mustn't be called safe, though no finding is traced to them.
import server/scenarios { CommandResult, run_command }
import ../grids { listing_of }
import ../main { with_listings }

test "a total that can't be traced in full is never called safe" with scenarios {
  rest = `; =INDIRECT("A1"); =Rate; =A2+A3`
  with_listings(listing_of("1{rest}"), listing_of("2{rest}"), () => {
    expect run_command("old new -t A4").stdout.contains("""
      What can reach A4
        Any edit may reach it: A2 uses INDIRECT, which can't be traced, and nor can 1 other formula.

      1 finding.
      """)
  })
}

test "a total isn't safe if its function reads more cells than its last range names"
    with scenarios {
  total = each(
    `SUM(SUMIF(A1:A3,{"a","b"},B1))`,
    `LOOKUP("b",A1:A3,B1)`,
    `SUMIF(A1:A3,"b",INDEX(B1,1))`,
    `SUMIF(INDEX(A1:A3,0),"b",B1)`,
  )
  rest = "c|3; t|={total}"
  with_listings(listing_of("a|1; b|2; {rest}"), listing_of("a|1; b|7; {rest}"), () => {
    expect run_command("old new -t t").stdout.contains("Any edit may reach it")
  })
}

test "a total isn't safe if it may depend on the order of cells that changed places"
    with scenarios {
  rest = "; [B]; x|3; y|4; Weighted|=SUMPRODUCT(A!B1:B2,B1:B2); Plain|=SUM(A!B1:B2)"
  with_listings(listing_of("[A]; a|1; b|2{rest}"), listing_of("[A]; b|2; a|1{rest}"), () => {
    expect run_command("old new -t Weighted -t Plain").stdout.contains("""
      What can reach B!B3 (Weighted)
        The new layout may reach it: B!B3 reads cells that changed places.

      What can reach B!B4 (Plain)
        none of the findings
      """)
  })
}

test "a new layout reaches a SUM of ranges' products, and a count of blank cells" with scenarios {
  (before, after) = each(
    (
      "a|1; b|2; [B]; x|3; y|4; t|=SUM(A!B1:B2*B1:B2)",
      "b|2; a|1; [B]; x|3; y|4; t|=SUM(A!B1:B2*B1:B2)",
    ),
    (`a|1; b|2; t|=COUNTIF(B1:B2,"<>1")`, `a|1; ; b|2; t|=COUNTIF(B1:B3,"<>1")`),
    ("; a|1; t|=ROWS(B1:B2)", "a|1; t|=ROWS(B1:B1)"),
  )
  with_listings(listing_of("[A]; {before}"), listing_of("[A]; {after}"), () => {
    expect run_command("old new -t t").stdout.contains("The new layout may reach it")
  })
}

test "a total that reads a what-if table isn't called safe" with scenarios {
  before = listing_of(
    `Price|10; Units|100; Sales|=B1*B2; ; |=B3; 12|{=TABLE(,B1)}; 15|{=TABLE(,B1)}; ; `
      + `Best|=MAX(B6:B7)`
  )
  after = listing_of(
    `Price|10; Units|500; Sales|=B1*B2; ; |=B3; 12|{=TABLE(,B1)}; 15|{=TABLE(,B1)}; ; `
      + `Best|=MAX(B6:B7)`
  )
  with_listings(before, after, () => {
    expect run_command("old new --total Best") == CommandResult {
      exit_code: 1,
      stdout: """
        Changed inputs
          [1] B2 (Units): 100 -> 500

        What can reach B9 (Best)
          Any edit may reach it: B6 uses TABLE, which can't be traced, and nor can 1 other formula.

        1 finding. 0 formulas only followed moved cells.

        """,
    }
  })
}

test "a total that reads a cell that a formula may spill into isn't called safe" with scenarios {
  before = listing_of(
    "Rent|900||=SORT(B1:B3); Power|75; Phones|40; ; Largest|=D3; "
      + `Utilities|=ROUND(SUM(B2:B3),0)+VLOOKUP("Power",A2:B3,2,FALSE)`
  )
  with_listings(before, before.replace("900", "950"), () => {
    expect run_command("old new --total Largest --total Utilities") == CommandResult {
      exit_code: 1,
      stdout: """
        Changed inputs
          [1] B1 (Rent): 900 -> 950

        What can reach B5 (Largest)
          Any edit may reach it: D1 may spill, which can't be traced.

        What can reach B6 (Utilities)
          none of the findings

        1 finding. 0 formulas only followed moved cells.

        """,
    }
  })
}

test "a total isn't safe if it may mean its own row of a column" with scenarios {
  before =
    listing_of("[Data]; Rent|900; Power|75; Phones|40; [Summary]; Title; Pick|=ROUND(Data!B:B,0)")
  after =
    listing_of("[Data]; Rent|900; Power|75; Phones|40; [Summary]; ; Title; Pick|=ROUND(Data!B:B,0)")
  with_listings(before, after, () => {
    expect run_command("old new --total Pick") == CommandResult {
      stdout: """
        What can reach Summary!B3 (Pick)
          Any edit may reach it: Summary!B3 may spill, which can't be traced.

        0 findings. 0 formulas only followed moved cells.

        """,
    }
  })
}

test "a spill counts in either copy, and in the total's own range" with scenarios {
  (was, now, total, reason) = each(
    ("=SORT(B1:B2)", "7", "t", "old C1 may spill"),
    ("=SORT(B1:B2)", "", "t", "old C1 may spill"),
    ("7", "=SORT(B1:B2)", "t", "C1 may spill"),
    ("=SORT(B1:B2)", "=SORT(B1:B2)", "B2:C2", "C1 may spill"),
    ("=SORT(B1:B2)", "7", "B2:C2", "old C1 may spill"),
    ("=B1:B2*2", "=B1:B2*2", "t", "C1 may spill"),
    ("=B1:B2*2", "=B1:B2*2", "C1", "C1 uses a range outside a function"),
  )
  rest = "; b|2; c|=C2; t|=B3"
  with_listings(listing_of("a|1|{was}{rest}"), listing_of("a|1|{now}{rest}"), () => {
    expect run_command("old new -t {total}").stdout
      .contains("  Any edit may reach it: {reason}, which can't be traced.\n")
  })
}

test "a total isn't safe if it weighs rows that changed places by a typed array" with scenarios {
  value = `B5 =SUMPRODUCT(B1:B4,{1;2;3;4})`
  before = listing_of("Bolt|12; Nut|5; Pin|2; Cap|9; Value") + value
  after = listing_of("Bolt|12; Pin|2; Nut|5; Cap|9; Value") + value
  with_listings(before, after, () => {
    expect run_command("old new --total Value") == CommandResult {
      exit_code: 0,
      stdout: """
        Layout
          old row 2 (Nut) moved to row 3

        What can reach B5 (Value)
          The new layout may reach it: B5 reads cells that changed places.

        0 findings. 0 formulas only followed moved cells.

        """,
    }
  })
}
