// Runs the command on identical rows and columns, which keep their places unless a move shows.
import server/scenarios { CommandResult, run_command }
import ../grids { listing_of }
import ../main { with_listings }

test "a sum that's cut short of one of two identical rows has changed" with scenarios {
  before = listing_of(
    "Rent|900; Power|80; Phones|50; Sales total|=SUM(B1:B3); Travel|300; Phones|50; "
      + "Legal|200; Admin total|=SUM(B5:B7)"
  )
  after = listing_of(
    "Rent|900; Power|80; Phones|50; Sales total|=SUM(B1:B2); Travel|300; Phones|50; "
      + "Legal|200; Admin total|=SUM(B5:B7)"
  )
  with_listings(before, after, () => {
    expect run_command("old new --total 'Admin total'") == CommandResult {
      exit_code: 1,
      stdout: """
        Changed logic
          [1] B4 (Sales total): =SUM(B1:B3) -> =SUM(B1:B2)

        What can reach B8 (Admin total)
          none of the findings

        1 finding. 0 formulas only followed moved cells.

        """,
    }
  })
}

test "a formula that's pointed at an identical row has changed" with scenarios {
  before = listing_of(
    "Rent|900; Power|80; Phones|50; Sales total|=SUM(B1:B3); Travel|300; Phones|50; "
      + "Legal|200; Admin total|=SUM(B5:B7); VAT|=B3*0.2"
  )
  after = listing_of(
    "Rent|900; Power|80; Phones|50; Sales total|=SUM(B1:B3); Travel|300; Phones|50; "
      + "Legal|200; Admin total|=SUM(B5:B7); VAT|=B6*0.2"
  )
  with_listings(before, after, () => {
    expect run_command("old new --total VAT") == CommandResult {
      exit_code: 1,
      stdout: """
        Changed logic
          [1] B9 (VAT): =B3*0.2 -> =B6*0.2

        What can reach B9 (VAT)
          [1] B9 (VAT): =B3*0.2 -> =B6*0.2
              at the total itself

        1 finding. 0 formulas only followed moved cells.

        """,
    }
  })
}

test "a formula that's pointed at an identical row has changed, even with no sum" with scenarios {
  before = listing_of("North; Rate|0.2; Sales|900; Tax|=B3*B2; South; Rate|0.2; Sales|500")
  after = listing_of("North; Rate|0.2; Sales|900; Tax|=B3*B6; South; Rate|0.2; Sales|500")
  with_listings(before, after, () => {
    expect run_command("old new --total Tax") == CommandResult {
      exit_code: 1,
      stdout: """
        Changed logic
          [1] B4 (Tax): =B3*B2 -> =B3*B6

        What can reach B4 (Tax)
          [1] B4 (Tax): =B3*B2 -> =B3*B6
              at the total itself

        1 finding. 0 formulas only followed moved cells.

        """,
    }
  })
}

test "identical rows may read their own cells, and be pushed along" with scenarios {
  before = listing_of(
    "Item|Jan|Feb|Year; Rent|900|910|=SUM(B2:C2); Power|80|85|=SUM(B3:C3); "
      + "Contingency|100|100|=SUM(B4:C4); Sales total|||=SUM(D2:D4); Travel|300|320|=SUM(B6:C6); "
      + "Legal|200|210|=SUM(B7:C7); Contingency|100|100|=SUM(B8:C8); Admin total|||=SUM(D6:D8)"
  )
  after = listing_of(
    "Draft; Item|Jan|Feb|Year; Rent|900|910|=SUM(B3:C3); Power|80|85|=SUM(B4:C4); "
      + "Contingency|100|100|=SUM(B5:C5); Sales total|||=SUM(D3:D4); Travel|300|320|=SUM(B7:C7); "
      + "Legal|200|210|=SUM(B8:C8); Contingency|100|100|=SUM(B9:C9); Admin total|||=SUM(D7:D9)"
  )
  with_listings(before, after, () => {
    expect run_command("old new") == CommandResult {
      exit_code: 1,
      stdout: """
        Layout
          row 1 (Draft) inserted

        Changed logic
          [1] D6 (Sales total, Year), was D5: =SUM(D2:D4) -> =SUM(D3:D4)
              old D2:D4 is now D3:D5

        Added cells
          [2] A1: Draft

        2 findings. 7 formulas only followed moved cells.

        """,
    }
  })
}

test "a formula that's pointed at an identical column has changed" with scenarios {
  before = listing_of("North|Rate|Tax|South|Rate|Staff; 900|0.2|=A2*B2|500|0.2|12")
  after = listing_of("North|Rate|Tax|South|Rate|Staff; 900|0.2|=A2*E2|500|0.2|12")
  with_listings(before, after, () => {
    expect run_command("old new") == CommandResult {
      exit_code: 1,
      stdout: """
        Changed logic
          [1] C2 (Tax): =A2*B2 -> =A2*E2

        1 finding. 0 formulas only followed moved cells.

        """,
    }
  })
}

test "one of two identical rows is followed if its move shows" with scenarios {
  before = listing_of("North; Rate|0.2; Sales|900; Tax|=B3*B2; South; Rate|0.2; Sales|500")
  after = listing_of("North; Sales|900; Tax|=B2*B7; South; Rate|0.2; Sales|500; Rate|0.2")
  with_listings(before, after, () => {
    expect run_command("old new --total Tax") == CommandResult {
      exit_code: 0,
      stdout: """
        Layout
          old row 2 (Rate) moved to row 7

        What can reach B3 (Tax)
          none of the findings

        0 findings. 1 formula only followed moved cells.

        """,
    }
  })
}

test "rows that differ are followed when they trade places" with scenarios {
  before = listing_of("North; Low rate|0.1; Sales|900; Tax|=B3*B2; South; High rate|0.2; Sales|500")
  after = listing_of("North; High rate|0.2; Sales|900; Tax|=B3*B6; South; Low rate|0.1; Sales|500")
  with_listings(before, after, () => {
    expect run_command("old new") == CommandResult {
      exit_code: 0,
      stdout: """
        Layout
          old row 2 (Low rate) moved to row 6
          old row 6 (High rate) moved to row 2

        0 findings. 1 formula only followed moved cells.

        """,
    }
  })
}

test "a moved row that has its old number has kept its place" with scenarios {
  before = listing_of(
    "[Budget]; Rent|900; Phones|50; Power|75; Travel|300; Phones|50; Legal|200; Audit|120; "
      + "VAT|=B2*0.2; [Quotes]; Rent|880; Power|70; Phones|45"
  )
  after = listing_of(
    "[Budget]; Rent|900; Power|75; Travel|300; Phones|50; Legal|200; Phones|50; Audit|120; "
      + "VAT|=B6*0.2; [Quotes]; Phones|45; Power|70; Rent|880"
  )
  with_listings(before, after, () => {
    expect run_command("old new --total VAT") == CommandResult {
      stdout: """
        Layout
          Budget: old row 2 (Phones) moved to row 6
          Quotes: old row 1 (Rent) moved to row 3
          Quotes: row 2 (Power) kept its place while others moved past it

        What can reach Budget!B8 (VAT)
          none of the findings

        0 findings. 1 formula only followed moved cells.

        """,
    }
  })
}
