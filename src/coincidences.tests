import ./edits { Copies }
import ./grids { book }
import ./report

// All that the report says before its changed inputs.
fn said_besides_inputs(before: Str, after: Str) -> Text {
  report.write(Copies(book(before), book(after)), []).text.cut_text("Changed inputs").0
}

test "departments don't trade places because a new number is the other's old one" {
  form = "Item|Jan|Feb; Sales; Rent|ONE; Subtotal|=SUM(B3:B3)|=SUM(C3:C3); "
    + "Admin; Rent|TWO; Subtotal|=SUM(B6:B6)|=SUM(C6:C6); Total|=B4+B7|=C4+C7"
  expect said_besides_inputs(
    form.replace("ONE", "600|400").replace("TWO", "300|700"),
    form.replace("ONE", "800|700").replace("TWO", "200|600"),
  ) == ""
}
