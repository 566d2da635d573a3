import random { Rng }
import ./grids { report_of }
import ./trials { seeds }

// All that the report says before its changed inputs.
fn said_besides_inputs(before: Str, after: Str) -> Text {
  report_of(before, after).cut_text("Changed inputs").0
}

test "departments don't trade places because a new number is the other's old one" {
  form = "Item|Jan|Feb; Sales; Rent|ONE; Subtotal|=SUM(B3:B3)|=SUM(C3:C3); "
    + "Admin; Rent|TWO; Subtotal|=SUM(B6:B6)|=SUM(C6:C6); Total|=B4+B7|=C4+C7"
  expect said_besides_inputs(
    form.replace("ONE", "600|400").replace("TWO", "300|700"),
    form.replace("ONE", "800|700").replace("TWO", "200|600"),
  ) == ""
}

const items: List<Text> = ["Rent", "Power", "Phones"]
const months: List<Text> = ["B", "C"]

// Each department has the first few items, with any round numbers. The first may have a new item.
fn budget(edit rng: Rng, sizes: [Int], columns: [Text], has_new_item: Bool) -> Text {
  var rows: List<Text> = ["Item|Jan|Feb"], subtotals = List<Int>()
  for nth, size in sizes {
    rows.push("Department {nth}")
    first = rows.size + 1
    var labels = copy items[..size]
    if has_new_item and nth == 0 and size > 1 { labels.insert(1, "Travel") }
    for label in labels {
      rows.push("{label}|{columns.map(_ => "{100 * rng.between(1, 4)}").join("|")}")
    }

    sums = columns.map(column => "=SUM({column}{first}:{column}{rows.size})")
    rows.push("Subtotal|{sums.join("|")}")
    subtotals.push(rows.size)
  }

  sums = columns.map(column => "={subtotals.map(row => "{column}{row}").join("+")}")
  "{rows.join("; ")}; Total|{sums.join("|")}"
}

test "whatever numbers are retyped, no formula is called changed or flagged" {
  // In seed 16033, an item has both of its neighbor's old numbers.
  var rng = random.new(if each(true, false) { each(0..seeds) } else { 16033 })
  sizes = List.filled_by(rng.between(2, 4), _ => rng.between(1, items.size))
  columns = months[..each(1, 2)]
  before = budget(edit rng, sizes, columns, has_new_item: false)
  after = budget(edit rng, sizes, columns, has_new_item: each(false, true))
  text = report_of(before, after)
  expect not text.contains("Changed logic") and not text.contains("Ranges to check")
}
