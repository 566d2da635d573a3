// Tries every open range of a small table, such as B2:B, B2:D and B2:2, while lines come and go.
import ./address { Axis, Line }
import ./grids { report_of }

// The ids of a table's lines, in order. The range starts at the line `start`, and runs on along
// `axis`. Across that, it's from the line `side` to the line `other_side`.
data Table {
  axis: Axis,
  along: List<Int>,
  across: List<Int>,
  start: Int,
  side: Int,
  other_side: Int,
}

fn line_of(lines: [Int], id: Int) -> Line { 1 + (lines.find(id) else panic("no end is deleted")) }

fn Table.range(self) -> Text {
  start = @axis.line_name(line_of(@along, @start))
  (one, other) = (line_of(@across, @side), line_of(@across, @other_side))
  (near, far) = (@axis.other().line_name(min(one, other)), @axis.other().line_name(max(one, other)))
  if @axis is :rows { "{near}{start}:{far}" } else { "{start}{near}:{far}" }
}

fn Table.grid(self) -> Text {
  (rows, columns) = if @axis is :rows { (@along, @across) } else { (@across, @along) }
  cells = rows.map(row => columns.map(column => "{100 * row + column}").join("|"))
  "[Data]; {cells.join("; ")}; [Summary]; Total|=SUM(Data!{@range()})"
}

fn any_table() -> Table {
  side = each(1, 2)
  lines: List<Int> = [1, 2, 3, 4]
  Table {
    axis: each(Axis.all),
    along: lines,
    across: lines,
    start: each(1..=3),
    side,
    other_side: each(side, 3),
  }
}

test "a new line is flagged just before an open range, and reaches its total anywhere after" {
  before = any_table()
  var after = copy before
  at = each(0..=4)
  after.along.insert(at, 9)
  if each(true, false) { after.across.insert(0, 8) }

  (findings, some(reach)) =
    report_of(before.grid(), after.grid(), "Total").cut_text("What can reach") else panic("a total")
  expect not findings.contains("Changed logic") and not reach.contains("Any edit")
  expect findings.contains("Data!{after.range()} leaves out {before.axis.noun}")
    == (at == before.start - 1)
  expect reach.contains("through Summary!B1") == (at >= before.start)
}

test "an open range follows whichever line is moved or deleted" {
  before = any_table()
  var after = copy before
  (from, to) = (each(0..4), each(0..4))
  match each(0..3) {
    0 => after.along.insert(to, after.along.remove(from))
    1 => after.across.insert(to, after.across.remove(from))
    else => if after.along.remove(from) == before.start { after.start += 1 }
  }

  expect not report_of(before.grid(), after.grid(), "Total").contains("Changed logic")
}

test "an open range that's pointed at another start has changed" {
  before = any_table()
  after = Table { ..before, start: each(1..=4) }
  expect report_of(before.grid(), after.grid(), "Total").contains("Changed logic")
    == (after.start != before.start)
}
