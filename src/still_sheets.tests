// Tries every edit of a reference to a small sheet on which nothing else has changed.
import ./address { Area, Axis, Line, Place, Span }
import ./grids { copies_of_listings, report_on }

// Each x is a line that holds something.
const sheets: List<Text> = ["xx.x..", ".x..x.", "......"]

fn any_area(axis: Axis, size: Int) -> Area {
  first = each(1..=size)
  last = each(first..=size + 1)
  span = Span.between(first, if last > size { axis.last_line } else { last })
  area = Area.of_place(Place { sheet: 0, row: 2, column: 2 }).with_span(axis, span)
  if last > size and each(true, false) { Area { ..area, open_axis: axis } } else { area }
}

fn listed(axis: Axis, used: [Line], area: Area) -> Text {
  cells = used.map(line => if axis is :rows {
    "B{line} {line}"
  } else {
    "{axis.line_name(line)}2 {line}"
  })

  "[Data]\n{cells.join("\n")}\n[Summary]\nA1 =INDEX(Data!{area.name()},1)"
}

test "where no line has moved, every edit of a reference is the right finding" {
  (axis, sheet) = (each(Axis.all), each(sheets))
  (was, now) = (any_area(axis, sheet.size), any_area(axis, sheet.size))
  used = List.filled_by(sheet.size, index => Line(index + 1)).filter(line => sheet[line - 1] == 'x')
  copies = copies_of_listings(listed(axis, used, was), listed(axis, used, now))
  lines = report_on(copies).lines().map(line => Text(line.trim()))

  none_followed = "0 formulas only followed moved cells."
  (before, after) = (was.span(axis), now.span(axis))
  if before == after {
    expect lines == ["0 findings. {none_followed}"]
  } else if used.all(line => before.has(line) == after.has(line)) {
    expect lines == [
      "Ranges to check",
      "[1] Summary!A1: =INDEX(Data!{now.name()},1)",
      "Data!{now.name()} was Data!{was.name()}, though no {axis.noun} has moved",
      "",
      "1 finding. {none_followed}",
    ]
  } else {
    expect lines[0] == "Changed logic" and lines.last() == "1 finding. {none_followed}"
  }
}
