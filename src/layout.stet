// Describes what happened to whole sheets, rows and columns, and to pasted cells.
import ./address { Area, Axis, Line, Span }
import ./alignment { Alignment }
import ./edits { Copies }
import ./line_map { LineMap }
import ./names { Names }

pub fn describe(copies: Copies, old_names: Names, new_names: Names) -> List<Text> {
  var lines = List<Text>()
  sheets = copies.alignment.sheets
  for sheet in 0..copies.before.sheet_names.size {
    if sheets.new_of(sheet) is none { lines.push("sheet {old_names.sheet(sheet)} deleted") }
  }

  for sheet, name in copies.after.sheet_names {
    old_sheet = sheets.old_of(sheet) else {
      lines.push("sheet {new_names.sheet(sheet)} inserted")
      continue
    }

    if copies.before.sheet_names[old_sheet] != name {
      lines.push("sheet {old_names.sheet(old_sheet)} renamed to {new_names.sheet(sheet)}")
    }

    prefix = new_names.prefix(sheet)
    for axis in Axis.all {
      map = copies.alignment.lines(sheet, axis) else panic("every paired sheet is aligned")
      for span in spans_of(map.before.used.filter(line => map.pairing.new_of(line) is none)) {
        lines.push("{prefix}old {old_names.lines(old_sheet, axis, span)} deleted")
      }

      for (from, to) in moves(map) {
        lines.push(
          prefix
            + if from != to {
              "old {old_names.lines(old_sheet, axis, from)} moved to {names.bare_lines(axis, to)}"
            } else if to.is_single() {
              "{new_names.lines(sheet, axis, to)} kept its place while others moved past it"
            } else {
              "{new_names.lines(sheet, axis, to)} kept their places while others moved past them"
            }
        )
      }

      for span in spans_of(map.after.used.filter(line => map.pairing.old_of(line) is none)) {
        lines.push("{prefix}{new_names.lines(sheet, axis, span)} inserted")
      }
    }
  }

  pastes = pastes_in(copies.alignment)
    .map(((from, to)) => "old {old_names.area(from)} pasted to {new_names.area(to)}")
  lines + pastes.sorted()
}

// A dragged table stands for any paste inside it.
fn pastes_in(alignment: Alignment) -> List<(Area, Area)> {
  others = alignment.pasted_areas.keys().filter(((from, to)) => {
    not alignment.drags.on(:before, from.sheet)
      .any(drag => drag.from.covers(from) and drag.to.covers(to))
  })

  others + alignment.drags.by_sheet.flat_map(drags => drags.map(drag => (drag.from, drag.to)))
}

// Joins lines, which are in order, wherever they touch.
fn spans_of(lines: [Line]) -> List<Span> {
  var spans = List<Span>()
  for line in lines {
    if edit spans.last() is some(span) and span.last + 1 == line {
      span.last = line
    } else {
      spans.push(Span.of_line(line))
    }
  }

  spans
}

// Returns where each block of moved lines was and is. Lines that only shifted haven't moved.
fn moves(map: LineMap) -> List<(Span, Span)> {
  var blocks = List<(Span, Span)>()
  for from in map.before.used.filter(line => map.moved.has(line)) {
    to = map.pairing.new_of(from) else panic("a line that moved has a partner")
    if edit blocks.last() is some(block) and block.0.last + 1 == from and block.1.last + 1 == to {
      block.0.last = from
      block.1.last = to
    } else {
      blocks.push((Span.of_line(from), Span.of_line(to)))
    }
  }

  blocks
}
