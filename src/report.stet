// Writes the comparison out for a reader.
part report_amounts

import big { Integer }
import printf
import unicode
import ./address { Area, Span }
import ./amounts { Accountant }
import ./decimals { Number }
import ./edits { CellId, Copies }
import ./evaluation { Fault }
import ./findings { Finding, Obstacle, find_all, link_of, section_of, verdict }
import ./layout
import ./names { Names }
import ./reach { Link, Trace }
import ./real { cents_text }
import ./shares { Share }
import ./small_changes { Sifted, is_small, sift }
import ./totals { Total }
import ./warnings { Warning }
import ./workbook { Cell }

// A longer way to a total is cut short.
const max_named_steps = 5

pub data Report { text: Text, has_findings: Bool }

type Writer { copies: read Copies, old_names: Names, new_names: Names, text: Text = "" }

pub fn write(
  copies: Copies,
  named_totals: [Total],
  with_amounts: Bool = false,
  ignore_below: Number? = none,
) -> Report {
  // The exit code goes by this.
  claim result.has_findings
    == any each in find_all(copies) { not is_small(copies, each, ignore_below) }

  var writer = Writer { copies, old_names: Names(copies.before), new_names: Names(copies.after) }
  in_order = find_all(copies).sorted_by(finding => writer.reading_order(finding))
  Sifted { findings: found, small } = sift(copies, in_order, ignore_below)

  for index, line in layout.describe(copies, writer.old_names, writer.new_names) {
    if index == 0 { writer.start_section("Layout") }
    writer.add_line("  {line}")
  }

  for index, finding in found {
    section = section_of(finding)
    if index == 0 or section_of(found[index - 1]) != section {
      writer.start_section(section.heading)
    }

    writer.add_entry(index, finding, writer.details(finding))
  }

  var accountant: Accountant? = if with_amounts { Accountant(copies, found, small) } else { none }
  for total in named_totals {
    writer.add_total(total, found, small)
    if edit accountant is some(each) { writer.add_amounts(total, found, edit each) }
  }

  shifted = count_shifted(copies).with_noun("formula", "formulas")
  ignored = if small.is_empty() { "" } else { " {small_count(small.size)} ignored." }
  writer.start_section(
    "{found.size.with_noun("finding", "findings")}. {shifted} only followed moved cells.{ignored}"
  )
  Report { text: take writer.text, has_findings: not found.is_empty() }
}

fn small_count(count: Int) -> Text { count.with_noun("small change", "small changes") }

// Counts the formulas that point at other addresses now, only because they followed their cells.
fn count_shifted(copies: Copies) -> Int {
  var count = 0
  for new_id, cell in copies.after.cells {
    was = copies.before.cells[copies.old_id(new_id) else continue]
    if spans_read_by(was) != spans_read_by(cell)
        and edits.change_between(was, cell, copies.alignment) is none
        and not warnings.is_repointed(copies, was, cell) {
      count += 1
    }
  }

  count
}

fn spans_read_by(cell: Cell) -> List<(Span, Span)> {
  cell.references().map(reference => (reference.area.rows, reference.area.columns))
}

// A listing comes from someone else, so it mustn't be able to send the terminal any commands.
fn Writer.add_line(edit self, line: Str) {
  @text.add(printf.replace_control_chars(line.replace("\t", " ")))
  @text.push('\n')
}

fn Writer.start_section(edit self, heading: Str) {
  if not @text.is_empty() { @text.push('\n') }
  @add_line(heading)
}

fn Writer.add_entry(edit self, index: Size, finding: Finding, details: [Text]) {
  number = "  [{index + 1}] "
  @add_line(number + @headline(finding))
  for detail in details { @add_line(" ".repeat(number.size) + detail) }
}

fn Writer.add_total(edit self, total: Total, found: [Finding], small: [Finding]) {
  proved require findings.accounts_for_all(@copies, found + small)
  claim identical(@copies, old @copies)

  name = match (total.label, total.ids) {
    (some(label), _) => "{@new_names.area(total.area)} ({label})"
    (none, [only]) => @new_names.cell(only)
    else => @new_names.area(total.area)
  }

  @start_section("What can reach {name}")
  trace = reach.trace(@copies, total.ids)
  for index, finding in found {
    link = link_of(@copies, finding, total, trace) else continue
    @add_entry(index, finding, [@way_to_total(link, trace)])
  }

  match verdict(@copies, found, small, total, trace) {
    :untraceable(causes) => @add_line("  Any edit may reach it: {@why_untraceable(causes)}.")
    :reached => {}
    :reshuffled(id) => @add_line(
      "  The new layout may reach it: {@new_names.address(id)} reads cells that changed places."
    )
    :reached_by_small_changes(count) =>
      @add_line("  It may have changed: {small_count(count)} can reach it.")
    :safe => @add_line("  none of the findings")
  }
}

fn Writer.why_untraceable(self, causes: [Obstacle]) -> Text {
  cause = match causes[0] {
    :blind_spot(id) => {
      what = findings.blind_spot(@copies, id) else panic("it has one")
      "{@new_names.address(id)} uses {what}"
    }
    :spill(id) => "{@new_names.address(id)} may spill"
    :old_spill(id) => "old {@old_names.address(id)} may spill"
  }

  first = "{cause}, which can't be traced"
  if causes.size == 1 { return first }
  "{first}, and nor can {(causes.size - 1).with_noun("other formula", "other formulas")}"
}

fn Writer.way_to_total(self, start: Link, trace: Trace) -> Text {
  var steps = List<Text>(), link = start
  while link is :read_by(reader, distance) {
    if steps.size == max_named_steps {
      steps.push("{distance} more")
      break
    }

    steps.push(@new_names.address(reader))
    link = trace.links.get(reader) else panic("a reader is traced before what it reads")
  }

  if steps.is_empty() { "at the total itself" } else { "through {steps.join(", then ")}" }
}

fn Writer.reading_order(self, finding: Finding) -> (Int, Int, Int, Int) {
  place = match finding {
    :edited(:changed(_, _, id) | :added(id)) | :warned(id, _) => @copies.after.cells[id].place
    :edited(:removed(id)) => @copies.before.cells[id].place
  }

  (Int(section_of(finding)), place.sheet, place.row, place.column)
}

fn Writer.headline(self, finding: Finding) -> Text {
  match finding {
    :edited(:changed(_, old_id, new_id)) => {
      (was, now) = (@copies.before.cells[old_id], @copies.after.cells[new_id])
      origin = if was.place.name() == now.place.name() { "" } else { ", was {was.place.name()}" }
      "{@new_names.cell(new_id)}{origin}: {was.source} -> {now.source}"
    }
    :edited(:added(id)) | :warned(id, _) =>
      "{@new_names.cell(id)}: {@copies.after.cells[id].source}"
    :edited(:removed(id)) => "old {@old_names.cell(id)}: {@copies.before.cells[id].source}"
  }
}

fn Writer.details(self, finding: Finding) -> List<Text> {
  match finding {
    :edited(:changed(:logic, old_id, new_id)) => @lost_references(old_id, new_id)
    :edited(_) => []
    :warned(_, found) =>
      found.map(warning => "{@new_names.area(warning.area, warning.run_end)} {@concern(warning)}")
  }
}

fn Writer.concern(self, warning: Warning) -> Text {
  sheet = warning.area.sheet
  match warning.concern {
    :left_out(axis, span, arrival) => {
      lines = @new_names.lines(sheet, axis, span)
      match arrival {
        :inserted => "leaves out {lines}, inserted at its edge"
        :duplicated => "leaves out {lines}, which has been duplicated at its edge"
        :blank => "leaves out {lines}, inserted at its edge and still blank"
        :moved => "leaves out {lines}, moved to its edge"
      }
    }
    :lost(axis, spans) => {
      old_sheet =
        @copies.alignment.sheets.old_of(sheet) else panic("only a paired sheet loses lines")
      "no longer covers old {@old_names.some_lines(old_sheet, axis, spans)}"
    }
    :gained(axis, spans) => "now also covers {@new_names.some_lines(sheet, axis, spans)}"
    :stretched(axis, span) =>
      "was extended over {@new_names.lines(sheet, axis, span)}, inserted at its edge"
    :pasted(from, to) => {
      paste = "old {@old_names.area(Area.of_place(from))}, which was pasted to {@new_names.area(Area.of_place(to))}"
      if warning.covers(to) { "now also covers {paste}" } else { "no longer covers {paste}" }
    }
    :miscounts(axis) => "is read by position, and its {axis.noun}s have changed places"
    :repointed(axis, from) => "was {@old_names.area(from)}, though no {axis.noun} has moved"
    :lost_sheet(old_sheet) => "no longer covers old sheet {@old_names.sheet(old_sheet)}"
    :gained_sheet(other) => "now also covers sheet {@new_names.sheet(other)}"
    :stretched_to_sheet(other) => "was extended to sheet {@new_names.sheet(other)}, which is new"
  }
}

// Says what became of the cells that a formula no longer reads. Without that, a formula that failed
// to follow them would seem to have changed into itself.
fn Writer.lost_references(self, old_id: Size, new_id: Size) -> List<Text> {
  (was, now) = (@copies.before.cells[old_id], @copies.after.cells[new_id])
  var details = List<Text>()
  for nth, reference in was.references() {
    successors = if was.looks_like(now) { now.references()[nth..nth + 1] } else { now.references() }
    for area in reference.areas() {
      sheet = @copies.alignment.sheets.new_of(area.sheet)
      if successors.any(each => @copies.alignment.allows(area, each.on_or_first(sheet))) {
        continue
      }

      if @fate(area) is some(fate) { details.push_unique(fate) }
    }
  }

  details
}

// Returns none if the area is where it was, or if its corners don't say where it went.
fn Writer.fate(self, area: Area) -> Text? {
  name = @old_names.area(area)
  if @copies.alignment.new_place(area.top_left()) is some(start)
      and @copies.alignment.new_place(area.bottom_right()) is some(end) {
    moved = Area {
      sheet: start.sheet,
      rows: Span.between(start.row, end.row),
      columns: Span.between(start.column, end.column),
    }

    return if moved.name() == area.name() {
      none
    } else {
      "old {name} is now {@new_names.area(moved)}"
    }
  }

  if area.is_single() and @copies.before.id_at(area.top_left()) is not none {
    "old {name} was deleted"
  } else {
    none
  }
}
