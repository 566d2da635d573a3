// Writes the blocks that --explain adds.
part of report

fn Writer.add_amounts(edit self, total: Total, found: [Finding], edit accountant: Accountant) {
  claim identical(@copies, old @copies)

  cells = @copies.after.cells
  ids = total.ids
    .filter(id => not cells[id].is_text())
    .sorted_by(id => (cells[id].place.row, cells[id].place.column))
  for id in ids {
    heading = "Amount of {@new_names.cell(id)}"
    account = accountant.account(id) catch fault {
      @start_section("{heading}: can't be calculated, as {@why_unknown(fault)}")
      continue
    }

    @start_section("{heading}: {cents_text(account.before)} -> {cents_text(account.after)}")
    for share in account.shares {
      @add_line("  {signed(share.amount)} {@share_name(share, found)}")
    }

    for (omitted, gain) in account.not_counted {
      lines = @new_names.lines(omitted.sheet, omitted.axis, omitted.lines)
      @add_line("  not counted: {signed(gain)} {@new_names.prefix(omitted.sheet)}{lines}")
    }
  }
}

fn signed(cents: Integer) -> Text {
  (if cents.negative { "" } else { "+" }) + cents_text(cents)
}

fn Writer.share_name(self, share: Share, found: [Finding]) -> Text {
  listed = "[{numbers(share.findings)}]"
  match (share.is_joint, share.ends_small) {
    (false, false) => "{listed} {@step_name(found[share.findings[0]])}"
    (false, true) => "small changes"
    (true, false) => "{listed} together"
    (true, true) => "{listed} and small changes together"
  }
}

// Such as "4-6, 9", for indexes that are in order.
fn numbers(indexes: [Size]) -> Text {
  var runs = List<(Int, Int)>()
  for index in indexes {
    if edit runs.last() is some(run) and run.1 == index {
      run.1 = index + 1
    } else {
      runs.push((index + 1, index + 1))
    }
  }

  runs.map(((first, last)) => if first == last { "{first}" } else { "{first}-{last}" }).join(", ")
}

// Such as "Budget: row 2 (Rent), changed inputs".
fn Writer.step_name(self, finding: Finding) -> Text {
  place = @copies.cell(finding.cell()).place
  row = Span.of_line(place.row)
  name = if finding.cell().version is :before {
    prefix = if @copies.alignment.sheets.new_of(place.sheet) is some(sheet) {
      @new_names.prefix(sheet)
    } else {
      "{@old_names.sheet(place.sheet)}: "
    }

    "{prefix}old {@old_names.lines(place.sheet, :rows, row)}"
  } else {
    @new_names.prefix(place.sheet) + @new_names.lines(place.sheet, :rows, row)
  }

  "{name}, {section_of(finding).heading.lower_ascii()}"
}

fn Writer.why_unknown(self, fault: Fault) -> Text {
  CellId { version, id } = fault.cell
  cell = @copies.cell(fault.cell)
  name = if version is :before { "old {@old_names.address(id)}" } else { @new_names.address(id) }
  reason: Text = match fault.cause {
    :uses(what) | :error_value(what) => "uses {as_written(what, cell)}"
    :math(:divides_by_zero) => "divides by zero"
    :math(:too_large) => "is too large"
    :math(:impossible_power) => "uses a power that has no value"
    :text_as_number | :formatted_text => "uses text as a number"
    :text_order => "depends on the order of texts"
    :range_as_value if not cell.may_spill() => "uses a range as one value"
    :range_as_value | :spill => "may spill"
    :circle => "is in a circle"
    :not_a_number => "isn't a number"
  }

  "{name} {reason}"
}

// A name that can't be traced is spelled as it is under "What can reach".
fn as_written(name: Str, cell: Cell) -> Text {
  if cell.blind_spot() is some(written) and unicode.lower(written) == unicode.lower(name) {
    written
  } else {
    name
  }
}
