// Lets tests draw workbooks as grids, and compare them. Semicolons separate rows, and bars separate
// cells.
import ./address { Axis }
import ./edits { Copies }
import ./guess/followed_sheets
import ./guess/passes
import ./layout
import ./listing
import ./names { Names }
import ./report
import ./small_changes
import ./totals
import ./workbook { Workbook }

// A row such as [Costs] starts a sheet.
pub fn listing_of(grid: Str) -> Text {
  var text = "", row = 0
  for line in grid.split(';') {
    if line.trim().starts_with("[") {
      text.add("{line}\n")
      row = 0
      continue
    }

    row += 1
    for index, content in line.split('|').list() {
      text.add("{Axis.columns.line_name(index + 1)}{row} {content}\n")
    }
  }

  text
}

pub fn book(grid: Str) -> Workbook { listing.read(listing_of(grid)) }

pub fn copies_of_listings(before: Str, after: Str) -> Copies {
  passes.align(listing.read(before), listing.read(after))
}

pub fn copies_of(before: Str, after: Str) -> Copies {
  copies_of_listings(listing_of(before), listing_of(after))
}

// Two grids as they're aligned before any paste or renamed line is looked for.
pub fn by_whole_lines(old_grid: Str, new_grid: Str) -> Copies {
  (before, after) = (Frozen.of(book(old_grid)), Frozen.of(book(new_grid)))
  passes.pair_lines(before, after, followed_sheets.pair_sheets(before, after))
}

// What the command prints. The last three are its options.
pub fn report_on(
  copies: Copies,
  total: Str? = none,
  with_amounts: Bool = false,
  ignore_below: Str? = none,
) -> Text {
  named = if total is some(name) { totals.find(copies, name) } else { [] }
  limit = ignore_below.map(amount => small_changes.parse_limit(amount) else panic("not an amount"))
  report.write(copies, named, with_amounts, limit).text
}

// The same for two grids.
pub fn report_of(
  before: Str,
  after: Str,
  total: Str? = none,
  with_amounts: Bool = false,
  ignore_below: Str? = none,
) -> Text {
  report_on(copies_of(before, after), total, with_amounts, ignore_below)
}

// Returns the lines that --explain adds for a total.
pub fn amount_lines(
  before: Str,
  after: Str,
  total: Str = "t",
  ignore_below: Str? = none,
) -> List<Text> {
  report_of(before, after, total, with_amounts: true, ignore_below: ignore_below)
    .split_text("\n\n")
    .filter(section => section.starts_with("Amount of "))
    .flat_map(section => section.lines().map(line => Text(line.trim())))
}

// The changes of layout, and then the cells that changed.
pub fn compared(before: Str, after: Str) -> Text {
  copies = copies_of(before, after)
  changed = edits.find_edits(copies).filter_map(each => {
    :changed(change, _, id) = each else return none
    "{change.name} {copies.after.cells[id].place.name()}"
  })

  (layout.describe(copies, Names(copies.before), Names(copies.after)) + changed).join(", ")
}
