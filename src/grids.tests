// Lets tests draw a workbook: semicolons separate rows, and bars separate cells.
import ./address { Axis }
import ./edits { Copies }
import ./layout
import ./listing
import ./names { Names }
import ./workbook { Workbook }

// A row such as [Costs] starts a sheet.
pub fn listing_of(grid: Str) -> Text {
  var text = "", row = 0
  for line in grid.split(';') {
    if line.trim().starts_with("[") {
      text.add("{line}\n")
      row = 0
      continue
    }

    row += 1
    for index, content in line.split('|').list() {
      text.add("{Axis.columns.line_name(index + 1)}{row} {content}\n")
    }
  }

  text
}

pub fn book(grid: Str) -> Workbook { listing.read(listing_of(grid)) }

// The changes of layout, and then the cells that changed.
pub fn compared(before: Str, after: Str) -> Text {
  copies = Copies(book(before), book(after))
  changed = edits.find_edits(copies).filter_map(each => {
    :changed(change, _, id) = each else return none
    "{change.name} {copies.after.cells[id].place.name()}"
  })

  (layout.describe(copies, Names(copies.before), Names(copies.after)) + changed).join(", ")
}
