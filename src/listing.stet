// Reads a listing, which has a [Sheet name] or an address and its content on each line.
import ./address { Place }
import ./formula { SheetIndex }
import ./number
import ./workbook { Cell, Content, Workbook }

pub data ListingError { line_number: Int, message: Text }

// Cells that come before any heading are on this sheet.
const default_sheet = "Sheet1"
const separators = ascii_set(" \t")

type Entry { line_number: Int, sheet: Size, text: Str }

pub fn read(bytes: [u8]) -> Workbook {
  // A formula can name a sheet that's listed later, so all the headings are read first.
  var names = List<Text>(), sheets = SheetIndex(), entries = List<Entry>()
  var line_number = 0, sheet: Size? = none
  for raw in (bytes.strip_prefix("\u{feff}") else bytes).split('\n') {
    line_number += 1
    text = raw.trim().utf8() else fail ListingError { line_number, message: "the line isn't UTF-8" }
    if text.has('\r') {
      fail ListingError { line_number, message: "a line has to end with LF" }
    }

    if text.is_empty() or text.starts_with("#") { continue }
    if text.starts_with("[") {
      sheet = add_sheet(edit names, edit sheets, read_heading(text, line_number))
      if names.size > workbook.max_listed_sheets {
        fail ListingError { line_number, message: "there are too many sheets" }
      }
    } else {
      home = sheet else add_sheet(edit names, edit sheets, default_sheet)
      entries.push(Entry { line_number, sheet: home, text })
    }
  }

  Workbook(names, read_cells(entries, sheets))
}

fn read_heading(text: Str, line_number: Int) -> Str {
  if text[1..].strip_suffix("]") is some(name) and not name.is_blank() { return name }
  fail ListingError { line_number, message: "expected a sheet's name, as in [Budget]" }
}

// A heading that comes again continues its sheet.
fn add_sheet(edit names: List<Text>, edit sheets: SheetIndex, name: Str) -> Size {
  index = sheets.get_or_insert(formula.sheet_key(name), names.size)
  if index == names.size { names.push(name) }
  index
}

fn read_cells(entries: [Entry], sheets: SheetIndex) -> List<Cell> {
  var cells = List<Cell>(), listed = Set<Place>()
  for Entry { line_number, sheet, text } in entries {
    gap = text.find_in(separators) else text.size
    place = address.parse_place(text[..gap], sheet) else {
      message = "expected an address from A1 to XFD1048576, a space and the cell's content"
      fail ListingError { line_number, message }
    }

    if listed.has(place) {
      fail ListingError { line_number, message: "{place.name()} is listed twice" }
    }

    _ = listed.add(place)
    source = text[gap..].trim()
    if source.is_empty() { continue }
    content = read_content(source, sheet, sheets) catch e {
      fail ListingError { line_number, message: e.message }
    }

    cells.push(Cell { place, source, content })
  }

  cells
}

fn read_content(source: Str, sheet: Size, sheets: SheetIndex) -> Content {
  if source.strip_prefix("=") is some(text) { return :formula(formula.parse(text, sheet, sheets)) }
  if source.starts_with("\{=") and source.ends_with("}") {
    return :formula(formula.parse(source, sheet, sheets))  // An array formula keeps its braces.
  }

  if number.canonical(source) is some(value) { return :number(value) }
  :text(source.trim_prefix("'"))
}
