// Draws sheets with several totals under one label, and clears some or types over them with text.
import random { Rng }
import ./address { Axis, Line, Place }
import ./grids { copies_of_listings, report_on }
import ./trials { seeds }

// A total has the ids of the items that it adds up, and what's been typed in its cells, if
// anything.
type Entry = heading(Text) | item(id: Int) | total(first: Int, last: Int, typed: List<Text>?)

// Each entry is a row, or a column if the sheet is drawn sideways. Its label comes first, and its
// amounts begin at `start`.
data Sheet {
  axis: Axis,
  has_codes: Bool,
  start: Int,
  width: Int,
  entries: List<Entry> = [],
  has_sums_again: Bool = false,  // whether a total that's typed in has its sums further along
}

fn Sheet.new(edit rng: Rng, axis: Axis) -> Sheet {
  // A code to the right of a column's heading would be a second total.
  has_codes = axis is :rows and rng.chance(0.5)
  var sheet = Sheet { axis, has_codes, start: 2, width: rng.between(1, 3) }
  for nth in 0..rng.between(1, 3) {
    (first, last) = (10 * nth, 10 * nth + rng.below(3))
    sheet.entries.push(:heading("Part {nth}"))
    for id in first..=last { sheet.entries.push(:item(id)) }
    sheet.entries.push(:total(first, last, none))
  }

  sheet.entries.extend([:heading("Notes"), :item(90)])
  sheet
}

fn Sheet.address(self, index: Int, across: Int) -> Text {
  Place.at(0, @axis, Line(index + 1), Line(across)).name()
}

fn Sheet.item_address(self, id: Int, across: Int) -> Text {
  @address(@entries.find(:item(id)) else panic("no item is deleted"), across)
}

fn Sheet.sum(self, first: Int, last: Int, across: Int) -> Text {
  "=SUM({@item_address(first, across)}:{@item_address(last, across)})"
}

// The cells of an entry, from one line across it on.
fn Sheet.area(self, index: Int, start: Int) -> Text {
  first = @address(index, start)
  if @width == 1 { first } else { "{first}:{@address(index, start + @width - 1)}" }
}

fn Sheet.listing(self) -> Text {
  var text = ""
  for index, entry in @entries {
    label = match entry {
      :heading(words) => words
      :item(id) => if @has_codes { "{4000 + id}" } else { "item {id}" }
      :total(_, _, _) => "Total"
    }

    text.add("{@address(index, 1)} {label}\n")
    for nth in 0..@width {
      across = @start + nth
      content = match entry {
        :heading(_) => ""
        :item(id) => "{100 * id + nth}"
        :total(_, _, some(typed)) => typed[nth]
        :total(first, last, none) => @sum(first, last, across)
      }

      text.add("{@address(index, across)} {content}\n")
      if @has_sums_again and entry is :total(first, last, some(_)) {
        text.add("{@address(index, across + @width)} {@sum(first, last, across)}\n")
      }
    }
  }

  text
}

fn Sheet.edited(self, edit rng: Rng) -> Sheet {
  var sheet = Sheet { ..self, start: @start + rng.below(2) }
  for edit entry in sheet.entries {
    if entry is :total(first, last, _) and rng.chance(0.6) {
      entry = :total(first, last, List.filled_by(@width, _ => texts[rng.below(texts.size)]))
    }
  }

  if rng.chance(0.5) { sheet.entries.insert(0, :heading("Title")) }
  sheet
}

const texts: List<Text> = ["", "", "1,500", "n/a"]

test "a label stands for each of its totals and no more, whatever was typed over them" {
  var rng = random.new(each(0..seeds))
  before = Sheet(edit rng, each(Axis.all))
  after = before.edited(edit rng)
  copies = copies_of_listings(before.listing(), after.listing())
  text = report_on(copies, "Total", with_amounts: true)
  sections = text.split_text("\n\n").filter(section => section.starts_with("What can reach "))
  var count = 0
  for index, entry in after.entries {
    :total(_, _, typed) = entry else continue
    cells = List.filled_by(after.width, nth => after.address(index, after.start + nth))
    area = after.area(index, after.start)
    section = sections.first_where(each => each.starts_with("What can reach {area} (Total)\n"))
    expect section is some(found)
      and found.contains("none of the findings") == (typed is none)
      and found.count("at the total itself") == if typed is none { 0 } else { after.width }
    expect cells.all(cell => text.contains("Amount of {cell} ") == (typed is none))
    count += 1
  }

  expect sections.size == count
}

test "a label stands for the amounts that it has instead, and the wiped ones still reach it" {
  var rng = random.new(each(0..seeds))
  before = Sheet(edit rng, each(Axis.all))
  after = Sheet { ..before.edited(edit rng), has_sums_again: true }
  copies = copies_of_listings(before.listing(), after.listing())
  text = report_on(copies, "Total", with_amounts: true)
  sections = text.split_text("\n\n").filter(section => section.starts_with("What can reach "))
  expect sections.size == after.entries.count(entry => entry is :total(_, _, _))
  for index, entry in after.entries {
    if entry is not :total(_, _, some(_)) { continue }
    start = after.start + after.width
    heading = "What can reach {after.area(index, start)} (Total)\n"
    section = sections.first_where(each => each.starts_with(heading))
    expect section is some(found)
      and found.count("] old ") + found.count(" -> ") == after.width
      and not found.contains("through")
    expect text.contains("Amount of {after.address(index, start)} ")
  }
}
