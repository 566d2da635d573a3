// Renames a sheet that the simulated colleague has edited. Its findings have to be those that it
// would get under its old name.
import random { Rng }
import ../colleague { Book, Labeling, Value }
import ../grids { copies_of, copies_of_listings, report_on }
import ../trials { Style, every_step, seeds }

// The report's lines, apart from those that say which sheets were renamed.
fn lines_but_renames(before: Str, after: Str) -> List<Text> {
  report_on(copies_of_listings(before, after))
    .lines()
    .filter(line => not (line.is_empty() or line == "Layout" or line.contains(" renamed to ")))
    .map(line => line.replace("Final", "Draft"))
}

// A listing in which the first sheet has this name.
fn listing_as(model: Book, name: Str) -> Text {
  model.listing().replace(model.sheets[0].name, name)
}

fn values_on_first_sheet(model: Book) -> List<Value> {
  model.cells.filter_map((spot, value) => {
    if value is :formula(_, _) or not model.sheets[0].rows.has(spot.row) { none } else { value }
  })
}

fn has_kept_most(before: Book, after: Book) -> Bool {
  olds = values_on_first_sheet(before)
  var news = values_on_first_sheet(after), kept = 0
  for value in olds {
    _ = news.remove(news.find(value) else continue)
    kept += 1
  }

  2 * kept > olds.size
}

fn edited(edit rng: Rng, take model: Book) -> Book {
  for _ in 0..rng.below(7) {
    model.apply(edit rng, every_step[rng.below(every_step.size)])
  }

  model
}

// Adds rows of notes and numbers to a sheet, below the model's.
fn growth(name: Str, rows: Int) -> Text {
  "[{name}]\n"
    + List.filled_by(rows, nth => "A{nth + 99} note {nth}\nB{nth + 99} {nth}.5\n").join("")
}

const notes = "[Notes]\nA1 Checked\n"

test "a renamed sheet that has kept most of its texts and numbers gets the same findings" {
  set_time_limit(120s)
  var rng = random.new(each(0..seeds))
  before = trials.draw(edit rng, each(Style.all), Labeling.all[rng.below(3)])
  (after, rows) = (edited(edit rng, before), rng.below(120))
  if not has_kept_most(before, after) { return }

  // Other sheets may have come and gone too.
  gone = if rng.chance(0.5) { "[Gone]\nA1 note 0\nA2 old\nA3 older\n" } else { "" }
  added = if rng.chance(0.5) { "[Added]\nA1 Total\nB1 0\n" } else { "" }
  was = gone + listing_as(before, "Draft") + notes
  expect lines_but_renames(was, added + listing_as(after, "Final") + growth("Final", rows) + notes)
    == lines_but_renames(was, added + listing_as(after, "Draft") + growth("Draft", rows) + notes)
}

// Returns the name that the sheet Old has now, if any.
fn new_name(before: Str, after: Str) -> Text? {
  copies = copies_of("[Old]; {before}; [Kept]", "{after}; [Kept]")
  copies.after.sheet_names[try copies.alignment.sheets.new_of(0)]
}

const padding = "p|q|r|s|t|u|v|w|x|y|z"

test "a renamed sheet has to hold most of the texts and numbers, each as often as it came" {
  expect new_name("a|1; b|2", "[New]; a|1; b|7; {padding}") == "New"
  expect new_name("a|1; b|2", "[New]; a|1; c|7; {padding}") is none
  expect new_name("a|0|0|0|0", "[New]; a|0; {padding}") is none
  expect new_name("a|=C1|=D1|=E1", "[New]; a; {padding}") == "New"
  expect new_name("a|=C1|=D1|=E1", "[New]; b|=C1|=D1|=E1; {padding}") is none
}

test "a sheet that holds most of the old one is found, though another has its labels" {
  expect new_name("a|1|2|3; b|4|5|6", "[One]; a|b|{padding}; [Two]; 1|2|3|4|5|{padding}") == "Two"
}

// The first sheet's part of a listing, under another name.
fn copy_of_first_sheet(model: Book, name: Str) -> Text {
  listing_as(model, name).cut_text("\n[").0 + "\n"
}

// Whether a formula on the second sheet reads the first in both copies.
fn is_still_read(before: Book, after: Book) -> Bool {
  before.formula_spots().any(spot => {
    before.sheet_of(:rows, spot.row) == 1 and after.terms_at(spot).any(term => {
      after.corners(term) is some((corner, _)) and after.sheet_of(:rows, corner.row) == 0
    })
  })
}

test "a renamed sheet that others still read gets the same findings, whatever copies were kept" {
  set_time_limit(120s)
  var rng = random.new(each(0..seeds))
  before = trials.draw(edit rng, :budget, Labeling.all[rng.below(3)])
  after = edited(edit rng, before)
  if not has_kept_most(before, after) or not is_still_read(before, after) { return }

  // A copy may be from before the edits or after them, and in either listing.
  backup = copy_of_first_sheet(if rng.chance(0.7) { before } else { after }, "Backup")
  (in_old, in_new) = each(("", backup), (backup, ""))
  is_first = rng.chance(0.5)

  // New formulas that read the copy show nothing about the old sheet.
  checks = if in_new.is_empty() or rng.chance(0.5) {
    ""
  } else {
    "[Summary]\n" + List.filled_by(20, nth => "Z{nth + 50} =Backup!B{nth + 2}\n").join("")
  }

  was = joined(listing_as(before, "Draft"), in_old, is_first)
  expect lines_but_renames(was, joined(listing_as(after, "Final"), in_new, is_first) + checks)
    == lines_but_renames(was, joined(listing_as(after, "Draft"), in_new, is_first) + checks)
}

fn joined(sheets: Str, backup: Str, is_backup_first: Bool) -> Text {
  if is_backup_first { backup + sheets } else { sheets + backup }
}

// Returns each old sheet's name, with its new one.
fn names_in(before: Str, after: Str) -> Text {
  copies = copies_of(before, after)
  copies.alignment.sheets.forward
    .map((from, to) => "{copies.before.sheet_names[from]}>{copies.after.sheet_names[to]}")
    .join(" ")
}

const draft = "a|1; b|2; c|3"
const copies_of_draft = "[Final]; a|1; b|2; c|9; [Backup]; {draft}"

test "the sheet that most formulas read is the renamed one, and on a tie the likest is" {
  (formulas, expected) = each(
    ("x|=Final!B1; y|=Final!B2; z|=Backup!B3", "Final"),
    ("x|=Final!B1; y|=Backup!B2; z|=Backup!B3", "Backup"),
    ("x|=Final!B1+Final!B2+Final!B3; y|=Backup!B2; z|7", "Backup"),
    ("x|=Final!B1*2; y|=S!B1; z|7", "Final"),
    ("x|=Final!B1|=Backup!B1; y|=Final!B2|=Backup!B2; z|=Final!B3|=Backup!B3", "Final"),
    ("x|5; y|6; z|7", "Backup"),
  )
  expect names_in(
    "[D]; {draft}; [S]; x|=D!B1; y|=D!B2; z|=D!B3",
    "{copies_of_draft}; [S]; {formulas}",
  ) == "D>{expected} S>S"
}

test "a sheet that's read instead has to be one that could be the renamed one" {
  expect names_in(
    "[D]; {draft}; [S]; x|=D!B1",
    "[Agency]; p|7; [Backup]; {draft}; [S]; x|=Agency!B1",
  ) == "D>Backup S>S"
}

test "a run reads the sheets between its ends" {
  sum = "[S]; x|=SUM(Start:End!B1); [Start]"
  expect names_in(
    "{sum}; [D]; {draft}; [End]",
    "{sum}; {copies_of_draft.replace("[B", "[End]; [B")}",
  ).contains("D>Final")
}

test "a renamed sheet's readers may be on a sheet that was renamed and copied too" {
  expect names_in(
    "[D]; {draft}; [S]; x|=D!B1; y|5; [Top]; t|=S!B1",
    "{copies_of_draft}; [Copy]; x|=Backup!B1; y|5; [Sum]; x|=Final!B1; y|6; [Top]; t|=Sum!B1",
  ) == "D>Final S>Sum Top>Top"
}

test "two like sheets are each followed, though each is more like the other's old self" {
  expect names_in(
    "[A]; a|1; b|2; [B]; a|3; b|4; [S]; x|=A!B1; y|=B!B1",
    "[P]; a|3; b|4; [Q]; a|1; b|2; [S]; x|=P!B1; y|=Q!B1",
  ) == "A>P B>Q S>S"
}

test "a small sheet that's pasted onto a renamed one doesn't take its place" {
  large = "{draft}; d|4; e|5; f|6"
  expect names_in("[D]; {large}; [R]; r|7; [S]; x|=R!B1", "[Final]; {large}; r|7; [S]; x|=Final!B7")
    == "D>Final S>S"
}
