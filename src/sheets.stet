// Pairs the sheets of two copies: by name, and then the renamed ones by what they hold.
import xxh
import ./formula
import ./matching
import ./pairing { Pairing }
import ./profile { Feature, Profile }
import ./workbook { Cell, Workbook }

// What a cell holds, wherever it is and wherever its references point.
pub fn feature_of(cell: Cell) -> Feature {
  match cell.content {
    :number(value) => Feature { kind: :number, hash: xxh.xxh64(value, 1) }
    :text(text) => Feature { kind: :text, hash: xxh.xxh64(text, 2) }
    :formula(parsed) => Feature { kind: :shape, hash: xxh.xxh64(parsed.shape, 3) }
  }
}

pub fn pair_sheets(before: Workbook, after: Workbook) -> Pairing<Size> {
  var pairs = Pairing<Size>(), by_name = formula.SheetIndex(), olds = List<Size>()
  if before.sheet_names.size == 1 and after.sheet_names.size == 1 {
    pairs.link(0, 0)
    return pairs
  }

  for sheet, name in after.sheet_names { by_name[formula.sheet_key(name)] = sheet }
  for sheet, name in before.sheet_names {
    if by_name.swap_remove(formula.sheet_key(name)) is some(partner) {
      pairs.link(sheet, partner)
    } else {
      olds.push(sheet)
    }
  }

  news = by_name.values().sorted()
  old_profiles = olds.map(sheet => Profile(before.cells_on(sheet).map(feature_of)))
  new_profiles = news.map(sheet => Profile(after.cells_on(sheet).map(feature_of)))
  for from, to in matching.match_lines(old_profiles, new_profiles).forward {
    if is_renamed(old_profiles[from], new_profiles[to]) { pairs.link(olds[from], news[to]) }
  }

  pairs
}

// Sharing a word such as "Total" isn't enough. They share half of their cells, or most labels.
fn is_renamed(before: Profile, after: Profile) -> Bool {
  var cells = 0, texts = 0
  before.each_shared(after, feature => {
    cells += 1
    if feature.kind is :text { texts += 1 }
  })

  2 * cells >= max(before.features.size, after.features.size)
    or 2 * texts > max(before.count(:text), after.count(:text))
}
