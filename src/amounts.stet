// Says what one cell of a total came to in each copy, and how much each edit moved it.
import big { Integer }
import ./address { Area }
import ./blend { Blend }
import ./calculator { Calculator }
import ./edits { CellId, Copies }
import ./evaluation { Fault }
import ./findings { Finding, section_of }
import ./omissions { Extension, Omissions, Omitted }
import ./reach { Trace }
import ./scene { Alone }
import ./shares { Share, Step }
import ./spills

// Amounts are in hundredths, as they're printed.
pub data Account {
  before: Integer,
  after: Integer,
  shares: List<Share>,
  not_counted: List<(Omitted, Integer)>,  // what the new amount would gain by each
}

// It's kept from one cell to the next, since they often need the same others.
pub type Accountant {
  copies: read Copies,
  findings: [Finding],
  about: Map<CellId, List<Size>>,  // the indexes of each cell's findings
  small: Map<Size, Finding>,       // the small changes, by new id
  omissions: Omissions,
  before: Calculator<Alone>,
  after: Calculator<Alone>,
  blend: Calculator<Blend>,  // between accounts, no finding is carried out
}

// The findings have to be in the report's order.
pub fn Accountant.new(copies: Copies, found: [Finding], small: [Finding]) -> Accountant {
  var about = Map<CellId, List<Size>>()
  for index, finding in found { about.get_or_insert(finding.cell(), []).push(index) }
  Accountant {
    copies,
    findings: found,
    about,
    small: Map.of(small, each => (each.cell().id, each)),
    omissions: Omissions(copies, found),
    before: Calculator(Alone(copies.before, :before)),
    after: Calculator(Alone(copies.after, :after)),
    blend: Calculator(Blend(copies)),
  }
}

// Fails if either amount can't be calculated, with the new copy's fault if it has one.
pub fn Accountant.account(edit self, new_id: Size) -> Account {
  claim if succeeds {
    result.shares.sum(share => share.amount.value()) == result.after.value() - result.before.value()
  }

  cell = CellId { version: :after, id: new_id }
  after = @after.value(cell).cents(cell)
  before = @old_amount(new_id)
  trace = reach.trace(@copies, [new_id])
  Account {
    shares: shares.split(before, @carry_out(trace, cell), after),
    not_counted: @not_counted(trace, cell, after),
    before,
    after,
  }
}

fn Accountant.old_amount(edit self, new_id: Size) -> Integer {
  if @copies.old_id(new_id) is some(id) {
    cell = CellId { version: :before, id }
    return @before.value(cell).cents(cell)
  }

  // The listing has no cell there, but the old copy may have had a spilled one.
  if @copies.alignment.old_place(@copies.after.cells[new_id].place) is some(place)
      and spills.first_into(@copies.before, Area.of_place(place)) is some(id) {
    fail Fault { cell: CellId { version: :before, id }, cause: :spill }
  }

  Integer.from_int(0)
}

// Returns the indexes of the findings that can reach a cell, in order.
fn Accountant.reaching(self, trace: Trace) -> List<Size> {
  cells = trace.links.map((id, _) => CellId { version: :after, id })
    + reach.removed_behind(@copies, trace).map(id => CellId { version: :before, id })
  var indexes = List<Size>()
  for cell in cells { indexes.extend(@about.get(cell) else continue) }
  indexes.sort_by_int(index => index)
  indexes
}

// Added cells come first. The findings of one section in one row are one step.
fn Accountant.steps_of(self, indexes: [Size]) -> List<List<Size>> {
  ordered = indexes.filter(index => section_of(@findings[index]) is :added)
    + indexes.filter(index => section_of(@findings[index]) is not :added)
  ordered.chunks_by(index => @section_and_row(@findings[index])).map(step => copy step)
}

fn Accountant.section_and_row(self, finding: Finding) -> (Int, Size, Int) {
  place = @copies.cell(finding.cell()).place
  (Int(section_of(finding)), place.sheet, place.row)
}

// The small changes are the last step, since the others needn't lead to the new amount without
// them.
fn Accountant.carry_out(edit self, trace: Trace, cell: CellId) -> List<Step> {
  var steps = List<Step>()
  indexes = @reaching(trace)
  for step in take @steps_of(indexes) {
    for index in step { set_done(edit @blend, @findings[index], true) }
    steps.push(Step { findings: step, figure: figure_of(edit @blend, cell) })
  }

  small = trace.links.filter_map((id, _) => copy @small.get(id))
  if not small.is_empty() {
    for each in small { set_done(edit @blend, each, true) }
    steps.push(Step { findings: [], is_small: true, figure: figure_of(edit @blend, cell) })
  }

  for index in indexes { set_done(edit @blend, @findings[index], false) }
  for each in small { set_done(edit @blend, each, false) }
  steps
}

fn set_done(edit calculator: Calculator<Blend>, finding: Finding, is_done: Bool) {
  calculator.change(finding.cell(), (edit blend) => blend.set_done(finding, is_done))
}

fn figure_of(edit calculator: Calculator<Blend>, cell: CellId) -> Integer? {
  calculator.value(cell).cents(cell) catch _ { none }
}

fn Accountant.not_counted(
  edit self,
  trace: Trace,
  cell: CellId,
  amount: Integer,
) -> List<(Omitted, Integer)> {
  var gains = List<(Omitted, Integer)>()
  for omission in @omissions.flagged_for(trace.links.keys()) {
    gain = amount_with(edit @after, omission.extensions, cell)?.sub(amount) else continue
    if not gain.is_zero() { gains.push((omission.omitted, gain)) }
  }

  gains
}

// Returns what a cell of the new copy would amount to if some ranges were extended.
fn amount_with(
  edit after: Calculator<Alone>,
  extensions: Set<Extension>,
  cell: CellId,
) -> Integer? {
  for Extension { new_id: id, nth, area } in extensions {
    after.change(CellId { version: :after, id }, (edit alone) => alone.take_in(id, nth, area))
  }

  amount: Integer? = after.value(cell).cents(cell) catch _ { none }
  for Extension { new_id: id, nth, .. } in extensions {
    after.change(CellId { version: :after, id }, (edit alone) => alone.restore(id, nth))
  }

  amount
}
