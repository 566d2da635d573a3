// Says what one cell of a total came to in each copy.
import big { Integer }
import ./address { Area }
import ./calculator { Calculator }
import ./edits { CellId, Copies }
import ./evaluation { Fault }
import ./scene { Alone }
import ./spills

// Amounts are in hundredths, as they're printed.
pub data Account { before: Integer, after: Integer }

// It's kept from one cell to the next, since they often need the same others.
pub type Accountant { copies: read Copies, before: Calculator<Alone>, after: Calculator<Alone> }

pub fn Accountant.new(copies: Copies) -> Accountant {
  Accountant {
    copies,
    before: Calculator(Alone(copies.before, :before)),
    after: Calculator(Alone(copies.after, :after)),
  }
}

// Fails if either amount can't be calculated, with the new copy's fault if it has one.
pub fn Accountant.account(edit self, new_id: Size) -> Account {
  cell = CellId { version: :after, id: new_id }
  after = @after.value(cell).cents(cell)
  Account { before: @old_amount(new_id), after }
}

fn Accountant.old_amount(edit self, new_id: Size) -> Integer {
  if @copies.old_id(new_id) is some(id) {
    cell = CellId { version: :before, id }
    return @before.value(cell).cents(cell)
  }

  // The listing has no cell there, but the old copy may have had a spilled one.
  if @copies.alignment.old_place(@copies.after.cells[new_id].place) is some(place)
      and spills.first_into(@copies.before, Area.of_place(place)) is some(id) {
    fail Fault { cell: CellId { version: :before, id }, cause: :spill }
  }

  Integer.from_int(0)
}
