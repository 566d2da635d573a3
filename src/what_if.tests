// A what-if table's cells name only the inputs that they vary. Each is really the formula at the
// table's edge, worked out with the values beside it, so it depends on cells that it doesn't name.
import ./grids { copies_of, report_on }

// The table tries two prices down its side, or two counts of units along its top, or both.
table Varied | arguments: Str {
  price      | ",B1"
  units      | "B2,"
  both       | "B2,B1"
}

data Plan { price: Int, units: Int, fee: Int, prices: [Int; 2], counts: [Int; 2] }

fn Plan.of(numbers: [Int]) -> Plan {
  [price, units, fee, a, b, c, d] = numbers else panic("a plan has seven numbers")
  Plan { price, units, fee, prices: [a, b], counts: [c, d] }
}

fn Plan.best(self, varied: Varied) -> Int {
  price = if varied is :units { @price } else { max(@prices[0], @prices[1]) }
  units = if varied is :price { @units } else { max(@counts[0], @counts[1]) }
  price * units - @fee
}

fn Plan.grid(self, varied: Varied, function: Str) -> Text {
  cell = "\{={function}({varied.arguments})}"
  ([a, b], [c, d]) = (@prices, @counts)
  rows = match varied {
    :price => "|=B4; {a}|{cell}; {b}|{cell}"
    :units => "|{c}|{d}; =B4|{cell}|{cell}; "
    :both => "=B4|{c}|{d}; {a}|{cell}|{cell}; {b}|{cell}|{cell}"
  }

  "Price|{@price}; Units|{@units}; Fee|{@fee}; Net|=B1*B2-B3; {rows}; Best|=MAX(B6:C7)"
}

test "a total over a what-if table is only called safe if it comes to the same" {
  var numbers: List<Int> = [10, 100, 7, 12, 15, 200, 300]
  before = Plan.of(numbers)
  numbers[each(0..numbers.size)] += 1000
  (after, varied, function) = (Plan.of(numbers), each(Varied.all), each("TABLE", "table"))
  copies = copies_of(before.grid(varied, function), after.grid(varied, function))
  text = report_on(copies, "Best")
  expect after.best(varied) == before.best(varied) or not text.contains("none of the findings")
}
