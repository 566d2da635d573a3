// Splits the change in an amount among the steps that led to it. Amounts are in hundredths.
import big { Integer }

pub data Step {
  findings: List<Size>,
  is_small: Bool = false,  // whether it's the small changes, which have no numbers
  figure: Integer?,        // the amount after the step, if it has one
}

pub data Share {
  amount: Integer,
  findings: List<Size>,
  is_joint: Bool,    // whether it's of several steps
  ends_small: Bool,  // whether the last of its steps is the small changes
}

// The steps have to lead from `before` to `after`. Returns the largest share first.
pub fn split(before: Integer, steps: [Step], after: Integer) -> List<Share> {
  claim result.sum(share => share.amount.value()) == after.value() - before.value()
  claim every share in result { share.amount.value() != 0 }
  claim if steps.is_empty() { result.is_empty() and before.value() == after.value() }

  var shares = List<Share>(), figure = copy before, first = 0
  for index, step in steps {
    invariant shares.sum(share => share.amount.value()) == figure.value() - before.value()

    // The new copy has an amount, even if a spill that only the old one has is still in the way.
    next = step.figure else if index == steps.size - 1 { after } else { continue }
    amount = next.sub(figure)
    if not amount.is_zero() {
      findings = steps[first..index + 1].flat_map(each => each.findings).sorted()
      shares.push(Share { amount, findings, is_joint: first < index, ends_small: step.is_small })
    }

    (figure, first) = (next, index + 1)
  }

  if figure.compare(after) != 0 { panic("the findings don't lead to the new amount") }
  shares.sort_with((one, other) => one.amount.magnitude.compare(other.amount.magnitude) > 0)
  shares
}
