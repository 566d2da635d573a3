// Sets aside the changed inputs that --ignore-below leaves out.
import ./decimals { Number }
import ./edits { Copies }
import ./findings { Finding }
import ./number

// Returns none unless the text is a number, as in a listing, and is zero or more.
pub fn parse_limit(text: Str) -> Number? {
  canonical = try number.canonical(text)
  if canonical.starts_with("-") { none } else { Number.parse(canonical) }
}

// Each list keeps the order that they came in.
pub data Sifted { findings: List<Finding>, small: List<Finding> }

// With no limit, nothing is small.
pub fn sift(copies: Copies, take found: List<Finding>, limit: Number?) -> Sifted {
  claim every each in old found {
    if is_small(copies, each, limit) { result.small.has(each) } else { result.findings.has(each) }
  }

  claim every each in result.findings {
    (old found).has(each) and not is_small(copies, each, limit)
  }

  claim every each in result.small { (old found).has(each) and is_small(copies, each, limit) }

  var sifted = Sifted { findings: [], small: [] }
  for each in take found {
    if is_small(copies, each, limit) { sifted.small.push(each) } else { sifted.findings.push(each) }
  }

  sifted
}

pub fn is_small(copies: Copies, finding: Finding, limit: Number?) -> Bool {
  // Just a change from one plain number to another is, if it's by less than the limit.
  claim result
    == (limit is some(amount)
      and finding is :edited(:changed(:input, old_id, new_id))
      and copies.before.cells[old_id].content is :number(was)
      and copies.after.cells[new_id].content is :number(now)
      and decimals.are_closer_than(Number.parse(was), Number.parse(now), amount))

  amount = limit else return false
  :edited(:changed(:input, old_id, new_id)) = finding else return false
  :number(was) = copies.before.cells[old_id].content else return false
  :number(now) = copies.after.cells[new_id].content else return false
  decimals.differ_by_less(Number.parse(was), Number.parse(now), amount)
}
