// Sets aside the changed inputs that --ignore-below leaves out.
import ./decimals { Number }
import ./edits { Copies }
import ./findings { Finding }
import ./number

// Returns none unless the text is a number, as in a listing, and is zero or more.
pub fn parse_limit(text: Str) -> Number? {
  canonical = try number.canonical(text)
  if canonical.starts_with("-") { none } else { Number.parse(canonical) }
}

// Each list keeps the order that they came in.
pub data Sifted { findings: List<Finding>, small: List<Finding> }

// With no limit, nothing is small.
pub fn sift(copies: Copies, take found: List<Finding>, limit: Number?) -> Sifted {
  claim every each in old found {
    if is_small(copies, each, limit) { result.small.has(each) } else { result.findings.has(each) }
  }

  claim every each in result.findings {
    (old found).has(each) and not is_small(copies, each, limit)
  }

  claim every each in result.small { (old found).has(each) and is_small(copies, each, limit) }

  var sifted = Sifted { findings: [], small: [] }
  for each in take found {
    if is_ignored(copies, each, limit) {
      sifted.small.push(each)
    } else {
      sifted.findings.push(each)
    }
  }

  sifted
}

// Just a change from one plain number to another is, if it's by less than the limit.
pub spec fn is_small(copies: Copies, finding: Finding, limit: Number?) -> Bool {
  limit is some(amount)
    and finding is :edited(:changed(:input, old_id, new_id))
    and copies.before.cells.get(old_id) is some(was)
    and copies.after.cells.get(new_id) is some(now)
    and was.content is :number(from)
    and now.content is :number(to)
    and decimals.are_closer_than(Number.parse(from), Number.parse(to), amount)
}

fn is_ignored(copies: Copies, finding: Finding, limit: Number?) -> Bool {
  claim result == is_small(copies, finding, limit)

  amount = limit else return false
  :edited(:changed(:input, old_id, new_id)) = finding else return false
  :number(was) = copies.before.cells[old_id].content else return false
  :number(now) = copies.after.cells[new_id].content else return false
  decimals.differ_by_less(Number.parse(was), Number.parse(now), amount)
}
