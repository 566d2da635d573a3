// Limits how long the passes search.
import ../edits { Copies }

// Two or three rounds usually settle it, but lines that are all alike can go on trading partners.
pub const max_rounds = 5

// Each try compares every cell, so a large workbook gets few tries or none.
const max_work = 1_000_000

// It takes about this many just to find out what to try.
pub const min_tries = 4

pub fn max_tries(copies: Copies) -> Int {
  max_work / (1 + copies.before.cells.size + copies.after.cells.size)
}
