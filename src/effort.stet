// Limits how long the passes search.
part of alignment

// Two or three rounds usually settle it, but lines that are all alike can go on trading partners.
pub const max_rounds = 5

// Each try compares every cell, so a large workbook gets few tries or none.
const max_work = 1_000_000

// It takes about this many just to find out what to try.
const min_tries = 4

fn max_tries(before: Workbook, after: Workbook) -> Int {
  max_work / (1 + before.cells.size + after.cells.size)
}
