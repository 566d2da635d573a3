// sheetdiff OLD NEW [--total NAME]... [--explain] [--ignore-below AMOUNT]
//
// As with diff, the exit code is 0 if nothing was found, 1 if something was, and 2 for trouble.
import cli
import io
import system
import ./decimals { Number }
import ./guess/passes
import ./listing
import ./names { Names }
import ./report
import ./small_changes
import ./totals
import ./workbook { Workbook }

// Compares two listings of a spreadsheet, and tells real edits from references that only shifted.
data Options {
  before: cli.File,         // the listing of the earlier copy
  after: cli.File,          // the listing of the later copy
  total_names: List<Text>,  // show what can reach this cell, range or label of the later copy
  explain: Bool,            // calculate each total, and say how much each edit moved it
  ignore_below: Text?,      // leave out numbers that changed by less than this
} where not explain or not total_names.is_empty(), "--explain needs a --total"

Options is cli.Cli {
  before as "OLD",
  after as "NEW",
  total_names as "-t --total NAME",
  explain as "-e --explain",
  ignore_below as "--ignore-below AMOUNT"
}

type Trouble { message: Text }

fn read_workbook(file: cli.File) -> Workbook {
  bytes = io.reader(file.path()).read_all() catch e { fail Trouble { message: "{e}" } }
  listing.read(bytes) catch e {
    fail Trouble { message: "{file.text()}:{e.line_number}: {e.message}" }
  }
}

fn read_limit(amount: Str) -> Number {
  small_changes.parse_limit(amount)
    else fail Trouble { message: "--ignore-below needs a plain number, zero or more, such as 0.01" }
}

// Returns whether anything was found.
fn run(options: Options) -> Bool {
  ignore_below = options.ignore_below.map(amount => read_limit(amount))
  copies = passes.align(read_workbook(options.before), read_workbook(options.after))
  named_totals = options.total_names.flat_map(name => {
    found = totals.find(copies, name) catch e {
      was = Names(copies.before).area(e.old_area)
      message =
        "{options.after.text()} has no place for the total labeled {name}, which was at {was}"
      fail Trouble { message }
    }

    if found.is_empty() {
      fail Trouble { message: "{options.after.text()} has no total at or labeled {name}" }
    }

    found
  })

  written =
    report.write(copies, named_totals, with_amounts: options.explain, ignore_below: ignore_below)
  io.with_stdout(add => add(written.text)) catch e {
    fail Trouble { message: "the report is incomplete: {e}" }
  }

  written.has_findings
}

fn main() -> u8 {
  options = cli.read<Options>("sheetdiff") catch e { return cli.report(e) }
  has_findings = run(options) catch trouble {
    return io.report(2, "sheetdiff: {system.unquoted_line(trouble.message)}")
  }

  if has_findings { 1 } else { 0 }
}
