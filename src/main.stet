// table-headers PAGE...
//
// Prints each cell of each table with the headers that a screen reader should announce, and then
// the problems. Exits with 1 if there's an error in a page, and with 2 if a page couldn't be
// checked.
import cli
import io
import system
import ./page { Page }
import ./reader
import ./report
import ./review { Review }
import ./stream { Stream }

// Shows the headers that a screen reader should announce for each cell of an HTML table.
data Options {
  pages: Pages,  // saved web pages, or - for standard input
}

type Pages = List<cli.FileOrDash> where it.size > 0

Options is cli.Cli { pages as "PAGE" }

// The worst verdict of any page sets the exit code.
table Verdict | exit_code: u8 {
  passed      | 0
  has_errors  | 1
  not_checked | 2
}

fn read_page(file: cli.FileOrDash) -> Page {
  source = io.reader_or_stdin(file.path()).read_all()
  tags = Stream.read(source)
  html = reader.find_tables(tags)
  has_no_tables = html.tables.is_empty() and html.shadow_tables.is_empty()
  if has_no_tables and not tags.looks_like_text { fail stream.StreamError.not_html }
  html
}

fn check_page(file: cli.FileOrDash, print: fn(Str) fails io.Error) -> Verdict {
  // A page only passes if it was reported on, and what was reported has no errors.
  claim if succeeds and result != :not_checked {
    any report.write(_, reported, _) returned _ { (result == :has_errors) == reported.has_errors() }
  }

  claim if succeeds and result == :not_checked { report.write never called }

  html = read_page(file) catch e {
    reason = match e {
      io.Error(cause) => "{cause.unquoted()}"
      stream.StreamError(cause) => "{file.text()}: {cause}"
    }

    Log.line("table-headers: {system.unquoted_line(reason)}")
    return :not_checked
  }

  checked = Review.of(html)
  report.write(file.text(), checked, print)
  if checked.has_errors() { :has_errors } else { :passed }
}

fn main() -> u8 {
  // The run only exits with 0 if every page passed.
  claim every check_page(_, _) returned verdict {
    if verdict != :passed { result != 0 }
  }

  options = cli.read<Options>("table-headers") catch e { return cli.report(e) }
  var verdicts = List<Verdict>()
  io.with_stdout(add => {
    for file in options.pages { verdicts.push(check_page(file, line => add("{line}\n"))) }
    if verdicts.any(verdict => verdict != :not_checked) { add("{report.caveat}\n") }
  }) catch e {
    return io.report(2, "table-headers: the report is incomplete: {e}")
  }

  verdicts.map(verdict => verdict.exit_code).max() else panic("there's at least one page")
}
