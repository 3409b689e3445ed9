// These tests run the real main, and the real Python, on a simulated machine. They cover the
// command itself. A test of any other subject goes with that subject, and imports `run_on` from
// here.
import glue
import sim
import server/scenarios { CommandResult, run_command }
import ./drawn
import ./samples
import ./tokenizer

const sound = "<table><caption>Stock</caption><tr><th>Item<tr><td>Pen</table>"
const overlapping = "<table><td>a<td rowspan=2>b<tr><td colspan=2>c</table>"

fn with_tool(scene: fn()) {
  scenarios.run(main, autostart: false, files: [("sound", sound), ("bad", overlapping)], scene)
}

pub fn run_on(html: Str) -> CommandResult {
  var run = CommandResult {}
  with_tool(() => { run = run_command("-", input: html) })
  run
}

pub fn run_on_files(files: [(Str, [u8])]) -> CommandResult {
  var run = CommandResult {}
  scenarios.run(main, autostart: false, files: files, () => {
    run = run_command(files.map(file => file.0).join(" "))
  })

  run
}

// Returns the result of a run that prints these reports.
pub fn reported(pages: Str, exit_code: u8) -> CommandResult {
  CommandResult { exit_code, stdout: "{pages}\n\n{report.caveat}\n" }
}

test "the report has the cells, then the problems, and says that screen readers vary"
    with scenarios {
  expected = """
    Page -

    Table 1 "Stock" at line 1: 2 rows, 1 column
      R1 C1 "Item" (column header)
      R2 C1 "Pen" | column: "Item" (guess)

    Table 2 at line 2: marked as layout, so no headers are announced

    Problems: 0 errors, 2 warnings, 0 notes
      -:2:1: warning: this cell isn't in a table, so it's read as plain text [stray-cell]
      -:2:5: warning: table 2: the table has no </table>, so it may not end where its author meant it to [unclosed-table]

    {report.caveat}

    """
  with_tool(() => {
    expect run_command("-", input: "{sound}\n<td><table role=Presentation><td>x")
      == CommandResult { stdout: expected }
  })
}

test "the exit code is the worst of any page" with scenarios {
  with_tool(() => {
    expect run_command("sound").exit_code == 0
    expect run_command("bad sound").exit_code == 1
    expect run_command("").exit_code == 2
    expect run_command("-", input: "<p>Hello").stdout.contains("It has no tables.")
  })
}

test "a page that can't be read doesn't stop the others" with scenarios {
  with_tool(() => {
    run = run_command("missing bad")
    expect run.exit_code == 2 and run.stdout == run_command("bad").stdout
    expect run.stderr == "table-headers: missing: no such file or folder\n"
  })
}

test "a page isn't reported on if the parser gives no answer" with scenarios {
  with_tool(() => {
    tokenizer.Tokenizer.tokenize.answer_next(:timed_out)
    expect run_command("sound") == CommandResult {
      exit_code: 2,
      stderr: "table-headers: sound: Python's HTML parser didn't finish\n",
    }
  })
}

test "a page that was saved as a single file isn't reported on" with scenarios {
  archive = """
    From: <Saved by Blink>
    MIME-Version: 1.0
    Content-Type: multipart/related; type="text/html"; boundary="part"

    --part
    Content-Type: text/html
    Content-Transfer-Encoding: quoted-printable

    <table><tr><th>A<th>B<th>C<th>D<tr><td colspan=3D"2">1<td>2</table>
    --part--
    """
  with_tool(() => {
    expect run_command("-", input: archive) == CommandResult {
      exit_code: 2,
      stderr: "table-headers: -: it's a web archive (MHTML) or a mail message; save the page as HTML\n",
    }
  })
}

// These are README.md's severities.
table severity_of(code: Str) -> Str {
  "no-headers" or "orphan" or "broken-reference" or "shadowed-id" or "overlap" => "error"
  "no-row-header" or "unused-header" or "no-column-group" or "empty-reference" => "note"
  "misplaced-cell" => "error"
  "hidden-cells"   => "note"
  else             => "warning"
}

test "the problems that each table has alone are all printed, worst first, and set the exit code" (
  seed: u64,
) with scenarios {
  var html = "", all_lines = List<Text>()
  for index, table in drawn.both_kinds(seed, 1 + Int(seed % 3)) {
    // Each table gets its own line and its own ids, so that it makes no difference to the others.
    number = index + 1
    own_html = table.html().replace("id-", "id{number}-")
    html.add("{own_html}\n")
    for problem in samples.check("\n".repeat(index) + own_html).1 {
      code = problem.kind.name.replace("_", "-")
      all_lines.push(
        "  -:{problem.at}: {severity_of(code)}: table {number}: {problem.message} [{code}]"
      )
    }
  }

  errors = all_lines.filter(line => line.contains(": error: "))
  warnings = all_lines.filter(line => line.contains(": warning: "))
  notes = all_lines.filter(line => line.contains(": note: "))
  with_tool(() => {
    run = run_command("- sound", input: html)
    printed = run.stdout.lines().filter(line => line.starts_with("  -:"))
    expect printed.join("\n") == (errors + warnings + notes).join("\n")
    expect run.exit_code == if errors.is_empty() { 0 } else { 1 }
  })
}

// Pages that go wrong in each way, or that could leave something behind in the parser.
table Trouble | html: Str {
  sound       | "<title><table></title><table><tr><th id=a>A<tr><td headers=a>1</table>"
  crash       | "crash"
  timeout     | "timeout"
  exception   | "exception"
  mismatch    | "mismatch"
  empty       | ""
  archive     | "MIME-Version: 1.0"
  left_open   | "<svg id=a><table><td><script>"
}

// This is the real parser, except on the pages that name a fault.
type FaultyTokenizer {}

FaultyTokenizer is tokenizer.Tokenizer {
  fn tokenize(self, page: Str) -> tokenizer.Tokenizer.tokenize {
    match page {
      "crash" => panic("this is what a call does if Python dies")
      "timeout" => {
        Sim.delay(1h.ms())
        :timed_out
      }
      "exception" => :failed(glue.LibraryError { message: "oops" })
      "mismatch" => :ok([])
      else => tokenizer.Tokenizer.tokenize(page)
    }
  }
}

test "a page gets the same report whatever pages come before it" (troubles: [Trouble; 4])
    with scenarios, tokenizer.Tokenizer = FaultyTokenizer {} {
  sim.allow_panics(2 * troubles.count(trouble => trouble == :crash))
  with_tool(() => {
    var expected = CommandResult {}
    for trouble in troubles {
      scenarios.write_file(trouble.name, trouble.html)
      alone = run_command(trouble.name)
      expected.exit_code = max(expected.exit_code, alone.exit_code)
      expected.stdout.add(alone.stdout.trim_suffix("{report.caveat}\n"))
      expected.stderr.add(alone.stderr)
    }

    if not expected.stdout.is_empty() { expected.stdout.add("{report.caveat}\n") }
    expect run_command(troubles.map(trouble => trouble.name).join(" ")) == expected
  })
}

fn refusal_of(name: Str) -> Text { "table-headers: {name}: it's empty, or isn't HTML text\n" }

test "an empty page, or UTF-16 with no byte-order mark, is refused" with scenarios {
  run = run_on_files([
    ("a.html", ""),
    ("b.html", " \n"),
    ("c.html", "<table><td>1</table>".bytes.flat_map(byte => [byte, 0])),
    ("d.html", "<p>Hello</p>\n"),
  ])
  expect run == CommandResult {
    ..reported("Page d.html\nIt has no tables.\n\nProblems: none", exit_code: 2),
    stderr: refusal_of("a.html") + refusal_of("b.html") + refusal_of("c.html"),
  }
}

// Writes ASCII text as UTF-16 or UTF-32, with no byte-order mark.
fn widened(text: Str, width: Int, is_big_endian: Bool) -> List<u8> {
  zeros = List.filled(width - 1, u8(0))
  text.bytes.flat_map(byte => if is_big_endian { zeros + [byte] } else { [byte] + zeros })
}

test "however a table is saved, it's either reported on in full or refused" (seed: u64)
    with scenarios {
  html = drawn.tables(seed, 1)[0].html()
  refused = CommandResult { exit_code: 2, stderr: refusal_of("-") }
  with_tool(() => {
    for (width, is_big_endian) in [(2, false), (2, true), (4, false), (4, true)] {
      expect run_command("-", input: widened(html, width, is_big_endian)) == refused
    }

    in_full = run_command("-", input: html)
    marked = concat([[0xfe, 0xff], widened(html, 2, is_big_endian: true)])
    expect in_full.stdout.contains("Table 1")
    expect run_command("-", input: marked) == in_full
    expect run_command("-", input: "{html}\u{0}") == in_full
  })
}

test "a page with no tables is refused if it has nothing to read or a NUL, and only then"
    with scenarios {
  with_tool(() => {
    for html in ["", "\u{feff}", "\r\n\t\u{c} ", "\u{a0}\u{3000}", "<p>a\u{0}", "\u{0}<!--"] {
      expect run_command("-", input: html)
        == CommandResult { exit_code: 2, stderr: refusal_of("-") }
    }

    for html in ["a", "<p>", "<!---->", "&nbsp;", "&#0;"] {
      expect run_command("-", input: html)
        == reported("Page -\nIt has no tables.\n\nProblems: none", exit_code: 0)
    }
  })
}

test "markup that's never closed is an error, and the tables before it are reported"
    with scenarios {
  pages: List<(Str, [u8])> = [
    ("a.html", "<table><tr><th>Item<tr><td>Pen</table>\n<p>Hi<!-- old <table><td>1</table>\n"),
    ("b.html", "<p>See <a href=\"x>this</a>\n<table><td>1</table>\n"),
    ("c.html", "<p>Hi</p>\n<script>var a;\n<table><td>1</table>\n"),
    ("d.html", "<div><template><p>Hi<!-- old\n<table><td>1</table>\n"),
  ]
  expected = """
    Page a.html

    Table 1 at line 1: 2 rows, 1 column
      R1 C1 "Item" (column header)
      R2 C1 "Pen" | column: "Item" (guess)

    Problems: 1 error, 0 warnings, 0 notes
      a.html:2:6: error: this is never closed, so the rest of the page isn't checked [unclosed-markup]

    Page b.html
    No tables were checked.

    Problems: 1 error, 0 warnings, 0 notes
      b.html:1:8: error: this is never closed, so the rest of the page isn't checked [unclosed-markup]

    Page c.html
    No tables were checked.

    Problems: 1 error, 0 warnings, 0 notes
      c.html:2:1: error: this is never closed, so the rest of the page isn't checked [unclosed-markup]

    Page d.html
    No tables were checked.

    Problems: 1 error, 0 warnings, 0 notes
      d.html:1:6: error: this is never closed, so the rest of the page isn't checked [unclosed-markup]
    """
  expect run_on_files(pages) == reported(expected, exit_code: 1)
}

test "a table in a shadow root gets a warning, and no number" with scenarios {
  pages: List<(Str, [u8])> = [
    ("a.html", "<div><template shadowrootmode=open><table><td>1</table></template></div>\n"),
    (
      "b.html",
      "<template><div><template shadowrootmode=open><table><td>1</table></template></div></template>\n<div><template shadowrootmode=closed><table><td>2</table></template></div>\n<table><tr><th>Item<tr><td>Pen</table>\n",
    ),
  ]
  expected = """
    Page a.html
    No tables were checked.

    Problems: 0 errors, 1 warning, 0 notes
      a.html:1:36: warning: this table is in a shadow root, so it isn't checked [shadow-table]

    Page b.html

    Table 1 at line 3: 2 rows, 1 column
      R1 C1 "Item" (column header)
      R2 C1 "Pen" | column: "Item" (guess)

    Problems: 0 errors, 1 warning, 0 notes
      b.html:2:38: warning: this table is in a shadow root, so it isn't checked [shadow-table]
    """
  expect run_on_files(pages) == reported(expected, exit_code: 0)
}

test "a NUL doesn't cost a table in a shadow root its warning" with scenarios {
  run = run_on("<template shadowrootmode=open><table></table></template>\u{0}")
  expect run.exit_code == 0 and run.stdout.contains("[shadow-table]")
}

test "a title alone is weak context, except for a cell that's as wide" with scenarios {
  html = """
    <table>
    <tr><th colspan=2>Prices
    <tr><td colspan=2>From May
    <tr><td>Item<td>Cost
    <tr><th scope=row>Pen<td>3
    </table>

    """
  expected = """
    Page -

    Table 1 at line 1: 4 rows, 2 columns
      R1 C1-2 "Prices" (column header)
      R2 C1-2 "From May" | column: "Prices" (guess)
      R3 C1 "Item" | column: "Prices" (guess)
      R3 C2 "Cost" | column: "Prices" (guess)
      R4 C1 "Pen" (row header) | column: "Prices" (guess)
      R4 C2 "3" | row: "Pen" (scope) | column: "Prices" (guess)

    Problems: 0 errors, 1 warning, 3 notes
      -:4:5: warning: table 1: R3 C1 "Item" is the first cell whose headers are only titles or images with no alt [weak-context]
      -:3:5: note: table 1: R2 C1-2 "From May" has no row header, though other cells do [no-row-header]
      -:4:5: note: table 1: R3 C1 "Item" has no row header, though other cells do [no-row-header]
      -:4:13: note: table 1: R3 C2 "Cost" has no row header, though other cells do [no-row-header]
    """
  expect run_on(html) == reported(expected, exit_code: 0)
}

test "an image with no alt is weak context, unless its header has an abbreviation" with scenarios {
  html = """
    <table>
    <tr><th><img src=a.png alt=Gold><th abbr=Silver><img src=b.png><th><img src=c.png>
    <tr><td>1<td>2<td>
    <tr><td>4<td>5<td>6
    </table>

    """
  expected = """
    Page -

    Table 1 at line 1: 3 rows, 3 columns
      R1 C1 "Gold" (column header)
      R1 C2 "[image]" (column header)
      R1 C3 "[image]" (column header)
      R2 C1 "1" | column: "Gold" (guess)
      R2 C2 "2" | column: "Silver" (guess)
      R2 C3 "" | column: "[image]" (guess)
      R3 C1 "4" | column: "Gold" (guess)
      R3 C2 "5" | column: "Silver" (guess)
      R3 C3 "6" | column: "[image]" (guess)

    Problems: 0 errors, 1 warning, 0 notes
      -:4:15: warning: table 1: R3 C3 "6" is the first cell whose headers are only titles or images with no alt [weak-context]
    """
  expect run_on(html) == reported(expected, exit_code: 0)
}

test "an ARIA table in a shadow root gets a warning, and ARIA's spans mean nothing on a <td>"
    with scenarios {
  pages: List<(Str, [u8])> = [
    (
      "a.html",
      "<x-grid><template shadowrootmode=open><div role=grid><div role=row><i role=gridcell>1</i></div></div></template></x-grid>\n",
    ),
    (
      "b.html",
      "<table role=grid><tr><th>Item<th>Price<tr><td aria-colindex=2 aria-colspan=2>Pen<td>3</table>\n",
    ),
  ]
  expected = """
    Page a.html
    No tables were checked.

    Problems: 0 errors, 1 warning, 0 notes
      a.html:1:39: warning: this table is in a shadow root, so it isn't checked [shadow-table]

    Page b.html

    Table 1 at line 1: 2 rows, 2 columns
      R1 C1 "Item" (column header)
      R1 C2 "Price" (column header)
      R2 C1 "Pen" | column: "Item" (guess)
      R2 C2 "3" | column: "Price" (guess)

    Problems: none
    """
  expect run_on_files(pages) == reported(expected, exit_code: 0)
}

test "a subtotal row that takes over the column headers gets a warning" with scenarios {
  html = """
    <table>
    <thead><tr><th>Item<th>Cost
    <tbody><tr><td>Fig<td>2
    <tr><th>Subtotal<th>2
    <tr><td>Pea<td>3
    </table>

    """
  expected = """
    Page -

    Table 1 at line 1: 4 rows, 2 columns
      R1 C1 "Item" (column header)
      R1 C2 "Cost" (column header)
      R2 C1 "Fig" | column: "Item" (guess)
      R2 C2 "2" | column: "Cost" (guess)
      R3 C1 "Subtotal" (column header) | column: "Item" (guess)
      R3 C2 "2" (column header) | column: "Cost" (guess)
      R4 C1 "Pea" | column: "Subtotal" (guess)
      R4 C2 "3" | column: "2" (guess)

    Problems: 0 errors, 1 warning, 0 notes
      -:4:5: warning: table 1: R3 C1 "Subtotal" is guessed to be a column header, and replaces one above it; give it a scope, or make it a <td> [replaced-header]
    """
  expect run_on(html) == reported(expected, exit_code: 0)
}

test "a header may be repeated in the same words, or replaced by one that has a scope"
    with scenarios {
  html = """
    <table>
    <tr><th>Item<th abbr=Cost>Cost in pounds<th>Stock
    <tr><td>Fig<td>2<td>5
    <tr><th>Item<th>Cost<th>Sold
    <tr><td>Pea<td>3<td>6
    </table>
    <table>
    <tr><th>Fruit
    <tr><td>Fig
    <tr><th scope=col>Nuts
    <tr><td>Pecan
    </table>

    """
  expected = """
    Page -

    Table 1 at line 1: 4 rows, 3 columns
      R1 C1 "Item" (column header)
      R1 C2 "Cost in pounds" (column header)
      R1 C3 "Stock" (column header)
      R2 C1 "Fig" | column: "Item" (guess)
      R2 C2 "2" | column: "Cost" (guess)
      R2 C3 "5" | column: "Stock" (guess)
      R3 C1 "Item" (column header) | column: "Item" (guess)
      R3 C2 "Cost" (column header) | column: "Cost" (guess)
      R3 C3 "Sold" (column header) | column: "Stock" (guess)
      R4 C1 "Pea" | column: "Item" (guess)
      R4 C2 "3" | column: "Cost" (guess)
      R4 C3 "6" | column: "Sold" (guess)

    Table 2 at line 7: 4 rows, 1 column
      R1 C1 "Fruit" (column header)
      R2 C1 "Fig" | column: "Fruit" (guess)
      R3 C1 "Nuts" (column header) | column: "Fruit" (guess)
      R4 C1 "Pecan" | column: "Nuts" (scope)

    Problems: 0 errors, 1 warning, 0 notes
      -:4:21: warning: table 1: R3 C3 "Sold" is guessed to be a column header, and replaces one above it; give it a scope, or make it a <td> [replaced-header]
    """
  expect run_on(html) == reported(expected, exit_code: 0)
}

test "a bare & in an attribute stays as it's written" with scenarios {
  html = """
    <table>
    <tr><th abbr="Country&region">C<th><img alt="Terms&notes"><th aria-label="&copy=1 &copy2 &copy 3 &copy;4 &amp;reg">R
    <tr><td>1<td>2<td>Acme&reg5
    </table>

    """
  expected = """
    Page -

    Table 1 at line 1: 2 rows, 3 columns
      R1 C1 "C" (column header)
      R1 C2 "Terms&notes" (column header)
      R1 C3 "&copy=1 &copy2 © 3 ©4 &reg" (column header)
      R2 C1 "1" | column: "Country&region" (guess)
      R2 C2 "2" | column: "Terms&notes" (guess)
      R2 C3 "Acme®5" | column: "&copy=1 &copy2 © 3 ©4 &reg" (guess)

    Problems: none
    """
  expect run_on(html) == reported(expected, exit_code: 0)
}

test "an id with a bare & is found by a name that escapes it" with scenarios {
  html = """
    <table>
    <tr><th id="name&region">Place
    <tr><td headers="name&amp;region">York
    </table>

    """
  expected = """
    Page -

    Table 1 at line 1: 2 rows, 1 column
      R1 C1 "Place" (column header)
      R2 C1 "York" | column: "Place" (named)

    Problems: none
    """
  expect run_on(html) == reported(expected, exit_code: 0)
}
