// These tests run the real main, and the real Python, on a simulated machine. They cover the
// command itself. A test of any other subject goes with that subject, and imports `run_on` from
// here.
import glue
import sim
import server/scenarios { CommandResult, run_command }
import ./drawn
import ./samples
import ./tokenizer

const sound = "<table><caption>Stock</caption><tr><th>Item<tr><td>Pen</table>"
const overlapping = "<table><td>a<td rowspan=2>b<tr><td colspan=2>c</table>"
const readme: [u8] = embed "../README.md"
const example: [u8] = embed "../examples/trains.html"

fn with_tool(scene: fn()) {
  scenarios.run(main, autostart: false, files: [("sound", sound), ("bad", overlapping)], scene)
}

pub fn run_on(html: Str) -> CommandResult {
  var run = CommandResult {}
  with_tool(() => { run = run_command("-", input: html) })
  run
}

pub fn run_on_files(files: [(Str, [u8])]) -> CommandResult {
  var run = CommandResult {}
  scenarios.run(main, autostart: false, files: files, () => {
    run = run_command(files.map(file => file.0).join(" "))
  })

  run
}

// Returns the result of a run that prints these reports.
pub fn reported(pages: Str, exit_code: u8) -> CommandResult {
  CommandResult { exit_code, stdout: "{pages}\n\n{report.caveat}\n" }
}

// These are README.md's severities.
table severity_of(code: Str) -> Str {
  "no-headers" or "orphan" or "broken-reference" or "shadowed-id" or "overlap" => "error"
  "no-row-header" or "unused-header" or "no-column-group" or "empty-reference" => "note"
  "misplaced-cell" => "error"
  "hidden-cells"   => "note"
  else             => "warning"
}

// Pages that go wrong in each way, or that could leave something behind in the parser.
table Trouble | html: Str {
  sound       | "<title><table></title><table><tr><th id=a>A<tr><td headers=a>1</table>"
  crash       | "crash"
  timeout     | "timeout"
  exception   | "exception"
  mismatch    | "mismatch"
  empty       | ""
  archive     | "MIME-Version: 1.0"
  left_open   | "<svg id=a><table><td><script>"
}

// This is the real parser, except on the pages that name a fault.
type FaultyTokenizer {}

FaultyTokenizer is tokenizer.Tokenizer {
  fn tokenize(self, page: Str) -> tokenizer.Tokenizer.tokenize {
    match page {
      "crash" => panic("this is what a call does if Python dies")
      "timeout" => {
        Sim.delay(1h.ms())
        :timed_out
      }
      "exception" => :failed(glue.LibraryError { message: "oops" })
      "mismatch" => :ok([])
      else => tokenizer.Tokenizer.tokenize(page)
    }
  }
}

fn refusal_of(name: Str) -> Text { "table-headers: {name}: it's empty, or isn't HTML text\n" }

// Writes ASCII text as UTF-16 or UTF-32, with no byte-order mark.
fn widened(text: Str, width: Int, is_big_endian: Bool) -> List<u8> {
  zeros = List.filled(width - 1, u8(0))
  text.bytes.flat_map(byte => if is_big_endian { zeros + [byte] } else { [byte] + zeros })
}

test "the report has the cells, then the problems, and says that screen readers vary"
    with scenarios {
  expected = """
    Page -

    Table 1 "Stock" at line 1: 2 rows, 1 column
      R1 C1 "Item" (column header)
      R2 C1 "Pen" | column: "Item" (guess)

    Table 2 at line 2: marked as layout, so no headers are announced

    Problems: 0 errors, 2 warnings, 0 notes
      -:2:1: warning: this cell isn't in a table, so it's read as plain text [stray-cell]
      -:2:5: warning: table 2: the table has no </table>, so it may not end where its author meant it to [unclosed-table]

    {report.caveat}

    """
  with_tool(() => {
    expect run_command("-", input: "{sound}\n<td><table role=Presentation><td>x")
      == CommandResult { stdout: expected }
  })
}

test "README.md shows the example page, and the report that it gets" with scenarios {
  scenarios.run(main, autostart: false, files: [("examples/trains.html", example)], () => {
    for text in [example.utf8_lossy(), run_command("examples/trains.html").stdout] {
      indented = text.lines().map(line => if line.is_empty() { "" } else { "    {line}" })
      expect readme.contains(":\n\n{indented.join("\n")}\n\n")
    }
  })
}

test "the exit code is the worst of any page" with scenarios {
  with_tool(() => {
    expect run_command("sound").exit_code == 0
    expect run_command("bad sound").exit_code == 1
    expect run_command("").exit_code == 2
    expect run_command("-", input: "<p>Hello").stdout.contains("It has no tables.")
  })
}

test "the problems that each table has alone are all printed, worst first, and set the exit code" (
  seed: u64,
) with scenarios {
  var html = "", all_lines = List<Text>()
  for index, table in drawn.both_kinds(seed, 1 + Int(seed % 3)) {
    // Each table gets its own line and its own ids, so that it makes no difference to the others.
    number = index + 1
    own_html = table.html().replace("id-", "id{number}-")
    html.add("{own_html}\n")
    for problem in samples.check("\n".repeat(index) + own_html).1 {
      code = problem.kind.name.replace("_", "-")
      all_lines.push(
        "  -:{problem.at}: {severity_of(code)}: table {number}: {problem.message} [{code}]"
      )
    }
  }

  errors = all_lines.filter(line => line.contains(": error: "))
  warnings = all_lines.filter(line => line.contains(": warning: "))
  notes = all_lines.filter(line => line.contains(": note: "))
  with_tool(() => {
    run = run_command("- sound", input: html)
    printed = run.stdout.lines().filter(line => line.starts_with("  -:"))
    expect printed.join("\n") == (errors + warnings + notes).join("\n")
    expect run.exit_code == if errors.is_empty() { 0 } else { 1 }
  })
}

test "a page that can't be read doesn't stop the others" with scenarios {
  with_tool(() => {
    run = run_command("missing bad")
    expect run.exit_code == 2 and run.stdout == run_command("bad").stdout
    expect run.stderr == "table-headers: missing: no such file or folder\n"
  })
}

test "a page isn't reported on if the parser gives no answer" with scenarios {
  with_tool(() => {
    tokenizer.Tokenizer.tokenize.answer_next(:timed_out)
    expect run_command("sound") == CommandResult {
      exit_code: 2,
      stderr: "table-headers: sound: Python's HTML parser didn't finish\n",
    }
  })
}

test "a page gets the same report whatever pages come before it" (troubles: [Trouble; 4])
    with scenarios, tokenizer.Tokenizer = FaultyTokenizer {} {
  sim.allow_panics(2 * troubles.count(trouble => trouble == :crash))
  with_tool(() => {
    var expected = CommandResult {}
    for trouble in troubles {
      scenarios.write_file(trouble.name, trouble.html)
      alone = run_command(trouble.name)
      expected.exit_code = max(expected.exit_code, alone.exit_code)
      expected.stdout.add(alone.stdout.trim_suffix("{report.caveat}\n"))
      expected.stderr.add(alone.stderr)
    }

    if not expected.stdout.is_empty() { expected.stdout.add("{report.caveat}\n") }
    expect run_command(troubles.map(trouble => trouble.name).join(" ")) == expected
  })
}

test "a page that was saved as a single file isn't reported on" with scenarios {
  archive = """
    From: <Saved by Blink>
    MIME-Version: 1.0
    Content-Type: multipart/related; type="text/html"; boundary="part"

    --part
    Content-Type: text/html
    Content-Transfer-Encoding: quoted-printable

    <table><tr><th>A<th>B<th>C<th>D<tr><td colspan=3D"2">1<td>2</table>
    --part--
    """
  with_tool(() => {
    expect run_command("-", input: archive) == CommandResult {
      exit_code: 2,
      stderr: "table-headers: -: it's a web archive (MHTML) or a mail message; save the page as HTML\n",
    }
  })
}

test "an archive doesn't stop the pages after it" with scenarios {
  archive = """
    MIME-Version: 1.0
    Content-Type: multipart/related; boundary=part

    --part

    <table><td>1</table>
    --part--

    """
  expected = """
    Page b.html

    Table 1 at line 1: 2 rows, 1 column
      R1 C1 "A" (column header)
      R2 C1 "1" | column: "A" (guess)

    Problems: none
    """
  run = run_on_files([("a.mhtml", archive), ("b.html", "<table><tr><th>A<tr><td>1</table>\n")])
  expect run == CommandResult {
    ..reported(expected, exit_code: 2),
    stderr: "table-headers: a.mhtml: it's a web archive (MHTML) or a mail message; save the page as HTML\n",
  }
}

test "an empty page, or UTF-16 with no byte-order mark, is refused" with scenarios {
  run = run_on_files([
    ("a.html", ""),
    ("b.html", " \n"),
    ("c.html", "<table><td>1</table>".bytes.flat_map(byte => [byte, 0])),
    ("d.html", "<p>Hello</p>\n"),
  ])
  expect run == CommandResult {
    ..reported("Page d.html\nIt has no tables.\n\nProblems: none", exit_code: 2),
    stderr: refusal_of("a.html") + refusal_of("b.html") + refusal_of("c.html"),
  }
}

test "however a table is saved, it's either reported on in full or refused" (seed: u64)
    with scenarios {
  html = drawn.tables(seed, 1)[0].html()
  refused = CommandResult { exit_code: 2, stderr: refusal_of("-") }
  with_tool(() => {
    for (width, is_big_endian) in [(2, false), (2, true), (4, false), (4, true)] {
      expect run_command("-", input: widened(html, width, is_big_endian)) == refused
    }

    in_full = run_command("-", input: html)
    marked = concat([[0xfe, 0xff], widened(html, 2, is_big_endian: true)])
    expect in_full.stdout.contains("Table 1")
    expect run_command("-", input: marked) == in_full
    expect run_command("-", input: "{html}\u{0}") == in_full
  })
}

test "a page with no tables is refused if it has nothing to read or a NUL, and only then"
    with scenarios {
  with_tool(() => {
    for html in ["", "\u{feff}", "\r\n\t\u{c} ", "\u{a0}\u{3000}", "<p>a\u{0}", "\u{0}<!--"] {
      expect run_command("-", input: html)
        == CommandResult { exit_code: 2, stderr: refusal_of("-") }
    }

    for html in ["a", "<p>", "<!---->", "&nbsp;", "&#0;"] {
      expect run_command("-", input: html)
        == reported("Page -\nIt has no tables.\n\nProblems: none", exit_code: 0)
    }
  })
}
