// Helpers that the tests of several modules share.
import ./grid { Grid }
import ./page { Page }
import ./problems { Problem }
import ./reader
import ./report
import ./review { Checked, Review }
import ./stream { Stream }

// These are from the HTML standard's rule for when </p> is optional, and not from nesting.stet.
pub const paragraph_enders = "address article aside blockquote details dialog div dl fieldset figcaption figure footer form h1 h2 h3 h4 h5 h6 header hgroup hr main menu nav ol p pre search section table ul"

pub fn parse(html: Str) -> Page { reader.find_tables(Stream.read(html)) }

// Lays out a table that has this inside it.
pub fn lay_out(html: Str) -> Grid {
  parsed = parse("<table>{html}</table>")
  Grid.of(parsed.tables[0].row_groups, parsed.tables[0].column_groups)
}

// Returns the page's first table, and all of the page's problems.
pub fn check(html: Str) -> (Checked, List<Problem>) {
  parsed = parse(html)
  reviewed = Review.of(parsed)
  :checked(table) = reviewed.tables[0].outcome else panic("the first table is checked")
  (table, reviewed.problems)
}

// Returns the page's problems of these kinds, as "kind: message".
pub fn problems_in(html: Str, kinds: [problems.Kind]) -> List<Text> {
  parsed = parse(html)
  Review.of(parsed).problems
    .filter(problem => kinds.has(problem.kind))
    .map(problem => "{problem.kind.name}: {problem.message}")
}

pub fn report_lines(html: Str) -> List<Text> {
  var lines = List<Text>()
  report.write("page", Review.of(parse(html)), line => lines.push(line))
  lines
}

// Writes each table as in "thead(a,b) tbody(c,d/e,f)", with " | " between tables.
pub fn outline(html: Str) -> Text {
  parse(html).tables
    .map(
      table => table.row_groups
        .map(group => {
          rows = group.rows.map(row => row.map(cell => cell.text).join(","))
          "{group.kind.name}({rows.join("/")})"
        })
        .join(" ")
    )
    .join(" | ")
}

// Returns the text of a <td> that has this inside it.
pub fn cell_text(html: Str) -> Text {
  parse("<table><td>{html}").tables[0].row_groups[0].rows[0][0].text
}
