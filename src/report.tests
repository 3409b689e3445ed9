import random
import ./drawn
import ./samples { report_lines }

// Returns the headers that the report gives for each cell that has this text.
fn lines_for(html: Str, text: Str) -> List<Text> {
  report_lines(html)
    .filter(line => line.starts_with("  R"))
    .filter_map(line => line.cut_text(" \"{text}\" | ").1.map(heard => "{heard}"))
}

const top = "<table><tr><th id=a>A<th id=b scope=col>B<th id=c>C<th id=blank><tr><th id=r>R"

test "each header says whether it comes from a scope or a guess" {
  expect lines_for("{top}<td>x", "x") == [`row: "R" (guess) | column: "B" (scope)`]
}

test "named headers win over scope and guesses" {
  expect lines_for("{top}<td headers=c>x", "x") == [`other: "C" (named)`]
  expect lines_for("{top}<td headers=' b\n r b'>x", "x")
    == [`row: "R" (named) | column: "B" (named)`]
}

test "a header can be named before it's written, and doesn't bring its own" {
  expect lines_for("<table><td headers=p>x<tr><td id=p headers=q>P<th id=q>Q", "x")
    == [`column: "P" (named)`]
}

test "names that can't be used aren't replaced by guesses" {
  expect lines_for("{top}<td id=me headers='B me blank'>x", "x") == ["no headers"]
}

test "an empty headers attribute names nothing, so position still applies" {
  expect lines_for("{top}<td headers=' '>x", "x") == lines_for("{top}<td>x", "x")
}

test "a nested table neither borrows nor lends" {
  expect lines_for("{top}<td><table><td>x<td headers='a r'>x</table>", "x")
    == ["no headers", "no headers"]
  expect lines_for(
    "{top}<td><table><th id=in>I<th id=b>J<td headers=b>y</table><td headers=in>y",
    "y",
  ) == ["no headers", `row: "J" (named)`]
}

test "a header is announced by its abbreviation" {
  expect lines_for("<table><th abbr=Qty>Quantity ordered<td>x", "x") == [`row: "Qty" (guess)`]
}

test "a header's abbreviation counts beside what's hidden, but not if the header is left blank" {
  expect lines_for("<table><th abbr=Qty>Quantity<i hidden>up</i><td>x", "x")
    == [`row: "Qty" (guess)`]
  for inside in ["", "<i hidden>up</i>"] {
    expect lines_for("<table><th abbr=Qty>{inside}<td>x", "x") == ["no headers"]
  }
}

const optional_ends = "caption colgroup thead tbody tfoot tr td th p li dt dd rt rp option optgroup"

// Leaves out about half of the optional end tags. A comment of the same length takes each one's
// place, so that the positions in the report stay the same.
fn with_ends_left_out(html: Str, edit rng: random.Rng) -> Text {
  var short = ""
  for index, part in html.split_text("</").list() {
    is_left_out = optional_ends.words().has(part.cut('>').0) and rng.chance(0.5)
    if index > 0 {
      short.add(if is_left_out { "<!" } else { "</" })
    }

    short.add(part)
  }

  short
}

const fillings: List<Text> = [
  "",
  "<p>a</p><p>b</p>",
  "<ul><li>a</li><li>b</li></ul>c",
  "<dl><dt>a</dt><dd>b</dd></dl>c",
  "<ruby>a<rp>(</rp><rt>b</rt><rp>)</rp></ruby>c",
  "<p>a</p><div hidden>x</div>b<p hidden>x</p><hr hidden>c",
  "<ul><li hidden>x</li><li>a</li><li hidden><p>x</p></li></ul>b",
  "<ruby>a<rp hidden>(</rp><rt>b</rt><rp hidden>)</rp></ruby>c",
  "<p>a</p><table hidden><tr><td>x</td></tr></table>b",
  "<table><caption>a</caption></table>b",
  "<table><colgroup></colgroup><tbody><tr><th>a</th><td>b</td></tr></tbody></table>c",
]

test "leaving out optional end tags changes nothing in the report" (seed: u64) {
  var rng = random.new(seed), tables = drawn.both_kinds(seed, 4)
  for edit table in tables {
    table.caption_html = drawn.pick(edit rng, fillings)
    for edit group in table.groups {
      for edit row in group.rows {
        for edit cell in row.cells {
          if rng.chance(0.3) { cell.inner_html = drawn.pick(edit rng, fillings) }
        }
      }
    }

    // After these two, a <tbody> needs no start tag either.
    html = table.html()
      .replace("</caption><tbody>", "</caption>")
      .replace("</colgroup><tbody>", "</colgroup>")
    expect report_lines(with_ends_left_out(html, edit rng)) == report_lines(html)
  }
}
