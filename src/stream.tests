import glue
import ./tokenizer { Attribute, Tag }

fn summary(page: Str) -> Text {
  Stream.read(page).tokens
    .map(token => match token.event {
      :start(tag) => "{token.at} <{tag.name}>"
      :end(name) => "{token.at} </{name}>"
      :text(text) => "{token.at} {text}"
    })
    .join("|")
}

test "tags and text come with their positions, counted in characters" {
  expect summary("é<TD>a &amp; b</td >") == "1:1 é|1:2 <td>|1:6 a & b|1:15 </td>"
  expect summary("<p\r\n><b\r><i\n><u>") == "1:1 <p>|2:2 <b>|3:2 <i>|4:2 <u>"
  expect summary("") == ""
}

test "the first of two attributes counts" {
  :start(tag) = Stream.read("<td ID=a id=b nowrap>").tokens[0].event else panic("it's a start tag")
  expect tag.get("id") == "a" and tag.get("nowrap") == "" and tag.get("scope") is none
}

test "comments, scripts and the slash of an empty tag are left out" {
  expect summary("<!--<td>--><td/>") == "1:12 <td>"
  expect summary("<script>'<td>'</script>") == "1:1 <script>|1:15 </script>"
  expect summary("<textarea><td></textarea>") == "1:1 <textarea>|1:15 </textarea>"
}

test "a comment ends where it does in a browser" {
  expect summary("<!--><td><!---->") == "1:6 <td>"
  expect summary("<!---><td><!---->") == "1:7 <td>"
  expect summary("<!--a--!><td><!---->") == "1:10 <td>"
  expect summary("<!--a-- ><td>--><th>") == "1:17 <th>"
  expect summary("<th><!--<tr><td>") == "1:1 <th>"
}

test "a script ends at its end tag, whatever else is in that" {
  expect summary("<script></SCRIPT type=x><td>") == "1:1 <script>|1:9 </script>|1:25 <td>"
  expect summary("<style></style/><td>") == "1:1 <style>|1:8 </style>|1:17 <td>"
  expect summary("<style></ style></styles><td></style>") == "1:1 <style>|1:30 </style>"
}

test "markup that makes a plain html.parser raise an exception is read" {
  expect summary("<![oops]><td>") == "1:10 <td>"
  expect summary("&#{"9".repeat(5000)};") == "1:1 \u{fffd}"
}

test "a page is decoded by its byte-order mark, its declaration or else as Windows-1252" {
  expect decode("\u{feff}<meta charset=koi8-r>é") == "<meta charset=koi8-r>é"
  expect decode([0xff, 0xfe, 'a', 0, 0xe9, 0]) == "aé"
  expect decode([0x80, 0xe9]) == "€é"
  expect decode(concat(["<META charset='KOI8-R'>", [0xc4, 0xc1]])).ends_with(">да")
  expect decode(concat([`<meta content="text/html; charset=Shift_JIS">`, [0x95, 0x5c]]))
    .ends_with(">表")
  expect decode(concat(["<meta charset=utf-8>é", [0xff]])).ends_with(">é\u{fffd}")
}

test "a page can't choose a codec that isn't an encoding of the web" {
  for label in ["unicode_escape", "hex", "utf-16", "nonsense"] {
    expect decode(concat(["<meta charset={label}>", [0xe9]])).ends_with(">é")
  }
}

test "any bytes can be read" (source: List<u8>) { _ = Stream.read(source) }

const scraps: List<Text> = [
  "<",
  "</",
  ">",
  "/",
  "td",
  "TD",
  "script",
  " ",
  "\n",
  "\r",
  "\u{0}",
  "\u{b}",
  "\u{a0}",
  "\u{212a}",
  "İ",
  "=",
  "\"",
  "&",
  "&#1;",
  "<!--",
  "-->",
  "<![",
  "<?",
  "<td",
  "</td",
]

test "the check accepts the real parser's answer for any tag soup" (picks: List<u8>) {
  _ = Stream.read(picks.map(pick => scraps[Int(pick) % scraps.size]).join(""))
}

fn start_at(line: Int, column: Int, name: Str) -> Token {
  tag = Tag { name, attributes: List<Attribute>() }
  Token { at: Position { line, column }, event: :start(tag) }
}

test "an answer that doesn't match the page is refused" {
  wrong_answers: List<List<Token>> = [
    [start_at(1, 1, "td")],
    [start_at(1, 1, "t")],
    [start_at(1, 2, "tr")],
    [start_at(1, 6, "td")],
    [start_at(9, 1, "td")],
    [start_at(0, 0, "tr")],
    [start_at(1, 1, "tr"), start_at(1, 1, "tr")],
    [start_at(2, 1, "td"), start_at(1, 1, "tr")],
    [Token { at: Position { line: 1, column: 1 }, event: :end("tr") }],
    [Token { at: Position { line: 2, column: 5 }, event: :text("x") }],
  ]
  for answer in wrong_answers {
    Tokenizer.tokenize.answer_next(:ok(answer))
    expect Stream.read("<tr>\n<td>") fails :mismatch(_)
  }
}

test "a parser that fails or takes too long is reported" {
  Tokenizer.tokenize.answer_next(:failed(glue.LibraryError { message: "oops" }))
  expect Stream.read("<td>") fails :parser_failed("oops")
  Tokenizer.tokenize.answer_next(:timed_out)
  expect Stream.read("<td>") fails :no_answer
}
