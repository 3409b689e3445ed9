import glue
import html
import random
import server/scenarios
import ./drawn
import ./main { reported, run_on }
import ./tokenizer { Attribute, Event, Tag }

fn summary(page: Str) -> Text {
  Stream.read(page).tokens
    .map(token => match token.event {
      :start(tag) => "{token.at} <{tag.name}>"
      :end(name) => "{token.at} </{name}>"
      :text(text) => "{token.at} {text}"
    })
    .join("|")
}

test "tags and text come with their positions, counted in characters" {
  expect summary("é<TD>a &amp; b</td >") == "1:1 é|1:2 <td>|1:6 a & b|1:15 </td>"
  expect summary("<p\r\n><b\r><i\n><u>") == "1:1 <p>|2:2 <b>|3:2 <i>|4:2 <u>"
  expect summary("") == ""
}

test "the first of two attributes counts" {
  :start(tag) = Stream.read("<td ID=a id=b nowrap>").tokens[0].event else panic("it's a start tag")
  expect tag.get("id") == "a" and tag.get("nowrap") == "" and tag.get("scope") is none
}

test "comments, scripts and the slash of an empty tag are left out" {
  expect summary("<!--<td>--><td/>") == "1:12 <td>"
  expect summary("<script>'<td>'</script>") == "1:1 <script>|1:15 </script>"
  expect summary("<textarea><td></textarea>") == "1:1 <textarea>|1:15 </textarea>"
}

test "a comment ends where it does in a browser" {
  expect summary("<!--><td><!---->") == "1:6 <td>"
  expect summary("<!---><td><!---->") == "1:7 <td>"
  expect summary("<!--a--!><td><!---->") == "1:10 <td>"
  expect summary("<!--a-- ><td>--><th>") == "1:17 <th>"
  expect summary("<th><!--<tr><td>") == "1:1 <th>"
}

test "a script ends at its end tag, whatever else is in that" {
  expect summary("<script></SCRIPT type=x><td>") == "1:1 <script>|1:9 </script>|1:25 <td>"
  expect summary("<style></style/><td>") == "1:1 <style>|1:8 </style>|1:17 <td>"
  expect summary("<style></ style></styles><td></style>") == "1:1 <style>|1:30 </style>"
}

test "markup that's never closed hides the rest of the page, as in a browser" {
  unclosed = each("<td", "<td a='><td>", "</td a=\"><td>", "<!x", "<?x", "</ ")
  expect summary("<th>{unclosed}") == "1:1 <th>"
}

test "markup that makes a plain html.parser raise an exception is read" {
  expect summary("<![oops]><td>") == "1:10 <td>"
  expect summary("&#{"9".repeat(5000)};") == "1:1 \u{fffd}"
}

// Returns false for an archive, and passes on any other failure.
fn is_read(source: [u8]) -> Bool {
  _ = Stream.read(source) catch :archive { return false }
  true
}

test "any bytes can be read, unless they're a MIME message" (source: List<u8>) {
  page = encoding.decode(source).lower_ascii()
  marks = ["mime-version", "content-transfer-encoding", "multipart/"]
  expect is_read(source) or (not page.starts_with("<") and marks.any(mark => page.contains(mark)))
}

test "one field of a MIME message is enough to refuse it" {
  expect Stream.read("Content-Transfer-Encoding:") fails :archive
}

const scraps: List<Text> = [
  "<",
  "</",
  ">",
  "/",
  "td",
  "TD",
  "script",
  " ",
  "\n",
  "\r",
  "\u{0}",
  "\u{b}",
  "\u{a0}",
  "\u{212a}",
  "İ",
  "=",
  "\"",
  "&",
  "&#1;",
  "<!--",
  "-->",
  "<![",
  "<?",
  "<td",
  "</td",
  "'",
  " a=",
  "-",
  "--!>",
  "<!",
  "<![CDATA[",
  "]]>",
  "<script",
  "<script>",
  "</script",
  "<title>",
  "<svg>",
  "<xmp>",
  "</xmp",
  "<plaintext>",
  "\u{c}",
  "\u{1c}",
  "\u{feff}",
  "&copy",
  "&#",
  "128",
  ";",
]

test "the check accepts the real parser's answer for any tag soup" (picks: List<u8>) {
  _ = Stream.read(picks.map(pick => scraps[Int(pick) % scraps.size]).join(""))
}

test "the check accepts the real parser's answer for longer tag soup" (seed: u64) {
  var rng = random.new(seed)
  for _ in 0..20 {
    few = rng.sample(scraps.map(scrap => scrap[..]), 6) + ["<td", ">", " "]
    _ = Stream.read(drawn.soup(edit rng, few, 29))
  }
}

test "the check accepts the real parser's reading of numeric references" {
  var references = ""
  for start in [0, 0xd700, 0xdf80, 0xfd00, 0xff80, 0x1ff80, 0x10ff80] {
    for code in start..start + 0x110 { references.add("&#{code};&#x{code.hex(1)}z") }
  }

  expect Stream.read("<td title='{references}'>{references}").tokens.size == 2
}

const unheard = "script style textarea iframe noembed noframes title"

// Writes out the tags and text that a listener's browser finds, by Stet's own HTML tokenizer.
fn standard_reading(page: Str) -> Text {
  var reading = "", is_heard = true
  for token in html.tokens(page) {
    match token {
      :start(tag) => {
        reading.add("«{tag.name} {tag.attributes}»")
        is_heard = not unheard.words().has(tag.name)
      }
      :end(name) => {
        reading.add("«/{name}»")
        is_heard = true
      }
      :text(text) => if is_heard { reading.add(text) }
      :comment(_) => {}
    }
  }

  reading
}

fn our_reading(page: Str) -> Text {
  Stream.read(page).tokens
    .map(token => match token.event {
      :start(tag) => {
        names = Set.of(tag.attributes.map(attribute => attribute.name)).keys()
        "«{tag.name} {names.map(name => (name, tag.get(name) else panic("it's the tag's own")))}»"
      }
      :end(name) => "«/{name}»"
      :text(text) => text
    })
    .join("")
}

// These leave out the differences that README.md lists, which change no tag.
const tag_scraps = "<|</|>|/|td|<td|</TD| a|=|\"|'| |\n|\u{b}|\u{c}|\u{1c}|\u{a0}|é|&lt;|<!--|-->|--!>|-|<!|<?|<![CDATA[|]]>|<!DOCTYPE"

test "any tag soup is read as the HTML standard says" (seed: u64) {
  var rng = random.new(seed)
  for _ in 0..20 {
    few = drawn.few_of(edit rng, tag_scraps) + ["<td", ">", " "]
    page = drawn.soup(edit rng, few, 29) + "\n"
    expect our_reading(page) == standard_reading(page)
  }
}

const reference_scraps =
  "&|&amp|&AMP|&copy|&not|&notin|&sup|&euro|&#65|&#xe9z|amp|reg|in|Z|1|=|;|-|_|é|٣| "

test "any reference is read as the standard says, in an attribute or outside one" (seed: u64) {
  var rng = random.new(seed)
  for _ in 0..20 {
    few = drawn.few_of(edit rng, reference_scraps)
    value = drawn.soup(edit rng, few, 7)
    page = "{value}<td a=\"{value}\" b c = '{value}' d={value}>{value}<br e='{value}'/>\n"
    expect our_reading(page) == standard_reading(page)
  }
}

test "a bare & in an attribute stays as it's written" with scenarios {
  html = """
    <table>
    <tr><th abbr="Country&region">C<th><img alt="Terms&notes"><th aria-label="&copy=1 &copy2 &copy 3 &copy;4 &amp;reg">R
    <tr><td>1<td>2<td>Acme&reg5
    </table>

    """
  expected = """
    Page -

    Table 1 at line 1: 2 rows, 3 columns
      R1 C1 "C" (column header)
      R1 C2 "Terms&notes" (column header)
      R1 C3 "&copy=1 &copy2 © 3 ©4 &reg" (column header)
      R2 C1 "1" | column: "Country&region" (guess)
      R2 C2 "2" | column: "Terms&notes" (guess)
      R2 C3 "Acme®5" | column: "&copy=1 &copy2 © 3 ©4 &reg" (guess)

    Problems: none
    """
  expect run_on(html) == reported(expected, exit_code: 0)
}

test "an id with a bare & is found by a name that escapes it" with scenarios {
  html = """
    <table>
    <tr><th id="name&region">Place
    <tr><td headers="name&amp;region">York
    </table>

    """
  expected = """
    Page -

    Table 1 at line 1: 2 rows, 1 column
      R1 C1 "Place" (column header)
      R2 C1 "York" | column: "Place" (named)

    Problems: none
    """
  expect run_on(html) == reported(expected, exit_code: 0)
}

test "whatever is in an element that holds no markup, it ends where the standard says" (seed: u64) {
  var rng = random.new(seed)
  for name in "{unheard} xmp plaintext noscript".words() {
    inside = "<{name}>|</{name}>|</{name} |</{name}|<script>|</SCRIPT>|<!--|-->|-|>|<td>|&lt;"
    few = inside.split('|').list()
    for _ in 0..5 {
      page = "<{name}>{drawn.soup(edit rng, few, 11)}\n"
      expect our_reading(page) == standard_reading(page)
    }
  }
}

fn start_at(line: Int, column: Int, name: Str) -> Token {
  tag = Tag { name, attributes: List<Attribute>() }
  Token { at: Position { line, column }, event: :start(tag) }
}

test "an answer that doesn't match the page is refused" {
  wrong_answers: List<List<Token>> = [
    [start_at(1, 1, "td")],
    [start_at(1, 1, "t")],
    [start_at(1, 2, "tr")],
    [start_at(1, 6, "td")],
    [start_at(9, 1, "td")],
    [start_at(0, 0, "tr")],
    [start_at(1, 1, "tr"), start_at(1, 1, "tr")],
    [start_at(2, 1, "td"), start_at(1, 1, "tr")],
    [Token { at: Position { line: 1, column: 1 }, event: :end("tr") }],
    [Token { at: Position { line: 2, column: 5 }, event: :text("x") }],
  ]
  for answer in wrong_answers {
    Tokenizer.tokenize.answer_next(:ok(answer))
    expect Stream.read("<tr>\n<td>") fails :mismatch(_)
  }
}

fn first_mismatch(page: Str, tokens: [Token]) -> Position? {
  _ = Stream.checked(page, tokens) catch :mismatch(at) { return at }
  none
}

// Returns tokens that differ from this one in one way.
fn altered(token: Token) -> List<Token> {
  var events: List<Event> = [:text("<")]
  match token.event {
    :text(text) => events.extend([:text("{text}x"), :text("")])
    :end(name) => events.push(:end("{name}x"))
    :start(tag) => {
      var lists: List<List<Attribute>> = [tag.attributes + [Attribute { name: "id", value: "x" }]]
      for index, attribute in tag.attributes {
        (before, after) = (tag.attributes[..index], tag.attributes[index + 1..])
        lists.push(before + after)
        lists.push(before + [Attribute { ..attribute, name: "x" }] + after)
        lists.push(before + [Attribute { ..attribute, value: "{attribute.value}0" }] + after)
      }

      for attributes in lists { events.push(:start(Tag { name: tag.name, attributes })) }
    }
  }

  moved = Token { ..token, at: Position { ..token.at, column: token.at.column + 1 } }
  events.map(event => Token { at: token.at, event }) + [moved]
}

test "a stream is refused if any one token is left out, repeated or altered" (seed: u64) {
  top = `<!DOCTYPE html><!-- <td> --><script>"<td>"</script><P title="a>b" hidden/>é &amp; x`
  page = "{top}\n{drawn.tables(seed, 3)[0].html()}"
  tokens = Stream.read(page).tokens
  for index, token in tokens {
    (before, after) = (tokens[..index], tokens[index + 1..])
    expect first_mismatch(page, before) == token.at
    expect first_mismatch(page, before + after) == token.at
    expect first_mismatch(page, before + [token, token] + after) == token.at
    for wrong in altered(token) {
      expect first_mismatch(page, before + [wrong] + after) is not none
    }
  }
}

test "a tag that's really inside a comment, a script or an attribute is refused" {
  page = each("<!--1234<td>-->", "<script><td>", "<a bcd='<td>'>")
  phantom = start_at(1, 9, "td")
  Tokenizer.tokenize.answer_next(:ok(Stream.read(page).tokens + [phantom]))
  expect Stream.read(page) fails :mismatch(Position { line: 1, column: 9 })
}

test "a malformed tag is checked like any other" {
  page = "<td a==1><tr><th>"
  tag = Tag { name: "td", attributes: [Attribute { name: "a", value: "=1" }] }
  td = Token { at: Position { line: 1, column: 1 }, event: :start(tag) }
  (tr, th) = (start_at(1, 10, "tr"), start_at(1, 14, "th"))
  expect first_mismatch(page, [td, tr, th]) is none
  for wrong in altered(td) + [start_at(1, 1, "th")] {
    expect first_mismatch(page, [wrong, tr, th]) == td.at
  }

  expect first_mismatch(page, [td, th]) == tr.at
  expect first_mismatch(page, [td, tr]) == th.at
}

test "a table that's packed in any MIME message is refused, but a page may quote one" (seed: u64) {
  var rng = random.new(seed)
  table = drawn.tables(seed, 1)[0].html()
  telling = drawn.pick(edit rng, [
    "MIME-Version: 1.0",
    "Mime-version:1.0",
    "Content-Type: multipart/related;\n\tboundary=part",
    "Content-Transfer-Encoding: quoted-printable",
  ])
  others = ["From: <Saved by Blink>", "Subject: Fares\n and times", "X-MimeOLE: 6"]
  var fields = rng.sample(others, rng.between(0, 3)) + [telling]
  rng.shuffle(edit fields)

  line_end = drawn.pick(edit rng, ["\n", "\r\n"])
  message = "{fields.join("\n")}\n\n{table.replace("=", "=3D")}".replace("\n", line_end)
  expect not is_read(message)
  expect is_read("<pre>{line_end}{message}") and is_read("<o:p>{line_end}{message}")
  expect is_read("HTTP/1.1 200 OK\nMIME-Version: 1.0\n\n{table}")
}

test "a parser that fails or takes too long is reported" {
  Tokenizer.tokenize.answer_next(:failed(glue.LibraryError { message: "oops" }))
  expect Stream.read("<td>") fails :parser_failed("oops")
  Tokenizer.tokenize.answer_next(:timed_out)
  expect Stream.read("<td>") fails :no_answer
}
