test "a page is decoded by its byte-order mark, its declaration or else as Windows-1252" {
  expect decode("\u{feff}<meta charset=koi8-r>é") == "<meta charset=koi8-r>é"
  expect decode([0xff, 0xfe, 'a', 0, 0xe9, 0]) == "aé"
  expect decode(concat(["\u{feff}<meta charset=koi8-r>é", [0xff]]))
    == "<meta charset=koi8-r>é\u{fffd}"
  expect decode([0x80, 0xe9]) == "€é"
  expect decode(concat(["<META charset='KOI8-R'>", [0xc4, 0xc1]])).ends_with(">да")
  old_style = `<meta http-equiv=content-type content="text/html; charset=Shift_JIS">`
  expect decode(concat([old_style, [0x95, 0x5c]])).ends_with(">表")
  expect decode(concat(["<meta charset=utf-8>é", [0xff]])).ends_with(">é\u{fffd}")
}

test "a page is decoded by any name that a browser knows its encoding by" {
  pages: List<(Str, List<u8>, Str)> = [
    ("windows-874", [0xc3, 0xd2], "รา"),
    ("iso-8859-8-i", [0xee, 0xe7], "מח"),
    ("x-sjis", [0x95, 0x5c], "表"),
    ("x-gbk", [0xbc, 0xdb], "价"),
    // These bytes are valid UTF-8, and one of them is a "<".
    ("iso-2022-jp", concat(["\u{1b}$B<oN`\u{1b}(B"]), "種類"),
  ]
  for (label, bytes, text) in pages {
    expect decode(concat(["<meta charset={label}>", bytes])) == "<meta charset={label}>{text}"
  }
}

test "only a real declaration counts, wherever it is" {
  before = each(
    "<!-- <meta charset=koi8-r> -->",
    "<meta name=description content='Use charset=koi8-r'>",
    "<script>'<meta charset=koi8-r>'</script>",
    "<body>",
  )
  declaration = each(
    "<meta charset=windows-1251>",
    "<meta http-equiv=Content-Type content='text/html; charset=windows-1251'>",
  )
  expect decode(concat([before, declaration, [0xd6]])) == "{before}{declaration}Ц"
}

test "a page can't choose a codec that isn't an encoding of the web" {
  for label in ["unicode_escape", "hex", "nonsense"] {
    expect decode(concat(["<meta charset={label}>", [0xe9]])).ends_with(">é")
  }
}

test "a page that says in ASCII that it's UTF-16 is read as UTF-8, as in a browser" {
  expect decode(concat(["<meta charset=utf-16>é", [0xe9]])) == "<meta charset=utf-16>é\u{fffd}"
}
