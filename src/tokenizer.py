"""The Python side of tokenizer.stet. It reports what html.parser sees, and decides nothing about tables."""
import codecs
import gc
import re
import sys
from html.parser import HTMLParser

from stet import Attribute, Event, Position, Tag, Token

# html.unescape converts the digits of "&#...;" with int(), which would refuse a very long number.
sys.set_int_max_str_digits(0)

# Tokens form no cycles, and searching millions of them for some would take much of the time.
gc.disable()

COMMENT = re.compile(r"<!--(-?>|.*?--!?>|.*)", re.DOTALL)


class Recorder(HTMLParser):
    # What's inside these is neither markup nor text that a listener hears as part of a cell.
    CDATA_CONTENT_ELEMENTS = ("script", "style", "textarea", "iframe", "noembed", "noframes")

    def __init__(self):
        super().__init__()
        self.tokens = []

    def record(self, event):
        line, offset = self.getpos()
        self.tokens.append(Token(Position(line, offset + 1), event))

    def handle_starttag(self, name, attributes):
        self.record(Event.start(Tag(name, [Attribute(key, value or "") for key, value in attributes])))

    def handle_startendtag(self, name, attributes):
        # In HTML the slash of <td/> means nothing, so the cell stays open.
        self.handle_starttag(name, attributes)

    def handle_endtag(self, name):
        self.record(Event.end(name))

    def handle_data(self, text):
        if self.cdata_elem is None:
            self.record(Event.text(text))

    def parse_comment(self, start, report=1):
        # Older versions of html.parser read past "<!-->" and "--!>", and lose the tags after them.
        return COMMENT.match(self.rawdata, start).end()

    def set_cdata_mode(self, name, **options):
        # Older versions also read past "</script x>". Newer ones would skip other elements too.
        if name in self.CDATA_CONTENT_ELEMENTS:
            super().set_cdata_mode(name, **options)
            self.interesting = re.compile(rf"</{name}(?=[\t\n\f />])", re.IGNORECASE | re.ASCII)

    def parse_endtag(self, start):
        # Inside a script, the search above finds no end tag but its own.
        self.clear_cdata_mode()
        return super().parse_endtag(start)

    def parse_marked_section(self, start, report=1):
        # html.parser raises an exception on "<![oops]>", which a browser reads as a comment.
        return self.parse_bogus_comment(start, report)


def tokenize(page: str) -> list[Token]:
    recorder = Recorder()
    recorder.feed(page)
    recorder.close()
    return recorder.tokens


MARKS = {codecs.BOM_UTF8: "utf-8-sig", codecs.BOM_UTF16_LE: "utf-16", codecs.BOM_UTF16_BE: "utf-16"}
DECLARATION = re.compile(rb"""<meta\s[^<>]*?charset\s*=[\s"']*([\w-]+)""", re.IGNORECASE)

# A page may only choose an encoding of the web, and not a codec such as unicode_escape.
WEB_CODEC = re.compile(r"utf-8|iso8859-\d+|cp(125\d|866|874|932|949|950)|koi8-[ru]|mac-\w+|euc_jp|gb18030")

# Browsers read these as the larger encodings that pages with those labels really use.
SUPERSETS = {
    "iso8859-1": "cp1252", "iso8859-9": "cp1254", "tis-620": "cp874", "shift_jis": "cp932",
    "euc_kr": "cp949", "big5": "cp950", "gb2312": "gb18030", "gbk": "gb18030",
}


def codec_for(source):
    for mark, name in MARKS.items():
        if source.startswith(mark):
            return name
    for declaration in DECLARATION.finditer(source):
        try:
            name = codecs.lookup(declaration[1].decode("ascii")).name
        except LookupError:
            continue
        name = SUPERSETS.get(name, name)
        if WEB_CODEC.fullmatch(name):
            return name
    return "cp1252"


def decode(source: bytes) -> str:
    return source.decode(codec_for(source), errors="replace")
