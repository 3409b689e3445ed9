"""The Python side of tokenizer.stet. It reports what html.parser sees, and decides nothing about tables."""
import faulthandler
import gc
import html.entities
import html.parser
import os
import re
import sys

from stet import Attribute, Event, Position, Tag, Token

SECONDS_FOR_A_PAGE = 120

# html.unescape converts the digits of "&#...;" with int(), which would refuse a very long number.
sys.set_int_max_str_digits(0)

# Tokens form no cycles, and searching millions of them for some would take much of the time.
gc.disable()

# Versions of html.parser differ from a browser, and from each other, on where malformed markup ends
# and on what's a space. So it's given the HTML standard's patterns, which markup.stet checks.
COMMENT = re.compile(r"<!--(-?>|.*?--!?>|.*)", re.DOTALL)
BOGUS_COMMENT = re.compile(r"[^>]*>?")
GAP = r"(?:[\t\n\f ]|/(?!>))*"
NAME = rf"([a-zA-Z][^\t\n\f />]*){GAP}"
VALUE = r"""("[^"]*"?|'[^']*'?|[^\t\n\f >]*)"""
ATTRIBUTE = rf"([^\t\n\f />][^\t\n\f />=]*)([\t\n\f ]*=[\t\n\f ]*{VALUE})?{GAP}"
TAG = re.compile(rf"</?{NAME}(?:{ATTRIBUTE})*(?P<close>/?>)?")
html.parser.tagfind_tolerant = re.compile(NAME)
html.parser.attrfind_tolerant = re.compile(ATTRIBUTE)

SCRIPT_MARK = re.compile(r"<!(?=--)|-->|</?script(?=[\t\n\f />])", re.IGNORECASE | re.ASCII)
NAMED_REFERENCE = re.compile(r"&([a-zA-Z0-9]+[;=]?)")


def unescape_attribute(value):
    # In an attribute, only a whole name counts, so "&region" and "&copy=1" stay as they're written.
    def protect(reference):
        return reference[0] if reference[1] in html.entities.html5 else f"&amp;{reference[1]}"

    return html.unescape(NAMED_REFERENCE.sub(protect, value))


def read_attributes(start_tag):
    after_name = html.parser.tagfind_tolerant.match(start_tag, 1).end()
    for name, _, value in html.parser.attrfind_tolerant.findall(start_tag, after_name):
        yield name.lower(), unescape_attribute(value[1:-1] if value.startswith(("'", '"')) else value)


def script_end(page, start):
    # Inside a script's "<!--", a "<script" takes the next "</script" for its own.
    inside = "code"
    for mark in SCRIPT_MARK.finditer(page, start):
        match mark[0].lower(), inside:
            case "</script", "code" | "comment":
                return mark.start()
            case ("<!", "code") | ("</script", "inner script"):
                inside = "comment"
            case "<script", "comment":
                inside = "inner script"
            case "-->", _:
                inside = "code"
    return len(page)


class Recorder(html.parser.HTMLParser):
    # These hold no markup. A listener only hears the text of the first two as part of a cell.
    VERBATIM = ("xmp", "plaintext")
    CDATA_CONTENT_ELEMENTS = VERBATIM + ("script", "style", "textarea", "iframe", "noembed", "noframes", "title")

    def __init__(self):
        super().__init__()
        self.tokens = []
        self.has_seen_svg = False

    def record(self, event):
        line, offset = self.getpos()
        self.tokens.append(Token(Position(line, offset + 1), event))

    def handle_starttag(self, name, attributes):
        self.has_seen_svg |= name == "svg"
        if "&" in self.get_starttag_text():
            # Older versions decode an attribute as if it were text.
            attributes = read_attributes(self.get_starttag_text())
        self.record(Event.start(Tag(name, [Attribute(key, value or "") for key, value in attributes])))

    def handle_startendtag(self, name, attributes):
        # In HTML the slash of <td/> means nothing, so the cell stays open.
        self.handle_starttag(name, attributes)

    def handle_endtag(self, name):
        self.record(Event.end(name))

    def handle_data(self, text):
        if self.cdata_elem is None or self.cdata_elem in self.VERBATIM:
            self.record(Event.text(text))

    def set_cdata_mode(self, name, **options):
        # The page's title comes before any <svg>, whose own is ordinary.
        if name not in self.CDATA_CONTENT_ELEMENTS or (name == "title" and self.has_seen_svg):
            return
        super().set_cdata_mode(name, **options)

        # Older versions read past "</script x>", and drop the text if there's no end tag.
        end = r"\Z" if name == "plaintext" else rf"</{name}(?=[\t\n\f />])|\Z"
        self.interesting = re.compile(end, re.IGNORECASE | re.ASCII)

    def check_for_whole_start_tag(self, start):
        tag = TAG.match(self.rawdata, start)
        return tag.end() if tag["close"] else -1

    def parse_starttag(self, start):
        end = super().parse_starttag(start)
        if end < 0:
            # Like a comment, a tag that's never closed takes the rest of the page with it.
            return len(self.rawdata)
        return script_end(self.rawdata, end) if self.cdata_elem == "script" else end

    def parse_endtag(self, start):
        # Inside a script, html.parser finds no end tag but the script's own.
        self.clear_cdata_mode()
        tag = TAG.match(self.rawdata, start)
        if not tag:
            return self.parse_bogus_comment(start)
        if tag["close"]:
            self.handle_endtag(tag[1].lower())
        return tag.end()

    def parse_comment(self, start, report=1):
        return COMMENT.match(self.rawdata, start).end()

    def parse_bogus_comment(self, start, report=1):
        return BOGUS_COMMENT.match(self.rawdata, start).end()

    # A browser skips "<!DOCTYPE", "<![" and "<?" in the same way.
    parse_html_declaration = parse_pi = parse_bogus_comment


def tokenize(page: str) -> list[Token]:
    with open(os.devnull, "wb") as nowhere:
        # Unlike a thread of Python's own, this watchdog runs even during one long call, such as int().
        faulthandler.dump_traceback_later(SECONDS_FOR_A_PAGE, exit=True, file=nowhere)
        try:
            recorder = Recorder()
            recorder.feed(page)
            recorder.close()
            return recorder.tokens
        finally:
            faulthandler.cancel_dump_traceback_later()
