"""The Python side of tokenizer.stet. It reports what html.parser sees, and decides nothing about tables."""
import sys
from html.parser import HTMLParser

from stet import Attribute, Event, Position, Tag, Token

# html.unescape converts the digits of "&#...;" with int(), which would refuse a very long number.
sys.set_int_max_str_digits(0)


class Recorder(HTMLParser):
    # What's inside these is neither markup nor text that a listener hears as part of a cell.
    CDATA_CONTENT_ELEMENTS = ("script", "style", "textarea", "iframe", "noembed", "noframes")

    def __init__(self):
        super().__init__()
        self.tokens = []

    def record(self, event):
        line, offset = self.getpos()
        self.tokens.append(Token(Position(line, offset + 1), event))

    def handle_starttag(self, name, attributes):
        self.record(Event.start(Tag(name, [Attribute(key, value or "") for key, value in attributes])))

    def handle_startendtag(self, name, attributes):
        # In HTML the slash of <td/> means nothing, so the cell stays open.
        self.handle_starttag(name, attributes)

    def handle_endtag(self, name):
        self.record(Event.end(name))

    def handle_data(self, text):
        if self.cdata_elem is None:
            self.record(Event.text(text))

    def parse_marked_section(self, start, report=1):
        # html.parser raises an exception on "<![oops]>", which a browser reads as a comment.
        return self.parse_bogus_comment(start, report)


def tokenize(page: str) -> list[Token]:
    recorder = Recorder()
    recorder.feed(page)
    recorder.close()
    return recorder.tokens
