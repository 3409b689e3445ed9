// Keeps track of the <template> elements that are open. What one holds isn't part of the page,
// though a browser shows a shadow root's.
import ./tokenizer { Position, Tag }

pub type Templates { open: List<Template> = [] }

// A template is shown if it's a shadow root, and so are all those around it.
data Template { at: Position, is_shown: Bool }

pub fn Templates.new() -> Templates { Templates {} }

pub fn Templates.start(edit self, at: Position, tag: Tag) {
  is_shown = tag.get("shadowrootmode") is not none and (@open.last()?.is_shown else true)
  @open.push(Template { at, is_shown })
}

pub fn Templates.end(edit self) { _ = @open.pop() }

pub fn Templates.is_any_open(self) -> Bool { not @open.is_empty() }

// This is false if a plain template is open too, since a browser then shows nothing.
pub fn Templates.is_in_shadow_root(self) -> Bool { @open.last()?.is_shown == true }

pub fn Templates.outermost(self) -> Position? { @open.first()?.at }
