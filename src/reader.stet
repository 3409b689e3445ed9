// Finds a page's tables in its stream of tags. What's inside each one is passed on to its builder,
// in html_table.stet or aria_table.stet.
import ./aria
import ./aria_table
import ./content { Content }
import ./html_table
import ./nesting
import ./page { Element, Page, Table }
import ./stream { Stream }
import ./templates { Templates }
import ./tokenizer { Position, Tag }

pub fn find_tables(tags: Stream) -> Page {
  var reader = Reader {}, templates = Templates.new()
  for token in tags.tokens {
    match token.event {
      :start(tag) if tag.name == "template" => templates.start(token.at, tag)
      :end(name) if name == "template" and templates.is_any_open() => templates.end()
      :start(tag) if templates.is_in_shadow_root() and begins_table(tag) => {
        reader.page.shadow_tables.push(token.at)
      }
      _ if templates.is_any_open() => {}
      :start(tag) => reader.start(token.at, tag, tags.self_closing.has(token.at))
      :end(name) => reader.end(name)
      :text(text) => if edit reader.content() is some(inside) { inside.add_text(text) }
    }
  }

  reader.finish(unclosed: templates.outermost() else tags.unclosed)
}

// A part of a <table> never makes an ARIA table, whatever its role is.
fn begins_table(tag: Tag) -> Bool {
  tag.name == "table" or (aria.has_table_role(tag) and not html_table.is_part(tag.name))
}

// Each kind of table has its own stack, so that a <td> finds its <table> with no search, however
// many ARIA tables are open inside that. A <table> is among `elements` too, but its parts aren't.
type Reader {
  page: Page = Page {},
  open_html: List<html_table.OpenTable> = [],
  open_aria: List<aria_table.OpenTable> = [],
  elements: nesting.Elements = nesting.Elements.new(),
}

// Whether the innermost open table is an ARIA one. A table's depth counts both kinds, so only the
// innermost has a depth that's the number of open tables.
fn Reader.is_in_aria_table(self) -> Bool { @open_aria.last()?.table.depth == @depth() }

fn Reader.depth(self) -> Int { @open_html.size + @open_aria.size }

// Text goes to the innermost table alone. Outside its cells and caption, nothing keeps it.
fn Reader.content(self) -> edit Content? {
  if @is_in_aria_table() { return @open_aria[@open_aria.size - 1].content() }
  edit current = try @open_html.last()
  current.content()
}

fn Reader.start(edit self, at: Position, tag: Tag, is_self_closing: Bool) {
  if tag.get("id") is some(id) and not @page.ids.has(id) { @page.ids[id] = at }
  while @elements.ended_by_start_tag(tag.name) is some(level) { @end_from(level) }
  if tag.name == "table" {
    @start_html_table(at, tag)
  } else if not html_table.is_part(tag.name) {
    @start_element(at, tag, is_self_closing)
  } else if edit @open_html.last() is some(current) {
    current.start_part(Element { at, tag })
    @end_from(current.level + 1)
  } else if tag.name is "td" | "th" {
    @page.stray_cells.push(at)
  }
}

fn Reader.start_element(edit self, at: Position, tag: Tag, is_self_closing: Bool) {
  level = @elements.push(tag.name)
  if aria.has_table_role(tag) {
    @open_aria.push(aria_table.OpenTable.new(@new_table(at, tag, level), level))
  } else if edit @content() is some(inside) {
    inside.add_start(tag, level)
  } else if @is_in_aria_table() {
    @open_aria[@open_aria.size - 1].start(Element { at, tag }, level)
  }

  is_closed = is_self_closing and @elements.can_close_itself(level)
  if is_closed or nesting.holds_nothing(tag.name) { @end_from(level, has_end_tag: true) }
}

fn Reader.end(edit self, name: Str) {
  if not html_table.is_part(name) { return @end_element(name) }
  edit current = @open_html.last() else return
  if name == "table" { return @end_html_table(has_end_tag: true) }
  if current.end_part(name) { @end_from(current.level + 1) }
}

fn Reader.end_element(edit self, name: Str) {
  if @elements.ended_by_end_tag(name) is some(level) { return @end_from(level, has_end_tag: true) }

  // This end tag is stray. A browser breaks the line at </p> and </br>, and ignores any other. It's
  // a known fault that only ARIA tables follow that: in a <table>, a stray </div> parts words too.
  if @is_in_aria_table() and name is not "p" | "br" { return }
  if edit @content() is some(inside) { inside.add_end(name) }
}

// Ends the element at this level and those inside it, with the ARIA tables and parts that they are.
fn Reader.end_from(edit self, level: Int, has_end_tag: Bool = false) {
  while edit @open_aria.last() is some(current) {
    if current.level < level {
      current.end_from(level)
      break
    }

    is_closed =
      (has_end_tag and current.level == level) or not nesting.needs_end_tag(current.table.tag.name)
    ended = @open_aria.pop() else panic("the loop has just found it")
    @page.tables.push(ended.finish(has_end_tag: is_closed))
  }

  if @elements.name_at(level) is some(name) and edit @content() is some(inside) {
    inside.end_from(name, level)
  }

  @elements.end_from(level)
}

// Numbers a table of either kind, and mentions it in the cell or caption that holds it.
fn Reader.new_table(edit self, at: Position, tag: Tag, level: Int) -> Table {
  number = @page.tables.size + @depth() + 1
  if edit @content() is some(inside) { inside.add_table(tag, level, number) }
  parent = if @is_in_aria_table() {
    @open_aria.last()?.table.number
  } else {
    @open_html.last()?.table.number
  }

  Table { number, at, tag, parent, depth: @depth() + 1 }
}

fn Reader.start_html_table(edit self, at: Position, tag: Tag) {
  // Only a cell or a caption can hold a <table>. Anywhere else, a new one ends the open one.
  if @open_html.last()?.holds_content() == false { @end_html_table(has_end_tag: false) }

  level = @elements.push(tag.name)
  table = @new_table(at, tag, level)
  @open_html.push(html_table.OpenTable.new(table, level))
}

fn Reader.end_html_table(edit self, has_end_tag: Bool) {
  ended = @open_html.pop() else panic("a table only ends while it's open")
  @end_from(ended.level)
  @page.tables.push(ended.finish(has_end_tag))
}

fn Reader.finish(take self, unclosed: Position?) -> Page {
  while not @open_html.is_empty() { @end_html_table(has_end_tag: false) }
  @end_from(0)
  @page.tables.sort_by_int(table => table.number)
  @page.unclosed = unclosed
  take @page
}
