// Reads ARIA's role attribute. Throughout the program, "role" means only that.
import ./tokenizer { Tag }

// As in a browser, the first word that's a real role counts. Those after it are fallbacks.
pub fn role_of(tag: Tag) -> Text? {
  for written in (try tag.get("role")).words() {
    word = written.lower_ascii()
    if is_role(word) { return word }
  }

  none
}

pub fn has_table_role(tag: Tag) -> Bool { role_of(tag) is some("table" | "grid" | "treegrid") }
pub fn has_layout_role(tag: Tag) -> Bool { role_of(tag) is some("presentation" | "none") }
pub fn has_header_role(tag: Tag) -> Bool { role_of(tag) is some("columnheader" | "rowheader") }

pub fn control_role(tag: Tag) -> Text? {
  role = try role_of(tag)
  if control_roles.has(role) { role } else { none }
}

const control_roles: Set<Text> = Set.of([
  "button", "checkbox", "combobox", "img", "link", "listbox", "menuitem", "meter", "progressbar",
  "radio", "searchbox", "slider", "spinbutton", "switch", "tab", "textbox",
])

fn is_role(word: Str) -> Bool {
  aria_roles.has(word) or word.starts_with("doc-") or word.starts_with("graphics-")
}

// These are the roles of WAI-ARIA 1.2 that aren't abstract.
const aria_roles: Set<Text> = Set.of([
  "alert", "alertdialog", "application", "article", "banner", "blockquote", "button", "caption",
  "cell", "checkbox", "code", "columnheader", "combobox", "complementary", "contentinfo",
  "definition", "deletion", "dialog", "directory", "document", "emphasis", "feed", "figure", "form",
  "generic", "grid", "gridcell", "group", "heading", "img", "insertion", "link", "list", "listbox",
  "listitem", "log", "main", "marquee", "math", "menu", "menubar", "menuitem", "menuitemcheckbox",
  "menuitemradio", "meter", "navigation", "none", "note", "option", "paragraph", "presentation",
  "progressbar", "radio", "radiogroup", "region", "row", "rowgroup", "rowheader", "scrollbar",
  "search", "searchbox", "separator", "slider", "spinbutton", "status", "strong", "subscript",
  "superscript", "switch", "tab", "table", "tablist", "tabpanel", "term", "textbox", "time",
  "timer", "toolbar", "tooltip", "tree", "treegrid", "treeitem",
])
