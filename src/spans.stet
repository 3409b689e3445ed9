// Reads colspan, rowspan and span as a browser does, within the HTML standard's limits.

pub const max_columns = 1000
pub const max_rows = 65534

pub type Written = absent | number(Int) | invalid
pub type Flaw = invalid | absurd | past_group
pub data Span { size: Int, flaw: Flaw? = none } where size >= 1

const digits = ascii_set("0123456789")

// Whatever follows the digits is ignored, so "2px" is 2.
pub fn parse(value: Str?) -> Written {
  text = (value else return :absent).trim_start().trim_prefix("+").bytes
  length = text.skip(0, digits)
  if length == 0 { return :invalid }

  // A number that's too large for an Int is just as absurd as the largest that fits.
  :number(text[..length].parse_digits(10) else Int.max_value())
}

pub fn across(written: Written) -> Span {
  claim result.size <= 1000
  claim if written is :number(n) and 1 <= n <= 1000 { result.size == n and result.flaw is none }
  claim (result.flaw == :absurd) == (written is :number(n) and n > 1000)
  claim if result.flaw == :absurd { result.size == 1000 }
  claim if written is :absent { result == Span { size: 1 } }
  claim if written is :invalid | :number(0) { result == Span { size: 1, flaw: :invalid } }

  match written {
    :absent => Span { size: 1 }
    :number(n) if n > max_columns => Span { size: max_columns, flaw: :absurd }
    :number(n) if n >= 1 => Span { size: n }
    :number(_) | :invalid => Span { size: 1, flaw: :invalid }
  }
}

// `rows_left` counts the cell's own row, and those below it in its row group.
pub fn down(written: Written, rows_left: Int) -> Span {
  require rows_left >= 1

  // A cell never pushes aside the cells of the next row group.
  claim result.size <= rows_left
  claim if written is :number(n) and 1 <= n <= min(rows_left, 65534) {
    result.size == n and result.flaw is none
  }

  claim (result.flaw == :absurd) == (written is :number(n) and n > 65534)
  claim (result.flaw == :past_group) == (written is :number(n) and rows_left < n <= 65534)
  claim if result.flaw is some(:absurd | :past_group) { result.size == min(rows_left, 65534) }
  claim if written is :number(0) { result.size == rows_left and result.flaw is none }
  claim if written is :absent { result == Span { size: 1 } }
  claim if written is :invalid { result == Span { size: 1, flaw: :invalid } }

  match written {
    :absent => Span { size: 1 }
    :number(0) => Span { size: rows_left }
    :number(n) if n > max_rows => Span { size: min(max_rows, rows_left), flaw: :absurd }
    :number(n) if n > rows_left => Span { size: rows_left, flaw: :past_group }
    :number(n) if n >= 1 => Span { size: n }
    :number(_) | :invalid => Span { size: 1, flaw: :invalid }
  }
}

expect parse(" +02px") == :number(2)
expect parse("-2") == :invalid and parse("") == :invalid and parse(none) == :absent
expect across(parse("9".repeat(40))) == Span { size: 1000, flaw: :absurd }
expect across(parse("0")) == Span { size: 1, flaw: :invalid }
expect down(parse("0"), 7) == Span { size: 7 }
expect down(parse("65535"), 70_000) == Span { size: 65534, flaw: :absurd }
