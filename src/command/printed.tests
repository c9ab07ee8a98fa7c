// Reads a printed report back, as a person would.
import ../model { read_bits, read_number }

// Returns the rows of the table that's printed below a heading, if there is one.
pub fn table_below(stdout: Str, heading: Str) -> List<Text> {
  lines = stdout.lines()
  at = lines.find_where(line => line.starts_with(heading)) else return []
  rows = lines[at + 2..]
  rows[..rows.find_where(row => row.is_empty()) else rows.size].map(row => "{row}")
}

pub fn number_in(row: Str, column: Int) -> Int? { (try row.words().get(column)).to_int() }

fn indent_of(row: Str) -> Int? { row.bytes.find_where(c => c.is_letter() or c == '[') }

// Returns the bits in an offset or a size, which is written in bytes or as bytes:bits.
fn bits_in(row: Str, column: Int) -> Int {
  word = row.words().get(column) else panic("the row has that column")
  (bytes, bits) = word.cut(':')
  8 * (bytes.to_int() else panic("it's a number"))
    + ((bits else "0").to_int() else panic("so is it"))
}

// Reads the listing as a person would, and checks all that it says against the message.
pub fn check_listing(rows: [Text], message: [u8], is_in_bits: Bool) {
  expect is_in_bits == rows.any(row => bits_in(row, 0) % 8 != 0 or bits_in(row, 1) % 8 != 0)
  fill = 8 * message.size - bits_in(rows[0], 1)
  expect 0 <= fill < 8 and rows[rows.size - 1].ends_with(" 0:{fill}  fill") == (fill > 0)

  bits = List.filled_by(8 * message.size, at => read_bits(message, at, 1))
  var at = 0
  for index, row in rows {
    expect bits_in(row, 0) == at
    if rows.get(index + 1) is some(next) and (indent_of(next) else 0) > (indent_of(row) else 0) {
      continue
    }

    size = bits_in(row, 1)
    last_column = row.words().count() - 1
    if row.contains(" = ") {
      // The row doesn't say whether its number is a varint.
      number = number_in(row, last_column)
      expect (size <= 32 and read_number(size, message, at) == number)
        or (size % 8 == 0 and read_number(0, message, at) == number)
    } else if row.contains("at offset") {
      from = bits_in(row, last_column)
      expect from < at and bits[at..at + size] == bits[from..from + size]
      amount = if is_in_bits { "{at - from} bit" } else { "{(at - from) / 8} byte" }
      if row.contains("repeating") { expect row.contains(" the {amount}") }
    } else {
      expect bits[at..at + size].all(bit => bit == 0)
    }

    at += size
  }

  expect at == bits.size
}

// Follows a row's advice as a person would, and returns none if it has no name to set.
pub fn with_name_set(source: Str, row: Str) -> Text? {
  advice = try row.cut_text(": set ").1
  (name, some(rest)) = advice.cut_text(" (line ") else panic("the name has a line")
  line = rest.cut(')').0.to_int() else panic("that's a number")
  var lines = source.lines().map(each => "{each}")
  expect lines[line - 1] == "{name} = {number_in(row, 0) else panic("a name has a number")}"
  lines[line - 1] = "{name} = {number_in(row, 1) else panic("the row has a limit")}"
  lines.join("\n")
}
