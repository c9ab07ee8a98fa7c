// Puts the results into words.
import unicode
import ./bound { Bound, Cause }
import ./layout { Definition, Id, Items, Layout }
import ./limits { Buffer, Suggestion }
import ./listing { max_rows }
import ./profile { Offset, ceiling }
import ./together { Plan }
import ./walk { Name, Row }

pub fn describe_bound(name: Str, bound: Bound) -> Text {
  match bound {
    :at_most(size) => "{name} is at most {bytes(size)}.\n"
    :too_large => "{name} is bounded, but too large to measure: {bytes(ceiling)} or more.\n"
    :unbounded(causes) => "{name} can grow without bound:\n" + causes.map(describe_cause).join("")
  }
}

fn describe_cause(cause: Cause) -> Text {
  match cause {
    :no_limit(place) => "  {place} is a list with no limit.\n"
    :holds_itself(place, definition) => "  {place} is another {definition}.\n"
  }
}

// How a listing writes its offsets and sizes.
table Notation   | heading: Str {
  whole_bytes    | "A message of that size:"
  bytes_and_bits | "A message of that size (bytes:bits):"
}

fn Notation.of(rows: [Row]) -> Notation {
  is_whole = rows.all(row => row.offset % 8 == 0 and row.size % 8 == 0)
  if is_whole { :whole_bytes } else { :bytes_and_bits }
}

fn Notation.number(self, bits: Offset) -> Text {
  match self {
    :whole_bytes => "{bits / 8}"
    :bytes_and_bits => "{bits / 8}:{bits % 8}"
  }
}

fn Notation.amount(self, bits: Offset) -> Text {
  match self {
    :whole_bytes => bytes(bits / 8)
    :bytes_and_bits => if bits == 1 { "1 bit" } else { "{bits} bits" }
  }
}

// Passes on a line at a time, since a million rows can come to gigabytes if they're deeply nested.
pub fn write_example<E>(message: Str, rows: [Row], add: fn([u8]) fails E) {
  notation = Notation.of(rows)
  var offset_width = "offset".size, size_width = "size".size
  for row in rows {
    offset_width = max(offset_width, notation.number(row.offset).size)
    size_width = max(size_width, notation.number(row.size).size)
  }

  add("\n{notation.heading}\n")
  add("{"offset".pad_start(offset_width)}  {"size".pad_start(size_width)}  part\n")
  for row in rows {
    offset = notation.number(row.offset).pad_start(offset_width)
    size = notation.number(row.size).pad_start(size_width)
    add("{offset}  {size}  {"  ".repeat(row.depth)}{describe_row(row, message, notation)}\n")
  }
}

pub const no_listing = "\nA message of that size is too long to list: over {max_rows} rows.\n"

fn describe_row(row: Row, message: Str, notation: Notation) -> Text {
  name = describe_name(row.name, message)
  match row.content {
    :number(_, number) => "{name} = {number}"
    :same_as(earlier) if row.size > 0 => "{name}: as at offset {notation.number(earlier)}"
    :repeats(from) if row.size > 0 => {
      amount = notation.amount(row.offset - from)
      "{name}: repeating the {amount} at offset {notation.number(from)}"
    }
    :zeros | :group | :same_as(_) | :repeats(_) => name
  }
}

fn describe_name(name: Name, message: Str) -> Text {
  match name {
    :message => message
    :word(word) => word
    :items(first, last) => if first == last { "[{first}]" } else { "[{first}] to [{last}]" }
  }
}

pub fn describe_fit(bound: Bound, buffer: Buffer) -> Text {
  match bound {
    :at_most(size) if size <= buffer =>
      "\nIt fits in {bytes(buffer)}, with {buffer - size} to spare.\n"
    :at_most(size) => "\nIt doesn't fit in {bytes(buffer)}: it's {size - buffer} over.\n"
    :too_large | :unbounded(_) => "\nIt doesn't fit in {bytes(buffer)}.\n"
  }
}

pub fn describe_suggestions(layout: Layout, lists: [Id], suggestions: Map<Id, Suggestion>) -> Text {
  var cells: List<List<Text>> = [["now", "limit", "message", "list"]]
  for id in lists {
    list = layout.list(id)
    if suggestions.get(list.lead) is some(Suggestion { fit, too_long }) {
      advice = where_to_set(layout, list) + warn_of(too_long)
      cells.push([describe_limit(list), "{fit.limit}", "{fit.largest}", advice])
    } else {
      cells.push([describe_limit(list), "-", "-", "{list.place}: not even 0 fits"])
    }
  }

  "\nThe highest limit that fits, if only that list changes:\n"
    + unicode.format_table(cells, [:right, :right, :right])
}

pub fn describe_plan(layout: Layout, lists: [Id], plan: Plan) -> Text {
  var cells: List<List<Text>> = [["now", "limit", "list"]]
  for id in lists {
    list = layout.list(id)
    cells.push([describe_limit(list), "{plan.limits[list.lead]}", where_to_set(layout, list)])
  }

  "\nWith all of these limits together, it's at most {bytes(plan.largest)}:\n"
    + unicode.format_table(cells, [:right, :right])
}

pub const no_plan = "No list limits would make it fit.\n"

fn where_to_set(layout: Layout, list: Items) -> Text {
  index = list.limit_name else return "{list.place}"
  named = layout.named_limits[index]
  "{list.place}: set {named.name} (line {named.line})"
}

fn warn_of(too_long: [Definition]) -> Text {
  if too_long.is_empty() {
    ""
  } else {
    "; too high for " + too_long.map(each => each.name).join(", ")
  }
}

fn describe_limit(list: Items) -> Text {
  if list.limit is some(limit) { "{limit}" } else { "none" }
}

// There are no commas, so that a number can be pasted into a layout or a program.
fn bytes(size: Int) -> Text {
  if size == 1 { "1 byte" } else { "{size} bytes" }
}
