// Puts the results into words.
import unicode
import ./bound { Bound, Cause }
import ./listing { Row }
import ./profile { ceiling }

pub fn describe_bound(name: Str, bound: Bound) -> Text {
  match bound {
    :at_most(size) => "{name} is at most {bytes(size)}.\n"
    :too_large => "{name} is bounded, but too large to measure: {bytes(ceiling)} or more.\n"
    :unbounded(causes) => "{name} can grow without bound:\n" + causes.map(describe_cause).join("")
  }
}

fn describe_cause(cause: Cause) -> Text {
  match cause {
    :no_limit(place) => "  {place} is a list with no limit.\n"
    :holds_itself(place, definition) => "  {place} is another {definition}.\n"
  }
}

pub fn describe_example(rows: [Row]) -> Text {
  var cells: List<List<Text>> = [["offset", "size", "part"]]
  for row in rows {
    cells.push(["{row.offset}", "{row.size}", "  ".repeat(row.depth) + describe_row(row)])
  }

  "\nA message of that size:\n" + unicode.format_table(cells, [:right, :right])
}

fn describe_row(row: Row) -> Text {
  match row.content {
    :number(_, number) => "{row.name} = {number}"
    :same_as(earlier) if row.size > 0 => "{row.name}: as at offset {earlier}"
    :repeats(from) if row.size > 0 => {
      "{row.name}: repeating the {bytes(row.offset - from)} at offset {from}"
    }
    :zeros | :group | :same_as(_) | :repeats(_) => row.name
  }
}

// There are no commas, so that a number can be pasted into a layout or a program.
fn bytes(size: Int) -> Text {
  if size == 1 { "1 byte" } else { "{size} bytes" }
}
