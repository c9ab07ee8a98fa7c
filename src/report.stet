// Puts the results into words.
import ./bound { Bound, Cause }
import ./profile { ceiling }

pub fn describe_bound(name: Str, bound: Bound) -> Text {
  match bound {
    :at_most(size) => "{name} is at most {bytes(size)}.\n"
    :too_large => "{name} is bounded, but too large to measure: {bytes(ceiling)} or more.\n"
    :unbounded(causes) => "{name} can grow without bound:\n" + causes.map(describe_cause).join("")
  }
}

fn describe_cause(cause: Cause) -> Text {
  match cause {
    :no_limit(place) => "  {place} is a list with no limit.\n"
    :holds_itself(place, definition) => "  {place} is another {definition}.\n"
  }
}

// There are no commas, so that a number can be pasted into a layout or a program.
fn bytes(size: Int) -> Text {
  if size == 1 { "1 byte" } else { "{size} bytes" }
}
