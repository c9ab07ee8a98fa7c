// Keeps the rows of a longest message, for a person to read.
import ./layout { Id }
import ./longest { longest_message }
import ./packing { Bits }
import ./profile { ceiling }
import ./sizes { Sizes }
import ./walk { Follower, Row, follow_rows }

pub const max_rows = 1_000_000

// Returns none if there would be over `max_rows`.
pub fn rows(sizes: Sizes, root: Id) -> List<Row>? {
  require root < sizes.profiles.size, sizes.largest(root) < ceiling
  proved require sizes.layout.rules().defines(root)

  // The listing is of the very message that's saved, and all of it.
  claim if result is some(all) { spells_out(all, longest_message(sizes, root)) }

  // No layout can make it use up memory with rows.
  claim if result is some(all) { all.size <= 1_000_000 }

  claim never panics except ["deep recursion"]
  claim terminates

  listing = follow_rows(sizes, root, Listing { rows: [] }) catch TooManyRows(_) { return none }
  take listing.rows
}

type Listing { rows: List<Row> }
  claim @rows.size <= max_rows

type TooManyRows {}

Listing is Follower {
  Failure = TooManyRows

  spec fn starts(self, message: [Bool]) -> Bool { starts_to_spell(@rows, message) }
  spec fn end(self) -> Int { covered(@rows, @rows.size) }

  fn add(edit self, take row: Row, message: ProofOnly<Bits>) {
    claim fails == ((old @rows).size == max_rows)

    if @rows.size == max_rows { fail TooManyRows {} }
    @rows.push(row)
  }
}

// Whether a reader who follows the rows in order gets just this message.
pub spec fn spells_out(rows: [Row], message: [Bool]) -> Bool {
  starts_to_spell(rows, message) and covered(rows, rows.size) == message.size
}

// Whether each row starts where the ones above it leave off, and is true of the message.
spec fn starts_to_spell(rows: [Row], message: [Bool]) -> Bool {
  every i, row in rows { row.offset == covered(rows, i) and row.is_true_of(message) }
}

// Where the first `count` rows leave off. A group's bits are given by the rows that follow it.
spec fn covered(rows: [Row], count: Int) -> Int {
  last = rows.get(count - 1) else return 0
  last.leaves_off()
}
