// Builds the bytes of a longest message, by following its rows. Those spell each part out only
// once for each position in its cycle, so the rest of a long message is just copied.
import ./layout { Id }
import ./longest { longest_is_valid, longest_message, part_is_exact }
import ./packing { Bits, Packer, has_bits, unpacked }
import ./profile { Offset, ceiling }
import ./sizes { Sizes }
import ./walk { Follower, Row, follow_rows, are_same_bits }

pub fn build(sizes: Sizes, root: Id) -> List<u8> {
  require root < sizes.profiles.size, sizes.largest(root) < ceiling
  proved require sizes.layout.rules().defines(root)

  // The example is valid, and exactly as long as the maximum.
  claim sizes.layout.rules().allow(root, result)
  claim result.size == sizes.largest(root)

  // It's the message that the listing spells out.
  claim unpacked(result) == longest_message(sizes, root)

  claim never panics except ["deep recursion"]
  claim terminates

  built = follow_rows(sizes, root, Builder { out: Packer.new(sizes.largest(root)) })
  bytes = (take built.out).finish()
  proof longest_is_valid(sizes, root, 0, bytes)
  proof part_is_exact(sizes, root, 0, 0)
  bytes
}

// It keeps no rows, so there may be any number of them.
type Builder { out: Packer }

Builder is Follower {
  spec fn starts(self, message: [Bool]) -> Bool { has_bits(message, @out.bits(), 0) }
  spec fn end(self) -> Int { @out.size }

  // This and Walker.add are inline, since a call for each row makes a long walk 5% slower.
  inline fn add(edit self, take row: Row, message: ProofOnly<Bits>) {
    match row.content {
      :zeros => @out.add_zeros(row.size)
      :number(prefix, number) => prefix.put(edit @out, number)
      :group => {}
      :same_as(from) | :repeats(from) => add_copy(edit @out, from, row.size, message)
    }
  }
}

// Adds `size` bits, which are those from `from` to the end, over and over. Each round copies all
// of them that there are so far, so their number doubles.
fn add_copy(edit out: Packer, from: Offset, size: Offset, message: ProofOnly<Bits>) {
  proved require from < out.size or size == 0
  proved require has_bits(message.bits, out.bits(), 0),
    are_same_bits(message.bits, from, out.size, size)
  claim out.size == old out.size + size and has_bits(message.bits, out.bits(), 0)

  end = out.size + size
  while out.size < end {
    invariant are_same_bits(message.bits, from, out.size, end - out.size)
    invariant from < out.size or out.size == end
    decreases end - out.size

    out.add_copy(from, min(out.size - from, end - out.size))
  }
}
