// Defines a longest message, for the claims. It's what shows that a maximum is reached, and that an
// unbounded layout has no maximum. None of it is built.
//
// An endless part has no longest instance, so it gets one that grows with `depth`: a definition
// holds itself that many times, and a list with no limit has a count of that many bytes. Other
// parts ignore `depth`.
part proofs/longest, proofs/growth, proofs/repeats

import ./layout { Id, Items, Member, items_keep_grain, members_keep_grain }
import ./packing { filled, has_bits, packed, packed_reads_back, unpacked, zeros }
import ./prefix { Prefix, number_reads_back }
import ./profile { Cycle, bit_ceiling, divides, same_growth }
import ./reach {
  after_number, choice_reach, cycle_of, furthest_tag, is_measured, items_reach, reach_of,
  record_reach,
}
import ./sizes { Sizes }

// A part has the same bits wherever it starts at the same position in its cycle.
pub proof fn same_position_same_bits(sizes: Sizes, id: Id, early: Int, late: Int) {
  spec cycle = cycle_of(sizes.profiles, id)

  require id < sizes.profiles.size, not sizes.layout.is_endless(id)
  require in_step(early, late, cycle), late + part_bits(sizes, id, late, 0).size < bit_ceiling

  claim part_bits(sizes, id, early, 0) == part_bits(sizes, id, late, 0)

  part_repeats(sizes, id, early, late, cycle)
}

// Whether two offsets, in order, are at the same position in a cycle.
pub spec fn in_step(early: Int, late: Int, cycle: Cycle) -> Bool {
  opaque

  claim if result { 0 <= early <= late }

  0 <= early <= late and early % cycle == late % cycle
}

// The longest message of a kind that has one.
pub spec fn longest_message(sizes: Sizes, root: Id) -> [Bool] {
  filled(part_bits(sizes, root, 0, 0))
}

// It's a valid message of any definition.
pub proof fn longest_is_valid(sizes: Sizes, root: Id, depth: Int, message: [u8]) {
  require sizes.layout.rules().defines(root), depth >= 0
  require unpacked(message) == filled(part_bits(sizes, root, 0, depth))
  claim sizes.layout.rules().allow(root, message)

  part_is_valid(sizes, root, unpacked(message), 0, depth)
}

// Some valid message is longer than any size in bytes that's below the measured one. If the message
// is endless, that goes for any size at all.
pub proof fn some_message_is_over(sizes: Sizes, root: Id, size: Int) {
  require sizes.layout.rules().defines(root)
  require 8 * size < reach_of(sizes.profiles, root, 0) or sizes.layout.is_endless(root)
  claim not sizes.layout.rules().all_fit(root, size)

  depth = 8 * max(size, 0) + 1
  if sizes.layout.is_endless(root) {
    part_grows(sizes, root, 0, depth)
  } else {
    part_is_exact(sizes, root, 0, depth)
  }

  bits = part_bits(sizes, root, 0, depth)
  packed_reads_back(bits)
  longest_is_valid(sizes, root, depth, packed(bits))
}

// The bits of a part that starts at `at`.
pub spec fn part_bits(sizes: Sizes, id: Int, at: Int, depth: Int) -> [Bool] {
  decreases (depth, id, 1, 0)

  if depth < 0 or not 0 <= id < sizes.layout.parts.size { return [] }
  match sizes.layout.parts[id] {
    :field(size) => zeros(size)
    :padding(alignment) => zeros(sizes.layout.grain.padding(alignment, at))
    :record(members) => members_bits(sizes, id, members, members.size, at, depth)
    :choice(prefix, members) => {
      tag = tag_of(sizes, id, prefix, members, at, depth)
      member = members.get(tag) else return []
      if member.part >= id { return [] }
      prefix.bits_of(tag) + part_bits(sizes, member.part, at + prefix.size_of(tag), depth)
    }
    :array(count, item) => items_bits(sizes, id, item, count, at, depth)
    :list(items) => {
      count = count_of(sizes, id, items, depth)
      items.prefix.bits_of(count)
        + items_bits(sizes, id, items.item, count, at + items.prefix.size_of(count), depth)
    }
    :again(_, index) => {
      definition = sizes.layout.definitions.get(index) else return []
      if depth == 0 { [] } else { part_bits(sizes, definition.part, at, depth - 1) }
    }
  }
}

// The bits of the first `count` members of the record `id`.
pub spec fn members_bits(
  sizes: Sizes,
  id: Int,
  members: [Member],
  count: Int,
  at: Int,
  depth: Int,
) -> [Bool] {
  decreases (depth, id, 0, count)

  last = members.get(count - 1) else return []
  if depth < 0 or last.part >= id { return [] }
  before = members_bits(sizes, id, members, count - 1, at, depth)
  before + part_bits(sizes, last.part, at + before.size, depth)
}

// The bits of the first `count` items of the list or array `id`.
pub spec fn items_bits(sizes: Sizes, id: Int, item: Id, count: Int, at: Int, depth: Int) -> [Bool] {
  decreases (depth, id, 0, count)

  if count <= 0 or depth < 0 or item >= id { return [] }
  before = items_bits(sizes, id, item, count - 1, at, depth)
  before + part_bits(sizes, item, at + before.size, depth)
}

// An endless choice takes an endless alternative while it has depth left, and then one that ends.
pub spec fn tag_of(
  sizes: Sizes,
  id: Int,
  prefix: Prefix,
  members: [Member],
  at: Int,
  depth: Int,
) -> Int {
  if not sizes.layout.is_endless(id) {
    furthest_tag(prefix, members, members.size, sizes.profiles, min(at, bit_ceiling))
  } else if depth > 0 {
    members.find_where(member => sizes.layout.is_endless(member.part)) else 0
  } else {
    members.find_where(member => sizes.layout.can_end.get(member.part) == true) else 0
  }
}

// A list is full, unless it's endless and has no depth left.
pub spec fn count_of(sizes: Sizes, id: Int, items: Items, depth: Int) -> Int {
  claim result >= 0

  if depth <= 0 and sizes.layout.is_endless(id) { return 0 }
  if items.limit is some(limit) { limit } else { number_of_width(depth) }
}

spec fn number_of_width(width: Int) -> Int {
  claim result >= 1 and Prefix.varint.size_of(result) >= width

  if width <= 1 { 1 } else { 128 * number_of_width(width - 1) }
}
