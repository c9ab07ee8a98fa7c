// Why the rows that stand for earlier bits are true.
part of walk

// Whether the follower has the message up to `at`, and that covers each part that's been listed.
// It isn't a claim on Walker, since the prover can't read one that calls a trait's members.
spec fn Walker.is_at(self, at: Int) -> Bool {
  @follower.starts(@message.bits)
    and @follower.end() == at
    and every key, start in @listed { was_listed(@sizes, @message.bits, key.0, key.1, start, at) }
}

// Whether this walker is on the same message as that one was, and has reached `at`.
spec fn Walker.follows(self, before: Walker<F>, at: Int) -> Bool {
  @sizes == before.sizes and @message == before.message and @is_at(at)
}

// Whether the message has the part's longest instance at `at`.
spec fn is_found(sizes: Sizes, message: [Bool], id: Id, at: Int) -> Bool {
  id < sizes.profiles.size
    and not sizes.layout.is_endless(id)
    and message.size < bit_ceiling
    and has_bits(message, part_bits(sizes, id, at, 0), at)
}

// The same, of the first `count` items of a list or an array.
spec fn are_found(sizes: Sizes, message: [Bool], list: Id, item: Id, count: Int, at: Int) -> Bool {
  item < list < sizes.profiles.size
    and (count == 0 or not sizes.layout.is_endless(item))
    and message.size < bit_ceiling
    and has_bits(message, items_bits(sizes, list, item, count, at, 0), at)
}

spec fn was_listed(
  sizes: Sizes,
  message: [Bool],
  id: Id,
  position: Int,
  at: Int,
  by_end: Int,
) -> Bool {
  is_found(sizes, message, id, at)
    and at % cycle_of(sizes.profiles, id) == position
    and at + part_bits(sizes, id, at, 0).size <= by_end
}

spec fn item_start(sizes: Sizes, list: Id, item: Id, index: Int, start: Int) -> Int {
  start + items_bits(sizes, list, item, index, start, 0).size
}

proof fn both_appear(message: [Bool], first: [Bool], second: [Bool], at: Int) {
  require has_bits(message, first + second, at)
  claim has_bits(message, first, at) and has_bits(message, second, at + first.size)
}

proof fn part_has_same_bits(sizes: Sizes, message: [Bool], id: Id, early: Int, late: Int) {
  require is_found(sizes, message, id, early), is_found(sizes, message, id, late)
  require in_step(early, late, cycle_of(sizes.profiles, id))
  claim part_bits(sizes, id, early, 0).size == part_bits(sizes, id, late, 0).size
  claim are_same_bits(message, early, late, part_bits(sizes, id, late, 0).size)

  same_position_same_bits(sizes, id, early, late)
}

proof fn member_appears(
  sizes: Sizes,
  message: [Bool],
  id: Id,
  members: [Member],
  count: Int,
  index: Int,
  at: Int,
) {
  spec start = at + members_bits(sizes, id, members, index, at, 0).size

  require 0 <= index < count <= members.size, every member in members { member.part < id }
  require has_bits(message, members_bits(sizes, id, members, count, at, 0), at)

  claim has_bits(message, part_bits(sizes, members[index].part, start, 0), start)

  if index < count - 1 {
    member_appears(sizes, message, id, members, count - 1, index, at)
  }
}

proof fn item_appears(
  sizes: Sizes,
  message: [Bool],
  list: Id,
  item: Id,
  count: Int,
  index: Int,
  start: Int,
) {
  require 0 <= index < count, are_found(sizes, message, list, item, count, start)
  claim is_found(sizes, message, item, item_start(sizes, list, item, index, start))

  if index < count - 1 {
    item_appears(sizes, message, list, item, count - 1, index, start)
  }
}

proof fn items_are_in_order(sizes: Sizes, list: Id, item: Id, early: Int, late: Int, start: Int) {
  require item < list, 0 <= early <= late
  claim item_start(sizes, list, item, early, start) <= item_start(sizes, list, item, late, start)

  if early < late {
    items_are_in_order(sizes, list, item, early, late - 1, start)
  }
}

// The items from `index` on repeat the bits at `from`, where an earlier item started in step.
proof fn rest_are_copies(
  sizes: Sizes,
  message: [Bool],
  list: Id,
  item: Id,
  count: Int,
  start: Int,
  index: Int,
  from: Int,
) {
  spec at = item_start(sizes, list, item, index, start)
  spec size = item_start(sizes, list, item, count, start) - at
  spec cycle = cycle_of(sizes.profiles, item)

  require 0 <= index < count, are_found(sizes, message, list, item, count, start)
  require any earlier in 0..index { from == item_start(sizes, list, item, earlier, start) }
  require from % cycle == at % cycle

  claim size >= 0 and (from < at or size == 0) and are_same_bits(message, from, at, size)

  prove every earlier in 0..index {
    if from == item_start(sizes, list, item, earlier, start) {
      size >= 0 and (from < at or size == 0) and are_same_bits(message, from, at, size)
    }
  } by {
    items_are_in_order(sizes, list, item, earlier, index, start)
    items_go_around(sizes, message, list, item, count, start, earlier, index, count - index)
  }
}

// After two items that start in step, the next `more` are the same, one by one.
proof fn items_go_around(
  sizes: Sizes,
  message: [Bool],
  list: Id,
  item: Id,
  count: Int,
  start: Int,
  early: Int,
  late: Int,
  more: Int,
) {
  spec from = item_start(sizes, list, item, early, start)
  spec at = item_start(sizes, list, item, late, start)
  spec size = item_start(sizes, list, item, late + more, start) - at
  spec cycle = cycle_of(sizes.profiles, item)

  require 0 <= early < late, 0 <= more <= count - late, late < count
  require are_found(sizes, message, list, item, count, start), in_step(from, at, cycle)

  claim item_start(sizes, list, item, early + more, start) == from + size
  claim size >= 0 and (from < at or size == 0) and are_same_bits(message, from, at, size)

  item_appears(sizes, message, list, item, count, late, start)
  if more > 0 {
    items_go_around(sizes, message, list, item, count, start, early, late, more - 1)
    done = item_start(sizes, list, item, late + more - 1, start) - at
    item_appears(sizes, message, list, item, count, early + more - 1, start)
    item_appears(sizes, message, list, item, count, late + more - 1, start)
    part_has_same_bits(sizes, message, item, from + done, at + done)
    items_are_in_order(sizes, list, item, early + more, late + more - 1, start)
  }
}
