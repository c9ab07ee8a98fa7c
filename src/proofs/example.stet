// Why a blank part can be written without looking inside it.
part of example

// Whether only blank parts are marked, and all of the fields and padding are.
spec fn marks_blanks(parts: [Part], is_blank: [Bool]) -> Bool {
  is_blank.size == parts.size and every id in 0..parts.size {
    if is_blank[id] {
      holds_only_blanks(parts[id], id, is_blank)
    } else {
      parts[id] is not (:field(_) | :padding(_))
    }
  }
}

spec fn holds_only_blanks(part: Part, id: Int, is_blank: [Bool]) -> Bool {
  match part {
    :field(_) | :padding(_) => true
    :record(members) => every member in members {
      member.part < id <= is_blank.size and is_blank[member.part]
    }
    :array(_, item) => item < id <= is_blank.size and is_blank[item]
    :choice(_, _) | :list(_) | :again(_, _) => false
  }
}

spec fn is_zeros(bytes: [u8]) -> Bool {
  every byte in bytes { byte == 0 }
}

proof fn blank_is_zeros(sizes: Sizes, is_blank: [Bool], id: Id, at: Int) {
  require marks_blanks(sizes.layout.parts, is_blank), id < is_blank.size, is_blank[id]
  decreases (id, 1, 0)
  claim is_zeros(part_bytes(sizes, id, at, 0))

  match sizes.layout.parts[id] {
    :record(members) => blank_members_are_zeros(sizes, is_blank, id, members, members.size, at)
    :array(count, item) => blank_items_are_zeros(sizes, is_blank, id, item, count, at)
    else => {}
  }
}

proof fn blank_members_are_zeros(
  sizes: Sizes,
  is_blank: [Bool],
  id: Id,
  members: [Member],
  count: Int,
  at: Int,
) {
  require marks_blanks(sizes.layout.parts, is_blank), id < is_blank.size, 0 <= count <= members.size
  require every member in members { member.part < id and is_blank[member.part] }
  decreases (id, 0, count)
  claim is_zeros(members_bytes(sizes, id, members, count, at, 0))

  if count > 0 {
    blank_members_are_zeros(sizes, is_blank, id, members, count - 1, at)
    before = members_bytes(sizes, id, members, count - 1, at, 0)
    blank_is_zeros(sizes, is_blank, members[count - 1].part, at + before.size)
  }
}

proof fn blank_items_are_zeros(
  sizes: Sizes,
  is_blank: [Bool],
  id: Id,
  item: Id,
  count: Int,
  at: Int,
) {
  require marks_blanks(sizes.layout.parts, is_blank), item < id < is_blank.size, is_blank[item]
  require 0 <= count
  decreases (id, 0, count)
  claim is_zeros(items_bytes(sizes, id, item, count, at, 0))

  if count > 0 {
    blank_items_are_zeros(sizes, is_blank, id, item, count - 1, at)
    before = items_bytes(sizes, id, item, count - 1, at, 0)
    blank_is_zeros(sizes, is_blank, item, at + before.size)
  }
}
