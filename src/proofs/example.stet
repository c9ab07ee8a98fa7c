// Why a blank part can be written without looking inside it.
part of example

// Whether only blank parts are marked.
spec fn marks_blanks(parts: [Part], is_blank: [Bool]) -> Bool {
  is_blank.size == parts.size and every id in 0..parts.size {
    if is_blank[id] { holds_only_blanks(parts[id], id, is_blank) }
  }
}

spec fn holds_only_blanks(part: Part, id: Int, is_blank: [Bool]) -> Bool {
  match part {
    :field(_) | :padding(_) => true
    :record(members) => every member in members {
      member.part < id <= is_blank.size and is_blank[member.part]
    }
    :array(_, item) => item < id <= is_blank.size and is_blank[item]
    :choice(_, _) | :list(_) | :again(_, _) => false
  }
}

// A blank part ends at its reach, whatever the bytes are.
proof fn blank_is_exact(sizes: Sizes, is_blank: [Bool], id: Id, message: [u8], at: Int) {
  require marks_blanks(sizes.layout.parts, is_blank), id < is_blank.size, is_blank[id]
  require 0 <= at <= ceiling, reach_of(sizes.profiles, id, at) < ceiling
  decreases (id, 1, 0)
  claim sizes.layout.rules().part_end(id, message, at, 0) == reach_of(sizes.profiles, id, at)

  match sizes.layout.parts[id] {
    :record(members) =>
      blank_members_are_exact(sizes, is_blank, id, members, members.size, message, at)
    :array(count, item) => blank_items_are_exact(sizes, is_blank, id, item, count, message, at)
    else => {}
  }
}

proof fn blank_members_are_exact(
  sizes: Sizes,
  is_blank: [Bool],
  id: Id,
  members: [Member],
  count: Int,
  message: [u8],
  at: Int,
) {
  require marks_blanks(sizes.layout.parts, is_blank), id < is_blank.size, 0 <= count <= members.size
  require every member in members { member.part < id and is_blank[member.part] }
  require 0 <= at <= ceiling, record_reach(members, count, sizes.profiles, at) < ceiling
  decreases (id, 0, count)
  claim sizes.layout.rules().members_end(id, members, count, message, at, 0)
    == record_reach(members, count, sizes.profiles, at)

  if count > 0 {
    blank_members_are_exact(sizes, is_blank, id, members, count - 1, message, at)
    blank_is_exact(
      sizes,
      is_blank,
      members[count - 1].part,
      message,
      record_reach(members, count - 1, sizes.profiles, at),
    )
  }
}

proof fn blank_items_are_exact(
  sizes: Sizes,
  is_blank: [Bool],
  id: Id,
  item: Id,
  count: Int,
  message: [u8],
  at: Int,
) {
  require marks_blanks(sizes.layout.parts, is_blank), item < id < is_blank.size, is_blank[item]
  require 0 <= count, 0 <= at <= ceiling, items_reach(item, count, sizes.profiles, at) < ceiling
  decreases (id, 0, count)
  claim sizes.layout.rules().items_end(id, item, count, message, at, 0)
    == items_reach(item, count, sizes.profiles, at)

  if count > 0 {
    blank_items_are_exact(sizes, is_blank, id, item, count - 1, message, at)
    blank_is_exact(sizes, is_blank, item, message, items_reach(item, count - 1, sizes.profiles, at))
  }
}
