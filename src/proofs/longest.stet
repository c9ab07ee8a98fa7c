// Why the longest message is valid.
part of longest

// Whether the part is in a finished definition, and has enough depth left to end.
spec fn can_finish(sizes: Sizes, id: Id, depth: Int) -> Bool {
  layout = sizes.layout
  id < layout.parts.size
    and layout.homes[id] < layout.definitions.size
    and depth >= 0
    and (depth > 0 or layout.can_end[id] or not layout.is_endless(id))
}

proof fn part_is_valid(sizes: Sizes, id: Id, message: [Bool], at: Int, depth: Int) {
  require can_finish(sizes, id, depth), has_bits(message, part_bits(sizes, id, at, depth), at)
  require sizes.layout.grain.divides(at)
  decreases (depth, id, 1, 0)
  claim sizes.layout.rules().part_end(id, message, at, depth)
    == at + part_bits(sizes, id, at, depth).size

  match sizes.layout.parts[id] {
    :field(_) | :padding(_) => {}
    :record(members) => members_are_valid(sizes, id, members, members.size, message, at, depth)
    :choice(prefix, members) => {
      tag = tag_of(sizes, id, prefix, members, at, depth)
      start = at + prefix.size_of(tag)
      number_reads_back(prefix, tag, message, at)
      part_is_valid(sizes, members[tag].part, message, start, depth)
    }
    :array(count, item) => items_are_valid(sizes, id, item, count, message, at, depth)
    :list(items) => {
      count = count_of(sizes, id, items, depth)
      start = at + items.prefix.size_of(count)
      number_reads_back(items.prefix, count, message, at)
      items_are_valid(sizes, id, items.item, count, message, start, depth)
    }
    :again(_, index) =>
      part_is_valid(sizes, sizes.layout.definitions[index].part, message, at, depth - 1)
  }
}

proof fn members_are_valid(
  sizes: Sizes,
  id: Id,
  members: [Member],
  count: Int,
  message: [Bool],
  at: Int,
  depth: Int,
) {
  require depth >= 0, 0 <= count <= members.size
  require every member in members { member.part < id and can_finish(sizes, member.part, depth) }
  require has_bits(message, members_bits(sizes, id, members, count, at, depth), at)
  require sizes.layout.grain.divides(at)
  decreases (depth, id, 0, count)
  claim sizes.layout.rules().members_end(id, members, count, message, at, depth)
    == at + members_bits(sizes, id, members, count, at, depth).size

  if count > 0 {
    before = members_bits(sizes, id, members, count - 1, at, depth)
    last = members[count - 1].part
    members_are_valid(sizes, id, members, count - 1, message, at, depth)
    members_keep_grain(sizes.layout, id, members, count - 1, message, at, depth)
    part_is_valid(sizes, last, message, at + before.size, depth)
  }
}

proof fn items_are_valid(
  sizes: Sizes,
  id: Id,
  item: Id,
  count: Int,
  message: [Bool],
  at: Int,
  depth: Int,
) {
  require depth >= 0, item < id, count == 0 or (count > 0 and can_finish(sizes, item, depth))
  require has_bits(message, items_bits(sizes, id, item, count, at, depth), at)
  require sizes.layout.grain.divides(at)
  decreases (depth, id, 0, count)
  claim sizes.layout.rules().items_end(id, item, count, message, at, depth)
    == at + items_bits(sizes, id, item, count, at, depth).size

  if count > 0 {
    before = items_bits(sizes, id, item, count - 1, at, depth)
    items_are_valid(sizes, id, item, count - 1, message, at, depth)
    items_keep_grain(sizes.layout, id, item, count - 1, message, at, depth)
    part_is_valid(sizes, item, message, at + before.size, depth)
  }
}
