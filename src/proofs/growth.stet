// Why the longest message is as long as was measured, or as long as you like if it's endless.
part of longest

pub proof fn part_is_exact(sizes: Sizes, id: Id, at: Int, depth: Int) {
  require id < sizes.profiles.size, not sizes.layout.is_endless(id), at >= 0, depth >= 0
  decreases (id, 1, 0)
  claim min(at + part_bits(sizes, id, at, depth).size, bit_ceiling)
    == reach_of(sizes.profiles, id, min(at, bit_ceiling))

  prove is_measured(sizes.layout.parts, sizes.layout.grain, sizes.profiles, id)

  match sizes.layout.parts[id] {
    :field(_) | :padding(_) | :again(_, _) => {}
    :record(members) => members_are_exact(sizes, id, members, members.size, at, depth)
    :choice(prefix, members) => {
      tag = tag_of(sizes, id, prefix, members, at, depth)
      part_is_exact(sizes, members[tag].part, at + prefix.size_of(tag), depth)
    }
    :array(count, item) => items_are_exact(sizes, id, item, count, at, depth)
    :list(items) => {
      count = count_of(sizes, id, items, depth)
      items_are_exact(sizes, id, items.item, count, at + items.prefix.size_of(count), depth)
    }
  }
}

pub proof fn members_are_exact(
  sizes: Sizes,
  id: Id,
  members: [Member],
  count: Int,
  at: Int,
  depth: Int,
) {
  require id < sizes.profiles.size, 0 <= count <= members.size, at >= 0, depth >= 0
  require every member in members {
    member.part < id and not sizes.layout.is_endless(member.part)
  }

  decreases (id, 0, count)
  claim min(at + members_bits(sizes, id, members, count, at, depth).size, bit_ceiling)
    == record_reach(members, count, sizes.profiles, min(at, bit_ceiling))

  if count > 0 {
    members_are_exact(sizes, id, members, count - 1, at, depth)
    before = members_bits(sizes, id, members, count - 1, at, depth)
    part_is_exact(sizes, members[count - 1].part, at + before.size, depth)
  }
}

pub proof fn items_are_exact(sizes: Sizes, id: Id, item: Id, count: Int, at: Int, depth: Int) {
  require item < id < sizes.profiles.size, at >= 0, depth >= 0
  require count == 0 or (count > 0 and not sizes.layout.is_endless(item))
  decreases (id, 0, count)
  claim min(at + items_bits(sizes, id, item, count, at, depth).size, bit_ceiling)
    == items_reach(item, count, sizes.profiles, min(at, bit_ceiling))

  if count > 0 {
    items_are_exact(sizes, id, item, count - 1, at, depth)
    before = items_bits(sizes, id, item, count - 1, at, depth)
    part_is_exact(sizes, item, at + before.size, depth)
  }
}

// Each level of depth adds a bit. A definition can end, so on the way from its top to where it
// holds itself again, there's a tag or a count. A part that can't end may be past that bit
// already.
proof fn part_grows(sizes: Sizes, id: Id, at: Int, depth: Int) {
  spec layout = sizes.layout

  require can_finish(sizes, id, depth), layout.is_endless(id)
  require layout.is_endless(layout.definitions[layout.homes[id]].part)
  decreases (depth, id)

  claim part_bits(sizes, id, at, depth).size >= if layout.can_end[id] { depth } else { depth - 1 }

  if depth > 0 {
    match layout.parts[id] {
      :field(_) | :padding(_) => {}
      :record(members) => if members.find_where(each => layout.is_endless(each.part))
          is some(index) {
        before = members_bits(sizes, id, members, index, at, depth)
        part_grows(sizes, members[index].part, at + before.size, depth)
        members_add_up(sizes, id, members, index + 1, members.size, at, depth)
      }
      :choice(prefix, members) => {
        tag = tag_of(sizes, id, prefix, members, at, depth)
        part_grows(sizes, members[tag].part, at + prefix.size_of(tag), depth)
      }
      :array(count, item) => {
        before = items_bits(sizes, id, item, count - 1, at, depth)
        part_grows(sizes, item, at + before.size, depth)
      }
      :list(items) => if items.limit is some(count) {
        start = at + items.prefix.size_of(count)
        before = items_bits(sizes, id, items.item, count - 1, start, depth)
        part_grows(sizes, items.item, start + before.size, depth)
      }
      :again(_, index) => part_grows(sizes, layout.definitions[index].part, at, depth - 1)
    }
  }
}

proof fn members_add_up(
  sizes: Sizes,
  id: Id,
  members: [Member],
  few: Int,
  more: Int,
  at: Int,
  depth: Int,
) {
  require 0 <= few <= more <= members.size, every member in members { member.part < id }
  claim members_bits(sizes, id, members, few, at, depth).size
    <= members_bits(sizes, id, members, more, at, depth).size

  if few < more { members_add_up(sizes, id, members, few, more - 1, at, depth) }
}
