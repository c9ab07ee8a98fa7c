// Why a message that isn't endless has a bound, even if it's too large to measure.
part of bound

// A size that no instance of the part passes, wherever it starts. It's far from the least.
spec fn part_bound(layout: Layout, id: Int) -> Int {
  decreases (id, 1, 0)
  claim result >= 0

  if not 0 <= id < layout.parts.size { return 0 }
  match layout.parts[id] {
    :field(size) => size
    :padding(alignment) => alignment
    :record(members) => members_bound(layout, id, members, members.size)
    :choice(prefix, members) =>
      prefix.size_of(members.size) + members_bound(layout, id, members, members.size)
    :array(count, item) => items_bound(layout, id, item, count)
    :list(items) => {
      limit = items.limit else return 0
      items.prefix.size_of(limit) + items_bound(layout, id, items.item, limit)
    }
    :again(_, _) => 0
  }
}

spec fn members_bound(layout: Layout, id: Int, members: [Member], count: Int) -> Int {
  decreases (id, 0, count)
  claim result >= 0

  last = members.get(count - 1) else return 0
  members_bound(layout, id, members, count - 1)
    + if last.part < id { part_bound(layout, last.part) } else { 0 }
}

spec fn items_bound(layout: Layout, id: Int, item: Id, count: Int) -> Int {
  decreases (id, 0, count)
  claim result >= 0

  if count <= 0 or item >= id { return 0 }
  items_bound(layout, id, item, count - 1) + part_bound(layout, item)
}

spec fn ends_by(end: Int?, most: Int) -> Bool { end is none or (end is some(at) and at <= most) }

proof fn bounded_unless_endless(layout: Layout, root: Id) {
  require root < layout.parts.size, not layout.is_endless(root)
  claim layout.rules().is_bounded(root)

  most = Number { value: part_bound(layout, root) }
  prove every message: Message, depth: Number {
    ends_by(layout.rules().part_end(root, unpacked(message.bytes), 0, depth.value), most.value)
  } by {
    part_is_bounded(layout, root, unpacked(message.bytes), 0, depth.value)
  }
}

proof fn part_is_bounded(layout: Layout, id: Id, message: [Bool], at: Int, depth: Int) {
  require id < layout.parts.size, not layout.is_endless(id)
  decreases (id, 1, 0)
  claim ends_by(layout.rules().part_end(id, message, at, depth), at + part_bound(layout, id))

  match layout.parts[id] {
    :field(_) | :padding(_) | :again(_, _) => {}
    :record(members) => members_are_bounded(layout, id, members, members.size, message, at, depth)
    :choice(prefix, members) => if prefix.number_at(message, at) is some(tag)
        and tag < members.size {
      size_grows(prefix, tag, members.size)
      member_is_covered(layout, id, members, members.size, tag)
      part_is_bounded(layout, members[tag].part, message, at + prefix.size_of(tag), depth)
    }
    :array(count, item) => items_are_bounded(layout, id, item, count, count, message, at, depth)
    :list(items) => if items.limit is some(limit)
        and items.prefix.number_at(message, at) is some(count)
        and count <= limit {
      size_grows(items.prefix, count, limit)
      start = at + items.prefix.size_of(count)
      items_are_bounded(layout, id, items.item, count, limit, message, start, depth)
    }
  }
}

proof fn members_are_bounded(
  layout: Layout,
  id: Id,
  members: [Member],
  count: Int,
  message: [Bool],
  at: Int,
  depth: Int,
) {
  require id < layout.parts.size, 0 <= count <= members.size
  require every member in members { member.part < id and not layout.is_endless(member.part) }
  decreases (id, 0, count)
  claim ends_by(
    layout.rules().members_end(id, members, count, message, at, depth),
    at + members_bound(layout, id, members, count),
  )

  if count > 0 {
    members_are_bounded(layout, id, members, count - 1, message, at, depth)
    if layout.rules().members_end(id, members, count - 1, message, at, depth) is some(middle) {
      part_is_bounded(layout, members[count - 1].part, message, middle, depth)
    }
  }
}

proof fn items_are_bounded(
  layout: Layout,
  id: Id,
  item: Id,
  count: Int,
  limit: Int,
  message: [Bool],
  at: Int,
  depth: Int,
) {
  require item < id < layout.parts.size, 0 <= count <= limit
  require limit == 0 or not layout.is_endless(item)
  decreases (id, 0, count)
  claim ends_by(
    layout.rules().items_end(id, item, count, message, at, depth),
    at + items_bound(layout, id, item, limit),
  )

  if count > 0 {
    items_are_bounded(layout, id, item, count - 1, limit - 1, message, at, depth)
    if layout.rules().items_end(id, item, count - 1, message, at, depth) is some(middle) {
      part_is_bounded(layout, item, message, middle, depth)
    }
  }
}

proof fn member_is_covered(layout: Layout, id: Id, members: [Member], count: Int, index: Int) {
  require 0 <= index < count <= members.size, members[index].part < id
  claim part_bound(layout, members[index].part) <= members_bound(layout, id, members, count)

  if index < count - 1 { member_is_covered(layout, id, members, count - 1, index) }
}

proof fn bounded_just_if_not_endless(sizes: Sizes, root: Id) {
  require sizes.layout.rules().defines(root)
  claim sizes.layout.rules().is_bounded(root) == not sizes.layout.is_endless(root)

  if sizes.layout.is_endless(root) {
    prove every size: Number { not sizes.layout.rules().all_fit(root, size.value) } by {
      some_message_is_over(sizes, root, size.value)
    }
  } else {
    bounded_unless_endless(sizes.layout, root)
  }
}
