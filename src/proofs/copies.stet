// Why a definition has the same messages wherever its parts are copied.
part of message

pub spec fn is_pair(positions: [Id?], id: Int, position: Int) -> Bool {
  0 <= id < positions.size and positions[id] == position
}

// Whether each part that has a position is there in the other rules, and so is all that it holds.
pub spec fn Rules.is_copied(self, other: Rules, positions: [Id?]) -> Bool {
  every id, moved in positions {
    if moved is some(position) { @is_copy(other, positions, id, position) }
  }
}

pub spec fn Rules.is_copy(self, other: Rules, positions: [Id?], id: Int, position: Int) -> Bool {
  part = @parts.get(id) else return false
  twin = other.parts.get(position) else return false
  match part {
    :field(_) | :padding(_) => twin == part
    :record(members) =>
      twin is :record(others) and are_pairs(positions, id, position, members, others)
    :choice(prefix, members) => twin is :choice(same, others)
      and same == prefix
      and are_pairs(positions, id, position, members, others)
    :array(count, item) => twin is :array(same, its)
      and same == count
      and is_inner_pair(positions, id, position, item, its)
    :list(items) => twin is :list(others)
      and others.prefix == items.prefix
      and others.limit == items.limit
      and is_inner_pair(positions, id, position, items.item, others.item)
    :again(_, home) => twin is :again(_, its)
      and @definitions.get(home) is some(definition)
      and other.definitions.get(its) is some(copied)
      and is_pair(positions, definition.part, copied.part)
  }
}

spec fn is_inner_pair(positions: [Id?], id: Int, position: Int, inner: Int, its: Int) -> Bool {
  inner < id and its < position and is_pair(positions, inner, its)
}

pub spec fn are_pairs(
  positions: [Id?],
  id: Int,
  position: Int,
  members: [Member],
  others: [Member],
) -> Bool {
  members.size == others.size and every i in 0..members.size {
    is_inner_pair(positions, id, position, members[i].part, others[i].part)
  }
}

pub proof fn copies_fit_alike(
  rules: Rules,
  other: Rules,
  positions: [Id?],
  root: Id,
  position: Id,
) {
  require rules.is_copied(other, positions), is_pair(positions, root, position)
  claim every size: Int { rules.all_fit(root, size) == other.all_fit(position, size) }

  prove every message: Message, depth: Number {
    rules.part_end(root, unpacked(message.bytes), 0, depth.value)
      == other.part_end(position, unpacked(message.bytes), 0, depth.value)
  } by {
    part_ends_alike(
      rules,
      other,
      positions,
      root,
      position,
      unpacked(message.bytes),
      0,
      depth.value,
    )
  }
}

proof fn part_ends_alike(
  rules: Rules,
  other: Rules,
  positions: [Id?],
  id: Int,
  position: Int,
  message: [Bool],
  at: Int,
  depth: Int,
) {
  require rules.is_copied(other, positions), is_pair(positions, id, position)
  decreases (depth, id, 1, 0)
  claim rules.part_end(id, message, at, depth) == other.part_end(position, message, at, depth)

  prove rules.is_copy(other, positions, id, position)

  if depth < 0 { return }
  twin = other.parts[position]
  match rules.parts[id] {
    :field(_) | :padding(_) => {}
    :record(members) => if twin is :record(others) {
      members_end_alike(
        rules, other, positions, id, position, members, others, members.size, message, at, depth,
      )
    }
    :choice(prefix, members) => if twin is :choice(_, others)
        and prefix.number_at(message, at) is some(tag)
        and tag < members.size {
      part_ends_alike(
        rules,
        other,
        positions,
        members[tag].part,
        others[tag].part,
        message,
        at + prefix.size_of(tag),
        depth,
      )
    }
    :array(count, item) => if twin is :array(_, its) {
      items_end_alike(rules, other, positions, id, position, item, its, count, message, at, depth)
    }
    :list(items) => if twin is :list(others)
        and items.prefix.number_at(message, at) is some(count) {
      start = at + items.prefix.size_of(count)
      items_end_alike(
        rules, other, positions, id, position, items.item, others.item, count, message, start,
        depth,
      )
    }
    :again(_, home) => if twin is :again(_, its) and depth > 0 {
      (top, copied) = (rules.definitions[home].part, other.definitions[its].part)
      part_ends_alike(rules, other, positions, top, copied, message, at, depth - 1)
    }
  }
}

proof fn members_end_alike(
  rules: Rules,
  other: Rules,
  positions: [Id?],
  id: Int,
  position: Int,
  members: [Member],
  others: [Member],
  count: Int,
  message: [Bool],
  at: Int,
  depth: Int,
) {
  require rules.is_copied(other, positions), are_pairs(positions, id, position, members, others)
  require depth >= 0, count <= members.size
  decreases (depth, id, 0, count)
  claim rules.members_end(id, members, count, message, at, depth)
    == other.members_end(position, others, count, message, at, depth)

  if count <= 0 { return }
  members_end_alike(
    rules,
    other,
    positions,
    id,
    position,
    members,
    others,
    count - 1,
    message,
    at,
    depth,
  )
  if rules.members_end(id, members, count - 1, message, at, depth) is some(middle) {
    (last, its) = (members[count - 1].part, others[count - 1].part)
    part_ends_alike(rules, other, positions, last, its, message, middle, depth)
  }
}

proof fn items_end_alike(
  rules: Rules,
  other: Rules,
  positions: [Id?],
  id: Int,
  position: Int,
  item: Id,
  its: Id,
  count: Int,
  message: [Bool],
  at: Int,
  depth: Int,
) {
  require rules.is_copied(other, positions),
    is_inner_pair(positions, id, position, item, its),
    depth >= 0
  decreases (depth, id, 0, count)
  claim rules.items_end(id, item, count, message, at, depth)
    == other.items_end(position, its, count, message, at, depth)

  if count <= 0 { return }
  items_end_alike(rules, other, positions, id, position, item, its, count - 1, message, at, depth)
  if rules.items_end(id, item, count - 1, message, at, depth) is some(middle) {
    part_ends_alike(rules, other, positions, item, its, message, middle, depth)
  }
}
