// Why lowering a list's limit never allows another message.
part of message

// Whether the rules are the same, but for lists whose limits are lower here.
pub spec fn Rules.is_within(self, wider: Rules) -> Bool {
  @definitions == wider.definitions
    and @parts.size == wider.parts.size
    and every id in 0..@parts.size { is_part_within(@parts[id], wider.parts[id]) }
}

spec fn is_part_within(part: Part, wider: Part) -> Bool {
  if part is :list(items) and wider is :list(other) and items.limit is some(limit) {
    items.prefix == other.prefix and items.item == other.item and limit <= (other.limit else limit)
  } else {
    part == wider
  }
}

pub proof fn lower_limits_fit(rules: Rules, wider: Rules, root: Id, size: Int) {
  require rules.is_within(wider)
  claim if wider.all_fit(root, size) { rules.all_fit(root, size) }

  prove every message: Message, depth: Number {
    carries_over(
      rules.part_end(root, unpacked(message.bytes), 0, depth.value),
      wider.part_end(root, unpacked(message.bytes), 0, depth.value),
    )
  } by {
    part_carries_over(rules, wider, root, unpacked(message.bytes), 0, depth.value)
  }
}

spec fn carries_over(end: Int?, wider_end: Int?) -> Bool { end is none or end == wider_end }

proof fn part_carries_over(
  rules: Rules,
  wider: Rules,
  id: Int,
  message: [Bool],
  at: Int,
  depth: Int,
) {
  require rules.is_within(wider)
  decreases (depth, id, 1, 0)
  claim carries_over(rules.part_end(id, message, at, depth), wider.part_end(id, message, at, depth))

  if depth >= 0 and rules.parts.get(id) is some(part) {
    match part {
      :field(_) | :padding(_) => {}
      :record(members) =>
        members_carry_over(rules, wider, id, members, members.size, message, at, depth)
      :choice(prefix, members) => if prefix.number_at(message, at) is some(tag)
          and tag < members.size
          and members[tag].part < id {
        part_carries_over(rules, wider, members[tag].part, message, at + prefix.size_of(tag), depth)
      }
      :array(count, item) => items_carry_over(rules, wider, id, item, count, message, at, depth)
      :list(items) => if items.prefix.number_at(message, at) is some(count) {
        start = at + items.prefix.size_of(count)
        items_carry_over(rules, wider, id, items.item, count, message, start, depth)
      }
      :again(_, index) => if depth > 0 and rules.definitions.get(index) is some(definition) {
        part_carries_over(rules, wider, definition.part, message, at, depth - 1)
      }
    }
  }
}

proof fn members_carry_over(
  rules: Rules,
  wider: Rules,
  id: Int,
  members: [Member],
  count: Int,
  message: [Bool],
  at: Int,
  depth: Int,
) {
  require rules.is_within(wider), depth >= 0, count <= members.size
  decreases (depth, id, 0, count)
  claim carries_over(
    rules.members_end(id, members, count, message, at, depth),
    wider.members_end(id, members, count, message, at, depth),
  )

  if count > 0 and members[count - 1].part < id {
    members_carry_over(rules, wider, id, members, count - 1, message, at, depth)
    if rules.members_end(id, members, count - 1, message, at, depth) is some(middle) {
      part_carries_over(rules, wider, members[count - 1].part, message, middle, depth)
    }
  }
}

proof fn items_carry_over(
  rules: Rules,
  wider: Rules,
  id: Int,
  item: Id,
  count: Int,
  message: [Bool],
  at: Int,
  depth: Int,
) {
  require rules.is_within(wider), depth >= 0
  decreases (depth, id, 0, count)
  claim carries_over(
    rules.items_end(id, item, count, message, at, depth),
    wider.items_end(id, item, count, message, at, depth),
  )

  if count > 0 and item < id {
    items_carry_over(rules, wider, id, item, count - 1, message, at, depth)
    if rules.items_end(id, item, count - 1, message, at, depth) is some(middle) {
      part_carries_over(rules, wider, item, message, middle, depth)
    }
  }
}
