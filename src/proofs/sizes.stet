// Why no valid message passes the ends that the profiles give.
part of sizes

spec fn agree(a: [Profile], b: [Profile], id: Id, other: Id) -> Bool {
  id < a.size and other < b.size and a[id] == b[other]
}

// A part's reach depends only on the profiles of its children.
proof fn same_reach(part: Part, grain: Grain, a: [Profile], b: [Profile]) {
  require match part {
    :field(_) | :padding(_) | :again(_, _) => true
    :record(members) | :choice(_, members) => every member in members {
      agree(a, b, member.part, member.part)
    }
    :array(_, item) => agree(a, b, item, item)
    :list(items) => agree(a, b, items.item, items.item)
  }

  claim every at in 0..=bit_ceiling {
    part_reach(part, grain, a, at) == part_reach(part, grain, b, at)
  } by {
    // Records and choices both go by induction on their members. A record ignores the prefix.
    if part is :record(members) {
      same_members_reach(:varint, members, members, members.size, a, b, at)
    }

    // A choice's reach depends on its own prefix.
    if part is :choice(prefix, members) {
      same_members_reach(prefix, members, members, members.size, a, b, at)
    }
  }
}

proof fn same_members_reach(
  prefix: Prefix,
  members: [Member],
  others: [Member],
  count: Int,
  a: [Profile],
  b: [Profile],
  at: Int,
) {
  require members.size == others.size
  require every i in 0..members.size { agree(a, b, members[i].part, others[i].part) }
  claim record_reach(members, count, a, at) == record_reach(others, count, b, at)
  claim choice_reach(prefix, members, count, a, at) == choice_reach(prefix, others, count, b, at)

  if count > 0 {
    same_members_reach(prefix, members, others, count - 1, a, b, at)
  }
}

proof fn copy_is_measured(whole: Sizes, excerpt: Excerpt, profiles: List<Profile>, position: Id) {
  spec grain = whole.layout.grain
  spec parts = excerpt.copied.parts

  require whole.layout == excerpt.whole, position < profiles.size, profiles.size == parts.size
  require every at, id in excerpt.parts.origins { agree(whole.profiles, profiles, id, at) }

  claim is_measured(parts, grain, profiles, position)

  id = excerpt.parts.origins[position]
  (part, twin) = (whole.layout.parts[id], parts[position])
  prove whole.layout.rules().is_copy(excerpt.copied.rules(), excerpt.parts.positions, id, position)
  prove is_measured(whole.layout.parts, grain, whole.profiles, id)
  prove every at in 0..=bit_ceiling {
    part_reach(part, grain, whole.profiles, at) == part_reach(twin, grain, profiles, at)
  } by {
    if part is :record(members) and twin is :record(others) {
      same_members_reach(:varint, members, others, members.size, whole.profiles, profiles, at)
    }

    if part is :choice(prefix, members) and twin is :choice(_, others) {
      same_members_reach(prefix, members, others, members.size, whole.profiles, profiles, at)
    }
  }
}

// Whether an offset is at or before a bound, which holds for any offset if that's the bit_ceiling.
spec fn is_within(offset: Int?, bound: Int) -> Bool {
  offset is none or (offset is some(at) and min(at, bit_ceiling) <= bound)
}

// A part that starts no later than `from` ends no later than its reach from there.
proof fn part_is_within(sizes: Sizes, id: Id, message: [Bool], at: Int, depth: Int, from: Int) {
  require id < sizes.profiles.size, 0 <= at, min(at, bit_ceiling) <= from <= bit_ceiling
  require sizes.layout.grain.divides(at)
  decreases (id, 1, 0)
  claim is_within(
    sizes.layout.rules().part_end(id, message, at, depth),
    reach_of(sizes.profiles, id, from),
  )

  prove is_measured(sizes.layout.parts, sizes.layout.grain, sizes.profiles, id)

  match sizes.layout.parts[id] {
    :field(_) | :again(_, _) => {}
    :padding(alignment) => if at <= from {
      padding_keeps_order(
        alignment,
        at,
        if sizes.layout.grain is :bit { from } else { from - from % 8 },
      )
    }
    :record(members) =>
      members_are_within(sizes, id, members, members.size, message, at, depth, from)
    :choice(prefix, members) => if prefix.number_at(message, at) is some(tag)
        and tag < members.size {
      part_is_within(
        sizes,
        members[tag].part,
        message,
        at + prefix.size_of(tag),
        depth,
        after_number(prefix, tag, from),
      )
      choice_covers(prefix, members, members.size, sizes.profiles, from, tag)
    }
    :array(count, item) => items_are_within(sizes, id, item, count, count, message, at, depth, from)
    :list(items) => if items.limit is some(limit)
        and items.prefix.number_at(message, at) is some(count)
        and count <= limit {
      size_grows(items.prefix, count, limit)
      items_are_within(
        sizes,
        id,
        items.item,
        count,
        limit,
        message,
        at + items.prefix.size_of(count),
        depth,
        after_number(items.prefix, limit, from),
      )
    }
  }
}

proof fn members_are_within(
  sizes: Sizes,
  id: Id,
  members: [Member],
  count: Int,
  message: [Bool],
  at: Int,
  depth: Int,
  from: Int,
) {
  require id < sizes.profiles.size, 0 <= at, min(at, bit_ceiling) <= from <= bit_ceiling
  require sizes.layout.grain.divides(at)
  require 0 <= count <= members.size
  decreases (id, 0, count)
  claim is_within(
    sizes.layout.rules().members_end(id, members, count, message, at, depth),
    record_reach(members, count, sizes.profiles, from),
  )

  if count > 0 and members[count - 1].part < id {
    members_are_within(sizes, id, members, count - 1, message, at, depth, from)
    if depth >= 0 {
      members_keep_grain(sizes.layout, id, members, count - 1, message, at, depth)
    }

    if sizes.layout.rules().members_end(id, members, count - 1, message, at, depth)
        is some(middle) {
      part_is_within(
        sizes,
        members[count - 1].part,
        message,
        middle,
        depth,
        record_reach(members, count - 1, sizes.profiles, from),
      )
    }
  }
}

proof fn items_are_within(
  sizes: Sizes,
  id: Id,
  item: Id,
  count: Int,
  limit: Int,
  message: [Bool],
  at: Int,
  depth: Int,
  from: Int,
) {
  require item < id < sizes.profiles.size, 0 <= at, min(at, bit_ceiling) <= from <= bit_ceiling
  require sizes.layout.grain.divides(at)
  require 0 <= count <= limit
  decreases (id, 0, limit)
  claim is_within(
    sizes.layout.rules().items_end(id, item, count, message, at, depth),
    items_reach(item, limit, sizes.profiles, from),
  )

  if count > 0 {
    items_are_within(sizes, id, item, count - 1, limit - 1, message, at, depth, from)
    if depth >= 0 {
      items_keep_grain(sizes.layout, id, item, count - 1, message, at, depth)
    }

    if sizes.layout.rules().items_end(id, item, count - 1, message, at, depth) is some(middle) {
      part_is_within(
        sizes,
        item,
        message,
        middle,
        depth,
        items_reach(item, limit - 1, sizes.profiles, from),
      )
    }
  }
}

proof fn choice_covers(
  prefix: Prefix,
  members: [Member],
  count: Int,
  profiles: [Profile],
  at: Int,
  tag: Int,
) {
  require 0 <= tag < count <= members.size
  claim reach_of(profiles, members[tag].part, after_number(prefix, tag, at))
    <= choice_reach(prefix, members, count, profiles, at)

  if tag < count - 1 { choice_covers(prefix, members, count - 1, profiles, at, tag) }
}

proof fn padding_keeps_order(alignment: Cycle, early: Int, late: Int) {
  require early <= late
  claim early + (-early).floor_mod(alignment) <= late + (-late).floor_mod(alignment)
}

proof fn largest_is_bound(sizes: Sizes, root: Id) {
  require root < sizes.profiles.size, reach_of(sizes.profiles, root, 0) < bit_ceiling
  claim sizes.layout.rules().all_fit(root, reach_of(sizes.profiles, root, 0).ceil_div(8))

  prove every message: Message, depth: Number {
    is_within(
      sizes.layout.rules().part_end(root, unpacked(message.bytes), 0, depth.value),
      reach_of(sizes.profiles, root, 0),
    )
  } by {
    part_is_within(sizes, root, unpacked(message.bytes), 0, depth.value, 0)
  }
}
