// Why no part of a message starts inside a byte, if the layout is all whole bytes.
part of layout

spec fn is_on_grain(layout: Layout, end: Int?) -> Bool { layout.grain.divides(end else 0) }

proof fn part_keeps_grain(layout: Layout, id: Int, message: [Bool], at: Int, depth: Int) {
  require layout.grain.divides(at)
  decreases (depth, id, 1, 0)
  claim is_on_grain(layout, layout.rules().part_end(id, message, at, depth))

  if depth >= 0 and layout.grain is :byte and layout.parts.get(id) is some(part) {
    match part {
      :field(_) => {}
      :padding(alignment) => padding_keeps_bytes(alignment, at)
      :record(members) => members_keep_grain(layout, id, members, members.size, message, at, depth)
      :choice(prefix, members) => if prefix.number_at(message, at) is some(tag)
          and tag < members.size {
        part_keeps_grain(layout, members[tag].part, message, at + prefix.size_of(tag), depth)
      }
      :array(count, item) => items_keep_grain(layout, id, item, count, message, at, depth)
      :list(items) => if items.prefix.number_at(message, at) is some(count) {
        start = at + items.prefix.size_of(count)
        items_keep_grain(layout, id, items.item, count, message, start, depth)
      }
      :again(_, index) => if depth > 0 and layout.definitions.get(index) is some(definition) {
        part_keeps_grain(layout, definition.part, message, at, depth - 1)
      }
    }
  }
}

pub proof fn members_keep_grain(
  layout: Layout,
  id: Int,
  members: [Member],
  count: Int,
  message: [Bool],
  at: Int,
  depth: Int,
) {
  require layout.grain.divides(at), depth >= 0, count <= members.size
  decreases (depth, id, 0, count)
  claim is_on_grain(layout, layout.rules().members_end(id, members, count, message, at, depth))

  if count > 0 and members[count - 1].part < id {
    members_keep_grain(layout, id, members, count - 1, message, at, depth)
    if layout.rules().members_end(id, members, count - 1, message, at, depth) is some(middle) {
      part_keeps_grain(layout, members[count - 1].part, message, middle, depth)
    }
  }
}

pub proof fn items_keep_grain(
  layout: Layout,
  id: Int,
  item: Id,
  count: Int,
  message: [Bool],
  at: Int,
  depth: Int,
) {
  require layout.grain.divides(at), depth >= 0
  decreases (depth, id, 0, count)
  claim is_on_grain(layout, layout.rules().items_end(id, item, count, message, at, depth))

  if count > 0 and item < id {
    items_keep_grain(layout, id, item, count - 1, message, at, depth)
    if layout.rules().items_end(id, item, count - 1, message, at, depth) is some(middle) {
      part_keeps_grain(layout, item, message, middle, depth)
    }
  }
}

proof fn padding_keeps_bytes(alignment: Cycle, at: Int) {
  require alignment % 8 == 0
  claim (at + (-at).floor_mod(alignment)) % 8 == 0

  // The padding ends at a multiple of the alignment, which is a multiple of 8.
  prove at + (-at).floor_mod(alignment) == -8 * (alignment / 8 * (-at).floor_div(alignment))
}
