// Why an excerpt is a well-formed layout, whose definitions have the same messages as before.
part of layout

// The top of the definition in which a part was written.
pub spec fn Layout.top(self, id: Int) -> Id? {
  home = try @homes.get(id)
  top = (try @definitions.get(home)).part
  if @homes.get(top) == home { top } else { none }
}

// Whether all that a kept part holds is kept too, and so is its definition.
spec fn Layout.is_closed(self, kept: Selection) -> Bool {
  kept.positions.size == @parts.size and every id in 0..@parts.size {
    if kept.has(id) {
      (@top(id) is some(top) and kept.has(top)) and every inner: Id {
        if @parts[id].has_child(inner) { kept.has(inner) }
      }
    }
  }
}

// Whether these are the leads for the first `count` parts that are kept.
spec fn Layout.are_leads(self, kept: Selection, leads: Map<Id, Id>, count: Int) -> Bool {
  (every lead, first in leads {
    first < count
      and kept.origins.get(first) is some(id)
      and @parts.get(id) is some(:list(items))
      and items.lead == lead
  })
    and every position, id in kept.origins {
      if position < count and @parts.get(id) is some(:list(items)) {
        leads.get(items.lead) is some(first) and first <= position
      }
    }
}

// Whether some rules are to others as the whole layout's are to the excerpt's. They may have other
// limits than those do.
pub spec fn Excerpt.relates(self, whole: Rules, copied: Rules) -> Bool {
  are_copies(whole, copied, @parts, @leads)
}

spec fn are_copies(whole: Rules, copied: Rules, kept: Selection, leads: Map<Id, Id>) -> Bool {
  kept.positions.size == whole.parts.size
    and kept.origins.size == copied.parts.size
    and whole.is_copied(copied, kept.positions)
    and (every position, id in kept.origins {
      if whole.parts.get(id) is some(:list(items)) {
        leads.get(items.lead) == copied.lead(position)
      }
    })
    and every position, id in kept.origins {
      if whole.defines(id) { copied.defines(position) }
    }
}

// Whether the other part is this one, with the new positions of all that it refers to.
spec fn Part.moves_to(
  self,
  other: Part,
  kept: Selection,
  homes: Selection,
  leads: Map<Id, Id>,
) -> Bool {
  match self {
    :field(_) | :padding(_) => other == self
    :record(members) => other is :record(others) and members_move_to(members, others, kept)
    :choice(prefix, members) =>
      other is :choice(same, others) and same == prefix and members_move_to(members, others, kept)
    :array(count, item) =>
      other is :array(same, its) and same == count and is_pair(kept.positions, item, its)
    :list(items) => other is :list(others)
      and others == Items { ..items, lead: others.lead, item: others.item }
      and leads.get(items.lead) == others.lead
      and is_pair(kept.positions, items.item, others.item)
    :again(_, home) => other is :again(_, its) and is_pair(homes.positions, home, its)
  }
}

spec fn members_move_to(members: [Member], others: [Member], kept: Selection) -> Bool {
  members.size == others.size
    and every i in 0..members.size { is_pair(kept.positions, members[i].part, others[i].part) }
}

// Whether this is the part that's moved to a position.
spec fn Layout.has_moved_part(
  self,
  kept: Selection,
  homes: Selection,
  leads: Map<Id, Id>,
  position: Int,
  part: Part,
) -> Bool {
  kept.origins.get(position) is some(id)
    and @parts.get(id) is some(first)
    and first.moves_to(part, kept, homes, leads)
}

proof fn moved_part_is_sound(
  whole: Layout,
  kept: Selection,
  homes: Selection,
  leads: Map<Id, Id>,
  position: Id,
  part: Part,
  can_end: List<Bool>,
) {
  require whole.has_moved_part(kept, homes, leads, position, part),
    can_end.size == kept.origins.size
  require every at, id in kept.origins { whole.can_end.get(id) == can_end[at] }
  claim part.can_be_at(position) and can_end[position] == part.can_end(can_end)
}

proof fn moved_part_is_at_home(
  whole: Layout,
  kept: Selection,
  homes: Selection,
  leads: Map<Id, Id>,
  position: Id,
  part: Part,
  new_homes: List<Size>,
  definitions: List<Definition>,
) {
  require whole.has_moved_part(kept, homes, leads, position, part)
  require new_homes.size == kept.origins.size, definitions.size == homes.origins.size
  require every at, id in kept.origins {
    whole.homes.get(id) is some(home) and is_pair(homes.positions, home, new_homes[at])
  }

  require every at, home in homes.origins {
    whole.definitions.get(home) is some(first)
      and is_pair(kept.positions, first.part, definitions[at].part)
  }

  claim part.can_be_in(new_homes[position], new_homes, definitions)
}

proof fn moved_list_agrees(
  whole: Layout,
  kept: Selection,
  homes: Selection,
  leads: Map<Id, Id>,
  position: Id,
  parts: List<Part>,
) {
  require position < parts.size,
    parts.size == kept.origins.size,
    whole.are_leads(kept, leads, parts.size)
  require every at, part in parts { whole.has_moved_part(kept, homes, leads, at, part) }
  claim parts[position].agrees_with_lead(position, parts)
}

proof fn children_alike(excerpt: Excerpt, id: Id, position: Id) {
  require is_pair(excerpt.parts.positions, id, position)
  claim every inner: Id {
    if excerpt.whole.parts[id].has_child(inner) { excerpt.parts.has(inner) }
  }

  claim every its, inner in excerpt.parts.origins {
    excerpt.whole.parts[id].has_child(inner) == excerpt.copied.parts[position].has_child(its)
  }

  prove excerpt.whole.rules().is_copy(excerpt.copied.rules(), excerpt.parts.positions, id, position)
}

pub proof fn used_is_kept(excerpt: Excerpt, root: Id, id: Id) {
  require excerpt.parts.has(root), excerpt.whole.uses(root, id)
  decreases root - id
  claim excerpt.parts.has(id)

  prove every outer in id + 1..=root {
    if excerpt.whole.parts[outer].uses_child(id) and excerpt.whole.uses(root, outer) {
      excerpt.parts.has(id)
    }
  } by {
    used_is_kept(excerpt, root, outer)
    children_alike(excerpt, outer, excerpt.parts.position(outer))
  }
}

// A part that's kept holds just the same parts in the excerpt.
pub proof fn holds_alike(excerpt: Excerpt, outer: Id, inner: Id) {
  spec whole = excerpt.whole
  spec kept = excerpt.parts

  require kept.has(outer)
  decreases outer - inner

  claim whole.holds(outer, inner)
    == (kept.has(inner) and excerpt.copied.holds(kept.position(outer), kept.position(inner)))

  prove every parent in inner + 1..outer {
    whole.holds(outer, parent)
      == (kept.has(parent) and excerpt.copied.holds(kept.position(outer), kept.position(parent)))
  } by {
    holds_alike(excerpt, outer, parent)
  }

  prove every position, parent in kept.origins {
    whole.parts[parent].has_child(inner)
      == (kept.has(inner) and excerpt.copied.parts[position].has_child(kept.position(inner)))
  } by {
    children_alike(excerpt, parent, position)
  }
}
