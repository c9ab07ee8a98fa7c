// Why no limit has its turn before one that it's inside.
part of turns

// Whether these are a part's holders, by way of just the parts from `first` on.
spec fn are_holders(
  holders: Holders,
  layout: Layout,
  waiting: [Id],
  inner: Int,
  first: Size,
) -> Bool {
  (holders is :nobody) == (every outer in waiting { not encloses_by(layout, outer, inner, first) })
    and every lead: Id {
      holders.has_other_than(lead) == any outer in waiting {
        not layout.has_lead(outer, lead) and encloses_by(layout, outer, inner, first)
      }
    }
}

// Whether one part encloses another by way of just the parts from `first` on.
spec fn encloses_by(layout: Layout, outer: Int, inner: Int, first: Size) -> Bool {
  any parent in first..layout.parts.size {
    layout.parts[parent].names(inner) and (parent == outer or layout.encloses(outer, parent))
  }
}

proof fn holders_pass_down(
  layout: Layout,
  waiting: [Id],
  id: Id,
  inner: Id,
  above: Holders,
  around: Holders,
  before: Holders,
  after: Holders,
) {
  require are_lists(layout, waiting), id < layout.parts.size
  require are_holders(above, layout, waiting, id, id + 1),
    are_holders(before, layout, waiting, inner, id + 1)
  require around == if waiting.has(id) { above.joined(:only(layout.lead(id))) } else { above }
  require after == if layout.parts[id].names(inner) { before.joined(around) } else { before }
  claim are_holders(after, layout, waiting, inner, id)

  prove every outer in waiting {
    encloses_by(layout, outer, id, id + 1) == layout.encloses(outer, id)
  }
}

// Nothing encloses the list that ends last.
proof fn some_list_is_outermost(layout: Layout, lists: [Id]) {
  require lists.size > 0
  claim any list in lists { is_outermost(layout, lists, list) }

  if lists.max() is some(last) { prove lists.has(last) and is_outermost(layout, lists, last) }
}

// A limit that isn't held has a list that's outermost.
proof fn all_are_held(layout: Layout, lists: [Id]) {
  require are_lists(layout, lists)
  require every list in lists {
    not is_outermost(layout, lists, list) or is_held(layout, lists, layout.rules().lead(list))
  }

  claim is_deadlock(layout, lists)

  prove every list in lists { is_held(layout, lists, layout.rules().lead(list)) } by {
    held_outward(layout, lists, list)
  }
}

proof fn held_outward(layout: Layout, lists: [Id], inner: Id) {
  require are_lists(layout, lists), lists.has(inner)
  require every list in lists {
    not is_outermost(layout, lists, list) or is_held(layout, lists, layout.rules().lead(list))
  }

  decreases layout.parts.size - inner
  claim is_held(layout, lists, layout.rules().lead(inner))

  prove every outer in lists {
    if layout.encloses(outer, inner) { is_held(layout, lists, layout.rules().lead(outer)) }
  } by {
    held_outward(layout, lists, outer)
  }
}

proof fn next_is_outside(
  layout: Layout,
  lists: [Id],
  waiting: [Id],
  next: Id,
  lead: Id,
  outer: Id,
) {
  require every list in waiting { lists.has(list) }
  require every list in lists {
    if layout.is_lead_of(layout.rules().lead(list), waiting) { waiting.has(list) }
  }

  require waiting.has(next), layout.has_lead(next, lead), is_outermost(layout, waiting, next)
  require not is_held(layout, waiting, lead) or is_deadlock(layout, waiting)
  require layout.is_lead_of(outer, waiting)
  claim not is_inside(layout, lists, lead, outer)

  prove not holds(layout, lists, outer, next)

  // If it goes while it's held, the waiting lists are the tangle.
  if is_deadlock(layout, waiting) { prove is_tangled(layout, lists, outer) }
}
