// Why no limit has its turn before one that it's inside.
part of turns

// Whether these are a part's holders, by way of just the parts from `first` on.
spec fn are_holders(
  holders: Holders,
  layout: Layout,
  waiting: [Id],
  inner: Int,
  first: Size,
) -> Bool {
  (holders is :nobody) == (every outer in waiting { not holds_by(layout, outer, inner, first) })
    and every lead: Id {
      holders.has_other_than(lead) == any outer in waiting {
        not layout.has_lead(outer, lead) and holds_by(layout, outer, inner, first)
      }
    }
}

// Whether one part holds another by way of just the parts from `first` on.
spec fn holds_by(layout: Layout, outer: Int, inner: Int, first: Size) -> Bool {
  any parent in first..layout.parts.size {
    layout.parts[parent].has_child(inner) and (parent == outer or layout.holds(outer, parent))
  }
}

proof fn holders_pass_down(
  layout: Layout,
  waiting: [Id],
  id: Id,
  inner: Id,
  above: Holders,
  around: Holders,
  before: Holders,
  after: Holders,
) {
  require every list in waiting { layout.is_list(list) }, id < layout.parts.size
  require are_holders(above, layout, waiting, id, id + 1),
    are_holders(before, layout, waiting, inner, id + 1)
  require around == if waiting.has(id) { above.joined(:only(layout.lead(id))) } else { above }
  require after == if layout.parts[id].has_child(inner) { before.joined(around) } else { before }
  claim are_holders(after, layout, waiting, inner, id)

  prove every outer in waiting {
    holds_by(layout, outer, id, id + 1) == layout.holds(outer, id)
  }
}

// Nothing holds the list that ends last.
proof fn some_list_is_outermost(layout: Layout, lists: [Id]) {
  require lists.size > 0
  claim any list in lists { is_outermost(layout, lists, list) }

  if lists.max() is some(last) { prove lists.has(last) and is_outermost(layout, lists, last) }
}

// A limit that isn't held has a list that's outermost.
proof fn all_are_held(layout: Layout, lists: [Id]) {
  require every list in lists { layout.is_list(list) }
  require every list in lists {
    not is_outermost(layout, lists, list) or is_held(layout, lists, layout.rules().lead(list))
  }

  claim is_deadlock(layout, lists)

  prove every list in lists { is_held(layout, lists, layout.rules().lead(list)) } by {
    held_outward(layout, lists, list)
  }
}

proof fn held_outward(layout: Layout, lists: [Id], inner: Id) {
  require every list in lists { layout.is_list(list) }, lists.has(inner)
  require every list in lists {
    not is_outermost(layout, lists, list) or is_held(layout, lists, layout.rules().lead(list))
  }

  decreases layout.parts.size - inner
  claim is_held(layout, lists, layout.rules().lead(inner))

  prove every outer in lists {
    if layout.holds(outer, inner) { is_held(layout, lists, layout.rules().lead(outer)) }
  } by {
    held_outward(layout, lists, outer)
  }
}

proof fn next_is_outside(
  layout: Layout,
  lists: [Id],
  waiting: [Id],
  next: Id,
  lead: Id,
  outer: Id,
) {
  require every list in waiting { lists.has(list) }
  require every list in lists {
    if layout.is_lead_of(layout.rules().lead(list), waiting) { waiting.has(list) }
  }

  require waiting.has(next), layout.has_lead(next, lead), is_outermost(layout, waiting, next)
  require not is_held(layout, waiting, lead) or is_deadlock(layout, waiting)
  require layout.is_lead_of(outer, waiting)
  claim not is_inside(layout, lists, lead, outer)

  prove not lead_holds(layout, lists, outer, next)

  // If it goes while it's held, the waiting lists are the tangle.
  if is_deadlock(layout, waiting) { prove is_tangled(layout, lists, outer) }
}

// Whether these are the same lists, in the whole layout and in the excerpt.
spec fn are_same_lists(excerpt: Excerpt, lists: [Id], moved: [Id]) -> Bool {
  moved.size == lists.size
    and every i in 0..lists.size { is_same_list(excerpt, lists[i], moved[i]) }
}

spec fn is_same_list(excerpt: Excerpt, list: Id, its: Id) -> Bool {
  excerpt.parts.origins.get(its) == list
    and excerpt.whole.parts.get(list) is some(:list(items))
    and excerpt.copied.parts.get(its) is some(:list(others))
    and excerpt.leads.get(items.lead) == others.lead
}

proof fn lists_move(excerpt: Excerpt, lists: [Id], moved: [Id]) {
  require every list in lists { excerpt.whole.is_list(list) }, moved.size == lists.size
  require every i in 0..lists.size { excerpt.parts.origins.get(moved[i]) == lists[i] }
  claim are_same_lists(excerpt, lists, moved)
  claim every list in moved { excerpt.copied.is_list(list) }
}

// Whether these are the same leads, in the whole layout and in the excerpt.
spec fn are_same_leads(excerpt: Excerpt, leads: [Id], turns: [Id]) -> Bool {
  leads.size == turns.size and every i in 0..turns.size { excerpt.leads.get(leads[i]) == turns[i] }
}

proof fn lead_carries_over(
  excerpt: Excerpt,
  lists: [Id],
  moved: [Id],
  turns: [Id],
  leads: [Id],
  id: Id,
) {
  require are_same_lists(excerpt, lists, moved), are_same_leads(excerpt, leads, turns)
  require every lead: Id { turns.has(lead) == excerpt.copied.is_lead_of(lead, moved) }
  claim leads.has(id) == excerpt.whole.is_lead_of(id, lists)

  if excerpt.leads.get(id) is some(lead) { prove leads.has(id) == turns.has(lead) }
}

proof fn order_carries_over(excerpt: Excerpt, lists: [Id], moved: [Id], turns: [Id], leads: [Id]) {
  require are_same_lists(excerpt, lists, moved), are_same_leads(excerpt, leads, turns)
  claim if is_outer_first(excerpt.copied, moved, turns) {
    is_outer_first(excerpt.whole, lists, leads)
  }

  prove every later in 0..turns.size, earlier in 0..later {
    not is_inside(excerpt.whole, lists, leads[earlier], leads[later])
      or is_inside(excerpt.copied, moved, turns[earlier], turns[later])
  } by {
    inside_carries_over(
      excerpt,
      lists,
      moved,
      leads[earlier],
      leads[later],
      turns[earlier],
      turns[later],
    )
  }
}

proof fn inside_carries_over(
  excerpt: Excerpt,
  lists: [Id],
  moved: [Id],
  inner: Id,
  outer: Id,
  new_inner: Id,
  new_outer: Id,
) {
  require are_same_lists(excerpt, lists, moved)
  require excerpt.leads.get(inner) == new_inner, excerpt.leads.get(outer) == new_outer
  claim if is_inside(excerpt.whole, lists, inner, outer) {
    is_inside(excerpt.copied, moved, new_inner, new_outer)
  }

  prove every list in lists, its in moved {
    if is_same_list(excerpt, list, its) {
      lead_holds(excerpt.whole, lists, outer, list)
        == lead_holds(excerpt.copied, moved, new_outer, its)
    }
  } by {
    prove every other in lists {
      excerpt.whole.holds(other, list) == excerpt.copied.holds(excerpt.parts.position(other), its)
    } by {
      holds_alike(excerpt, other, list)
    }
  }

  prove every tangle: [Id] {
    if (every its in tangle { moved.has(its) })
        and excerpt.copied.is_lead_of(new_outer, tangle)
        and is_deadlock(excerpt.copied, tangle) {
      is_tangled(excerpt.whole, lists, outer)
    }
  } by {
    tangle_carries_over(
      excerpt,
      lists,
      tangle,
      tangle.map(its => excerpt.parts.origins.get(its) else 0),
      outer,
      new_outer,
    )
  }
}

proof fn tangle_carries_over(
  excerpt: Excerpt,
  lists: [Id],
  tangle: [Id],
  origins: [Id],
  lead: Id,
  new_lead: Id,
) {
  require origins.size == tangle.size
  require every i in 0..tangle.size {
    lists.has(origins[i]) and is_same_list(excerpt, origins[i], tangle[i])
  }

  require excerpt.leads.get(lead) == new_lead, excerpt.copied.is_lead_of(new_lead, tangle)
  require is_deadlock(excerpt.copied, tangle)
  claim is_tangled(excerpt.whole, lists, lead)

  prove every i in 0..tangle.size, j in 0..tangle.size {
    excerpt.whole.holds(origins[i], origins[j]) == excerpt.copied.holds(tangle[i], tangle[j])
  } by {
    holds_alike(excerpt, origins[i], origins[j])
  }

  prove excerpt.whole.is_lead_of(lead, origins) and is_deadlock(excerpt.whole, origins)
}
