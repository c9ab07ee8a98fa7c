// Decides the order in which limits get spare room. An outer list has to come before those inside
// it, since their room costs nothing while it's empty, and would leave none for its first item.
part proofs/turns

import ./layout { Excerpt, Id, Layout, holds_alike, mark }

// Returns the lists' leads. Each turn goes to the list that's written first, of those waiting that
// no waiting list holds, and the lists that share its limit go with it. So it's passed over
// while one of them is inside a waiting list with another limit, unless all would be passed over.
pub fn order(excerpt: Excerpt, lists: [Id]) -> List<Id> {
  proved require every list in lists { excerpt.whole.is_list(list) and excerpt.parts.has(list) }
  claim every id: Id { result.has(id) == excerpt.whole.is_lead_of(id, lists) }
  claim is_outer_first(excerpt.whole, lists, result)
  claim never panics
  claim terminates

  // Each turn goes through all of a layout's parts, so they're taken in the excerpt.
  moved = lists.map(list => excerpt.parts.position(list))
  proof lists_move(excerpt, lists, moved)
  turns = order_in(excerpt.copied, moved)
  leads = turns.map(lead => excerpt.old_lead(lead))
  prove are_same_leads(excerpt, leads, turns)
  prove every id: Id { leads.has(id) == excerpt.whole.is_lead_of(id, lists) } by {
    lead_carries_over(excerpt, lists, moved, turns, leads, id)
  }

  proof order_carries_over(excerpt, lists, moved, turns, leads)
  leads
}

fn order_in(layout: Layout, lists: [Id]) -> List<Id> {
  proved require every list in lists { layout.is_list(list) }
  claim every id: Id { result.has(id) == layout.is_lead_of(id, lists) }
  claim is_outer_first(layout, lists, result)
  claim never panics
  claim terminates

  var waiting = copy lists, turns = List<Id>()
  while not waiting.is_empty() {
    invariant every list: Id {
      waiting.has(list)
        == (lists.has(list) and not any lead in turns { layout.has_lead(list, lead) })
    }

    invariant every lead in turns { layout.is_lead_of(lead, lists) }
    invariant every lead in turns, outer: Id {
      if layout.is_lead_of(outer, waiting) { not is_inside(layout, lists, lead, outer) }
    }

    invariant is_outer_first(layout, lists, turns)
    decreases waiting.size

    next = next_turn(layout, waiting)
    lead = layout.lead(next)
    prove every outer: Id {
      if layout.is_lead_of(outer, waiting) { not is_inside(layout, lists, lead, outer) }
    } by {
      next_is_outside(layout, lists, waiting, next, lead, outer)
    }

    turns.push(lead)
    waiting.retain(list => layout.lead(list) != lead)
  }

  turns
}

// Returns the list whose turn it is.
fn next_turn(layout: Layout, waiting: [Id]) -> Id {
  proved require every list in waiting { layout.is_list(list) }, waiting.size > 0
  claim waiting.has(result) and is_outermost(layout, waiting, result)
  claim not is_held(layout, waiting, layout.rules().lead(result)) or is_deadlock(layout, waiting)
  claim never panics

  holders = find_holders(layout, waiting)
  has_to_wait = find_held(layout, waiting, holders)
  prove every list in waiting {
    list < holders.size and layout.rules().lead(list) < has_to_wait.size
  }

  if waiting.first_where(list => holders[list] is :nobody and not has_to_wait[layout.lead(list)])
      is some(list) {
    return list
  }

  proof all_are_held(layout, waiting)
  proof some_list_is_outermost(layout, waiting)
  waiting.first_where(list => holders[list] is :nobody) else panic("some list is outermost")
}

// The leads of the waiting lists that hold a part.
type Holders = nobody | only(Id) | several

fn Holders.has_other_than(self, lead: Id) -> Bool { self != :nobody and self != :only(lead) }

fn Holders.joined(self, others: Holders) -> Holders {
  if self is :nobody { return others }
  if others is :nobody or others == self { self } else { :several }
}

// Returns a list by part, in which each waiting list has its holders.
fn find_holders(layout: Layout, waiting: [Id]) -> List<Holders> {
  proved require every list in waiting { layout.is_list(list) }, waiting.size > 0
  claim result.size == layout.parts.size
  claim every list in waiting { are_holders(result[list], layout, waiting, list, 0) }
  claim never panics

  var is_waiting = List.filled(layout.parts.size, false)
  mark(edit is_waiting, waiting)
  var holders = List.filled(layout.parts.size, Holders.nobody)
  lowest = waiting.min() else panic("a list is waiting")
  for id in reverse lowest..layout.parts.size {
    invariant holders.size == layout.parts.size
    invariant every inner in 0..holders.size {
      are_holders(holders[inner], layout, waiting, inner, id)
    }

    spec before = holders
    prove if is_waiting[id] { layout.is_list(id) }
    around = if is_waiting[id] { holders[id].joined(:only(layout.lead(id))) } else { holders[id] }
    if around is not :nobody { pass_down(edit holders, layout.parts[id].children(), around) }

    prove every inner in 0..holders.size {
      are_holders(holders[inner], layout, waiting, inner, id)
    } by {
      holders_pass_down(
        layout,
        waiting,
        id,
        inner,
        before[id],
        around,
        before[inner],
        holders[inner],
      )
    }
  }

  holders
}

fn pass_down(edit holders: [Holders], ids: [Id], around: Holders) {
  claim every id in 0..holders.size {
    holders[id] == if ids.has(id) { (old holders)[id].joined(around) } else { (old holders)[id] }
  }

  for id in ids { holders[id] = holders[id].joined(around) }
}

// Marks the lead of each waiting list that's inside a waiting list with another limit.
fn find_held(layout: Layout, waiting: [Id], holders: [Holders]) -> List<Bool> {
  proved require every list in waiting { layout.is_list(list) }, holders.size == layout.parts.size
  proved require every list in waiting { are_holders(holders[list], layout, waiting, list, 0) }
  claim result.size == layout.parts.size
  claim every lead in 0..result.size { result[lead] == is_held(layout, waiting, lead) }
  claim never panics

  var is_marked = List.filled(layout.parts.size, false)
  for done, list in waiting {
    invariant is_marked.size == layout.parts.size
    invariant every lead in 0..is_marked.size {
      is_marked[lead] == any i in 0..done {
        layout.has_lead(waiting[i], lead) and is_held_list(layout, waiting, waiting[i], lead)
      }
    }

    lead = layout.lead(list)
    if holders[list].has_other_than(lead) { is_marked[lead] = true }
  }

  is_marked
}

// No limit has a second turn, or comes before one that it's inside.
pub spec fn is_outer_first(layout: Layout, lists: [Id], turns: [Id]) -> Bool {
  every later in 0..turns.size {
    every earlier in 0..later {
      turns[later] != turns[earlier] and not is_inside(layout, lists, turns[earlier], turns[later])
    }
  }
}

// Whether one limit is inside another, going by their leads. It's enough that one of its lists is.
// But limits that hold each other can't each wait for the next, so in a tangle it takes them all.
pub spec fn is_inside(layout: Layout, lists: [Id], inner: Id, outer: Id) -> Bool {
  inner != outer
    and (any list in lists {
      layout.has_lead(list, inner) and lead_holds(layout, lists, outer, list)
    })
    and (not is_tangled(layout, lists, outer) or every list in lists {
      if layout.has_lead(list, inner) { lead_holds(layout, lists, outer, list) }
    })
}

// Whether a list with this lead holds the inner one.
spec fn lead_holds(layout: Layout, lists: [Id], lead: Id, inner: Id) -> Bool {
  any list in lists { layout.has_lead(list, lead) and layout.holds(list, inner) }
}

// Whether a limit is in a ring of limits that hold each other, or is held by one.
spec fn is_tangled(layout: Layout, lists: [Id], lead: Id) -> Bool {
  any tangle: [Id] {
    (every list in tangle { lists.has(list) })
      and layout.is_lead_of(lead, tangle)
      and is_deadlock(layout, tangle)
  }
}

// Whether each of these lists' limits is held by another of them.
spec fn is_deadlock(layout: Layout, lists: [Id]) -> Bool {
  every list in lists { is_held(layout, lists, layout.rules().lead(list)) }
}

// Whether one of the lists has this lead, and is inside one of them that has another.
spec fn is_held(layout: Layout, lists: [Id], lead: Int) -> Bool {
  any list in lists {
    layout.has_lead(list, lead) and is_held_list(layout, lists, list, lead)
  }
}

spec fn is_held_list(layout: Layout, lists: [Id], list: Id, lead: Int) -> Bool {
  any outer in lists {
    not layout.has_lead(outer, lead) and layout.holds(outer, list)
  }
}

spec fn is_outermost(layout: Layout, lists: [Id], list: Id) -> Bool {
  every outer in lists { not layout.holds(outer, list) }
}
