// Decides the order in which limits get spare room. An outer list has to come before those inside
// it, since their room costs nothing while it's empty, and would leave none for its first item.
import ./layout { Id, Layout }

// Returns the lists' leads. Each turn goes to the list that's written first, of those waiting that
// no waiting list encloses, and the lists that share its limit go with it. So it's passed over
// while one of them is inside a waiting list with another limit, unless they would all be passed
// over.
pub fn order(layout: Layout, lists: [Id]) -> List<Id> {
  proved require every list in lists { layout.parts.get(list) is some(:list(_)) }
  claim every id: Id { result.has(id) == layout.is_lead_of(id, lists) }
  claim is_outer_first(layout, lists, result)
  claim never panics
  claim terminates

  var waiting = copy lists, turns = List<Id>()
  while next_turn(layout, waiting) is some(lead) {
    decreases waiting.size

    turns.push(lead)
    waiting.retain(list => layout.lead(list) != lead)
  }

  turns
}

fn next_turn(layout: Layout, waiting: [Id]) -> Id? {
  holders = find_holders(layout, waiting, try waiting.min())
  var is_held = List.filled(layout.parts.size, false)
  for list in waiting {
    lead = layout.lead(list)
    if holders[list].has_other_than(lead) { is_held[lead] = true }
  }

  next = waiting.first_where(list => holders[list] is :nobody and not is_held[layout.lead(list)])
    else waiting.first_where(list => holders[list] is :nobody)
    else panic("nothing encloses the list that ends last")
  layout.lead(next)
}

// The leads of the waiting lists that enclose a part.
type Holders = nobody | only(Id) | several

fn Holders.has_other_than(self, lead: Id) -> Bool { self != :nobody and self != :only(lead) }

fn Holders.joined(self, others: Holders) -> Holders {
  if self is :nobody {
    others
  } else if others is :nobody or others == self {
    self
  } else {
    :several
  }
}

// Returns the holders of each part from `lowest` on.
fn find_holders(layout: Layout, waiting: [Id], lowest: Id) -> List<Holders> {
  var is_waiting = List.filled(layout.parts.size, false)
  for list in waiting { is_waiting[list] = true }
  var holders = List.filled(layout.parts.size, Holders.nobody)
  for id in reverse lowest..layout.parts.size {
    around = if is_waiting[id] { holders[id].joined(:only(layout.lead(id))) } else { holders[id] }
    if around is :nobody { continue }
    for inner in layout.parts[id].inner_parts() { holders[inner] = holders[inner].joined(around) }
  }

  holders
}

// No limit has a second turn, or comes before one that it's inside.
pub spec fn is_outer_first(layout: Layout, lists: [Id], turns: [Id]) -> Bool {
  every later in 0..turns.size {
    every earlier in 0..later {
      turns[later] != turns[earlier] and not is_inside(layout, lists, turns[earlier], turns[later])
    }
  }
}

// Whether one limit is inside another, as the lists with these leads use them. Any list of the
// inner one will do. But limits that hold each other can't each be inside the next, so in a tangle
// it takes all of them.
pub spec fn is_inside(layout: Layout, lists: [Id], inner: Id, outer: Id) -> Bool {
  holds(layout, lists, outer, inner)
    and (not is_tangled(layout, lists, inner) or every list in lists {
      if layout.rules().lead(list) == inner { holds_list(layout, lists, outer, list) }
    })
}

spec fn holds(layout: Layout, lists: [Id], outer: Id, inner: Id) -> Bool {
  outer != inner and any list in lists {
    layout.rules().lead(list) == inner and holds_list(layout, lists, outer, list)
  }
}

spec fn holds_list(layout: Layout, lists: [Id], outer: Id, inner_list: Id) -> Bool {
  any list in lists {
    layout.rules().lead(list) == outer and layout.encloses(list, inner_list)
  }
}

// Whether a limit is in a ring of limits that hold each other, or is held by one.
spec fn is_tangled(layout: Layout, lists: [Id], lead: Id) -> Bool {
  any some_lists: List<Id> {
    layout.is_lead_of(lead, some_lists)
      and is_deadlock(layout, some_lists)
      and every list in some_lists { lists.has(list) }
  }
}

// Whether each of these lists' limits is held by another of them.
spec fn is_deadlock(layout: Layout, lists: [Id]) -> Bool {
  every inner in lists {
    any outer in lists {
      holds(layout, lists, layout.rules().lead(outer), layout.rules().lead(inner))
    }
  }
}
