// Decides the order in which lists get spare room. An outer list has to come before those inside
// it, since their room costs nothing while it's empty, and would leave none for its first item.
import ./layout { Id, Layout }

// Each turn goes to the list that's written first, of those waiting that no waiting list encloses.
pub fn order(layout: Layout, lists: [Id]) -> List<Id> {
  proved require every list in lists { list < layout.parts.size }
  claim every id: Id { result.has(id) == lists.has(id) }
  claim is_outer_first(layout, result)
  claim never panics
  claim terminates

  needs_turn = Set.of(lists)
  var turns = List<Id>()

  // For each part, how many of the turns pass before no waiting list encloses it.
  var waits = List.filled(layout.parts.size, Size(0))
  for id in reverse 0..layout.parts.size {
    invariant waits.size == layout.parts.size and every wait in waits { wait <= turns.size }
    invariant every each: Id { turns.has(each) == (each >= id and lists.has(each)) }
    invariant is_outer_first(layout, turns)
    invariant every turn in 0..turns.size {
      every inner in 0..id {
        if encloses_by(layout, turns[turn], inner, id) { turn < waits[inner] }
      }
    }

    // Each list that's been placed either encloses this one, or is written after it. So this one
    // goes as soon as its wait is over, and the others keep their order.
    var wait = waits[id]
    if needs_turn.has(id) {
      turns.insert(wait, id)
      add_turn(edit waits, wait)
      wait += 1
    }

    hold_back(edit waits, layout.parts[id].inner_parts(), wait)
  }

  turns
}

// Lengthens the waits that a new turn falls within.
fn add_turn(edit waits: [Size], turn: Size) {
  for edit wait in waits {
    if wait > turn { wait += 1 }
  }
}

fn hold_back(edit waits: [Size], ids: [Id], until: Size) {
  claim every id in 0..waits.size {
    waits[id] == if ids.has(id) { max((old waits)[id], until) } else { (old waits)[id] }
  }

  for id in ids { waits[id] = max(waits[id], until) }
}

// No list has a second turn, or comes before one that encloses it.
pub spec fn is_outer_first(layout: Layout, turns: [Id]) -> Bool {
  every later in 0..turns.size {
    every earlier in 0..later {
      turns[later] != turns[earlier] and not layout.encloses(turns[later], turns[earlier])
    }
  }
}

// Whether one part encloses another by way of just the parts from `first` on.
spec fn encloses_by(layout: Layout, outer: Int, inner: Int, first: Size) -> Bool {
  any parent in first..layout.parts.size {
    layout.parts[parent].names(inner) and (parent == outer or layout.encloses(outer, parent))
  }
}
