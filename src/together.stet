// Finds the second table: one set of limits with which every message fits the buffer.
part proofs/together

import ./fitting {
  cut_to, evened, fits_with, has_item_if_room, is_highest_up_to, is_tight, own_limit,
  with_bare_item,
}
import ./layout { Excerpt, Id, Layout, used_is_kept }
import ./limits { Buffer, Fit, set_highest }
import ./message { Rules, lower_limits_fit }
import ./profile { ByteCount, Count, ceiling }
import ./search { Search }
import ./trial { Trial }
import ./turns

// A limit for each of several leads, and the size of the longest message once they're all set.
pub data Plan { limits: Map<Id, Count>, largest: ByteCount }

// Lowers the lists' limits until they fit together, or returns none if even empty lists don't. It
// takes three steps, which follow it in this file.
pub fn find(layout: Layout, root: Id, lists: [Id], buffer: Buffer) -> Plan? {
  spec rules = layout.rules()
  proved require rules.defines(root), every list in lists { layout.is_list(list) }
  proved require every list in lists { layout.uses(root, list) }

  // With all of the suggested limits, every valid message fits.
  claim if result is some(plan) {
    plan.largest <= buffer and rules.with_limits(plan.limits).has_maximum(root, plan.largest)
  }

  // There's a plan unless even empty lists don't fit, and it has a limit for each list.
  claim (result is none) == not cut_to(rules, lists, 0).all_fit(root, buffer)
  claim if result is some(plan) {
    every id: Id { plan.limits.has(id) == layout.is_lead_of(id, lists) }
  }

  // No limit is raised, and one that's lowered couldn't be any higher beside the others.
  claim if result is some(plan) {
    every lead, limit in plan.limits {
      limit <= own_limit(rules, lead) and is_tight(rules, plan.limits, root, lead, buffer)
    }
  }

  // So the set overflows no other type that fits now.
  claim every other: Id {
    if result is some(plan) and rules.all_fit(other, buffer) {
      rules.with_limits(plan.limits).all_fit(other, buffer)
    }
  } by {
    if result is some(plan) { lowering_fits(layout, plan.limits, other, buffer) }
  }

  // A list is cut to 0 only if one item wouldn't fit, even with the lists inside it empty and the
  // others cut to one item each. With more in the others it would fit still less.
  claim if result is some(plan) {
    every lead, _ in plan.limits {
      has_item_if_room(layout, lists, plan.limits, root, lead, buffer)
    }
  }

  // No list is cut below a length that all of them could have had.
  claim every length: Count {
    if result is some(plan) and cut_to(rules, lists, length).all_fit(root, buffer) {
      every lead, limit in plan.limits { limit >= min(own_limit(rules, lead), length) }
    }
  }

  // The same goes for the lists that get any items, with the others empty.
  claim every length: Count {
    if result is some(plan) and evened(rules, plan.limits, length).all_fit(root, buffer) {
      every lead, limit in plan.limits {
        limit == 0 or limit >= min(own_limit(rules, lead), length)
      }
    }
  }

  claim never panics except ["deep recursion"]
  claim terminates

  excerpt = Excerpt.new(layout, [root])
  prove every list in lists { excerpt.parts.has(list) } by { used_is_kept(excerpt, root, list) }
  order = turns.order(excerpt, lists)
  firsts = try first_items(excerpt, root, lists, order, buffer)
  cap = highest_cap(excerpt, root, firsts, buffer)
  plan = give_room_back(excerpt, root, order, firsts, cap, buffer)
  proof first_items_decide(layout, lists, firsts, plan.limits, root, buffer)
  plan
}

// Step 1. Gives each list in turn one item if that still fits. Returns none if even empty lists
// don't.
fn first_items(
  excerpt: Excerpt,
  root: Id,
  lists: [Id],
  order: [Id],
  buffer: Buffer,
) -> Map<Id, Count>? {
  spec rules = excerpt.whole.rules()
  proved require excerpt.defines(root), every list in lists { excerpt.whole.is_list(list) }
  proved require every id: Id { order.has(id) == excerpt.whole.is_lead_of(id, lists) }
  proved require turns.is_outer_first(excerpt.whole, lists, order)
  claim (result is none) == not cut_to(rules, lists, 0).all_fit(root, buffer)
  claim if result is some(firsts) { are_first_items(excerpt.whole, lists, firsts, root, buffer) }
  claim never panics except ["deep recursion"]

  var limits = Map.of(lists, list => (excerpt.whole.lead(list), Count(0)))
  var trial = Trial.with_limits(excerpt, limits)
  prove rules.with_limits(limits) == cut_to(rules, lists, 0)
  if trial.largest(root) > buffer { return none }
  for done, lead in order {
    invariant trial.excerpt == excerpt and trial.rules == rules.with_limits(limits)
    invariant rules.with_limits(limits).all_fit(root, buffer)
    invariant every id: Id { limits.has(id) == excerpt.whole.is_lead_of(id, lists) }
    invariant every id, limit in limits { limit <= min(own_limit(rules, id), 1) }
    invariant every i in done..order.size { limits[order[i]] == 0 }
    invariant every i in 0..done {
      has_item_if_room(excerpt.whole, lists, limits, root, order[i], buffer)
    }

    prove rules.is_lead(lead)
    if excerpt.whole.list(lead).limit == 0 { continue }
    spec before = limits
    prove every id, limit in before {
      limit == 0 or not turns.is_inside(excerpt.whole, lists, id, lead)
    } by {
      prove order.has(id)
    }

    proof one_limit_changes(rules, before, before, lead, 0)
    prove fits_with(trial.rules, root, lead, 0, buffer)
    fit = set_highest(edit trial, root, lead, 0, 1, buffer) else panic("it fits while it's empty")
    limits[lead] = fit.limit
    proof one_limit_changes(rules, before, limits, lead, fit.limit)
    prove every i in 0..=done {
      has_item_if_room(excerpt.whole, lists, limits, root, order[i], buffer)
    } by {
      no_room_appears(excerpt.whole, lists, before, limits, root, order[i], lead, fit, buffer)
    }
  }

  limits
}

// Step 2. Returns the greatest length to which the lists that got a first item can all be cut.
fn highest_cap(excerpt: Excerpt, root: Id, firsts: Map<Id, Count>, buffer: Buffer) -> Count {
  spec rules = excerpt.whole.rules()
  proved require excerpt.defines(root), every id, _ in firsts { rules.is_lead(id) }
  proved require evened(rules, firsts, 1).all_fit(root, buffer)
  claim every length: Count {
    evened(rules, firsts, length).all_fit(root, buffer) == (length <= result)
  }

  var search = Search.new(1, ceiling)

  // Leaving some lists empty may be enough.
  if firsts.any((_, first) => first == 0) { search.try_high_next() }
  while search.guess() is some(guess) {
    invariant search.low <= search.high
    invariant evened(rules, firsts, search.low).all_fit(root, buffer)
    invariant search.high == ceiling
      or not evened(rules, firsts, search.high + 1).all_fit(root, buffer)

    size = Trial.with_limits(excerpt, capped(excerpt.whole, firsts, guess)).largest(root)
    search.narrow(guess, size <= buffer)
  }

  proof fitting_lengths_come_first(rules, root, firsts, buffer)
  search.low
}

// The lists that got a first item are cut to `cap`, and the others stay empty.
fn capped(layout: Layout, firsts: Map<Id, Count>, cap: Count) -> Map<Id, Count> {
  spec rules = layout.rules()
  proved require every id, _ in firsts { rules.is_lead(id) }
  claim every id: Id { result.has(id) == firsts.has(id) }
  claim every id, limit in result {
    limit == if firsts[id] == 0 { 0 } else { min(own_limit(rules, id), cap) }
  }

  claim rules.with_limits(result) == evened(rules, firsts, cap)

  Map.of(firsts.keys(), lead => {
    own = layout.list(lead).limit else ceiling
    (lead, Count(if firsts[lead] == 0 { 0 } else { min(own, cap) }))
  })
}

// Step 3. Cuts the lists that got a first item to `cap`, and raises each in turn as far as fits.
fn give_room_back(
  excerpt: Excerpt,
  root: Id,
  order: [Id],
  firsts: Map<Id, Count>,
  cap: Count,
  buffer: Buffer,
) -> Plan {
  spec rules = excerpt.whole.rules()
  proved require excerpt.defines(root), every id, _ in firsts { rules.is_lead(id) }
  proved require every id: Id { order.has(id) == firsts.has(id) }
  proved require evened(rules, firsts, cap).all_fit(root, buffer)
  claim result.largest <= buffer
    and rules.with_limits(result.limits).has_maximum(root, result.largest)
  claim is_from_cap(rules, result.limits, firsts, cap)
  claim every id, first in firsts {
    first == 0 or is_tight(rules, result.limits, root, id, buffer)
  }

  claim never panics except ["deep recursion"]

  var limits = capped(excerpt.whole, firsts, cap), trial = Trial.with_limits(excerpt, limits)
  var largest = trial.largest(root)
  for done, lead in order {
    invariant trial.excerpt == excerpt and trial.rules == rules.with_limits(limits)
    invariant largest <= buffer and trial.rules.has_maximum(root, largest)
    invariant is_from_cap(rules, limits, firsts, cap)
    invariant every i in 0..done {
      firsts[order[i]] == 0 or is_tight(rules, limits, root, order[i], buffer)
    }

    // There's no more room now for a list that didn't get a first item.
    prove rules.is_lead(lead)
    own = excerpt.whole.list(lead).limit else ceiling
    if firsts[lead] == 0 or own <= cap { continue }
    spec before = limits
    proof one_limit_changes(rules, before, before, lead, before[lead])
    prove fits_with(trial.rules, root, lead, before[lead], buffer)
    fit = set_highest(edit trial, root, lead, limits[lead], own, buffer)
      else panic("it fits at the cap")
    prove before[lead] <= fit.limit
    limits[lead] = fit.limit
    largest = fit.largest
    proof one_limit_changes(rules, before, limits, lead, fit.limit)
    prove every i in 0..=done {
      firsts[order[i]] == 0 or is_tight(rules, limits, root, order[i], buffer)
    } by {
      if firsts[order[i]] > 0 {
        stays_tight(rules, before, limits, root, order[i], lead, fit, buffer)
      }
    }
  }

  Plan { limits, largest }
}
