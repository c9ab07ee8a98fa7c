// Finds the list limits with which every message fits a buffer. Lists that share a named limit
// count as one here, since the only way to change one of them is to change them all.
part proofs/limits

import ./fitting {
  cut_to, evened, fits_with, has_item_if_room, is_highest_countable, is_highest_up_to, is_list,
  is_tight, own_limit, with_bare_item,
}
import ./layout { Excerpt, Id, Layout, used_is_kept }
import ./message { Rules, limited, lower_limits_fit }
import ./profile { ByteCount, Count, ceiling }
import ./search { Search }
import ./sizes { Sizes }
import ./trial { Trial }
import ./turns

pub type Buffer = Int where 0 <= it < ceiling

// A limit, and the size of the longest message once it's set.
pub data Fit { limit: Count, largest: ByteCount }

// A limit for each of several leads, and the size of the longest message once they're all set.
pub data Plan { limits: Map<Id, Count>, largest: ByteCount }

// Returns the lists that a message of this kind can have.
pub fn lists_in_use(layout: Layout, root: Id) -> List<Id> {
  require root < layout.parts.size
  claim every id: Id {
    result.has(id) == (layout.uses(root, id) and layout.parts[id] is :list(_))
  }

  claim never panics
  claim terminates

  layout.parts_in_use(root).filter(id => layout.parts[id] is :list(_))
}

// For each list, returns the highest limit that fits if no other changes, or none if even 0
// doesn't.
pub fn each_alone(sizes: Sizes, root: Id, lists: [Id], buffer: Buffer) -> List<Fit?> {
  spec rules = sizes.layout.rules()
  proved require rules.defines(root), every list in lists { is_list(rules, list) }

  // With a suggested limit, every valid message fits, and the longest is of the size that's given.
  claim result.size == lists.size
  claim every i in 0..lists.size {
    if result[i] is some(fit) {
      fit.largest <= buffer and rules.with_limit(lists[i], fit.limit).has_maximum(root, fit.largest)
    }
  }

  // It can be counted, and wastes nothing: no higher limit that can be counted would fit. If
  // there's none, none fits.
  claim every i in 0..lists.size {
    is_highest_countable(result[i], rules, root, lists[i], buffer)
  }

  claim never panics except ["deep recursion"]
  claim terminates

  excerpt = Excerpt.new(sizes.layout, [root])
  capacities = sizes.layout.capacities()
  var trial = Trial.new(excerpt, sizes), fits = List<Fit?>()
  var searched = Map<Id, Size>()  // for each lead, where its answer is in `fits`
  for done, list in lists {
    invariant every id, i in searched { i < done and rules.lead(lists[i]) == id }
    invariant fits.size == done and trial.excerpt == excerpt and trial.rules == rules
    invariant every i in 0..done { is_highest_countable(fits[i], rules, root, lists[i], buffer) }
    invariant every i in 0..done {
      if fits[i] is some(fit) {
        fit.largest <= buffer
          and rules.with_limit(lists[i], fit.limit).has_maximum(root, fit.largest)
      }
    }

    lead = sizes.layout.lead(list)
    if searched.get(lead) is some(earlier) {
      proof shared_limits_agree(rules, lists[earlier], list)
      fits.push(fits[earlier])
    } else {
      searched[lead] = done
      proof shared_limits_agree(rules, lead, list)
      fits.push(find_best(edit trial, root, lead, capacities[lead], buffer))
    }
  }

  fits
}

// Tries limits for one list, and then puts its own back.
fn find_best(edit trial: Trial, root: Id, list: Id, most: Count, buffer: Buffer) -> Fit? {
  spec given = old trial.rules
  proved require trial.excerpt.defines(root),
    given == trial.excerpt.whole.rules(),
    given.is_lead(list)
  proved require every limit: Count { given.can_have(list, limit) == (limit <= most) }
  claim trial.excerpt == old trial.excerpt
  claim trial.rules == given and is_highest_countable(result, given, root, list, buffer)
  claim if result is some(fit) {
    fit.largest <= buffer and given.with_limit(list, fit.limit).has_maximum(root, fit.largest)
  }

  claim never panics except ["deep recursion"]

  own = trial.excerpt.whole.list(list).limit
  proof own_limit_changes_nothing(trial.excerpt.whole, list, own)
  found = set_highest(edit trial, root, list, own, most, buffer)
  proof last_limit_counts(given, list, found?.limit else 0, own)
  trial.set_limit(list, own)
  found
}

// Lowers the lists' limits until they fit together, or returns none if even empty lists don't. Each
// in turn gets one item if there's room. The longest of those that did are cut to one length, and
// then each in turn gets back what there's still room for.
pub fn together(layout: Layout, root: Id, lists: [Id], buffer: Buffer) -> Plan? {
  spec rules = layout.rules()
  proved require rules.defines(root), every list in lists { is_list(rules, list) }
  proved require every list in lists { layout.uses(root, list) }

  // With all of the suggested limits, every valid message fits.
  claim if result is some(plan) {
    plan.largest <= buffer and rules.with_limits(plan.limits).has_maximum(root, plan.largest)
  }

  // There's a plan unless even empty lists don't fit, and it has a limit for each list.
  claim (result is none) == not cut_to(rules, lists, 0).all_fit(root, buffer)
  claim if result is some(plan) {
    every id: Id { plan.limits.has(id) == layout.is_lead_of(id, lists) }
  }

  // No limit is raised, and one that's lowered couldn't be any higher beside the others.
  claim if result is some(plan) {
    every list, limit in plan.limits {
      limit <= own_limit(rules, list) and is_tight(rules, plan.limits, root, list, buffer)
    }
  }

  // So the set overflows no other type that fits now.
  claim every other: Id {
    if result is some(plan) and rules.all_fit(other, buffer) {
      rules.with_limits(plan.limits).all_fit(other, buffer)
    }
  } by {
    if result is some(plan) { lowering_fits(layout, plan.limits, other, buffer) }
  }

  // A list is cut to 0 only if one item wouldn't fit, even with the lists inside it empty and the
  // others cut to one item each. With more in the others it would fit still less.
  claim if result is some(plan) {
    every list, _ in plan.limits {
      has_item_if_room(layout, lists, plan.limits, root, list, buffer)
    }
  }

  // No list is cut below a length that all of them could have had.
  claim every length: Count {
    if result is some(plan) and cut_to(rules, lists, length).all_fit(root, buffer) {
      every list, limit in plan.limits { limit >= min(own_limit(rules, list), length) }
    }
  }

  // The same goes for the lists that get any items, with the others empty.
  claim every length: Count {
    if result is some(plan) and evened(rules, plan.limits, length).all_fit(root, buffer) {
      every list, limit in plan.limits {
        limit == 0 or limit >= min(own_limit(rules, list), length)
      }
    }
  }

  claim never panics except ["deep recursion"]
  claim terminates

  excerpt = Excerpt.new(layout, [root])
  prove every list in lists { excerpt.parts.has(list) } by { used_is_kept(excerpt, root, list) }
  order = turns.order(excerpt, lists)
  firsts = try first_items(excerpt, root, lists, order, buffer)
  cap = highest_cap(excerpt, root, firsts, buffer)
  plan = give_room_back(excerpt, root, order, firsts, cap, buffer)
  proof first_items_decide(layout, lists, firsts, plan.limits, root, buffer)
  plan
}

// Gives each list in turn one item if that still fits, or returns none if even empty lists don't.
fn first_items(
  excerpt: Excerpt,
  root: Id,
  lists: [Id],
  order: [Id],
  buffer: Buffer,
) -> Map<Id, Count>? {
  spec rules = excerpt.whole.rules()
  proved require excerpt.defines(root), every list in lists { is_list(rules, list) }
  proved require every id: Id { order.has(id) == excerpt.whole.is_lead_of(id, lists) }
  proved require turns.is_outer_first(excerpt.whole, lists, order)
  claim (result is none) == not cut_to(rules, lists, 0).all_fit(root, buffer)
  claim if result is some(firsts) { are_first_items(excerpt.whole, lists, firsts, root, buffer) }
  claim never panics except ["deep recursion"]

  layout = excerpt.whole
  var limits = Map.of(lists, list => (layout.lead(list), Count(0)))
  var trial = Trial.with_limits(excerpt, limits)
  prove rules.with_limits(limits) == cut_to(rules, lists, 0)
  if trial.largest(root) > buffer { return none }
  for done, list in order {
    invariant trial.excerpt == excerpt and trial.rules == rules.with_limits(limits)
    invariant rules.with_limits(limits).all_fit(root, buffer)
    invariant every id: Id { limits.has(id) == layout.is_lead_of(id, lists) }
    invariant every id, limit in limits { limit <= min(own_limit(rules, id), 1) }
    invariant every i in done..order.size { limits[order[i]] == 0 }
    invariant every i in 0..done {
      has_item_if_room(layout, lists, limits, root, order[i], buffer)
    }

    prove rules.is_lead(list)
    if layout.list(list).limit == 0 { continue }
    spec before = limits
    prove every id, limit in before {
      limit == 0 or not turns.is_inside(layout, lists, id, list)
    } by {
      prove order.has(id)
    }

    proof one_limit_changes(rules, before, before, list, 0)
    prove fits_with(trial.rules, root, list, 0, buffer)
    fit = set_highest(edit trial, root, list, 0, 1, buffer) else panic("it fits while it's empty")
    limits[list] = fit.limit
    proof one_limit_changes(rules, before, limits, list, fit.limit)
    prove every i in 0..=done {
      has_item_if_room(layout, lists, limits, root, order[i], buffer)
    } by {
      no_room_appears(layout, lists, before, limits, root, order[i], list, fit, buffer)
    }
  }

  limits
}

// Cuts the lists that got a first item to `cap`, and then raises each in turn as far as fits.
fn give_room_back(
  excerpt: Excerpt,
  root: Id,
  order: [Id],
  firsts: Map<Id, Count>,
  cap: Count,
  buffer: Buffer,
) -> Plan {
  spec rules = excerpt.whole.rules()
  proved require excerpt.defines(root), every id, _ in firsts { rules.is_lead(id) }
  proved require every id: Id { order.has(id) == firsts.has(id) }
  proved require evened(rules, firsts, cap).all_fit(root, buffer)
  claim result.largest <= buffer
    and rules.with_limits(result.limits).has_maximum(root, result.largest)
  claim is_from_cap(rules, result.limits, firsts, cap)
  claim every id, first in firsts {
    first == 0 or is_tight(rules, result.limits, root, id, buffer)
  }

  claim never panics except ["deep recursion"]

  var limits = capped(excerpt.whole, firsts, cap), trial = Trial.with_limits(excerpt, limits)
  var largest = trial.largest(root)
  for done, list in order {
    invariant trial.excerpt == excerpt and trial.rules == rules.with_limits(limits)
    invariant largest <= buffer and trial.rules.has_maximum(root, largest)
    invariant is_from_cap(rules, limits, firsts, cap)
    invariant every i in 0..done {
      firsts[order[i]] == 0 or is_tight(rules, limits, root, order[i], buffer)
    }

    // There's no more room now for a list that didn't get a first item.
    prove rules.is_lead(list)
    own = excerpt.whole.list(list).limit else ceiling
    if firsts[list] == 0 or own <= cap { continue }
    spec before = limits
    proof one_limit_changes(rules, before, before, list, before[list])
    prove fits_with(trial.rules, root, list, before[list], buffer)
    fit = set_highest(edit trial, root, list, limits[list], own, buffer)
      else panic("it fits at the cap")
    prove before[list] <= fit.limit
    limits[list] = fit.limit
    largest = fit.largest
    proof one_limit_changes(rules, before, limits, list, fit.limit)
    prove every i in 0..=done {
      firsts[order[i]] == 0 or is_tight(rules, limits, root, order[i], buffer)
    } by {
      if firsts[order[i]] > 0 {
        stays_tight(rules, before, limits, root, order[i], list, fit, buffer)
      }
    }
  }

  Plan { limits, largest }
}

// Returns the greatest length to which the lists that got a first item can all be cut.
fn highest_cap(excerpt: Excerpt, root: Id, firsts: Map<Id, Count>, buffer: Buffer) -> Count {
  spec rules = excerpt.whole.rules()
  proved require excerpt.defines(root), every id, _ in firsts { rules.is_lead(id) }
  proved require evened(rules, firsts, 1).all_fit(root, buffer)
  claim every length: Count {
    evened(rules, firsts, length).all_fit(root, buffer) == (length <= result)
  }

  var search = Search.new(1, ceiling)

  // Leaving some lists empty may be enough.
  if firsts.any((_, first) => first == 0) { search.try_high_next() }
  while search.guess() is some(guess) {
    invariant search.low <= search.high
    invariant evened(rules, firsts, search.low).all_fit(root, buffer)
    invariant search.high == ceiling
      or not evened(rules, firsts, search.high + 1).all_fit(root, buffer)

    size = Trial.with_limits(excerpt, capped(excerpt.whole, firsts, guess)).largest(root)
    search.narrow(guess, size <= buffer)
  }

  proof fitting_lengths_come_first(rules, root, firsts, buffer)
  search.low
}

fn capped(layout: Layout, firsts: Map<Id, Count>, cap: Count) -> Map<Id, Count> {
  spec rules = layout.rules()
  proved require every id, _ in firsts { rules.is_lead(id) }
  claim every id: Id { result.has(id) == firsts.has(id) }
  claim every id, limit in result {
    limit == if firsts[id] == 0 { 0 } else { min(own_limit(rules, id), cap) }
  }

  claim rules.with_limits(result) == evened(rules, firsts, cap)

  Map.of(firsts.keys(), list => {
    (
      list,
      Count(if firsts[list] == 0 { 0 } else { min(layout.list(list).limit else ceiling, cap) }),
    )
  })
}

// Changes a list's limit from `own` to the highest up to `most` that fits.
fn set_highest(
  edit trial: Trial,
  root: Id,
  list: Id,
  own: Count?,
  most: Count,
  buffer: Buffer,
) -> Fit? {
  spec given = old trial.rules
  proved require trial.excerpt.defines(root), given.is_lead(list), given.can_have(list, most)
  proved require given.with_limit(list, own) == given
  claim trial.excerpt == old trial.excerpt
  claim trial.rules == given.with_limit(list, result?.limit else 0)
  claim if result is some(fit) {
    fit.largest <= buffer and trial.rules.has_maximum(root, fit.largest)
  }

  claim is_highest_up_to(result, given, root, list, most, buffer)
  claim never panics except ["deep recursion"]

  own_size = trial.largest(root)
  start = if own is some(now) and now <= most and own_size <= buffer { now } else { 0 }
  spec var latest = own
  var search = Search.new(start, most)
  while search.guess() is some(guess) {
    invariant trial.excerpt == old trial.excerpt and trial.rules == given.with_limit(list, latest)
    invariant search.low <= search.high <= most
    invariant search.low == 0 or given.with_limit(list, search.low).all_fit(root, buffer)
    invariant search.high == most
      or not given.with_limit(list, search.high + 1).all_fit(root, buffer)

    proof last_limit_counts(given, list, latest, guess)
    spec latest = guess
    trial.set_limit(list, guess)
    size = trial.largest(root)
    is_first_raise = search.low == start
    search.narrow(guess, size <= buffer)

    // A list that grew at no cost may be inside an empty one, where it takes no room.
    if is_first_raise and size == own_size { search.try_high_next() }
  }

  limit = search.low
  proof last_limit_counts(given, list, latest, limit)
  trial.set_limit(list, limit)
  prove trial.rules == given.with_limit(list, limit)
  largest = trial.largest(root)
  found: Fit? = if largest <= buffer { Fit { limit, largest } } else { none }
  proof search_finds_highest(found, given, root, list, limit, most, buffer)
  found
}
