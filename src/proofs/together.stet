// Why each step of finding a set of limits keeps what the earlier ones gave.
part of together

proof fn fitting_lengths_come_first(rules: Rules, root: Id, firsts: Map<Id, Count>, buffer: Int) {
  require rules.parts.size <= Size.max_items()
  claim every low: Count, high: Count {
    if low <= high and evened(rules, firsts, high).all_fit(root, buffer) {
      evened(rules, firsts, low).all_fit(root, buffer)
    }
  } by {
    lower_limits_fit(evened(rules, firsts, low), evened(rules, firsts, high), root, buffer)
  }
}

// Raising one list as far as it can go makes it tight, and leaves no more room for any other.
proof fn stays_tight(
  rules: Rules,
  before: Map<Id, Count>,
  after: Map<Id, Count>,
  root: Id,
  lead: Id,
  raised: Id,
  fit: Fit,
  buffer: Int,
) {
  require rules.is_lead(raised),
    rules.is_lead(lead),
    before.has(raised),
    before[raised] <= fit.limit
  require after.get(raised) == fit.limit
  require every id: Id { id == raised or after.get(id) == before.get(id) }
  require is_highest_up_to(
    fit,
    rules.with_limits(before),
    root,
    raised,
    own_limit(rules, raised),
    buffer,
  )
  require lead == raised or is_tight(rules, before, root, lead, buffer)
  claim is_tight(rules, after, root, lead, buffer)

  if after.get(lead) is some(limit) and limit < own_limit(rules, lead) {
    lower_limits_fit(
      rules.with_limits(before).with_limit(lead, limit + 1),
      rules.with_limits(after).with_limit(lead, limit + 1),
      root,
      buffer,
    )
  }
}

// A list that gets 0 had its turn while those inside it were empty, and later turns only take room.
proof fn no_room_appears(
  layout: Layout,
  lists: [Id],
  before: Map<Id, Count>,
  after: Map<Id, Count>,
  root: Id,
  lead: Id,
  raised: Id,
  fit: Fit,
  buffer: Int,
) {
  spec rules = layout.rules()

  require rules.is_lead(raised),
    rules.is_lead(lead),
    before.has(raised),
    before[raised] <= fit.limit
  require after.get(raised) == fit.limit
  require every id: Id { id == raised or after.get(id) == before.get(id) }
  require is_highest_up_to(fit, rules.with_limits(before), root, raised, 1, buffer)
  require every _, limit in before { limit <= 1 }
  require every id, limit in before { limit == 0 or not turns.is_inside(layout, lists, id, raised) }
  require lead == raised or has_item_if_room(layout, lists, before, root, lead, buffer)

  claim has_item_if_room(layout, lists, after, root, lead, buffer)

  bare = with_bare_item(layout, lists, after, lead)
  if lead != raised {
    lower_limits_fit(with_bare_item(layout, lists, before, lead), bare, root, buffer)
  } else if fit.limit == 0 and own_limit(rules, lead) > 0 {
    prove not fits_with(rules.with_limits(before), root, lead, 1, buffer)
    lower_limits_fit(rules.with_limits(before).with_limit(lead, 1), bare, root, buffer)
  }
}

// Whether the lists have an item each at most, which fit, and any with none had no room for one.
spec fn are_first_items(
  layout: Layout,
  lists: [Id],
  firsts: Map<Id, Count>,
  root: Id,
  buffer: Int,
) -> Bool {
  (every id: Id { firsts.has(id) == layout.is_lead_of(id, lists) })
    and evened(layout.rules(), firsts, 1).all_fit(root, buffer)
    and every id, first in firsts {
      layout.rules().is_lead(id)
        and first <= min(own_limit(layout.rules(), id), 1)
        and has_item_if_room(layout, lists, firsts, root, id, buffer)
    }
}

// Whether the lists that got no first item are empty, and the others are cut no lower than `cap`.
spec fn is_from_cap(
  rules: Rules,
  limits: Map<Id, Count>,
  firsts: Map<Id, Count>,
  cap: Count,
) -> Bool {
  (every id: Id { limits.has(id) == firsts.has(id) }) and every id, limit in limits {
    if firsts.get(id) == 0 {
      limit == 0
    } else {
      min(own_limit(rules, id), cap) <= limit <= own_limit(rules, id)
    }
  }
}

// A list with no room for an item beside the others' first has none beside more of them.
proof fn first_items_decide(
  layout: Layout,
  lists: [Id],
  firsts: Map<Id, Count>,
  limits: Map<Id, Count>,
  root: Id,
  buffer: Int,
) {
  spec rules = layout.rules()

  require are_first_items(layout, lists, firsts, root, buffer),
    is_from_cap(rules, limits, firsts, 1)

  claim every lead, _ in limits { has_item_if_room(layout, lists, limits, root, lead, buffer) } by {
    lower_limits_fit(
      with_bare_item(layout, lists, firsts, lead),
      with_bare_item(layout, lists, limits, lead),
      root,
      buffer,
    )
  }

  claim every lead, first in firsts {
    first > 0 or is_tight(rules, limits, root, lead, buffer)
  } by {
    lower_limits_fit(
      with_bare_item(layout, lists, firsts, lead),
      rules.with_limits(limits).with_limit(lead, 1),
      root,
      buffer,
    )
  }

  claim every length: Count {
    evened(rules, limits, length) == evened(rules, firsts, length)
  }

  claim every length in 1..=ceiling {
    if cut_to(rules, lists, length).all_fit(root, buffer) {
      evened(rules, firsts, length).all_fit(root, buffer)
    }
  } by {
    lower_limits_fit(evened(rules, firsts, length), cut_to(rules, lists, length), root, buffer)
  }

  claim every lead, first in firsts, length in 1..=ceiling {
    if cut_to(rules, lists, length).all_fit(root, buffer) {
      first > 0 or own_limit(rules, lead) == 0
    }
  } by {
    lower_limits_fit(
      with_bare_item(layout, lists, firsts, lead),
      cut_to(rules, lists, length),
      root,
      buffer,
    )
  }
}

proof fn lowering_fits(layout: Layout, limits: Map<Id, Count>, root: Id, buffer: Int) {
  spec rules = layout.rules()

  require every id, limit in limits { rules.is_lead(id) and limit <= own_limit(rules, id) }

  claim if rules.all_fit(root, buffer) { rules.with_limits(limits).all_fit(root, buffer) }

  lower_limits_fit(rules.with_limits(limits), rules, root, buffer)
}

proof fn one_limit_changes(
  rules: Rules,
  before: Map<Id, Count>,
  after: Map<Id, Count>,
  lead: Id,
  limit: Count,
) {
  require rules.is_lead(lead)
  require after.get(lead) == limit, every id: Id { id == lead or after.get(id) == before.get(id) }
  claim rules.with_limits(before).with_limit(lead, limit) == rules.with_limits(after)
}
