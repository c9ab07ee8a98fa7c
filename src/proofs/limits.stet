// Why a search can stop at the first limit that doesn't fit.
part of limits

proof fn fitting_limits_come_first(
  rules: Rules,
  root: Id,
  list: Id,
  low: Count,
  high: Count,
  buffer: Int,
) {
  require low <= high
  claim if fits_with(rules, root, list, high, buffer) { fits_with(rules, root, list, low, buffer) }

  lower_limits_fit(rules.with_limit(list, low), rules.with_limit(list, high), root, buffer)
}

proof fn search_finds_highest(
  found: Fit?,
  rules: Rules,
  root: Id,
  list: Id,
  last: Count,
  most: Count,
  buffer: Int,
) {
  require last <= most, (found?.limit else 0) == last
  require (found is not none) == fits_with(rules, root, list, last, buffer)
  require last == most or not fits_with(rules, root, list, last + 1, buffer)
  claim is_highest(found, rules, root, list, most, buffer)

  prove every limit in 0..=most {
    fits_with(rules, root, list, limit, buffer) == (found is not none and limit <= last)
  } by {
    if limit <= last {
      fitting_limits_come_first(rules, root, list, limit, last, buffer)
    } else {
      // If a higher limit fitted, so would the one after the last.
      fitting_limits_come_first(rules, root, list, last + 1, limit, buffer)
    }
  }
}

proof fn fitting_lengths_come_first(rules: Rules, root: Id, lists: [Id], buffer: Int) {
  require rules.parts.size <= Size.max_items()
  claim every low: Count, high: Count {
    if low <= high and cut_to(rules, lists, high).all_fit(root, buffer) {
      cut_to(rules, lists, low).all_fit(root, buffer)
    }
  } by {
    lower_limits_fit(cut_to(rules, lists, low), cut_to(rules, lists, high), root, buffer)
  }
}

// Raising one list as far as it can go makes it tight, and leaves no more room for any other.
proof fn stays_tight(
  rules: Rules,
  before: Map<Id, Count>,
  after: Map<Id, Count>,
  root: Id,
  list: Id,
  raised: Id,
  fit: Fit,
  buffer: Int,
) {
  require is_lead(rules, raised),
    is_lead(rules, list),
    before.has(raised),
    before[raised] <= fit.limit
  require after.get(raised) == fit.limit
  require every id: Id { id == raised or after.get(id) == before.get(id) }
  require is_highest(fit, rules.with_limits(before), root, raised, own_limit(rules, raised), buffer)
  require list == raised or is_tight(rules, before, root, list, buffer)
  claim is_tight(rules, after, root, list, buffer)

  if after.get(list) is some(limit) and limit < own_limit(rules, list) {
    lower_limits_fit(
      rules.with_limits(before).with_limit(list, limit + 1),
      rules.with_limits(after).with_limit(list, limit + 1),
      root,
      buffer,
    )
  }
}

// A list that gets 0 had its turn while those inside it were empty, and later turns only take room.
proof fn no_room_appears(
  layout: Layout,
  lists: [Id],
  before: Map<Id, Count>,
  after: Map<Id, Count>,
  root: Id,
  list: Id,
  raised: Id,
  fit: Fit,
  buffer: Int,
) {
  spec rules = layout.rules()

  require is_lead(rules, raised),
    is_lead(rules, list),
    before.has(raised),
    before[raised] <= fit.limit
  require after.get(raised) == fit.limit
  require every id: Id { id == raised or after.get(id) == before.get(id) }
  require is_highest(fit, rules.with_limits(before), root, raised, own_limit(rules, raised), buffer)
  require fit.limit > 0
    or every id, limit in before { limit == 0 or not turns.is_inside(layout, lists, id, raised) }
  require list == raised or has_item_if_room(layout, lists, before, root, list, ceiling, buffer)

  claim has_item_if_room(layout, lists, after, root, list, ceiling, buffer)

  bare = with_bare_item(layout, lists, after, list, ceiling)
  if list != raised {
    lower_limits_fit(with_bare_item(layout, lists, before, list, ceiling), bare, root, buffer)
  } else if fit.limit == 0 and own_limit(rules, list) > 0 {
    prove not fits_with(rules.with_limits(before), root, list, 1, buffer)
    lower_limits_fit(rules.with_limits(before).with_limit(list, 1), bare, root, buffer)
  }
}

proof fn one_limit_changes(
  rules: Rules,
  before: Map<Id, Count>,
  after: Map<Id, Count>,
  list: Id,
  limit: Count,
) {
  require is_lead(rules, list)
  require after.get(list) == limit, every id: Id { id == list or after.get(id) == before.get(id) }
  claim rules.with_limits(before).with_limit(list, limit) == rules.with_limits(after)
}

proof fn last_limit_counts(rules: Rules, list: Id, first: Count?, last: Count?) {
  claim rules.with_limit(list, first).with_limit(list, last) == rules.with_limit(list, last)
}

// That's because the lists that share a limit all have the same one.
proof fn own_limit_changes_nothing(layout: Layout, list: Id, own: Count?) {
  require layout.parts.get(list) is some(:list(items)) and items.limit == own
  claim layout.rules().with_limit(list, own) == layout.rules()
}

proof fn shared_limits_agree(rules: Rules, list: Id, other: Id) {
  require rules.lead(list) == rules.lead(other)
  claim every limit: Count {
    rules.with_limit(list, limit) == rules.with_limit(other, limit)
  }
}
