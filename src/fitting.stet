// Defines the terms that the claims about limits are written in. None of it is built.
import ./layout { Definition, Id, Layout }
import ./limits { Fit }
import ./message { Rules, limited }
import ./profile { Count, ceiling }
import ./turns

// A list's limit as it was written. No suggestion is above the ceiling, even if it has none.
pub spec fn own_limit(rules: Rules, list: Id) -> Count {
  if rules.parts.get(list) is some(:list(items)) { items.limit else ceiling } else { ceiling }
}

pub spec fn fits_with(rules: Rules, root: Id, list: Id, limit: Count, buffer: Int) -> Bool {
  rules.with_limit(list, limit).all_fit(root, buffer)
}

// Whether the lead can have the fit's limit, and the longest message then fits and has its size.
pub spec fn is_true_fit(fit: Fit, rules: Rules, root: Id, lead: Id, buffer: Int) -> Bool {
  rules.is_lead(lead)
    and rules.can_have(lead, fit.limit)
    and fit.largest <= buffer
    and rules.with_limit(lead, fit.limit).has_maximum(root, fit.largest)
}

// Whether the limits that can be counted, and with which every message fits, are just those up to
// the one found.
pub spec fn is_highest_countable(
  found: Fit?,
  rules: Rules,
  root: Id,
  list: Id,
  buffer: Int,
) -> Bool {
  every limit: Count {
    (rules.can_have(list, limit) and fits_with(rules, root, list, limit, buffer))
      == (found is some(fit) and limit <= fit.limit)
  }
}

// Whether the limits up to `most` with which every message fits are just those up to the one found.
pub spec fn is_highest_up_to(
  found: Fit?,
  rules: Rules,
  root: Id,
  list: Id,
  most: Count,
  buffer: Int,
) -> Bool {
  (found?.limit else 0) <= most and every limit in 0..=most {
    fits_with(rules, root, list, limit, buffer) == (found is some(fit) and limit <= fit.limit)
  }
}

// The same rules, but with none of these lists longer than `length`.
pub spec fn cut_to(rules: Rules, lists: [Id], length: Count) -> Rules {
  parts = range_list(0, rules.parts.size).map(id => {
    if any list in lists { rules.lead(list) == rules.lead(id) } {
      limited(rules.parts[id], min(own_limit(rules, id), length))
    } else {
      rules.parts[id]
    }
  })

  Rules { ..rules, parts }
}

// The rules with each of these lists cut to `length`, or empty if its limit here is 0.
pub spec fn evened(rules: Rules, limits: Map<Id, Count>, length: Count) -> Rules {
  parts = range_list(0, rules.parts.size).map(id => {
    if limits.get(rules.lead(id)) is some(limit) {
      limited(rules.parts[id], if limit == 0 { 0 } else { min(own_limit(rules, id), length) })
    } else {
      rules.parts[id]
    }
  })

  Rules { ..rules, parts }
}

// Whether a list keeps its own limit, or else one more item wouldn't fit.
pub spec fn is_tight(
  rules: Rules,
  limits: Map<Id, Count>,
  root: Id,
  lead: Id,
  buffer: Int,
) -> Bool {
  limits.get(lead) is some(limit)
    and (limit >= own_limit(rules, lead)
      or not fits_with(rules.with_limits(limits), root, lead, limit + 1, buffer))
}

// Whether a list isn't cut to 0, or else not even a bare item would fit.
pub spec fn has_item_if_room(
  layout: Layout,
  lists: [Id],
  limits: Map<Id, Count>,
  root: Id,
  lead: Id,
  buffer: Int,
) -> Bool {
  limits.get(lead) != 0
    or own_limit(layout.rules(), lead) == 0
    or not with_bare_item(layout, lists, limits, lead).all_fit(root, buffer)
}

// The rules with one item for this lead, none for those inside it, and at most one for the others.
pub spec fn with_bare_item(layout: Layout, lists: [Id], limits: Map<Id, Count>, lead: Id) -> Rules {
  parts = range_list(0, layout.parts.size).map(id => {
    part = layout.parts[id]
    its_lead = layout.rules().lead(id)
    if limits.get(its_lead) is some(limit) {
      is_emptied = turns.is_inside(layout, lists, its_lead, lead)
      limited(part, if its_lead == lead { 1 } else if is_emptied { 0 } else { min(limit, 1) })
    } else {
      part
    }
  })

  Rules { ..layout.rules(), parts }
}

// Whether these are just the types that fit now, and wouldn't with this limit for the list.
pub spec fn are_overflows(
  found: [Definition],
  rules: Rules,
  list: Id,
  limit: Count,
  buffer: Int,
) -> Bool {
  (every each in found { rules.definitions.has(each) }) and every each in rules.definitions {
    found.has(each) == would_overflow(rules, each.part, list, limit, buffer)
  }
}

pub spec fn would_overflow(rules: Rules, root: Id, list: Id, limit: Count, buffer: Int) -> Bool {
  rules.all_fit(root, buffer) and not rules.with_limit(list, limit).all_fit(root, buffer)
}
