// Why an excerpt stays one when a limit changes in both it and the whole layout, and why a change
// can be undone.
part of trial

spec fn has_leads(excerpt: Excerpt, copied: Rules) -> Bool {
  every _, lead in excerpt.leads { copied.is_lead(lead) }
}

proof fn can_have_there(excerpt: Excerpt, whole: Rules, copied: Rules, lead: Id, limit: Count?) {
  require excerpt.relates(whole, copied), has_leads(excerpt, copied)
  require whole.is_lead(lead), whole.can_have(lead, limit)
  claim if excerpt.leads.get(lead) is some(new_lead) { copied.can_have(new_lead, limit) }
}

// Whether the rules differ in nothing but their lists' limits.
spec fn is_relimited(before: Rules, after: Rules) -> Bool {
  after.definitions == before.definitions
    and after.parts.size == before.parts.size
    and every id in 0..before.parts.size {
      after.parts[id] == limited(before.parts[id], limit_at(after, id))
    }
}

spec fn limit_at(rules: Rules, id: Int) -> Count? {
  if rules.parts.get(id) is some(:list(items)) { items.limit } else { none }
}

proof fn limits_change_alike(
  excerpt: Excerpt,
  whole: Rules,
  copied: Rules,
  new_whole: Rules,
  new_copied: Rules,
) {
  require excerpt.relates(whole, copied),
    is_relimited(whole, new_whole),
    is_relimited(copied, new_copied)
  require every position, id in excerpt.parts.origins {
    limit_at(new_whole, id) == limit_at(new_copied, position)
  }

  claim excerpt.relates(new_whole, new_copied)
}

// Whether these are the same limits, by their leads in the whole layout and in the excerpt.
spec fn are_same_limits(excerpt: Excerpt, limits: Map<Id, Count>, moved: Map<Id, Count>) -> Bool {
  (every lead, new_lead in excerpt.leads { moved.get(new_lead) == limits.get(lead) })
    and every new_lead, _ in moved {
      any lead, _ in limits { excerpt.leads.get(lead) == new_lead }
    }
}

proof fn moved_limits_agree(excerpt: Excerpt, limits: Map<Id, Count>, moved: Map<Id, Count>) {
  spec whole = excerpt.whole.rules()
  spec copied = excerpt.copied.rules()

  require are_same_limits(excerpt, limits, moved)
  require every lead, limit in limits { whole.is_lead(lead) and whole.can_have(lead, limit) }

  claim every new_lead, limit in moved { copied.can_have(new_lead, limit) }
  claim excerpt.relates(whole.with_limits(limits), copied.with_limits(moved))

  prove every lead, limit in limits {
    if excerpt.leads.get(lead) is some(new_lead) { copied.can_have(new_lead, limit) }
  } by {
    can_have_there(excerpt, whole, copied, lead, limit)
  }

  prove every position, id in excerpt.parts.origins {
    limit_at(whole.with_limits(limits), id) == limit_at(copied.with_limits(moved), position)
  } by {
    prove whole.is_copy(copied, excerpt.parts.positions, id, position)
  }

  limits_change_alike(excerpt, whole, copied, whole.with_limits(limits), copied.with_limits(moved))
}

pub proof fn last_limit_counts(rules: Rules, list: Id, first: Count?, last: Count?) {
  claim rules.with_limit(list, first).with_limit(list, last) == rules.with_limit(list, last)
}

// That's because the lists that share a limit all have the same one.
pub proof fn own_limit_changes_nothing(layout: Layout, list: Id, own: Count?) {
  require layout.parts.get(list) is some(:list(items)) and items.limit == own
  claim layout.rules().with_limit(list, own) == layout.rules()
}
