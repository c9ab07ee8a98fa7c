// Why a limit doesn't change a type that holds none of its lists.
part of overflows

// Whether a part has none of these leads, and has no child that can change.
spec fn is_fixed(part: Part, leads: Set<Id>, can_change: [Bool]) -> Bool {
  not (part is :list(items) and leads.has(items.lead))
    and every inner in 0..can_change.size { not (part.has_child(inner) and can_change[inner]) }
}

// A part may hold its own definition, so that has to be fixed too.
spec fn stays(layout: Layout, can_change: [Bool], id: Int) -> Bool {
  can_change.get(id) == false and layout.top(id) is some(top) and can_change.get(top) == false
}

// The parts that stay are copies of themselves in the new rules.
proof fn others_stay(
  layout: Layout,
  leads: Set<Id>,
  can_change: [Bool],
  root: Id,
  lead: Id,
  limit: Count,
) {
  spec rules = layout.rules()

  require can_change.size == layout.parts.size, rules.defines(root)
  require every id in 0..can_change.size {
    can_change[id] or is_fixed(layout.parts[id], leads, can_change)
  }

  require rules.is_lead(lead), leads.has(lead)

  claim every size: Int {
    can_change[root]
      or rules.all_fit(root, size) == rules.with_limit(lead, limit).all_fit(root, size)
  }

  if can_change[root] { return }
  positions = range_list(0, can_change.size)
    .map(id => if stays(layout, can_change, id) { Id.of(id) } else { none })
  prove every id in 0..can_change.size {
    if stays(layout, can_change, id) {
      rules.is_copy(rules.with_limit(lead, limit), positions, id, id)
    }
  } by {
    prove is_fixed(layout.parts[id], leads, can_change)
    prove every inner: Id {
      if layout.parts[id].has_child(inner) { inner < id and stays(layout, can_change, inner) }
    }

    prove rules.with_limit(lead, limit).parts[id] == layout.parts[id]
  }

  copies_fit_alike(rules, rules.with_limit(lead, limit), positions, root, root)
}

// So it's enough to try the types that are at risk.
proof fn none_is_missed(
  rules: Rules,
  types: [Definition],
  too_long: [Definition],
  lead: Id,
  limit: Count,
  buffer: Int,
) {
  require every each in types {
    rules.definitions.has(each) and rules.all_fit(each.part, buffer)
  }

  require every each in rules.definitions {
    if would_overflow(rules, each.part, lead, limit, buffer) { types.has(each) }
  }

  require every each in too_long { types.has(each) }
  require every each in types {
    too_long.has(each) == not rules.with_limit(lead, limit).all_fit(each.part, buffer)
  }

  claim are_overflows(too_long, rules, lead, limit, buffer)
}
