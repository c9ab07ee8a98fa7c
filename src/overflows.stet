// Finds the types that a suggested limit would make too long for the buffer.
part proofs/overflows

import ./fitting { are_overflows, would_overflow }
import ./layout { Definition, Excerpt, Id, Layout, Part }
import ./limits { Buffer, Fit, Suggestion }
import ./message { Rules, copies_fit_alike }
import ./profile { Count }
import ./sizes { Sizes }
import ./trial { Trial }

// Gives each lead's fit the types that fit now but wouldn't with its limit, in the file's order.
pub fn add_warnings(sizes: Sizes, fits: Map<Id, Fit>, buffer: Buffer) -> Map<Id, Suggestion> {
  spec rules = sizes.layout.rules()
  proved require every lead, fit in fits { rules.is_lead(lead) and rules.can_have(lead, fit.limit) }
  claim every id: Id { result.get(id)?.fit == fits.get(id) }
  claim every lead, found in result {
    are_overflows(found.too_long, rules, lead, found.fit.limit, buffer)
  }

  claim never panics except ["deep recursion"]
  claim terminates

  types = at_risk(sizes, Set.of(fits.keys()), buffer)
  excerpt = Excerpt.new(sizes.layout, types.map(each => each.part))
  var trial = Trial.new(excerpt, sizes), suggestions = Map<Id, Suggestion>()
  for lead, fit in fits {
    invariant trial.excerpt == excerpt and trial.rules == rules
    invariant every id: Id {
      suggestions.get(id)?.fit == if _rest.has(id) { none } else { fits.get(id) }
    }

    trial.set_limit(lead, fit.limit)
    too_long = types.filter(each => trial.largest(each.part) > buffer)
    proof none_is_missed(rules, types, too_long, lead, fit.limit, buffer)
    trial.restore_limit(lead)
    suggestions[lead] = Suggestion { fit, too_long }
  }

  suggestions
}

// Returns the types that fit, and that hold a list with one of these leads.
fn at_risk(sizes: Sizes, leads: Set<Id>, buffer: Buffer) -> List<Definition> {
  spec rules = sizes.layout.rules()
  proved require every lead in leads { rules.is_lead(lead) }
  claim every each in result {
    rules.definitions.has(each) and rules.all_fit(each.part, buffer)
  }

  claim every each in rules.definitions, lead in leads, limit: Count {
    if would_overflow(rules, each.part, lead, limit, buffer) { result.has(each) }
  }

  claim never panics

  layout = sizes.layout
  can_change = find_changing(layout, leads)
  prove every each in rules.definitions, lead in leads, limit: Count {
    if would_overflow(rules, each.part, lead, limit, buffer) { can_change[each.part] }
  } by {
    others_stay(layout, leads, can_change, each.part, lead, limit)
  }

  layout.definitions.filter(each => can_change[each.part] and sizes.largest(each.part) <= buffer)
}

// Marks each list with one of these leads, and each part that holds one at any depth.
fn find_changing(layout: Layout, leads: Set<Id>) -> List<Bool> {
  claim result.size == layout.parts.size
  claim every id in 0..result.size { result[id] or is_fixed(layout.parts[id], leads, result) }
  claim never panics

  var can_change = List.filled(layout.parts.size, false)
  for id, part in layout.parts {
    can_change[id] =
      (part is :list(items) and leads.has(items.lead)) or part.has_marked_child(can_change)
  }

  can_change
}
