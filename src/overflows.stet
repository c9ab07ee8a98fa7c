// Finds the types that a suggested limit would make too long for the buffer.
part proofs/overflows

import ./layout { Definition, Excerpt, Id, Layout, Part }
import ./limits { Buffer, Fit, shared_limits_agree }
import ./message { Rules, copies_fit_alike }
import ./profile { Count }
import ./sizes { Sizes }
import ./trial { Trial }

// For each list, returns the types that fit now but wouldn't with its limit, in the file's order.
pub fn find(sizes: Sizes, lists: [Id], fits: [Fit?], buffer: Buffer) -> List<List<Definition>> {
  spec rules = sizes.layout.rules()
  proved require fits.size == lists.size
  proved require every i, list in lists {
    rules.parts.get(list) is some(:list(_))
      and if fits[i] is some(fit) { rules.can_have(list, fit.limit) }
  }

  // Every such type in the file is named, and no other.
  claim result.size == lists.size
  claim every i in 0..lists.size {
    if fits[i] is some(fit) {
      are_overflows(result[i], rules, lists[i], fit.limit, buffer)
    } else {
      result[i].is_empty()
    }
  }

  claim never panics except ["deep recursion"]
  claim terminates

  types = at_risk(sizes, lists, buffer)
  excerpt = Excerpt.new(sizes.layout, types.map(each => each.part))
  var trial = Trial.new(excerpt, sizes), found = List<List<Definition>>()
  var tried = Map<(Id, Count), Size>()  // for each lead and limit, where its answer is in `found`
  for done, list in lists {
    invariant found.size == done and trial.excerpt == excerpt and trial.rules == rules
    invariant every key, i in tried {
      i < done and rules.lead(lists[i]) == key.0 and fits[i]?.limit == key.1
    }

    invariant every i in 0..done {
      if fits[i] is some(fit) {
        are_overflows(found[i], rules, lists[i], fit.limit, buffer)
      } else {
        found[i].is_empty()
      }
    }

    fit = fits[done] else {
      found.push([])
      continue
    }

    lead = sizes.layout.lead(list)
    proof shared_limits_agree(rules, lead, list)
    if tried.get((lead, fit.limit)) is some(earlier) {
      proof shared_limits_agree(rules, lists[earlier], list)
      found.push(found[earlier])
    } else {
      tried[(lead, fit.limit)] = done
      found.push(too_long_with(edit trial, types, lead, fit.limit, buffer))
    }
  }

  found
}

spec fn are_overflows(
  found: [Definition],
  rules: Rules,
  list: Id,
  limit: Count,
  buffer: Int,
) -> Bool {
  (every each in found { rules.definitions.has(each) }) and every each in rules.definitions {
    found.has(each) == overflows(rules, each.part, list, limit, buffer)
  }
}

spec fn overflows(rules: Rules, root: Id, list: Id, limit: Count, buffer: Int) -> Bool {
  rules.all_fit(root, buffer) and not rules.with_limit(list, limit).all_fit(root, buffer)
}

// Returns the types that fit, and that hold one of these lists or one that shares its limit.
fn at_risk(sizes: Sizes, lists: [Id], buffer: Buffer) -> List<Definition> {
  spec rules = sizes.layout.rules()
  proved require every list in lists { rules.parts.get(list) is some(:list(_)) }
  claim every each in result {
    rules.definitions.has(each) and rules.all_fit(each.part, buffer)
  }

  claim every each in rules.definitions, list in lists, limit: Count {
    if overflows(rules, each.part, list, limit, buffer) { result.has(each) }
  }

  claim never panics

  layout = sizes.layout
  leads = Set.of(lists.map(list => layout.lead(list)))
  can_change = find_changing(layout, leads)
  prove every each in rules.definitions, list in lists, limit: Count {
    if overflows(rules, each.part, list, limit, buffer) { can_change[each.part] }
  } by {
    prove leads.has(layout.lead(list))
    others_stay(layout, leads, can_change, each.part, list, limit)
  }

  layout.definitions.filter(each => can_change[each.part] and sizes.largest(each.part) <= buffer)
}

// Marks each list with one of these leads, and each part that holds one at any depth.
fn find_changing(layout: Layout, leads: Set<Id>) -> List<Bool> {
  claim result.size == layout.parts.size
  claim every id in 0..result.size { result[id] or is_fixed(layout.parts[id], leads, result) }
  claim never panics

  var can_change = List.filled(layout.parts.size, false)
  for id, part in layout.parts {
    can_change[id] = (part is :list(items) and leads.has(items.lead)) or part.holds_any(can_change)
  }

  can_change
}

// Tries a limit, and then puts the list's own back.
fn too_long_with(
  edit trial: Trial,
  types: [Definition],
  lead: Id,
  limit: Count,
  buffer: Buffer,
) -> List<Definition> {
  spec given = old trial.rules
  proved require given == trial.excerpt.whole.rules(),
    given.is_lead(lead),
    given.can_have(lead, limit)
  proved require every each in types { trial.excerpt.defines(each.part) }
  claim trial.excerpt == old trial.excerpt and trial.rules == given
  claim every each in result { types.has(each) }
  claim every each in types {
    result.has(each) == not given.with_limit(lead, limit).all_fit(each.part, buffer)
  }

  claim never panics except ["deep recursion"]

  trial.set_limit(lead, limit)
  found = types.filter(each => trial.largest(each.part) > buffer)
  trial.restore_limit(lead)
  found
}
