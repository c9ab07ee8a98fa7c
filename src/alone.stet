// Finds the first table: how high each limit can be, if no other changes.
import ./fitting { are_overflows, is_highest_countable, is_true_fit }
import ./layout { Excerpt, Id }
import ./limits { Buffer, Fit, Suggestion, set_highest, shared_limits_agree }
import ./overflows
import ./profile { Count }
import ./sizes { Sizes }
import ./trial { Trial, own_limit_changes_nothing }

// Returns a suggestion for each of the lists' leads, leaving out any for which not even 0 fits.
pub fn find(sizes: Sizes, root: Id, lists: [Id], buffer: Buffer) -> Map<Id, Suggestion> {
  spec rules = sizes.layout.rules()
  proved require rules.defines(root), every list in lists { sizes.layout.is_list(list) }

  // With a suggested limit, every valid message fits, and the longest is of the size that's given.
  claim every list in lists {
    if result.get(rules.lead(list))?.fit is some(fit) {
      fit.largest <= buffer and rules.with_limit(list, fit.limit).has_maximum(root, fit.largest)
    }
  }

  // It can be counted, and wastes nothing: no higher limit that can be counted would fit. If
  // there's none, none fits.
  claim every list in lists {
    is_highest_countable(result.get(rules.lead(list))?.fit, rules, root, list, buffer)
  }

  // Every type in the file that it would overflow is named, and no other.
  claim every list in lists {
    if result.get(rules.lead(list)) is some(found) {
      are_overflows(found.too_long, rules, list, found.fit.limit, buffer)
    }
  }

  claim never panics except ["deep recursion"]
  claim terminates

  leads = Set.of(lists.map(list => sizes.layout.lead(list))).keys()
  prove every list in lists { leads.has(sizes.layout.lead(list)) }
  prove every list in lists, limit: Count {
    rules.with_limit(list, limit) == rules.with_limit(sizes.layout.lead(list), limit)
  } by {
    shared_limits_agree(rules, list, sizes.layout.lead(list))
  }

  overflows.add_warnings(sizes, find_fits(sizes, root, leads, buffer), buffer)
}

// Searches for each lead's limit in turn, with all the others as they were written.
fn find_fits(sizes: Sizes, root: Id, leads: [Id], buffer: Buffer) -> Map<Id, Fit> {
  spec rules = sizes.layout.rules()
  proved require rules.defines(root), every lead in leads { rules.is_lead(lead) }
  claim every lead in leads {
    is_highest_countable(result.get(lead), rules, root, lead, buffer)
  }

  claim every lead, fit in result { is_true_fit(fit, rules, root, lead, buffer) }
  claim never panics except ["deep recursion"]

  excerpt = Excerpt.new(sizes.layout, [root])
  capacities = sizes.layout.capacities()
  var trial = Trial.new(excerpt, sizes), fits = Map<Id, Fit>()
  for done, lead in leads {
    invariant trial.excerpt == excerpt and trial.rules == rules
    invariant every each, fit in fits {
      is_true_fit(fit, rules, root, each, buffer)
        and is_highest_countable(fit, rules, root, each, buffer)
    }

    invariant every i in 0..done {
      fits.has(leads[i]) or is_highest_countable(none, rules, root, leads[i], buffer)
    }

    own = sizes.layout.list(lead).limit
    proof own_limit_changes_nothing(sizes.layout, lead, own)
    found = set_highest(edit trial, root, lead, own, capacities[lead], buffer)
    trial.restore_limit(lead)
    if found is some(fit) { fits[lead] = fit }
  }

  fits
}
