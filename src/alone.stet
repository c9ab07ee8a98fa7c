// Finds the first table: how high each limit can be, if no other changes.
import ./fitting { is_highest_countable, is_list }
import ./layout { Excerpt, Id }
import ./limits { Buffer, Fit, set_highest, shared_limits_agree }
import ./profile { Count }
import ./sizes { Sizes }
import ./trial { Trial, own_limit_changes_nothing }

// For each list, returns the highest limit that fits if no other changes, or none if even 0
// doesn't.
pub fn find(sizes: Sizes, root: Id, lists: [Id], buffer: Buffer) -> List<Fit?> {
  spec rules = sizes.layout.rules()
  proved require rules.defines(root), every list in lists { is_list(rules, list) }

  // With a suggested limit, every valid message fits, and the longest is of the size that's given.
  claim result.size == lists.size
  claim every i in 0..lists.size {
    if result[i] is some(fit) {
      fit.largest <= buffer and rules.with_limit(lists[i], fit.limit).has_maximum(root, fit.largest)
    }
  }

  // It can be counted, and wastes nothing: no higher limit that can be counted would fit. If
  // there's none, none fits.
  claim every i in 0..lists.size {
    is_highest_countable(result[i], rules, root, lists[i], buffer)
  }

  claim never panics except ["deep recursion"]
  claim terminates

  excerpt = Excerpt.new(sizes.layout, [root])
  capacities = sizes.layout.capacities()
  var trial = Trial.new(excerpt, sizes), fits = List<Fit?>()
  var searched = Map<Id, Size>()  // for each lead, where its answer is in `fits`
  for done, list in lists {
    invariant every id, i in searched { i < done and rules.lead(lists[i]) == id }
    invariant fits.size == done and trial.excerpt == excerpt and trial.rules == rules
    invariant every i in 0..done { is_highest_countable(fits[i], rules, root, lists[i], buffer) }
    invariant every i in 0..done {
      if fits[i] is some(fit) {
        fit.largest <= buffer
          and rules.with_limit(lists[i], fit.limit).has_maximum(root, fit.largest)
      }
    }

    lead = sizes.layout.lead(list)
    if searched.get(lead) is some(earlier) {
      proof shared_limits_agree(rules, lists[earlier], list)
      fits.push(fits[earlier])
    } else {
      searched[lead] = done
      proof shared_limits_agree(rules, lead, list)
      fits.push(find_best(edit trial, root, lead, capacities[lead], buffer))
    }
  }

  fits
}

// Tries limits for one list, and then puts its own back.
fn find_best(edit trial: Trial, root: Id, list: Id, most: Count, buffer: Buffer) -> Fit? {
  spec given = old trial.rules
  proved require trial.excerpt.defines(root),
    given == trial.excerpt.whole.rules(),
    given.is_lead(list)
  proved require every limit: Count { given.can_have(list, limit) == (limit <= most) }
  claim trial.excerpt == old trial.excerpt
  claim trial.rules == given and is_highest_countable(result, given, root, list, buffer)
  claim if result is some(fit) {
    fit.largest <= buffer and given.with_limit(list, fit.limit).has_maximum(root, fit.largest)
  }

  claim never panics except ["deep recursion"]

  own = trial.excerpt.whole.list(list).limit
  proof own_limit_changes_nothing(trial.excerpt.whole, list, own)
  found = set_highest(edit trial, root, list, own, most, buffer)
  trial.restore_limit(list)
  found
}
