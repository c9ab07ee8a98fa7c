// What the two tables of limits have in common: the lists that they're about, and the search for
// one list's limit. Lists that share a named limit count as one in both, since the only way to
// change one of them is to change them all.
part proofs/limits

import ./fitting { fits_with, is_highest_up_to }
import ./layout { Definition, Id, Layout }
import ./message { Rules, lower_limits_fit }
import ./profile { ByteCount, Count, ceiling }
import ./search { Search }
import ./trial { Trial, last_limit_counts }

pub type Buffer = Int where 0 <= it < ceiling

// A limit, and the size of the longest message once it's set.
pub data Fit { limit: Count, largest: ByteCount }

// What the first table says of a lead: its highest limit, and the types that it would overflow.
pub data Suggestion { fit: Fit, too_long: List<Definition> }

// Returns the lists that a message of this kind can have.
pub fn lists_in_use(layout: Layout, root: Id) -> List<Id> {
  require root < layout.parts.size
  claim every id: Id {
    result.has(id) == (layout.uses(root, id) and layout.is_list(id))
  }

  claim never panics
  claim terminates

  layout.parts_in_use(root).filter(id => layout.is_list(id))
}

// Changes a lead's limit from `now` to the highest up to `most` that fits. If not even 0 does, it
// leaves it at 0 and returns none.
pub fn set_highest(
  edit trial: Trial,
  root: Id,
  lead: Id,
  now: Count?,
  most: Count,
  buffer: Buffer,
) -> Fit? {
  spec given = old trial.rules
  proved require trial.excerpt.defines(root), given.is_lead(lead), given.can_have(lead, most)
  proved require given.with_limit(lead, now) == given
  claim trial.excerpt == old trial.excerpt
  claim trial.rules == given.with_limit(lead, result?.limit else 0)
  claim if result is some(fit) {
    fit.largest <= buffer and trial.rules.has_maximum(root, fit.largest)
  }

  claim is_highest_up_to(result, given, root, lead, most, buffer)
  claim never panics except ["deep recursion"]

  size_now = trial.largest(root)
  start = if now is some(present) and present <= most and size_now <= buffer { present } else { 0 }
  spec var latest = now
  var search = Search.new(start, most)
  while search.guess() is some(guess) {
    invariant trial.excerpt == old trial.excerpt and trial.rules == given.with_limit(lead, latest)
    invariant search.low <= search.high <= most
    invariant search.low == 0 or given.with_limit(lead, search.low).all_fit(root, buffer)
    invariant search.high == most
      or not given.with_limit(lead, search.high + 1).all_fit(root, buffer)

    proof last_limit_counts(given, lead, latest, guess)
    spec latest = guess
    trial.set_limit(lead, guess)
    size = trial.largest(root)
    is_first_raise = search.low == start
    search.narrow(guess, size <= buffer)

    // A list that grew at no cost may be inside an empty one, where it takes no room.
    if is_first_raise and size == size_now { search.try_high_next() }
  }

  limit = search.low
  proof last_limit_counts(given, lead, latest, limit)
  trial.set_limit(lead, limit)
  prove trial.rules == given.with_limit(lead, limit)
  largest = trial.largest(root)
  found: Fit? = if largest <= buffer { Fit { limit, largest } } else { none }
  proof search_finds_highest(found, given, root, lead, limit, most, buffer)
  found
}
