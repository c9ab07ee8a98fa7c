// Why a search can stop at the first limit that doesn't fit.
part of limits

proof fn fitting_limits_come_first(
  rules: Rules,
  root: Id,
  list: Id,
  low: Count,
  high: Count,
  buffer: Int,
) {
  require low <= high
  claim if fits_with(rules, root, list, high, buffer) { fits_with(rules, root, list, low, buffer) }

  lower_limits_fit(rules.with_limit(list, low), rules.with_limit(list, high), root, buffer)
}

proof fn search_finds_highest(
  found: Fit?,
  rules: Rules,
  root: Id,
  list: Id,
  last: Count,
  most: Count,
  buffer: Int,
) {
  require last <= most, (found?.limit else 0) == last
  require (found is not none) == fits_with(rules, root, list, last, buffer)
  require last == most or not fits_with(rules, root, list, last + 1, buffer)
  claim is_highest_up_to(found, rules, root, list, most, buffer)

  prove every limit in 0..=most {
    fits_with(rules, root, list, limit, buffer) == (found is not none and limit <= last)
  } by {
    if limit <= last {
      fitting_limits_come_first(rules, root, list, limit, last, buffer)
    } else {
      // If a higher limit fitted, so would the one after the last.
      fitting_limits_come_first(rules, root, list, last + 1, limit, buffer)
    }
  }
}

pub proof fn shared_limits_agree(rules: Rules, list: Id, other: Id) {
  require rules.lead(list) == rules.lead(other)
  claim every limit: Count {
    rules.with_limit(list, limit) == rules.with_limit(other, limit)
  }
}
