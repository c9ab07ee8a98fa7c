// Searches for the highest number that fits, where those that fit come before those that don't.
import ./profile { Count }

// The answer is from `low` to `high`. It's the first `low` if nothing above that fits.
pub type Search { pub readonly low: Count, pub readonly high: Count, tries_high_next: Bool }

pub fn Search.new(low: Count, high: Count) -> Search {
  Search { low, high, tries_high_next: false }
}

// Returns the next number to try, or none once the answer is `low`. Most answers are small, so it
// doubles before it halves.
pub fn Search.guess(self) -> Count? {
  if @low >= @high { return none }
  if @tries_high_next { @high } else { min(2 * @low + 1, (@low + @high + 1) / 2) }
}

pub fn Search.narrow(edit self, tried: Count, fits: Bool) {
  if fits { @low = tried } else { @high = tried - 1 }
  @tries_high_next = false
}

// Makes `high` the next guess. That's for when every number may well fit, since doubling would need
// 60 slow rounds to show it.
pub fn Search.try_high_next(edit self) { @tries_high_next = true }
