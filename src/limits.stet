// Finds the list limits with which every message fits a buffer.
import ./layout { Id, Layout }
import ./profile { Count, Offset, ceiling }
import ./sizes { Sizes }

pub type Buffer = Int where 0 <= it < ceiling

// A limit, and the size of the longest message once it's set.
pub data Fit { limit: Count, largest: Offset }

// A limit for each of several lists, and the size of the longest message once they're all set.
pub data Plan { limits: Map<Id, Count>, largest: Offset }

// Returns the lists that a message of this kind can have.
pub fn lists_in_use(layout: Layout, root: Id) -> List<Id> {
  layout.parts_in_use(root).filter(id => layout.parts[id] is :list(_))
}

// For each list, returns the highest limit that fits if no other changes, or none if even 0
// doesn't.
pub fn each_alone(sizes: Sizes, root: Id, lists: [Id], buffer: Buffer) -> List<Fit?> {
  // With a suggested limit, every valid message fits.
  claim result.size == lists.size
  claim every i in 0..lists.size {
    if result[i] is some(fit) {
      fit.largest <= buffer
        and sizes.layout.rules().with_limit(lists[i], fit.limit).all_fit(root, fit.largest)
    }
  }

  var trial = copy sizes, fits = List<Fit?>()
  for done, list in lists {
    invariant fits.size == done and trial.layout.rules() == sizes.layout.rules()

    items = sizes.layout.list(list)
    fits.push(set_highest(edit trial, root, list, items.prefix.capacity, buffer))
    trial.set_limit(list, items.limit)
  }

  fits
}

// Lowers the lists' limits until they fit together, or returns none if even empty lists don't. The
// longest lists are cut to one length, and then each in turn gets back what there's still room for.
pub fn together(layout: Layout, root: Id, lists: [Id], buffer: Buffer) -> Plan? {
  // With all of the suggested limits, every valid message fits.
  claim if result is some(plan) {
    plan.largest <= buffer and layout.rules().with_limits(plan.limits).all_fit(root, plan.largest)
  }

  cap = highest(
    ceiling,
    tried => measure_with(layout, capped(layout, lists, tried)).largest(root) <= buffer,
  )
  var limits = capped(layout, lists, cap), trial = measure_with(layout, limits)
  var largest = trial.largest(root)
  if largest > buffer { return none }
  for list in lists {
    invariant trial.layout.rules() == layout.rules().with_limits(limits)
    invariant largest <= buffer and trial.layout.rules().all_fit(root, largest)

    own = layout.list(list).limit else ceiling
    if own <= cap { continue }
    fit = set_highest(edit trial, root, list, own, buffer) else panic("it fits at the cap")
    limits[list] = fit.limit
    largest = fit.largest
  }

  Plan { limits, largest }
}

fn capped(layout: Layout, lists: [Id], cap: Count) -> Map<Id, Count> {
  Map.of(lists, list => (list, Count(min(layout.list(list).limit else ceiling, cap))))
}

fn measure_with(layout: Layout, limits: Map<Id, Count>) -> Sizes {
  claim result.layout.rules() == layout.rules().with_limits(limits)

  var changed = copy layout
  for id in 0..layout.parts.size {
    invariant every i in 0..id {
      changed.parts[i] == layout.rules().with_limits(limits).parts[i]
    }

    invariant every i in id..layout.parts.size { changed.parts[i] == layout.parts[i] }

    if limits.get(id) is some(limit) { changed.set_limit(id, limit) }
  }

  Sizes.new(changed)
}

// Gives a list the highest limit up to `most` that fits.
fn set_highest(edit sizes: Sizes, root: Id, list: Id, most: Count, buffer: Buffer) -> Fit? {
  claim sizes.layout.rules().with_limit(list, none)
    == (old sizes).layout.rules().with_limit(list, none)
  claim if result is some(fit) {
    sizes.layout.rules() == (old sizes).layout.rules().with_limit(list, fit.limit)
  }

  claim if result is some(fit) {
    fit.largest <= buffer and sizes.layout.rules().all_fit(root, fit.largest)
  }

  spec given = sizes.layout.rules()
  limit = highest(most, tried => {
    invariant sizes.layout.rules().with_limit(list, none) == given.with_limit(list, none)

    sizes.set_limit(list, tried)
    sizes.largest(root) <= buffer
  })

  sizes.set_limit(list, limit)
  largest = sizes.largest(root)
  if largest <= buffer { Fit { limit, largest } } else { none }
}

// Returns the highest number from 1 to `most` that fits, or else 0. A higher limit only allows more
// messages, so those that fit come first. Most answers are small, so it doubles before it halves.
fn highest(most: Count, fits: fn(Count) -> Bool) -> Count {
  var low: Count = 0, high = most
  while low < high {
    tried = min(2 * low + 1, (low + high + 1) / 2)
    if fits(tried) { low = tried } else { high = tried - 1 }
  }

  low
}
