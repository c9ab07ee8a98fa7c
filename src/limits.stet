// Finds the list limits with which every message fits a buffer.
import ./layout { Id, Layout }
import ./profile { Count, Offset, ceiling }
import ./sizes { Sizes }

pub type Buffer = Int where 0 <= it < ceiling

// A limit, and the size of the longest message once it's set.
pub data Fit { limit: Count, largest: Offset }

// A limit for each of several lists, and the size of the longest message once they're all set.
pub data Plan { limits: List<Count>, largest: Offset }

// Returns the lists that a message of this kind can have.
pub fn lists_in_use(layout: Layout, root: Id) -> List<Id> {
  layout.parts_in_use(root).filter(id => layout.parts[id] is :list(_))
}

// For each list, returns the highest limit that fits if no other changes, or none if even 0
// doesn't.
pub fn each_alone(sizes: Sizes, root: Id, lists: [Id], buffer: Buffer) -> List<Fit?> {
  var trial = copy sizes, fits = List<Fit?>()
  for list in lists {
    items = sizes.layout.list(list)
    fits.push(set_highest(edit trial, root, list, items.prefix.capacity, buffer))
    trial.set_limit(list, items.limit)
  }

  fits
}

// Lowers the lists' limits until they fit together, or returns none if even empty lists don't. The
// longest lists are cut to one length, and then each in turn gets back what there's still room for.
pub fn together(layout: Layout, root: Id, lists: [Id], buffer: Buffer) -> Plan? {
  cap = highest(ceiling, tried => capped(layout, lists, tried).largest(root) <= buffer)
  var trial = capped(layout, lists, cap), limits = List<Count>()
  if trial.largest(root) > buffer { return none }
  for list in lists {
    own = layout.list(list).limit else ceiling
    if own <= cap {
      limits.push(own)
    } else {
      fit = set_highest(edit trial, root, list, own, buffer) else panic("it fits at the cap")
      limits.push(fit.limit)
    }
  }

  Plan { limits, largest: trial.largest(root) }
}

fn capped(layout: Layout, lists: [Id], cap: Count) -> Sizes {
  var changed = copy layout
  for list in lists {
    changed.set_limit(list, min(layout.list(list).limit else ceiling, cap))
  }

  Sizes.new(changed)
}

// Gives a list the highest limit up to `most` that fits. If none does, it leaves it at 0.
fn set_highest(edit sizes: Sizes, root: Id, list: Id, most: Count, buffer: Buffer) -> Fit? {
  limit = highest(most, tried => {
    sizes.set_limit(list, tried)
    sizes.largest(root) <= buffer
  })

  sizes.set_limit(list, limit)
  largest = sizes.largest(root)
  if largest <= buffer { Fit { limit, largest } } else { none }
}

// Returns the highest number from 1 to `most` that fits, or else 0. A higher limit only allows more
// messages, so those that fit come first. Most answers are small, so it doubles before it halves.
fn highest(most: Count, fits: fn(Count) -> Bool) -> Count {
  var low: Count = 0, high = most
  while low < high {
    tried = min(2 * low + 1, (low + high + 1) / 2)
    if fits(tried) { low = tried } else { high = tried - 1 }
  }

  low
}
