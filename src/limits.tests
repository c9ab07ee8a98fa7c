// Tests both tables of limits, before they're put into words.
import ./alone
import ./helpers { all_lists, edited, measured, number_of }
import ./model { Model, max_modeled_limit }
import ./profile { ceiling }
import ./together

fn each_alone(text: Str, buffer: Buffer) -> List<Fit?> {
  (sizes, root) = measured(text)
  lists = lists_in_use(sizes.layout, root)
  suggestions = alone.find(sizes, root, lists, buffer)
  lists.map(list => suggestions.get(sizes.layout.lead(list))?.fit)
}

fn plan(text: Str, buffer: Buffer) -> (List<Count>, ByteCount)? {
  (sizes, root) = measured(text)
  found = try together.find(sizes.layout, root, lists_in_use(sizes.layout, root), buffer)
  (found.limits.values(), found.largest)
}

fn longest_with(model: Model, layout: Layout, changes: [(Id, Int)]) -> Int {
  edited(model, layout, changes).longest() else ceiling
}

type SmallBuffer = Int where 0 <= it <= 120

type Slack = Int where -12 <= it <= 12

// A buffer near the longest message, so that the search ends near where a count gains a byte.
fn tight_buffer(model: Model, slack: Slack) -> Buffer {
  max((model.longest() else panic("a wide layout is bounded")) + slack, 0)
}

test "a list's own limit fits, and one more doesn't" (seed: u64, buffer: SmallBuffer) {
  check_each_alone(Model.random(seed, may_be_endless: true), buffer)
}

test "a list's own limit allows for counts and tags that gain a byte" (seed: u64, slack: Slack) {
  set_time_limit(120s)
  model = Model.wide(seed)
  check_each_alone(model, tight_buffer(model, slack))
}

test "a name's limit fits once it's set, and one more doesn't" (seed: u64, buffer: SmallBuffer) {
  check_each_alone(Model.random(seed, may_be_endless: true).with_names(seed), buffer)
}

fn check_each_alone(model: Model, buffer: Buffer) {
  (sizes, root) = measured(model.source())
  lists = lists_in_use(sizes.layout, root)
  suggestions = alone.find(sizes, root, lists, buffer)
  for list in lists {
    found = suggestions.get(sizes.layout.lead(list))?.fit
    if found is none {
      expect longest_with(model, sizes.layout, [(list, 0)]) > buffer
    }

    fit = found else continue
    number = number_of(sizes.layout, list)
    expect fit.largest <= buffer and model.can_count(number, fit.limit)
    if fit.limit > max_modeled_limit {
      expect longest_with(model, sizes.layout, [(list, max_modeled_limit)]) <= fit.largest
    } else {
      expect longest_with(model, sizes.layout, [(list, fit.limit)]) == fit.largest
      is_uncountable = not model.can_count(number, fit.limit + 1)
      expect is_uncountable or longest_with(model, sizes.layout, [(list, fit.limit + 1)]) > buffer
    }
  }
}

test "a limit allows for the width of its own count" {
  expect each_alone("M = list of u8", 129) == [Fit { limit: 127, largest: 128 }]
  expect each_alone("M = list of u8", 130) == [Fit { limit: 128, largest: 130 }]
  expect each_alone(`M = list of {}`, 2) == [Fit { limit: 16_383, largest: 2 }]
  expect each_alone("M = list of u8", 0) == [none]
}

test "a limit is never more than its count can hold" {
  expect each_alone("M = list(u8) up to 3 of u8", 1000) == [Fit { limit: 255, largest: 256 }]
  expect each_alone("M = list(u5) up to 3 of u1", 1000) == [Fit { limit: 31, largest: 5 }]
  expect each_alone("M = list of u1", ceiling - 1)
    == [Fit { limit: ceiling, largest: ceiling / 8 + 9 }]
  expect each_alone(`M = list of {}`, 9) == [Fit { limit: ceiling, largest: 9 }]
  expect each_alone("M = list of u8", ceiling - 1)
    == [Fit { limit: ceiling - 10, largest: ceiling - 1 }]
}

test "a limit uses the last byte's spare bits" {
  expect each_alone("M = list(u4) up to 0 of u1", 1) == [Fit { limit: 4, largest: 1 }]
  expect plan(`M = { a: list(u3) of u1, b: list(u3) of u2 }`, 2) == ([4, 3], 2)
}

test "a list in a definition has one limit wherever that's used" {
  expect each_alone(`L = list(u8) of u16 M = { a: L, b: L }`, 21) == [Fit { limit: 4, largest: 18 }]
}

// With 14 for the first list alone, the second would grow too, and the message would be 44 bytes.
test "lists that share a name get one limit, which fits when they all have it" {
  text = `N = 2 M = { a: list up to N of u8, b: list up to N of u16 }`
  expect each_alone(text, 20) == [Fit { limit: 6, largest: 20 }, Fit { limit: 6, largest: 20 }]
  expect each_alone(text, 2) == [Fit { limit: 0, largest: 2 }, Fit { limit: 0, largest: 2 }]
  expect each_alone(text, 1) == [none, none]
  expect plan(text, 7) == ([1], 5)
}

test "two names for the same number aren't shared" {
  text = `N = 2 P = 2 M = { a: list up to N of u8, b: list up to P of u16 }`
  expect each_alone(text, 20) == [Fit { limit: 14, largest: 20 }, Fit { limit: 8, largest: 20 }]
}

test "a name's limit can be counted by each list that uses it, even outside the message" {
  (other, message) = ("Other = list(u3) up to N of u8", "M = list up to N of u8")
  expect each_alone("N = 2 {other} {message}", 100) == [Fit { limit: 7, largest: 8 }]
  expect each_alone("N = 2 {message} {other} Last = M", 100) == [Fit { limit: 7, largest: 8 }]
}

test "a name's limit allows for a list that's in no message until it's raised" {
  expect each_alone("N = 0 M = list up to N of list up to N of u8", 20)
    == [Fit { limit: 3, largest: 13 }]
}

test "a list in digits gets the room that a shared name can't use" {
  text = `N = 50 M = { a: list up to N of u8, b: list up to N of u16, c: list of u8 }`
  expect plan(text, 13) == ([2, 4], 13)
}

test "a list of its own definition fits only if it's empty" {
  expect each_alone("M = list(u8) up to 2 of M", 1000) == [Fit { limit: 0, largest: 1 }]
}

test "limits fit together, and none that was lowered could be higher" (
  seed: u64,
  buffer: SmallBuffer,
) {
  check_together(Model.random(seed, may_be_endless: true), buffer)
}

test "limits that fit together allow for counts and tags that gain a byte" (
  seed: u64,
  slack: Slack,
) {
  set_time_limit(120s)
  model = Model.wide(seed)
  check_together(model, tight_buffer(model, slack))
}

test "names fit together, and none that was lowered could be higher" (
  seed: u64,
  buffer: SmallBuffer,
) {
  check_together(Model.random(seed, may_be_endless: true).with_names(seed), buffer)
}

fn check_together(model: Model, buffer: Buffer) {
  (sizes, root) = measured(model.source())
  layout = sizes.layout
  lists = lists_in_use(layout, root)
  found = together.find(layout, root, lists, buffer) else {
    expect longest_with(model, layout, lists.map(list => (list, 0))) > buffer
    return
  }

  expect found.largest <= buffer
    and found.limits.keys() == Set.of(lists.map(list => layout.lead(list))).keys()
  changes = found.limits.map((lead, limit) => (lead, min(Int(limit), max_modeled_limit)))
  longest = longest_with(model, layout, changes)
  expect longest <= found.largest
  if found.limits.any((_, limit) => limit > max_modeled_limit) { return }

  expect longest == found.largest
  for (lead, limit) in changes {
    own = layout.list(lead).limit else ceiling
    expect limit <= own
    if limit < own {
      expect longest_with(model, layout, changes + [(lead, limit + 1)]) > buffer
    }
  }
}

type SpareRoom = Int where 0 <= it <= 40

test "room is shared as in the model, and no list is cut to 0 if a bare item would fit" (
  seed: u64,
  spare: SpareRoom,
) {
  set_time_limit(120s)
  check_shared_room(Model.nested(seed), spare)
}

test "room is shared among names as in the model" (seed: u64, spare: SpareRoom) {
  set_time_limit(120s)
  check_shared_room(Model.nested(seed).with_names(seed), spare)
}

fn check_shared_room(model: Model, spare: SpareRoom) {
  (sizes, root) = measured(model.source())
  layout = sizes.layout
  lists = lists_in_use(layout, root)
  buffer = longest_with(model, layout, lists.map(list => (list, 0))) + spare
  found = together.find(layout, root, lists, buffer) else panic("empty lists fit")
  expected = model.share_room(lists.map(list => number_of(layout, list)), buffer)
  for index, list in lists { expect expected[index] == found.limits[layout.lead(list)] }

  // Names can hold each other in a ring, and less is promised of those.
  if model.names.is_empty() { check_bare_items(model, layout, found.limits, buffer) }
}

fn check_bare_items(model: Model, layout: Layout, limits: Map<Id, Count>, buffer: Buffer) {
  ids = all_lists(layout)
  changes = limits.map((lead, limit) => (lead, Int(limit)))
  for list in model.lists() {
    if limits.get(ids[list.number]) == 0 and list.limit != 0 {
      bare_item = list.held.map(inner => (ids[inner], 0)) + [(ids[list.number], 1)]
      expect longest_with(model, layout, changes + bare_item) > buffer
    }
  }
}

test "lists share the room, and a short one keeps its limit" {
  text = `M = { a: list of u8, b: list of u8, c: list up to 2 of u8 }`
  expect each_alone(text, 26) == [none, none, none]
  expect plan(text, 26) == ([11, 10, 2], 26)
  expect plan(text, 3) == ([0, 0, 0], 3)
  expect plan(text, 2) is none
}

test "an inner list gets the room that the list around it can't use" {
  expect plan("M = list of list of u8", 9) == ([3, 2], 9)
  expect plan("M = list of list of u8", 10) == ([2, 3], 10)
}

test "an inner list has its turn before a list that's written after it" {
  expect plan(`M = { a: list up to 1 of list of u8, b: list of u8 }`, 6) == ([2, 1, 1], 6)
}

test "a shared list waits for each list that holds it, even one with no room to get back" {
  limit = each(0, 1)
  text = "S = list of u8 M = \{ a: S, b: list of u16, c: list up to {limit} of S }"
  expect plan(text, 8 + 2 * limit) == ([1, 2, limit], 8 + 2 * limit)
}

test "a name waits for each list that holds one of its lists" {
  text = `N = 100 M = { now: list up to N of u8, past: list up to 4 of { at: u32, s: list up to N of u8 } }`
  expect plan(text, 8) == ([0, 1], 7)
}

test "a list waits for a name that holds it, though that's also used after it" {
  text = `N = 20 M = { a: list up to N of { x: list of u8, y: bytes 10 }, b: list up to N of u8 }`
  expect plan(text, 14) == ([0, 1], 14)
}

test "a name doesn't wait for itself" {
  text = `N = 9 M = { a: list up to N of list up to N of u8, b: list of u16 }`
  expect plan(text, 10) == ([2, 1], 10)
}

// In each, one of the two limits has to be 0. They're given in the order in which their leads end.
test "if limits hold each other, the outermost list that's written first goes first" {
  expect plan("N = 9 M = list up to N of list up to 5 of list up to N of u8", 3) == ([2, 0], 3)
  expect plan("N = 9 Row = list up to 5 of list up to N of u8 M = list up to N of Row", 3)
    == ([2, 0], 3)
  text = `N = 9 P = 9 M = { a: list up to N of list up to P of u8, b: list up to P of list up to N of u8 }`
  expect plan(text, 5) == ([0, 3], 5)
}

test "a list doesn't wait for one that the message doesn't use" {
  expect plan(`S = list of u8 T = list of u8 Unused = list of S M = { t: T, s: S }`, 5)
    == ([2, 1], 5)
}

test "a list inside one of no items gets no suggestion" {
  expect each_alone("M = list up to 0 of list up to 3 of u8", 9) == [Fit { limit: 2, largest: 9 }]
}

test "limits for lists of billions are found at once, and are exact" {
  text = `M = { a: list of { align 8, x: u8 }, b: list(u32) of u16 }`
  expect plan(text, 30_000_000_005) == ([3_000_000_000, 3_000_000_000], 30_000_000_005)
}

test "alternatives each get the whole buffer" {
  expect plan(`M = choice { a: list of u8, b: list of u32 }`, 42) == ([40, 10], 42)
}
