// Defines a valid message, for the claims. It's a plain reader that knows nothing of profiles, and
// none of it is built.
part proofs/message, proofs/copies

import ./layout { Definition, Id, Items, Member, Part }
import ./packing { unpacked }
import ./prefix { Prefix }
import ./profile { Count }

// A layout's parts and definitions.
pub spec data Rules { parts: List<Part>, definitions: List<Definition> }

// Whether the part is a whole definition, and so a kind of message.
pub spec fn Rules.defines(self, root: Id) -> Bool {
  any definition in @definitions { definition.part == root }
}

// Lists have the same lead if they share a limit.
pub spec fn Rules.lead(self, id: Int) -> Int {
  if @parts.get(id) is some(:list(items)) { items.lead } else { id }
}

// Whether the part is a list that stands for all those that share its limit.
pub spec fn Rules.is_lead(self, id: Id) -> Bool {
  @parts.get(id) is some(:list(items)) and items.lead == id
}

// Whether a list could be written with this limit, and so could each list that shares it.
pub spec fn Rules.can_have(self, list: Id, limit: Count?) -> Bool {
  every part in @parts {
    if part is :list(items) and items.lead == @lead(list) { items.prefix.allows(limit) }
  }
}

// The same rules, but for one list's limit, wherever that's shared.
pub spec fn Rules.with_limit(self, list: Id, limit: Count?) -> Rules {
  parts = range_list(0, @parts.size).map(id => {
    if @lead(id) == @lead(list) { limited(@parts[id], limit) } else { @parts[id] }
  })

  Rules { ..self, parts }
}

// The same rules, but for several limits, which are given by their leads.
pub spec fn Rules.with_limits(self, limits: Map<Id, Count>) -> Rules {
  parts = range_list(0, @parts.size).map(id => {
    if limits.get(@lead(id)) is some(limit) { limited(@parts[id], limit) } else { @parts[id] }
  })

  Rules { ..self, parts }
}

pub spec fn limited(part: Part, limit: Count?) -> Part {
  if part is :list(items) { :list(Items { ..items, limit }) } else { part }
}

// A claim about every `[u8]` or every Int covers only those that a program could hold, and a layout
// can allow far longer messages than that. These have no limit.
pub spec data Message { bytes: List<u8> }
pub spec data Number { value: Int }

// Whether the bytes are one whole message. A definition may be inside itself to any depth.
pub spec fn Rules.allow(self, root: Id, message: [u8]) -> Bool {
  bits = unpacked(message)
  any depth: Number {
    @part_end(root, bits, 0, depth.value) is some(end) and is_fill(bits, end)
  }
}

// Whether all that's left from `end` on is the zeros that fill out the last byte.
spec fn is_fill(bits: [Bool], end: Int) -> Bool {
  bits.size - 8 < end <= bits.size and every at in max(end, 0)..bits.size { not bits[at] }
}

// Whether no valid message is longer than `size` bytes.
pub spec fn Rules.all_fit(self, root: Id, size: Int) -> Bool {
  every message: Message {
    if @allow(root, message.bytes) { message.bytes.size <= size }
  }
}

// Whether `size` is that of the longest valid message.
pub spec fn Rules.has_maximum(self, root: Id, size: Int) -> Bool {
  @all_fit(root, size) and not @all_fit(root, size - 1)
}

// Whether there's a size that no valid message passes.
pub spec fn Rules.is_bounded(self, root: Id) -> Bool {
  any size: Number { @all_fit(root, size.value) }
}

// Returns the bit at which a part ends, or none if it has a tag or a count that isn't allowed. Each
// part starts at the very next bit.
pub spec fn Rules.part_end(self, id: Int, message: [Bool], at: Int, depth: Int) -> Int? {
  decreases (depth, id, 1, 0)
  claim if result is some(end) { end >= at }

  if depth < 0 { return none }
  match try @parts.get(id) {
    :field(size) => at + size
    :padding(alignment) => at + (-at).floor_mod(alignment)
    :record(members) => @members_end(id, members, members.size, message, at, depth)
    :choice(prefix, members) => {
      tag = try prefix.number_at(message, at)
      member = try members.get(tag)
      if member.part >= id { return none }
      @part_end(member.part, message, at + prefix.size_of(tag), depth)
    }
    :array(count, item) => @items_end(id, item, count, message, at, depth)
    :list(items) => {
      count = try items.prefix.number_at(message, at)
      if items.limit is some(limit) and count > limit { return none }
      @items_end(id, items.item, count, message, at + items.prefix.size_of(count), depth)
    }
    :again(_, index) if depth > 0 =>
      @part_end((try @definitions.get(index)).part, message, at, depth - 1)
    :again(_, _) => none
  }
}

// Where the first `count` members of the record `id` end.
pub spec fn Rules.members_end(
  self,
  id: Int,
  members: [Member],
  count: Int,
  message: [Bool],
  at: Int,
  depth: Int,
) -> Int? {
  decreases (depth, id, 0, count)
  claim if result is some(end) { end >= at }

  if count <= 0 { return at }
  last = try members.get(count - 1)
  if depth < 0 or last.part >= id { return none }
  @part_end(last.part, message, try @members_end(id, members, count - 1, message, at, depth), depth)
}

// Where the first `count` items of the list or array `id` end.
pub spec fn Rules.items_end(
  self,
  id: Int,
  item: Id,
  count: Int,
  message: [Bool],
  at: Int,
  depth: Int,
) -> Int? {
  decreases (depth, id, 0, count)
  claim if result is some(end) { end >= at }

  if count <= 0 { return at }
  if depth < 0 or item >= id { return none }
  @part_end(item, message, try @items_end(id, item, count - 1, message, at, depth), depth)
}
