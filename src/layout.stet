// A layout says which messages are valid.
//
// Its parts are in one list, where each comes after the parts that it holds. So a definition is
// stored once however often it's used, and one pass from the front can measure everything.
import ./message { Rules }
import ./prefix { Prefix }
import ./profile { Count, Cycle, Offset }

// A position in a layout's list of parts.
pub type Id = Size

pub type Part =
  | field(Offset)                   // this many bytes, with any value
  | padding(Cycle)                  // up to a multiple of this, from the start of the message
  | record(List<Member>)            // each member in turn
  | choice(Prefix, List<Member>)    // a tag, and then the member at that position
  | array(Count, Id)                // exactly this many items
  | list(Items)                     // a count, and then that many items
  | again(Place, definition: Size)  // the definition that this part is inside

pub data Member { name: Text, part: Id }

// Only a list that's counted by a varint can be without a limit.
pub data Items { place: Place, prefix: Prefix, limit: Count?, item: Id }

// Where a part was written, such as Report.samples on line 7.
pub data Place { path: Text, line: Int }

Place is Shown {
  fn text(self) -> Text { "{@path} (line {@line})" }
}

pub data Definition { name: Text, part: Id }

pub type Layout { pub readonly parts: List<Part>, pub readonly definitions: List<Definition> }
  claim every id in 0..@parts.size { @parts[id].can_be_at(id) }

pub spec fn Layout.rules(self) -> Rules { Rules { parts: @parts, definitions: @definitions } }

pub fn Layout.new() -> Layout { Layout { parts: [], definitions: [] } }

pub fn Layout.add(edit self, take part: Part) -> Id {
  require part.can_be_at(@parts.size)

  @parts.push(part)
  @parts.size - 1
}

pub fn Layout.define(edit self, name: Str, part: Id) {
  require part < @parts.size

  @definitions.push(Definition { name, part })
}

pub fn Layout.list(self, id: Id) -> read Items {
  :list(items) = @parts[id] else panic("the part is a list")
  items
}

pub fn Layout.set_limit(edit self, id: Id, limit: Count?) {
  require (limit else 0) <= @list(id).prefix.capacity
  claim @rules() == (old self).rules().with_limit(id, limit)

  @parts[id] = :list(Items { ..@list(id), limit })
}

// Returns the parts that some message of this kind has. That leaves out other definitions, and the
// items of a list whose limit is 0.
pub fn Layout.parts_in_use(self, root: Id) -> List<Id> {
  var is_used = List.filled(root + 1, false), used = List<Id>()
  is_used[root] = true
  for id in reverse 0..=root {
    if not is_used[id] { continue }
    used.push(id)
    if @parts[id] is :list(Items { limit: 0, .. }) { continue }
    for inner in @parts[id].inner_parts() { is_used[inner] = true }
  }

  used.reversed()
}

// Whether the part holds only earlier parts, and its prefix can hold each of its numbers.
pub fn Part.can_be_at(self, id: Id) -> Bool {
  match self {
    :field(_) | :padding(_) | :again(_, _) => true
    :record(members) => members.all(member => member.part < id)
    :choice(prefix, members) => {
      1 <= members.size <= prefix.capacity + 1 and members.all(member => member.part < id)
    }
    :array(count, item) => count >= 1 and item < id
    :list(items) => items.item < id and (items.limit else 0) <= items.prefix.capacity
  }
}

// Whether one of the parts that this one holds directly is marked.
pub fn Part.holds_any(self, is_marked: [Bool]) -> Bool {
  match self {
    :field(_) | :padding(_) | :again(_, _) => false
    :record(members) | :choice(_, members) => members.any(member => is_marked[member.part])
    :array(_, item) => is_marked[item]
    :list(items) => is_marked[items.item]
  }
}

// Returns the parts that this one holds directly.
pub fn Part.inner_parts(self) -> List<Id> {
  match self {
    :field(_) | :padding(_) | :again(_, _) => []
    :record(members) | :choice(_, members) => members.map(member => member.part)
    :array(_, item) => [item]
    :list(items) => [items.item]
  }
}
