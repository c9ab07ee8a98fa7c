// A layout says which messages are valid.
//
// Its parts are in one list, where each comes after the parts that it holds. So a definition is
// stored once however often it's used, and one pass from the front can measure everything.
//
// A part's children are the parts directly inside it, and it holds those inside it at any depth.
// Both include the item of a list whose limit is 0. What a part uses leaves that item out, since no
// message has it.
part excerpt, proofs/layout, proofs/grain, proofs/excerpt

import ./message { Rules, is_pair, limited }
import ./prefix { Prefix }
import ./profile { Count, Cycle, Grain, Offset, ceiling, common_cycle, divides }

// A position in a layout's list of parts.
pub type Id = Size

pub type Part =
  | field(Offset)                   // this many bits, with any value
  | padding(Cycle)                  // up to a multiple of this many bits into the message
  | record(List<Member>)            // each member in turn
  | choice(Prefix, List<Member>)    // a tag, and then the member at that position
  | array(Count, Id)                // exactly this many items
  | list(Items)                     // a count, and then that many items
  | again(Place, definition: Size)  // the definition that this part is inside

pub data Member { name: Text, part: Id }

pub data Items {
  place: Place,
  prefix: Prefix,
  limit: Count?,
  limit_name: Size?,  // a position among the layout's named limits
  // Lists whose limits have the same name can only change together, so the first of them stands for
  // them all. Any other list is its own lead.
  lead: Id,
  item: Id,
}

// Where a part was written, such as Report.samples on line 7.
pub data Place { path: Text, line: Int }

Place is Shown {
  fn text(self) -> Text { "{@path} (line {@line})" }
}

pub data Definition { name: Text, part: Id }

// A definition such as MAX_BEATS = 60, as it was written.
pub data NamedLimit { name: Text, line: Int, value: Count }

pub type Layout {
  pub readonly parts: List<Part>,
  pub readonly definitions: List<Definition>,
  pub readonly named_limits: List<NamedLimit>,
  // For each part, the position of the definition in which it was written.
  pub readonly homes: List<Size>,
  // For each part, false if every instance of it has to hold its own definition again.
  pub readonly can_end: List<Bool>,
  // A common multiple of the alignments and a byte, in bits. Only an excerpt's may not be the
  // least.
  pub readonly cycle: Cycle,
  // A byte, unless some part isn't whole bytes.
  pub readonly grain: Grain,
}
  claim @homes.size == @parts.size and @can_end.size == @parts.size
  claim every id in 0..@parts.size { @parts[id].can_be_at(id) }
  claim every id in 0..@parts.size { @parts[id].agrees_with_lead(id, @parts) }
  claim every id in 0..@parts.size { @can_end[id] == @parts[id].can_end(@can_end) }
  claim every part in @parts {
    if part is :padding(alignment) { divides(alignment, @cycle) }
  }

  claim divides(8, @cycle)
  claim every part in @parts { part.has_grain(@grain) }

  // The only way into a definition is by its top, and a definition has a message that ends.
  claim every home in @homes { home <= @definitions.size }
  claim every id in 0..@parts.size { @parts[id].can_be_in(@homes[id], @homes, @definitions) }
  claim every each in @definitions {
    is_top(each.part, @homes, @definitions) and @can_end[each.part]
  }

pub spec fn Layout.rules(self) -> Rules { Rules { parts: @parts, definitions: @definitions } }

pub fn Layout.new() -> Layout {
  Layout {
    parts: [],
    definitions: [],
    named_limits: [],
    homes: [],
    can_end: [],
    cycle: 8,
    grain: :byte,
  }
}

// Adds a part to the definition that will be defined next.
pub fn Layout.add(edit self, take part: Part) -> Id {
  require part.can_be_at(@parts.size), part.can_be_in(@definitions.size, @homes, @definitions)
  require part.agrees_with_lead(@parts.size, @parts)

  if part is :padding(alignment) {
    @cycle = common_cycle(@cycle, alignment) else panic("the alignments fit in one cycle")
  }

  if not part.is_whole_bytes() { @grain = :bit }
  @homes.push(@definitions.size)
  @can_end.push(part.can_end(@can_end))
  @parts.push(part)
  @parts.size - 1
}

pub fn Layout.define(edit self, name: Str, part: Id) {
  require part < @parts.size, @can_end[part]
  require @homes[part] == @definitions.size or @is_message(part)

  @definitions.push(Definition { name, part })
}

// Returns the limit's position among those that are named.
pub fn Layout.define_limit(edit self, take limit: NamedLimit) -> Size {
  @named_limits.push(limit)
  @named_limits.size - 1
}

// Whether the part is a whole definition, and not just a piece of one.
pub fn Layout.is_message(self, id: Id) -> Bool { is_top(id, @homes, @definitions) }

fn is_top(id: Id, homes: [Size], definitions: [Definition]) -> Bool {
  id < homes.size and homes[id] < definitions.size and definitions[homes[id]].part == id
}

pub fn Layout.is_list(self, id: Id) -> Bool { @parts.get(id) is some(:list(_)) }

pub fn Layout.list(self, id: Id) -> read Items {
  :list(items) = @parts[id] else panic("the part is a list")
  items
}

pub fn Layout.lead(self, list: Id) -> Id { @list(list).lead }

pub spec fn Layout.has_lead(self, list: Id, lead: Int) -> Bool { @rules().lead(list) == lead }

pub spec fn Layout.is_lead_of(self, id: Int, lists: [Id]) -> Bool {
  any list in lists { @has_lead(list, id) }
}

// Returns the lists that share this one's limit, including itself.
fn Layout.sharing(self, list: Id) -> List<Id> {
  proved require @is_list(list)
  claim every id: Id {
    result.has(id) == (@parts.get(id) is some(:list(items)) and items.lead == @rules().lead(list))
  }

  if @list(list).limit_name is none { return [list] }
  lead = @lead(list)
  var found = List<Id>()
  for id in lead..@parts.size {
    if @parts[id] is :list(items) and items.lead == lead { found.push(id) }
  }

  found
}

// Returns a list by part, in which each lead has the highest limit that all of its lists can count.
pub fn Layout.capacities(self) -> List<Count> {
  claim result.size == @parts.size
  claim every lead in 0..result.size, limit: Count {
    if @rules().is_lead(lead) { @rules().can_have(lead, limit) == (limit <= result[lead]) }
  }

  claim never panics

  var most = List<Count>.filled(@parts.size, ceiling)
  for done, part in @parts {
    invariant every lead in 0..most.size, limit: Count {
      (limit <= most[lead]) == every id in 0..done {
        if @parts[id] is :list(items) and items.lead == lead { items.prefix.allows(limit) }
      }
    }

    if part is :list(items) {
      most[items.lead] = min(most[items.lead], items.prefix.capacity())
    }
  }

  most
}

// Changes a list's limit, and so that of each list that shares it.
pub fn Layout.set_limit(edit self, list: Id, limit: Count?) {
  proved require @is_list(list) and @rules().can_have(list, limit)
  claim @rules() == (old self).rules().with_limit(list, limit) and @cycle == old @cycle
  claim @grain == old @grain

  ids = @sharing(list)
  for done, id in ids {
    invariant @parts.size == (old @parts).size
    invariant every each in 0..@parts.size {
      @parts[each]
        == if ids[..done].has(each) {
          limited((old @parts)[each], limit)
        } else {
          (old @parts)[each]
        }
    }

    if edit @parts[id] is :list(items) { items.limit = limit }
  }
}

// Changes several limits, which are given by their leads.
pub fn Layout.set_limits(edit self, limits: Map<Id, Count>) {
  proved require every lead, limit in limits { @rules().can_have(lead, limit) }
  claim @rules() == (old self).rules().with_limits(limits)

  for edit part in @parts {
    if edit part is :list(items) and limits.get(items.lead) is some(limit) { items.limit = limit }
  }
}

// Whether some message of this kind has the part. That leaves out other definitions, and the items
// of a list whose limit is 0.
pub spec fn Layout.uses(self, root: Id, id: Int) -> Bool {
  decreases root - id

  0 <= id <= root < @parts.size
    and (id == root
      or any outer in id + 1..=root { @parts[outer].uses_child(id) and @uses(root, outer) })
}

// Whether the part has no limit of its own, or uses such a part at any depth.
pub spec fn Layout.is_endless(self, id: Int) -> Bool {
  decreases id

  0 <= id < @parts.size
    and (@parts[id].has_no_limit()
      or any inner in 0..id { @parts[id].uses_child(inner) and @is_endless(inner) })
}

pub spec fn Part.has_no_limit(self) -> Bool {
  self is :again(_, _) or (self is :list(items) and items.limit is none)
}

// Whether that part is a child of this one, and isn't the item of a list whose limit is 0.
pub spec fn Part.uses_child(self, inner: Int) -> Bool {
  match self {
    :field(_) | :padding(_) | :again(_, _) => false
    :record(members) | :choice(_, members) => any member in members { member.part == inner }
    :array(_, item) => item == inner
    :list(items) => items.item == inner and items.limit != 0
  }
}

// Whether a part is inside another at any depth, whatever the lists' limits. That goes through the
// definitions that are used, but not through a definition's use of itself.
pub spec fn Layout.holds(self, outer: Int, inner: Int) -> Bool {
  decreases outer - inner

  0 <= inner < outer < @parts.size and any parent in inner + 1..=outer {
    @parts[parent].has_child(inner) and (parent == outer or @holds(outer, parent))
  }
}

// Whether that part is directly inside this one, even as the item of a list whose limit is 0.
pub spec fn Part.has_child(self, inner: Int) -> Bool {
  @uses_child(inner) or (self is :list(items) and items.item == inner)
}

pub fn Layout.parts_in_use(self, root: Id) -> List<Id> {
  require root < @parts.size
  claim every id: Id { result.has(id) == @uses(root, id) }

  var is_used = List.filled(root + 1, false), used = List<Id>()
  is_used[root] = true
  for id in reverse 0..root + 1 {
    invariant every each in 0..=root {
      is_used[each]
        == (each == root
          or any outer in id..=root { @parts[outer].uses_child(each) and @uses(root, outer) })
    }

    invariant every each: Id { used.has(each) == (each >= id and @uses(root, each)) }

    if not is_used[id] { continue }
    used.push(id)
    if @parts[id] is :list(Items { limit: 0, .. }) { continue }
    mark(edit is_used, @parts[id].children())
  }

  used.reversed()
}

pub fn mark(edit is_marked: [Bool], ids: [Id]) {
  claim every id in 0..is_marked.size { is_marked[id] == ((old is_marked)[id] or ids.has(id)) }

  for id in ids { is_marked[id] = true }
}

pub spec fn Part.has_grain(self, grain: Grain) -> Bool { grain is :bit or @is_whole_bytes() }

// Whether what the part adds of its own is whole bytes, leaving aside its children.
pub fn Part.is_whole_bytes(self) -> Bool {
  match self {
    :field(size) => size % 8 == 0
    :padding(alignment) => alignment % 8 == 0
    :choice(prefix, _) => prefix.is_whole_bytes()
    :list(items) => items.prefix.is_whole_bytes()
    :record(_) | :array(_, _) | :again(_, _) => true
  }
}

// Whether the part's children come before it, and its prefix can hold each of its numbers.
pub fn Part.can_be_at(self, id: Id) -> Bool {
  match self {
    :field(_) | :padding(_) | :again(_, _) => true
    :record(members) => members.all(member => member.part < id)
    :choice(prefix, members) => {
      1 <= members.size <= prefix.capacity() + 1 and members.all(member => member.part < id)
    }
    :array(count, item) => count >= 1 and item < id
    :list(items) => items.item < id and items.prefix.allows(items.limit)
  }
}

// Whether a list is its own lead, or has the same named limit as an earlier list that is.
fn Part.agrees_with_lead(self, id: Id, parts: [Part]) -> Bool {
  :list(items) = self else return true
  if items.lead >= id { return items.lead == id }
  parts.get(items.lead) is some(:list(first))
    and first.lead == items.lead
    and first.limit == items.limit
    and first.limit_name == items.limit_name
    and items.limit_name is not none
}

// Whether each child is a part of the definition `home`, or the top of another.
fn Part.can_be_in(self, home: Size, homes: [Size], definitions: [Definition]) -> Bool {
  match self {
    :field(_) | :padding(_) => true
    :record(members) | :choice(_, members) =>
      members.all(member => is_visible(member.part, home, homes, definitions))
    :array(_, item) => is_visible(item, home, homes, definitions)
    :list(items) => is_visible(items.item, home, homes, definitions)
    :again(_, index) => index == home
  }
}

fn is_visible(id: Id, home: Size, homes: [Size], definitions: [Definition]) -> Bool {
  homes.get(id) == home or is_top(id, homes, definitions)
}

// Whether the part has an instance that doesn't hold its own definition, given which others do.
fn Part.can_end(self, others: [Bool]) -> Bool {
  match self {
    :field(_) | :padding(_) | :list(_) => true
    :record(members) => members.all(member => others.get(member.part) == true)
    :choice(_, members) => members.any(member => others.get(member.part) == true)
    :array(_, item) => others.get(item) == true
    :again(_, _) => false
  }
}

pub fn Part.has_marked_child(self, is_marked: [Bool]) -> Bool {
  match self {
    :field(_) | :padding(_) | :again(_, _) => false
    :record(members) | :choice(_, members) => members.any(member => is_marked[member.part])
    :array(_, item) => is_marked[item]
    :list(items) => is_marked[items.item]
  }
}

pub fn Part.children(self) -> List<Id> {
  claim every id: Id { result.has(id) == @has_child(id) }

  match self {
    :field(_) | :padding(_) | :again(_, _) => []
    :record(members) | :choice(_, members) => members.map(member => member.part)
    :array(_, item) => [item]
    :list(items) => [items.item]
  }
}
