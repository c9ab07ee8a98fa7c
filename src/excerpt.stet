// Copies some definitions out of a layout, so that the others cost nothing while limits are tried.
part of layout

// Some of a list's items, in the same order.
pub type Selection {
  pub readonly origins: List<Size>,     // where each was in the list
  pub readonly positions: List<Size?>,  // where each item of the list is now, if it's kept
}
  claim every position, origin in @origins { is_pair(@positions, origin, position) }
  claim every origin, moved in @positions {
    if moved is some(position) { @origins.get(position) == origin }
  }

  claim every later in 0..@origins.size, earlier in 0..later { @origins[earlier] < @origins[later] }

fn Selection.new(is_kept: [Bool]) -> Selection {
  claim result.positions.size == is_kept.size
  claim every origin in 0..is_kept.size { result.has(origin) == is_kept[origin] }

  var origins = List<Size>(), positions = List<Size?>.filled(is_kept.size, none)
  for origin in 0..is_kept.size {
    if not is_kept[origin] { continue }
    positions[origin] = origins.size
    origins.push(origin)
  }

  Selection { origins, positions }
}

pub spec fn Selection.has(self, origin: Int) -> Bool {
  0 <= origin < @positions.size and @positions[origin] is not none
}

pub fn Selection.position(self, origin: Size) -> Size {
  proved require @has(origin)

  @positions[origin] else panic("the item is kept")
}

pub type Excerpt {
  pub readonly whole: read Layout,
  // It's only for measuring, so it has no names for its limits. It has a grain of its own.
  pub readonly copied: Layout,
  pub readonly parts: Selection,
  // A lead may be left out though a list that shares its limit is kept, so this has the new leads.
  pub readonly leads: Map<Id, Id>,
}
  claim @relates(@whole.rules(), @copied.rules())
  claim @copied.cycle == @whole.cycle
  claim every _, lead in @leads { @copied.rules().is_lead(lead) }
  claim every a, a_lead in @leads, b, b_lead in @leads { a == b or a_lead != b_lead }

// Whether the part is a kind of message, and is kept.
pub spec fn Excerpt.defines(self, root: Id) -> Bool {
  @whole.rules().defines(root) and @parts.has(root)
}

// Returns the lead in the whole layout of one of the excerpt's lists.
pub fn Excerpt.old_lead(self, list: Id) -> Id {
  proved require @copied.is_list(list)
  claim @leads.get(result) == @copied.rules().lead(list)

  @whole.lead(@parts.origins[list])
}

// Keeps these definitions and all that's inside them, even in a list of no items.
pub fn Excerpt.new(whole: Layout, roots: [Id]) -> Excerpt {
  proved require every root in roots { whole.rules().defines(root) }
  claim result.whole == whole and every root in roots { result.defines(root) }
  claim never panics
  claim terminates

  parts = Selection.new(whole.find_inside(roots))
  leads = whole.find_leads(parts)
  Excerpt { whole, copied: whole.only(parts, leads), parts, leads }
}

fn Layout.find_inside(self, roots: [Id]) -> List<Bool> {
  proved require every root in roots { @rules().defines(root) }
  claim result.size == @parts.size and every root in roots { result[root] }
  claim every id in 0..result.size, inner: Id {
    if result[id] and @parts[id].has_child(inner) { result[inner] }
  }

  claim every id in 0..result.size {
    if result[id] { @top(id) is some(top) and result[top] }
  }

  claim never panics

  var is_inside = List.filled(@parts.size, false)
  mark(edit is_inside, roots)
  for id in reverse 0..@parts.size {
    invariant is_inside.size == @parts.size and every root in roots { is_inside[root] }
    invariant every outer in id..@parts.size, inner: Id {
      if is_inside[outer] and @parts[outer].has_child(inner) { is_inside[inner] }
    }

    // The only way into a definition is by its top, so its use of itself stays inside too.
    invariant every each in 0..@parts.size {
      if is_inside[each] { @top(each) is some(top) and is_inside[top] }
    }

    if is_inside[id] { mark(edit is_inside, @parts[id].children()) }
  }

  is_inside
}

// For each limit that a kept list has, returns the new position of the first such list.
fn Layout.find_leads(self, kept: Selection) -> Map<Id, Id> {
  proved require kept.positions.size == @parts.size
  claim @are_leads(kept, result, kept.origins.size)
  claim never panics

  var leads = Map<Id, Id>()
  for position, id in kept.origins {
    // Each list so far has a lead, which is no later than itself.
    invariant @are_leads(kept, leads, position)

    if @parts[id] is :list(items) and not leads.has(items.lead) { leads[items.lead] = position }
  }

  leads
}

fn Layout.only(self, kept: Selection, leads: Map<Id, Id>) -> Layout {
  proved require @is_closed(kept), @are_leads(kept, leads, kept.origins.size)
  claim are_copies(@rules(), result.rules(), kept, leads) and result.cycle == @cycle
  claim never panics

  // A definition that only gives another name to a type isn't needed.
  homes = Selection.new(List.filled_by(@definitions.size, home => {
    top = @definitions[home].part
    kept.positions[top] is not none and @homes[top] == home
  }))

  parts = kept.origins.map(id => @parts[id].moved(kept, homes, leads))
  definitions = homes.origins.map(home => {
    Definition { ..@definitions[home], part: kept.position(@definitions[home].part) }
  })

  new_homes = kept.origins.map(id => homes.position(@homes[id]))
  can_end = kept.origins.map(id => @can_end[id])
  prove every position, part in parts {
    part.can_be_at(position) and can_end[position] == part.can_end(can_end)
  } by {
    moved_part_is_sound(self, kept, homes, leads, position, part, can_end)
  }

  prove every position, part in parts {
    part.can_be_in(new_homes[position], new_homes, definitions)
  } by {
    moved_part_is_at_home(self, kept, homes, leads, position, part, new_homes, definitions)
  }

  prove every position, part in parts { part.agrees_with_lead(position, parts) } by {
    moved_list_agrees(self, kept, homes, leads, position, parts)
  }

  grain: Grain = if parts.all(part => part.is_whole_bytes()) { :byte } else { :bit }
  Layout { parts, definitions, named_limits: [], homes: new_homes, can_end, cycle: @cycle, grain }
}

fn Part.moved(self, kept: Selection, homes: Selection, leads: Map<Id, Id>) -> Part {
  proved require every inner: Id {
    if @has_child(inner) { kept.has(inner) }
  }

  proved require if self is :list(items) { leads.has(items.lead) }
  proved require if self is :again(_, home) { homes.has(home) }
  claim @moves_to(result, kept, homes, leads)

  match self {
    :field(_) | :padding(_) => self
    :record(members) => :record(moved_members(members, kept))
    :choice(prefix, members) => :choice(prefix, moved_members(members, kept))
    :array(count, item) => :array(count, kept.position(item))
    :list(items) =>
      :list(Items { ..items, lead: leads[items.lead], item: kept.position(items.item) })
    :again(place, home) => :again(place, homes.position(home))
  }
}

fn moved_members(members: [Member], kept: Selection) -> List<Member> {
  proved require every member in members { kept.has(member.part) }
  claim members_move_to(members, result, kept)

  members.map(member => Member { ..member, part: kept.position(member.part) })
}
