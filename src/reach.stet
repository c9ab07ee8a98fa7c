// Says what measuring a part has to come to, one offset at a time. It's for the proofs, and isn't
// built.
import ./layout { Id, Member, Part }
import ./prefix { Prefix }
import ./profile { Cycle, Grain, Profile, bit_ceiling, divides }

// Whether a part's profile follows from those of its children.
pub spec fn is_measured(parts: [Part], grain: Grain, profiles: [Profile], id: Int) -> Bool {
  0 <= id < parts.size
    and repeats_after(parts[id], profiles, cycle_of(profiles, id))
    and every at in 0..=bit_ceiling {
      reach_of(profiles, id, at) == part_reach(parts[id], grain, profiles, at)
    }
}

// Whether the padding of everything in a part repeats after `cycle` bits.
pub spec fn repeats_after(part: Part, profiles: [Profile], cycle: Cycle) -> Bool {
  match part {
    :field(_) | :again(_, _) => true
    :padding(alignment) => divides(alignment, cycle)
    :record(members) | :choice(_, members) => every member in members {
      divides(cycle_of(profiles, member.part), cycle)
    }
    :array(count, item) => count == 0 or divides(cycle_of(profiles, item), cycle)
    :list(items) => (items.limit else 0) == 0 or divides(cycle_of(profiles, items.item), cycle)
  }
}

pub spec fn cycle_of(profiles: [Profile], id: Int) -> Cycle {
  if 0 <= id < profiles.size { profiles[id].cycle() } else { 1 }
}

pub spec fn reach_of(profiles: [Profile], id: Int, at: Int) -> Int {
  claim if at <= bit_ceiling { at <= result <= bit_ceiling }

  if 0 <= id < profiles.size { profiles[id].reach(at) } else { at }
}

pub spec fn part_reach(part: Part, grain: Grain, profiles: [Profile], at: Int) -> Int {
  match part {
    :field(size) => min(at + size, bit_ceiling)
    :padding(alignment) => min(at + grain.padding(alignment, at), bit_ceiling)
    :record(members) => record_reach(members, members.size, profiles, at)
    :choice(prefix, members) => choice_reach(prefix, members, members.size, profiles, at)
    :array(count, item) => items_reach(item, count, profiles, at)
    :list(items) => {
      limit = items.limit else return bit_ceiling
      items_reach(items.item, limit, profiles, after_number(items.prefix, limit, at))
    }
    :again(_, _) => bit_ceiling
  }
}

pub spec fn after_number(prefix: Prefix, number: Int, at: Int) -> Int {
  min(at + prefix.size_of(number), bit_ceiling)
}

// The reach of a record's first `count` members.
pub spec fn record_reach(members: [Member], count: Int, profiles: [Profile], at: Int) -> Int {
  claim if at <= bit_ceiling { at <= result <= bit_ceiling }

  if not 0 < count <= members.size { return at }
  reach_of(profiles, members[count - 1].part, record_reach(members, count - 1, profiles, at))
}

// The best reach among a choice's first `count` alternatives.
pub spec fn choice_reach(
  prefix: Prefix,
  members: [Member],
  count: Int,
  profiles: [Profile],
  at: Int,
) -> Int {
  claim if at <= bit_ceiling { at <= result <= bit_ceiling }

  if not 0 < count <= members.size { return at }
  last = reach_of(profiles, members[count - 1].part, after_number(prefix, count - 1, at))
  max(choice_reach(prefix, members, count - 1, profiles, at), last)
}

// The first of a choice's first `count` alternatives that reaches as far as any of them.
pub spec fn furthest_tag(
  prefix: Prefix,
  members: [Member],
  count: Int,
  profiles: [Profile],
  at: Int,
) -> Int {
  claim 0 <= result < max(count, 1)
  claim if 0 < count <= members.size {
    reach_of(profiles, members[result].part, after_number(prefix, result, at))
        == choice_reach(prefix, members, count, profiles, at)
      or at > bit_ceiling
  }

  if count <= 1 { return 0 }
  is_further = choice_reach(prefix, members, count, profiles, at)
    > choice_reach(prefix, members, count - 1, profiles, at)
  if is_further { count - 1 } else { furthest_tag(prefix, members, count - 1, profiles, at) }
}

pub spec fn items_reach(item: Id, count: Int, profiles: [Profile], at: Int) -> Int {
  claim if at <= bit_ceiling { at <= result <= bit_ceiling }

  if item < profiles.size { profiles[item].reach_after(count, at) } else { at }
}
