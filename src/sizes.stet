// Measures every part of a layout.
part proofs/sizes

import ./layout { Excerpt, Id, Layout, Member, Part, items_keep_grain, members_keep_grain }
import ./longest { some_message_is_over }
import ./message { Message, Number }
import ./packing { unpacked }
import ./prefix { Prefix, size_grows }
import ./profile {
  ByteCount, Count, Cycle, Grain, Offset, Profile, advance, bit_ceiling, ceiling, divides,
  divides_itself,
}
import ./reach {
  after_number, choice_reach, cycle_of, furthest_tag, is_measured, items_reach, part_reach,
  reach_of, record_reach, repeats_after,
}

// A layout, with a profile for each of its parts.
pub type Sizes { pub readonly layout: Layout, pub readonly profiles: List<Profile> }
  claim @profiles.size == @layout.parts.size
  claim every id in 0..@profiles.size { is_measured(@layout.parts, @layout.grain, @profiles, id) }
  claim all_divide(@profiles, @layout.grain, @layout.cycle)

spec fn all_divide(profiles: [Profile], grain: Grain, cycle: Cycle) -> Bool {
  divides(grain.bits, cycle)
    and every profile in profiles { profile.grain == grain and divides(profile.cycle(), cycle) }
}

pub fn Sizes.new(take layout: Layout) -> Sizes {
  claim result.layout == old layout
  claim never panics except ["deep recursion"]
  claim terminates

  var profiles = List<Profile>()
  for id, part in layout.parts {
    // The parts so far are measured, and adding a later one doesn't disturb them.
    invariant every done in 0..id { is_measured(layout.parts, layout.grain, profiles, done) }
    invariant all_divide(profiles, layout.grain, layout.cycle)

    spec before = profiles
    profiles.push(measure(part, profiles, layout.grain, proof_only(layout.cycle)))
    prove every done in 0..=id { is_measured(layout.parts, layout.grain, profiles, done) } by {
      same_reach(layout.parts[done], layout.grain, before, profiles)
    }
  }

  Sizes { layout, profiles }
}

// Returns the sizes of an excerpt of this layout. They're only measured again for a new grain.
pub fn Sizes.only(self, excerpt: Excerpt) -> Sizes {
  proved require @layout == excerpt.whole
  claim result.layout == excerpt.copied
  claim never panics except ["deep recursion"]

  if excerpt.copied.grain != @layout.grain { return Sizes.new(excerpt.copied) }
  profiles = excerpt.parts.origins.map(id => @profiles[id])
  prove every id in 0..profiles.size {
    is_measured(excerpt.copied.parts, @layout.grain, profiles, id)
  } by {
    copy_is_measured(self, excerpt, profiles, id)
  }

  Sizes { layout: excerpt.copied, profiles }
}

// Changes a list's limit, and measures again just the lists that share it and the parts that hold
// them.
pub fn Sizes.set_limit(edit self, list: Id, limit: Count?) {
  proved require @layout.is_list(list) and @layout.rules().can_have(list, limit)
  claim @layout.rules() == (old @layout).rules().with_limit(list, limit)
  claim never panics except ["deep recursion"]

  @layout.set_limit(list, limit)
  lead = @layout.lead(list)
  var has_changed = List.filled(@profiles.size, false)
  for id in lead..@profiles.size {
    invariant @profiles.size == (old @profiles).size and has_changed.size == @profiles.size
    invariant every each in 0..@profiles.size {
      has_changed[each] or @profiles[each] == (old @profiles)[each]
    }

    invariant all_divide(@profiles, @layout.grain, @layout.cycle)
    invariant every later in id..@profiles.size { not has_changed[later] }
    invariant every done in 0..id { is_measured(@layout.parts, @layout.grain, @profiles, done) }

    is_set = @layout.parts[id] is :list(items) and items.lead == lead
    if is_set or @layout.parts[id].has_marked_child(has_changed) {
      spec before = @profiles
      @profiles[id] =
        measure(@layout.parts[id], @profiles, @layout.grain, proof_only(@layout.cycle))
      has_changed[id] = true
      prove every done in 0..=id { is_measured(@layout.parts, @layout.grain, @profiles, done) } by {
        same_reach(@layout.parts[done], @layout.grain, before, @profiles)
      }
    } else {
      proof same_reach(@layout.parts[id], @layout.grain, old @profiles, @profiles)
    }
  }
}

// Returns the furthest offset at which a part ends, if it starts at `at`.
pub fn Sizes.end(self, id: Id, at: Offset) -> Offset { @profiles[id].end(at) }

// Returns the distance after which a part's padding repeats.
pub fn Sizes.cycle(self, id: Id) -> Cycle { @profiles[id].cycle() }

// Returns the bytes in the longest message of this kind, or `ceiling` if one is at least that long.
// This is the one place where a size is rounded up.
pub fn Sizes.largest(self, root: Id) -> ByteCount {
  require root < @profiles.size

  // No valid message is longer.
  claim if result < ceiling { @layout.rules().all_fit(root, result) } by {
    largest_is_bound(self, root)
  }

  // Some valid message is that long.
  claim if @layout.rules().defines(root) { not @layout.rules().all_fit(root, result - 1) } by {
    some_message_is_over(self, root, result - 1)
  }

  claim if @layout.rules().defines(root) and @layout.is_endless(root) { result == ceiling }

  claim never panics

  @end(root, 0).ceil_div(8)
}

// Returns the tag of the first alternative that reaches furthest, for a choice that starts at `at`.
pub fn Sizes.best_tag(self, prefix: Prefix, members: [Member], at: Offset) -> Size {
  require members.size > 0
  proved require every member in members { member.part < @profiles.size }
  claim result < members.size
  claim result == furthest_tag(prefix, members, members.size, @profiles, at)
  claim reach_of(@profiles, members[result].part, after_number(prefix, result, at))
    == choice_reach(prefix, members, members.size, @profiles, at)

  var best = 0, best_end = at
  for tag, member in members {
    invariant best_end == choice_reach(prefix, members, tag, @profiles, at)
    invariant best == furthest_tag(prefix, members, tag, @profiles, at)

    end = @end(member.part, advance(at, prefix.width(tag)))
    if end > best_end { (best, best_end) = (tag, end) }
  }

  best
}

// Works out a part's profile from those of its children.
fn measure(part: Part, profiles: [Profile], grain: Grain, cycle: ProofOnly<Cycle>) -> Profile {
  proved require all_divide(profiles, grain, cycle)
  proved require part.has_grain(grain)
  proved require if part is :padding(alignment) { divides(alignment, cycle) }
  claim every at in 0..=bit_ceiling { result.reach(at) == part_reach(part, grain, profiles, at) }
  claim divides(result.cycle(), cycle) and repeats_after(part, profiles, result.cycle())
  claim result.grain == grain

  proof divides_itself(cycle)
  proof if part is :padding(alignment) { divides_itself(alignment) }
  match part {
    :field(size) => Profile.fixed(size, grain)
    :padding(alignment) => Profile.padding(alignment, grain)
    :record(members) => measure_record(members, profiles, grain, cycle)
    :choice(prefix, members) => measure_choice(prefix, members, profiles, grain, cycle)
    :array(count, item) => profiles[item].repeated(count)
    :list(items) => {
      // One more item never shortens a list or its count, so a full list reaches furthest.
      limit = items.limit else return Profile.fixed(bit_ceiling, grain)
      Profile.fixed(items.prefix.width(limit), grain).then(profiles[items.item].repeated(limit))
    }
    // Each time around there's at least a tag or a count, or no message could end.
    :again(_, _) => Profile.fixed(bit_ceiling, grain)
  }
}

fn measure_record(
  members: [Member],
  profiles: [Profile],
  grain: Grain,
  cycle: ProofOnly<Cycle>,
) -> Profile {
  proved require all_divide(profiles, grain, cycle)
  claim every at in 0..=bit_ceiling {
    result.reach(at) == record_reach(members, members.size, profiles, at)
  }

  claim result.grain == grain and divides(result.cycle(), cycle)
  claim every member in members { divides(cycle_of(profiles, member.part), result.cycle()) }

  proof divides_itself(cycle)
  var whole = Profile.fixed(0, grain)
  for done, member in members {
    invariant whole.grain == grain and divides(whole.cycle(), cycle)
    invariant every i in 0..done { divides(cycle_of(profiles, members[i].part), whole.cycle()) }

    whole = whole.then(profiles[member.part])
  }

  whole
}

fn measure_choice(
  prefix: Prefix,
  members: [Member],
  profiles: [Profile],
  grain: Grain,
  cycle: ProofOnly<Cycle>,
) -> Profile {
  proved require all_divide(profiles, grain, cycle), grain is :bit or prefix.is_whole_bytes()
  claim every at in 0..=bit_ceiling {
    result.reach(at) == choice_reach(prefix, members, members.size, profiles, at)
  }

  claim result.grain == grain and divides(result.cycle(), cycle)
  claim every member in members { divides(cycle_of(profiles, member.part), result.cycle()) }

  proof divides_itself(cycle)
  var best = Profile.fixed(0, grain)
  for tag, member in members {
    invariant best.grain == grain and divides(best.cycle(), cycle)
    invariant every i in 0..tag { divides(cycle_of(profiles, members[i].part), best.cycle()) }

    best = best.either(Profile.fixed(prefix.width(tag), grain).then(profiles[member.part]))
  }

  best
}
