// Why a part's bits depend only on where it starts in its cycle.
part of longest

proof fn stay_in_step(early: Int, late: Int, cycle: Cycle, size: Int) {
  require in_step(early, late, cycle), size >= 0
  claim in_step(early + size, late + size, cycle)
}

proof fn in_step_with_divisor(early: Int, late: Int, short: Cycle, long: Cycle) {
  require in_step(early, late, long), divides(short, long)
  claim early % short == late % short and (-early).floor_mod(short) == (-late).floor_mod(short)
}

// Whether the part has a longest instance, and its padding repeats after `cycle` bits.
spec fn repeats_with(sizes: Sizes, id: Id, cycle: Cycle) -> Bool {
  id < sizes.profiles.size
    and not sizes.layout.is_endless(id)
    and divides(cycle_of(sizes.profiles, id), cycle)
}

proof fn part_repeats(sizes: Sizes, id: Id, early: Int, late: Int, cycle: Cycle) {
  require repeats_with(sizes, id, cycle), in_step(early, late, cycle)
  require late + part_bits(sizes, id, late, 0).size < bit_ceiling
  decreases (id, 1, 0)
  claim part_bits(sizes, id, early, 0) == part_bits(sizes, id, late, 0)

  prove is_measured(sizes.layout.parts, sizes.layout.grain, sizes.profiles, id)

  match sizes.layout.parts[id] {
    :field(_) | :again(_, _) => {}
    :padding(alignment) => in_step_with_divisor(early, late, alignment, cycle)
    :record(members) => members_repeat(sizes, id, members, members.size, early, late, cycle)
    :choice(prefix, members) => {
      part_is_exact(sizes, id, late, 0)
      tag_repeats(sizes, prefix, members, members.size, early, late, cycle)
      tag = tag_of(sizes, id, prefix, members, late, 0)
      width = prefix.size_of(tag)
      stay_in_step(early, late, cycle, width)
      part_repeats(sizes, members[tag].part, early + width, late + width, cycle)
    }
    :array(count, item) => items_repeat(sizes, id, item, count, early, late, cycle)
    :list(items) => {
      count = count_of(sizes, id, items, 0)
      width = items.prefix.size_of(count)
      stay_in_step(early, late, cycle, width)
      items_repeat(sizes, id, items.item, count, early + width, late + width, cycle)
    }
  }
}

proof fn tag_repeats(
  sizes: Sizes,
  prefix: Prefix,
  members: [Member],
  count: Int,
  early: Int,
  late: Int,
  cycle: Cycle,
) {
  spec profiles = sizes.profiles

  require 0 <= count <= members.size, in_step(early, late, cycle)
  require every member in members { repeats_with(sizes, member.part, cycle) }
  require choice_reach(prefix, members, count, profiles, late) < bit_ceiling

  claim choice_reach(prefix, members, count, profiles, early) - early
    == choice_reach(prefix, members, count, profiles, late) - late
  claim furthest_tag(prefix, members, count, profiles, early)
    == furthest_tag(prefix, members, count, profiles, late)

  if count > 0 {
    tag_repeats(sizes, prefix, members, count - 1, early, late, cycle)
    width = prefix.size_of(count - 1)
    reach_repeats(sizes, members[count - 1].part, early + width, late + width, cycle)
  }
}

proof fn reach_repeats(sizes: Sizes, id: Id, early: Int, late: Int, cycle: Cycle) {
  require repeats_with(sizes, id, cycle), in_step(early, late, cycle)
  require reach_of(sizes.profiles, id, late) < bit_ceiling
  claim reach_of(sizes.profiles, id, early) - early == reach_of(sizes.profiles, id, late) - late

  same_growth(sizes.profiles[id], early, late)
}

proof fn members_repeat(
  sizes: Sizes,
  id: Id,
  members: [Member],
  count: Int,
  early: Int,
  late: Int,
  cycle: Cycle,
) {
  require 0 <= count <= members.size, in_step(early, late, cycle)
  require every member in members { member.part < id and repeats_with(sizes, member.part, cycle) }
  require late + members_bits(sizes, id, members, count, late, 0).size < bit_ceiling
  decreases (id, 0, count)
  claim members_bits(sizes, id, members, count, early, 0)
    == members_bits(sizes, id, members, count, late, 0)

  if count > 0 {
    members_repeat(sizes, id, members, count - 1, early, late, cycle)
    size = members_bits(sizes, id, members, count - 1, late, 0).size
    part_repeats(sizes, members[count - 1].part, early + size, late + size, cycle)
  }
}

proof fn items_repeat(
  sizes: Sizes,
  id: Id,
  item: Id,
  count: Int,
  early: Int,
  late: Int,
  cycle: Cycle,
) {
  require item < id, count == 0 or (count > 0 and repeats_with(sizes, item, cycle))
  require in_step(early, late, cycle)
  require late + items_bits(sizes, id, item, count, late, 0).size < bit_ceiling
  decreases (id, 0, count)
  claim items_bits(sizes, id, item, count, early, 0) == items_bits(sizes, id, item, count, late, 0)

  if count > 0 {
    items_repeat(sizes, id, item, count - 1, early, late, cycle)
    size = items_bits(sizes, id, item, count - 1, late, 0).size
    part_repeats(sizes, item, early + size, late + size, cycle)
  }
}
