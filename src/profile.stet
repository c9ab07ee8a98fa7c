// How far a part of a message can reach, from each position in its alignment cycle.
//
// Padding depends only on the position within the cycle, so a table with one entry for each
// position describes a part wherever it starts. One number is enough for an entry, because a part
// that starts later never ends sooner: whatever comes next, the furthest end is the one to keep.
part proofs/profile

// No count is above this, and sizes of this many bytes or more aren't told apart.
pub const ceiling = 1_000_000_000_000_000_000

// Offsets are in bits. They stop here, so an offset of `bit_ceiling` means "this far, or further".
pub const bit_ceiling = 8 * ceiling

// The longest cycle, in bytes. A profile has an entry for each position, so this bounds its memory.
pub const max_cycle = 65_536

pub type Offset = Int where 0 <= it <= bit_ceiling
pub type Count = Int where 0 <= it <= ceiling
pub type ByteCount = Int where 0 <= it <= ceiling
pub type Cycle = Int where 1 <= it <= 8 * max_cycle

// Returns the sum, or `bit_ceiling` if that's less. The sum of two offsets may not fit in an Int.
pub fn advance(at: Offset, size: Offset) -> Offset {
  claim result == min(at + size, bit_ceiling)

  at + min(size, bit_ceiling - at)
}

// The step between a profile's positions. If a layout is all whole bytes, no part starts inside a
// byte, and leaving those positions out saves seven eighths of the time and memory.
pub table Grain | bits: Cycle {
  bit           | 1
  byte          | 8
}

pub spec fn Grain.divides(self, bits: Int) -> Bool { self is :bit or bits % 8 == 0 }

// The padding that a profile has for `at`. It's the true padding if the grain divides `at`.
pub spec fn Grain.padding(self, alignment: Cycle, at: Int) -> Int {
  (-(if self is :bit { at } else { at - at % 8 })).floor_mod(alignment)
}

// For each position in the cycle, the most grains that the part adds if it starts there.
pub type Profile { pub readonly grain: Grain, growth: List<Offset> }
  where 1 <= growth.size * grain.bits <= 8 * max_cycle

// What a profile means: the offset that the part reaches from `at`.
pub spec fn Profile.reach(self, at: Int) -> Int {
  claim result <= bit_ceiling
  claim if at <= bit_ceiling { at <= result }

  min(at + if @grain is :bit { @growth_from(at) } else { 8 * @growth_from(at / 8) }, bit_ceiling)
}

// The offset that `count` of the part reach, taken one at a time.
pub spec fn Profile.reach_after(self, count: Int, at: Int) -> Int {
  claim if at <= bit_ceiling { at <= result <= bit_ceiling }

  if count <= 0 { at } else { @reach(@reach_after(count - 1, at)) }
}

pub spec fn divides(short: Cycle, long: Cycle) -> Bool {
  opaque

  long % short == 0
}

// Whether two cycles have a common multiple that isn't too long.
pub spec fn can_combine(a: Cycle, b: Cycle) -> Bool {
  any whole: Cycle { divides(a, whole) and divides(b, whole) }
}

spec fn is_least_multiple(cycle: Cycle, a: Cycle, b: Cycle) -> Bool {
  divides(a, cycle) and divides(b, cycle) and every whole: Cycle {
    if divides(a, whole) and divides(b, whole) { divides(cycle, whole) }
  }
}

// Returns the least common multiple, or none if it's too long for a cycle.
pub fn common_cycle(a: Cycle, b: Cycle) -> Cycle? {
  claim if result is some(cycle) { cycle % a == 0 and cycle % b == 0 }
  claim if result is some(cycle) { is_least_multiple(cycle, a, b) } else { not can_combine(a, b) }

  least = a / a.gcd(b) * b
  prove every whole: Cycle {
    if divides(a, whole) and divides(b, whole) { whole % least == 0 and least <= whole }
  } by {
    least_divides_the_rest(a, b, whole)
  }

  Cycle.of(least)
}

// A part that has the same size everywhere.
pub fn Profile.fixed(size: Offset, grain: Grain) -> Profile {
  proved require grain.divides(size)
  claim every at in 0..=bit_ceiling { result.reach(at) == min(at + size, bit_ceiling) }
  claim result.cycle() == grain.bits and result.grain == grain

  Profile { grain, growth: [size / grain.bits] }
}

// Padding up to the next multiple of `alignment`.
pub fn Profile.padding(alignment: Cycle, grain: Grain) -> Profile {
  proved require grain.divides(alignment)
  claim every at in 0..=bit_ceiling {
    result.reach(at) == min(at + grain.padding(alignment, at), bit_ceiling)
  }

  claim result.cycle() == alignment and result.grain == grain

  size = alignment / grain.bits
  Profile { grain, growth: List.filled_by(size, at => Offset(at.round_up(size) - at)) }
}

pub fn Profile.cycle(self) -> Cycle { @growth.size * @grain.bits }

// Returns the furthest offset at which the part ends, if it starts at `at`.
pub fn Profile.end(self, at: Offset) -> Offset {
  claim result == @reach(at)

  match @grain {
    :bit => advance(at, @growth_at(at))
    :byte => advance(at, 8 * min(@growth_at(at / 8), ceiling))
  }
}

// This part, followed by `next`.
pub fn Profile.then(self, next: Profile) -> Profile {
  proved require can_combine(@cycle(), next.cycle()), @grain == next.grain
  claim every at in 0..=bit_ceiling { result.reach(at) == next.reach(@reach(at)) }
  claim is_least_multiple(result.cycle(), @cycle(), next.cycle()) and result.grain == @grain

  growth = List.filled_by(@positions_with(next), at => {
    first = @growth_at(at)
    advance(first, next.growth_at(at + first))
  })

  // Both parts repeat within the longer cycle, so its one entry serves for every such offset.
  prove every at in 0..=bit_ceiling {
    growth[at % growth.size]
      == min(@growth_from(at) + next.growth_from(at + @growth_from(at)), bit_ceiling)
  } by {
    // An offset and its position in the longer cycle are at the same position in the shorter ones.
    same_position(at, 0, @growth.size, growth.size)
    same_position(at, @growth_from(at), next.growth.size, growth.size)
  }

  Profile { grain: @grain, growth }
}

// This part or `other`, whichever reaches further from each position.
pub fn Profile.either(self, other: Profile) -> Profile {
  proved require can_combine(@cycle(), other.cycle()), @grain == other.grain
  claim every at in 0..=bit_ceiling { result.reach(at) == max(@reach(at), other.reach(at)) }
  claim is_least_multiple(result.cycle(), @cycle(), other.cycle()) and result.grain == @grain

  growth =
    List.filled_by(@positions_with(other), at => Offset(max(@growth_at(at), other.growth_at(at))))
  prove every at in 0..=bit_ceiling {
    growth[at % growth.size] == max(@growth_from(at), other.growth_from(at))
  } by {
    same_position(at, 0, @growth.size, growth.size)
    same_position(at, 0, other.growth.size, growth.size)
  }

  Profile { grain: @grain, growth }
}

// This part `count` times in a row. Doubling takes a step or two for each bit of the count.
pub fn Profile.repeated(self, count: Count) -> Profile {
  claim every at in 0..=bit_ceiling { result.reach(at) == @reach_after(count, at) }
  claim divides(result.cycle(), @cycle()) and (count == 0 or divides(@cycle(), result.cycle()))
  claim result.grain == @grain

  if count == 0 { return Profile.fixed(0, @grain) }
  half = @repeated(count / 2)
  doubled = half.then(half)
  prove every at in 0..=bit_ceiling { doubled.reach(at) == @reach_after(count / 2 * 2, at) } by {
    counts_add(self, count / 2, count / 2, at)
  }

  if count % 2 == 0 { doubled } else { doubled.then(self) }
}

fn Profile.growth_at(self, at: Int) -> Offset {
  require at >= 0
  claim result == @growth[at % @growth.size]

  // Nearly every cycle is a power of two, and a mask is much quicker than a division.
  cycle = @growth.size
  @growth[if cycle.is_power_of_two() { at & (cycle - 1) } else { at % cycle }]
}

// Returns how many positions there are in the cycle that both parts share.
fn Profile.positions_with(self, other: Profile) -> Cycle {
  proved require can_combine(@cycle(), other.cycle()), @grain == other.grain
  claim never panics

  if @growth.size == other.growth.size { return @growth.size }
  cycle = common_cycle(@cycle(), other.cycle())
    else panic("all of a layout's alignments fit in one cycle")
  cycle / @grain.bits
}
