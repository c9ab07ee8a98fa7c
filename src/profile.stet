// How far a part of a message can reach, from each position in its alignment cycle.
//
// Padding depends only on the position within the cycle, so a table with one entry for each
// position describes a part wherever it starts. One number is enough for an entry, because a part
// that starts later never ends sooner: whatever comes next, the furthest end is the one to keep.

// Offsets stop here, so an offset of `ceiling` means "this far, or further".
pub const ceiling = 1_000_000_000_000_000_000

// A profile has an entry for each byte of its cycle, so this bounds its memory.
pub const max_cycle = 65_536

pub type Offset = Int where 0 <= it <= ceiling
pub type Count = Int where 0 <= it <= ceiling
pub type Cycle = Int where 1 <= it <= max_cycle

// For each position in the cycle, the most bytes that the part adds if it starts there.
pub type Profile { growth: List<Offset> } where 1 <= growth.size <= max_cycle

// Returns the least common multiple, or none if it's too long for a cycle.
pub fn common_cycle(a: Cycle, b: Cycle) -> Cycle? { Cycle.of(a / a.gcd(b) * b) }

// A part that has the same size everywhere.
pub fn Profile.fixed(size: Offset) -> Profile { Profile { growth: [size] } }

// Padding up to the next multiple of `alignment`.
pub fn Profile.padding(alignment: Cycle) -> Profile {
  Profile { growth: List.filled_by(alignment, at => Offset(at.round_up(alignment) - at)) }
}

pub fn Profile.cycle(self) -> Cycle { @growth.size }

// Returns the furthest offset at which the part ends, if it starts at `at`.
pub fn Profile.end(self, at: Offset) -> Offset { min(at + @growth_at(at), ceiling) }

// This part, followed by `next`.
pub fn Profile.then(self, next: Profile) -> Profile {
  growth = List.filled_by(@cycle_with(next), at => {
    first = @growth_at(at)
    Offset(min(first + next.growth_at(at + first), ceiling))
  })

  Profile { growth }
}

// This part or `other`, whichever reaches further from each position.
pub fn Profile.either(self, other: Profile) -> Profile {
  growth =
    List.filled_by(@cycle_with(other), at => Offset(max(@growth_at(at), other.growth_at(at))))
  Profile { growth }
}

// This part `count` times in a row. Doubling takes a step or two for each bit of the count.
pub fn Profile.repeated(self, count: Count) -> Profile {
  if count == 0 { return Profile.fixed(0) }
  half = @repeated(count / 2)
  doubled = half.then(half)
  if count % 2 == 0 { doubled } else { doubled.then(self) }
}

fn Profile.growth_at(self, at: Int) -> Offset {
  require at >= 0

  // Nearly every cycle is a power of two, and a mask is much quicker than a division.
  cycle = @growth.size
  @growth[if cycle.is_power_of_two() { at & (cycle - 1) } else { at % cycle }]
}

fn Profile.cycle_with(self, other: Profile) -> Cycle {
  common_cycle(@cycle(), other.cycle()) else panic("all of a layout's alignments fit in one cycle")
}
