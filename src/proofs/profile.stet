// Facts about counts and cycles.
part of profile

proof fn counts_add(item: Profile, first: Int, more: Int, at: Int) {
  require first >= 0, more >= 0
  claim item.reach_after(first + more, at) == item.reach_after(more, item.reach_after(first, at))
}

pub proof fn divides_itself(cycle: Cycle) { claim divides(cycle, cycle) and divides(1, cycle) }

pub proof fn divides_in_turn(a: Cycle, b: Cycle, c: Cycle) {
  about divides(a, b), divides(b, c)

  require divides(a, b), divides(b, c)

  claim divides(a, c)

  prove c == a * (b / a * (c / b))
}

// The greatest common divisor of `least` and `whole` is a multiple of both cycles too, so it can't
// be below `least`.
proof fn least_divides_the_rest(a: Cycle, b: Cycle, whole: Cycle) {
  require divides(a, whole), divides(b, whole)
  claim whole % (a / a.gcd(b) * b) == 0

  greatest = a.gcd(b)
  least = a / greatest * b

  // It's a multiple of both cycles, and so is what it shares with `whole`.
  prove least * greatest == a * b and least % a == 0 and least % b == 0
  shared = least.gcd(whole)
  prove shared % a == 0 and shared % b == 0
  divisor = least / shared * greatest

  // This divides both cycles, so it divides their greatest divisor, of which it's a multiple.
  prove divisor * shared == a * b
  prove a == divisor * (shared / b) and b == divisor * (shared / a)
  prove greatest % divisor == 0
  prove least / shared == 1
}

spec fn Profile.growth_from(self, at: Int) -> Offset { @growth[at.floor_mod(@growth.size)] }

proof fn same_position(at: Int, more: Int, short: Cycle, long: Cycle) {
  require at >= 0, more >= 0, divides(short, long)
  claim (at % long + more) % short == (at + more) % short

  prove at == at % long + short * (long / short * (at / long))
}

// A part adds as much from one offset as from another at the same position in its cycle.
pub proof fn same_growth(profile: Profile, early: Int, late: Int) {
  require 0 <= early <= late, early % profile.cycle() == late % profile.cycle()
  require profile.reach(late) < bit_ceiling
  claim profile.reach(early) - early == profile.reach(late) - late

  size = profile.growth.size
  if profile.grain is :byte {
    prove late / 8 == early / 8 + size * (late / (8 * size) - early / (8 * size))
  }
}
