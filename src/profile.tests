type Alignment = Int where 1 <= it <= 12

// Some grains, padding, and then some more grains.
data Piece { before: u8, alignment: Alignment, after: u8 }

fn Piece.profile(self, grain: Grain) -> Profile {
  Profile.fixed(grain.bits * @before, grain)
    .then(Profile.padding(grain.bits * @alignment, grain))
    .then(Profile.fixed(grain.bits * @after, grain))
}

fn Piece.walk(self, start: Int) -> Int {
  var at = start + @before
  while at % @alignment != 0 { at += 1 }
  at + @after
}

test "padding fills up to the next multiple" {
  padding = Profile.padding(4, :bit)
  expect List.filled_by(6, at => padding.end(at)) == [0, 4, 4, 4, 4, 8]
}

test "parts in a row end where a walk through them does" (pieces: List<Piece>, start: u32) {
  grain = each(Grain.all)
  var row = Profile.fixed(0, grain), at = Int(start)
  for piece in pieces {
    row = row.then(piece.profile(grain))
    at = piece.walk(at)
  }

  expect row.end(grain.bits * start) == grain.bits * at
}

test "either part reaches as far as the further one" (a: Piece, b: Piece, start: u32) {
  grain = each(Grain.all)
  expect a.profile(grain).either(b.profile(grain)).end(grain.bits * start)
    == grain.bits * max(a.walk(start), b.walk(start))
}

test "doubling agrees with one item at a time" (a: Piece, b: Piece, count: u8, start: u32) {
  grain = each(Grain.all)
  var at = Int(start)
  for _ in 0..count { at = max(a.walk(at), b.walk(at)) }
  expect a.profile(grain).either(b.profile(grain)).repeated(count).end(grain.bits * start)
    == grain.bits * at
}

test "a very long list is exact up to the ceiling, and then stays there" {
  grain = each(Grain.all)
  item = Profile.padding(32, grain).then(Profile.fixed(grain.bits, grain))
  expect item.repeated(ceiling / 4).end(0) == bit_ceiling - 32 + grain.bits
  expect item.repeated(ceiling / 4 + 1).end(0) == bit_ceiling
  expect item.repeated(ceiling).repeated(ceiling).end(bit_ceiling) == bit_ceiling
  expect Profile.padding(64, grain).repeated(ceiling).end(8) == 64
}

test "a cycle is the least common multiple, if that isn't too long" {
  expect common_cycle(4, 6) == 12 and common_cycle(8 * 65_536, 8) == 8 * 65_536
  expect common_cycle(8 * 65_536, 3) is none
}
