type Alignment = Int where 1 <= it <= 12

// Some bits, padding, and then some more bits.
data Piece { before: u8, alignment: Alignment, after: u8 }

fn Piece.profile(self) -> Profile {
  Profile.fixed(@before).then(Profile.padding(@alignment)).then(Profile.fixed(@after))
}

fn Piece.walk(self, start: Int) -> Int {
  var at = start + @before
  while at % @alignment != 0 { at += 1 }
  at + @after
}

test "padding fills up to the next multiple" {
  padding = Profile.padding(4)
  expect List.filled_by(6, at => padding.end(at)) == [0, 4, 4, 4, 4, 8]
}

test "parts in a row end where a walk through them does" (pieces: List<Piece>, start: u32) {
  var row = Profile.fixed(0), at = Int(start)
  for piece in pieces {
    row = row.then(piece.profile())
    at = piece.walk(at)
  }

  expect row.end(start) == at
}

test "either part reaches as far as the further one" (a: Piece, b: Piece, start: u32) {
  expect a.profile().either(b.profile()).end(start) == max(a.walk(start), b.walk(start))
}

test "doubling agrees with one item at a time" (a: Piece, b: Piece, count: u8, start: u32) {
  var at = Int(start)
  for _ in 0..count { at = max(a.walk(at), b.walk(at)) }
  expect a.profile().either(b.profile()).repeated(count).end(start) == at
}

test "a very long list is exact up to the ceiling, and then stays there" {
  item = Profile.padding(32).then(Profile.fixed(1))
  expect item.repeated(ceiling / 4).end(0) == bit_ceiling - 31
  expect item.repeated(ceiling / 4 + 1).end(0) == bit_ceiling
  expect item.repeated(ceiling).repeated(ceiling).end(bit_ceiling) == bit_ceiling
  expect Profile.padding(8).repeated(ceiling).end(1) == 8
}

test "a cycle is the least common multiple, if that isn't too long" {
  expect common_cycle(4, 6) == 12 and common_cycle(8 * 65_536, 8) == 8 * 65_536
  expect common_cycle(8 * 65_536, 3) is none
}
