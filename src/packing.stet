// Packs bits into bytes. Each byte is filled from its lowest bit, and a number goes lowest bit
// first.
part proofs/packing

// A run of bits that may be longer than any list.
pub spec data Bits { bits: List<Bool> }

// The bits that some bytes hold, in order.
pub spec fn unpacked(bytes: [u8]) -> [Bool] {
  range_list(0, 8 * bytes.size).map(at => is_set(bytes, at))
}

spec fn is_set(bytes: [u8], at: Int) -> Bool {
  0 <= at < 8 * bytes.size and has_bit(bytes[at / 8], at % 8)
}

// The bytes that hold some bits.
pub spec fn packed(bits: [Bool]) -> [u8] {
  range_list(0, bits.size.ceil_div(8)).map(at => byte_at(filled(bits), 8 * at))
}

spec fn byte_at(bits: [Bool], at: Int) -> u8 { u8(binary_at(bits, at, 8) else 0) }

// Whether `part` is in `bits` at that offset.
pub spec fn has_bits(bits: [Bool], part: [Bool], at: Int) -> Bool {
  0 <= at and at + part.size <= bits.size and every i in 0..part.size { bits[at + i] == part[i] }
}

// The same bits, and then the zeros that fill out their last byte.
pub spec fn filled(bits: [Bool]) -> [Bool] { bits + zeros((-bits.size).floor_mod(8)) }

pub spec fn zeros(count: Int) -> [Bool] {
  claim result.size == max(count, 0) and every bit in result { not bit }

  if count <= 0 { [] } else { zeros(count - 1) + [false] }
}

// The lowest `width` bits of a number.
pub spec fn binary(number: Int, width: Int) -> [Bool] {
  decreases width
  claim result.size == max(width, 0)

  if width <= 0 { [] } else { [number % 2 == 1] + binary(number / 2, width - 1) }
}

// The number in the `width` bits at an offset, or none if there aren't that many.
pub spec fn binary_at(bits: [Bool], at: Int, width: Int) -> Int? {
  decreases width
  claim if result is some(number) { 0 <= number < 1 << max(width, 0) }

  if width <= 0 { return 0 }
  Int(try bits.get(at)) + 2 * try binary_at(bits, at + 1, width - 1)
}

// The bits that have been added so far. Zeros fill out the last byte.
pub type Packer { bytes: List<u8>, pub readonly size: Int }
  claim @size >= 0 and @bytes.size == @size.ceil_div(8)
  claim every at in @size..8 * @bytes.size { not is_set(@bytes, at) }

pub spec fn Packer.bits(self) -> [Bool] { range_list(0, @size).map(at => is_set(@bytes, at)) }

pub fn Packer.new(expected_bytes: Int) -> Packer {
  require expected_bytes >= 0
  claim result.size == 0

  var bytes = List<u8>()
  bytes.reserve(expected_bytes)
  Packer { bytes, size: 0 }
}

pub fn Packer.finish(take self) -> List<u8> {
  claim unpacked(result) == filled(@bits())

  take @bytes
}

pub fn Packer.add_zeros(edit self, count: Int) {
  require count >= 0
  claim @bits() == (old self).bits() + zeros(count)

  @size += count
  @bytes.grow_to(@size.ceil_div(8), 0)
}

pub fn Packer.add_number(edit self, number: Int, width: Int) {
  require number >= 0, width >= 0
  claim @bits() == (old self).bits() + binary(number, width)

  var rest = number
  for _ in 0..width {
    @add_bit(rest % 2 == 1)
    rest /= 2
  }
}

// Adds a copy of `count` earlier bits. Only the few at each end are copied one at a time.
pub fn Packer.add_copy(edit self, from: Int, count: Int) {
  require 0 <= from, 0 <= count <= @size - from
  claim @bits() == (old self).bits() + (old self).bits()[from..from + count]

  var next = from
  while next < from + count {
    whole_bytes = (from + count - next) / 8
    if @size % 8 == 0 and whole_bytes > 0 {
      @add_bytes(next, whole_bytes)
      next += 8 * whole_bytes
    } else {
      @add_bit((@bytes[next / 8] >> (next % 8)) & 1 == 1)
      next += 1
    }
  }
}

fn Packer.add_bit(edit self, bit: Bool) {
  claim @bits() == (old self).bits() + [bit]

  at = @size
  @add_zeros(1)
  if bit { @bytes[at / 8] |= u8(1) << (at % 8) }
}

// Adds `count` bytes, which are a copy of the bits from `from` on.
fn Packer.add_bytes(edit self, from: Int, count: Int) {
  require @size % 8 == 0, 0 <= from, 0 <= count <= (@size - from) / 8
  claim @bits() == (old self).bits() + (old self).bits()[from..from + 8 * count]

  (first, shift, to) = (from / 8, from % 8, @bytes.size)
  @add_zeros(8 * count)
  if shift == 0 {
    @bytes.copy_items(first, to, count)
  } else {
    copy_shifted(@bytes[first..to], shift, edit @bytes[to..])
  }
}

// Fills `out` with the bits of `source`, but for its first `shift`.
fn copy_shifted(source: [u8], shift: Int, edit out: [u8]) {
  require 0 < shift < 8, out.size < source.size

  for at, edit byte in out {
    byte = (source[at] >> shift) | (source[at + 1] <<% (8 - shift))
  }
}
