// The number in front of a choice or a list, which is its tag or its count.
import leb128
import ./profile { Count, ceiling }

// The fixed widths are little-endian. A varint is LEB128, in as few bytes as it takes.
pub table Prefix | word: Str | capacity: Count {
  one_byte       | "u8"      | 255
  two_bytes      | "u16"     | 65_535
  four_bytes     | "u32"     | 4_294_967_295
  varint         | "varint"  | ceiling
}

pub type Width = Int where 1 <= it <= 9

// Whether a list with this count can have the limit. Only a varint can be without one.
pub fn Prefix.allows(self, limit: Count?) -> Bool {
  if limit is some(most) { most <= @capacity } else { self is :varint }
}

// The number at an offset, or none if the message ends first or a varint is longer than it need be.
pub spec fn Prefix.number_at(self, message: [u8], at: Int) -> Int? {
  claim if result is some(number) { number >= 0 }

  match self {
    :one_byte => Int(try message.get(at))
    :two_bytes => Int(try message.le16(at))
    :four_bytes => Int(try message.le32(at))
    :varint => varint_at(message, at)
  }
}

spec fn varint_at(message: [u8], at: Int) -> Int? {
  decreases message.size - at
  claim if result is some(number) { number >= 0 }

  first = Int(try message.get(at))
  if first < 128 { return first }
  rest = try varint_at(message, at + 1)
  if rest == 0 { none } else { first - 128 + 128 * rest }
}

// How many bytes a number takes, however large it is.
pub spec fn Prefix.size_of(self, number: Int) -> Int {
  decreases number
  claim result >= 1

  match self {
    :one_byte => 1
    :two_bytes => 2
    :four_bytes => 4
    :varint => if number < 128 { 1 } else { 1 + @size_of(number / 128) }
  }
}

// The bytes that stand for a number.
pub spec fn Prefix.bytes_of(self, number: Int) -> [u8] {
  claim if number >= 0 { result.size == @size_of(number) } by { varint_size(number) }

  if number < 0 { return [] }
  match self {
    :one_byte => [byte_of(number)]
    :two_bytes => [byte_of(number), byte_of(number / 256)]
    :four_bytes => [
      byte_of(number),
      byte_of(number / 256),
      byte_of(number / 65_536),
      byte_of(number / 16_777_216),
    ]
    :varint => leb128.encoding(number)
  }
}

spec fn byte_of(number: Int) -> u8 { u8(number.floor_mod(256)) }

pub proof fn number_reads_back(prefix: Prefix, number: Int, message: [u8], at: Int) {
  require number >= 0, prefix is :varint or number <= prefix.capacity
  require appears_at(message, prefix.bytes_of(number), at)
  claim prefix.number_at(message, at) == number

  if prefix is :varint { varint_reads_back(number, message, at) }
}

pub proof fn size_grows(prefix: Prefix, low: Int, high: Int) {
  require low <= high
  claim prefix.size_of(low) <= prefix.size_of(high)

  if low >= 128 { size_grows(prefix, low / 128, high / 128) }
}

// Returns how many bytes the number takes.
pub fn Prefix.width(self, number: Count) -> Width {
  claim result == @size_of(number)

  match self {
    :one_byte => 1
    :two_bytes => 2
    :four_bytes => 4
    :varint => varint_width(number)
  }
}

pub fn Prefix.put(self, edit out: List<u8>, number: Count) {
  require number <= @capacity
  claim out == old out + @bytes_of(number)

  match self {
    :one_byte => out.push(u8(number))
    :two_bytes => out.put_le16(u16(number))
    :four_bytes => out.put_le32(u32(number))
    :varint => leb128.put(edit out, u64(number))
  }
}

fn varint_width(number: Count) -> Width {
  claim result == Prefix.varint.size_of(number)

  var width = 1, rest = number
  while rest >= 128 {
    width += 1
    rest /= 128
  }

  width
}

proof fn varint_size(number: Int) {
  require number >= 0
  claim leb128.encoding(number).size == Prefix.varint.size_of(number)

  if number >= 128 { varint_size(number / 128) }
}

proof fn varint_reads_back(number: Int, message: [u8], at: Int) {
  require number >= 0, appears_at(message, leb128.encoding(number), at)
  claim varint_at(message, at) == number

  if number >= 128 { varint_reads_back(number / 128, message, at + 1) }
}

test "a varint takes another byte for each seven bits" {
  expect [0, 127, 128, 16_383, 16_384, ceiling].map(n => Prefix.varint.width(n))
    == [1, 1, 2, 2, 3, 9]
}

test "a number is written in its width" (prefix: Prefix, number: Count) {
  held = number % (prefix.capacity + 1)
  var out = List<u8>()
  prefix.put(edit out, held)
  expect out.size == prefix.width(held)
}
