// The number in front of a choice or a list, which is its tag or its count.
import ./packing { Packer, binary, binary_at, binary_reads_back, has_bits }
import ./profile { Count, ceiling }

// A fixed prefix is that many bits. A varint is LEB128, in as few bytes as it takes.
pub type Prefix = fixed(FixedWidth) | varint

pub type FixedWidth = Int where 1 <= it <= 32
pub type Width = Int where 1 <= it <= 72

// Returns its name in a layout.
pub fn Prefix.word(self) -> Text {
  if self is :fixed(width) { "u{width}" } else { "varint" }
}

// Returns the highest number that it can hold.
pub fn Prefix.capacity(self) -> Count {
  if self is :fixed(width) { (1 << width) - 1 } else { ceiling }
}

pub fn Prefix.is_whole_bytes(self) -> Bool {
  if self is :fixed(width) { width % 8 == 0 } else { true }
}

// Whether a list with this count can have the limit. Only a varint can be without one.
pub fn Prefix.allows(self, limit: Count?) -> Bool {
  if limit is some(most) { most <= @capacity() } else { self is :varint }
}

// The number at an offset, or none if the message ends first or a varint is longer than it need be.
pub spec fn Prefix.number_at(self, message: [Bool], at: Int) -> Int? {
  claim if result is some(number) { number >= 0 }

  // A limit that stops at the capacity wastes nothing, since no higher count can be written.
  claim if result is some(number) and self is :fixed(_) { number <= @capacity() }

  match self {
    :fixed(width) => binary_at(message, at, width)
    :varint => varint_at(message, at)
  }
}

spec fn varint_at(message: [Bool], at: Int) -> Int? {
  decreases message.size - at
  claim if result is some(number) { number >= 0 }

  first = try binary_at(message, at, 8)
  if first < 128 { return first }
  rest = try varint_at(message, at + 8)
  if rest == 0 { none } else { first - 128 + 128 * rest }
}

// How many bits a number takes, however large it is.
pub spec fn Prefix.size_of(self, number: Int) -> Int {
  decreases number
  claim result >= 1
  claim if @is_whole_bytes() { result % 8 == 0 }

  match self {
    :fixed(width) => width
    :varint => if number < 128 { 8 } else { 8 + @size_of(number / 128) }
  }
}

// The bits that stand for a number.
pub spec fn Prefix.bits_of(self, number: Int) -> [Bool] {
  decreases number
  claim result.size == @size_of(number)

  match self {
    :fixed(width) => binary(number, width)
    :varint if number < 128 => binary(number, 8)
    :varint => binary(128 + number % 128, 8) + @bits_of(number / 128)
  }
}

pub proof fn number_reads_back(prefix: Prefix, number: Int, message: [Bool], at: Int) {
  require number >= 0, prefix is :varint or number <= prefix.capacity()
  require has_bits(message, prefix.bits_of(number), at)
  claim prefix.number_at(message, at) == number

  match prefix {
    :fixed(width) => binary_reads_back(number, width, message, at)
    :varint if number < 128 => binary_reads_back(number, 8, message, at)
    :varint => {
      binary_reads_back(128 + number % 128, 8, message, at)
      number_reads_back(prefix, number / 128, message, at + 8)
    }
  }
}

pub proof fn size_grows(prefix: Prefix, low: Int, high: Int) {
  require low <= high
  claim prefix.size_of(low) <= prefix.size_of(high)

  if low >= 128 { size_grows(prefix, low / 128, high / 128) }
}

// Returns how many bits the number takes.
pub fn Prefix.width(self, number: Count) -> Width {
  claim result == @size_of(number)

  match self {
    :fixed(width) => width
    :varint => varint_width(number)
  }
}

pub fn Prefix.put(self, edit out: Packer, number: Count) {
  require number <= @capacity()
  claim out.bits() == (old out).bits() + @bits_of(number)

  if self is :fixed(width) { return out.add_number(number, width) }
  var rest = number
  while rest >= 128 {
    out.add_number(128 + rest % 128, 8)
    rest /= 128
  }

  out.add_number(rest, 8)
}

fn varint_width(number: Count) -> Width {
  claim result == Prefix.varint.size_of(number)

  var width = 8, rest = number
  while rest >= 128 {
    width += 8
    rest /= 128
  }

  width
}

test "a varint takes another byte for each seven bits" {
  expect [0, 127, 128, 16_383, 16_384, ceiling].map(n => Prefix.varint.width(n))
    == [8, 8, 16, 16, 24, 72]
}

test "a number is written in its width" (prefix: Prefix, number: Count) {
  held = number % (prefix.capacity() + 1)
  var out = Packer.new(0)
  prefix.put(edit out, held)
  expect out.size == prefix.width(held)
}
