// The number in front of a choice or a list, which is its tag or its count.
import leb128
import ./profile { Count, ceiling }

// The fixed widths are little-endian. A varint is LEB128, in as few bytes as it takes.
pub table Prefix | word: Str | capacity: Count {
  one_byte       | "u8"      | 255
  two_bytes      | "u16"     | 65_535
  four_bytes     | "u32"     | 4_294_967_295
  varint         | "varint"  | ceiling
}

pub type Width = Int where 1 <= it <= 9

// Returns how many bytes the number takes.
pub fn Prefix.width(self, number: Count) -> Width {
  match self {
    :one_byte => 1
    :two_bytes => 2
    :four_bytes => 4
    :varint => varint_width(number)
  }
}

pub fn Prefix.put(self, edit out: List<u8>, number: Count) {
  require number <= @capacity

  match self {
    :one_byte => out.push(u8(number))
    :two_bytes => out.put_le16(u16(number))
    :four_bytes => out.put_le32(u32(number))
    :varint => leb128.put(edit out, u64(number))
  }
}

fn varint_width(number: Count) -> Width {
  var width = 1, rest = number
  while rest >= 128 {
    width += 1
    rest /= 128
  }

  width
}

test "a varint takes another byte for each seven bits" {
  expect [0, 127, 128, 16_383, 16_384, ceiling].map(n => Prefix.varint.width(n))
    == [1, 1, 2, 2, 3, 9]
}

test "a number is written in its width" (prefix: Prefix, number: Count) {
  held = number % (prefix.capacity + 1)
  var out = List<u8>()
  prefix.put(edit out, held)
  expect out.size == prefix.width(held)
}
