type NumberWidth = Int where 0 <= it <= 32
type Step = zeros(u8) | number(u32, NumberWidth) | again(from: u16, count: u16)

test "a byte is filled from its lowest bit, and a number goes lowest bit first" {
  var packer = Packer.new(0)
  packer.add_zeros(7)
  packer.add_number(5, 3)
  expect packer.size == 10 and packer.finish() == [0x80, 0x02]
}

test "the bytes hold just the bits that were added, and then zeros" (steps: List<Step>) {
  var packer = Packer.new(0), bits = List<Int>()
  for step in steps {
    match step {
      :zeros(count) => {
        packer.add_zeros(count)
        bits.grow_by(count, 0)
      }
      :number(number, width) => {
        packer.add_number(number, width)
        for at in 0..width { bits.push((Int(number) >> at) % 2) }
      }
      :again(start, length) => {
        from = Int(start) % (bits.size + 1)
        count = Int(length) % (bits.size - from + 1)
        packer.add_copy(from, count)
        for at in from..from + count { bits.push(bits[at]) }
      }
    }
  }

  expect packer.size == bits.size and packer.finish() == bytes_of(bits)
}

test "a copy may start and end on any bit" {
  (from, gap, count) = (each(0..8), each(0..8), each(0..25))
  var packer = Packer.new(0), bits = List.filled_by(32, at => (0xd3_6b_a9_e5 >> at) % 2)
  packer.add_number(0xd3_6b_a9_e5, 32)
  packer.add_zeros(gap)
  packer.add_copy(from, count)
  expect packer.finish() == bytes_of(bits + List.filled(gap, 0) + bits[from..from + count])
}

fn bytes_of(bits: [Int]) -> List<u8> {
  var bytes = List.filled(bits.size.ceil_div(8), u8(0))
  for at, bit in bits { bytes[at / 8] += u8(bit << (at % 8)) }
  bytes
}
