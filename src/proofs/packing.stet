// Why bits and numbers read back as they were written.
part of packing

pub proof fn packed_reads_back(bits: [Bool]) {
  claim unpacked(packed(bits)) == filled(bits)

  whole = filled(bits)
  prove every at in 0..whole.size { is_set(packed(bits), at) == whole[at] } by {
    byte_has_its_bits(whole, at / 8 * 8, at % 8)
  }
}

proof fn byte_has_its_bits(bits: [Bool], at: Int, place: Int) {
  require 0 <= at <= bits.size - 8, 0 <= place < 8
  claim has_bit(byte_at(bits, at), place) == bits[at + place] by { unfold binary_at(bits, at, 8) 9 }
}

pub proof fn binary_reads_back(number: Int, width: Int, bits: [Bool], at: Int) {
  require width >= 0, 0 <= number < 1 << width, has_bits(bits, binary(number, width), at)
  decreases width
  claim binary_at(bits, at, width) == number

  if width > 0 { binary_reads_back(number / 2, width - 1, bits, at + 1) }
}
