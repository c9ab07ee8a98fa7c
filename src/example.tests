import ./helpers { measured }
import ./model { Model }

fn example_of(text: Str) -> List<u8> {
  (sizes, root) = measured(text)
  build(sizes, root)
}

test "the example is valid, and as long as any message" (seed: u64, may_be_endless: Bool) {
  model = Model.random(seed, may_be_endless)
  longest = model.longest() else return
  bytes = example_of(model.source())
  expect model.accepts(bytes) and bytes.size == longest
}

test "the example is valid where counts and tags gain a byte" (seed: u64) {
  for model in [Model.wide(seed), Model.very_long(seed)] {
    bytes = example_of(model.source())
    expect model.accepts(bytes) and bytes.size == model.longest()
  }
}

test "the model refuses a wrong tag, count or size" {
  model = Model { definitions: [:list(8, 1, :optional(8, :field(1)))] }
  expect model.accepts([1, 1, 9]) and model.accepts([0])
  expect not model.accepts([1, 2, 9]) and not model.accepts([2, 0, 0])
  expect not model.accepts([1, 1]) and not model.accepts([0, 0])
}

test "the model reads from the lowest bit, and refuses a wrong fill" {
  model = Model { definitions: [:record([:number(7), :list(3, 5, :number(1))])] }
  expect model.accepts([0x80, 0x02]) and model.accepts([0xff, 0x7e]) and model.accepts([0, 0])
  expect not model.accepts([0x80, 0x82]) and not model.accepts([0, 0x04])
  expect not model.accepts([0x00, 0x03]) and not model.accepts([0x80, 0x02, 0])
}

test "the best alternative changes from item to item" {
  expect example_of(`M = array 3 of choice { a: bytes 4, b: { align 4, x: u16 } }`)
    == [1, 0, 0, 0, 0, 0, 0, 0, 0, 0, 0, 0, 0, 0, 0, 0]
}

test "counts are little-endian, or varints" {
  expect example_of(`M = list(u16) up to 258 of {}`) == [2, 1]
  expect example_of(`M = list(u32) up to 16909060 of {}`) == [4, 3, 2, 1]
  expect example_of(`M = list up to 300 of {}`) == [0xac, 0x02]
}

test "a count goes lowest bit first, into the lowest bits that are free" {
  expect example_of(`M = { a: u7, b: list(u3) up to 5 of u1 }`) == [0x80, 0x02]
}

test "a varint is its usual bytes, from whichever bit it starts on" {
  expect example_of(`M = { a: u1, b: list up to 200 of {} }`) == [0x90, 0x03, 0x00]
}

test "parts that take no room take no time" {
  var text = "D0 = array {ceiling} of \{ align 2 }\n"
  for i in 1..100 { text.add("D{i} = \{ a: D{i - 1}, b: D{i - 1} }\n") }
  expect example_of(text + "M = list up to {ceiling} of D99").size == 10
}
