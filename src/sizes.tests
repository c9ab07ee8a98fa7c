import ./helpers { all_lists, measured }
import ./model { Model }
import ./parser

fn largest(text: Str) -> Int {
  (sizes, root) = measured(text)
  sizes.largest(root)
}

test "the maximum is that of all the valid messages" (seed: u64, may_be_endless: Bool) {
  model = Model.random(seed, may_be_endless)
  expect largest(model.source()) == (model.longest() else ceiling)
}

test "the maximum allows for counts and tags that gain a byte" (seed: u64) {
  model = Model.wide(seed)
  expect largest(model.source()) == model.longest()
}

test "the longest alternative doesn't always give the longest message" {
  body = `Body = choice { plain: bytes 6, padded: { align 4, value: u32 } }`
  expect largest(body) == 8
  expect largest(body + ` M = { header: bytes 3, body: Body }`) == 10
}

test "a full list is counted in as many bytes as its limit needs" {
  expect largest("M = list up to 127 of u8") == 128
  expect largest("M = list up to 128 of u8") == 130
  expect largest("M = list(u16) of u8") == 65_537
}

test "a varint tag is longer for the later alternatives" {
  names = List.filled_by(127, i => "a{i}").join(", ")
  expect largest("M = choice \{ {names}, last: u8 }") == 2
  expect largest("M = choice \{ first, {names}, last: u8 }") == 3
}

test "long lists are exact, and never wrap" {
  expect largest(`M = list(u32) of { align 8, x: u8 }`) == 8 * 4_294_967_295 + 1
  expect largest(`M = list up to 1000000000000000000 of { align 4 }`) == 12
  expect largest("M = bytes 999999999999999999") == ceiling - 1
  expect largest("M = list(u32) of list(u32) of list(u32) of u64") == ceiling
}

type FieldWidth = Int where 1 <= it <= 64

test "only the whole message is rounded up" (widths: List<(FieldWidth, u8)>) {
  var fields = "", bits = 0
  for index, (width, copies) in widths {
    fields.add("a{index}: \{ x: i{width} }, b{index}: array {Int(copies) + 1} of u{width}, ")
    bits += width * (Int(copies) + 2)
  }

  expect largest("M = \{ {fields} }") == (bits + 7) / 8
}

test "an alignment counts bytes, so align 1 pads to the next one" {
  expect largest(`M = { a: u1, b: bytes 1, c: u1 }`) == 2
  expect largest(`M = { a: u1, align 1, b: bytes 1, c: u1 }`) == 3
  expect largest(`M = { a: u1, align 3, c: u1 }`) == 4
}

test "a layout of whole bytes is measured a byte at a time, and comes out the same" (seed: u64) {
  source = Model.random(seed, may_be_endless: true).source()
  expect parser.parse(`M = { a: optional u16, align 2, b: list of f32 }`).grain == :byte
  expect parser.parse("Unused = u1\n" + source).grain == :bit
  expect largest("Unused = u1\n" + source) == largest(source)
}

test "a list of no items hides whatever it would hold" {
  expect largest("M = list up to 0 of list of M") == 1
}

test "a definition that's used 2^59 times is measured once" {
  var text = "D0 = u8\n"
  for i in 1..60 { text.add("D{i} = \{ a: D{i - 1}, b: D{i - 1} }\n") }
  expect largest(text) == 1 << 59
}

test "changing limits gives what measuring afresh does" (seed: u64, changes: List<(u8, u8)>) {
  model = Model.random(seed, may_be_endless: true)
  var sizes = Sizes.new(parser.parse(each(model, model.with_names(seed)).source()))
  lists = all_lists(sizes.layout)
  if lists.is_empty() { return }
  for (pick, limit) in changes {
    list = lists[Int(pick) % lists.size]
    sizes.set_limit(list, Int(limit) % (sizes.layout.capacities()[sizes.layout.lead(list)] + 1))
  }

  afresh = Sizes.new(sizes.layout)
  for id in 0..sizes.layout.parts.size {
    for at in 0..8 * 48 { expect sizes.end(id, at) == afresh.end(id, at) }
  }
}
