import ./example
import ./helpers { measured }
import ./model { Model }
import ./packing { Packer }

fn short_listing(sizes: Sizes, root: Id) -> List<Row> {
  rows(sizes, root) else panic("the listing isn't too long")
}

// Follows the rows as a reader would, and checks that each starts where the last one ended.
fn spell_out(listing: [Row]) -> List<u8> {
  var out = Packer.new(0)
  for row in listing {
    expect row.offset == out.size
    match row.content {
      :zeros => out.add_zeros(row.size)
      :number(prefix, number) => prefix.put(edit out, number)
      :group => {}
      :same_as(from) | :repeats(from) => for i in 0..row.size { out.add_copy(from + i, 1) }
    }
  }

  out.finish()
}

test "the listing spells out the example" (seed: u64) {
  for model in [Model.random(seed), Model.wide(seed), Model.very_long(seed)] {
    (sizes, root) = measured(model.source())
    expect spell_out(short_listing(sizes, root)) == example.build(sizes, root)
  }
}

test "a group is as long as the rows in it" (seed: u64) {
  (sizes, root) = measured(Model.random(seed).source())
  listing = short_listing(sizes, root)
  for index, group in listing {
    if group.content is not :group { continue }
    after = listing[index + 1..]
    inside = after[..after.find_where(row => row.depth <= group.depth) else after.size]
    expect inside.filter(row => row.depth == group.depth + 1).sum(row => row.size) == group.size
  }
}

test "items may repeat in a loop of several, and stop partway around it" {
  (sizes, root) = measured(`M = list up to 201 of choice { a: { align 8 }, b: { align 7 } }`)
  listing = short_listing(sizes, root)
  expect listing.count(row => row.depth == 1) > 4 and listing.last()?.content is some(:repeats(_))
  expect spell_out(listing) == example.build(sizes, root)
}

test "a huge message has a short listing" {
  var text = "D0 = list(u16) of u8\n"
  for i in 1..40 { text.add("D{i} = \{ a: D{i - 1}, b: D{i - 1} }\n") }
  (sizes, root) = measured(text)
  expect short_listing(sizes, root).size == 2 * 39 + 4
}
