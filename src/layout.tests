import ./model { Model }
import ./parser
import ./sizes { Sizes }

test "an excerpt has just the parts inside its definitions, and a grain of its own" {
  whole = parser.parse(
    `N = 3 Bits = list up to N of u1 Word = u16 Alias = Word M = list up to N of Alias Last = M`
  )
  excerpt = Excerpt.new(whole, [whole.definitions[3].part])
  expect excerpt.copied.definitions.map(each => each.name) == ["Word", "M"]
  expect excerpt.parts.origins == [2, 3] and excerpt.copied.grain == :byte
  expect excerpt.leads == Map.of_pairs([(1, 1)])
}

test "a definition is as long in an excerpt as in the whole layout" (seed: u64) {
  model = each(Model.random(seed, may_be_endless: true), Model.nested(seed)).with_names(seed)
  whole = Sizes.new(parser.parse(model.source()))
  for definition in whole.layout.definitions {
    excerpt = Excerpt.new(whole.layout, [definition.part])
    expect Sizes.new(excerpt.copied).largest(excerpt.parts.position(definition.part))
      == whole.largest(definition.part)
  }
}
