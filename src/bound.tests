import ./helpers { measured }
import ./model { Model }

fn bound_of(text: Str) -> Bound {
  (sizes, root) = measured(text)
  find(sizes, root)
}

test "a layout is unbounded just when its messages can always be longer" (seed: u64) {
  model = Model.random(seed, may_be_endless: true)
  if model.longest() is some(size) {
    expect bound_of(model.source()) == :at_most(size)
  } else {
    expect bound_of(model.source()) is :unbounded(_)
  }
}

test "a huge layout isn't mistaken for an unbounded one" (seed: u64) {
  model = Model.random(seed, may_be_endless: true)
  last = "D{model.definitions.size - 1}"
  bound = bound_of(model.source() + "M = \{ a: bytes {ceiling}, b: {last} }")
  expect (bound is :too_large) == (model.longest() is not none)
}

test "a list of empty items is unbounded by its count alone" {
  expect bound_of(`M = list of {}`) == :unbounded([:no_limit(Place { path: "M", line: 1 })])
}

test "an unbounded definition that the message doesn't use is no cause" {
  expect bound_of("Log = list of u8 M = u16") == :at_most(2)
}

test "a message is too large to measure once its last byte is the one that reaches 10^18" {
  expect bound_of(`M = { a: bytes 999999999999999998, b: u8 }`) == :at_most(ceiling - 1)
  expect bound_of(`M = { a: bytes 999999999999999998, b: u9 }`) == :too_large
  expect bound_of("M = array {ceiling} of u1") == :at_most(ceiling / 8)
  expect bound_of("M = array {ceiling} of array {ceiling} of u63") == :too_large
}
