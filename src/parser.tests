import ./layout { Definition }
import ./model { Model }

fn problem(text: Str) -> Text {
  _ = parse(text) catch e { return "{e.line}:{e.column}: {e.message}" }
  "none"
}

fn member(name: Str, part: Id) -> Member { Member { name, part } }

test "each part comes after the parts that it holds, and a definition is shared" {
  layout = parse(`
    Point = bytes 6  # x, y and z
    Move = { from: Point, align 4, path: array 3 of Point, how: choice(u16) { still, by: i24 } }
    `)
  expect layout.definitions
    == [Definition { name: "Point", part: 0 }, Definition { name: "Move", part: 6 }]
  expect layout.parts == [
    Part.field(48),
    :padding(32),
    :array(3, 0),
    :record([]),
    :field(24),
    :choice(:fixed(16), [member("still", 3), member("by", 4)]),
    :record([member("from", 0), member("align 4", 1), member("path", 2), member("how", 5)]),
  ]
}

test "each number has the size that its name gives" {
  for bits in 1..=64 {
    expect parse("M = u{bits}").parts == [Part.field(bits)]
    expect parse("M = i{bits}").parts == [Part.field(bits)]
  }

  expect parse("M = f32").parts == [Part.field(32)] and parse("M = f64").parts == [Part.field(64)]
}

test "a number's name can't be given to a definition, or to an alternative with no type" {
  name = each("u1", "i1", "u18", "i63", "u64")
  expect problem("{name} = u8") == "1:1: {name} is a built-in word"
  expect problem("M = choice \{ a, {name} }").starts_with("1:17: {name} is a type")
  expect problem("M = choice \{ {name}: \{ {name}: u8 } }") == "none"
}

test "a name that only looks like a number's is an ordinary one" {
  name =
    each("u", "u0", "i0", "u07", "i08", "u65", "u1_0", "u8x", "U8", "f16", "u" + "9".repeat(20))
  expect problem("M = {name}") == "1:5: {name} isn't defined above"
  expect problem("{name} = u8 M = {name}") == "none"
  expect problem("M = choice \{ a, {name} }") == "none"
}

test "an optional part is a choice with a one-byte tag" {
  expect parse("M = optional f64").parts[2]
    == :choice(:fixed(8), [member("absent", 0), member("present", 1)])
}

test "a tag or a count may be u1 to u32, which bounds a list's limit" {
  width = each(1..=32)
  most = (1 << width) - 1
  expect parse("M = optional(u{width}) u8").parts[2] is :choice(:fixed(given), _) and given == width
  expect parse("M = choice(u{width}) \{ a }").parts[1] is :choice(:fixed(tag), _) and tag == width
  expect parse("M = list(u{width}) of u8").parts[1] is :list(items)
    and items.prefix == :fixed(width)
    and items.limit == most
  expect problem("M = list(u{width}) up to {most} of u8") == "none"
  expect problem("M = list(u{width}) up to {most + 1} of u8").ends_with("a number from 0 to {most}")
}

test "a tag or a count can be nothing else, but for a varint" {
  (kind, rest) = each(("optional", "u8"), ("choice", `{ a }`), ("list", "of u8"))
  word = each("u0", "u01", "u33", "i8", "f32", "8", "")
  expect problem("M = {kind}({word}) {rest}") == "1:{kind.size + 6}: expected u1 to u32, or varint"
  expect problem("M = {kind}(varint) {rest}") == "none"
}

test "a list with no limit of its own has that of its count" {
  expect parse("M = list(u8) of u8").parts[1] is :list(Items { limit: 255, .. })
  expect parse("M = list(u32) up to 0 of u8").parts[1] is :list(Items { limit: 0, .. })
  expect parse("M = list of u8").parts[1] is :list(Items { prefix: :varint, limit: none, .. })
}

test "a limit may be named, from 0 to 10^18" {
  value = each(0, 60, ceiling)
  name = each("MAX", "_max", "m2", "of", "varint", "u65")
  layout = parse("# From max.h\n{name} =\n{value} M = list up to {name} of u8 UNUSED = 007")
  expect layout.list(1).limit == value and layout.definitions == [Definition { name: "M", part: 1 }]
  expect layout.named_limits
    == [NamedLimit { name, line: 2, value }, NamedLimit { name: "UNUSED", line: 3, value: 7 }]
}

test "a limit is defined in digits" {
  number = each("{ceiling + 1}", "9".repeat(30), "1_000", "0x10", "1e3")
  expect problem("MAX = {number} M = u8") == "1:7: expected a number from 0 to {ceiling}"
  expect problem("MAX = -1 M = u8") == "1:7: expected a type"
}

test "limits and types share one set of names" {
  expect problem("A = {each("1", "u8")}\nA = {each("1", "u8")}") == "2:1: A is already defined"
  word = each("list", "align", "u8", "f32")
  expect problem("{word} = 1 M = u8") == "1:1: {word} is a built-in word"
}

test "a field or an alternative may have a limit's name" {
  expect problem(`A = 1 M = { A: choice { A, B }, B: choice { A: u8 } } B = 2`) == "none"
}

test "a named limit has to fit the count of each list that uses it" {
  width = each(1..=32)
  most = (1 << width) - 1
  lists = "L = list up to MAX of u8\nM = list(u{width}) up to\nMAX of u8"
  expect problem("MAX = {most} {lists}") == "none"
  expect problem("MAX = {most + 1} {lists}")
    == "3:1: MAX is {most + 1}, but a u{width} can't count past {most}"
}

test "a type isn't a limit, and a limit isn't a type" {
  name = each("T", "M", "u8")
  expect problem("T = u8 M = list up to {name} of u8") == "1:23: {name} is a type, not a limit"
  before = each("", "optional ", "list of ", "array 2 of ", `{ a: `, `choice { a: `)
  expect problem("MAX = 1\nM = {before}MAX") == "2:{before.size + 5}: MAX is a limit, not a type"
}

test "arrays, bytes and align take only digits" {
  expect problem("N = 4 M = array N of u8") == "1:17: expected a number from 1 to {ceiling}"
  expect problem("N = 4 M = bytes N") == "1:17: expected a number from 0 to {ceiling}"
  expect problem(`N = 4 M = { align N }`) == "1:19: expected a number from 1 to 65536"
}

test "a list knows where it was written" {
  parts = parse("M = \{\n rows: optional array 2 of\n list of u8 }").parts
  expect parts[2] is :list(items) and "{items.place}" == "M.rows[] (line 3)"
}

test "a definition may hold itself, if a message can end" {
  expect parse("A = u8 B = list of B").parts[1] is :again(_, 1)
  expect problem("A = optional A") == "none"
  expect problem(`A = { x: u8, a: array 1 of A }`)
    == "1:1: A always holds another A, so no message can end"
  expect problem(`A = choice { a: A, b: A }`)
    == "1:1: A always holds another A, so no message can end"
}

// The ways in which a definition can lead back to itself.
type Shape =
  | byte
  | itself
  | earlier
  | both(Shape, Shape)
  | either(Shape, Shape)
  | optional(Shape)
  | array(Shape)
  | list(Shape)

fn Shape.source(self) -> Text {
  match self {
    :byte => "u8"
    :itself => "M"
    :earlier => "Chain"
    :both(a, b) => "\{ a: {a.source()}, b: {b.source()} }"
    :either(a, b) => "choice \{ a: {a.source()}, b: {b.source()} }"
    :optional(inner) => "optional {inner.source()}"
    :array(inner) => "array 2 of {inner.source()}"
    :list(inner) => "list up to 1 of {inner.source()}"
  }
}

fn Shape.must_recur(self) -> Bool {
  match self {
    :itself => true
    :byte | :earlier | :optional(_) | :list(_) => false
    :both(a, b) => a.must_recur() or b.must_recur()
    :either(a, b) => a.must_recur() and b.must_recur()
    :array(inner) => inner.must_recur()
  }
}

test "a definition is refused just when it always holds itself" (shape: Shape) {
  refusal = "2:1: M always holds another M, so no message can end"
  expect problem("Chain = optional Chain\nM = {shape.source()}\nLast = M")
    == if shape.must_recur() { refusal } else { "none" }
}

// If it were accepted, the maximum would leave out that member's bytes.
test "a member that has lost its colon or its name is refused" (shape: Shape) {
  text = "Chain = optional Chain\nM = optional {shape.source()}"
  expect problem(text) == "none"
  for at, byte in text.bytes {
    if byte != ':' { continue }
    expect problem(text[..at] + text[at + 1..]) != "none"
    expect problem(text[..at - 1] + text[at + 1..]) != "none"
  }
}

table Gap         | source: Str       | is_separator: Bool {
  space           | " "               | false
  tab             | "\t"              | false
  comma           | ","               | true
  spaced_comma    | " , "             | true
  line_end        | "\n"              | true
  comment         | " # a: u8, b\n  " | true
  comma_then_line | ",\n"             | true
  line_then_comma | "\n, "            | true
}

// What follows an alternative's name. Types end in each kind of token, and some on a later line.
table Payload | source: Str {
  empty       | ""
  word        | ": u8"
  number      | ": bytes 3"
  record      | `: { x: u8 align 2 y: u8 }`
  late_colon  | "\n: u8"
  late_word   | ": list of  # items\nu8"
  late_brace  | ": choice \{\nx\ny }"
}

// A type that has lost its colon looks like an empty alternative, whatever it's called.
test "alternatives need a comma or a line end between them, just when either has no type" (
  first: Payload,
  others: List<(Gap, Payload)>,
) {
  var text = "M = choice \{ first{first.source}", previous = first
  for index, (gap, payload) in others {
    text += gap.source
    lines = text.split('\n').list()
    place = "{lines.size}:{lines[lines.size - 1].size + 1}"
    text += "a{index}{payload.source}"
    if not gap.is_separator and (previous is :empty or payload is :empty) {
      expect problem(text + "}") == "{place}: a colon or a comma is missing near a{index}"
      return
    }

    expect problem(text + "}") == "none"
    previous = payload
  }
}

test "an alternative that has lost its colon is refused, whatever its type is called" {
  before = each("", "idle, ", "idle\n", "tap: u8 ")
  lost =
    each("uint32", "Beet", "steps", "u8", "M", "bytes", "align", "optional x", "list of x", `{}`)
  after = each("", ", off", "\noff", " walk: u8")
  expect problem("M = choice \{ {before}steps: u8{after} }") == "none"
  expect problem("M = choice \{ {before}steps {lost}{after} }") != "none"
}

test "a definition may be another name for an earlier one" {
  layout = parse(`A = optional A B = A C = { b: B, c: optional C }`)
  expect layout.definitions.map(each => each.part) == [2, 2, 6]
  expect layout.homes == [0, 0, 0, 2, 2, 2, 2]
}

test "a comment ends at a lone CR, and a byte-order mark is skipped" {
  expect parse("A = u8  # short\rM = u64\r").definitions.size == 2
  expect problem("\u{feff}M = u8") == "none"
}

test "a layout and its mistakes read the same, however an editor saved it" (seed: u64) {
  plain = Model.random(seed, may_be_endless: true).source().replace(",", "  # a comment\n")
  line_end = each("\n", "\r\n", "\r")
  saved = each("", "\u{feff}") + plain.replace("\n", line_end)
  expect parse(saved) == parse(plain)
  expect problem(saved + "?") == problem(plain + "?")
}

test "a built-in word can name a field" { expect problem(`M = { align: u8, list: u8 }`) == "none" }

test "a mistake is reported where it is" {
  expect problem("# nothing\n") == "2:1: expected a definition, such as Message = u8"
  expect problem("M =") == "1:4: expected a type"
  expect problem("u8 = u16") == "1:1: u8 is a built-in word"
  expect problem("M = u8\nM = u8") == "2:1: M is already defined"
  expect problem("M = N\nN = u8") == "1:5: N isn't defined above"
  expect problem("M = align 4") == "1:5: align goes among a record's fields"
  expect problem(`M = { a: u8`) == "1:12: expected a name or }"
  expect problem(`M = { a u8 }`) == "1:9: expected : and a type"
  expect problem(`M = { a: u8, a: u8 }`) == "1:14: M already has a"
  expect problem(`M = choice {}`) == "1:5: a choice needs an alternative"
  expect problem("M = list(u64) of u8") == "1:10: expected u1 to u32, or varint"
  expect problem("M = list up 3 of u8") == "1:13: expected to"
}

test "a type in a choice isn't taken for an empty alternative" {
  advice = "is a type, so write name: TYPE, or TYPE: \{} for an empty alternative"
  expect problem(`M = choice { a, u32, b, u64 }`) == "1:17: u32 " + advice.replace("TYPE", "u32")
  expect problem(`B = bytes 200 M = choice { idle, B }`) == "1:34: B " + advice.replace("TYPE", "B")
  expect problem(`M = choice { idle, B } B = bytes 200`) == "1:20: B " + advice.replace("TYPE", "B")
  expect problem(`M = choice { u8: {}, M: {}, get, list }`) == "none"
}

test "a missing colon or comma is reported at the second name" {
  missing = "a colon or a comma is missing near"
  expect problem(`M = choice { a b }`) == "1:16: {missing} b"
  expect problem(`M = choice { a b: u8 }`) == "1:16: {missing} b"
  expect problem(`M = choice { a: u8 x4 }`) == "1:20: {missing} x4"
  expect problem(`M = choice { a u32, b u64 }`) == "1:16: {missing} u32"
  expect problem(`M = choice { beat beat }`) == "1:19: {missing} beat"
  expect problem(`M = choice { a: choice { x, }b }`) == "1:30: {missing} b"
}

test "a misspelt type that stands alone is an empty alternative" {
  expect parse(`Beat = u16 M = choice { idle, Beet }`)
    == parse(`Beat = u16 M = choice { idle: {}, Beet: {} }`)
}

test "numbers are checked against their ranges" {
  expect problem("M = list(u8) up to 256 of u8") == "1:20: expected a number from 0 to 255"
  expect problem("M = array 0 of u8") == "1:11: expected a number from 1 to {ceiling}"
  expect problem("M = bytes 99999999999999999999") == "1:11: expected a number from 0 to {ceiling}"
  expect problem(`M = { align 0 }`) == "1:13: expected a number from 1 to 65536"
  expect problem(`M = { align 65536, align 3 }`)
    == "1:26: the alignments have no common multiple up to 65536"
}

test "a tag has to tell the alternatives apart" {
  names = List.filled_by(256, i => "a{i}").join(", ")
  expect problem("M = choice(u8) \{ {names} }") == "none"
  expect problem("M = choice(u8) \{ {names}, b }") == "1:5: a u8 can't tell 257 alternatives apart"
  expect problem(`M = choice(u1) { a, b }`) == "none"
  expect problem(`M = choice(u1) { a, b, c }`) == "1:5: a u1 can't tell 3 alternatives apart"
}

test "nesting is limited, within a definition and through them" {
  too_deep = "parts are nested more than 1000 deep"
  expect problem("M = " + "optional ".repeat(999) + "u8") == "none"
  expect problem("M = " + "optional ".repeat(1000) + "u8").ends_with(too_deep)
  half = "optional ".repeat(500)
  expect problem("A = {half} u8 B = {half} A").ends_with(too_deep)
}
