// Reads a layout from its text. README.md describes the language.
import scan
import ./layout { Id, Items, Layout, Member, NamedLimit, Part, Place }
import ./prefix { FixedWidth, Prefix }
import ./profile { Count, ceiling, common_cycle, max_cycle }

// Examples are built by recursion, so this keeps them within the stack.
pub const max_nesting = 1000

const word_bytes = ascii_set_where(c => c is 'a'..='z' | 'A'..='Z' | '0'..='9' | '_')
const keywords: List<Text> = ["align", "array", "bytes", "choice", "list", "optional"]

// Returns the bits in a number such as u18, i7 or f32.
fn number_size(word: Str) -> Int? {
  if word == "f32" { return 32 }
  if word == "f64" { return 64 }
  width_after("u", word) else width_after("i", word)
}

fn prefix_named(word: Str) -> Prefix? {
  if word == "varint" { return :varint }
  :fixed(try FixedWidth.of(try width_after("u", word)))
}

// Reads a letter and then a width from 1 to 64, with no leading zero.
fn width_after(letter: Str, word: Str) -> Int? {
  digits = try word.strip_prefix(letter)
  width = try digits.parse_digits(10)
  if digits.starts_with("0") or width > 64 { none } else { width }
}

type Parser {
  input: scan.Scanner,
  lines: scan.LineIndex,
  layout: Layout = Layout.new(),
  nestings: List<Int> = [],  // how deep each part goes
  defined: Map<Text, Id> = Map(),
  limits: Map<Text, Size> = Map(),  // each name's position among the layout's named limits
  leads: Map<Size, Id> = Map(),  // for each of those positions, the first list that has that limit
  defining: Text = "",
  bare_names: List<(Text, Size)> = [],  // each alternative that has no type, and its offset
}

// The line on which an alternative ends, and whether it has a type.
data Ending { line: Int, has_type: Bool }

// The layout that this returns defines at least one type.
pub fn parse(source: Str) -> Layout {
  // The scanner ends a comment or a line only at LF, and doesn't skip a byte-order mark.
  text = source.trim_prefix("\u{feff}").replace("\r\n", "\n").replace("\r", "\n")
  var parser = Parser {
    input: scan.new(text, scan.Comments { line: "#" }),
    lines: scan.LineIndex.new(text),
  }

  loop {
    parser.definition() catch TooDeep(_) { fail parser.too_deep() }
    if parser.input.skip_to_token() is none { break }
  }

  if parser.defined.is_empty() {
    fail parser.input.error("a limit isn't a message, so expected a type, such as Message = u8")
  }

  parser.check_bare_names()
  take parser.layout
}

// An alternative that's just a type's name was probably meant to hold that type, and taking it as
// empty would make the maximum too small. This comes last, since the type may be defined below.
fn Parser.check_bare_names(self) {
  for (name, start) in @bare_names {
    if number_size(name) is not none or @defined.has(name) {
      advice = "write name: {name}, or {name}: \{} for an empty alternative"
      fail @input.error_at(start, "{name} is a type, so {advice}")
    }
  }
}

fn Parser.definition(edit self) {
  start = @next_offset()
  name = @name("a definition, such as Message = u8")
  if keywords.has(name) or number_size(name) is not none {
    fail @input.error_at(start, "{name} is a built-in word")
  }

  if @defined.has(name) or @limits.has(name) {
    fail @input.error_at(start, "{name} is already defined")
  }

  @input.expect_token("=")
  if @input.skip_to_token() is some('0'..='9') {
    value = @number(0, ceiling)
    @limits[name] = @layout.define_limit(NamedLimit { name, line: @lines.line_at(start), value })
    return
  }

  @defining = name
  id = @part(name)
  if not @layout.can_end[id] {
    fail @input.error_at(start, "{name} always holds another {name}, so no message can end")
  }

  @defined[name] = id
  @layout.define(name, id)
}

fn Parser.part(edit self, path: Str) -> Id {
  max_depth max_nesting

  if @input.eat_token("\{") { return @add(:record(@members(path, is_choice: false))) }
  start = @next_offset()
  word = @name("a type")
  match word {
    "bytes" => @add(:field(8 * @number(0, ceiling)))
    "choice" => @choice(path, start)
    "optional" => {
      prefix = @prefix() else :fixed(8)
      absent = Member { name: "absent", part: @add(:record([])) }
      present = Member { name: "present", part: @part(path) }
      @add(:choice(prefix, [absent, present]))
    }
    "array" => {
      count = @number(1, ceiling)
      @expect_word("of")
      @add(:array(count, @part("{path}[]")))
    }
    "list" => @list(@place(path, start))
    else => @named(word, path, start)
  }
}

fn Parser.named(edit self, name: Str, path: Str, start: Size) -> Id {
  if number_size(name) is some(size) { return @add(:field(size)) }
  if name == @defining {
    return @add(:again(@place(path, start), @layout.definitions.size))
  }

  if name == "align" {
    fail @input.error_at(start, "align goes among a record's fields")
  }

  if @limits.has(name) { fail @input.error_at(start, "{name} is a limit, not a type") }
  @defined.get(name) else fail @input.error_at(start, "{name} isn't defined above")
}

fn Parser.choice(edit self, path: Str, start: Size) -> Id {
  prefix = @prefix() else :varint
  @input.expect_token("\{")
  members = @members(path, is_choice: true)
  if members.is_empty() { fail @input.error_at(start, "a choice needs an alternative") }
  if members.size > prefix.capacity() + 1 {
    fail @input.error_at(start, "a {prefix.word()} can't tell {members.size} alternatives apart")
  }

  @add(:choice(prefix, members))
}

fn Parser.list(edit self, take place: Place) -> Id {
  prefix = @prefix() else :varint
  var limit: Count? = if prefix is :varint { none } else { prefix.capacity() }
  var limit_name: Size? = none
  if @input.eat_keyword("up", word_bytes) {
    @expect_word("to")
    if @input.skip_to_token() is some('a'..='z' | 'A'..='Z' | '_') {
      index = @limit_name(prefix)
      (limit_name, limit) = (index, @layout.named_limits[index].value)
    } else {
      limit = @number(0, prefix.capacity())
    }
  }

  @expect_word("of")
  item = @part("{place.path}[]")
  id = @layout.parts.size
  lead = if limit_name is some(index) { @leads.get_or_insert(index, id) } else { id }
  @add(:list(Items { place, prefix, limit, limit_name, lead, item }))
}

// Reads the name of a limit that this count can hold, and returns its position in the layout.
fn Parser.limit_name(edit self, prefix: Prefix) -> Size {
  start = @next_offset()
  name = @name("a limit")
  if number_size(name) is not none or @defined.has(name) or name == @defining {
    fail @input.error_at(start, "{name} is a type, not a limit")
  }

  index = @limits.get(name) else fail @input.error_at(start, "{name} isn't defined above")
  value = @layout.named_limits[index].value
  if value > prefix.capacity() {
    reason = "a {prefix.word()} can't count past {prefix.capacity()}"
    fail @input.error_at(start, "{name} is {value}, but {reason}")
  }

  index
}

// Reads a record's fields or a choice's alternatives, and the closing brace.
fn Parser.members(edit self, path: Str, is_choice: Bool) -> List<Member> {
  var members = List<Member>(), names = Set<Text>()
  var previous: Ending? = none  // of the last alternative, unless a comma came after it
  while not @input.eat_token("}") {
    start = @next_offset()
    name = @name("a name or }")
    has_type = @input.eat_token(":")
    if previous is some(ending) and ending.needs_comma_before(@lines.line_at(start), has_type) {
      fail @input.error_at(start, "a colon or a comma is missing near {name}")
    }

    if name == "align" and not has_type and not is_choice {
      members.push(@padding())
    } else {
      if not has_type and not is_choice { fail @input.error("expected : and a type") }
      if names.has(name) { fail @input.error_at(start, "{path} already has {name}") }
      names.add(name)
      if not has_type { @bare_names.push((name, start)) }
      part = if has_type { @part("{path}.{name}") } else { @add(:record([])) }
      members.push(Member { name, part })
    }

    if is_choice {
      // Looking for a colon has already skipped any line ends after a name that has none.
      end = if has_type { @input.offset() } else { start }
      previous = Ending { line: @lines.line_at(end), has_type }
    }

    if @input.eat_token(",") { previous = none }
  }

  members
}

// Without this rule, `steps uint32` would be two empty alternatives, and the maximum too small.
fn Ending.needs_comma_before(self, next_line: Int, next_has_type: Bool) -> Bool {
  next_line == @line and not (@has_type and next_has_type)
}

fn Parser.padding(edit self) -> Member {
  start = @next_offset()
  alignment = @number(1, max_cycle)
  if common_cycle(@layout.cycle, 8 * alignment) is none {
    fail @input.error_at(start, "the alignments have no common multiple up to {max_cycle}")
  }

  Member { name: "align {alignment}", part: @add(:padding(8 * alignment)) }
}

// Reads the width of a tag or a count, if one is given.
fn Parser.prefix(edit self) -> Prefix? {
  if not @input.eat_token("(") { return none }
  start = @next_offset()
  prefix = prefix_named(@input.eat_word(word_bytes))
    else fail @input.error_at(start, "expected u1 to u32, or varint")
  @input.expect_token(")")
  prefix
}

fn Parser.add(edit self, take part: Part) -> Id {
  nesting = 1 + (part.children().map(id => @nestings[id]).max() else 0)
  if nesting > max_nesting { fail @too_deep() }
  @nestings.push(nesting)
  @layout.add(part)  // allow(slow-guard): each part's members are checked only once
}

fn Parser.name(edit self, expected: Str) -> Text {
  start = @next_offset()
  word = @input.eat_word(word_bytes)
  if word.is_empty() or word[0].is_digit() { fail @input.error_at(start, "expected {expected}") }
  word
}

fn Parser.number(edit self, low: Count, high: Count) -> Count {
  start = @next_offset()
  if @input.eat_word(word_bytes).parse_digits(10) is some(number) and low <= number <= high {
    return number
  }

  fail @input.error_at(start, "expected a number from {low} to {high}")
}

fn Parser.expect_word(edit self, word: Str) {
  if not @input.eat_keyword(word, word_bytes) { fail @input.error("expected {word}") }
}

fn Parser.next_offset(edit self) -> Size {
  _ = @input.skip_to_token()
  @input.offset()
}

fn Parser.place(self, path: Str, start: Size) -> Place {
  Place { path, line: @lines.line_at(start) }
}

fn Parser.too_deep(self) -> scan.ParseError {
  @input.error("parts are nested more than {max_nesting} deep")
}
