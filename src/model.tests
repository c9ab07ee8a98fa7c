// Random layouts, and a slow model of them that's written from README.md and shares no code with
// the program. It follows every valid message, and doesn't assume that the furthest end is the
// best.
import random

// A prefix is given by its width in bits, with 0 for a varint. Offsets are in bits too.
pub type Sketch =
  | field(Int)   // this many bytes
  | number(Int)  // this many bits
  | align(Int)
  | record(List<Sketch>)
  | choice(width: Int, List<Sketch>)
  | optional(width: Int, Sketch)
  | array(Int, Sketch)
  | list(width: Int, limit: Int?, Sketch)
  | named(Int)

// The last definition is the message.
pub data Model {
  definitions: List<Sketch>,
  // A wide layout has too many messages to follow. Two that are a multiple of `cycle` apart get the
  // same padding from there on, so this follows just the longer.
  is_thinned: Bool = false,
  // The names of the limits that have one, by their lists' numbers.
  names: Map<Int, Text> = Map(),
}

// The model follows every count, so it can't try the limits of a list whose items take no room.
pub const max_modeled_limit = 200

// A multiple of every alignment that's drawn, in bits.
const cycle = 8 * 48

// Half of the layouts that are drawn stay in whole bytes, and the others get widths of any size.
fn Model.maybe_packed(take self, edit rng: random.Rng) -> Model {
  var model = self
  if rng.below(2) == 0 {
    for edit definition in model.definitions { pack(edit definition, edit rng) }
  }

  model
}

fn pack(edit sketch: Sketch, edit rng: random.Rng) {
  // A wide layout keeps its varints, and the empty alternatives that push up a tag.
  if sketch is :field(1..=7) and rng.below(4) > 0 {
    sketch = :number(1 + rng.below(if rng.below(4) == 0 { 64 } else { 12 }))
  }

  match edit sketch {
    :field(_) | :number(_) | :align(_) | :named(_) => {}
    :record(inner) => for edit each in inner { pack(edit each, edit rng) }
    :choice(width, inner) => {
      width = other_width(edit rng, width, inner.size - 1)
      for edit each in inner { pack(edit each, edit rng) }
    }
    :optional(width, inner) => {
      width = other_width(edit rng, width, 1)
      pack(edit inner, edit rng)
    }
    :array(_, item) => pack(edit item, edit rng)
    :list(width, limit, item) => {
      width = other_width(edit rng, width, limit else 0)
      pack(edit item, edit rng)
    }
  }
}

// Returns a width that can hold the number, and often only just. A varint stays as it is.
fn other_width(edit rng: random.Rng, width: Int, highest: Int) -> Int {
  if width == 0 { return 0 }
  least = max(u64(highest).bit_width(), 1)
  least + rng.below(if rng.below(4) == 0 { 33 - least } else { 3 })
}

// With `may_be_endless`, a list may have no limit and a definition may hold itself.
pub fn Model.random(seed: u64, may_be_endless: Bool = false) -> Model {
  var rng = random.new(seed), definitions = List<Sketch>()
  for index in 0..1 + rng.below(3) {
    definitions.push(:record(List.filled_by(3, _ => draw(edit rng, 2, index, may_be_endless))))
  }

  Model { definitions }.maybe_packed(edit rng)
}

fn draw(edit rng: random.Rng, depth: Int, index: Int, may_be_endless: Bool) -> Sketch {
  width = [0, 8, 16, 32][rng.below(4)]
  kind = rng.below(if depth == 0 { 3 } else { 10 })
  is_endless = may_be_endless and rng.below(6) == 0
  if kind == 0 { return :align([1, 2, 3, 4, 4, 6, 8, 16][rng.below(8)]) }
  if kind == 1 and index > 0 and depth > 0 { return :named(rng.below(index)) }
  if kind <= 2 { return :field(rng.below(8)) }
  inner = List.filled_by(1 + rng.below(3), _ => draw(edit rng, depth - 1, index, may_be_endless))
  match kind {
    3 => :record(inner)
    4 if is_endless => :choice(width, inner + [:array(2, :named(index))])
    4 | 5 => :choice(width, inner)
    6 => :optional(8, if is_endless { :named(index) } else { :record(inner) })
    7 => :array(1 + rng.below(3), :record(inner))
    8 if is_endless => :list(width, rng.below(3), :record(inner + [:named(index)]))
    _ if is_endless => :list(0, none, :record(inner))
    else => :list(width, rng.below(5), :record(inner))
  }
}

// A layout with a varint count or tag near where it gains a byte, among padding and other lists.
pub fn Model.wide(seed: u64) -> Model {
  var rng = random.new(seed)
  wide = draw_wide(edit rng)
  outer: Sketch = match rng.below(4) {
    0 => :list(0, 1 + rng.below(3), among_others(edit rng, wide))
    1 => :choice(0, [:field(rng.below(600)), among_others(edit rng, wide)])
    2 if wide is :choice(_, _) => :list(0, near(edit rng, 128), wide)
    else => wide
  }

  Model { definitions: [among_others(edit rng, outer)], is_thinned: true }.maybe_packed(edit rng)
}

fn draw_wide(edit rng: random.Rng) -> Sketch {
  if rng.below(3) == 0 {
    // The last few alternatives compete, though some of them have a longer tag.
    last = List.filled_by(4, _ => draw(edit rng, 1, 0, false))
    return :choice(0, List.filled(near(edit rng, 126), Sketch.field(0)) + last)
  }

  :list(0, near(edit rng, 128), :record(List.filled_by(2, _ => draw(edit rng, 1, 0, false))))
}

// The same, with a count near where it gains its third byte.
pub fn Model.very_long(seed: u64) -> Model {
  var rng = random.new(seed)
  item = Sketch.record(List.filled_by(2, _ => draw(edit rng, 0, 0, false)))
  list = Sketch.list(0, near(edit rng, 16_384), item)
  Model { definitions: [among_others(edit rng, list)], is_thinned: true }.maybe_packed(edit rng)
}

// A layout of short lists that hold each other in every way, and often share a definition.
pub fn Model.nested(seed: u64) -> Model {
  var rng = random.new(seed), definitions = List<Sketch>()
  for index in 0..1 + rng.below(4) {
    definitions.push(:record(List.filled_by(1 + index, _ => draw_nested(edit rng, 3, index))))
  }

  Model { definitions, is_thinned: true }.maybe_packed(edit rng)
}

fn draw_nested(edit rng: random.Rng, depth: Int, index: Int) -> Sketch {
  if depth == 0 or rng.below(4) == 0 {
    if index > 0 and rng.below(3) > 0 { return :named(rng.below(index)) }
    return draw(edit rng, 0, index, false)
  }

  inner = draw_nested(edit rng, depth - 1, index)
  match rng.below(12) {
    0 | 1 => :record([inner, draw_nested(edit rng, depth - 1, index)])
    2 => :choice(0, [inner, draw_nested(edit rng, depth - 1, index)])
    3 => :optional(8, inner)
    4 => :array(2, inner)
    5 if rng.below(2) == 0 => :list(0, rng.below(3), :record([inner, :named(index)]))
    else => :list(0, rng.below(5), inner)
  }
}

fn among_others(edit rng: random.Rng, sketch: Sketch) -> Sketch {
  before = draw(edit rng, 1, 0, false)
  :record([before, sketch, draw(edit rng, 1, 0, false)])
}

fn near(edit rng: random.Rng, number: Int) -> Int { number - 2 + rng.below(4) }

// Names most of the limits, from so few names that many are shared. Each gets its lists' lowest
// limit.
pub fn Model.with_names(self, seed: u64) -> Model {
  var rng = random.new(seed), named = copy self
  choices = 1 + rng.below(5)
  lists = @lists().sorted_by(list => list.number)
  for list in lists {
    if list.limit is not none and rng.below(3) > 0 {
      named.names[list.number] = "MAX_{rng.below(choices)}"
    }
  }

  named.with_limits(
    lists.map(list => named.sharing(list.number).filter_map(other => lists[other].limit).min())
  )
}

// Returns the numbers of the lists that change if this one's limit is edited.
pub fn Model.sharing(self, number: Int) -> List<Int> {
  name = @names.get(number) else return [number]
  @names.keys().filter(other => @names[other] == name)
}

// Whether the layout would be accepted with this limit for the list.
pub fn Model.can_count(self, number: Int, limit: Int) -> Bool {
  sharing = @sharing(number)
  @lists().all(list => not sharing.has(list.number) or list.width == 0 or limit < 1 << list.width)
}

pub fn Model.source(self) -> Text {
  var text = "", next = 0
  for list in @lists() {
    if @names.get(list.number) is some(name) and @sharing(list.number)[0] == list.number {
      text.add("{name} = {list.limit else panic("a name has a number")}\n")
    }
  }

  for index, definition in @definitions {
    text.add("D{index} = {@text_of(definition, edit next)}\n")
  }

  text
}

// `next` is the number of the next list to end.
fn Model.text_of(self, sketch: Sketch, edit next: Int) -> Text {
  match sketch {
    :field(size) => "bytes {size}"
    :number(bits) => "u{bits}"
    :align(alignment) => "\{ align {alignment} }"
    :record(inner) => @members_source(inner, edit next)
    :choice(width, inner) => "choice{prefix_source(width)} {@members_source(inner, edit next)}"
    :optional(8, inner) => "optional {@text_of(inner, edit next)}"
    :optional(width, inner) => "optional{prefix_source(width)} {@text_of(inner, edit next)}"
    :array(count, item) => "array {count} of {@text_of(item, edit next)}"
    :list(width, limit, item) => {
      item_text = @text_of(item, edit next)
      next += 1
      most = limit else return "list of {item_text}"
      "list{prefix_source(width)} up to {@names.get(next - 1) else "{most}"} of {item_text}"
    }
    :named(index) => "D{index}"
  }
}

fn Model.members_source(self, inner: [Sketch], edit next: Int) -> Text {
  members = List.filled_by(inner.size, i => "m{i}: {@text_of(inner[i], edit next)}").join(", ")
  "\{ {members} }"
}

fn prefix_source(width: Int) -> Text {
  if width == 0 { "" } else { "(u{width})" }
}

// Returns the layout with other limits. They're in the order in which the lists end in the source.
pub fn Model.with_limits(self, limits: [Int?]) -> Model {
  var changed = copy self, next = 0
  for edit definition in changed.definitions { set_limits(edit definition, limits, edit next) }
  changed
}

fn set_limits(edit sketch: Sketch, limits: [Int?], edit next: Int) {
  match edit sketch {
    :field(_) | :number(_) | :align(_) | :named(_) => {}
    :record(inner) | :choice(_, inner) => for edit each in inner {
      set_limits(edit each, limits, edit next)
    }
    :optional(_, inner) | :array(_, inner) => set_limits(edit inner, limits, edit next)
    :list(_, limit, item) => {
      set_limits(edit item, limits, edit next)
      limit = limits[next]
      next += 1
    }
  }
}

// A list's number is its position among the limits that `with_limits` takes.
pub data WrittenList { number: Int, width: Int, limit: Int?, held: Set<Int> }

// Returns the lists in the order in which they begin in the source.
pub fn Model.lists(self) -> List<WrittenList> {
  var lists = List<WrittenList>(), by_definition = List<Set<Int>>()
  for definition in @definitions {
    by_definition.push(find_lists(definition, by_definition, edit lists))
  }

  lists
}

// Adds the lists that are written in a sketch, and returns the numbers of all that are inside it.
fn find_lists(sketch: Sketch, earlier: [Set<Int>], edit lists: List<WrittenList>) -> Set<Int> {
  match sketch {
    :field(_) | :number(_) | :align(_) => Set()
    :named(index) => if index < earlier.size { earlier[index] } else { Set() }
    :record(inner) | :choice(_, inner) =>
      Set.of(inner.flat_map(each => find_lists(each, earlier, edit lists).keys()))
    :optional(_, inner) | :array(_, inner) => find_lists(inner, earlier, edit lists)
    :list(width, limit, item) => {
      position = lists.size
      held = find_lists(item, earlier, edit lists)
      number = lists.size
      lists.insert(position, WrittenList { number, width, limit, held })
      held.union(Set.of([number]))
    }
  }
}

// Returns the set of limits for a message that has these lists, and fits if they're all empty.
pub fn Model.share_room(self, used: [Int], buffer: Int) -> List<Int?> {
  turns = @turns(used)
  var limits = List<Int?>.filled(@lists().size, 0)
  for list in turns {
    if @one_higher(list, limits, limits) is some(longer) and @fits(longer, buffer) {
      limits = longer
    }
  }

  with_items = turns.filter(list => limits[list.number] == 1)
  loop {
    var longer = copy limits
    for list in with_items { longer = @one_higher(list, limits, longer) else longer }
    if longer == limits or not @fits(longer, buffer) { break }
    limits = longer
  }

  for list in turns {
    while @one_higher(list, limits, limits) is some(longer) and @fits(longer, buffer) {
      limits = longer
    }
  }

  used.map(number => limits[number])
}

// Returns the list that takes each turn.
fn Model.turns(self, used: [Int]) -> List<WrittenList> {
  var waiting = @lists().filter(list => used.has(list.number)), turns = List<WrittenList>()
  loop {
    free = waiting.filter(list => not waiting.any(other => other.held.has(list.number)))
    list = free.first_where(each => not @is_held(each.number, waiting)) else free.first() else break
    waiting.retain(other => not @sharing(list.number).has(other.number))
    turns.push(list)
  }

  turns
}

// Whether one of these lists with another limit holds one of them that has this list's.
fn Model.is_held(self, number: Int, lists: [WrittenList]) -> Bool {
  sharing = @sharing(number)
  inner = lists.map(list => list.number).filter(each => sharing.has(each))
  lists.any(outer => not sharing.has(outer.number) and inner.any(each => outer.held.has(each)))
}

// Returns the limits with one more item than before for this list and any that share its name, or
// none if it already had all of its own.
fn Model.one_higher(self, list: WrittenList, before: [Int?], limits: [Int?]) -> List<Int?>? {
  if before[list.number] == list.limit { return none }
  var higher = copy limits
  for number in @sharing(list.number) { higher[number] = (try before[list.number]) + 1 }
  higher
}

fn Model.fits(self, limits: [Int?], buffer: Int) -> Bool {
  @with_limits(limits).longest() is some(size) and size <= buffer
}

// Some message has reached a list with no limit, or a definition inside itself.
type Endless {}

// Returns the bytes in the longest message, or none if there's always a longer one.
pub fn Model.longest(self) -> Int? {
  last = @definitions.size - 1
  sizes = @ends(@definitions[last], last, Set.of([0])) catch Endless(_) { return none }
  sizes.map(bits => aligned(bits, 1) / 8).max()
}

// Returns each offset at which the sketch can end, from any of the starts.
fn Model.ends(self, sketch: Sketch, inside: Int, starts: Set<Int>) -> Set<Int> {
  var all = Set<Int>()
  match sketch {
    :field(size) => return moved(starts, 8 * size)
    :number(bits) => return moved(starts, bits)
    :align(alignment) => all = Set.of(starts.map(at => aligned(at, alignment)))
    :record(inner) => {
      all = starts
      for each in inner { all = @ends(each, inside, all) }
    }
    :choice(width, inner) => for tag, each in inner {
      all.add_all(@ends(each, inside, moved(starts, number_width(width, tag))))
    }
    :optional(width, inner) => all = @ends(:choice(width, [:field(0), inner]), inside, starts)
    :array(count, item) => {
      all = starts
      for _ in 0..count { all = @ends(item, inside, all) }
    }
    :list(width, some(limit), item) => {
      var after = Set<Int>()
      for count in 0..=limit {
        if count == 0 or number_width(width, count) != number_width(width, count - 1) {
          after = @ends(:array(count, item), inside, moved(starts, number_width(width, count)))
        } else {
          after = @ends(item, inside, after)
        }

        all.add_all(after)
      }
    }
    :list(_, none, _) => fail Endless {}
    :named(index) if index == inside => fail Endless {}
    :named(index) => all = @ends(@definitions[index], index, starts)
  }

  if @is_thinned { thinned(all) } else { all }
}

fn thinned(take offsets: Set<Int>) -> Set<Int> {
  if offsets.size <= 1 { return offsets }
  var furthest = [0; cycle]
  for at in offsets { furthest[at % cycle] = max(at, furthest[at % cycle]) }
  offsets.retain(at => at == furthest[at % cycle])
  offsets
}

// Whether the bytes are one whole message, with zeros to fill out the last.
pub fn Model.accepts(self, bytes: [u8]) -> Bool {
  end = @read(:named(@definitions.size - 1), bytes, 0) else return false
  aligned(end, 1) == 8 * bytes.size and read_bits(bytes, end, 8 * bytes.size - end) == 0
}

// Returns the offset at which the sketch ends, or none if it has a tag or a count that's wrong.
fn Model.read(self, sketch: Sketch, bytes: [u8], at: Int) -> Int? {
  match sketch {
    :field(size) => at + 8 * size
    :number(bits) => at + bits
    :align(alignment) => aligned(at, alignment)
    :record(inner) => {
      var end = at
      for each in inner { end = try @read(each, bytes, end) }
      end
    }
    :choice(width, inner) => {
      tag = try read_number(width, bytes, at)
      @read(try inner.get(tag), bytes, at + number_width(width, tag))
    }
    :optional(width, inner) => @read(:choice(width, [:field(0), inner]), bytes, at)
    :array(count, item) => @read(:record(List.filled(count, item)), bytes, at)
    :list(width, limit, item) => {
      count = try read_number(width, bytes, at)
      if limit is some(most) and count > most { return none }
      @read(:array(count, item), bytes, at + number_width(width, count))
    }
    :named(index) => @read(@definitions[index], bytes, at)
  }
}

pub fn read_number(width: Int, bytes: [u8], at: Int) -> Int? {
  if width > 0 { return read_bits(bytes, at, width) }
  first = try read_bits(bytes, at, 8)
  if first < 128 { first } else { first - 128 + 128 * try read_number(0, bytes, at + 8) }
}

// Each byte is filled from its lowest bit, and a number goes lowest bit first.
pub fn read_bits(bytes: [u8], at: Int, count: Int) -> Int? {
  if count == 0 { return 0 }
  Int((try bytes.get(at / 8)) >> (at % 8)) % 2 + 2 * try read_bits(bytes, at + 1, count - 1)
}

fn moved(starts: Set<Int>, size: Int) -> Set<Int> { Set.of(starts.map(at => at + size)) }

// The alignment is in bytes.
fn aligned(at: Int, alignment: Int) -> Int { at.round_up(8 * alignment) }

fn number_width(width: Int, number: Int) -> Int {
  if width > 0 { width } else if number < 128 { 8 } else { 8 + number_width(0, number / 128) }
}

test "thinning doesn't change the longest message" (seed: u64) {
  model = Model.random(seed)
  expect Model { ..model, is_thinned: true }.longest() == model.longest()
}
