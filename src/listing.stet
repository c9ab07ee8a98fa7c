// Lists the parts of a longest message, for a person to read and for example.stet to build. Fields
// and padding are zeros, every list is full, and each choice takes the alternative that reaches
// furthest from where it stands.
//
// A part that starts at the same position in its cycle as before has the same bits as before, so
// it's only spelled out once. That keeps most listings short, however long the message is, but
// parts with long cycles can still take billions of rows.
part proofs/listing

import ./example
import ./layout { Id, Member }
import ./longest {
  in_step, items_bits, longest_message, members_bits, part_bits, part_is_exact,
  same_position_same_bits,
}
import ./packing { Bits, Packer, has_bits, zeros }
import ./prefix { Prefix }
import ./profile { Count, Offset, bit_ceiling, ceiling }
import ./reach { cycle_of }
import ./sizes { Sizes }

pub const max_rows = 1_000_000

// Its offset and size are in bits.
pub data Row { offset: Offset, size: Offset, depth: Size, name: Name, content: Content }

// A name may be of any length, and on a million rows, so it's borrowed from the layout.
pub type Name = word(Str) | items(first: Count, last: Count)

pub type Content =
  | zeros
  | number(Prefix, Count)
  | group                  // the deeper rows that follow
  | same_as(Offset)        // a copy of the bits at that offset
  | repeats(from: Offset)  // the bits from there to here, over and over

// Whether a reader who follows the rows in order gets just this message.
pub spec fn spells_out(rows: [Row], message: [Bool]) -> Bool {
  starts_to_spell(rows, message) and covered(rows, rows.size) == message.size
}

// Whether each row starts where the ones above it leave off, and is true of the message.
spec fn starts_to_spell(rows: [Row], message: [Bool]) -> Bool {
  every i, row in rows { row.offset == covered(rows, i) and row.is_true_of(message) }
}

// Where the first `count` rows leave off. A group's bits are given by the rows that follow it.
spec fn covered(rows: [Row], count: Int) -> Int {
  last = rows.get(count - 1) else return 0
  last.leaves_off()
}

pub spec fn Row.leaves_off(self) -> Int {
  if @content is :group { @offset } else { @offset + @size }
}

pub spec fn Row.is_true_of(self, message: [Bool]) -> Bool {
  @offset + @size <= message.size and match @content {
    :zeros => has_bits(message, zeros(@size), @offset)
    :number(prefix, number) => number <= prefix.capacity()
      and @size == prefix.size_of(number)
      and has_bits(message, prefix.bits_of(number), @offset)
    :group => true
    :same_as(from) => from + @size <= @offset and is_copy(message, from, @offset, @size)
    :repeats(from) => (from < @offset or @size == 0) and is_copy(message, from, @offset, @size)
  }
}

pub spec fn is_copy(message: [Bool], from: Int, to: Int, size: Int) -> Bool {
  0 <= from <= to
    and to + size <= message.size
    and every at in to..to + size { message[at] == message[at - (to - from)] }
}

// What becomes of the rows. An example is built as they come, so there may be any number of them.
type Output = kept(List<Row>) | packed(Packer)

type TooManyRows {}

type Lister {
  sizes: read Sizes,
  message: ProofOnly<Bits>,
  output: Output,
  // Where each part was spelled out, by its position in its cycle.
  listed: Map<(Id, Int), Offset> = Map(),
}
  claim @output.starts(@message.bits)
  claim every key, at in @listed {
    was_listed(@sizes, @message.bits, key.0, key.1, at, @output.end())
  }

// Returns none if there would be over `max_rows`.
pub fn rows(sizes: Sizes, root: Id, name: Str) -> List<Row>? {
  require root < sizes.profiles.size, sizes.largest(root) < ceiling
  proved require sizes.layout.rules().defines(root)

  // The listing is of the very message that's saved, and all of it.
  claim if result is some(all) { spells_out(all, longest_message(sizes, root)) }

  // No layout can make it use up memory with rows.
  claim if result is some(all) { all.size <= 1_000_000 }

  claim never panics except ["deep recursion"]
  claim terminates

  output = list_message(sizes, root, name, :kept([])) catch TooManyRows(_) { return none }
  :kept(all) = take output else panic("the rows are kept")
  all
}

// Returns the bits that the rows spell out, however many rows that takes.
pub fn bits(sizes: Sizes, root: Id) -> Packer {
  require root < sizes.profiles.size, sizes.largest(root) < ceiling
  proved require sizes.layout.rules().defines(root)
  claim result.bits() == longest_message(sizes, root)
  claim never panics except ["deep recursion"]

  output = list_message(
    sizes,
    root,
    "",
    :packed(Packer.new(sizes.largest(root))),
  ) catch TooManyRows(_) {
    panic("no rows are kept")
  }

  :packed(out) = take output else panic("the rows are packed")
  out
}

fn list_message(sizes: Sizes, root: Id, name: Str, take output: Output) -> Output {
  spec message = longest_message(sizes, root)
  proved require sizes.layout.rules().defines(root), sizes.largest(root) < ceiling
  proved require output.starts(message), output.end() == 0
  claim if fails { (old output) is :kept(_) }
  claim if succeeds {
    result.starts(message) and result.end() == message.size and result.is_like(old output)
  }

  proof part_is_exact(sizes, root, 0, 0)
  var lister = Lister { sizes, message: proof_only(Bits { bits: message }), output }

  end = lister.part(root, :word(name), 0, 0)
  fill = end.round_up(8) - end
  if fill > 0 {
    lister.add(Row { offset: end, size: fill, depth: 0, name: :word("fill"), content: :zeros })
  }

  take lister.output
}

// Lists a part that starts at `at`, and returns where it ends.
fn Lister.part(edit self, id: Id, name: Name, at: Offset, depth: Size) -> Offset {
  from name

  proved require @is_at(at), is_found(@sizes, @message.bits, id, at)
  proved require depth + id <= @sizes.profiles.size
  decreases (id, 2)
  claim if fails { @is_full(old self) }
  claim if succeeds {
    result == at + part_bits(@sizes, id, at, 0).size and @follows(old self, result)
  }

  end = @sizes.end(id, at)
  proof part_is_exact(@sizes, id, at, 0)
  row = Row { offset: at, size: end - at, depth, name, content: :group }
  key = (id, at % @sizes.cycle(id))
  if @sizes.layout.parts[id] is :field(_) | :padding(_) {
    @add(Row { ..row, content: :zeros })
  } else if @listed.get(key) is some(earlier) {
    proof part_is_copy(@sizes, @message.bits, id, earlier, at)
    @add(Row { ..row, content: :same_as(earlier) })
  } else {
    @add(row)
    @contents(id, at, end, depth + 1)
    @listed[key] = at
  }

  end
}

fn Lister.contents(edit self, id: Id, at: Offset, end: Offset, depth: Size) {
  proved require @is_at(at), is_found(@sizes, @message.bits, id, at)
  proved require end == at + part_bits(@sizes, id, at, 0).size
  proved require @sizes.layout.parts[id] is not (:field(_) | :padding(_))
  proved require depth + id <= @sizes.profiles.size + 1
  decreases (id, 1)
  claim if fails { @is_full(old self) } else { @follows(old self, end) }

  sizes = @sizes
  match sizes.layout.parts[id] {
    :record(members) => {
      var next = at
      for done, member in members {
        invariant next == at + members_bits(sizes, id, members, done, at, 0).size
        invariant @follows(old self, next)

        proof member_appears(sizes, @message.bits, id, members, members.size, done, at)
        next = @part(member.part, :word(member.name), next, depth)
      }
    }
    :choice(prefix, members) => {
      tag = sizes.best_tag(prefix, members, at)
      proof both_appear(
        @message.bits,
        prefix.bits_of(tag),
        part_bits(sizes, members[tag].part, at + prefix.size_of(tag), 0),
        at,
      )
      start = @number("tag", prefix, tag, at, depth)
      _ = @part(members[tag].part, :word(members[tag].name), start, depth)
    }
    :array(count, item) => @items(id, item, count, at, end, depth)
    :list(items) => {
      count = items.limit else panic("a message with a maximum has no list without a limit")
      proof both_appear(
        @message.bits,
        items.prefix.bits_of(count),
        items_bits(sizes, id, items.item, count, at + items.prefix.size_of(count), 0),
        at,
      )
      start = @number("count", items.prefix, count, at, depth)
      @items(id, items.item, count, start, end, depth)
    }
    :field(_) | :padding(_) => {}
    :again(_, _) => panic("a message with a maximum doesn't hold itself")
  }
}

fn Lister.number(
  edit self,
  name: Str,
  prefix: Prefix,
  number: Count,
  at: Offset,
  depth: Size,
) -> Offset {
  from name

  proved require @is_at(at), has_bits(@message.bits, prefix.bits_of(number), at)
  proved require @message.bits.size < bit_ceiling, number <= prefix.capacity()
  claim if fails { @is_full(old self) }
  claim if succeeds {
    result == at + prefix.size_of(number) and @follows(old self, result)
  }

  size = prefix.width(number)
  @add(Row { offset: at, size, depth, name: :word(name), content: :number(prefix, number) })
  at + size
}

// Once an item starts where an earlier one did in the cycle, the rest go around the same loop.
fn Lister.items(
  edit self,
  list: Id,
  item: Id,
  count: Count,
  start: Offset,
  end: Offset,
  depth: Size,
) {
  spec sizes = (old self).sizes
  proved require @is_at(start), are_found(sizes, @message.bits, list, item, count, start)
  proved require end == item_start(sizes, list, item, count, start)
  proved require depth + item <= sizes.profiles.size
  decreases (list, 0)
  claim if fails { @is_full(old self) } else { @follows(old self, end) }

  var at = start, starts = Map<Int, Offset>()
  for index in 0..count {
    invariant at == item_start(sizes, list, item, index, start) and @follows(old self, at)
    invariant every position, from in starts {
      from % cycle_of(sizes.profiles, item) == position
        and any earlier in 0..index { from == item_start(sizes, list, item, earlier, start) }
    }

    position = at % @sizes.cycle(item)
    if starts.get(position) is some(from) {
      proof rest_are_copies(sizes, @message.bits, list, item, count, start, index, from)
      name = Name.items(index, count - 1)
      return @add(Row { offset: at, size: end - at, depth, name, content: :repeats(from) })
    }

    starts[position] = at
    proof item_appears(sizes, @message.bits, list, item, count, index, start)
    at = @part(item, :items(index, index), at, depth)
  }
}

fn Lister.add(edit self, take row: Row) {
  proved require @is_at(row.offset), row.is_true_of(@message.bits)
  claim if fails { @is_full(old self) } else { @follows(old self, row.leaves_off()) }

  match edit @output {
    :kept(all) => {
      if all.size == max_rows { fail TooManyRows {} }
      all.push(row)
    }
    :packed(out) => example.add_row(edit out, row, @message)
  }
}
