// Walks through a longest message, and describes it in rows. listing.stet keeps those for a person
// to read, and example.stet builds the bytes from them. Fields and padding are zeros, every list is
// full, and each choice takes the alternative that reaches furthest from where it stands.
//
// A part that starts at the same position in its cycle as before has the same bits as before, so
// it's only spelled out once. That keeps most listings short, however long the message is, but
// parts with long cycles can still take billions of rows.
part proofs/walk

import ./layout { Id, Member }
import ./longest {
  in_step, items_bits, longest_message, members_bits, part_bits, part_is_exact,
  same_position_same_bits,
}
import ./packing { Bits, has_bits, zeros }
import ./prefix { Prefix }
import ./profile { Count, Offset, bit_ceiling, ceiling }
import ./reach { cycle_of }
import ./sizes { Sizes }

// Its offset and size are in bits.
pub data Row { offset: Offset, size: Offset, depth: Size, name: Name, content: Content }

// A name may be of any length, and on a million rows, so it's borrowed from the layout.
pub type Name = message | word(Str) | items(first: Count, last: Count)

pub type Content =
  | zeros
  | number(Prefix, Count)
  | group                  // the deeper rows that follow
  | same_as(Offset)        // a copy of the bits at that offset
  | repeats(from: Offset)  // the bits from there to here, over and over

pub spec fn Row.leaves_off(self) -> Int {
  if @content is :group { @offset } else { @offset + @size }
}

pub spec fn Row.is_true_of(self, message: [Bool]) -> Bool {
  @offset + @size <= message.size and match @content {
    :zeros => has_bits(message, zeros(@size), @offset)
    :number(prefix, number) => number <= prefix.capacity()
      and @size == prefix.size_of(number)
      and has_bits(message, prefix.bits_of(number), @offset)
    :group => true
    :same_as(from) => from + @size <= @offset and are_same_bits(message, from, @offset, @size)
    :repeats(from) =>
      (from < @offset or @size == 0) and are_same_bits(message, from, @offset, @size)
  }
}

// Whether the `size` bits at `to` are the same as those at `from`, which may overlap them.
pub spec fn are_same_bits(message: [Bool], from: Int, to: Int, size: Int) -> Bool {
  0 <= from <= to
    and to + size <= message.size
    and every at in to..to + size { message[at] == message[at - (to - from)] }
}

// Takes each row in turn. It may fail, which ends the walk.
pub trait Follower {
  type Failure

  // Whether the rows so far give the start of the message, and where they leave off.
  spec starts(self, message: [Bool]) -> Bool
  spec end(self) -> Int

  add(edit self, take row: Row, message: ProofOnly<Bits>) fails Self.Failure
    from row
    proved require @starts(message.bits), @end() == row.offset, row.is_true_of(message.bits)
    claim if succeeds { @starts(message.bits) and @end() == row.leaves_off() }
}

// Gives the follower every row of a longest message, and then hands it back.
pub fn follow_rows<F: Follower>(sizes: Sizes, root: Id, take follower: F) -> F {
  spec message = longest_message(sizes, root)
  proved require sizes.layout.rules().defines(root), sizes.largest(root) < ceiling
  proved require follower.starts(message), follower.end() == 0
  claim if succeeds { result.starts(message) and result.end() == message.size }

  proof part_is_exact(sizes, root, 0, 0)
  var walker = Walker { sizes, message: proof_only(Bits { bits: message }), follower }

  end = walker.part(root, :message, 0, 0)
  fill = end.round_up(8) - end
  if fill > 0 {
    walker.add(Row { offset: end, size: fill, depth: 0, name: :word("fill"), content: :zeros })
  }

  take walker.follower
}

type Walker<F: Follower> {
  sizes: read Sizes,
  message: ProofOnly<Bits>,
  follower: F,
  // Where each part was spelled out, by its position in its cycle.
  listed: Map<(Id, Int), Offset> = Map(),
}

// Gives the rows of a part that starts at `at`, and returns where it ends.
fn Walker.part(edit self, id: Id, name: Name, at: Offset, depth: Size) -> Offset {
  from name

  proved require @is_at(at), is_found(@sizes, @message.bits, id, at)
  proved require depth + id <= @sizes.profiles.size
  decreases (id, 2)
  claim if succeeds {
    result == at + part_bits(@sizes, id, at, 0).size and @follows(old self, result)
  }

  end = @sizes.end(id, at)
  proof part_is_exact(@sizes, id, at, 0)
  row = Row { offset: at, size: end - at, depth, name, content: :group }
  key = (id, at % @sizes.cycle(id))
  if @sizes.layout.parts[id] is :field(_) | :padding(_) {
    @add(Row { ..row, content: :zeros })
  } else if @listed.get(key) is some(earlier) {
    proof part_has_same_bits(@sizes, @message.bits, id, earlier, at)
    @add(Row { ..row, content: :same_as(earlier) })
  } else {
    @add(row)
    @contents(id, at, end, depth + 1)
    @listed[key] = at
  }

  end
}

fn Walker.contents(edit self, id: Id, at: Offset, end: Offset, depth: Size) {
  proved require @is_at(at), is_found(@sizes, @message.bits, id, at)
  proved require end == at + part_bits(@sizes, id, at, 0).size
  proved require @sizes.layout.parts[id] is not (:field(_) | :padding(_))
  proved require depth + id <= @sizes.profiles.size + 1
  decreases (id, 1)
  claim if succeeds { @follows(old self, end) }

  sizes = @sizes
  match sizes.layout.parts[id] {
    :record(members) => {
      var next = at
      for done, member in members {
        invariant next == at + members_bits(sizes, id, members, done, at, 0).size
        invariant @follows(old self, next)

        proof member_appears(sizes, @message.bits, id, members, members.size, done, at)
        next = @part(member.part, :word(member.name), next, depth)
      }
    }
    :choice(prefix, members) => {
      tag = sizes.best_tag(prefix, members, at)
      proof both_appear(
        @message.bits,
        prefix.bits_of(tag),
        part_bits(sizes, members[tag].part, at + prefix.size_of(tag), 0),
        at,
      )
      start = @number("tag", prefix, tag, at, depth)
      _ = @part(members[tag].part, :word(members[tag].name), start, depth)
    }
    :array(count, item) => @items(id, item, count, at, end, depth)
    :list(items) => {
      count = items.limit else panic("a message with a maximum has no list without a limit")
      proof both_appear(
        @message.bits,
        items.prefix.bits_of(count),
        items_bits(sizes, id, items.item, count, at + items.prefix.size_of(count), 0),
        at,
      )
      start = @number("count", items.prefix, count, at, depth)
      @items(id, items.item, count, start, end, depth)
    }
    :field(_) | :padding(_) => {}
    :again(_, _) => panic("a message with a maximum doesn't hold itself")
  }
}

fn Walker.number(
  edit self,
  name: Str,
  prefix: Prefix,
  number: Count,
  at: Offset,
  depth: Size,
) -> Offset {
  from name

  proved require @is_at(at), has_bits(@message.bits, prefix.bits_of(number), at)
  proved require @message.bits.size < bit_ceiling, number <= prefix.capacity()
  claim if succeeds {
    result == at + prefix.size_of(number) and @follows(old self, result)
  }

  size = prefix.width(number)
  @add(Row { offset: at, size, depth, name: :word(name), content: :number(prefix, number) })
  at + size
}

// Once an item starts where an earlier one did in the cycle, the rest go around the same loop.
fn Walker.items(
  edit self,
  list: Id,
  item: Id,
  count: Count,
  start: Offset,
  end: Offset,
  depth: Size,
) {
  spec sizes = (old self).sizes
  proved require @is_at(start), are_found(sizes, @message.bits, list, item, count, start)
  proved require end == item_start(sizes, list, item, count, start)
  proved require depth + item <= sizes.profiles.size
  decreases (list, 0)
  claim if succeeds { @follows(old self, end) }

  var at = start, starts = Map<Int, Offset>()
  for index in 0..count {
    invariant at == item_start(sizes, list, item, index, start) and @follows(old self, at)
    invariant every position, from in starts {
      from % cycle_of(sizes.profiles, item) == position
        and any earlier in 0..index { from == item_start(sizes, list, item, earlier, start) }
    }

    position = at % @sizes.cycle(item)
    if starts.get(position) is some(from) {
      proof rest_are_copies(sizes, @message.bits, list, item, count, start, index, from)
      name = Name.items(index, count - 1)
      return @add(Row { offset: at, size: end - at, depth, name, content: :repeats(from) })
    }

    starts[position] = at
    proof item_appears(sizes, @message.bits, list, item, count, index, start)
    at = @part(item, :items(index, index), at, depth)
  }
}

inline fn Walker.add(edit self, take row: Row) {
  proved require @is_at(row.offset), row.is_true_of(@message.bits)
  claim if succeeds { @follows(old self, row.leaves_off()) }

  @follower.add(row, @message)
}
