// Lists the parts of the message that example.stet builds, for a person to read.
//
// A part that starts at the same position in its cycle as before has the same bytes as before, so
// it's only spelled out once. That keeps the listing short, however long the message is.
import ./layout { Id }
import ./prefix { Prefix }
import ./profile { Count, Offset, ceiling }
import ./sizes { Sizes }

pub data Row { offset: Offset, size: Offset, depth: Size, name: Text, content: Content }

pub type Content =
  | zeros
  | number(Prefix, Count)
  | group                  // the deeper rows that follow
  | same_as(Offset)        // a copy of the bytes at that offset
  | repeats(from: Offset)  // the bytes from there to here, over and over

type Lister {
  sizes: read Sizes,
  rows: List<Row> = [],
  // Where each part was spelled out, by its position in its cycle.
  listed: Map<(Id, Int), Offset> = Map(),
}

pub fn rows(sizes: Sizes, root: Id, name: Str) -> List<Row> {
  require sizes.largest(root) < ceiling

  var lister = Lister { sizes }
  _ = lister.part(root, name, 0, 0)
  take lister.rows
}

// Lists a part that starts at `at`, and returns where it ends.
fn Lister.part(edit self, id: Id, name: Str, at: Offset, depth: Size) -> Offset {
  end = @sizes.end(id, at)
  row = Row { offset: at, size: end - at, depth, name, content: :group }
  key = (id, at % @sizes.cycle(id))
  if @sizes.layout.parts[id] is :field(_) | :padding(_) {
    @rows.push(Row { ..row, content: :zeros })
  } else if @listed.get(key) is some(earlier) {
    @rows.push(Row { ..row, content: :same_as(earlier) })
  } else {
    @listed[key] = at
    @rows.push(row)
    @contents(id, at, end, depth + 1)
  }

  end
}

fn Lister.contents(edit self, id: Id, at: Offset, end: Offset, depth: Size) {
  sizes = @sizes
  match sizes.layout.parts[id] {
    :record(members) => {
      var next = at
      for member in members { next = @part(member.part, member.name, next, depth) }
    }
    :choice(prefix, members) => {
      tag = sizes.best_tag(prefix, members, at)
      start = @number("tag", prefix, tag, at, depth)
      _ = @part(members[tag].part, members[tag].name, start, depth)
    }
    :array(count, item) => @items(item, count, at, end, depth)
    :list(items) => {
      count = items.limit else panic("a message with a maximum has no list without a limit")
      start = @number("count", items.prefix, count, at, depth)
      @items(items.item, count, start, end, depth)
    }
    :field(_) | :padding(_) => {}
    :again(_, _) => panic("a message with a maximum doesn't hold itself")
  }
}

fn Lister.number(
  edit self,
  name: Str,
  prefix: Prefix,
  number: Count,
  at: Offset,
  depth: Size,
) -> Offset {
  size = prefix.width(number)
  @rows.push(Row { offset: at, size, depth, name, content: :number(prefix, number) })
  at + size
}

// Once an item starts where an earlier one did in the cycle, the rest go around the same loop.
fn Lister.items(edit self, item: Id, count: Count, start: Offset, end: Offset, depth: Size) {
  var at = start, starts = Map<Int, Offset>()
  for index in 0..count {
    position = at % @sizes.cycle(item)
    if starts.get(position) is some(from) {
      name = if index == count - 1 { "[{index}]" } else { "[{index}] to [{count - 1}]" }
      return @rows.push(Row { offset: at, size: end - at, depth, name, content: :repeats(from) })
    }

    starts[position] = at
    at = @part(item, "[{index}]", at, depth)
  }
}
