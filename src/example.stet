// Builds the bytes of a longest message. Fields and padding are zeros, every list is full, and each
// choice takes the alternative that reaches furthest from where it stands.
import ./layout { Id, Layout }
import ./profile { Count, ceiling }
import ./sizes { Sizes }

pub fn build(sizes: Sizes, root: Id) -> List<u8> {
  require sizes.largest(root) < ceiling

  var out = List<u8>()
  out.reserve(sizes.largest(root))
  write(sizes, find_blanks(sizes.layout), root, edit out)
  out
}

// Says of each part whether it's blank, which means that it has no tag or count anywhere in it.
// Such a part is all zeros, so it's written in one step, however many fields it has.
fn find_blanks(layout: Layout) -> List<Bool> {
  var is_blank = List<Bool>()
  for part in layout.parts {
    is_blank.push(match part {
      :field(_) | :padding(_) => true
      :record(members) => members.all(member => is_blank[member.part])
      :array(_, item) => is_blank[item]
      :choice(_, _) | :list(_) | :again(_, _) => false
    })
  }

  is_blank
}

fn write(sizes: Sizes, is_blank: [Bool], id: Id, edit out: List<u8>) {
  end = sizes.end(id, out.size)
  if is_blank[id] { return out.grow_to(end, 0) }
  match sizes.layout.parts[id] {
    :record(members) => for member in members { write(sizes, is_blank, member.part, edit out) }
    :choice(prefix, members) => {
      tag = sizes.best_tag(prefix, members, out.size)
      prefix.put(edit out, tag)
      write(sizes, is_blank, members[tag].part, edit out)
    }
    :array(count, item) => write_items(sizes, is_blank, item, count, edit out)
    :list(items) => {
      count = items.limit else panic("a message with a maximum has no list without a limit")
      items.prefix.put(edit out, count)
      if is_blank[items.item] { return out.grow_to(end, 0) }
      write_items(sizes, is_blank, items.item, count, edit out)
    }
    :field(_) | :padding(_) => panic("fields and padding are blank")
    :again(_, _) => panic("a message with a maximum doesn't hold itself")
  }
}

fn write_items(sizes: Sizes, is_blank: [Bool], item: Id, count: Count, edit out: List<u8>) {
  for _ in 0..count { write(sizes, is_blank, item, edit out) }
}
