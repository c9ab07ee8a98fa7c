// Builds the bytes of a longest message. Fields and padding are zeros, every list is full, and each
// choice takes the alternative that reaches furthest from where it stands.
part proofs/example

import ./layout { Id, Layout, Member, Part }
import ./longest {
  items_bytes, longest_is_valid, longest_message, members_bytes, part_bytes, part_is_exact,
}
import ./profile { Count, ceiling }
import ./sizes { Sizes }

pub fn build(sizes: Sizes, root: Id) -> List<u8> {
  require root < sizes.profiles.size, sizes.largest(root) < ceiling
  proved require sizes.layout.rules().defines(root)

  // The example is valid, and exactly as long as the maximum.
  claim sizes.layout.rules().allow(root, result)
  claim result.size == sizes.largest(root)

  // It's the message that the listing spells out.
  claim result == longest_message(sizes, root)

  claim never panics except ["deep recursion"]
  claim terminates

  var out = List<u8>()
  out.reserve(sizes.largest(root))
  write(sizes, find_blanks(sizes.layout), root, edit out)
  proof longest_is_valid(sizes, root, 0)
  proof part_is_exact(sizes, root, 0, 0)
  out
}

// Says of each part whether it's blank, which means that it has no tag or count anywhere in it.
// Such a part is all zeros, so it's written in one step, however many fields it has.
fn find_blanks(layout: Layout) -> List<Bool> {
  claim marks_blanks(layout.parts, result)

  var is_blank = List<Bool>()
  for part in layout.parts {
    is_blank.push(match part {
      :field(_) | :padding(_) => true
      :record(members) => members.all(member => is_blank[member.part])
      :array(_, item) => is_blank[item]
      :choice(_, _) | :list(_) | :again(_, _) => false
    })
  }

  is_blank
}

fn write(sizes: Sizes, is_blank: [Bool], id: Id, edit out: List<u8>) {
  proved require marks_blanks(sizes.layout.parts, is_blank)
  proved require id < sizes.profiles.size, not sizes.layout.is_endless(id)
  decreases (id, 1)
  claim out == old out + part_bytes(sizes, id, old out.size, 0)

  spec start = out.size
  end = sizes.end(id, out.size)
  proof part_is_exact(sizes, id, start, 0)
  if is_blank[id] {
    proof blank_is_zeros(sizes, is_blank, id, start)
    return out.grow_to(end, 0)
  }

  match sizes.layout.parts[id] {
    :record(members) => write_members(sizes, is_blank, id, members, edit out)
    :choice(prefix, members) => {
      tag = sizes.best_tag(prefix, members, out.size)
      prefix.put(edit out, tag)
      write(sizes, is_blank, members[tag].part, edit out)
    }
    :array(count, item) => write_items(sizes, is_blank, id, item, count, edit out)
    :list(items) => {
      count = items.limit else panic("a message with a maximum has no list without a limit")
      items.prefix.put(edit out, count)
      if is_blank[items.item] {
        proof blank_items_are_zeros(sizes, is_blank, id, items.item, count, out.size)
        out.grow_to(end, 0)
      } else {
        write_items(sizes, is_blank, id, items.item, count, edit out)
      }
    }
    :field(_) | :padding(_) => panic("fields and padding are blank")
    :again(_, _) => panic("a message with a maximum doesn't hold itself")
  }
}

fn write_members(sizes: Sizes, is_blank: [Bool], id: Id, members: [Member], edit out: List<u8>) {
  proved require marks_blanks(sizes.layout.parts, is_blank), id < sizes.profiles.size
  proved require every member in members {
    member.part < id and not sizes.layout.is_endless(member.part)
  }

  decreases (id, 0)
  claim out == old out + members_bytes(sizes, id, members, members.size, old out.size, 0)

  for member in members { write(sizes, is_blank, member.part, edit out) }
}

fn write_items(sizes: Sizes, is_blank: [Bool], id: Id, item: Id, count: Count, edit out: List<u8>) {
  proved require marks_blanks(sizes.layout.parts, is_blank), item < id < sizes.profiles.size
  proved require count == 0 or not sizes.layout.is_endless(item)
  decreases (id, 0)
  claim out == old out + items_bytes(sizes, id, item, count, old out.size, 0)

  for done in 0..count {
    invariant out == old out + items_bytes(sizes, id, item, done, old out.size, 0)

    write(sizes, is_blank, item, edit out)
  }
}
