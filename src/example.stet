// Builds the bytes of a longest message. Fields and padding are zeros, every list is full, and each
// choice takes the alternative that reaches furthest from where it stands.
part proofs/example

import ./layout { Id, Layout, Member, Part }
import ./message { Number, valid_at_depth }
import ./profile { Count, ceiling }
import ./reach { after_number, is_measured, items_reach, part_reach, reach_of, record_reach }
import ./sizes { Sizes }

pub fn build(sizes: Sizes, root: Id) -> List<u8> {
  require sizes.largest(root) < ceiling

  // The example is valid, and exactly as long as the maximum.
  claim sizes.layout.rules().allow(root, result)
  claim result.size == sizes.largest(root)

  var out = List<u8>()
  out.reserve(sizes.largest(root))
  write(sizes, find_blanks(sizes.layout), root, edit out)
  proof valid_at_depth(sizes.layout.rules(), root, out, Number { value: 0 })
  out
}

// Says of each part whether it's blank, which means that it has no tag or count anywhere in it.
// Such a part is all zeros, so it's written in one step, however many fields it has.
fn find_blanks(layout: Layout) -> List<Bool> {
  claim marks_blanks(layout.parts, result)

  var is_blank = List<Bool>()
  for done, part in layout.parts {
    invariant is_blank.size == done

    is_blank.push(match part {
      :field(_) | :padding(_) => true
      :record(members) => members.all(member => is_blank[member.part])
      :array(_, item) => is_blank[item]
      :choice(_, _) | :list(_) | :again(_, _) => false
    })
  }

  is_blank
}

fn write(sizes: Sizes, is_blank: [Bool], id: Id, edit out: List<u8>) {
  proved require marks_blanks(sizes.layout.parts, is_blank)
  claim (old out).is_prefix_of(out) and out.size == reach_of(sizes.profiles, id, old out.size)
  claim every message: [u8] {
    if out.is_prefix_of(message) {
      sizes.layout.rules().part_end(id, message, old out.size, 0) == out.size
    }
  }

  spec start = out.size
  end = sizes.end(id, out.size)
  prove is_measured(sizes.layout.parts, sizes.profiles, id)
  if is_blank[id] {
    out.grow_to(end, 0)
    prove every message: [u8] { sizes.layout.rules().part_end(id, message, start, 0) == end } by {
      blank_is_exact(sizes, is_blank, id, message, start)
    }

    return
  }

  match sizes.layout.parts[id] {
    :record(members) => write_members(sizes, is_blank, members, edit out)
    :choice(prefix, members) => {
      tag = sizes.best_tag(prefix, members, out.size)
      prefix.put(edit out, tag)
      write(sizes, is_blank, members[tag].part, edit out)
    }
    :array(count, item) => write_items(sizes, is_blank, item, count, edit out)
    :list(items) => {
      count = items.limit else panic("a message with a maximum has no list without a limit")
      items.prefix.put(edit out, count)
      if is_blank[items.item] {
        spec first = out.size
        out.grow_to(end, 0)
        prove every message: [u8] {
          sizes.layout.rules().items_end(id, items.item, count, message, first, 0) == end
        } by {
          blank_items_are_exact(sizes, is_blank, id, items.item, count, message, first)
        }
      } else {
        write_items(sizes, is_blank, items.item, count, edit out)
      }
    }
    :field(_) | :padding(_) => panic("fields and padding are blank")
    :again(_, _) => panic("a message with a maximum doesn't hold itself")
  }
}

fn write_members(sizes: Sizes, is_blank: [Bool], members: [Member], edit out: List<u8>) {
  proved require marks_blanks(sizes.layout.parts, is_blank)
  claim (old out).is_prefix_of(out)
  claim out.size == record_reach(members, members.size, sizes.profiles, old out.size)
  claim every message: [u8], id: Id {
    if out.is_prefix_of(message) and members.all(member => member.part < id) {
      sizes.layout.rules().members_end(id, members, members.size, message, old out.size, 0)
        == out.size
    }
  }

  for done, member in members {
    invariant every message: [u8], id: Id {
      if out.is_prefix_of(message) and members.all(each => each.part < id) {
        sizes.layout.rules().members_end(id, members, done, message, old out.size, 0) == out.size
      }
    }

    write(sizes, is_blank, member.part, edit out)
  }
}

fn write_items(sizes: Sizes, is_blank: [Bool], item: Id, count: Count, edit out: List<u8>) {
  proved require marks_blanks(sizes.layout.parts, is_blank)
  claim (old out).is_prefix_of(out)
  claim out.size == items_reach(item, count, sizes.profiles, old out.size)
  claim every message: [u8], id: Id {
    if out.is_prefix_of(message) and item < id {
      sizes.layout.rules().items_end(id, item, count, message, old out.size, 0) == out.size
    }
  }

  for done in 0..count {
    invariant out.size == items_reach(item, done, sizes.profiles, old out.size)

    write(sizes, is_blank, item, edit out)
  }
}
