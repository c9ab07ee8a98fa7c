// Says how large a message can be, or why there's no such size.
part proofs/bound

import ./layout { Id, Items, Layout, Member, Part, Place, endless_by_its_parts, used_is_defined }
import ./longest { some_message_is_over }
import ./message { Message, Number }
import ./packing { unpacked }
import ./prefix { size_grows }
import ./profile { ByteCount, ceiling }
import ./sizes { Sizes }

pub type Bound =
  | at_most(ByteCount)
  | too_large  // there is a maximum, but it isn't below the ceiling
  | unbounded(List<Cause>)

pub type Cause = no_limit(Place) | holds_itself(Place, definition: Text)

pub fn find(sizes: Sizes, root: Id) -> Bound {
  spec rules = sizes.layout.rules()
  proved require rules.defines(root)

  // The reported maximum is the measured one, and the size of the longest valid message.
  claim if result is :at_most(size) {
    size == sizes.largest(root) and size < ceiling and rules.has_maximum(root, size)
  }

  // A layout is called unbounded if its messages can grow without bound, and only then.
  claim (result is :unbounded(_)) == not rules.is_bounded(root)

  // One is only too large to measure if some message is 10^18 bytes or more.
  claim if result is :too_large { not rules.all_fit(root, 999_999_999_999_999_999) }

  claim never panics
  claim terminates

  proof bounded_just_if_not_endless(sizes, root)
  largest = sizes.largest(root)
  if largest < ceiling { return :at_most(largest) }

  causes = find_causes(sizes.layout, root)
  if causes.is_empty() { :too_large } else { :unbounded(causes) }
}

fn find_causes(layout: Layout, root: Id) -> List<Cause> {
  proved require layout.rules().defines(root)

  // The causes are the parts in use that have no limit: all of them, and no others.
  claim every cause in result {
    any id in 0..=root { layout.uses(root, id) and cause.names(layout.parts[id]) }
  }

  claim every id in 0..=root {
    if layout.uses(root, id) and layout.parts[id].has_no_limit() {
      any cause in result { cause.names(layout.parts[id]) }
    }
  }

  claim result.is_empty() == not layout.is_endless(root) by { endless_by_its_parts(layout, root) }
  claim never panics

  var causes = List<Cause>()
  for id in layout.parts_in_use(root) {
    proof used_is_defined(layout, root, id)
    match layout.parts[id] {
      :list(Items { place, limit: none, .. }) => causes.push(:no_limit(place))
      :again(place, index) => causes.push(:holds_itself(place, layout.definitions[index].name))
      else => {}
    }
  }

  causes
}

spec fn Cause.names(self, part: Part) -> Bool {
  match self {
    :no_limit(place) => part is :list(items) and items.limit is none and items.place == place
    :holds_itself(place, _) => part is :again(written, _) and written == place
  }
}
