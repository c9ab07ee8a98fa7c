// Says how large a message can be, or why there's no such size.
import ./layout { Id, Items, Place }
import ./profile { Offset, ceiling }
import ./sizes { Sizes }

pub type Bound =
  | at_most(Offset)
  | too_large  // there is a maximum, but it isn't below the ceiling
  | unbounded(List<Cause>)

pub type Cause = no_limit(Place) | holds_itself(Place, definition: Text)

pub fn find(sizes: Sizes, root: Id) -> Bound {
  // The reported maximum is the measured one, and no valid message is longer.
  claim if result is :at_most(size) {
    size == sizes.largest(root) and sizes.layout.rules().all_fit(root, size)
  }

  largest = sizes.largest(root)
  if largest < ceiling { return :at_most(largest) }

  var causes = List<Cause>()
  for id in sizes.layout.parts_in_use(root) {
    match sizes.layout.parts[id] {
      :list(Items { place, limit: none, .. }) => causes.push(:no_limit(place))
      :again(place, index) =>
        causes.push(:holds_itself(place, sizes.layout.definitions[index].name))
      else => {}
    }
  }

  if causes.is_empty() { :too_large } else { :unbounded(causes) }
}
