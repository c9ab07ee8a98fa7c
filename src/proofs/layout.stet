// Why a message is endless just when one of the parts that it uses has no limit.
part of layout

pub proof fn endless_by_its_parts(layout: Layout, root: Id) {
  require root < layout.parts.size
  claim layout.is_endless(root) == uses_unlimited_part(layout, root)

  prove every id in 0..=root {
    if layout.uses(root, id) and layout.is_endless(id) { layout.is_endless(root) }
  } by {
    endless_outward(layout, root, id)
  }

  if layout.is_endless(root) { endless_inward(layout, root, root) }
}

pub spec fn uses_unlimited_part(layout: Layout, root: Id) -> Bool {
  any id in 0..layout.parts.size { layout.uses(root, id) and layout.parts[id].has_no_limit() }
}

proof fn endless_outward(layout: Layout, root: Id, id: Int) {
  require layout.uses(root, id), layout.is_endless(id)
  decreases root - id
  claim layout.is_endless(root)

  prove every outer in id + 1..=root {
    if layout.parts[outer].uses_child(id) and layout.uses(root, outer) { layout.is_endless(root) }
  } by {
    endless_outward(layout, root, outer)
  }
}

proof fn endless_inward(layout: Layout, root: Id, id: Int) {
  require layout.uses(root, id), layout.is_endless(id)
  decreases id
  claim uses_unlimited_part(layout, root)

  prove every inner in 0..id {
    if layout.parts[id].uses_child(inner) and layout.is_endless(inner) {
      uses_unlimited_part(layout, root)
    }
  } by {
    endless_inward(layout, root, inner)
  }
}

// A message uses no part of a definition that's still being written.
pub proof fn used_is_defined(layout: Layout, root: Id, id: Int) {
  require layout.rules().defines(root), layout.uses(root, id)
  decreases root - id
  claim layout.homes[id] < layout.definitions.size

  prove every outer in id + 1..=root {
    if layout.uses(root, outer) { layout.homes[outer] < layout.definitions.size }
  } by {
    used_is_defined(layout, root, outer)
  }
}
