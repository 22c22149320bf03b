// Why `part_motions` puts each block where house_shape.stet says.
part of house

// The motion of a part with nothing in it doesn't matter.
spec fn takes_into_parent(motion: Motion, parts: [Part], at: Int) -> Bool {
  part = parts.get(at) else return false
  shape = whole_shape(parts, at)
  shape.is_empty() or puts_down(motion, shape, part.orientation, corner_of(shape).plus(part.move))
}

spec fn takes_into_house(motion: Motion, parts: [Part], at: Int) -> Bool {
  whole_shape(parts, at).is_empty()
    or every spot: Spot { moved(spot, motion) == spot_in_house(parts, at, spot) }
}

proof fn goes_with_parent(parts: [Part], at: Size, parent: Size, inner: Motion, outer: Motion) {
  require parent < at < parts.size, parts[at].parent == parent
  require takes_into_parent(inner, parts, at), takes_into_house(outer, parts, parent)
  claim if inner.then(outer) returns both { takes_into_house(both, parts, at) }

  parent_is_no_smaller(parts, at, parent, parent + 1)
  if inner.then(outer) returns both and not whole_shape(parts, at).is_empty() {
    prove every spot: Spot { moved(spot, both) == spot_in_house(parts, at, spot) } by {
      prove moved(spot, both) == moved(moved(spot, inner), outer)
    }
  }
}

proof fn parent_is_no_smaller(parts: [Part], at: Size, parent: Size, first: Int) {
  require 0 <= first <= at < parts.size, parts[at].parent == parent
  claim inner_shape(parts, parent, first).size >= whole_shape(parts, at).size
  decreases at - first

  if first < at { parent_is_no_smaller(parts, at, parent, first + 1) }
}

proof fn keeps_steps(parts: [Part], at: Int, a: Spot, b: Spot) {
  about spot_in_house(parts, at, a), spot_in_house(parts, at, b)
  claim steps_apart(spot_in_house(parts, at, a), spot_in_house(parts, at, b)) == steps_apart(a, b)
}

pub proof fn House.has_a_cube(self) { claim @shape().size > 0 }
