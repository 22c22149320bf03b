// What a tree of parts means, for claims to use.
part of house

// Where the child put each block, in the same order.
pub spec fn House.shape(self) -> [Spot] {
  range_list(0, @parts.size).flat_map(at => blocks_in_house(@parts, at))
}

spec fn blocks_in_house(parts: [Part], at: Int) -> [Spot] {
  part = parts.get(at) else return []
  part.own_shape().map(spot => spot_in_house(parts, at, spot))
}

spec fn Part.own_shape(self) -> [Spot] { @blocks.map(block => spot_of(block.cell)) }

// A spot is turned and moved with its own part, then with that part's parent, and so on up.
spec fn spot_in_house(parts: [Part], at: Int, spot: Spot) -> Spot {
  decreases at

  part = parts.get(at) else return spot
  shape = whole_shape(parts, at)
  in_parent = carried(spot, shape, part.orientation, corner_of(shape).plus(part.move))
  if part.parent is some(parent) and parent < at {
    spot_in_house(parts, parent, in_parent)
  } else {
    in_parent
  }
}

// A part with all that's inside it, before it's turned and moved.
spec fn whole_shape(parts: [Part], at: Int) -> [Spot] {
  part = parts.get(at) else return []
  inner_shape(parts, at, at + 1) + part.own_shape()
}

// The parts from `first` on that are inside part `at`, each turned and moved.
spec fn inner_shape(parts: [Part], at: Int, first: Int) -> [Spot] {
  decreases parts.size - first

  part = parts.get(first) else return []
  later = inner_shape(parts, at, first + 1)
  is_inside = part.parent is some(parent) and parent == at
  if not is_inside { return later }
  shape = inner_shape(parts, first, first + 1) + part.own_shape()
  later + put_down(shape, part.orientation, corner_of(shape).plus(part.move))
}

// However deep it's nested, no part is stretched or torn.
pub proof fn keeps_parts_whole(parts: [Part], at: Size) {
  require at < parts.size
  claim are_congruent(blocks_in_house(parts, at), parts[at].own_shape())
}
