// Where houses stand in a town, for claims to use.
part of town

// The cells that a house fills in the town.
pub spec fn Lot.shape(self) -> [Spot] { put_down(@house.shape(), @orientation, spot_of(@corner)) }

pub spec fn scene_of(lots: [Lot]) -> [Spot] { lots.flat_map(lot => lot.shape()) }

// A house in the town has the shape that its child built, and stands at its lot's corner.
pub proof fn stands_as_built(lot: Lot) {
  claim are_congruent(lot.shape(), lot.house.shape())
  claim corner_of(lot.shape()) == spot_of(lot.corner)

  shapes.put_down_keeps_shape(lot.house.shape(), lot.orientation, spot_of(lot.corner))
  shapes.put_down_stands_at(lot.house.shape(), lot.orientation, spot_of(lot.corner))
}

// Whether each house has a lot, turned as the plan says, and at its `at` or else on the ground.
pub spec fn follow_plan(lots: [Lot], entries: [Entry]) -> Bool {
  lots.size == entries.size and every i, lot in lots { lot.follows(entries[i]) }
}

spec fn Lot.follows(self, entry: Entry) -> Bool {
  @house == entry.house
    and @orientation == entry.orientation
    and if entry.corner is some(corner) { @corner == corner } else { @corner.z == 0 }
}

spec fn Entry.is_unplaced(self) -> Bool { @corner is none }

// How many cells a house takes from west to east, and from north to south, once it's turned.
spec fn Entry.width(self) -> Int { length(@house.shape(), @orientation.x.axis) }

spec fn Entry.depth(self) -> Int { length(@house.shape(), @orientation.y.axis) }

// Whether each house with no `at` has two empty cells between it and every other house.
spec fn leave_streets(lots: [Lot], entries: [Entry]) -> Bool {
  lots.size == entries.size and every i in 0..lots.size {
    every j in 0..lots.size {
      if entries[i].is_unplaced() and (j < i or not entries[j].is_unplaced()) {
        lots[i].corner.x >= lots[j].corner.x + entries[j].width() + 2
          or lots[i].corner.y >= lots[j].corner.y + entries[j].depth() + 2
      }
    }
  }
}

// The same, whichever side the other house is on.
spec fn keep_clear(lots: [Lot], entries: [Entry]) -> Bool {
  lots.size == entries.size and every i in 0..lots.size {
    every j in 0..lots.size {
      if entries[i].is_unplaced() and i != j {
        lots[i].corner.x >= lots[j].corner.x + entries[j].width() + 2
          or lots[j].corner.x >= lots[i].corner.x + entries[i].width() + 2
          or lots[i].corner.y >= lots[j].corner.y + entries[j].depth() + 2
          or lots[j].corner.y >= lots[i].corner.y + entries[i].depth() + 2
      }
    }
  }
}

// The cells that the plan asks for.
spec fn Entry.planned_shape(self) -> [Spot] {
  corner = @corner else return []
  put_down(@house.shape(), @orientation, spot_of(corner))
}

// Whether no two cubes want one cell, in a house or among the houses that have an `at`.
spec fn avoid_collisions(entries: [Entry]) -> Bool {
  every i in 0..entries.size {
    entries[i].house.is_valid() and every j in 0..i {
      not share_a_spot(entries[j].planned_shape(), entries[i].planned_shape())
    }
  }
}

// Whether the streets are sure to stay on the grid, which ends after about two billion cells.
spec fn have_room(entries: [Entry]) -> Bool {
  if entries.all(entry => not entry.is_unplaced()) { return true }
  total_length(entries) <= 1_000_000_000 and every entry in entries {
    if entry.corner is some(corner) { corner.x <= 1_000_000_000 and corner.y <= 1_000_000_000 }
  }
}

spec fn total_length(entries: [Entry]) -> Int {
  entries.sum(entry => entry.width() + entry.depth() + 2)
}
