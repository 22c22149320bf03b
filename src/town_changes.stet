// Changes a town that's been built. The new town is built from houses that all have an `at`, so its
// colors and its checks are those of `Town.build`.
part of town

// Each of `houses` is a new version or a newcomer.
pub fn Town.updated(self, houses: [House], plan: Plan, limit: ColorLimit) -> Town {
  Town.grow(@entries_with(houses).map(entry => plan.apply(entry)), limit)
}

pub fn Town.without(self, builder: Str) -> Town {
  key = names.key(builder)
  Town.build(@lots.filter(lot => lot.key() != key).map(lot => lot.entry()), @color_limit)
}

// The town's houses in their latest versions and as they stand, and then the newcomers.
fn Town.entries_with(self, houses: [House]) -> List<Entry> {
  given = by_key(houses)
  keys = Set.of(@lots.map(lot => lot.key()))
  residents = @lots.map(lot => Entry { ..lot.entry(), house: given.get(lot.key()) else lot.house })
  newcomers = houses.filter(house => not keys.has(names.key(house.builder)))
  residents + newcomers.map(house => Entry { house })
}

fn by_key(houses: [House]) -> Map<Text, House> {
  var given = Map<Text, House>()
  for house in houses {
    key = names.key(house.builder)
    if given.has(key) { fail Refusal.same_builder(house.builder) }
    given[key] = house
  }

  given
}

fn Lot.entry(self) -> Entry {
  Entry { house: @house, placement: Placement { orientation: @orientation, corner: @corner } }
}

// Like `Town.build`, but houses with no corner get free places and not streets of their own.
fn Town.grow(entries: [Entry], limit: ColorLimit) -> Town {
  lots = place_freely(entries)
  Town.build(lots.map(lot => lot.entry()), limit)
}

fn place_freely(entries: [Entry]) -> List<Lot> {
  // A house has a box once it's standing.
  var boxes = entries.map(entry => entry.planned_bounds()), lots = List<Lot>()
  for at, Entry { house, placement } in entries {
    corner = placement.corner else {
      size = placed_bounds(house, placement.orientation, origin).size()
      free = free_places.find(size, boxes.filter_map(box => box))
      boxes[at] = placed_bounds(house, placement.orientation, free)
      SavedPoint.of(free) else fail Refusal.no_room(house.builder)
    }

    lots.push(Lot { house, orientation: placement.orientation, corner })
  }

  lots
}

fn Entry.planned_bounds(self) -> Bounds? {
  placed_bounds(@house, @placement.orientation, try @placement.corner)
}
