// Changes a town that's been built. The new town gets the same checks and colors as any other.
part of town

// Each of `houses` is a new version or a newcomer.
pub fn Town.updated(self, houses: [House], plan: Plan, limit: ColorLimit, kept: [Color]) -> Town {
  // Everybody keeps their position in the list.
  claim if succeeds { keep_positions(@lots, result.lots) }

  // No house moves or turns unless the plan names it.
  claim if succeeds {
    every i, lot in @lots {
      if not plan.requests.has(lot.key()) {
        result.lots[i].corner == lot.corner and result.lots[i].orientation == lot.orientation
      }
    }
  }

  // A house that it names gets just its turns, and only moves if it's given a place.
  claim if succeeds {
    every i, lot in result.lots {
      if plan.requests.get(lot.key()) is some(request) {
        lot.orientation == request.orientation and match request.place {
          some(:at(corner)) => lot.corner == corner
          some(:anywhere) => lot.corner.z == 0
          none => i >= @lots.size or lot.corner == @lots[i].corner
        }
      }
    }
  }

  // Every house can be lifted out, in its latest version.
  claim if succeeds {
    every house in houses { result.lift(house.builder) == house }
  }

  claim if succeeds {
    every lot in @lots {
      if not has_key(houses, lot.key()) { result.lift(lot.house.builder) == lot.house }
    }
  }

  // It has the colors that a build would give it, and can be saved and read again.
  claim if succeeds { result.is_built_with(limit, kept) }

  Town.in_free_places(@entries_with(houses).map(entry => entry.as_planned(plan)), limit, kept)
}

spec fn keep_positions(before: [Lot], after: [Lot]) -> Bool {
  before.size <= after.size and every i, lot in before { after[i].key() == lot.key() }
}

spec fn has_key(houses: [House], key: Text) -> Bool {
  any house in houses { names.key(house.builder) == key }
}

pub fn Town.without(self, builder: Str) -> Town {
  // The other houses stay just as they were.
  claim if succeeds {
    result.lots == @lots.filter(lot => lot.key() != names.key(builder))
  }

  claim if succeeds { result.is_built_with(@color_limit, @kept_colors) }
  claim if @is_valid() { succeeds }

  key = names.key(builder)
  proof rest_is_valid(@lots, key)
  proof rest_fits(self, key)
  Town.from_lots(@lots.filter(lot => lot.key() != key), @color_limit, @kept_colors)
}

// The town's houses in their latest versions and as they stand, and then the newcomers.
fn Town.entries_with(self, houses: [House]) -> List<Entry> {
  claim if succeeds {
    @lots.size <= result.size and every i, lot in @lots {
      result[i].orientation == lot.orientation
        and result[i].corner == lot.corner
        and names.key(result[i].house.builder) == lot.key()
        and (result[i].house == lot.house or has_key(houses, lot.key()))
    }
  }

  claim if succeeds {
    every house in houses { result.any(entry => entry.house == house) }
  }

  given = by_key(houses)
  keys = Set.of(@lots.map(lot => lot.key()))
  residents = @lots.map(lot => {
    latest = given.get(lot.key()) else lot.house
    Entry { house: latest, orientation: lot.orientation, corner: lot.corner }
  })

  newcomers = houses.filter(house => not keys.has(names.key(house.builder)))
  residents + newcomers.map(house => Entry { house })
}

fn by_key(houses: [House]) -> Map<Text, House> {
  claim if succeeds {
    every house in houses { result.get(names.key(house.builder)) == house }
  }

  claim if succeeds {
    every key, house in result { names.key(house.builder) == key and houses.has(house) }
  }

  var given = Map<Text, House>()
  for house in houses {
    key = names.key(house.builder)
    if given.has(key) { fail Refusal.same_builder(house.builder) }
    given[key] = house
  }

  given
}
