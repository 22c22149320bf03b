// Gives each house a lot. A house that has a corner stands there, and there are two ways to place
// the others: on streets of their own, or in free places. `Town.from_lots` then makes the town.
part of town

// A house that's waiting for its lot. Without a corner, a place is found for it.
pub data Entry { house: House, orientation: Orientation = upright, corner: SavedPoint? = none }

// A request replaces all of a house's turns, but only replaces its corner if it has a place.
pub fn Entry.as_planned(self, plan: Plan) -> Entry {
  claim result.house == @house

  request = plan.request_for(@house.builder) else return self
  corner: SavedPoint? = match request.place {
    some(:at(point)) => point
    some(:anywhere) => none
    none => @corner
  }

  Entry { house: @house, orientation: request.orientation, corner }
}

spec fn have_own_builders(entries: [Entry]) -> Bool {
  every i in 0..entries.size {
    every j in 0..i {
      names.key(entries[i].house.builder) != names.key(entries[j].house.builder)
    }
  }
}

// The color that its child chose for each cube.
pub spec fn chosen_colors(entries: [Entry]) -> [Color] {
  entries.flat_map(entry => entry.house.block_colors())
}

// For `build`: the houses with no corner line up on streets, south of the others.
pub fn Town.on_streets(entries: [Entry], limit: ColorLimit, kept: [Color] = []) -> Town {
  // Each house is turned and placed as the plan says.
  claim if succeeds { follow_plan(result.lots, entries) }
  claim if succeeds { leave_streets(result.lots, entries) }

  // It's refused for a collision only if the children asked for one, and never on the streets.
  claim if fails :collisions(_) { not avoid_collisions(entries) }
  claim if succeeds { avoid_collisions(entries) }

  // Houses with their own names are accepted, unless they collide, run off the grid or have kept
  // colors that no palette could hold.
  claim if have_room(entries) {
    succeeds
      == (have_own_builders(entries)
        and avoid_collisions(entries)
        and can_fit(chosen_colors(entries), limit, kept))
  }

  // It can be saved and read again, and its colors only depend on its houses, its limit and its
  // kept colors.
  claim if succeeds { result.is_built_with(limit, kept) }

  // Every house can be lifted out as it went in.
  claim if succeeds {
    every entry in entries { result.lift(entry.house.builder) == entry.house }
  }

  lots = lots_on_streets(entries)
  proof only_plans_collide(lots, entries)
  proof same_houses_have_same_colors(lots, entries)
  Town.from_lots(lots, limit, kept)
}

fn lots_on_streets(entries: [Entry]) -> List<Lot> {
  claim if succeeds { follow_plan(result, entries) }
  claim if succeeds { leave_streets(result, entries) }
  claim if fails { fails :no_room(_) and not have_room(entries) }

  var taken: Bounds? = none, unplaced_sizes = List<Point>()
  for at, entry in entries {
    invariant are_measured(entries, at, unplaced_sizes, taken)
    invariant if are_near(entries, entries.size) {
      is_within_reach(entries[..at], unplaced_sizes, taken)
    }

    bounds = placed_bounds(entry.house, entry.orientation, entry.corner else origin)
    proof measures(entry, bounds)
    if entry.corner is none {
      unplaced_sizes.push(bounds.size())
    } else {
      enclose(edit taken, bounds)
    }
  }

  var plots = streets.line_up(unplaced_sizes, taken).reversed(), lots = List<Lot>()
  spec all_plots = plots.reversed()
  for at, entry in entries {
    invariant lots.size == at and every i in 0..at { lots[i].follows(entries[i]) }
    invariant plots.size == all_plots.size - plot_number(entries, at)
    invariant every k in 0..plots.size { plots[k] == all_plots[all_plots.size - 1 - k] }
    invariant every i in 0..at {
      if entries[i].is_unplaced() {
        plot_number(entries, i) < all_plots.size
          and lots[i].corner == all_plots[plot_number(entries, i)].low
      }
    }

    corner: Point = entry.corner else (plots.pop() else panic("each of them has a plot")).low
    lots.push(Lot {
      house: entry.house,
      orientation: entry.orientation,
      corner: SavedPoint.of(corner) else fail Refusal.no_room(entry.house.builder),
    })
  }

  proof plots_leave_streets(lots, entries, unplaced_sizes, taken, all_plots)
  lots
}

// For `update`: the houses with no corner get free places among the others, one after another.
fn Town.in_free_places(entries: [Entry], limit: ColorLimit, kept: [Color]) -> Town {
  claim if succeeds {
    follow_plan(result.lots, entries) and keep_clear(result.lots, entries)
  }

  // A house that gets a free place never collides.
  claim if fails :collisions(_) { not avoid_collisions(entries) }
  claim if have_own_builders(entries)
      and avoid_collisions(entries)
      and can_fit(chosen_colors(entries), limit, kept) {
    succeeds or fails :no_room(_)
  }

  claim if succeeds { result.is_built_with(limit, kept) }
  claim if succeeds {
    every entry in entries { result.lift(entry.house.builder) == entry.house }
  }

  lots = lots_in_free_places(entries)
  proof only_plans_collide(lots, entries)
  proof same_houses_have_same_colors(lots, entries)
  Town.from_lots(lots, limit, kept)
}

fn lots_in_free_places(entries: [Entry]) -> List<Lot> {
  claim if succeeds { follow_plan(result, entries) and keep_clear(result, entries) }
  claim if fails { fails :no_room(_) }

  // A house has a box once it's standing.
  var boxes = entries.map(entry => entry.planned_bounds()), lots = List<Lot>()
  for at, entry in entries {
    invariant lots.size == at and every i in 0..at { lots[i].follows(entries[i]) }
    invariant are_boxes_of(boxes, lots, entries)
    invariant are_boxes_clear(boxes, entries)

    Entry { house, orientation, .. } = entry
    corner = entry.corner else {
      size = placed_bounds(house, orientation, origin).size()
      free = free_places.find(size, boxes.filter_map(standing => standing))
      box = placed_bounds(house, orientation, free)
      proof shapes.box_after_putting_down(house.shape(), orientation, spot_of(free))
      proof shapes.box_after_putting_down(house.shape(), orientation, spot_of(origin))
      boxes[at] = box
      SavedPoint.of(free) else fail Refusal.no_room(house.builder)
    }

    lots.push(Lot { house, orientation, corner })
  }

  lots
}

fn Entry.planned_bounds(self) -> Bounds? {
  claim if @corner is some(corner) { is_box_of(result, self, corner) } else { result is none }

  corner = try @corner
  bounds = placed_bounds(@house, @orientation, corner)
  proof measures(self, bounds)
  bounds
}
