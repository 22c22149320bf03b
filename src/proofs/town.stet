// Why the houses on the streets and in free places never collide.
part of town

// How many houses before this one need a plot.
spec fn plot_number(entries: [Entry], at: Int) -> Int {
  claim result >= 0

  if at <= 0 or at > entries.size { return 0 }
  plot_number(entries, at - 1) + if entries[at - 1].is_unplaced() { 1 } else { 0 }
}

proof fn measures(entry: Entry, bounds: Bounds) {
  spec corner = spot_of(entry.corner else origin)

  require is_box_around(bounds, put_down(entry.house.shape(), entry.orientation, corner))

  claim spot_of(bounds.low) == corner
  claim bounds.high.x == corner.x + entry.width() - 1
    and bounds.high.y == corner.y + entry.depth() - 1

  shapes.box_after_putting_down(entry.house.shape(), entry.orientation, corner)
}

// A house with an `at` is in the area that's taken, and any other has its size in the list.
spec fn is_measured(entry: Entry, number: Int, sizes: [Point], taken: Bounds?) -> Bool {
  if entry.corner is some(corner) {
    taken is some(area)
      and corner.y + entry.depth() - 1 <= area.high.y
      and corner.x + entry.width() - 1 <= area.high.x
  } else {
    0 <= number < sizes.size
      and sizes[number].x == entry.width()
      and sizes[number].y == entry.depth()
  }
}

spec fn are_measured(entries: [Entry], done: Int, sizes: [Point], taken: Bounds?) -> Bool {
  done <= entries.size and sizes.size == plot_number(entries, done) and every i in 0..done {
    is_measured(entries[i], plot_number(entries, i), sizes, taken)
  }
}

proof fn plots_leave_streets(
  lots: [Lot],
  entries: [Entry],
  sizes: [Point],
  taken: Bounds?,
  plots: [Bounds],
) {
  require follow_plan(lots, entries), are_measured(entries, entries.size, sizes, taken)
  require plots.size == sizes.size
  require every k, plot in plots {
    plot.high.x - plot.low.x + 1 == sizes[k].x and plot.high.y - plot.low.y + 1 == sizes[k].y
  }

  require every i in 0..plots.size {
    every j in 0..i { streets.is_across_street(plots[j], plots[i]) }
  }

  require if taken is some(area) {
    every plot in plots { streets.is_across_street(area, plot) }
  }

  require every i in 0..lots.size {
    if entries[i].is_unplaced() {
      plot_number(entries, i) < plots.size and lots[i].corner == plots[plot_number(entries, i)].low
    }
  }

  claim leave_streets(lots, entries)

  prove every i in 0..lots.size {
    every j in 0..i {
      if entries[j].is_unplaced() { plot_number(entries, j) < plot_number(entries, i) }
    }
  }
}

proof fn overlap_in_scene(lots: [Lot]) {
  claim has_no_overlap(scene_of(lots)) == every i in 0..lots.size {
    lots[i].house.is_valid()
      and every j in 0..i { not share_a_spot(lots[j].shape(), lots[i].shape()) }
  }

  if lots.last() is some(lot) {
    spec earlier = lots[..lots.size - 1]
    overlap_in_scene(earlier)
    prove scene_of(lots) == scene_of(earlier) + lot.shape()
    shapes.put_down_hides_nothing(lot.house.shape(), lot.orientation, spot_of(lot.corner))
    shares_with_scene(earlier, lot.shape())
  }
}

proof fn shares_with_scene(lots: [Lot], shape: [Spot]) {
  claim share_a_spot(scene_of(lots), shape)
    == any j in 0..lots.size { share_a_spot(lots[j].shape(), shape) }

  if lots.last() is some(lot) {
    spec earlier = lots[..lots.size - 1]
    shares_with_scene(earlier, shape)
  }
}

proof fn stays_on_lot(lot: Lot, entry: Entry) {
  require lot.follows(entry)
  claim every spot in lot.shape() {
    lot.corner.x <= spot.x < lot.corner.x + entry.width()
      and lot.corner.y <= spot.y < lot.corner.y + entry.depth()
  }

  lot.house.has_a_cube()
  shapes.box_after_putting_down(lot.house.shape(), lot.orientation, spot_of(lot.corner))
}

proof fn collide_as_planned(lots: [Lot], entries: [Entry], i: Int, j: Int) {
  require follow_plan(lots, entries), keep_clear(lots, entries), 0 <= j < i < lots.size
  claim share_a_spot(lots[j].shape(), lots[i].shape())
    == share_a_spot(entries[j].planned_shape(), entries[i].planned_shape())

  // Neither house leaves its lot, so a street between the lots keeps them apart.
  stays_on_lot(lots[i], entries[i])
  stays_on_lot(lots[j], entries[j])
}

proof fn only_plans_collide(lots: [Lot], entries: [Entry]) {
  require follow_plan(lots, entries), keep_clear(lots, entries)
  claim has_no_overlap(scene_of(lots)) == avoid_collisions(entries)

  overlap_in_scene(lots)
  prove every i in 0..lots.size {
    every j in 0..i {
      share_a_spot(lots[j].shape(), lots[i].shape())
        == share_a_spot(entries[j].planned_shape(), entries[i].planned_shape())
    }
  } by {
    collide_as_planned(lots, entries, i, j)
  }
}

// Every `at` so far is within a billion cells.
spec fn are_near(entries: [Entry], done: Int) -> Bool {
  done <= entries.size and every i in 0..done {
    if entries[i].corner is some(corner) { corner.x <= 1_000_000_000 and corner.y <= 1_000_000_000 }
  }
}

spec fn is_within_reach(entries: [Entry], sizes: [Point], taken: Bounds?) -> Bool {
  area = taken else return streets.reach(sizes) <= total_length(entries)
  -(1 << 31) <= area.low.x <= 1_000_000_000
    and -(1 << 31) <= area.low.y
    and streets.reach(sizes) <= total_length(entries)
    and area.high.y + streets.reach(sizes) <= 1_000_000_000 + total_length(entries)
}

spec fn is_box_of(bounds: Bounds?, entry: Entry, corner: Point) -> Bool {
  bounds is some(box)
    and box.low == corner
    and box.high.x == corner.x + entry.width() - 1
    and box.high.y == corner.y + entry.depth() - 1
}

// The houses that have a lot or an `at` have their boxes, and the others have none yet.
spec fn are_boxes_of(boxes: [Bounds?], lots: [Lot], entries: [Entry]) -> Bool {
  boxes.size == entries.size and every i in 0..entries.size {
    if i < lots.size {
      is_box_of(boxes[i], entries[i], lots[i].corner)
    } else if entries[i].corner is some(corner) {
      is_box_of(boxes[i], entries[i], corner)
    } else {
      boxes[i] is none
    }
  }
}

spec fn are_boxes_clear(boxes: [Bounds?], entries: [Entry]) -> Bool {
  boxes.size == entries.size and every i in 0..boxes.size {
    every j in 0..boxes.size {
      if entries[i].is_unplaced() and i != j and boxes[i] is some(a) and boxes[j] is some(b) {
        streets.is_across_street(a, b) or streets.is_across_street(b, a)
      }
    }
  }
}

spec fn are_neighbors(a: Lot, b: Lot) -> Bool {
  a.key() != b.key() and not share_a_spot(a.shape(), b.shape())
}

spec fn get_along(lots: [Lot]) -> Bool {
  every i in 0..lots.size {
    lots[i].house.is_valid() and every j in 0..i { are_neighbors(lots[j], lots[i]) }
  }
}

proof fn rest_get_along(lots: [Lot], key: Text) {
  require get_along(lots)
  claim get_along(lots.filter(lot => lot.key() != key))

  if lots.size > 0 { rest_get_along(lots[..lots.size - 1], key) }
}

proof fn rest_is_valid(lots: [Lot], key: Text) {
  spec rest = lots.filter(lot => lot.key() != key)

  claim if have_own_names(lots) and has_no_overlap(scene_of(lots)) {
    have_own_names(rest) and has_no_overlap(scene_of(rest))
  }

  // A town is valid if each pair of its houses gets along.
  overlap_in_scene(rest)

  // A removal makes no new pair.
  if get_along(lots) { rest_get_along(lots, key) }
}

proof fn rest_has_no_new_color(lots: [Lot], key: Text) {
  claim every color in lot_colors(lots.filter(lot => lot.key() != key)) {
    lot_colors(lots).has(color)
  }

  if lots.size > 0 { rest_has_no_new_color(lots[..lots.size - 1], key) }
}

// The town's own palette would still do, once a house has left.
proof fn rest_fits(town: Town, key: Text) {
  spec wanted = lot_colors(town.lots.filter(lot => lot.key() != key))

  claim if town.is_valid() { can_fit(wanted, town.color_limit, town.kept_colors) }

  rest_has_no_new_color(town.lots, key)
  prove if town.is_valid() {
    palette.serves(town.palette.colors, wanted, town.kept_colors)
  }
}

proof fn same_houses_have_same_colors(lots: [Lot], entries: [Entry]) {
  require lots.size == entries.size, every i, lot in lots { lot.house == entries[i].house }
  claim lot_colors(lots) == chosen_colors(entries)

  if lots.size > 0 {
    same_houses_have_same_colors(lots[..lots.size - 1], entries[..lots.size - 1])
  }
}
