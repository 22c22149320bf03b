// Fits everybody's colors into one palette.
part proofs/palette

import bytes { Bytes }
import ./color { Color, Colors, Material, difference, max_colors }

// With two colors there's always room for one solid and one glass.
pub type ColorLimit = Int where 2 <= it <= max_colors

// `slots` says which of `colors` stands for each color that a child used.
pub type Palette { pub readonly colors: Colors, pub readonly slots: Map<Color, u8> }
  // Glass and solid colors are never merged.
  claim every color, slot in @slots {
    slot < @colors.size and @colors[slot].material == color.material
  }

pub Palette is Bytes

// What a color becomes, or none if the palette wasn't made for it.
pub fn Palette.get(self, color: Color) -> Color? { @colors[try @slots.get(color)] }

pub spec fn without_repeats(colors: [Color]) -> [Color] {
  claim result.all_distinct(color => color)
  claim every color: Color { result.has(color) == colors.has(color) }

  last = colors.last() else return []
  earlier = without_repeats(colors[..colors.size - 1])
  if earlier.has(last) { earlier } else { earlier + [last] }
}

// Whether none of `colors` that has the same material is nearer to `color` than `chosen` is.
pub spec fn is_closest(chosen: Color, color: Color, colors: [Color]) -> Bool {
  every other in colors {
    if other.material == color.material { difference(color, chosen) <= difference(color, other) }
  }
}

// Whether `colors` has each kept color that's wanted, and something of each wanted material.
pub spec fn serves(colors: [Color], wanted: [Color], kept: [Color]) -> Bool {
  every color in wanted {
    if kept.has(color) {
      colors.has(color)
    } else {
      any other in colors { other.material == color.material }
    }
  }
}

// Whether any palette at all would do, however it was chosen.
pub spec fn can_fit(wanted: [Color], limit: Int, kept: [Color]) -> Bool {
  any colors: List<Color> { colors.size <= limit and serves(colors, wanted, kept) }
}

// The kept colors don't fit. `count` is how many of them the cubes have.
pub type Overfull =
  | too_many_kept(count: Size, limit: ColorLimit)
  | no_room_for(Material, limit: ColorLimit)

pub Overfull is Shown {
  fn text(self) -> Text {
    match self {
      :too_many_kept(count, limit) => "{count} colors are kept, but the town may only have {limit}"
      :no_room_for(material, limit) => "{limit} colors are kept, but the town may only have {limit}"
        + ", and its {material.name} cubes need one too"
    }
  }
}

// `wanted` has the color of each cube. Those that are in `kept` don't change.
pub fn Palette.fitting(wanted: [Color], limit: ColorLimit, kept: [Color] = []) -> Palette {
  // It fits, and no more colors are merged than have to be.
  claim if succeeds {
    result.colors.size == min(without_repeats(wanted).size, limit)
  }

  claim if succeeds { result.colors.all_distinct(color => color) }
  claim if succeeds {
    every color in wanted { result.slots.has(color) }
  }

  // Each cube gets the closest color that's left, so a color that's left doesn't change.
  claim if succeeds {
    every color, slot in result.slots { is_closest(result.colors[slot], color, result.colors) }
  }

  claim if succeeds {
    every color in result.colors { result.get(color) == color }
  }

  // No color is made up.
  claim if succeeds {
    every color in result.colors { wanted.has(color) }
  }

  // A kept color doesn't change.
  claim if succeeds {
    every color in kept {
      if result.slots.has(color) { result.get(color) == color }
    }
  }

  // It's only refused if no palette would do, which takes kept colors.
  claim succeeds == can_fit(wanted, limit, kept)
  claim if kept.is_empty() { succeeds }

  // No color changes if they all fit.
  claim if without_repeats(wanted).size <= limit {
    succeeds and every color in wanted { result.get(color) == color }
  }

  counts = count_cubes(wanted)
  proof fewer_colors_fit(counts.keys(), wanted, limit, kept)
  check_room(counts.keys(), limit, kept)
  colors = merge_similar(counts, limit, Set.of(kept)).keys()
  var slots = Map<Color, u8>()
  for color, _ in counts {
    // A color that's left stands for itself.
    invariant every done, slot in slots {
      counts.has(done) and slot < colors.size and (colors[slot] == done or not colors.has(done))
    }

    slots[color] = u8(closest(colors, color) else panic("merging keeps a color of each material"))
  }

  prove serves(colors, wanted, kept)
  Palette { colors, slots }
}

fn count_cubes(wanted: [Color]) -> Map<Color, Int> {
  claim result.size == without_repeats(wanted).size
  claim every color: Color { result.has(color) == wanted.has(color) }

  var counts = Map<Color, Int>()
  for color in wanted { counts.increment(color) }

  // Each has the other's colors, so the map is no larger than the list.
  proof pigeonhole(counts.keys(), color => color, without_repeats(wanted))

  // Nor is the list larger than the map.
  proof pigeonhole(without_repeats(wanted), color => color, counts.keys())
  counts
}

// Each kept color needs a place, and so does a material that has none of them.
fn check_room(colors: [Color], limit: ColorLimit, kept: [Color]) {
  proved require colors.all_distinct(color => color)
  claim if fails { not can_fit(colors, limit, kept) }
  claim if kept.is_empty() or colors.size <= limit { succeeds }

  kept_set = Set.of(kept)
  used = colors.filter(color => kept_set.has(color))
  proof kept_take_places(used, colors, limit, kept)
  if used.size > limit { fail Overfull.too_many_kept(used.size, limit) }
  if used.size < limit { return }

  for color in colors {
    if not used.any(other => other.material == color.material) {
      fail Overfull.no_room_for(color.material, limit)
    }
  }
}

// The position of the most similar color of the same material.
fn closest(colors: [Color], color: Color) -> Size? {
  claim (result is none) == colors.all(other => other.material != color.material)
  claim if result is some(at) { at < colors.size and colors[at].material == color.material }
  claim if result is some(at) { is_closest(colors[at], color, colors) }
  claim if colors.has(color) { result is some(at) and colors[at] == color }

  alike = colors.filter(other => other.material == color.material)
  colors.find(try alike.min_by(other => (difference(color, other), other.code())))
}

// Two colors that could be merged.
data Pair { first: Color, second: Color }

// The codes break ties, so the palette doesn't depend on the order of the houses.
fn Pair.rank(self) -> (Int, Int, Int) {
  (a, b) = (@first.code(), @second.code())
  (difference(@first, @second), min(a, b), max(a, b))
}

fn merges_before(a: Pair, b: Pair) -> Bool { a.rank() < b.rank() }

// Merges the most similar pair until the colors fit. A kept color, or else the one with more cubes,
// takes over the other's.
fn merge_similar(
  take counts: Map<Color, Int>,
  limit: ColorLimit,
  kept: Set<Color>,
) -> Map<Color, Int> {
  claim result.size == min((old counts).size, limit)
  claim if (old counts).size <= limit { identical(result, old counts) }
  claim every color, _ in result { (old counts).has(color) }
  claim every color in kept { result.has(color) == (old counts).has(color) }

  // The queue has each color's best pair. Colors only ever leave, so a pair that has lost its
  // second color ranks no later than its replacement, and needn't be replaced until it comes up.
  // A kept color is only ever a pair's second, so two of them never make a pair.
  var queue = Heap<Pair>()
  for color, _ in counts {
    if not kept.has(color) { queue_best_pair(edit queue, counts, color) }
  }

  while counts.size > limit {
    invariant every pair in queue.items() { not kept.has(pair.first) }

    Pair { first, second } =
      queue.pop(merges_before) else panic("there's room for the colors that can't merge")
    if counts.get(first) is some(first_count) and counts.get(second) is some(second_count) {
      first_stays =
        not kept.has(second) and (first_count, first.code()) > (second_count, second.code())
      counts[if first_stays { first } else { second }] = first_count + second_count
      _ = counts.swap_remove(if first_stays { second } else { first })
    }

    if counts.has(first) { queue_best_pair(edit queue, counts, first) }
  }

  counts
}

fn queue_best_pair(edit queue: Heap<Pair>, counts: Map<Color, Int>, first: Color) {
  claim every pair in queue.items() { pair.first == first or (old queue).items().has(pair) }

  var best: Pair? = none, best_rank = (Int.max_value(), 0, 0)
  for second, _ in counts {
    pair = Pair { first, second }
    if pair.rank() < best_rank and second.material == first.material and second != first {
      best = pair
      best_rank = pair.rank()
    }
  }

  if best is some(pair) { queue.push(pair, merges_before) }
}
