// Fits everybody's colors into one palette.
import bytes { Bytes }
import ./color { Color, Colors, difference, max_colors }

// With two colors there's always room for one solid and one glass.
pub type ColorLimit = Int where 2 <= it <= max_colors

// `slots` says which of `colors` stands for each color that a child used.
pub type Palette { pub readonly colors: Colors, pub readonly slots: Map<Color, u8> }
  // Glass and solid colors are never merged.
  claim every color, slot in @slots {
    slot < @colors.size and @colors[slot].material == color.material
  }

pub Palette is Bytes

// What a color becomes, or none if the palette wasn't made for it.
pub fn Palette.get(self, color: Color) -> Color? { @colors[try @slots.get(color)] }

pub spec fn without_repeats(colors: [Color]) -> [Color] {
  claim result.all_distinct(color => color)
  claim every color: Color { result.has(color) == colors.has(color) }

  last = colors.last() else return []
  earlier = without_repeats(colors[..colors.size - 1])
  if earlier.has(last) { earlier } else { earlier + [last] }
}

// Whether none of `colors` that has the same material is nearer to `color` than `chosen` is.
pub spec fn is_closest(chosen: Color, color: Color, colors: [Color]) -> Bool {
  every other in colors {
    if other.material == color.material { difference(color, chosen) <= difference(color, other) }
  }
}

// `wanted` has the color of each cube.
pub fn Palette.fitting(wanted: [Color], limit: ColorLimit) -> Palette {
  // It fits, and no more colors are merged than have to be.
  claim result.colors.size == min(without_repeats(wanted).size, limit)
  claim result.colors.all_distinct(color => color)
  claim every color in wanted { result.slots.has(color) }

  // Each cube gets the closest color that's left, so a color that was kept doesn't change.
  claim every color, slot in result.slots { is_closest(result.colors[slot], color, result.colors) }
  claim every color in result.colors { result.get(color) == color }

  // No color is made up.
  claim every color in result.colors { wanted.has(color) }

  // No color changes if they all fit.
  claim if without_repeats(wanted).size <= limit {
    every color in wanted { result.get(color) == color }
  }

  counts = count_cubes(wanted)
  colors = merge_similar(counts, limit).keys()
  var slots = Map<Color, u8>()
  for color, _ in counts {
    // A color that was kept stands for itself.
    invariant every done, slot in slots {
      slot < colors.size and (colors[slot] == done or not colors.has(done))
    }

    slots[color] = u8(closest(colors, color) else panic("merging keeps a color of each material"))
  }

  Palette { colors, slots }
}

fn count_cubes(wanted: [Color]) -> Map<Color, Int> {
  claim result.size == without_repeats(wanted).size
  claim every color: Color { result.has(color) == wanted.has(color) }

  var counts = Map<Color, Int>()
  for color in wanted { counts.increment(color) }

  // Each has the other's colors, so neither is larger.
  proof pigeonhole(counts.keys(), color => color, without_repeats(wanted))
  proof pigeonhole(without_repeats(wanted), color => color, counts.keys())
  counts
}

// The position of the most similar color of the same material.
fn closest(colors: [Color], color: Color) -> Size? {
  claim (result is none) == colors.all(other => other.material != color.material)
  claim if result is some(at) { at < colors.size and colors[at].material == color.material }
  claim if result is some(at) { is_closest(colors[at], color, colors) }
  claim if colors.has(color) { result is some(at) and colors[at] == color }

  alike = colors.filter(other => other.material == color.material)
  colors.find(try alike.min_by(other => (difference(color, other), other.code())))
}

// Two colors that could be merged.
data Pair { first: Color, second: Color }

// The codes break ties, so the palette doesn't depend on the order of the houses.
fn Pair.rank(self) -> (Int, Int, Int) {
  (a, b) = (@first.code(), @second.code())
  (difference(@first, @second), min(a, b), max(a, b))
}

fn merges_before(a: Pair, b: Pair) -> Bool { a.rank() < b.rank() }

// Merges the most similar pair until the colors fit. The one with more cubes takes over the
// other's.
fn merge_similar(take counts: Map<Color, Int>, limit: ColorLimit) -> Map<Color, Int> {
  claim result.size == min((old counts).size, limit)
  claim if (old counts).size <= limit { identical(result, old counts) }
  claim every color, _ in result { (old counts).has(color) }

  // The queue has each color's best pair. Colors only ever leave, so a pair that has lost its
  // second color ranks no later than its replacement, and needn't be replaced until it comes up.
  var queue = Heap<Pair>()
  for color, _ in counts { queue_best_pair(edit queue, counts, color) }

  while counts.size > limit {
    Pair { first, second } = queue.pop(merges_before) else panic("two of three share a material")
    if counts.get(first) is some(first_count) and counts.get(second) is some(second_count) {
      keeps_first = (first_count, first.code()) > (second_count, second.code())
      counts[if keeps_first { first } else { second }] = first_count + second_count
      _ = counts.swap_remove(if keeps_first { second } else { first })
    }

    if counts.has(first) { queue_best_pair(edit queue, counts, first) }
  }

  counts
}

fn queue_best_pair(edit queue: Heap<Pair>, counts: Map<Color, Int>, first: Color) {
  var best: Pair? = none, best_rank = (Int.max_value(), 0, 0)
  for second, _ in counts {
    pair = Pair { first, second }
    if pair.rank() < best_rank and second.material == first.material and second != first {
      best = pair
      best_rank = pair.rank()
    }
  }

  if best is some(pair) { queue.push(pair, merges_before) }
}
