// Why no palette would do when kept colors are refused.
part of palette

// A palette has a place for each of `used`, and if they fill it, it has nothing else.
proof fn kept_take_places(used: [Color], wanted: [Color], limit: Int, kept: [Color]) {
  require used.all_distinct(color => color),
    every color in used { wanted.has(color) and kept.has(color) }
  claim if can_fit(wanted, limit, kept) {
    used.size < limit
      or (used.size == limit and every color in wanted {
        any other in used { other.material == color.material }
      })
  }

  prove every colors: List<Color> {
    if colors.size <= limit and serves(colors, wanted, kept) {
      used.size < limit or (used.size == limit and every color in colors { used.has(color) })
    }
  } by {
    pigeonhole(used, color => color, colors)
  }
}

proof fn fewer_colors_fit(fewer: [Color], wanted: [Color], limit: Int, kept: [Color]) {
  require every color in fewer { wanted.has(color) }
  claim if can_fit(wanted, limit, kept) { can_fit(fewer, limit, kept) }
}
