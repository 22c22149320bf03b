import ./drawing
import ./house { Block, Part, PartsCollide }
import ./motion { Orientation, mirror, quarter_turn }
import ./palette { ColorLimit }
import ./samples { glass, row_house, solid }
import ./space { Point, SavedPoint }
import ./town { Entry }

fn sample_house() -> House {
  var house = row_house("Aino", [solid(1, 2, 3), solid(1, 2, 4), glass(7, 8, 9)])
  house.parts.push(Part {
    name: "roof",
    parent: 0,
    orientation: quarter_turn(:y),
    move: Point(-(1 << 31), 0, 1),
    blocks: [Block { cell: Point(0, 0, (1 << 31) - 1), color: 1 }],
  })

  house
}

fn sample_town() -> Town {
  houses = [row_house("Eino", [solid(9, 9, 9)]), sample_house()]
  Town.on_streets(houses.map(house => Entry { house }), 2, [solid(1, 2, 3), glass(0, 0, 0)])
}

test "a house and a town read back" {
  model = each(Model.house(sample_house()), :town(sample_town()))
  expect decode(encode(model)) == model
}

test "a town reads back wherever its house stands" (orientation: Orientation, corner: SavedPoint) {
  entry = Entry { house: sample_house(), orientation, corner }
  town = Model.town(Town.on_streets([entry], 2))
  expect decode(encode(town)) == town
}

// The first version of the program saved these. Children keep their files, so don't make them anew.
const old_house: [u8] = embed "golden/aino.house"
const old_town: [u8] = embed "golden/aino.town"
const old_unmerged_town: [u8] = embed "golden/unmerged.town"

test "the files of the first version still read" {
  house = drawing.parse("""
    house Aino
    color R #010203
    color S #010204
    color w #070809 glass
    | RSw
    part roof
      turn y 90
      move -2 0 1
      | RR
    end
    """)
  entry = Entry { house, orientation: mirror(:x), corner: Point(5, -6, -7) }
  expect decode(old_house) == :house(house)
  expect decode(old_town) == :town(Town.on_streets([entry], 2))
}

test "an old town's limit is its number of colors if any were merged, and otherwise 256" {
  (file, colors, limit) = each((old_town, 2, 2), (old_unmerged_town, 3, 256))
  :town(town) = decode(file) else panic("it's a town")
  expect town.palette.colors.size == colors and town.color_limit == limit
}

// The second version, which couldn't keep colors, built this from examples/ with --colors 6.
const second_town: [u8] = embed "golden/examples.town"

test "a town of the second version still reads, and its houses get the same colors today" {
  :town(town) = decode(second_town) else panic("it's a town")
  entries = town.lots.map(lot => Entry {
    house: lot.house,
    orientation: lot.orientation,
    corner: lot.corner,
  })

  expect town.palette.slots.size == 20 and town == Town.on_streets(entries, 6)
}

test "a town keeps its limit, even if its colors don't reach it" (limit: ColorLimit) {
  file = encode(:town(Town.on_streets([Entry { house: sample_house() }], limit)))
  expect decode(file) is :town(town) and town.color_limit == limit
}

test "old towns have no kept colors" {
  expect decode(each(old_town, old_unmerged_town, second_town)) is :town(town)
    and town.kept_colors.is_empty()
}

test "a town may keep more colors than a palette holds, and they read back in order" {
  kept = List.filled_by(300, i => glass(u8(i % 7), u8(i / 7), 0))
  file = encode(:town(Town.on_streets([Entry { house: sample_house() }], 2, kept)))
  expect decode(file) is :town(town) and town.kept_colors == kept
}

test "a file that's cut short or changed anywhere is refused" {
  file = encode(:town(sample_town()))
  for at in 0..file.size {
    var changed = copy file
    changed[at] ^= 1
    for bad in [changed[..], file[..at]] {
      if at < 8 {
        expect decode(bad) fails Unreadable.foreign
      } else {
        expect decode(bad) fails Unreadable.damaged
      }
    }
  }
}

test "a house file with two cubes in one cell is refused" {
  var house = sample_house()
  house.parts[0].blocks[1].cell = Point(0, 0, 0)
  expect decode(encode(:house(house))) fails PartsCollide { .. }
}

// The checksum hides ordinary damage from the rest of the reader, so this mends it each time.
test "a town that's forged with a good checksum is refused, or keeps the rules" {
  file = encode(:town(sample_town()))
  for at in 12..file.size {
    for byte in [u8(0), 1, 2, 3, 'A', 0x7f, 0xff] {
      var forged = copy file
      forged[at] = byte
      forged.store_le32(8, crc.crc32(0, forged[12..]))
      model = decode(forged) catch _ { continue }
      :town(town) = model else panic("one byte can't make a house of a town")
      expect Set.of(town.cubes().map(cube => cube.cell)).size == town.cubes().size
      expect town.palette.colors.size <= town.color_limit
      expect town.kept_colors.all(color => (town.palette.get(color) else color) == color)
      expect town.lots.all(lot => town.lift(lot.house.builder) == lot.house)
      expect town.palette.slots.all(
        (color, _) => town.palette.get(color)?.material == color.material
      )
    }
  }
}
