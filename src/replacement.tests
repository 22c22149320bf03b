import ./samples { row_house, solid }
import ./town { Entry }

fn hut(builder: Name, shade: u8 = 0) -> House { row_house(builder, [solid(shade, 0, 0)]) }

fn town_of(houses: [House]) -> Town { Town.build(houses.map(house => Entry { house }), 2) }

test "a removal only replaces a town that loses nothing but the house that was saved" {
  (aino, eino) = (hut("Aino"), hut("Eino"))
  rest = town_of([eino])
  check_town(model_file.encode(:town(town_of([aino, eino]))), rest, leaver: aino)
  for other in [town_of([hut("Aino", 1), eino]), town_of([aino, eino, hut("Onni")])] {
    expect check_town(model_file.encode(:town(other)), rest, leaver: aino) fails :holds_town
  }

  expect check_town(model_file.encode(:house(aino)), rest, leaver: aino) fails :holds_house("Aino")
}
