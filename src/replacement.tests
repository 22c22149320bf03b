import ./samples { black_row, row_house, solid }
import ./town { Entry }

fn town_of(houses: [House]) -> Town { Town.on_streets(houses.map(house => Entry { house }), 2) }

test "a removal only replaces a town that loses nothing but the house that was saved" {
  (aino, eino) = (black_row("Aino"), black_row("Eino"))
  rest = town_of([eino])
  check_town(model_file.encode(:town(town_of([aino, eino]))), rest, leaver: aino)
  repainted = row_house("Aino", [solid(1, 0, 0)])
  for other in [town_of([repainted, eino]), town_of([aino, eino, black_row("Onni")])] {
    expect check_town(model_file.encode(:town(other)), rest, leaver: aino) fails :holds_town
  }

  expect check_town(model_file.encode(:house(aino)), rest, leaver: aino) fails :holds_house("Aino")
}
