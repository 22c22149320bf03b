import ./samples { row_house, solid }
import ./town { Entry }

fn hut(builder: Name, shade: u8 = 0) -> House { row_house(builder, [solid(shade, 0, 0)]) }

fn town_of(houses: [House]) -> Model { :town(Town.build(houses.map(house => Entry { house }), 2)) }

// A program that doesn't take turns, such as cp, may replace the town while a removal is at work.
test "a removal only replaces a town that loses nothing but the house that was saved" {
  (aino, eino) = (hut("Aino"), hut("Eino"))
  rest = town_of([eino])
  check_replacement(model_file.encode(town_of([aino, eino])), rest, :removed(aino))
  for other in [town_of([hut("Aino", 1), eino]), town_of([aino, eino, hut("Onni")]), :house(aino)] {
    expect check_replacement(model_file.encode(other), rest, :removed(aino)) fails :something_else
  }
}
