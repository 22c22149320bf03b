import ./samples { row_house, solid }
import ./town { Entry }

fn hut(builder: Name, shade: u8 = 0) -> House { row_house(builder, [solid(shade, 0, 0)]) }

fn town_of(houses: [House]) -> Model { :town(Town.build(houses.map(house => Entry { house }), 2)) }

test "a removal only replaces a town that loses nothing but the house that was saved" {
  (aino, eino) = (hut("Aino"), hut("Eino"))
  rest = town_of([eino])
  both = model_file.encode(town_of([aino, eino]))
  check_replacement(both, rest, :removed(both, aino))
  for other in [town_of([hut("Aino", 1), eino]), town_of([aino, eino, hut("Onni")]), :house(aino)] {
    original = model_file.encode(other)
    expect check_replacement(original, rest, :removed(original, aino)) fails :something_else
  }
}
