import ./motion { mirror, quarter_turn }
import ./samples { row_house, solid }
import ./space { Point }

fn houses() -> List<House> {
  ["Aino", "Eino", "Väinö"].map(name => row_house(name, [solid(0, 0, 0)]))
}

test "a plan may place a house, only turn it, or leave it out" {
  entries = apply("house väinö\nturn z 90\nat 1 -2 3\nmirror x\nhouse Aino\nmirror y", houses())
  expect entries.map(entry => entry.placement) == [
    Placement { orientation: mirror(:y) },
    Placement {},
    Placement { orientation: quarter_turn(:z).then(mirror(:x)), corner: Point(1, -2, 3) },
  ]
}

test "a comment doesn't hide the rest of a plan whose lines end with CR" {
  expect apply("# Our town\rhouse Aino\rat 5 5 0\r", houses())[0].placement.corner == Point(5, 5, 0)
}

fn mistake_in(text: Str) -> Text {
  _ = apply(text, houses()) catch e { return "{e}" }
  "no mistake"
}

expect mistake_in("at 0 0 0") == "line 1: a plan begins with: house NAME"
expect mistake_in("house Vaino") == "line 1: none of the houses is named Vaino"
expect mistake_in("house Aino\nhouse AINO") == "line 2: AINO is already in the plan"
expect mistake_in("house Aino\nat 0 0 0\nat 1 0 0") == "line 3: this house already has a place"
expect mistake_in("house Aino\nmove 1 0 0") == "line 2: expected house, at, turn or mirror"
