// Reads the text that says where houses should stand. README.md describes its lines.
import ./house { House }
import ./lines { Line }
import ./names
import ./town { Entry, Placement }

// Pairs each house with what the plan says of it, which may be nothing.
pub fn apply(text: Str, houses: [House]) -> List<Entry> {
  claim if succeeds { result.map(entry => entry.house) == houses }

  placements = parse(text, Set.of(houses.map(house => names.key(house.builder))))
  houses.map(house => Entry {
    house,
    placement: placements.get(names.key(house.builder)) else Placement {},
  })
}

fn parse(text: Str, known_keys: Set<Text>) -> Map<Text, Placement> {
  var placements = Map<Text, Placement>(), current_key: Text? = none
  for line in lines.split(text) {
    if line.keyword == "house" {
      name = line.name()
      key = names.key(name)
      if not known_keys.has(key) { fail line.mistake("none of the houses is named {name}") }
      if placements.has(key) { fail line.mistake("{name} is already in the plan") }
      placements[key] = Placement {}
      current_key = key
    } else {
      key = current_key else fail line.mistake("a plan begins with: house NAME")
      add(edit placements[key], line)
    }
  }

  placements
}

fn add(edit placement: Placement, line: Line) {
  match line.keyword {
    "turn" => placement.orientation = placement.orientation.then(line.turn())
    "mirror" => placement.orientation = placement.orientation.then(line.mirror())
    "at" if placement.corner is none => placement.corner = line.point(line.words)
    "at" => fail line.mistake("this house already has a place")
    else => fail line.mistake("expected house, at, turn or mirror")
  }
}
