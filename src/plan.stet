// Reads the text that says where houses should stand. README.md describes its lines.
import ./lines { Line }
import ./motion { Orientation, upright }
import ./names { Name }
import ./space { SavedPoint }

pub type Place = at(SavedPoint) | anywhere

// What a plan says of one house. Its place is none if the plan has neither `at` nor `anywhere`.
pub data Request { orientation: Orientation = upright, place: Place? = none }

// The requests are filed under the keys of the houses' names.
pub data Plan { requests: Map<Text, Request> = Map() }

pub fn Plan.request_for(self, builder: Str) -> Request? { @requests.get(names.key(builder)) }

// The plan may only name these builders.
pub fn parse(text: Str, builders: [Name]) -> Plan {
  known_keys = Set.of(builders.map(builder => names.key(builder)))
  var requests = Map<Text, Request>(), current_key: Text? = none
  for line in lines.split(text) {
    if line.keyword == "house" {
      name = line.name()
      key = names.key(name)
      if not known_keys.has(key) { fail line.mistake("none of the houses is named {name}") }
      if requests.has(key) { fail line.mistake("{name} is already in the plan") }
      requests[key] = Request {}
      current_key = key
    } else {
      key = current_key else fail line.mistake("a plan begins with: house NAME")
      add(edit requests[key], line)
    }
  }

  Plan { requests }
}

fn add(edit request: Request, line: Line) {
  match line.keyword {
    "turn" => request.orientation = request.orientation.then(line.turn())
    "mirror" => request.orientation = request.orientation.then(line.mirror())
    "at" | "anywhere" if request.place is not none => {
      fail line.mistake("this house already has a place")
    }
    "at" => request.place = :at(line.point(line.words))
    "anywhere" if line.words.is_empty() => request.place = :anywhere
    "anywhere" => fail line.mistake("expected nothing after anywhere")
    else => fail line.mistake("expected house, at, anywhere, turn or mirror")
  }
}
