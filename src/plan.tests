import ./motion { mirror, quarter_turn }
import ./samples { black_row, first_words, offers }
import ./space { Point }
import ./town { Entry }

const builders: List<Name> = ["Aino", "Eino", "Väinö"]

// A house's turns and its corner.
type Stance = (Orientation, SavedPoint?)

const unplaced: Stance = (upright, none)

// How each house stands after the plan, if they all stood like `before`.
fn stances(text: Str, before: Stance = unplaced) -> List<Stance> {
  plan = parse(text, builders)
  builders.map(name => {
    entry = Entry { house: black_row(name), orientation: before.0, corner: before.1 }
    after = entry.as_planned(plan)
    (after.orientation, after.corner)
  })
}

test "a plan may place a house, only turn it, or leave it out" {
  expect stances("house väinö\nturn z 90\nat 1 -2 3\nmirror x\nhouse Aino\nmirror y")
    == [(mirror(:y), none), unplaced, (quarter_turn(:z).then(mirror(:x)), Point(1, -2, 3))]
}

test "for a house with no place yet, `anywhere` is the same as no `at`" {
  expect stances("house Aino\nanywhere\nmirror y") == stances("house Aino\nmirror y")
}

test "a house that's named gets just the plan's turns, and keeps its corner unless it's moved" {
  before: Stance = (quarter_turn(:z), Point(7, 8, 9))
  expect stances("house Aino\nmirror y\nhouse Eino\nanywhere", before)
    == [(mirror(:y), before.1), unplaced, before]
  expect stances("house Aino\nat 1 2 3\nhouse Eino", before)
    == [(upright, Point(1, 2, 3)), (upright, before.1), before]
}

test "a comment doesn't hide the rest of a plan whose lines end with CR" {
  expect stances("# Our town\rhouse Aino\rat 5 5 0\r")[0].1 == Point(5, 5, 0)
}

fn mistake_in(text: Str) -> Text {
  _ = parse(text, builders) catch e { return "{e}" }
  "no mistake"
}

expect mistake_in("at 0 0 0") == "line 1: a plan begins with: house NAME"
expect mistake_in("house Vaino") == "line 1: none of the houses is named Vaino"
expect mistake_in("house Aino\nhouse AINO") == "line 2: AINO is already in the plan"
expect mistake_in("house Aino\nat 0 0 0\nat 1 0 0") == "line 3: this house already has a place"

expect mistake_in("house Aino\n{each("move 1 0 0", "anywere")}")
  == "line 2: expected house, at, anywhere, turn or mirror"

expect mistake_in("house Aino\nanywhere near") == "line 2: expected nothing after anywhere"

expect mistake_in("house Aino\n{each("at 0 0 0", "anywhere")}\n{each("at 1 0 0", "anywhere")}")
  == "line 3: this house already has a place"

test "an unknown word gets a list of just the words that are known" {
  word = each(first_words)
  list = mistake_in("house Aino\nchimney")
  expect offers(list, word) == (mistake_in("house Aino\n{word}") != list)
}
