// Which files an output may replace. A slip in the output's name mustn't cost a child their work,
// so each check only passes a file that holds a version of what's being saved.
import ./house { House }
import ./model_file { Model }
import ./names { Name }
import ./picture
import ./town { Town }

// Why a file mustn't be replaced.
pub type Objection =
  | holds_house(builder: Name)
  | holds_town
  | holds_something_else
  | lost_houses(builders: List<Name>)

pub Objection is Shown {
  fn text(self) -> Text {
    match self {
      :holds_house(builder) => "it holds a house by {builder}, so choose another name"
      :holds_town => "it holds a town, so choose another name"
      :holds_something_else => "it holds something else, so choose another name"
      :lost_houses(builders) => builders
        .map(name => "{name} would be lost, so give that house too or choose another file")
        .join("\n")
    }
  }
}

// A house that was just made replaces any house by the same child.
pub fn check_made_house(old_contents: [u8], house: House) {
  claim if succeeds { model_file.decode(old_contents) returns :house(_) }

  old_house = house_in(old_contents)
  if names.key(old_house.builder) != names.key(house.builder) {
    fail Objection.holds_house(old_house.builder)
  }
}

// A lifted house is as old as its town, and its child may have worked on it since.
pub fn check_lifted_house(old_contents: [u8], house: House) {
  claim if succeeds { model_file.decode(old_contents) returns :house(_) }

  old_house = house_in(old_contents)
  if old_house != house { fail Objection.holds_house(old_house.builder) }
}

// `leaver` is a house that was taken out of the old town, and saved elsewhere.
pub fn check_town(old_contents: [u8], town: Town, leaver: House? = none) {
  // Whoever could lift a house out of the old file can lift one out of the new file, unless it's
  // the very house that was removed.
  claim if succeeds and model_file.decode(old_contents) returns :town(old_town) {
    every name: Text {
      if old_town.lift(name) is some(house) { town.lift(name) is not none or leaver == house }
    }
  }

  // A new town that has a house for everybody in the old one is never refused.
  claim if leaver is none
      and model_file.decode(old_contents) returns :town(old_town)
      and old_town.lots.all(lot => town.lift(lot.house.builder) is not none) {
    succeeds
  }

  old_town = town_in(old_contents)
  if leaver is some(house) {
    check_removal(old_town, town, house)
  } else {
    lost = old_town.builders_missing_from(town)
    if not lost.is_empty() { fail Objection.lost_houses(lost) }
  }
}

// Comparing a file's bytes shows that it still holds the town that was read, but says nothing about
// the town that replaces it. This looks at that one, so that even a bug in `remove` can't lose a
// house that wasn't saved. No user should ever see it fail, but `check_town`'s claim rests on it.
fn check_removal(old_town: Town, town: Town, leaver: House) {
  if old_town.lots.map(lot => lot.house).filter(house => house != leaver)
      != town.lots.map(lot => lot.house) {
    fail Objection.holds_town
  }
}

pub fn check_picture(old_contents: [u8]) {
  if old_contents.starts_with(picture.signature) { return }
  match model_in(old_contents) {
    :house(house) => fail Objection.holds_house(house.builder)
    :town(_) => fail Objection.holds_town
  }
}

fn house_in(contents: [u8]) -> House {
  :house(house) = take model_in(contents) else fail Objection.holds_town
  house
}

fn town_in(contents: [u8]) -> Town {
  match take model_in(contents) {
    :town(town) => town
    :house(house) => fail Objection.holds_house(house.builder)
  }
}

fn model_in(contents: [u8]) -> Model {
  model_file.decode(contents) catch _ { fail Objection.holds_something_else }
}
