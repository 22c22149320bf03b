// Reads and saves the files that the command line names.
import cli
import io
import ./failure { Failure, refused }
import ./house { House }
import ./model_file { Model }
import ./names { Name }
import ./picture
import ./town { Town }

// Puts the file's name before each line of the message.
pub fn problem_in(file: cli.File, message: Str) -> Failure {
  refused(message.lines().map(line => "{file.text()}: {line}").join("\n"))
}

fn file_error(error: io.Error) -> Failure {
  Failure { kind: :file_error, message: "{error.unquoted()}" }
}

pub fn read_text(file: cli.File) -> Text {
  io.read_text(file.path()) catch e { fail file_error(e) }
}

fn read_bytes(file: cli.File) -> List<u8> {
  io.read(file.path()) catch e { fail file_error(e) }
}

pub fn load(file: cli.File) -> Model {
  claim if succeeds { result.is_valid() }

  decode(file, read_bytes(file))
}

fn decode(file: cli.File, contents: [u8]) -> Model {
  claim if succeeds { result.is_valid() }

  model_file.decode(contents) catch e { fail problem_in(file, "{e}") }
}

pub fn load_house(file: cli.File) -> House {
  :house(house) = load(file) else fail problem_in(file, "it's a town, and not a house")
  house
}

// Also returns the file's bytes, which are all that a change to this town may be saved over.
pub fn load_town(file: cli.File) -> (Town, List<u8>) {
  contents = read_bytes(file)
  :town(town) = decode(file, contents) else fail problem_in(file, "it's a house, and not a town")
  (town, contents)
}

// A lifted house is as old as its town, and its child may have worked on it since.
// The last two are for a town that was made from the bytes in `original`. A removed house was saved
// elsewhere and taken out of it.
pub type Origin =
  | just_made
  | lifted
  | updated(original: List<u8>)
  | removed(original: List<u8>, House)

pub fn Origin.original(self) -> [u8]? {
  match self {
    :updated(original) | :removed(original, _) => original[..]
    :just_made | :lifted => none
  }
}

pub fn contents_of(model: Model) -> List<u8> {
  // Whatever a command saves can be read again, as `model_file.decode` claims.
  proved require model.is_valid()

  model_file.encode(model)
}

// Whoever saves a town has to have taken its turn.
pub fn save(file: cli.File, model: Model, origin: Origin) {
  proved require model.is_valid()

  // What was made from a file's bytes can only replace just those bytes.
  claim if origin.original() is not none { save_over never called }
  claim before replace_only(target, expected, _) {
    target == file and origin.original() == expected
  }

  claim never uses files except [save_over, replace_only]

  contents = contents_of(model)
  if origin.original() is some(original) {
    check_replacement(original, model, origin) catch e {
      fail problem_in(file, e.message(original))
    }

    save_over_original(file, contents, original)
  } else {
    save_over(file, contents, old_contents => check_replacement(old_contents, model, origin))
  }
}

// A build doesn't start from the old town, so it only takes its turn to save, and only if there's a
// file to take turns on.
pub fn save_built(file: cli.File, town: Town) {
  proved require town.is_valid()

  contents = contents_of(:town(town))
  io.save_new(file.path(), contents) catch e {
    if e.reason is not :exists { fail file_error(e) }

    {
      // The name may be a link to nothing, until another run builds a town there.
      if io.stat(file.path())?.kind != :file { return replace_only(file, none, contents) }
    } catch failure {
      if failure.reason is not :changed { fail file_error(failure) }
    }

    _turn = take_turn(file)
    save(file, :town(town), :just_made)
  }
}

// Keeps other runs from changing a town, until the town is saved or the result is dropped. The lock
// in `save_over` isn't enough, since nothing else can be written under it.
pub fn take_turn(file: cli.File) -> io.File {
  loop {
    {
      opened = io.open_to_write(file.path(), create: false)
      opened.lock()

      // A save puts a new file at the town's name, and a lock on the old one keeps nobody out.
      if io.stat(file.path()) is some(now) and now.is_same_file(opened.stat()) { return opened }
    } catch e {
      fail file_error(e)
    }
  }
}

pub fn save_picture(file: cli.File, svg: Str) {
  save_over(file, svg, old_contents => {
    if not old_contents.starts_with(picture.signature) { fail Objection.something_else }
  })
}

// Why a file mustn't be replaced.
type Objection = something_else | lost_houses(builders: List<Name>)

fn Objection.message(self, old_contents: [u8]) -> Text {
  match self {
    :something_else => "it holds {description(old_contents)}, so choose another name"
    :lost_houses(builders) => builders
      .map(name => "{name} would be lost, so give that house too or choose another file")
      .join("\n")
  }
}

fn description(contents: [u8]) -> Text {
  model = model_file.decode(contents) catch _ { return "something else" }
  match model {
    :house(house) => "a house by {house.builder}"
    :town(_) => "a town"
  }
}

fn check_replacement(old_contents: [u8], model: Model, origin: Origin) {
  // Whoever could lift a house out of the old file can lift one out of the new file, unless it's
  // the very house that was removed.
  claim if succeeds and model_file.decode(old_contents) returns :town(old_town) {
    model is :town(town) and every name: Text {
      if old_town.lift(name) is some(house) {
        town.lift(name) is not none or (origin is :removed(_, removed) and removed == house)
      }
    }
  }

  // A new town that has a house for everybody in the old one is never refused.
  claim if origin is :just_made | :updated(_)
      and model is :town(town)
      and model_file.decode(old_contents) returns :town(old_town)
      and old_town.lots.all(lot => town.lift(lot.house.builder) is not none) {
    succeeds
  }

  old_model = model_file.decode(old_contents) catch _ { fail Objection.something_else }
  match origin {
    :just_made | :updated(_) => check_new_version(old_model, model)
    :lifted => if old_model != model { fail Objection.something_else }
    :removed(_, house) => check_removal(old_model, model, house)
  }
}

fn check_removal(old_model: Model, model: Model, removed: House) {
  :town(old_town) = old_model else fail Objection.something_else
  :town(town) = model else fail Objection.something_else
  if old_town.lots.map(lot => lot.house).filter(house => house != removed)
      != town.lots.map(lot => lot.house) {
    fail Objection.something_else
  }
}

fn check_new_version(old_model: Model, model: Model) {
  match model {
    :house(house) => {
      :house(old_house) = old_model else fail Objection.something_else
      if names.key(old_house.builder) != names.key(house.builder) { fail Objection.something_else }
    }
    :town(town) => {
      :town(old_town) = old_model else fail Objection.something_else
      lost = old_town.builders_missing_from(town)
      if not lost.is_empty() { fail Objection.lost_houses(lost) }
    }
  }
}

// A slip in the output's name mustn't cost a child their work, so a file is only replaced by a new
// version of what it holds. Other runs wait from before the check until after the save.
fn save_over(file: cli.File, contents: [u8], check: readonly fn([u8]) fails Objection) {
  io.update(file.path(), existing => {
    if existing is some(old_contents) and not old_contents.is_empty() {
      check(old_contents) catch objection { fail problem_in(file, objection.message(old_contents)) }
    }

    copy contents
  }) catch io.Error(e) {
    fail file_error(e)
  }
}

// A program that doesn't take turns, such as mv or rm, may have been at the file since it was read.
fn save_over_original(file: cli.File, contents: [u8], original: [u8]) {
  replace_only(file, original, contents) catch e {
    // The other reasons mean that its folder is gone, or that its name is no longer a file's.
    if e.reason is not :changed | :missing | :not_folder | :is_folder | :not_file {
      fail file_error(e)
    }

    fail problem_in(file, "it was changed meanwhile, so run this again")
  }
}

// Fails with `changed` unless the file holds just `expected`, which is none for a missing file.
// Unlike the library's `replace_if_unchanged`, this leaves a file alone if nothing would change.
fn replace_only(file: cli.File, expected: [u8]?, contents: [u8]) {
  io.update(file.path(), existing => {
    claim if succeeds { existing == expected }

    if existing != expected { fail io.error(file.path(), :changed) }
    copy contents
  })
}
