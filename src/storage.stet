// Reads and saves the files that the command line names.
import cli
import io
import ./failure { Failure, refused }
import ./house { House }
import ./model_file { Model }
import ./names
import ./picture
import ./town { Town }

// Puts the file's name before each line of the message.
pub fn problem_in(file: cli.File, message: Str) -> Failure {
  refused(message.lines().map(line => "{file.text()}: {line}").join("\n"))
}

fn file_error(error: io.Error) -> Failure {
  Failure { kind: :file_error, message: "{error.unquoted()}" }
}

pub fn read_text(file: cli.File) -> Text {
  io.read_text(file.path()) catch e { fail file_error(e) }
}

pub fn load(file: cli.File) -> Model {
  claim if succeeds { result.is_valid() }

  contents = io.read(file.path()) catch e { fail file_error(e) }
  model_file.decode(contents) catch e { fail problem_in(file, "{e}") }
}

pub fn load_house(file: cli.File) -> House {
  :house(house) = load(file) else fail problem_in(file, "it's a town, and not a house")
  house
}

pub fn load_town(file: cli.File) -> Town {
  :town(town) = load(file) else fail problem_in(file, "it's a house, and not a town")
  town
}

// A lifted house is as old as its town, and its child may have worked on it since.
pub type Origin = just_made | lifted

pub fn save(file: cli.File, model: Model, origin: Origin) {
  // Whatever a command saves can be read again, as `model_file.decode` claims.
  proved require model.is_valid()

  save_over(file, model_file.encode(model), old_contents => {
    old_model = model_file.decode(old_contents) catch _ { return false }
    match origin {
      :just_made => is_version_of(old_model, model)
      :lifted => old_model == model
    }
  })
}

pub fn save_picture(file: cli.File, svg: Str) {
  save_over(file, svg, old_contents => old_contents.starts_with(picture.signature))
}

fn is_version_of(old_model: Model, model: Model) -> Bool {
  match model {
    :house(house) =>
      old_model is :house(other) and names.key(other.builder) == names.key(house.builder)
    :town(_) => old_model is :town(_)
  }
}

// A slip in the output's name mustn't cost a child their work, so a file is only replaced by a new
// version of what it holds.
fn save_over(file: cli.File, contents: [u8], may_replace: readonly fn([u8]) -> Bool) {
  io.update(file.path(), existing => {
    if existing is some(old_contents)
        and not old_contents.is_empty()
        and not may_replace(old_contents) {
      fail problem_in(file, "it holds something else, so remove it or choose another name")
    }

    copy contents
  }) catch io.Error(e) {
    fail file_error(e)
  }
}
