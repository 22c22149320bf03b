// Reads the files that the command line names.
import cli
import io
import /src/failure { file_error, problem_in }
import /src/house { House }
import /src/model_file { Model }
import /src/town { Town }

pub fn read_text(file: cli.File) -> Text {
  io.read_text(file.path()) catch e { fail file_error(e) }
}

fn read_bytes(file: cli.File) -> List<u8> {
  io.read(file.path()) catch e { fail file_error(e) }
}

pub fn load(file: cli.File) -> Model {
  claim if succeeds { result.is_valid() }

  decode(file, read_bytes(file))
}

fn decode(file: cli.File, contents: [u8]) -> Model {
  claim if succeeds { result.is_valid() }

  model_file.decode(contents) catch e { fail problem_in(file, "{e}") }
}

pub fn load_house(file: cli.File) -> House {
  :house(house) = load(file) else fail problem_in(file, "it's a town, and not a house")
  house
}

// Also returns the file's bytes, which are all that a change to this town may be saved over.
pub fn load_town(file: cli.File) -> (Town, List<u8>) {
  contents = read_bytes(file)
  :town(town) = decode(file, contents) else fail problem_in(file, "it's a house, and not a town")
  (town, contents)
}
