// Saves the commands' outputs. Each has a function of its own, which asks replacement.stet whether
// the file may be replaced. The private functions at the end do the writing.
import cli
import io
import /src/failure { file_error, problem_in }
import /src/house { House }
import /src/model_file { Model }
import /src/replacement { Objection }
import /src/town { Town }
import ./locking { take_turn }

pub fn save_made_house(file: cli.File, house: House) {
  proved require house.is_valid()

  contents = contents_of(:house(house))
  write_if_allowed(file, contents, existing => replacement.check_made_house(existing, house))
}

pub fn save_lifted_house(file: cli.File, house: House) {
  proved require house.is_valid()

  contents = contents_of(:house(house))
  write_if_allowed(file, contents, existing => replacement.check_lifted_house(existing, house))
}

pub fn save_picture(file: cli.File, svg: Str) {
  write_if_allowed(file, svg, existing => replacement.check_picture(existing))
}

// A build doesn't start from the old town, so it only takes its turn to save, and only if there's a
// file to take turns on.
pub fn save_built_town(file: cli.File, town: Town) {
  proved require town.is_valid()

  contents = contents_of(:town(town))
  was_missing = write_if_missing(file, contents) catch e { fail file_error(e) }
  if was_missing { return }

  _turn = take_turn(file)
  write_if_allowed(file, contents, existing => replacement.check_town(existing, town))
}

// Saves a town that was made from the bytes in `original`, which the caller read after taking its
// turn. `leaver` is a house that was taken out of it, and saved elsewhere.
pub fn save_changed_town(file: cli.File, original: [u8], town: Town, leaver: House? = none) {
  proved require town.is_valid()

  // What was made from a file's bytes can only replace just those bytes.
  claim before write_if_unchanged(target, expected, _) { target == file and expected == original }
  claim never uses files except [write_if_unchanged]

  replacement.check_town(original, town, leaver) catch e { fail problem_in(file, "{e}") }

  // A program that doesn't take turns, such as mv or rm, may have been at the file since.
  write_if_unchanged(file, original, contents_of(:town(town))) catch e {
    // The other reasons mean that its folder is gone, or that its name is no longer a file's.
    if e.reason is not :changed | :missing | :not_folder | :is_folder | :not_file {
      fail file_error(e)
    }

    fail problem_in(file, "it was changed meanwhile, so run this again")
  }
}

pub fn contents_of(model: Model) -> List<u8> {
  // Whatever a command saves can be read again, as `model_file.decode` claims.
  proved require model.is_valid()

  model_file.encode(model)
}

// Writes a file that's missing or empty, or whose contents pass the check. Other runs wait from
// before the check until after the write.
fn write_if_allowed(file: cli.File, contents: [u8], check: readonly fn([u8]) fails Objection) {
  io.update(file.path(), existing => {
    if existing is some(old_contents) and not old_contents.is_empty() {
      check(old_contents) catch objection { fail problem_in(file, "{objection}") }
    }

    copy contents
  }) catch io.Error(e) {
    fail file_error(e)
  }
}

// Returns false, and writes nothing, if there's a file already.
fn write_if_missing(file: cli.File, contents: [u8]) -> Bool {
  io.save_new(file.path(), contents) catch io.Error { reason: :exists, .. } {
    return write_through_dangling_link(file, contents)
  }

  true
}

// The name is taken, but it may be a link to nothing, until another run builds a town there.
// Returns false if it leads to a file. The write fails if it's anything else, such as a folder.
fn write_through_dangling_link(file: cli.File, contents: [u8]) -> Bool {
  if io.stat(file.path())?.kind == :file { return false }
  write_if_unchanged(file, none, contents) catch io.Error { reason: :changed, .. } { return false }
  true
}

// Fails with `changed` unless the file holds just `expected`, which is none for a missing file.
// Unlike the library's `replace_if_unchanged`, this leaves a file alone if nothing would change.
fn write_if_unchanged(file: cli.File, expected: [u8]?, contents: [u8]) {
  io.update(file.path(), existing => {
    claim if succeeds { existing == expected }

    if existing != expected { fail io.error(file.path(), :changed) }
    copy contents
  })
}
