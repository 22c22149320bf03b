// Makes the runs that change one town take turns.
import cli
import io
import /src/failure { file_error }

// Keeps other runs from changing a town, until the town is saved or the result is dropped. The lock
// in `io.update` isn't enough, since nothing else can be written under it.
pub fn take_turn(file: cli.File) -> io.File {
  loop {
    {
      opened = io.open_to_write(file.path(), create: false)
      opened.lock()

      // A save puts a new file at the town's name, and a lock on the old one keeps nobody out.
      if io.stat(file.path()) is some(now) and now.is_same_file(opened.stat()) { return opened }
    } catch e {
      fail file_error(e)
    }
  }
}
