// A program that doesn't take turns gets at the town while a command is changing it.
import sim
import server/scenarios { read_file_bytes, remove_file, run_command, write_file }
import ./machine { build_both, make_row, refusal, with_houses }

// What a program that doesn't take turns, such as cp, mv or rm, may leave at a town's name.
type Intruder = newer_house | same_houses | more_houses | house | damaged | empty | nothing

fn Intruder.contents(self) -> List<u8>? {
  make_row("Aino")
  make_row("Onni")
  arguments = match self {
    :newer_house => "Aino.house vaino.house"
    :same_houses => "vaino.house aino.house --keep blue"
    :more_houses => "aino.house vaino.house Onni.house"
    :house => return read_file_bytes("aino.house")
    :damaged => return copy "CUBETOWN".bytes
    :empty => return some([])
    :nothing => return none
  }

  expect run_command("build {arguments} -o other.town").exit_code == 0
  read_file_bytes("other.town")
}

fn set_town(contents: List<u8>?, is_in_place: Bool = false) {
  if not is_in_place or contents is none { remove_file("our.town") }
  if contents is some(bytes) { write_file("our.town", bytes) }
}

const changed_meanwhile = refusal("our.town: it was changed meanwhile, so run this again")

test "a change only saves over the town that it read, whenever that's replaced" with scenarios {
  command = each("update our.town --colors 2", "remove our.town Väinö -o left.house")
  intruder = each(Intruder.all)
  is_in_place = each(true, false)
  with_houses(() => {
    expect run_command(build_both).exit_code == 0
    (ours, theirs) = (read_file_bytes("our.town"), intruder.contents())
    alone = (run_command(command), read_file_bytes("our.town"))
    set_town(theirs)
    on_theirs = (run_command(command), read_file_bytes("our.town"))

    // A letter for each of the command's file operations, with the intruder coming just before it.
    var story = ""
    loop {
      set_town(ours)
      remove_file("left.house")
      (outcome, intrusion) = sim.pause_at_file_operation(
        story.size + 1,
        1m,
        () => run_command(command),
        _ => set_town(theirs, is_in_place),
      )

      if intrusion is none { break }
      end = (outcome, read_file_bytes("our.town"))
      story.add(
        if end == on_theirs {
          "b"  // It came before the town was read.
        } else if end == (changed_meanwhile, theirs) {
          "r"  // The command was refused.
        } else if end == alone {
          "L"  // It was lost.
        } else {
          expect end == (alone.0, theirs)
          "a"  // It came after the town was saved.
        }
      )
    }

    // No program can look at a file and replace it in one step. From the library's last look, it
    // takes up to five operations to rename the new file. README.md admits that instant.
    expect story.count("L") <= 5
    var stages = story.char_list()
    stages.dedup()
    expect stages == "brLa".char_list()
  })
}
