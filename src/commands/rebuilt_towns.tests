// A build only replaces a town if it has a house for every name in it.
import server/scenarios { CommandResult, read_file_bytes, run_command, write_file }
import /src/samples { Pupil, SmallPoint, Spelling }
import ./machine { build_both, make_house, make_row, run_make, with_no_files, would_lose }

test "a newcomer's house doesn't replace everybody else's" with scenarios {
  with_no_files(() => {
    for name in ["Aino", "Eino", "Helmi", "Väinö", "Onni"] { make_row(name) }
    everybody = "Aino.house Eino.house Helmi.house Väinö.house"
    expect run_command("build {everybody} -o our.town").exit_code == 0
    saved = read_file_bytes("our.town")
    expect run_command("build Onni.house -o our.town")
      == would_lose("our.town", ["Aino", "Eino", "Helmi", "Väinö"])
    expect read_file_bytes("our.town") == saved
    expect run_command("lift our.town Aino -o lifted").exit_code == 0
    expect read_file_bytes("lifted") == read_file_bytes("Aino.house")
  })
}

test "a town is built again from changed houses, but not with one left out" with scenarios {
  with_no_files(() => {
    expect run_make("aino", "house Aino\ncolor R red\n| RR\n")
      == CommandResult { stdout: "Aino: 2 cubes, 1 part, 1 color, 2 x 1 x 1\n" }
    expect run_make("vaino", "house Väinö\ncolor B blue\n| B\n| B\n")
      == CommandResult { stdout: "Väinö: 2 cubes, 1 part, 1 color, 1 x 2 x 1\n" }
    summary = """
      Aino: 2 cubes, 2 x 1 x 1, at 0 0 0
      Väinö: 2 cubes, 1 x 2 x 1, at 4 0 0
      2 colors, none changed\n
      """
    expect run_command(build_both) == CommandResult { stdout: summary }
    expect run_command("build aino.house -o our.town") == would_lose("our.town", ["Väinö"])
    expect run_command("show our.town") == CommandResult { stdout: summary }

    expect run_make("vaino", "house VÄINÖ\ncolor B blue\ncolor w white glass\n| BBB www\n")
      == CommandResult { stdout: "VÄINÖ: 6 cubes, 1 part, 2 colors, 3 x 1 x 2\n" }
    expect run_command("build vaino.house aino.house -o our.town") == CommandResult {
      stdout: """
        VÄINÖ: 6 cubes, 3 x 1 x 2, at 0 0 0
        Aino: 2 cubes, 2 x 1 x 1, at 5 0 0
        3 colors, none changed\n
        """,
    }

    expect run_command("build aino.house -o small.town")
      == CommandResult { stdout: "Aino: 2 cubes, 2 x 1 x 1, at 0 0 0\n1 color, none changed\n" }
  })
}

// The house that a child brings to one build, and where the plan puts it.
data Visit { pupil: Pupil, spelling: Spelling, shade: u8, corner: SmallPoint? }
type Visits = List<Visit> where 1 <= it.size <= 4
data Meeting { visits: Visits, has_few_colors: Bool }
type Term = List<Meeting> where it.size <= 5

fn Visit.name(self) -> Str { @pupil.spellings[@spelling] }

// Makes the meeting's houses and its plan, and returns a build that only lacks its output.
fn prepare(meeting: Meeting) -> Text {
  var command = "build --plan plan.txt", text = ""
  for number, visit in meeting.visits {
    write_file("{number}.house", "")
    make_house("{number}", "house {visit.name()}\ncolor R #{Int(visit.shade).hex(6)}\n| RR")
    command.add(" {number}.house")
    if visit.corner is some(corner) { text.add("house {visit.name()}\nat {corner.point()}\n") }
  }

  write_file("plan.txt", text)
  if meeting.has_few_colors { "{command} --colors 2" } else { command }
}

test "a build does as it would to a new file, unless a house would be lost" (term: Term)
    with scenarios {
  with_no_files(() => {
    var residents = List<Visit>()
    for week, meeting in term {
      command = prepare(meeting)
      before = read_file_bytes("our.town")
      fresh = run_command("{command} -o {week}.town")
      outcome = run_command("{command} -o our.town")
      absent =
        residents.filter(resident => not meeting.visits.any(visit => visit.pupil == resident.pupil))

      for resident in residents {
        write_file("lifted", "")
        expect run_command("lift our.town '{resident.name()}' -o lifted").exit_code == 0
      }

      if fresh.exit_code != 0 {
        expect outcome == fresh and read_file_bytes("our.town") == before
      } else if absent.is_empty() {
        expect outcome == fresh and read_file_bytes("our.town") == read_file_bytes("{week}.town")
        residents = copy meeting.visits
      } else {
        expect outcome == would_lose("our.town", absent.map(resident => resident.name()))
        expect read_file_bytes("our.town") == before
      }
    }
  })
}
