// Runs that save to one file at the same time take turns.
import file_details
import tasks
import server/scenarios { check_concurrent, main_host, read_file_bytes, run_command }
import ./machine { build_both, lifted, make_row, with_drawings, with_houses }

test "of two children who save to one file at once, one is refused" with scenarios {
  with_drawings(() => check_concurrent("make aino.txt -o my.house", "make vaino.txt -o my.house"))
}

test "of two builds at once that each bring a newcomer, one waits for the other" with scenarios {
  has_old_town = each(false, true)
  with_houses(() => {
    make_row("Onni")
    if has_old_town {
      expect run_command("build aino.house -o our.town").exit_code == 0
    }

    check_concurrent(build_both, "build aino.house Onni.house -o our.town")
  })
}

test "an update and another run on its town take effect one after the other" with scenarios {
  other = each("update our.town Onni.house", "build aino.house Onni.house -o our.town")
  is_update_paused = each(true, false)
  with_houses(() => {
    make_row("Onni")
    expect run_command("build aino.house -o our.town").exit_code == 0
    join = "update our.town vaino.house"
    if is_update_paused { check_concurrent(join, other) } else { check_concurrent(other, join) }
  })
}

test "a newcomer doesn't undo the kept colors that another run gives meanwhile" with scenarios {
  (join, keep) = ("update our.town vaino.house", "update our.town --keep '#be0a00'")
  is_newcomer_paused = each(true, false)
  with_houses(() => {
    expect run_command("build aino.house --colors 3 -o our.town").exit_code == 0
    if is_newcomer_paused { check_concurrent(join, keep) } else { check_concurrent(keep, join) }
  })
}

test "a removal and another run on its town take effect one after the other" with scenarios {
  other = each(
    "update our.town Aino.house",
    "build Aino.house vaino.house -o our.town",
    "remove our.town Aino -o other.house",
    "remove our.town Väinö -o other.house",
  )
  is_removal_paused = each(true, false)
  with_houses(() => {
    expect run_command(build_both).exit_code == 0
    make_row("Aino")
    leave = "remove our.town Aino -o left.house"
    if is_removal_paused { check_concurrent(leave, other) } else { check_concurrent(other, leave) }
  })
}

// Runs each terminal's commands in order, and all the terminals at once.
fn expect_all_succeed(terminals: [List<Text>]) {
  outcomes = simulate(only: [], () => {
    tasks.map_index(terminals.size, at => terminals[at].map(command => run_command(command)))
  })

  expect outcomes.all(terminal => terminal.all(outcome => outcome.exit_code == 0))
}

test "children who come and go at once all get their way" with scenarios {
  with_houses(() => {
    make_row("Onni")
    make_row("Helmi")
    make_row("Aino")
    expect run_command(build_both).exit_code == 0

    // A second command starts on the new file, while others may still be waiting on the old one.
    expect_all_succeed([
      ["update our.town Onni.house", "update our.town Helmi.house"],
      ["remove our.town Aino -o left.house"],
      ["update our.town Aino.house"],
    ])

    expect lifted("Onni") == read_file_bytes("Onni.house")
    expect lifted("Helmi") == read_file_bytes("Helmi.house")
    expect lifted("Väinö") == read_file_bytes("vaino.house")

    // Aino's new version either left in place of her old one, or joined after that had left.
    (earlier, latest) = (read_file_bytes("aino.house"), read_file_bytes("Aino.house"))
    places = (read_file_bytes("left.house"), lifted("Aino"))
    expect places == (latest, none) or places == (earlier, latest)
  })
}

test "a build that finds no town doesn't overtake a removal from the one that's built meanwhile"
    with scenarios {
  with_houses(() => {
    make_row("Aino")
    expect_all_succeed([
      ["build Aino.house vaino.house -o our.town"],
      [build_both, "remove our.town Aino -o left.house"],
    ])
  })
}

// Makes our.town a link to a file that isn't there.
fn link_to_nothing() {
  main_host().edit_disk(disk => with Fs, Disk, FileInfo, FileControl = edit disk {
    file_details.make_symlink("elsewhere.town", "our.town") catch e { panic("{e}") }
  })
}

test "a build through a link to nothing doesn't get an update refused" with scenarios {
  with_houses(() => {
    make_row("Aino")
    link_to_nothing()
    expect_all_succeed([
      ["build Aino.house vaino.house -o our.town"],
      [build_both, "update our.town --colors 2"],
    ])
  })
}
