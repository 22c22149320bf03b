// Saving through a kill, a power loss or a failing disk.
import server/scenarios {
  CommandResult, check_all_or_nothing, power_loss, read_file_bytes, run_command,
}
import ./machine { build_both, with_drawings, with_houses }

test "whatever fails, a house is saved whole or not at all" with scenarios {
  with_drawings(() => check_all_or_nothing("make aino.txt -o aino.house"))
}

test "whatever fails, the town is the old one or the new one" with scenarios {
  with_houses(() => {
    expect run_command("build aino.house -o our.town").exit_code == 0
    check_all_or_nothing(build_both)
  })
}

test "whatever fails, an update is made whole or not at all" with scenarios {
  with_houses(() => {
    expect run_command("build aino.house -o our.town").exit_code == 0
    check_all_or_nothing("update our.town vaino.house")
  })
}

test "whatever fails, a house that's being removed is in the town or in its file" with scenarios {
  with_houses(() => {
    expect run_command(build_both).exit_code == 0
    before = read_file_bytes("our.town")
    house = read_file_bytes("aino.house")
    leave = "remove our.town Aino -o left.house"
    outcome = simulate(() => run_command(leave))
    power_loss()
    if read_file_bytes("our.town") == before {
      expect outcome.exit_code != 0 and run_command(leave).exit_code == 0
      power_loss()
    }

    expect read_file_bytes("left.house") == house
    expect run_command("show our.town")
      == CommandResult { stdout: "Väinö: 2 cubes, 2 x 1 x 1, at 6 0 0\n2 colors, none changed\n" }
  })
}
