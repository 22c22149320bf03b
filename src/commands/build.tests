// Where `build` places the houses, and what it refuses.
import server/scenarios { CommandResult, read_file_bytes, run_command, write_file }
import ./machine { build_both, refusal, with_houses }

test "build places the houses, and merges colors only if it has to" with scenarios {
  with_houses(() => {
    places = "Aino: 6 cubes, 4 x 3 x 1, at 0 0 0\nVäinö: 2 cubes, 2 x 1 x 1, at 6 0 0\n"
    expect run_command("{build_both} --colors 4")
      == CommandResult { stdout: "{places}4 colors, none changed\n" }
    expect run_command("{build_both} --colors 3")
      == CommandResult { stdout: "{places}4 colors, merged into 3\n" }
    for count in [1, 257] {
      expect run_command("{build_both} --colors {count}").exit_code == 2
    }
  })
}

test "houses with no `at` go in the order of the command line" with scenarios {
  with_houses(() => {
    write_file("plan.txt", "house Aino\nturn x 90\nhouse Väinö\nturn z 90")
    expect run_command("build vaino.house aino.house --plan plan.txt -o our.town").stdout == """
      Väinö: 2 cubes, 1 x 2 x 1, at 0 0 0
      Aino: 6 cubes, 4 x 1 x 3, at 3 0 0
      4 colors, none changed\n
      """
  })
}

test "a collision is reported, and leaves the old town as it was" with scenarios {
  with_houses(() => {
    expect run_command(build_both).exit_code == 0
    saved = read_file_bytes("our.town")
    write_file("plan.txt", "house Aino\nat 0 0 0\nhouse Väinö\nturn z 90\nat 0 1 0")
    expect run_command("{build_both} --plan plan.txt")
      == refusal("Aino and Väinö collide in 2 cells, first at 0 1 0")
    expect read_file_bytes("our.town") == saved
  })
}

test "build says why it refuses a plan or a name" with scenarios {
  (text, message) = each(
    ("house Eino", "plan.txt: line 1: none of the houses is named Eino"),
    ("house Aino\nat 0 2147483647 0", "the next free place for Väinö is past the edge of the grid"),
  )
  with_houses(() => {
    write_file("plan.txt", text)
    expect run_command("{build_both} --plan plan.txt") == refusal(message)
    expect run_command("{build_both} aino.house")
      == refusal("two houses are named Aino, so give one of them another name")
    expect read_file_bytes("our.town") is none
  })
}
