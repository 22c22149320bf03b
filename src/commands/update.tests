// How `update` changes a town, and what it refuses.
import server/scenarios { CommandResult, read_file_bytes, run_command, write_file }
import ./machine { build_both, make_row, refusal, run_make, with_houses, with_no_files }

test "a town grows from week to week" with scenarios {
  with_no_files(() => {
    write_file("turn.txt", "house väinö\nturn z 90\n")
    write_file("move.txt", "house Aino\nanywhere\n")
    expect run_make("aino", "house Aino\ncolor R red\n| RR\n")
      == CommandResult { stdout: "Aino: 2 cubes, 1 part, 1 color, 2 x 1 x 1\n" }
    expect run_make("vaino", "house Väinö\ncolor B blue\ncolor N navy\n| BBB\n| B.N\n")
      == CommandResult { stdout: "Väinö: 5 cubes, 1 part, 2 colors, 3 x 2 x 1\n" }
    first = "Aino: 2 cubes, 2 x 1 x 1, at 0 0 0\n"
    expect run_command("build aino.house --colors 2 -o our.town")
      == CommandResult { stdout: "{first}1 color, none changed\n" }

    second = "Väinö: 5 cubes, 2 x 3 x 1, at 4 0 0\n"
    expect run_command("update our.town vaino.house --plan turn.txt")
      == CommandResult { stdout: "{first}{second}3 colors, merged into 2\n" }

    expect run_make("aino", "house AINO\ncolor R red\n| RRRRR\n")
      == CommandResult { stdout: "AINO: 5 cubes, 1 part, 1 color, 5 x 1 x 1\n" }
    expect run_command("update our.town aino.house")
      == refusal("AINO and Väinö collide in 1 cell, first at 4 0 0")
    moved = "AINO: 5 cubes, 5 x 1 x 1, at 4 5 0\n"
    expect run_command("update our.town aino.house --plan move.txt")
      == CommandResult { stdout: "{moved}{second}3 colors, merged into 2\n" }

    expect run_command("remove our.town aino -o left.house")
      == CommandResult { stdout: "{second}2 colors, none changed\n" }
    expect read_file_bytes("left.house") == read_file_bytes("aino.house")
  })
}

test "update says why it refuses, and leaves the town as it was" with scenarios {
  with_houses(() => {
    expect run_command(build_both).exit_code == 0
    make_row("Onni")
    make_row("AINO", 7)
    write_file("empty.town", "")
    write_file("stranger.txt", "house Eino")
    write_file("edge.txt", "house Aino\nat 2147483647 2147483647 0\nhouse Väinö\nanywhere")
    saved = read_file_bytes("our.town")
    for (arguments, message) in [
      ("our.town --plan stranger.txt", "stranger.txt: line 1: none of the houses is named Eino"),
      (
        "our.town Onni.house Onni.house",
        "two houses are named Onni, so give one of them another name",
      ),
      ("our.town AINO.house", "AINO and Väinö collide in 1 cell, first at 6 0 0"),
      ("our.town --plan edge.txt", "the next free place for Väinö is past the edge of the grid"),
      ("our.town our.town", "our.town: it's a town, and not a house"),
      ("aino.house Onni.house", "aino.house: it's a house, and not a town"),
      ("empty.town Onni.house", "empty.town: it isn't a house file or a town file"),
    ] {
      expect run_command("update {arguments}") == refusal(message)
    }

    for arguments in ["new Onni.house", "our.town new", "our.town --plan new"] {
      expect run_command("update {arguments}")
        == CommandResult { exit_code: 2, stderr: "town: new: no such file or folder\n" }
    }

    expect run_command("update our.town --colors 1").exit_code == 2
    expect read_file_bytes("our.town") == saved and read_file_bytes("new") is none
  })
}
