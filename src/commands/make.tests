// What `make` prints, and the drawings that it refuses.
import server/scenarios { CommandResult, read_file_bytes, run_command }
import ./machine { refusal, run_make, with_drawings }

test "make saves a house, or says why not" with scenarios {
  with_drawings(() => {
    expect run_command("make aino.txt -o aino.house")
      == CommandResult { stdout: "Aino: 6 cubes, 2 parts, 2 colors, 4 x 3 x 1\n" }
    expect run_command("make eino.txt -o eino.house")
      == CommandResult { exit_code: 2, stderr: "town: eino.txt: no such file or folder\n" }

    expect run_make("eino", "house Eino\n| R")
      == refusal("eino.txt: line 2: the letter R has no color yet")
    expect read_file_bytes("eino.house") is none
  })
}

test "make names the line that puts a second cube in a cell of its own part" with scenarios {
  with_drawings(() => {
    text =
      "house Eino\ncolor R red\n| RR\npart porch\n  move 5 0 0\n  cube R at 1 0 0\n  | RR\nend\n"
    expect run_make("twice", text)
      == refusal("twice.txt: line 7: this part already has a cube at 1 0 0")
  })
}

test "every collision gets a line of its own" with scenarios {
  with_drawings(() => {
    expect run_make("eino", "house Eino\ncolor R red\n| RR\npart a\n| R\nend\npart b\n| .R\nend")
      == CommandResult {
        exit_code: 1,
        stderr: """
          town: eino.txt: the parts house and a collide in 1 cell, first at 0 0 0
          town: eino.txt: the parts house and b collide in 1 cell, first at 1 0 0\n
          """,
      }
  })
}

test "a drawing can't send codes to the terminal" with scenarios {
  with_drawings(() => {
    expect run_make("eino", "house Eino\ncolor R \u{1b}[8mred")
      == refusal("eino.txt: line 2: \u{fffd}[8mred isn't a color like red or #ff0000")
  })
}
