// These tests run the real main on a simulated machine.
import server/scenarios {
  CommandResult, check_all_or_nothing, check_concurrent, read_file_bytes, run_command, write_file,
}

const aino = """
  house Aino
  color R #c80000
  color w #c80000 glass
  | RRRw
  part porch
    move 0 1 0
    turn z 90
    | Rw
  end
  """

const vaino = """
  house Väinö
  color r #be0a00
  color B blue
  | rB
  """

// Runs a test's commands on a machine that has two drawings.
fn with_drawings(scene: fn()) {
  scenarios.run(main, autostart: false, files: [("aino.txt", aino), ("vaino.txt", vaino)], scene)
}

fn refusal(message: Str) -> CommandResult {
  CommandResult { exit_code: 1, stderr: "town: {message}\n" }
}

fn kept(file: Str) -> CommandResult {
  refusal("{file}: it holds something else, so remove it or choose another name")
}

test "make saves a house, or says why not" with scenarios {
  with_drawings(() => {
    expect run_command("make aino.txt -o aino.house")
      == CommandResult { stdout: "Aino: 6 cubes, 2 parts, 2 colors, 4 x 3 x 1\n" }
    expect run_command("make eino.txt -o eino.house")
      == CommandResult { exit_code: 2, stderr: "town: eino.txt: no such file or folder\n" }

    write_file("eino.txt", "house Eino\n| R")
    expect run_command("make eino.txt -o eino.house")
      == refusal("eino.txt: line 2: the letter R has no color yet")
    expect read_file_bytes("eino.house") is none
  })
}

test "a house only replaces the same child's house" with scenarios {
  with_drawings(() => {
    expect run_command("make aino.txt -o aino.house").exit_code == 0
    saved = read_file_bytes("aino.house")
    expect run_command("make vaino.txt -o aino.house") == kept("aino.house")
    expect run_command("make aino.txt -o aino.txt") == kept("aino.txt")
    expect read_file_bytes("aino.house") == saved

    write_file("aino.txt", aino + "\nmirror x")
    expect run_command("make aino.txt -o aino.house").exit_code == 0
    expect read_file_bytes("aino.house") != saved
  })
}

test "of two children who save to one file at once, one is refused" with scenarios {
  with_drawings(() => check_concurrent("make aino.txt -o my.house", "make vaino.txt -o my.house"))
}

test "whatever fails, a house is saved whole or not at all" with scenarios {
  with_drawings(() => check_all_or_nothing("make aino.txt -o aino.house"))
}
