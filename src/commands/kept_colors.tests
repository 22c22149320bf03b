// The colors that are given with --keep.
import server/scenarios { CommandResult, read_file_bytes, run_command, write_file }
import ./machine { build_both, refusal, run_make, with_houses, with_no_files }

test "a town keeps the colors that matter" with scenarios {
  with_no_files(() => {
    expect run_make(
      "aino",
      "house Aino\ncolor W red\ncolor D #cc0000\ncolor N navy\ncolor B blue\n| WWDW\n| NNB.\n",
    ) == CommandResult { stdout: "Aino: 7 cubes, 1 part, 4 colors, 4 x 2 x 1\n" }
    expect run_make("eino", "house Eino\ncolor R #dd0000\n| RRRR\n")
      == CommandResult { stdout: "Eino: 4 cubes, 1 part, 1 color, 4 x 1 x 1\n" }

    first = "Aino: 7 cubes, 4 x 2 x 1, at 0 0 0\n"
    options = "--keep red --keep '#cc0000' --keep '#aaddff glass' --keep 'rgb(255, 0, 0)'"
    expect run_command("build aino.house --colors 3 {options} -o our.town")
      == CommandResult { stdout: "{first}4 colors, merged into 3\n" }

    both = "{first}Eino: 4 cubes, 4 x 1 x 1, at 0 4 0\n"
    expect run_command("update our.town eino.house")
      == CommandResult { stdout: "{both}5 colors, merged into 3\n" }
    expect run_command("update our.town --colors 2 --keep red --keep '#cc0000' --keep navy")
      == refusal("3 colors are kept, but the town may only have 2")
    expect run_command("show our.town") == CommandResult {
      stdout: """
        {both}5 colors, merged into 3
        #0000ff solid became #000080 solid
        #dd0000 solid became #cc0000 solid
        keeps #ff0000 solid
        keeps #cc0000 solid
        keeps #aaddff glass\n
        """,
    }

    expect run_command("update our.town --colors 2 --keep blue --keep red")
      == CommandResult { stdout: "{both}5 colors, merged into 2\n" }
    expect run_command("show our.town") == CommandResult {
      stdout: """
        {both}5 colors, merged into 2
        #cc0000 solid became #ff0000 solid
        #000080 solid became #0000ff solid
        #dd0000 solid became #ff0000 solid
        keeps #0000ff solid
        keeps #ff0000 solid\n
        """,
    }
  })
}

// The colors that `show` says our.town keeps.
fn shown_keeps() -> List<Text> {
  run_command("show our.town").stdout
    .lines()
    .filter_map(line => line.strip_prefix("keeps ").map(color => copy color))
}

test "a town remembers its kept colors until it's given others, or built again" with scenarios {
  with_houses(() => {
    steps: List<(Str, List<Text>)> = [
      ("build aino.house --keep blue -o our.town", ["#0000ff solid"]),
      ("update our.town vaino.house --colors 2", ["#0000ff solid"]),
      ("remove our.town Väinö -o vaino.house", ["#0000ff solid"]),
      ("update our.town --keep none", []),
      (
        "update our.town --keep ' RED  glass ' --keep 'red solid' --keep '#f00 glass'",
        ["#ff0000 glass", "#ff0000 solid"],
      ),
      ("build aino.house --keep navy -o our.town", ["#000080 solid"]),
      ("build aino.house -o our.town", []),
      ("build aino.house --keep none -o our.town", []),
    ]
    for (command, colors) in steps {
      expect run_command(command).exit_code == 0
      expect shown_keeps() == colors
    }
  })
}

test "a --keep that can't be read, or none beside another, is a wrong command line" with scenarios {
  command = each(build_both[..], "update our.town")
  with_houses(() => {
    expect run_command(build_both).exit_code == 0
    saved = read_file_bytes("our.town")
    for value in [
      "''", "sininen", "glass", "'blue lasi'", "'#0000ff80'", "'R red'", "'none glass'", "NONE",
      "none --keep red", "red --keep none", "none --keep none",
    ] {
      outcome = run_command("{command} --keep {value}")
      expect outcome.exit_code == 2 and outcome.stdout == "" and outcome.stderr.contains("--keep")
      expect read_file_bytes("our.town") == saved
    }
  })
}

test "kept colors that don't fit are refused, and nothing is written" with scenarios {
  solids = "--keep '#c80000' --keep '#be0a00'"
  (options, message) = each(
    ("{solids} --keep blue --keep white", "3 colors are kept, but the town may only have 2"),
    (
      "{solids} --keep white",
      "2 colors are kept, but the town may only have 2, and its glass cubes need one too",
    ),
  )
  with_houses(() => {
    expect run_command("{build_both} --colors 2 {options}") == refusal(message)
    expect read_file_bytes("our.town") is none

    // They fit until Aino's house brings more.
    expect run_command("build vaino.house --colors 2 {options} -o our.town").exit_code == 0
    saved = read_file_bytes("our.town")
    expect run_command("update our.town aino.house") == refusal(message)
    expect run_command("{build_both} --colors 2 {options}") == refusal(message)
    expect read_file_bytes("our.town") == saved

    write_file("plan.txt", "house Aino\nat 0 0 0")
    expect run_command("update our.town aino.house --plan plan.txt")
      == refusal("Väinö and Aino collide in 2 cells, first at 0 0 0")
  })
}
