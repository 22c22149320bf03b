// What `show` prints, and what `draw` saves.
import server/scenarios { CommandResult, read_file, run_command }
import ./machine { build_both, occupied, with_houses }

test "show lists a town's houses, and the colors that changed" with scenarios {
  with_houses(() => {
    summary = run_command("{build_both} --colors 3").stdout
    expect run_command("show our.town")
      == CommandResult { stdout: "{summary}#be0a00 solid became #c80000 solid\n" }
    expect run_command("show vaino.house")
      == CommandResult { stdout: "Väinö: 2 cubes, 1 part, 2 colors, 2 x 1 x 1\n" }
  })
}

test "draw uses the town's colors, and only replaces a picture" with scenarios {
  with_houses(() => {
    expect run_command("draw vaino.house -o our.svg") == CommandResult { stdout: "2 cubes drawn\n" }
    expect read_file("our.svg") is some(house_svg) and house_svg.contains("#be0a00")

    expect run_command("{build_both} --colors 3").exit_code == 0
    expect run_command("draw our.town -o our.svg") == CommandResult { stdout: "8 cubes drawn\n" }
    expect read_file("our.svg") is some(town_svg) and not town_svg.contains("#be0a00")
    expect run_command("draw our.town -o our.town") == occupied("our.town", "a town")
  })
}
