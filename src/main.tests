// One test of the whole job, from drawings to a picture. The other tests that run main are in
// commands/, with a file for each subject:
//
//   one command   make, build, update, lift_and_remove, show_and_draw
//   their input   child_names, plan_option, color_limit, kept_colors
//   saving        replaced_files, rebuilt_towns, at_once, changed_meanwhile, crashes
//   slow models   generated_clubs, generated_years
//   helpers       machine
import server/scenarios { CommandResult, read_file_bytes, run_command, write_file }
import ./commands/machine { refusal, run_make, with_no_files }

// An earlier version wrote these files. A change that isn't meant to alter them mustn't.
const two_houses = embed "golden/two_houses/"

const with_porch = """
  house Aino
  color R red
  color w red glass
  | RRRR
  part porch
    turn z 90
    move 4 0 0
    | RR ww
    part lamp
      cube w at 0 0 2
    end
  end\n
  """

test "two drawings become a town and a picture, with the very bytes that they had before"
    with scenarios {
  with_no_files(() => {
    write_file("clash.txt", "house Aino\nmirror x\nat 0 0 0\nhouse Eino\nat 0 0 2\n")
    write_file("plan.txt", "house Aino\nmirror x\nat -3 1 0\nhouse Eino\nturn y 90\n")
    expect run_make("aino", with_porch)
      == CommandResult { stdout: "Aino: 9 cubes, 3 parts, 2 colors, 5 x 2 x 3\n" }
    expect run_make("eino", "house Eino\ncolor B blue\ncolor N navy\n| BBN\n")
      == CommandResult { stdout: "Eino: 3 cubes, 1 part, 2 colors, 3 x 1 x 1\n" }

    summary = """
      Aino: 9 cubes, 5 x 2 x 3, at -3 1 0
      Eino: 3 cubes, 1 x 1 x 3, at -3 5 0
      4 colors, merged into 2\n
      """
    expect run_command("build aino.house eino.house --plan clash.txt -o our.town")
      == refusal("Aino and Eino collide in 1 cell, first at 0 0 2")
    expect run_command("build aino.house eino.house --plan plan.txt --colors 2 -o our.town")
      == CommandResult { stdout: summary }
    expect run_command("update our.town --keep red --keep blue") == refusal(
      "2 colors are kept, but the town may only have 2, and its glass cubes need one too"
    )
    expect run_command("remove our.town Aino -o eino.house")
      == refusal("eino.house: it holds a house by Eino, so choose another name")

    changes = "#0000ff solid became #ff0000 solid\n#000080 solid became #ff0000 solid\n"
    expect run_command("show our.town") == CommandResult { stdout: summary + changes }
    expect run_command("draw our.town -o our.svg") == CommandResult { stdout: "12 cubes drawn\n" }
    for (file, contents) in two_houses { expect read_file_bytes(file) == contents }
  })
}
