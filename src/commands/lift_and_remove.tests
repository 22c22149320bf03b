// How a house gets out of a town.
import server/scenarios { read_file_bytes, run_command, write_file }
import ./machine { build_both, make_row, refusal, with_houses }

test "lift gives back the very file, after a turn, a mirror and a merge" with scenarios {
  with_houses(() => {
    write_file("plan.txt", "house Aino\nturn x 270\nmirror z\nat -4 7 2")
    expect run_command("{build_both} --plan plan.txt --colors 2").exit_code == 0
    for (name, file) in [("Aino", "aino.house"), ("VÄINÖ", "vaino.house")] {
      expect run_command("lift our.town {name} -o lifted-{file}").exit_code == 0
      expect read_file_bytes("lifted-{file}") == read_file_bytes(file)
    }

    expect run_command("lift our.town Eino -o x")
      == refusal("our.town: none of its houses is named Eino")
  })
}

test "remove refuses what lift does, and leaves the town as it was" with scenarios {
  with_houses(() => {
    expect run_command(build_both).exit_code == 0
    make_row("Aino")
    files = ["our.town", "Aino.house", "vaino.house", "aino.txt", "new"]
    saved = files.map(file => read_file_bytes(file))
    for arguments in [
      "our.town Eino -o new",
      "our.town Aino -o Aino.house",
      "our.town Aino -o vaino.house",
      "our.town Aino -o aino.txt",
      "our.town Aino -o our.town",
      "our.town Aino -o no/folder",
      "aino.house Aino -o new",
      "new Aino -o aino.house",
    ] {
      outcome = run_command("lift {arguments}")
      expect outcome.exit_code != 0 and run_command("remove {arguments}") == outcome
      expect files.map(file => read_file_bytes(file)) == saved
    }
  })
}

test "the last house can't be removed" with scenarios {
  with_houses(() => {
    expect run_command("build aino.house -o our.town").exit_code == 0
    saved = read_file_bytes("our.town")
    expect run_command("remove our.town AINO -o left.house")
      == refusal("our.town: Aino is its last house, so it can't be removed")
    expect read_file_bytes("our.town") == saved and read_file_bytes("left.house") is none
  })
}
