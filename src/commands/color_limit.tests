// How many colors a town may have.
import server/scenarios { run_command }
import ./machine { build_both, make_house, with_drawings, with_houses }

test "a town has room for 256 colors, unless it's told otherwise" with scenarios {
  with_drawings(() => {
    var text = "house Eino\n"
    for x in 0..256 {
      letter = Char.of(u32(0x4e00 + x)) else panic("it's a Chinese letter")
      text.add("color {letter} #{x.hex(6)}\ncube {letter} at {x} 0 0\n")
    }

    make_house("eino", text)
    expect run_command("build eino.house -o our.town").stdout
      .ends_with("256 colors, none changed\n")
  })
}

test "a town keeps to its color limit until it's given another" with scenarios {
  with_houses(() => {
    expect run_command("build aino.house --colors 3 -o our.town").exit_code == 0
    for (command, colors) in [
      ("update our.town vaino.house", "merged into 3"),
      ("update our.town --colors 2", "merged into 2"),
      ("update our.town", "merged into 2"),
      ("update --colors 4 our.town", "none changed"),
      ("update our.town --colors 2", "merged into 2"),
      (build_both[..], "none changed"),
    ] {
      expect run_command(command).stdout.ends_with("\n4 colors, {colors}\n")
    }
  })
}
