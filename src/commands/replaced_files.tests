// Which files an output may replace. rebuilt_towns.tests has more on a build that replaces a town.
import server/scenarios { read_file_bytes, run_command, write_file }
import ./machine {
  aino, build_both, make_house, make_row, occupied, refusal, with_drawings, with_houses, would_lose,
}

test "a house only replaces the same child's house" with scenarios {
  with_drawings(() => {
    expect run_command("make aino.txt -o aino.house").exit_code == 0
    saved = read_file_bytes("aino.house")
    expect run_command("make vaino.txt -o aino.house") == occupied("aino.house", "a house by Aino")
    expect run_command("make aino.txt -o aino.txt") == occupied("aino.txt", "something else")
    expect read_file_bytes("aino.house") == saved

    make_house("aino", aino + "\nmirror x")
    expect read_file_bytes("aino.house") != saved
  })
}

test "lift keeps a house that its child has worked on since the town was built" with scenarios {
  with_houses(() => {
    expect run_command(build_both).exit_code == 0
    make_house("aino", aino + "\ncube R at 0 0 1")
    newer = read_file_bytes("aino.house")
    expect run_command("lift our.town Aino -o aino.house")
      == occupied("aino.house", "a house by Aino")
    expect read_file_bytes("aino.house") == newer
  })
}

test "files that are mixed up are refused" with scenarios {
  with_houses(() => {
    expect run_command(build_both).exit_code == 0
    expect run_command("build -o aino.house vaino.house")
      == occupied("aino.house", "a house by Aino")
    expect run_command("lift our.town Aino -o our.town") == occupied("our.town", "a town")
    expect run_command("lift our.town Aino -o vaino.house")
      == occupied("vaino.house", "a house by Väinö")
    expect run_command("build our.town -o x") == refusal("our.town: it's a town, and not a house")
    expect run_command("lift aino.house Aino -o x")
      == refusal("aino.house: it's a house, and not a town")
    expect run_command("build aino.txt -o x")
      == refusal("aino.txt: it isn't a house file or a town file")
  })
}

test "a refusal doesn't advise deleting the only copy of a town or a house" with scenarios {
  with_houses(() => {
    expect run_command(build_both).exit_code == 0
    expect run_command("draw our.town -o our.town")
      == refusal("our.town: it holds a town, so choose another name")

    make_row("AINO")
    expect run_command("lift our.town Aino -o AINO.house")
      == refusal("AINO.house: it holds a house by AINO, so choose another name")
  })
}

test "each output replaces an empty file, but no other kind of file" with scenarios {
  command = each("make aino.txt", "build aino.house", "lift our.town Aino", "draw our.town")
  with_houses(() => {
    expect run_command(build_both).exit_code == 0
    var others: List<List<u8>> = [copy "<svg>a drawing of my own</svg>".bytes, [0]]
    for name in ["aino.house", "our.town"] {
      damaged = read_file_bytes(name) else panic("it was saved")
      others.push(copy damaged[..damaged.size - 1])
    }

    for contents in others {
      write_file("out", contents)
      expect run_command("{command} -o out") == occupied("out", "something else")
      expect read_file_bytes("out") == contents
    }

    write_file("out", "")
    expect run_command("{command} -o out").exit_code == 0
    expect run_command("{command} -o new").exit_code == 0
    expect read_file_bytes("out") == read_file_bytes("new")
  })
}

// `work` is what the output is a version of. A lifted house is as old as its town, so it can't be
// taken for a newer version of anything.
table Writer  | command: Str                   | work: Str | is_new: Bool {
  make_first  | "make aino.txt"                | "Aino"    | true
  make_second | "make second.txt"              | "Aino"    | true
  make_other  | "make vaino.txt"               | "Väinö"   | true
  lift_first  | "lift our.town Aino"           | "Aino"    | false
  lift_other  | "lift our.town Väinö"          | "Väinö"   | false
  build_first | "build aino.house"             | "town"    | true
  build_other | "build vaino.house"            | "town"    | true
  build_pair  | "build vaino.house aino.house" | "town"    | true
  draw_house  | "draw aino.house"              | "picture" | true
  draw_town   | "draw our.town"                | "picture" | true
}

// Who has a house in the town that the command builds.
table residents(writer: Writer) -> List<Str> {
  :build_first => ["Aino"]
  :build_other => ["Väinö"]
  :build_pair  => ["Väinö", "Aino"]
  else         => []
}

// What a refusal calls the command's output.
table holding(writer: Writer) -> Str {
  :make_first or :make_second or :lift_first  => "a house by Aino"
  :make_other or :lift_other                  => "a house by Väinö"
  :build_first or :build_other or :build_pair => "a town"
  :draw_house or :draw_town                   => "something else"
}

test "one command's output is only lost to a new version of the same work" with scenarios {
  later = each(Writer.all)
  with_houses(() => {
    write_file("second.txt", aino + "\nmirror x")
    expect run_command(build_both).exit_code == 0
    expect run_command("{later.command} -o fresh").exit_code == 0
    fresh = read_file_bytes("fresh")
    for earlier in Writer.all {
      out = earlier.name
      expect run_command("{earlier.command} -o {out}").exit_code == 0
      before = read_file_bytes(out)
      outcome = run_command("{later.command} -o {out}")
      lost = residents(earlier).filter(name => not residents(later).has(name))
      if later.work == "town" and not lost.is_empty() {
        expect outcome == would_lose(out, lost) and read_file_bytes(out) == before
      } else if before == fresh or (later.is_new and later.work == earlier.work) {
        expect outcome.exit_code == 0 and read_file_bytes(out) == fresh
      } else {
        expect outcome == occupied(out, holding(earlier)) and read_file_bytes(out) == before
      }
    }
  })
}
