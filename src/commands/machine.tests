// What the commands' tests share. They run the real main on a simulated machine.
import server/scenarios { CommandResult, read_file_bytes, run_command, write_file }
import /src/main

pub const aino = """
  house Aino
  color R #c80000
  color w #c80000 glass
  | RRRw
  part porch
    move 0 1 0
    turn z 90
    | Rw
  end
  """

pub const vaino = """
  house Väinö
  color r #be0a00
  color B blue
  | rB
  """

pub const build_both = "build aino.house vaino.house -o our.town"

// Runs a test's commands on a machine that has no files.
pub fn with_no_files(scene: fn()) { scenarios.run(main.main, autostart: false, scene) }

// The same, with the two drawings above as aino.txt and vaino.txt.
pub fn with_drawings(scene: fn()) {
  files: List<(Str, [u8])> = [("aino.txt", aino), ("vaino.txt", vaino)]
  scenarios.run(main.main, autostart: false, files: files, scene)
}

// The same, with both drawings made into houses.
pub fn with_houses(scene: fn()) {
  with_no_files(() => {
    make_house("aino", aino)
    make_house("vaino", vaino)
    scene()
  })
}

// Writes a drawing to STEM.txt, and tries to make STEM.house of it.
pub fn run_make(stem: Str, drawing: Str) -> CommandResult {
  write_file("{stem}.txt", drawing)
  run_command("make {stem}.txt -o {stem}.house")
}

pub fn make_house(stem: Str, drawing: Str) { expect run_make(stem, drawing).exit_code == 0 }

// Makes NAME.house, which is a row of red cubes.
pub fn make_row(name: Str, length: Int = 1) {
  make_house(name, "house {name}\ncolor R red\n| {"R".repeat(length)}")
}

// The file that `lift` gives for a house in our.town.
pub fn lifted(name: Str) -> List<u8>? {
  write_file("lifted", "")
  if run_command("lift our.town '{name}' -o lifted").exit_code != 0 { return none }
  read_file_bytes("lifted")
}

pub fn refusal(message: Str) -> CommandResult {
  CommandResult { exit_code: 1, stderr: "town: {message}\n" }
}

// The refusal to replace a file that holds other work.
pub fn occupied(file: Str, holding: Str) -> CommandResult {
  refusal("{file}: it holds {holding}, so choose another name")
}

pub fn would_lose(file: Str, builders: [Str]) -> CommandResult {
  lines = builders.map(
    name => "town: {file}: {name} would be lost, so give that house too or choose another file\n"
  )
  CommandResult { exit_code: 1, stderr: lines.join("") }
}
