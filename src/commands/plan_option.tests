// `build` and `update` take one --plan.
import server/scenarios { read_file_bytes, run_command, write_file }
import ./machine { build_both, with_drawings, with_houses }

test "a second --plan is a wrong command line" with scenarios {
  with_houses(() => {
    expect run_command(build_both).exit_code == 0
    write_file("move.txt", "house Aino\nat 5 5 0\n")
    write_file("empty.txt", "# Nobody moves.\n")
    outcome = run_command("update our.town --plan move.txt --plan empty.txt")
    expect outcome.exit_code == 2 and outcome.stdout == "" and outcome.stderr.contains("--plan")
  })
}

test "a house file named --plan isn't a second plan" with scenarios {
  with_drawings(() => {
    write_file("plan.txt", "")
    expect run_command("make aino.txt -o ./--plan").exit_code == 0
    expect run_command("build --plan plan.txt -o our.town -- --plan").exit_code == 0
  })
}

table Option | text: Str {
  plan       | "--plan plan.txt"
  other_plan | "--plan=other.txt"
  colors     | "--colors 3"
  keep       | "--keep red"
}

type Options = List<Option> where it.size <= 4

test "every plan that's given is followed, or the command line is wrong" (options: Options)
    with scenarios {
  command = each(build_both[..], "update our.town")
  with_houses(() => {
    expect run_command(build_both).exit_code == 0
    saved = read_file_bytes("our.town")
    write_file("plan.txt", "house Aino\nat 5 5 0")
    write_file("other.txt", "house Väinö\nat 9 9 9")
    outcome = run_command("{command} {options.map(option => option.text).join(" ")}")
    if options.count(option => option is :plan | :other_plan) <= 1 {
      expect outcome.exit_code == 0
      expect outcome.stdout.contains("at 5 5 0") == options.has(:plan)
      expect outcome.stdout.contains("at 9 9 9") == options.has(:other_plan)
    } else {
      expect outcome.exit_code == 2 and outcome.stdout == "" and outcome.stderr.contains("--plan")
      expect read_file_bytes("our.town") == saved
    }
  })
}
