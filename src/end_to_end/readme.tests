// The example in README.md.
import server/scenarios { CommandResult, run_command, write_file }
import ./helpers { with_machine }

const readme: [u8] = embed "../../README.md"
const morning: [u8] = embed "../../examples/morning.txt"

// README.md has this text as an indented block.
fn is_shown(text: Str) -> Bool {
  lines = text.lines().map(line => "    {line}".trim_end() + "\n")
  readme.contains("\n\n{lines.join("")}\n")
}

test "the example runs as README.md shows it" with scenarios {
  with_machine(() => {
    expect is_shown(morning.utf8_lossy())
    write_file("morning.txt", morning)
    expect run_command("init office") == CommandResult {}

    run = run_command("run office morning.txt")
    expect run.exit_code == 1 and is_shown(run.stdout)

    printed = run_command("register office")
    expect printed.exit_code == 0 and is_shown(printed.stdout)
  })
}
