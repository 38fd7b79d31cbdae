// The paths on the command line. The other tests of the whole program are in end_to_end/.
import server/scenarios { CommandResult, read_file, run_command, write_file }
import ./end_to_end/helpers { answers, play, with_machine, with_office }

const no_office = CommandResult {
  exit_code: 3,
  stderr: "deeds: there's no office there; `deeds init` makes one\n",
}

test "an office's folder can be named in any way" with scenarios {
  folder = each("office/", "./office", "office/.", "office/./", "office/../office")
  with_office(() => {
    expect run_command("init {folder}") == CommandResult {}
    expect run_command("run {folder}", input: "book wills 5\n").exit_code == 0
    expect run_command("register {folder} wills")
      == answers(["Book wills: 0 deeds, in volumes of 5 pages"])
  })
}

test "trouble with a file exits with 3" with scenarios {
  with_office(() => {
    expect run_command("run typo") == no_office
    expect run_command("run office typo")
      == CommandResult { exit_code: 3, stderr: "deeds: \"typo\": no such file or folder\n" }

    write_file("office/journal", "")
    expect play([]) == CommandResult {
      exit_code: 3,
      stderr: "deeds: the office is damaged: the journal has lost its end\n",
    }
  })
}

test "a script doesn't make an office" with scenarios {
  with_machine(() => {
    expect play(["book sales 10"]) == no_office
    expect read_file("office/journal") is none
  })
}
