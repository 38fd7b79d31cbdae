// Opening the files that an earlier build, a crash or an old head has left.
import server/scenarios {
  CommandResult, power_loss, read_file, run_command, set_disk_fault, write_file,
}
import ./helpers { answers, as_before, play, text_of, with_files, with_office }
import ./journals {
  four_sales_journal, head_after_sale, head_before_sale, oak_farm_journal, void_sale_head,
  void_sale_journal,
}

const oak_farm = ["oak: begin", "oak: draft sales 3 Sale of Oak Farm", "oak: commit"]
const elm_street = ["elm: begin", "elm: draft sales 2 Sale of Elm Street", "elm: commit"]
const yew = ["yew: begin", "yew: draft sales 1 Sale of Yew", "yew: commit"]

test "an office that an earlier build saved is still read" with scenarios {
  with_office(() => {
    write_file("office/journal", text_of(void_sale_journal))
    write_file("office/head", void_sale_head)

    expect run_command("register office") == answers([
      "Book sales: 1 deed, in volumes of 10 pages",
      "Volume 1",
      "  No. 1, pp. 1-4: See sales/1 (vol. 1, pp. 1-4)",
      "    CANCELLED: Void",
    ])
    expect play(["cancel sales/2 Lost"]).stdout
      == "line 1 refused: sales/2 doesn't exist{as_before}\n"
  })
}

test "the register shows a deed that the head has lost" with scenarios {
  with_files(head_before_sale, text_of(oak_farm_journal[..2]), () => {
    expect run_command("register office") == answers([
      "Book sales: 1 deed, in volumes of 100 pages",
      "Volume 1",
      "  No. 1, pp. 1-3: Sale of Oak Farm",
    ])
  })
}

test "a deed that the head has lost keeps its number" with scenarios {
  with_files(head_before_sale, text_of(oak_farm_journal[..2]), () => {
    expect play(elm_street[..] + oak_farm) == answers([
      "elm: begun",
      "elm: drafted elm#1",
      "elm: committed 1 deed",
      "  elm#1 is sales/2 (vol. 1, pp. 4-5)",
      "oak: begun",
      "oak: drafted oak#1",
      "oak: already committed 1 deed",
      "  oak#1 is sales/1 (vol. 1, pp. 1-3)",
    ])
    expect run_command("register office") == answers([
      "Book sales: 2 deeds, in volumes of 100 pages",
      "Volume 1",
      "  No. 1, pp. 1-3: Sale of Oak Farm",
      "  No. 2, pp. 4-5: Sale of Elm Street",
    ])
  })
}

test "a cancellation that the head has lost stands" with scenarios {
  with_files(head_after_sale, text_of(oak_farm_journal), () => {
    expect play(["cancel sales/1 Entered by mistake"]) == CommandResult {
      exit_code: 1,
      stdout: "line 1 refused: sales/1 is already cancelled, for another reason\n",
    }
  })
}

test "a deed that the head has lost isn't shown until it can be made to last" with scenarios {
  command = each("register office", "run office")
  with_files(head_before_sale, text_of(oak_farm_journal[..2]), () => {
    set_disk_fault(each(:full, :error))
    run = run_command(command, input: text_of(oak_farm))
    expect run.exit_code == 3 and run.stdout == ""

    set_disk_fault(:ok)
    power_loss()
    expect run_command("register office").stdout.ends_with("No. 1, pp. 1-3: Sale of Oak Farm\n")
  })
}

test "a line past the head isn't committed without its line ending" with scenarios {
  with_files(head_before_sale, oak_farm_journal[..2].join("\n"), () => {
    expect play(elm_street) == answers([
      "elm: begun",
      "elm: drafted elm#1",
      "elm: committed 1 deed",
      "  elm#1 is sales/1 (vol. 1, pp. 1-2)",
    ])
  })
}

test "a bad line past the head is damage if an intact one follows" with scenarios {
  command = each("register office", "run office")
  lines = each(
    text_of(four_sales_journal).replace("Oak", "Oax"),
    text_of(four_sales_journal[..4]).replace("3b44f81f", "0b44f81f"),
  )

  with_files(head_before_sale, lines, () => {
    expect run_command(command, input: text_of(yew)) == CommandResult {
      exit_code: 3,
      stderr: "deeds: the office is damaged: an intact line of the journal follows a bad one\n",
    }

    expect read_file("office/journal") == lines and read_file("office/head") == head_before_sale
  })
}

test "a bad last line past the head is taken for a torn one" with scenarios {
  with_files(head_before_sale, text_of(four_sales_journal[..3]).replace("Elm", "Elx"), () => {
    expect play(yew) == answers([
      "yew: begun",
      "yew: drafted yew#1",
      "yew: committed 1 deed",
      "  yew#1 is sales/2 (vol. 1, p. 2)",
    ])
  })
}
