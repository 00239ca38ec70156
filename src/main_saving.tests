// Which files the command replaces, and that a save is all or nothing.
import file_details
import server/scenarios {
  CommandResult, check_all_or_nothing, check_concurrent, read_file, read_file_bytes, run_command,
  write_file,
}
import ./legacy { Legacy }
import ./main { earlier_run, refusal, sample_run_file, sample_summary, with_tool }

const not_a_run_file = "the run file would replace a file that isn't a run file"

test "a second worklist isn't taken for the run file, but an empty file is" with scenarios {
  with_tool(() => {
    second = "1:A1 -> 2:A1 70\n1:B1 -> 2:B1 70\n"
    write_file("second", second)
    expect run_command("other second") == refusal(2, not_a_run_file)
    expect read_file("second") == second

    write_file("blank", "")
    expect run_command("second blank") == CommandResult {
      stdout: """
        writer  moves  tips  largest draw  bytes
        old         2     2         70 µl     31
        new         1     2         70 µl     20
        Both writers fill 2 wells in the same way.

        """,
    }

    expect run_command("other blank") == CommandResult {
      stdout: """
        writer  moves  tips  largest draw  bytes
        old         1     1          5 µl     20
        new         1     1          5 µl     20
        Both writers fill 1 well in the same way.

        """,
    }
  })
}

test "a table that begins with the gene PRF1 isn't taken for a run file" with scenarios {
  contents = each("PRF1,GZMB,IFNG\n21.3,22.1,25.0\n", "PRF1")
  with_tool(() => {
    write_file("ct.csv", contents)
    expect run_command("list ct.csv") == refusal(2, not_a_run_file)
    expect read_file("ct.csv") == contents
  })
}

test "a file that only nearly begins as a run file does is left as it was" with scenarios {
  contents = each("P", "PR", "PRF", "PRF2", "prf1", " PRF1", "PRF\n1", "\n", "\u{0}", "PRF2\u{2}")
  with_tool(() => {
    write_file("run", contents)
    expect run_command("--wells list run") == refusal(2, not_a_run_file)
    expect read_file("run") == contents
  })
}

test "a file is left as it was if no run could begin with its fifth byte" with scenarios {
  with_tool(() => {
    for fifth in 3..=255 {
      contents = concat(["PRF1", [u8(fifth)], "\u{0}\u{1}\u{2}"])
      write_file("run", contents)
      expect run_command("list run") == refusal(2, not_a_run_file)
      expect read_file_bytes("run") == contents
    }
  })
}

test "a run file is replaced however damaged the rest of it is" (rest: List<u8>) with scenarios {
  start = each("PRF1\u{0}", "PRF1\u{1}", "PRF1\u{2}")
  with_tool(() => {
    write_file("run", concat([start, rest]))
    expect run_command("list run") == CommandResult { stdout: sample_summary }
    expect read_file_bytes("run") == sample_run_file()
  })
}

test "a file that can't be read is left as it was" with scenarios {
  with_tool(() => {
    file_details.chmod("run", 0o200)  // It could still be written.
    expect run_command("list run") == refusal(3, "\"run\": access is denied")
    expect read_file("run") == earlier_run
  })
}

test "nothing is saved if the writers disagree" with scenarios {
  Legacy.write.answer_next(Legacy.write([], []))
  with_tool(() => {
    expect run_command("list run") == refusal(
      4,
      "the run file wasn't saved, because the two writers don't fill 2:A1 in the same way",
    )
    expect read_file("run") == earlier_run
  })
}

test "whatever fails, the run file is the old one or the new one" with scenarios {
  with_tool(() => check_all_or_nothing("list run"))
}

test "two runs that save to one file act as if one came after the other" with scenarios {
  with_tool(() => check_concurrent("list run", "other run"))
}
