// These tests run the real main, and the real C code, on a simulated machine.
import file_details
import server/scenarios {
  CommandResult, check_all_or_nothing, check_concurrent, read_file, read_file_bytes, run_command,
  start_command, write_file,
}
import ./helpers { with_line_breaks }
import ./legacy { Legacy }

const sample = "empty 2\n1:A1 -> 2:A1 300\n1:B1 -> 2:B1 300\n3:A1 -> 2:A1 20\n3:B1 -> 2:B1 20\n"

const sample_summary = """
  writer  moves  tips  largest draw  bytes
  old         4     4        300 µl     55
  new         3     4        150 µl     41
  Both writers fill 2 wells in the same way.

  """

const earlier_run = "PRF1\u{2}, and then an earlier run"

pub fn with_tool(scene: fn()) {
  files = [("list", sample), ("other", "1:A1 -> 2:A1 5\n"), ("run", earlier_run)]
  scenarios.run(main, autostart: false, files: files.map(x => (x.0, x.1.bytes)), scene)
}

fn refusal(exit_code: u8, message: Str) -> CommandResult {
  CommandResult { exit_code, stderr: "pipette: {message}\n" }
}

// Returns what's printed for lines that are separated by commas.
pub fn report_on(lines: Str, options: Str = "") -> Text {
  write_file("protocol", with_line_breaks(lines))
  outcome = run_command("{options} protocol run")
  expect outcome.exit_code == 0
  outcome.stdout
}

test "it saves the new writer's file, and prints the comparison" with scenarios {
  with_tool(() => {
    expect run_command("list run") == CommandResult { stdout: sample_summary }
    saved = read_file_bytes("run") else panic("the run file is there")
    expect saved == run_file.encode(Plan(Worklist.parse(sample)))
  })
}

test "--wells lists the total for each well and source" with scenarios {
  with_tool(() => {
    write_file("mix", "1:B1 -> 2:H12 5\n1:A1 -> 2:A1 300\n3:A1 -> 2:A1 7\n1:A1 -> 2:A1 1\n")
    expect run_command("--wells mix run").stdout == """
      well   source  old µl  new µl
      2:A1   1:A1       301     301
      2:A1   3:A1         7       7
      2:H12  1:B1         5       5

      writer  moves  tips  largest draw  bytes
      old         4     4        300 µl     53
      new         5     5        150 µl     64
      Both writers fill 2 wells in the same way.

      """
  })
}

test "a run that's refused leaves both files as they were" with scenarios {
  with_tool(() => {
    write_file("bad", "1:A1 -> 2:A1 5\n1:A1 -> 1:A1 5\n")
    expect run_command("bad run") == refusal(1, "line 2: a well can't be transferred to itself")
    expect run_command("x run") == refusal(2, "\"x\": no such file or folder")
    expect run_command("list ./list") == refusal(2, "the run file would replace the worklist")
    expect run_command("list x/run") == refusal(3, "\"x/run\": no such file or folder")
    expect run_command("list").exit_code == 2
    expect read_file("list") == sample and read_file("run") == earlier_run
  })
}

test "a mistake with troughs is refused with its line and what's wrong" with scenarios {
  with_tool(() => {
    write_file("well", "troughs 1\n1:T3 -> 2:A1 20\n1:A3 -> 2:B1 20\n")
    expect run_command("well run")
      == refusal(1, "line 3: a tray of troughs has no wells, so its places are T1 to T12")

    write_file("early", "# The tray is declared too late.\n1:T1 -> 2:A1 20\ntroughs 1\n")
    expect run_command("early run")
      == refusal(1, "line 2: a trough is named on a tray that no earlier 'troughs' line declares")

    write_file("late", "2:A1 -> 2:A2 20\ntroughs 1\n")
    expect run_command("late run")
      == refusal(1, "line 2: 'troughs' has to come before the first transfer")
    expect read_file("run") == earlier_run
  })
}

test "a mistake in a `last` line is refused with its line and what's wrong" with scenarios {
  with_tool(() => {
    write_file("late", "1:A1 -> 3:A1 20\nlast 4\n4:A1 -> 3:A1 5\n")
    expect run_command("late run")
      == refusal(1, "line 2: 'last' has to come before the first transfer")

    write_file("well", "empty 3\nlast 4\nlast 4:A1\n4:A1 -> 3:A1 5\n")
    expect run_command("well run") == refusal(1, "line 3: a tray is a number from 1 to 255")

    write_file("two", "last 4 5\n")
    forms = "a transfer such as '1:A1 -> 2:B3 50', or 'empty', 'troughs' or 'last' and one tray"
    expect run_command("two run") == refusal(1, "line 1: expected {forms}")
    expect read_file("run") == earlier_run
  })
}

test "a worklist with no transfers is refused, and no file is made or changed" with scenarios {
  text = each("", "\n \n", "\u{feff}", "# The script stopped here.\nempty 3\nlast 4\n", "troughs 1")
  with_tool(() => {
    write_file("none", text)
    for arguments in ["none run", "--wells none new", "none other", "none none"] {
      expect run_command(arguments) == refusal(1, "the worklist has no transfers")
    }

    expect read_file("run") == earlier_run and read_file("new") is none
  })
}

test "a malformed line is refused as such, even in a worklist with no transfers" with scenarios {
  with_tool(() => {
    write_file("none", "empty 3\nlast 0\n")
    expect run_command("none run") == refusal(1, "line 2: a tray is a number from 1 to 255")
  })
}

const not_a_run_file = "the run file would replace a file that isn't a run file"

test "a second worklist isn't taken for the run file, but an empty file is" with scenarios {
  with_tool(() => {
    second = "1:A1 -> 2:A1 70\n1:B1 -> 2:B1 70\n"
    write_file("second", second)
    expect run_command("other second") == refusal(2, not_a_run_file)
    expect read_file("second") == second

    write_file("blank", "")
    expect run_command("second blank") == CommandResult {
      stdout: """
        writer  moves  tips  largest draw  bytes
        old         2     2         70 µl     31
        new         1     2         70 µl     20
        Both writers fill 2 wells in the same way.

        """,
    }

    expect run_command("other blank") == CommandResult {
      stdout: """
        writer  moves  tips  largest draw  bytes
        old         1     1          5 µl     20
        new         1     1          5 µl     20
        Both writers fill 1 well in the same way.

        """,
    }
  })
}

test "a table that begins with the gene PRF1 isn't taken for a run file" with scenarios {
  contents = each("PRF1,GZMB,IFNG\n21.3,22.1,25.0\n", "PRF1")
  with_tool(() => {
    write_file("ct.csv", contents)
    expect run_command("list ct.csv") == refusal(2, not_a_run_file)
    expect read_file("ct.csv") == contents
  })
}

test "a file that only nearly begins as a run file does is left as it was" with scenarios {
  contents = each("P", "PR", "PRF", "PRF2", "prf1", " PRF1", "PRF\n1", "\n", "\u{0}", "PRF2\u{2}")
  with_tool(() => {
    write_file("run", contents)
    expect run_command("--wells list run") == refusal(2, not_a_run_file)
    expect read_file("run") == contents
  })
}

test "a file is left as it was if no run could begin with its fifth byte" with scenarios {
  with_tool(() => {
    for fifth in 3..=255 {
      contents = concat(["PRF1", [u8(fifth)], "\u{0}\u{1}\u{2}"])
      write_file("run", contents)
      expect run_command("list run") == refusal(2, not_a_run_file)
      expect read_file_bytes("run") == contents
    }
  })
}

test "a run file is replaced however damaged the rest of it is" (rest: List<u8>) with scenarios {
  start = each("PRF1\u{0}", "PRF1\u{1}", "PRF1\u{2}")
  with_tool(() => {
    write_file("run", concat([start, rest]))
    expect run_command("list run") == CommandResult { stdout: sample_summary }
    expect read_file_bytes("run") == run_file.encode(Plan(Worklist.parse(sample)))
  })
}

test "a file that can't be read is left as it was" with scenarios {
  with_tool(() => {
    file_details.chmod("run", 0o200)  // It could still be written.
    expect run_command("list run") == refusal(3, "\"run\": access is denied")
    expect read_file("run") == earlier_run
  })
}

test "a mistake in the worklist is reported before a file that isn't a run file" with scenarios {
  with_tool(() => {
    write_file("bad", "1:A1 -> 1:A1 5\n")
    expect run_command("bad other") == refusal(1, "line 1: a well can't be transferred to itself")
    expect run_command("x other") == refusal(2, "\"x\": no such file or folder")
  })
}

test "nothing is saved if the writers disagree" with scenarios {
  Legacy.write.answer_next(Legacy.write([], []))
  with_tool(() => {
    expect run_command("list run") == refusal(
      4,
      "the run file wasn't saved, because the two writers don't fill 2:A1 in the same way",
    )
    expect read_file("run") == earlier_run
  })
}

test "whatever fails, the run file is the old one or the new one" with scenarios {
  with_tool(() => check_all_or_nothing("list run"))
}

test "two runs that save to one file act as if one came after the other" with scenarios {
  with_tool(() => check_concurrent("list run", "other run"))
}

test "a report that can't be printed is an error" with scenarios {
  with_tool(() => {
    process = start_command("list run")
    process.close_output()
    expect process.wait_for_exit(1m) == 3
  })
}
