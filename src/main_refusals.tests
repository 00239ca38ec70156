// What the command says of a mistake in a worklist or on its command line.
import server/scenarios { read_file, run_command, write_file }
import ./main { earlier_run, refusal, sample, with_tool }

test "a run that's refused leaves both files as they were" with scenarios {
  with_tool(() => {
    write_file("bad", "1:A1 -> 2:A1 5\n1:A1 -> 1:A1 5\n")
    expect run_command("bad run") == refusal(1, "line 2: a well can't be transferred to itself")
    expect run_command("x run") == refusal(2, "\"x\": no such file or folder")
    expect run_command("list ./list") == refusal(2, "the run file would replace the worklist")
    expect run_command("list x/run") == refusal(3, "\"x/run\": no such file or folder")
    expect run_command("list").exit_code == 2
    expect read_file("list") == sample and read_file("run") == earlier_run
  })
}

test "a mistake with troughs is refused with its line and what's wrong" with scenarios {
  with_tool(() => {
    write_file("well", "troughs 1\n1:T3 -> 2:A1 20\n1:A3 -> 2:B1 20\n")
    expect run_command("well run")
      == refusal(1, "line 3: a tray of troughs has no wells, so its places are T1 to T12")

    write_file("early", "# The tray is declared too late.\n1:T1 -> 2:A1 20\ntroughs 1\n")
    expect run_command("early run")
      == refusal(1, "line 2: a trough is named on a tray that no earlier 'troughs' line declares")

    write_file("late", "2:A1 -> 2:A2 20\ntroughs 1\n")
    expect run_command("late run")
      == refusal(1, "line 2: 'troughs' has to come before the first transfer")
    expect read_file("run") == earlier_run
  })
}

test "a mistake in a `last` line is refused with its line and what's wrong" with scenarios {
  with_tool(() => {
    write_file("late", "1:A1 -> 3:A1 20\nlast 4\n4:A1 -> 3:A1 5\n")
    expect run_command("late run")
      == refusal(1, "line 2: 'last' has to come before the first transfer")

    write_file("well", "empty 3\nlast 4\nlast 4:A1\n4:A1 -> 3:A1 5\n")
    expect run_command("well run") == refusal(1, "line 3: a tray is a number from 1 to 255")

    write_file("two", "last 4 5\n")
    forms = "a transfer such as '1:A1 -> 2:B3 50', or 'empty', 'troughs' or 'last' and one tray"
    expect run_command("two run") == refusal(1, "line 1: expected {forms}")
    expect read_file("run") == earlier_run
  })
}

test "a late `empty` line or a hidden line is refused, and no file is made or changed"
    with scenarios {
  (text, message) = each(
    (
      "troughs 1\nlast 1\n1:T1 -> 2:A1 5\nempty 2\n",
      "line 4: 'empty' has to come before the first transfer",
    ),
    (
      "empty 2\n1:A1 -> 2:A1 50 # first\r1:B1 -> 2:B1 50\n",
      "line 2: a comment has a line break inside it, but lines have to end with LF or CR LF",
    ),
  )

  with_tool(() => {
    write_file("bad", text)
    for name in ["run", "new"] { expect run_command("bad {name}") == refusal(1, message) }
    expect read_file("bad") == text and read_file("run") == earlier_run and read_file("new") is none
  })
}

test "a worklist with no transfers is refused, and no file is made or changed" with scenarios {
  text = each("", "\n \n", "\u{feff}", "# The script stopped here.\nempty 3\nlast 4\n", "troughs 1")
  with_tool(() => {
    write_file("none", text)
    for arguments in ["none run", "--wells none new", "none other", "none none"] {
      expect run_command(arguments) == refusal(1, "the worklist has no transfers")
    }

    expect read_file("run") == earlier_run and read_file("new") is none
  })
}

test "a malformed line is refused as such, even in a worklist with no transfers" with scenarios {
  with_tool(() => {
    write_file("none", "empty 3\nlast 0\n")
    expect run_command("none run") == refusal(1, "line 2: a tray is a number from 1 to 255")
  })
}

test "a mistake in the worklist is reported before a file that isn't a run file" with scenarios {
  with_tool(() => {
    write_file("bad", "1:A1 -> 1:A1 5\n")
    expect run_command("bad other") == refusal(1, "line 1: a well can't be transferred to itself")
    expect run_command("x other") == refusal(2, "\"x\": no such file or folder")
  })
}
