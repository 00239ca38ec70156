// These tests run the real main, and the real C code, on a simulated machine. So do those in the
// main_*.tests files, which use the helpers here.
import server/scenarios { CommandResult, read_file_bytes, run_command, start_command, write_file }
import ./helpers { with_line_breaks }

pub const sample = "empty 2\n1:A1 -> 2:A1 300\n1:B1 -> 2:B1 300\n3:A1 -> 2:A1 20\n3:B1 -> 2:B1 20\n"

pub const sample_summary = """
  writer  moves  tips  largest draw  bytes
  old         4     4        300 µl     55
  new         3     4        150 µl     41
  Both writers fill 2 wells in the same way.

  """

pub fn sample_run_file() -> List<u8> { run_file.encode(Plan(Worklist.parse(sample))) }

pub const earlier_run = "PRF1\u{2}, and then an earlier run"

pub fn with_tool(scene: fn()) {
  files = [("list", sample), ("other", "1:A1 -> 2:A1 5\n"), ("run", earlier_run)]
  scenarios.run(main, autostart: false, files: files.map(x => (x.0, x.1.bytes)), scene)
}

pub fn refusal(exit_code: u8, message: Str) -> CommandResult {
  CommandResult { exit_code, stderr: "pipette: {message}\n" }
}

// Returns what's printed for lines that are separated by commas.
pub fn report_on(lines: Str, options: Str = "") -> Text {
  write_file("protocol", with_line_breaks(lines))
  outcome = run_command("{options} protocol run")
  expect outcome.exit_code == 0
  outcome.stdout
}

pub fn saved_file() -> List<u8> { read_file_bytes("run") else panic("the run file is there") }

const readme: [u8] = embed "../README.md"
const demo: [u8] = embed "../demo/samples.txt"

fn is_shown_in_readme(text: Str) -> Bool {
  readme.contains(text.lines().map(line => if line == "" { "\n" } else { "    {line}\n" }).join(""))
}

test "README.md shows its first worklist and its report as they are" with scenarios {
  with_tool(() => {
    write_file("samples.txt", demo)
    outcome = run_command("samples.txt samples.run")
    expect outcome.exit_code == 0 and outcome.stdout.starts_with("writer")
    expect is_shown_in_readme(demo.utf8_lossy()) and is_shown_in_readme(outcome.stdout)
  })
}

test "it saves the new writer's file, and prints the comparison" with scenarios {
  with_tool(() => {
    expect run_command("list run") == CommandResult { stdout: sample_summary }
    expect saved_file() == sample_run_file()
  })
}

test "--wells lists the total for each well and source" with scenarios {
  with_tool(() => {
    write_file("mix", "1:B1 -> 2:H12 5\n1:A1 -> 2:A1 300\n3:A1 -> 2:A1 7\n1:A1 -> 2:A1 1\n")
    expect run_command("--wells mix run").stdout == """
      well   source  old µl  new µl
      2:A1   1:A1       301     301
      2:A1   3:A1         7       7
      2:H12  1:B1         5       5

      writer  moves  tips  largest draw  bytes
      old         4     4        300 µl     53
      new         5     5        150 µl     64
      Both writers fill 2 wells in the same way.

      """
  })
}

test "a report that can't be printed is an error" with scenarios {
  with_tool(() => {
    process = start_command("list run")
    process.close_output()
    expect process.wait_for_exit(1m) == 3
  })
}
