// pipette [--wells] WORKLIST RUN_FILE
//
// Writes a liquid handler's run file, once the old reader has found that it does what the old
// writer's would.
import cli
import io
import system
import ./comparison { Comparison, compare }
import ./loading
import ./plan { Plan }
import ./report
import ./robot { after_file, begins_as_a_run }
import ./run_file
import ./worklist { Worklist }

// Nothing is saved but the very bytes that were packed from the plan for the user's worklist, and
// that passed the comparison with that same worklist.
claim before io.save(_, saved, _) {
  any cli.read<Options>(_, _, _, _, _) returned options {
    any io.read_text(path, _) returned text {
      path == options.worklist.path()
        and any Worklist.parse(parsed) returned worklist {
          parsed == text
            and compare(worklist, saved) returned _
            and any Plan.new(planned) returned plan {
              planned == worklist
                and any run_file.encode(packed) returned file { packed == plan and file == saved }
            }
        }
    }
  }
}

// They give the robot something to do.
claim before io.save(_, saved, _) { after_file(saved) is some(robot) and robot.trips.size > 0 }

// They're saved only where the user said, and only if that isn't the worklist.
claim before io.save(path, _, _) {
  any cli.read<Options>(_, _, _, _, _) returned options {
    path == options.run_file.path() and any io.is_same_file(first, second) returned is_same {
      first == options.worklist.path() and second == path and not is_same
    }
  }
}

// Nor are they saved over a file that has something in it, and isn't a run file.
claim before io.save(path, _, _) { last may_replace(path) returned true }

claim never uses files except [io.is_same_file, io.read_text, io.save, io.stat, may_replace]

// Writes a run file for an eight-tip head, and compares it with the old writer's.
data Options {
  worklist: cli.File,  // has a transfer on each line, such as 1:A1 -> 2:B3 50
  run_file: cli.File,  // where to save the robot's steps
  wells: Bool,         // also list what each well receives from each source
}

Options is cli.Cli { worklist as "WORKLIST", run_file as "RUN_FILE" }

table Cause    | exit_code: u8 {
  bad_worklist | 1
  bad_operand  | 2
  lost_output  | 3
  mismatch     | 4
}

type Failure { cause: Cause, message: Text }

fn read_worklist(path: Path) -> Worklist {
  text = io.read_text(path) catch e { fail Failure { cause: :bad_operand, message: "{e}" } }
  worklist = Worklist.parse(text) catch e {
    fail Failure { cause: :bad_worklist, message: "line {e.line}: {e.problem}" }
  }

  if worklist.transfers.is_empty() {
    fail Failure { cause: :bad_worklist, message: "the worklist has no transfers" }
  }

  worklist
}

// A device such as /dev/null keeps nothing, so the run file and the report may both go there.
fn is_shared_with_report(path: Path) -> Bool {
  io.stat(path)?.kind != :char_device and io.is_same_file(path, "/dev/stdout")
}

// Only an ordinary file is read, since reading a pipe or a device could wait, or use up its input.
fn may_replace(path: Path) -> Bool {
  claim never uses files except [files.read]
  claim every contents: List<u8> {
    if succeeds and io.holds(path.display(), contents) {
      any io.stat(name) returned stat {
        name == path
          and result == (stat?.kind != :file or contents.size == 0 or begins_as_a_run(contents))
      }
    }
  }

  if io.stat(path)?.kind != :file { return true }
  var start = List.filled(run_file.start_size, u8(0))
  size = io.open(path).read_at(0, edit start)
  size == 0 or run_file.has_valid_start(start[..size])
}

fn check_run_file(worklist: Worklist, file: [u8]) -> Comparison {
  compare(worklist, file) catch e {
    fail Failure { cause: :mismatch, message: "the run file wasn't saved, because {e}" }
  }
}

// Returns the reason that the run file mustn't be saved at `output`, if there is one.
fn reason_not_to_save(input: Path, output: Path) -> Text? {
  if io.is_same_file(input, output) { return "the run file would replace the worklist" }
  if is_shared_with_report(output) {
    return "the run file is standard output, where the report goes"
  }

  if not may_replace(output) {
    return "the run file would replace a file that isn't a run file"
  }

  none
}

fn save_run_file(input: Path, output: Path, file: [u8]) {
  if reason_not_to_save(input, output) is some(message) {
    fail Failure { cause: :bad_operand, message }
  }

  io.save(output, file)
}

fn print_report(text: Str) {
  io.write_stdout(text) catch e {
    fail Failure {
      cause: :lost_output,
      message: "the run file was saved, but the report was lost: {e}",
    }
  }
}

fn run(options: Options) {
  (input, output) = (options.worklist.path(), options.run_file.path())
  worklist = read_worklist(input)
  plan = Plan(worklist)
  file = run_file.encode(plan)
  comparison = check_run_file(worklist, file)
  save_run_file(input, output, file) catch io.Error(e) {
    fail Failure { cause: :lost_output, message: "{e}" }
  }

  amounts = loading.amounts_to_pour(worklist.transfers)
  print_report(report.full_text(comparison, amounts, plan.interruption, options.wells))
}

fn main() -> u8 {
  options = cli.read<Options>("pipette") catch e { return cli.report(e) }
  run(options) catch failure {
    return io.report(failure.cause.exit_code, "pipette: {system.unquoted_line(failure.message)}")
  }

  0
}
