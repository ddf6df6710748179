// Helpers for the tests of the whole command, which are in command/, a file for each subject.
import server/scenarios { CommandResult, run_command }
import ./samples { file_of }

const saved_reports = embed "command/reports/"

// Runs the real main on a simulated machine. Its standard input is these lines.
pub fn footstep(arguments: Str, lines: Str = "", files: [(Str, [u8])] = []) -> CommandResult {
  var result = CommandResult {}
  scenarios.run(main, autostart: false, files: files, () => {
    result = run_command(arguments, input: file_of(lines))
  })

  result
}

// A run that prints just command/reports/NAME.txt.
pub fn saved(name: Str, exit_code: Int = 0) -> CommandResult {
  (_, bytes) = saved_reports.first_where(((file, _)) => file == "{name}.txt")
    else panic("there's no report of that name")
  CommandResult { exit_code, stdout: bytes.utf8() else panic("the report isn't text") }
}

// The lines that it printed, with one space between words.
pub fn rows_of(run: CommandResult) -> List<Text> {
  run.stdout.lines().map(line => line.words().list().join(" "))
}

// Whether it printed this line, however its words are spaced.
pub fn prints(run: CommandResult, line: Str) -> Bool { rows_of(run).has(line) }

pub fn ends_with_line(run: CommandResult, line: Str) -> Bool {
  run.stdout.ends_with("\n  {line}\n")
}

// What's printed under one pool's heading. This needs no machine, so it suits generated pools.
pub fn examined(listed: Pool, options: Options) -> CommandResult {
  var stdout = ""
  status = examine(listed, options, text => stdout.add(text))
  CommandResult { exit_code: status.exit_code, stdout }
}
