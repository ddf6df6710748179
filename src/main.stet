// footstep [FILE]
//
// Reads pools of clips, and reports how soon each pool's rule repeats a sound.
import cli
import io
import system
import ./analysis
import ./parse
import ./pool { Pool }
import ./report

// Reports how soon a sound repeats, for each pool in FILE or on standard input. For example:
//
//   pool gravel
//     clip step_1 weight 2
//     clip step_2
//     clip step_3
//     alike step_2 step_3
//     rule weighted ban 1
//
// A rule is `weighted`, `weighted ban N`, `bag`, `bag ban N` or `bag seam N`.
data Options {
  file: cli.FileOrDash?,
  gaps: Count = 8,                // list gaps of up to N plays
  exact: Bool,                    // print fractions in place of rounded figures
  max_states: Count = 1_000_000,  // give up on a rule with more than N memory states
}

Options is cli.Cli { file as "FILE" }

type Count = Int where 1 <= it <= pool.max_number

// If pools end differently, the program exits with the highest of their codes.
table Status  | exit_code: u8 {
  solved      | 0
  rejected    | 1
  bad_input   | 2
  unsolved    | 3
  lost_output | 4
}

fn read_pools(file: cli.FileOrDash?) -> List<Pool> {
  parse.parse(io.reader_or_stdin(file?.path()).read_all())
}

// What to print under a pool's heading.
fn examine(listed: Pool, options: Options) -> (Text, Status) {
  style = report.Style { gaps: options.gaps, is_exact: options.exact }
  outcome = analysis.analyze(listed, options.gaps, options.max_states) catch _ {
    return (report.unsolved(options.max_states), :unsolved)
  }

  match outcome {
    :solved(figures) => (report.tables(listed, figures, style), :solved)
    :rejected(plays) => (report.rejection(listed, plays), :rejected)
  }
}

fn stop(status: Status, message: Str) -> u8 {
  io.report(status.exit_code, "footstep: {system.unquoted_line(message)}")
}

fn main() -> u8 {
  options = cli.read<Options>("footstep") catch e { return cli.report(e) }
  pools = read_pools(options.file) catch e {
    return match e {
      io.Error(cause) => stop(:bad_input, "{cause}")
      parse.ParseError(mistake) => stop(:bad_input, "line {mistake.line}: {mistake.message}")
    }
  }

  var exit_code = Status.solved.exit_code
  for at, listed in pools {
    (findings, status) = examine(listed, options)
    exit_code = max(exit_code, status.exit_code)
    separator = if at == 0 { "" } else { "\n" }
    io.write_stdout("{separator}{report.heading(listed)}{findings}") catch e {
      return stop(:lost_output, "the report is incomplete: {e}")
    }
  }

  exit_code
}
