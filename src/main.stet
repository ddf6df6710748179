// footstep [FILE]
//
// Reads pools of clips, and reports how soon each pool's rule repeats a sound.
import cli
import io
import system
import ./analysis
import ./history
import ./parse
import ./pool { Pool, is_well_formed }
import ./recordings
import ./report

// Reports how soon a sound repeats, for each pool in FILE or on standard input. For example:
//
//   pool gravel
//     clip step_1 weight 2
//     clip step_2
//     clip step_3
//     alike step_2 step_3
//     rule weighted ban 1
//     target 10% within 2
//
// A rule is `weighted`, `weighted ban N`, `bag`, `bag ban N` or `bag seam N`. After N may
// come `by clip`, `soft` or `by clip soft`.
//
// With `by clip`, a play bans only that clip. Clips that are alike still count as repeats.
//
// With `soft`, a ban that leaves nothing to play is shortened for that one pick, by as little as it
// can be. The rule is never rejected, and the report says how often the ban gives way.
//
// A target may end with `adding weight W`, `in sets of K` or both in that order. W is the weight of
// new recordings. With `in sets of K`, the number to add is also rounded up to whole sets of K, and
// the report says how many plays then repeat. K is at least 2.
pub data Options {
  file: cli.FileOrDash?,
  gaps: Count = 8,                // list gaps of up to N plays
  exact: Bool,                    // print fractions in place of rounded figures
  max_states: Count = 1_000_000,  // give up on a rule with more than N memory states
  max_added: Count = 1000,        // give up on a target that needs more than N recordings
}

Options is cli.Cli { file as "FILE" }

type Count = Int where 1 <= it <= pool.max_number

// If pools end differently, the later row wins, so that nothing hides a rejection.
table Status  | exit_code: u8 {
  solved      | 0
  unsolved    | 3
  rejected    | 1
  bad_input   | 2
  lost_output | 4
}

// A search can be slow, so it never starts until its pool's own findings have been written.
claim before recordings.advise(_, _, _) inside examine { io.write_stdout returned _ }

fn read_pools(file: cli.FileOrDash?) -> List<Pool> {
  parse.parse(io.reader_or_stdin(file?.path()).read_all())
}

// Prints what goes under a pool's heading, each part as soon as it's known.
fn examine<E>(listed: Pool, options: Options, print: fn(Str) fails E) -> Status {
  proved require is_well_formed(listed.clips)

  // A pool is rejected just when it has a dead end, whatever the limits on the work.
  claim if succeeds { (result is :rejected) == history.can_get_stuck(listed) }

  style = report.Style { gaps: options.gaps, is_exact: options.exact }
  effort = recordings.Effort { max_states: options.max_states, max_added: options.max_added }
  horizon = max(options.gaps, listed.target?.within else 0)
  outcome = analysis.analyze(listed, horizon, effort.max_states) catch _ {
    print(report.unsolved(effort))
    return :unsolved
  }

  (findings, status) = match outcome {
    :solved(figures) => (report.tables(listed, figures, style), Status.solved)
    :rejected(some(plays)) => (report.rejection(listed, plays), Status.rejected)
    :rejected(none) => (report.rejection_without_sequence(effort), Status.rejected)
  }

  print(findings)

  target = listed.target else return status
  now = if outcome is :solved(figures) { figures.repeats_within(target.within) } else { none }
  advice = recordings.advise(listed, target, effort)
  print(report.verdict(listed.rule, target, now, advice, style))
  if advice.gave_up() and status is :solved { :unsolved } else { status }
}

fn stop(status: Status, message: Str) -> u8 {
  io.report(status.exit_code, "footstep: {system.unquoted_line(message)}")
}

fn main() -> u8 {
  options = cli.read<Options>("footstep") catch e { return cli.report(e) }
  pools = read_pools(options.file) catch e {
    return match e {
      io.Error(cause) => stop(:bad_input, "{cause}")
      parse.ParseError(mistake) => stop(:bad_input, "line {mistake.line}: {mistake.message}")
    }
  }

  var worst = Status.solved
  for at, listed in pools {
    separator = if at == 0 { "" } else { "\n" }
    status = {
      io.write_stdout("{separator}{report.heading(listed)}")
      examine(listed, options, text => io.write_stdout(text))
    } catch e {
      return stop(:lost_output, "the report is incomplete: {e}")
    }

    if Int(status) > Int(worst) { worst = status }
  }

  worst.exit_code
}
