// Whether a target is met, and how many recordings to add. Where none will do, see
// suggestions.tests. recordings.tests checks the numbers against the model.
import server/scenarios
import ../main { ends_with_line, footstep, saved }
import ../samples { wood }

with scenarios

const first_example: [u8] = embed "../../examples/gravel.pools"

// The exit code, and what's printed from the target on.
fn verdict(arguments: Str, lines: Str) -> (Int, Text) {
  run = footstep(arguments, "{wood}; {lines}")
  (run.exit_code, run.stdout.cut_text("  Target: ").1 else "")
}

test "the first example in README.md prints the report that's shown there" {
  expect footstep("gravel.pools --gaps 3", files: [("gravel.pools", first_example)])
    == saved("gravel_target")
}

test "a target is met, or says how many recordings to add" {
  goal = "of plays repeat a sound within 1 play.\n"
  expect verdict("", "rule bag; target 12% within 1")
    == (0, "at most 12% {goal}  Met: 11.11% do.\n  No recordings need to be added.\n")
  expect verdict("--exact", "rule bag; target 4% within 1")
    == (
      0,
      "at most 4% {goal}  Missed: 1/9 do.\n"
        + "  Add 2 recordings of weight 1, and 1/25 will. No fewer will do.\n",
    )
}

test "a target goes by the exact figure, and giving up on one doesn't stop the next" {
  lines = """
    {wood}; rule bag ban 0; target 1% within 1
    pool close; clip a; clip b; clip c; rule bag ban 0; target 11.11% within 1
    """
  run = footstep("--gaps 2 --max-added 6", lines)
  expect run.stdout.contains(
    "at most 11.11% of plays repeat a sound within 1 play.\n  Missed: 11.11%"
  )
  expect run == saved("close_targets", exit_code: 3)
}

test "a target can look further than the gaps that are listed" {
  run = footstep("--gaps 1", "{wood}; rule bag; target 100% within 20")
  expect run.exit_code == 0 and ends_with_line(run, "No recordings need to be added.")
}

test "a rejected pool is still told how many recordings to add" {
  run = footstep("", "{wood}; rule bag ban 3; target 0% within 3")
  expect run.exit_code == 1
  expect ends_with_line(run, "Add 1 recording of weight 1, and 0% will. No fewer will do.")
}

test "the search gives up at --max-added" {
  run = footstep("--max-added 6", "{wood}; rule bag; target 1% within 1")
  expect run.exit_code == 3
  expect ends_with_line(
    run,
    "NOT SOLVED: up to 6 recordings of weight 1 won't do. Raise --max-added.",
  )
}

test "the search gives up at --max-states" {
  run = footstep("--max-states 30", "{wood}; alike a b; rule bag ban 1 soft; target 1% within 1")
  ending = "NOT SOLVED: it needs at least 3 recordings of weight 1, and that many make over 30 "
    + "memory states. Raise --max-states."
  expect run.exit_code == 3 and ends_with_line(run, ending)
}

test "a plain bag's search needs no more states than the pool does" {
  run = footstep("--max-states 9", "{wood}; rule bag; target 1% within 1")
  expect run.exit_code == 0
  expect ends_with_line(run, "Add 7 recordings of weight 1, and 1.00% will. No fewer will do.")
}

test "a soft rule's search for 0% stops short, without giving up" {
  lines = """
    pool puddle; clip splash; clip drip_1; clip drip_2; alike drip_1 drip_2
    rule bag ban 1 soft; target 0% within 1
    """
  run = footstep("", lines)
  expect ends_with_line(run, "Up to 2 recordings of weight 1 won't do. Try `weighted ban 1`.")
  expect run == saved("short_search")
}

test "weights written as percentages get their advice" {
  lines = """
    pool boots; clip a weight 100; clip b weight 100; clip c weight 100; clip d weight 100
    rule bag; target 5% within 2
    """
  run = footstep("--gaps 3", lines)
  expect ends_with_line(run, "Add 36 recordings of weight 100, and 4.89% will. No fewer will do.")
  expect run == saved("percentages")
}

test "a short seam gets its advice" {
  lines = """
    pool gravel; clip a weight 3; clip b weight 3; clip c weight 3
    clip d weight 2; clip e weight 2; clip f weight 2; clip g weight 2; clip h; clip i; clip j
    alike a b; alike d e; rule bag seam 3; target 5% within 4
    """
  run = footstep("--gaps 4", lines)
  expect ends_with_line(run, "Add 43 recordings of weight 1, and 4.98% will. No fewer will do.")
  expect run == saved("short_seam")
}
