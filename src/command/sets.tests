// Targets that end with `in sets of K`. recordings.tests checks the numbers against the model.
import server/scenarios { CommandResult }
import ../main { Options, ends_with_line, examined, footstep, prints, saved }
import ../parse
import ../samples { Modifiers, SmallPool, gravel, wood, written }

test "sets get a line under the advice, unless they're over --max-added" with scenarios {
  (size, limit, exit_code, line) = each(
    (4, "", 0, "In sets of 4, add 8 recordings (2 sets), and 12.09% will."),
    (5, "--max-added 5", 0, "In sets of 5, add 5 recordings (1 set), and 17.28% will."),
    (4, "--max-added 7", 3, "NOT SOLVED: in sets of 4, that's 8 recordings. Raise --max-added."),
  )
  expect footstep("--gaps 3 {limit}", "{gravel}; target 20% within 2 in sets of {size}")
    == CommandResult { exit_code, stdout: "{saved("gravel_target").stdout}  {line}\n" }
}

test "asking for sets adds a line after a number to add, and changes no other" (drawn: SmallPool) {
  small = drawn.cut_to(3).pool(each(Modifiers.all))
  target = each("0% within 1", "30% within 2 adding weight 1")
  options = Options { file: none, exact: false, max_states: 200, max_added: 3 }
  before = examined(parse.parse(written(small, target))[0], options)
  after = examined(parse.parse(written(small, "{target} in sets of 2"))[0], options)
  added = after.stdout.strip_prefix(before.stdout) else panic("a line changed")
  expect added.count("\n") == Int(before.stdout.ends_with("No fewer will do.\n"))
  expect after.exit_code
    == if before.exit_code == 0 and added.contains("NOT SOLVED") { 3 } else { before.exit_code }
}

test "only a pool with a number to add gets a line for sets" with scenarios {
  lines = """
    pool snow; clip a; clip b; clip c; rule bag ban 0; target 20% within 1 in sets of 2
    pool tile; clip a; clip b; clip c; alike a b
      rule weighted ban 1 by clip; target 0% within 1 in sets of 2
    pool mud; clip a; clip b; rule bag ban 0; target 5% within 1 in sets of 2
    """
  run = footstep("--gaps 3", lines)
  expect run.stdout.count("In sets of") == 1
  expect ends_with_line(run, "In sets of 2, add 4 recordings (2 sets), and 2.78% will.")
  expect run == saved("sets_in_one_pool")
}

test "a rejected rule gets a line for sets too" with scenarios {
  run = footstep("", "pool drip; clip drop; rule weighted ban 1; target 50% within 2 in sets of 3")
  expect ends_with_line(run, "In sets of 3, add 3 recordings (1 set), and 33.33% will.")
  expect run == saved("sets_rejected", exit_code: 1)
}

test "sets have the weight that's advised, and an exact figure under --exact" with scenarios {
  lines = """
    pool wood; clip left_1; clip left_2; clip right; alike left_1 left_2
    rule weighted ban 1 by clip soft; target 10% within 1 adding weight 2 in sets of 3
    """
  run = footstep("--gaps 3 --exact", lines)
  expect prints(run, "Add 2 recordings of weight 2, and 1/19 will. No fewer will do.")
  expect ends_with_line(run, "In sets of 3, add 3 recordings (1 set), and 1/33 will.")
  expect run == saved("sets_exact")
}

test "advice that's already in whole sets has the same exact figure twice" with scenarios {
  lines = """
    pool gate; clip a weight 2; clip b; clip c weight 2; alike a b
    rule bag seam 1 by clip; target 30% within 2 in sets of 3
    """
  run = footstep("--gaps 3 --exact", lines)
  expect run.stdout.count("and 585577/2003904 will.") == 2
  expect run == saved("sets_under_seam")
}

test "uneven percentages get their advice, in sets too" with scenarios {
  lines = """
    pool leaves; clip a weight 50; clip b weight 30; clip c weight 20
    rule bag; target 2% within 3 in sets of 4
    """
  run = footstep("--gaps 3", lines)
  expect ends_with_line(run, "In sets of 4, add 144 recordings (36 sets), and 1.96% will.")
  expect run == saved("sets_percentages")
}

test "it never says to add sets that miss the target or leave a dead end" with scenarios {
  lines = "pool p; clip a weight 2; target 0% within 1 in sets of 2; rule bag ban 1"
  start = "  Add 1 recording of weight 2, and 0% will. No fewer will do.\n"
    + "  In sets of 2, that's 2 recordings (1 set), but they"
  hard = footstep("", lines)
  expect hard.exit_code == 1 and hard.stdout.ends_with("{start} leave the rule a dead end.\n")
  soft = footstep("", "{lines} soft")
  expect soft.exit_code == 0
  expect soft.stdout.ends_with("{start} miss the target: 1.85% will repeat.\n")
}

test "sets that fail a target above 0% aren't advised either" with scenarios {
  lines = """
    pool soft; clip a weight 2; rule bag ban 1 soft; target 1% within 1 in sets of 2
    pool hard; clip a weight 2; rule bag ban 1; target 1% within 1 in sets of 2
    """
  run = footstep("", lines)
  expect run.stdout.count("In sets of 2, that's 2 recordings (1 set), but they") == 2
  expect run == saved("sets_that_fail", exit_code: 1)
}

test "giving up on sets has the usual exit code, which doesn't hide a rejection" with scenarios {
  (rule, exit_code) = each(("bag ban 1 soft; alike a b", 3), ("bag ban 3", 1))
  limit = each("--max-added", "--max-states")
  run = footstep("{limit} 24", "{wood}; rule {rule}; target 4% within 1 in sets of 100")
  expect run.exit_code == exit_code
  expect ends_with_line(run, "NOT SOLVED: in sets of 100, that's 100 recordings. Raise {limit}.")
}
