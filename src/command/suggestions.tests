// What's said when no number of recordings will do, and the rule that's suggested in their place.
import server/scenarios
import ../main { Options, ends_with_line, examined, footstep, saved }
import ../parse
import ../samples { Modifiers, OneTo3, SmallPool, wood, written }

// The last lines of `wood`, the arguments, the exit code and the report's last line.
const endings: List<(Text, Text, Int, Text)> = [
  (
    "rule bag; target 0% within 2",
    "",
    0,
    "No number of recordings meets it. 0% needs a ban of 2 plays. Try `weighted ban 2`.",
  ),
  (
    "alike a b; rule bag ban 1; target 9% within 2",
    "",
    1,
    "No number of recordings of weight 1 meets it, as they leave `bag ban` a dead end. Try `bag seam 1`.",
  ),
  (
    "alike a b; rule bag seam 1; target 0% within 1",
    "--max-added 20",
    0,
    "No number of recordings of weight 1 meets it, as `bag seam` can play two copies of a sound in a row. Try `weighted ban 1`.",
  ),
  (
    "alike a b; rule bag ban 2; target 0% within 2",
    "",
    1,
    "No number of recordings of weight 1 meets it, as they leave `bag ban` a dead end. Try `weighted ban 2`.",
  ),
  (
    "alike a b; rule weighted ban 2 by clip; target 0% within 1",
    "",
    0,
    "Up to 3 recordings of weight 1 won't do. Try `weighted ban 1`.",
  ),
  (
    "clip d weight 2; rule bag ban 1 by clip; target 0% within 2 adding weight 3",
    "",
    1,
    "Up to 2 recordings of weight 3 won't do. Try `weighted ban 2`.",
  ),
]

// The report's last line.
fn advice_for(text: Str, max_added: Int) -> Text {
  listed = copy parse.parse(text)[0]
  report = examined(listed, Options { file: none, exact: false, gaps: 1, max_added }).stdout
  (report.lines().last() else panic("the report is empty")).trim()
}

test "each reason why recordings won't do is given, with a rule to try" with scenarios {
  (lines, arguments, exit_code, ending) = endings[each(0..endings.size)]
  run = footstep(arguments, "{wood}; {lines}")
  expect run.exit_code == exit_code and ends_with_line(run, ending)
}

test "a ban that's too short for 0% gets a rule that will do" with scenarios {
  lines = """
    pool door; clip a weight 2; clip b; clip c; rule bag; target 0% within 1
    pool latch; clip a weight 2; clip b; clip c; rule weighted ban 1; target 0% within 3
    """
  run = footstep("--gaps 2", lines)
  expect run.stdout.contains("0% needs a ban of 1 play. Try `weighted ban 1`.")
  expect run.stdout.contains("0% needs a ban of 3 plays. Try `weighted ban 3`.")
  expect run == saved("ban_too_short")
}

test "a seam is suggested with the rule's own number and `by clip`" with scenarios {
  lines = """
    pool door; clip a weight 2; clip b; clip c; rule bag ban 1; target 5% within 1
    pool gate; clip a weight 3; clip b weight 2; clip c weight 2; clip d weight 2; alike b c
      rule bag ban 2 by clip; target 10% within 3
    """
  run = footstep("", lines)
  expect run.stdout.contains("Try `bag seam 1`.")
    and run.stdout.contains("Try `bag seam 2 by clip`.")
  expect run == saved("seam_suggested", exit_code: 1)
}

test "where another weight might do, the one that was tried is named" with scenarios {
  pairs = "clip a; clip b; clip c; clip d; alike a b; alike c d; rule bag ban 2; target 0% within 2"
  lines = """
    pool pairs; {pairs}
    pool pairs_2; {pairs} adding weight 2
    pool drip; clip a; rule bag seam 1; target 0% within 1 adding weight 2
    """
  run = footstep("", lines)
  expect run.stdout.contains("No number of recordings of weight 1 meets it, as they leave")
  expect run.stdout.contains("Add 1 recording of weight 2, and 0% will.")
  expect run.stdout.contains("No number of recordings of weight 2 meets it, as `bag seam`")
  expect run == saved("weight_named", exit_code: 1)
}

test "no number of recordings meets the target, of any weight that I'm told so of" (
  drawn: SmallPool,
  within: OneTo3,
) {
  small = drawn.cut_to(3).pool(each(:neither, :by_clip))
  target = "{each(0, 20)}% within {within} adding weight"
  said = advice_for(written(small, "{target} {each(1, 2)}"), 5)
  if not said.starts_with("No number of recordings") { return }

  for weight in 1..=3 {
    is_covered = said.contains(" of weight {weight} ") or not said.contains(" of weight ")
    if is_covered {
      expect not advice_for(written(small, "{target} {weight}"), 5).starts_with("Add")
    }
  }
}

test "where recordings won't do, a rule is suggested that's accepted and can meet the target" (
  drawn: SmallPool,
  within: OneTo3,
) {
  small = drawn.cut_to(3).pool(each(Modifiers.all))
  text = written(small, "{each(0, 20)}% within {within} adding weight {each(1, 2)}")
  said = advice_for(text, 5)
  if not said.starts_with("No number") and not said.starts_with("Up to") { return }

  suggested = said.cut_text("Try `").1?.strip_suffix("`.") else panic("no rule is suggested")
  cured = advice_for("{text.cut_text("rule ").0}rule {suggested}", 100)
  expect cured.starts_with("Add ") or cured == "No recordings need to be added."
}
