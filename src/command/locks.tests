// Bans so long that they lock the order of play. against_model.tests also checks that sessions
// never differ without the warning.
import server/scenarios
import ../main { footstep, prints, saved }

with scenarios

pub const lock_warning = "These are averages, and one session may do worse."

const one_pair_in_four = "clip a; clip b; clip c; clip d; alike a b"

test "locked orders count by how likely each is" {
  lines = """
    pool ring; clip a weight 3; clip b; clip c weight 2; clip d; alike a b
    rule weighted ban 3 by clip
    """
  run = footstep("--exact", lines)

  // If all orders were as likely, a gap of 1 would come to 1/6.
  expect prints(run, "1 13/80 13/80 #########")
  expect run == saved("lock_uneven")
}

test "a ban that can lock the order says so, with or without a target" {
  lines = """
    pool ring; {one_pair_in_four}; rule weighted ban 3 by clip; target 20% within 1
    pool round; {one_pair_in_four}; rule bag ban 4 by clip soft
    """
  run = footstep("--gaps 4", lines)
  expect run.stdout.count(lock_warning) == 2
  expect run == saved("lock_warned")
}

test "nothing is said of a lock with a shorter ban, no alike clips, three clips or a ban by sound" {
  lines = """
    pool shorter; {one_pair_in_four}; rule weighted ban 2 by clip
    pool unlike; clip a; clip b; clip c; clip d; rule weighted ban 3 by clip
    pool three; clip a; clip b; clip c; alike a b; rule weighted ban 2 by clip
    pool by_sound; {one_pair_in_four}; rule weighted ban 3 soft
    """
  run = footstep("--gaps 2", lines)
  expect not run.stdout.contains(lock_warning)
  expect run == saved("lock_not_warned")
}

test "the warning goes by the pool as listed, without the recordings that it's told to add" {
  lines = """
    pool ring; clip a; clip b; clip c; alike a b
    rule weighted ban 3 by clip soft; target 20% within 1
    """
  run = footstep("", lines)
  expect run.stdout.contains("Add 1 recording") and not run.stdout.contains(lock_warning)
  expect run == saved("lock_of_three")
}

test "only a pool that's solved gets the warning" {
  (lines, arguments, is_warned) = each(
    ("rule bag seam 3 by clip; target 5% within 1", "", true),
    ("rule weighted ban 4 by clip; target 20% within 1", "", false),
    ("rule weighted ban 3 by clip", "--max-states 2", false),
  )
  run = footstep(arguments, "pool p; {one_pair_in_four}; {lines}")
  expect run.exit_code != 2 and run.stdout.contains(lock_warning) == is_warned
}
