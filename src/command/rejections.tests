// Pools that get no figures, because they have a dead end or too many states.
import server/scenarios { CommandResult }
import ../main { footstep, prints, saved }
import ../samples { file_of, stuck_tile, wood }

with scenarios

test "a rule with a dead end is rejected with its sequence" {
  run = footstep("", stuck_tile)
  expect run.stdout.contains(
    "REJECTED: nothing is eligible to play after this sequence:\n    c a\n"
  )
  expect run == saved("stuck_tile", exit_code: 1)
}

test "a sequence shows where the bag is reshuffled" {
  expect footstep("", "{wood}; rule bag seam 3").stdout.contains("\n    a b c (reshuffle)\n")
}

test "by clip, a dead end names the clip that would repeat" {
  run = footstep(
    "",
    "pool door; clip slam weight 3; clip slam_far; alike slam slam_far; rule bag ban 1 by clip",
  )
  expect prints(run, "slam would repeat this clip within 1 play")
  expect run == saved("stuck_by_clip", exit_code: 1)
}

test "a rejected pool doesn't stop the next one" {
  both = footstep("", "{stuck_tile}; {wood}; rule bag")
  apart = footstep("", stuck_tile).stdout + "\n" + footstep("", "{wood}; rule bag").stdout
  expect both == CommandResult { exit_code: 1, stdout: apart }
}

test "a dead end is rejected even if its sequence takes too many states to find" {
  expected = """
    wood: 3 clips, 3 sounds, weighted picks, no repeat within 3 plays

      REJECTED: it can leave nothing eligible to play.
      Finding the sequence takes over 2 memory states. Raise --max-states.

    """
  run = footstep("--max-states 2", "{wood}; rule weighted ban 3; target 0% within 3")
  expect run.exit_code == 1 and run.stdout.starts_with(expected)
  expect run.stdout.contains("Target: ")
}

test "a pool with too many states gets no figures" {
  expected = """
    wood: 3 clips, 3 sounds, shuffled bag

      NOT SOLVED: it has over 2 memory states. Raise --max-states.

    """
  expect footstep("wood --max-states 2", files: [("wood", file_of("{wood}; rule bag"))])
    == CommandResult { exit_code: 3, stdout: expected }
}

test "a search that's given up on doesn't hide another pool's rejection" {
  run = footstep("--max-added 1", "{stuck_tile}; {wood}; rule bag; target 1% within 1")
  expect run.exit_code == 1
}

test "a pool with too many states doesn't hide another pool's rejection" {
  stuck = "pool stuck; clip a; clip b; clip c; rule weighted ban 3; target 0% within 3"
  run = footstep("--max-states 2", "{stuck}; {wood}; rule bag ban 0")
  expect prints(run, "NOT SOLVED: it has over 2 memory states. Raise --max-states.")
  expect run == saved("too_many_states", exit_code: 1)
}
