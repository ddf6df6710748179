// What `by clip` and `soft` do to a report.
import server/scenarios
import ../main { footstep, prints, saved }
import ../samples { wood }

with scenarios

const stone =
  "pool stone; clip a1; clip a2; clip b1; clip b2; clip c; clip d; alike a1 a2; alike b1 b2"

test "by clip, alike clips can repeat, and each has its true share" {
  lines = """
    pool gravel; clip heel weight 3; clip toe weight 2; clip scuff_1 weight 2; clip scuff_2
    alike scuff_1 scuff_2; rule weighted ban 1 by clip; target 5% within 1
    """
  run = footstep("--gaps 4", lines)
  expect prints(run, "scuff_1 = scuff_2 1 2.42 no limit 21.05%")
  expect prints(run, "scuff_1 2 26.09% 6/23") and prints(run, "scuff_2 1 15.22% 7/46")
  expect run == saved("gravel_by_clip")
}

test "a soft rule says how often its ban gives way" {
  run = footstep("", "{stone}; rule bag ban 1 soft; target 2% within 1")
  expect prints(run, "The ban gives way on 1.43% of plays.")
  expect run == saved("soft_ban_1")
}

test "a soft ban gives way by no more than it must" {
  lines = """
    {stone}; rule bag ban 2 soft; target 0% within 1
    pool mud; clip a weight 4; clip b weight 2; clip c; rule bag ban 2 soft
    """
  run = footstep("--gaps 4 --exact", lines)

  // The first pool's ban gives way, but never so far that a sound is played twice running.
  expect prints(run, "The ban gives way on 4/27 of plays.") and prints(run, "Met: 0 do.")
  expect run == saved("soft_ban_2")
}

test "soft rules that never give way, always do, or ban nothing" {
  lines = """
    pool planks; clip a; clip b; clip c; clip d; alike a b
      rule bag seam 2 by clip soft; target 15% within 1
    pool turns; clip a weight 5; clip b weight 2; clip c
      rule weighted ban 5 soft; target 0% within 3
    pool plain; clip a weight 2; clip b
      rule bag ban 0 by clip soft
    """
  run = footstep("--gaps 3", lines)
  expect prints(run, "The ban gives way on 0% of plays.")
  expect prints(run, "The ban gives way on 100% of plays.")
  expect run.stdout.count("The ban gives way") == 2
  expect run == saved("soft_extremes")
}

test "after a ban of 0, `by clip` and `soft` change nothing, not even the advice" {
  lines = "{wood}; alike a b; target 0% within 1; rule {each("weighted ban", "bag seam")} 0"
  expect footstep("", "{lines} {each("by clip", "soft", "by clip soft")}") == footstep("", lines)
}
