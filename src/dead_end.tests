import ./model
import ./pool { Method }
import ./samples { OneTo5, SmallPool, labeled_pool, read_pool }

fn sequence(lines: Str, max_states: Int = 1000) -> Text {
  listed = read_pool(lines)
  plays = find(listed, max_states) else return "none"
  plays.map(play => listed.clips[play].name).join(" ")
}

expect sequence("clip a; clip b; rule weighted ban 1") == "none"
expect sequence("clip a; clip b; rule weighted ban 2") == "a b"
expect sequence("clip a; clip b; alike a b; rule weighted ban 1") == "a"
expect sequence("clip a; rule bag") == "none"
expect sequence("clip a; clip b; clip c; rule bag ban 2") == "none"
expect sequence("clip a; clip b; clip c; alike a b; rule bag ban 1") == "c a"
expect sequence("clip a; clip b; clip c; alike a b; rule bag seam 1") == "none"
expect sequence("clip a; clip b; rule bag seam 1000000000") == "a b"

test "a dead end is found among more states than may be searched" {
  clips = List.filled_by(14, at => "clip c{at} weight {at + 1}; ").join("")
  expect sequence(clips + each("rule weighted ban 14", "rule bag ban 1", "rule bag seam 14"), 5000)
    != "none"
}

test "a search that's cut short doesn't pass the rule" {
  clips = "clip a; clip b weight 2; clip c weight 3"
  expect sequence("{clips}; rule weighted ban 3", 3) fails TooManyStates {}

  // A rule that has no dead end needs no search.
  expect sequence("{clips}; rule weighted ban 2", 3) == "none"
}

type Weights = List<OneTo5> where 1 <= it.size <= 7
type Ban = Int where 0 <= it <= 8

// `find` panics if the search misses a dead end, and the figures need every state to have a move.
test "the memory states have a dead end just when the rule has" (
  weights: Weights,
  method: Method,
  ban: Ban,
) {
  clips = List.filled_by(weights.size, at => (Int(weights[at]), at))
  listed = labeled_pool(clips, Rule { method, ban })
  path = search(listed.unit_weights(), listed.rule, :depth_first, 1_000_000)
  expect (path is not none) == exists(listed)
  if path is some(steps) { expect is_dead_end(listed, name_clips(listed, steps)) }
}

test "the check refuses a sequence that can go on, or that the rule wouldn't play" {
  listed = read_pool("clip a; clip b; rule weighted ban 2")
  expect is_dead_end(listed, [1, 0])
  expect not is_dead_end(listed, [0]) and not is_dead_end(listed, [0, 0, 1])
}

test "finds a shortest dead end just when the model has one" (drawn: SmallPool) {
  small = drawn.pool(each(:neither, :by_clip))
  states = model.picks_by_state(small)
  found = find(small, 10_000)
  expect found.map(plays => plays.size) == model.plays_to_dead_end(states)

  expect exists(small) == (found is not none)

  plays = found else return
  var state = 0
  for play in plays {
    state = (states[state].first_where(pick => pick.clip == play) else panic("not allowed")).next
  }

  expect states[state].is_empty()
}
