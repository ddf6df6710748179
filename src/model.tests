// A slow and obvious model for tests, written from README.md. It keeps every clip apart, remembers
// the clips that were played as they are, and calls none of the program's code.
import ./pool { Pool }

// `recent` has the latest play first, and `drawn` counts each clip's plays from this bag.
data Player { recent: List<Int>, drawn: List<Int> }

pub data Pick { clip: Int, odds: Int, all_odds: Int, next: Int, gave_way: Bool }

fn Pick.chance(self) -> F64 { F64(@odds) / F64(@all_odds) }

fn Player.odds(self, pool: Pool, clip: Int, ban: Int) -> Int {
  for ago, heard in @recent.first_items(ban) {
    is_in_this_bag = ago < @drawn.sum()
    if pool.rule.method == :seam and is_in_this_bag { continue }
    if heard == clip { return 0 }
    if not pool.rule.is_by_clip and pool.clips[heard].sound == pool.clips[clip].sound { return 0 }
  }

  pool.clips[clip].weight - @drawn[clip]
}

fn Player.after(self, pool: Pool, clip: Int) -> Player {
  var recent = copy @recent, drawn = copy @drawn
  recent.insert(0, clip)
  recent.truncate(pool.rule.ban)
  if pool.rule.method != :weighted { drawn[clip] += 1 }
  if drawn.sum() == pool.clips.sum(each_clip => Int(each_clip.weight)) { drawn.fill(0) }
  Player { recent, drawn }
}

// What may be picked in each state that can be reached. States are in order of their distance from
// the start, which is state 0.
pub fn picks_by_state(pool: Pool) -> List<List<Pick>> {
  var players = Map<Player, Bool>(), states = List<List<Pick>>()
  players[Player { recent: [], drawn: List.filled(pool.clips.size, 0) }] = true
  while states.size < players.size {
    player = copy players.key_at(states.size)
    var ban: Int = pool.rule.ban
    var odds = List.filled_by(pool.clips.size, clip => player.odds(pool, clip, ban))
    while pool.rule.is_soft and odds.sum() == 0 {
      ban -= 1
      odds = List.filled_by(pool.clips.size, clip => player.odds(pool, clip, ban))
    }

    var picks = List<Pick>()
    for clip, own in odds {
      if own == 0 { continue }
      next = players.position_or_insert(player.after(pool, clip), true)
      picks.push(Pick {
        clip,
        odds: own,
        all_odds: odds.sum(),
        next,
        gave_way: ban < pool.rule.ban,
      })
    }

    states.push(picks)
  }

  states
}

// The fewest plays that leave nothing to pick, if any do.
pub fn plays_to_dead_end(states: [List<Pick>]) -> Int? {
  var distances: List<Int> = [0]
  for state, picks in states {
    if picks.is_empty() { return distances[state] }
    for pick in picks {
      if pick.next == distances.size { distances.push(distances[state] + 1) }
    }
  }

  none
}

// The long-run chance of each state, in floats, which can take more states than exact_model.tests.
// Staying put half of the time smooths out the bag's cycle.
pub fn long_run(states: [List<Pick>]) -> List<F64> {
  var chances = List.filled(states.size, 0.0)
  chances[0] = 1.0
  loop {
    var next = chances.map(chance => chance / 2.0)
    for state, picks in states {
      for pick in picks { next[pick.next] += chances[state] / 2.0 * pick.chance() }
    }

    change = List.filled_by(states.size, state => (next[state] - chances[state]).abs()).sum()
    if change < 1e-13 { return next }
    chances = next
  }
}

// At each gap from 0 to `horizon`, the chance that a play is this sound and has that gap after it.
pub fn gap_chances(
  pool: Pool,
  states: [List<Pick>],
  chances: [F64],
  sound: Int,
  horizon: Int,
) -> List<F64> {
  var by_gap = List<F64>(), current = copy chances
  for gap in 0..=horizon {
    var next = List.filled(states.size, 0.0), ended = 0.0
    for state, picks in states {
      for pick in picks {
        // The first play opens the gap, and the sound's next play ends it.
        is_heard = pool.clips[pick.clip].sound == sound
        chance = current[state] * pick.chance()
        if is_heard == (gap == 0) { next[pick.next] += chance } else if is_heard { ended += chance }
      }
    }

    by_gap.push(ended)
    current = next
  }

  by_gap
}
