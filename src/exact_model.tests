// The long run of model.tests' states, in exact fractions. It calls none of the program's code but
// the arithmetic of fractions, which is proved.
import ./fraction { Fraction, ratio }
import ./model { Pick }
import ./pool { Pool }

const zero = ratio(0, 1)

fn chance_of(pick: Pick) -> Fraction { ratio(pick.odds, pick.all_odds) }

// The long-run chance of each state.
pub fn long_run(states: [List<Pick>]) -> List<Fraction> {
  // `into[to][from]` is the chance of a move. An extra, last state leads to the start.
  var into = List.filled(states.size + 1, Map<Int, Fraction>())
  var out_of = List.filled(states.size + 1, Set<Int>())
  into[0][states.size] = ratio(1, 1)
  out_of[states.size].add(0)
  for from, picks in states {
    for pick in picks {
      into[pick.next][from] = chance_of(pick).add(into[pick.next].get(from) else zero)
      out_of[from].add(pick.next)
    }
  }

  // Takes the states out one by one, and sends what went into each to where it went next. One that
  // has come to lead only to itself stays, for the set of states that play can't leave.
  var leaving = List.filled(states.size, zero)
  for state in reverse 0..states.size {
    into[state].swap_remove(state)
    onward = out_of[state].keys().filter(to => to != state).map(to => {
      (to, into[to].swap_remove(state) else panic("a move is lost"))
    })

    leaving[state] = fraction.total(onward.map(((_, chance)) => chance))
    if onward.is_empty() { continue }
    for from, entering in copy into[state] {
      part = entering.mul(leaving[state].inverse())
      out_of[from].swap_remove(state)
      for (to, chance) in onward {
        into[to][from] = part.mul(chance).add(into[to].get(from) else zero)
        out_of[from].add(to)
      }
    }
  }

  var chances = List.filled(states.size, zero)
  for stayed in 0..states.size {
    if not leaving[stayed].is_zero() { continue }
    var visits = List.filled(states.size + 1, zero)
    visits[stayed] = ratio(1, 1)
    for state in 0..states.size {
      if leaving[state].is_zero() { continue }
      inflow = fraction.total(into[state].map((from, chance) => visits[from].mul(chance)))
      visits[state] = inflow.mul(leaving[state].inverse())
    }

    scale = into[stayed][states.size].mul(fraction.total(visits).inverse())
    for state, edit chance in chances { chance = chance.add(visits[state].mul(scale)) }
  }

  if not fraction.total(chances).is_one() or play(states, chances, _ => true) != chances {
    panic("the model's own chances don't balance")
  }

  chances
}

// The chance of each state after one more play, counting only the clips that are kept.
fn play(states: [List<Pick>], chances: [Fraction], is_kept: fn(Int) -> Bool) -> List<Fraction> {
  var next = List.filled(states.size, zero)
  for state, picks in states {
    if chances[state].is_zero() { continue }
    for pick in picks {
      if is_kept(pick.clip) {
        next[pick.next] = next[pick.next].add(chances[state].mul(chance_of(pick)))
      }
    }
  }

  next
}

pub fn share(states: [List<Pick>], chances: [Fraction], clip: Int) -> Fraction {
  fraction.total(play(states, chances, played => played == clip))
}

// The part of all plays that need a shorter ban.
pub fn gives_way(states: [List<Pick>], chances: [Fraction]) -> Fraction {
  fraction.total(List.filled_by(states.size, state => {
    picks = states[state].filter(pick => pick.gave_way)
    chances[state].mul(fraction.total(picks.map(pick => chance_of(pick))))
  }))
}

// At each gap from 0 to `horizon`, the chance that a play is this sound and has that gap after it.
pub fn gap_chances(
  pool: Pool,
  states: [List<Pick>],
  chances: [Fraction],
  sound: Int,
  horizon: Int,
) -> List<Fraction> {
  var by_gap: List<Fraction> = [zero]
  var open = play(states, chances, clip => pool.clips[clip].sound == sound)
  for _ in 0..horizon {
    by_gap.push(fraction.total(play(states, open, clip => pool.clips[clip].sound == sound)))
    open = play(states, open, clip => pool.clips[clip].sound != sound)
  }

  by_gap
}

// At each gap from 0 to `horizon`, the chance that a play of any sound has that gap after it.
pub fn all_gap_chances(
  pool: Pool,
  states: [List<Pick>],
  chances: [Fraction],
  horizon: Int,
) -> List<Fraction> {
  sounds = Set.of(pool.clips.map(clip => clip.sound))
  by_sound = sounds.map(sound => gap_chances(pool, states, chances, sound, horizon))
  List.filled_by(horizon + 1, gap => fraction.total(by_sound.map(by_gap => copy by_gap[gap])))
}

// The long-run chances in each pattern that the first plays can lock a session into.
pub fn sessions(states: [List<Pick>]) -> List<List<Fraction>> {
  chances = long_run(states)
  var found = List<List<Fraction>>()
  for start, chance in chances {
    if chance.is_zero() or found.any(session => not session[start].is_zero()) { continue }

    var reached = Set.of([start]), waiting: List<Int> = [start]
    while waiting.pop() is some(state) {
      for pick in states[state] {
        if not reached.has(pick.next) { waiting.push(pick.next) }
        reached.add(pick.next)
      }
    }

    scale = fraction.total(reached.map(state => copy chances[state])).inverse()
    found.push(List.filled_by(states.size, state => {
      if reached.has(state) { chances[state].mul(scale) } else { zero }
    }))
  }

  found
}
