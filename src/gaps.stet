// How often one sound is played, and how soon it comes back. A *gap* is the number of plays from
// one hearing to the next, so it's 1 for a sound that's played twice running.
import graph { Graph }
import ./chain { Chain, Move, Spread }
import ./fraction { Fraction }
import ./pool { Rule }
import ./steady

// All of these are for the long run.
pub type Gaps {
  pub readonly share: Fraction,  // The part of all plays that are this sound.
  pub readonly shortest: Int,
  pub readonly longest: Int?,  // This is none if a gap can be any length.
  // The part of all plays, of any sound, that need a shorter ban.
  pub readonly gives_way: Fraction,
  at_most: List<Fraction>,  // `within` of each number, until the horizon or the longest gap.
}

// Solves the sound whose units are at `units` in `weights`, for gaps of up to `horizon`. The rule
// mustn't have a dead end.
pub fn solve(weights: [Int], units: [Size], rule: Rule, horizon: Int, max_states: Int) -> Gaps {
  // With no ban, the other sounds only matter by their total weight, and merging them saves states.
  own = units.sum(unit => weights[unit])
  rest = weights.sum() - own
  explored = if rule.ban == 0 and rest > 0 {
    chain.play_by_play([own, rest], [0], rule, max_states)
  } else {
    chain.play_by_play(weights, units, rule, max_states)
  }

  long_run = steady.solve(explored, rule, weights)
  just_heard = explored.step(long_run, move => move.is_heard)
  starts = just_heard.parts.keys()
  silence = silent_moves(explored, starts)
  Gaps {
    share: just_heard.total(),
    shortest: shortest_gap(explored, silence),
    longest: longest_gap(silence),
    gives_way: explored.chance_of_giving_way(long_run),
    at_most: chances_within(explored, Spread.in_proportion(just_heard.parts), horizon),
  }
}

pub fn Gaps.average(self) -> Fraction { @share.inverse() }

// The part of its gaps that are at most `plays`, up to the horizon.
pub fn Gaps.within(self, plays: Int) -> Fraction {
  last = @at_most.size - 1
  @at_most[if @at_most[last].is_one() { min(plays, last) } else { plays }]
}

// Plays on from just after the sound, and drops whatever chance plays it again, until none is left.
fn chances_within(explored: Chain<Move>, take just_heard: Spread, horizon: Int) -> List<Fraction> {
  var unheard = just_heard, within: List<Fraction> = [fraction.ratio(0, 1)]
  while within.size <= horizon and not unheard.parts.is_empty() {
    unheard = explored.step(unheard, move => not move.is_heard)
    within.push(fraction.ratio(1, 1).sub(unheard.total()))
  }

  within
}

// The moves that can be made during a gap. An extra, last node stands for the play that opens the
// gap, and leads to each of `starts`. So a path from it has as many edges as its gap has plays.
fn silent_moves(explored: Chain<Move>, starts: [Size]) -> Graph {
  var successors = explored.states.map(state => {
    state.edges.filter(move => not move.is_heard).map(move => Int(move.to))
  })

  successors.push(starts.map(state => Int(state)))
  everything = Graph.of_lists(successors)
  is_reached = everything.reached([explored.states.size])
  everything.filter_edges((from, _) => is_reached[from])
}

fn shortest_gap(explored: Chain<Move>, silence: Graph) -> Int {
  path = silence.shortest_path(explored.states.size, state => {
    explored.states[state].edges.any(move => move.is_heard)
  })

  (path else panic("a sound is never played again")).size - 1
}

fn longest_gap(silence: Graph) -> Int? {
  order = silence.reverse_toposort() catch _ { return none }
  var longest = List.filled(silence.node_count, 0)
  for node in order {
    for next in silence.successors(node) { longest[node] = max(longest[node], longest[next] + 1) }
  }

  longest[silence.node_count - 1]
}
