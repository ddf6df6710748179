// A rule's memory states as a Markov chain, in which one sound is followed.
import big { Nat }
import ./fraction { Fraction, divide_exactly, nat }
import ./memory { Memory, TooManyStates }
import ./pool { Plays, Rule }

// Its chance is its tickets over those of its state. `is_heard` if it plays the followed sound.
pub data Move { to: Size, tickets: Int, is_heard: Bool }

// Many plays made as one move. `heard` of them are the followed sound.
pub data Leap { to: Size, tickets: Nat, heard: Int }

// A state has moves or leaps, and `turn` counts those that were made since the latest reshuffle.
// `gives_way` if its moves need a shorter ban.
pub data State {
  moves: List<Move> = [],
  leaps: List<Leap> = [],
  tickets: Nat,
  turn: Size,
  gives_way: Bool = false,
}

// State 0 is the fresh start.
pub data Chain { states: List<State> }

// The chance of being in each state is its part over the whole. States with no chance are left out.
pub data Spread { parts: Map<Size, Nat>, whole: Nat }

// Follows the sound whose units are at `followed` in `weights`. The rule mustn't have a dead end.
pub fn Chain.explore(weights: [Int], followed: [Size], rule: Rule, max_states: Int) -> Chain {
  var seen = only_the_start(weights, followed), states = List<State>()
  while states.size < seen.size {
    if seen.size > max_states { fail TooManyStates {} }
    current = copy seen.key_at(states.size)
    states.push(playing(current, current.drawn(), rule, edit seen))
  }

  Chain { states }
}

// The same under a seam, with one leap from each bag's first `ban` plays to its last `ban` plays.
// There has to be a play between those. It's none if there would be more leaps than `max_states`.
pub fn Chain.explore_seam(weights: [Int], followed: [Size], ban: Plays, max_states: Int) -> Chain? {
  rule = Rule { method: :seam, ban }
  middle = weights.sum() - 2 * ban
  var seen = only_the_start(weights, followed), states = List<State>()
  while states.size < seen.size {
    if seen.size > max_states { fail TooManyStates {} }
    current = copy seen.key_at(states.size)
    drawn = current.drawn()
    state = if drawn == ban {
      leaping(current, ban, edit seen)
    } else {
      playing(current, if drawn < ban { drawn } else { drawn - middle + 1 }, rule, edit seen)
    }

    // There are about as many states to leap from as to.
    if state.leaps.size * state.leaps.size > max_states { return none }
    states.push(state)
  }

  Chain { states }
}

fn only_the_start(weights: [Int], followed: [Size]) -> Map<Memory, Bool> {
  start = Memory.start(weights, at => if followed.any(unit => unit == at) { Size(0) } else { none })
  Map.of_pairs([(start, true)])
}

fn playing(current: Memory, turn: Size, rule: Rule, edit seen: Map<Memory, Bool>) -> State {
  moves = current.choices(rule).map(choice => Move {
    to: seen.position_or_insert(current.after(rule, choice.group), true),
    tickets: choice.tickets,
    is_heard: current.groups[choice.group].unit.tag is not none,
  })

  if moves.is_empty() { panic("a rule with a dead end should have been rejected") }
  tickets = nat(moves.sum(move => move.tickets))
  State { moves, tickets, turn, gives_way: current.slack(rule) > 0 }
}

fn leaping(current: Memory, ban: Plays, edit seen: Map<Memory, Bool>) -> State {
  before = current.tagged_left()
  leaps = current.down_to(ban).map((next, ways) => Leap {
    to: seen.position_or_insert(next, true),
    tickets: ways,
    heard: before - next.tagged_left(),
  })

  tickets = fraction.sum(leaps.map(leap => leap.tickets))
  State { leaps, tickets, turn: ban }
}

// The states at each of a bag's turns.
pub fn Chain.by_turn(self) -> List<List<Size>> {
  var by_turn = List<List<Size>>()
  for at, state in @states {
    by_turn.grow_to(state.turn + 1, [])
    by_turn[state.turn].push(at)
  }

  by_turn
}

// The least multiple of all these states' tickets.
pub fn Chain.common_tickets(self, states: [Size]) -> Nat {
  var counts = Set<Nat>(), multiple = nat(1)
  for state in states {
    tickets = @states[state].tickets
    if not counts.has(tickets) {
      counts.add(tickets)
      multiple = fraction.least_common_multiple(multiple, tickets)
    }
  }

  multiple
}

// Takes one turn. The chance that goes along a move that fails `is_kept` is dropped.
pub fn Chain.step(self, spread: Spread, is_kept: fn(Move) -> Bool) -> Spread {
  // Scaling by a multiple of every state's tickets keeps the parts whole.
  scale = @common_tickets(spread.parts.keys())
  var next = Spread { parts: Map(), whole: spread.whole.mul(scale) }
  for state, part in spread.parts {
    per_ticket = part.mul(divide_exactly(scale, @states[state].tickets))
    for move in @states[state].moves {
      if is_kept(move) { next.add(move.to, per_ticket.mul(nat(move.tickets))) }
    }

    for leap in @states[state].leaps { next.add(leap.to, per_ticket.mul(leap.tickets)) }
  }

  next
}

// The chance that the next play needs a shorter ban.
pub fn Chain.chance_of_giving_way(self, spread: Spread) -> Fraction {
  parts =
    spread.parts.filter_map((state, part) => if @states[state].gives_way { part } else { none })
  Fraction.of(fraction.sum(parts), spread.whole)
}

pub fn Spread.certain(state: Size) -> Spread {
  Spread { parts: Map.of_pairs([(state, nat(1))]), whole: nat(1) }
}

// The spread in these proportions whose chances total one.
pub fn Spread.in_proportion(parts: Map<Size, Nat>) -> Spread {
  reduced = fraction.without_common_factor(parts.values())
  var spread = Spread { parts: Map(), whole: fraction.sum(reduced) }
  for at, part in reduced { spread.add(parts.key_at(at), part) }
  spread
}

pub fn Spread.add(edit self, state: Size, take part: Nat) {
  if part.is_zero() { return }
  if edit @parts.get(state) is some(held) { held = held.add(part) } else { @parts[state] = part }
}

// The chance of being in any state at all.
pub fn Spread.total(self) -> Fraction { Fraction.of(fraction.sum(@parts.values()), @whole) }
