// A rule's memory states as a Markov chain, in which one sound is followed.
import big { Nat }
import ./fraction { Fraction, divide_exactly, nat }
import ./memory { Memory, TooManyStates }
import ./pool { Rule }

// Its chance is its tickets over those of its state. `is_heard` if it plays the followed sound.
pub data Move { to: Size, tickets: Int, is_heard: Bool }

// `drawn` counts the plays since the latest reshuffle. `gives_way` if its moves need a shorter ban.
pub data State { moves: List<Move>, tickets: Nat, drawn: Size, gives_way: Bool }

// State 0 is the fresh start.
pub data Chain { states: List<State> }

// The chance of being in each state is its part over the whole. States with no chance are left out.
pub data Spread { parts: Map<Size, Nat>, whole: Nat }

// Follows the sound whose units are at `followed` in `weights`. The rule mustn't have a dead end.
pub fn Chain.explore(weights: [Int], followed: [Size], rule: Rule, max_states: Int) -> Chain {
  var seen = Map<Memory, Bool>(), states = List<State>()
  seen[Memory.start(weights, at => if followed.any(unit => unit == at) { Size(0) } else { none })] =
    true
  while states.size < seen.size {
    if seen.size > max_states { fail TooManyStates {} }
    current = copy seen.key_at(states.size)
    moves = current.choices(rule).map(choice => Move {
      to: seen.position_or_insert(current.after(rule, choice.group), true),
      tickets: choice.tickets,
      is_heard: current.groups[choice.group].sound.tag is not none,
    })

    if moves.is_empty() { panic("a rule with a dead end should have been rejected") }
    tickets = nat(moves.sum(move => move.tickets))
    states.push(State {
      moves,
      tickets,
      drawn: current.drawn(),
      gives_way: current.slack(rule) > 0,
    })
  }

  Chain { states }
}

// Makes one play. The chance that goes along a move that fails `is_kept` is dropped.
pub fn Chain.step(self, spread: Spread, is_kept: fn(Move) -> Bool) -> Spread {
  // Scaling by a multiple of every state's tickets keeps the parts whole.
  var counts = Set<Nat>(), scale = nat(1)
  for state, _ in spread.parts {
    tickets = @states[state].tickets
    if not counts.has(tickets) {
      counts.add(tickets)
      scale = fraction.least_common_multiple(scale, tickets)
    }
  }

  var next = Spread { parts: Map(), whole: spread.whole.mul(scale) }
  for state, part in spread.parts {
    per_ticket = part.mul(divide_exactly(scale, @states[state].tickets))
    for move in @states[state].moves {
      if is_kept(move) { next.add(move.to, per_ticket.mul(nat(move.tickets))) }
    }
  }

  next
}

// The chance that the next play needs a shorter ban.
pub fn Chain.chance_of_giving_way(self, spread: Spread) -> Fraction {
  parts =
    spread.parts.filter_map((state, part) => if @states[state].gives_way { part } else { none })
  Fraction.of(fraction.sum(parts), spread.whole)
}

pub fn Spread.certain(state: Size) -> Spread {
  Spread { parts: Map.of_pairs([(state, nat(1))]), whole: nat(1) }
}

// The spread in these proportions whose chances total one.
pub fn Spread.in_proportion(parts: Map<Size, Nat>) -> Spread {
  reduced = fraction.without_common_factor(parts.values())
  var spread = Spread { parts: Map(), whole: fraction.sum(reduced) }
  for at, part in reduced { spread.add(parts.key_at(at), part) }
  spread
}

pub fn Spread.add(edit self, state: Size, take part: Nat) {
  if part.is_zero() { return }
  if edit @parts.get(state) is some(held) { held = held.add(part) } else { @parts[state] = part }
}

// The chance of being in any state at all.
pub fn Spread.total(self) -> Fraction { Fraction.of(fraction.sum(@parts.values()), @whole) }
