// A rule's memory states as a Markov chain, in which one sound is followed.
import big { Nat }
import ./fraction { Fraction, divide_exactly, nat }
import ./memory { Memory, TooManyStates }
import ./pool { Rule }

// A way from one state to the next. Its chance is its tickets over those of its state.
pub trait Edge {
  destination(self) -> Size
  times_tickets(self, part: Nat) -> Nat
}

// The edge for one play. `is_heard` if it plays the followed sound.
pub data Move { to: Size, tickets: Int, is_heard: Bool }

pub Move is Edge {
  fn destination(self) -> Size { @to }
  fn times_tickets(self, part: Nat) -> Nat { part.mul(nat(@tickets)) }
}

// `turn` counts the edges that were taken since the latest reshuffle. `gives_way` if the next play
// needs a shorter ban.
pub data State<E: Edge> { edges: List<E>, tickets: Nat, turn: Size, gives_way: Bool = false }

// State 0 is the fresh start.
pub data Chain<E: Edge> { states: List<State<E>> }

// The memories that have been reached, in the order of their states.
pub type Reached { memories: Map<Memory, Bool> }

// The number of this memory's state, which is explored later if it's new.
pub fn Reached.number(edit self, take memory: Memory) -> Size {
  @memories.position_or_insert(memory, true)
}

// The chance of being in each state is its part over the whole. States with no chance are left out.
pub data Spread { parts: Map<Size, Nat>, whole: Nat }

// Follows the sound whose units are at `followed` in `weights`, from a fresh start. `state_of` says
// where each memory leads.
pub fn explore<E: Edge + Owned, F>(
  weights: [Int],
  followed: [Size],
  max_states: Int,
  state_of: fn(Memory, edit Reached) -> State<E> fails F,
) -> Chain<E> {
  start = Memory.start(weights, at => if followed.any(unit => unit == at) { Size(0) } else { none })
  var reached = Reached { memories: Map.of_pairs([(start, true)]) }, states = List<State<E>>()
  while states.size < reached.memories.size {
    if reached.memories.size > max_states { fail TooManyStates {} }
    current = copy reached.memories.key_at(states.size)
    states.push(state_of(current, edit reached))
  }

  Chain { states }
}

// The chain with a move for every play. The rule mustn't have a dead end.
pub fn play_by_play(weights: [Int], followed: [Size], rule: Rule, max_states: Int) -> Chain<Move> {
  explore(weights, followed, max_states, (current, edit reached) => {
    playing(current, rule, edit reached)
  })
}

// The state with a move for each choice that this memory has.
pub fn playing(current: Memory, rule: Rule, edit reached: Reached) -> State<Move> {
  moves = current.choices(rule).map(choice => Move {
    to: reached.number(current.after(rule, choice.group)),
    tickets: choice.tickets,
    is_heard: current.groups[choice.group].unit.tag is not none,
  })

  if moves.is_empty() { panic("a rule with a dead end should have been rejected") }
  tickets = nat(moves.sum(move => move.tickets))
  State { edges: moves, tickets, turn: current.drawn(), gives_way: current.slack(rule) > 0 }
}

// The states at each of a bag's turns.
pub fn Chain.by_turn(self) -> List<List<Size>> {
  var by_turn = List<List<Size>>()
  for at, state in @states {
    by_turn.grow_to(state.turn + 1, [])
    by_turn[state.turn].push(at)
  }

  by_turn
}

// The least multiple of all these states' tickets.
pub fn Chain.common_tickets(self, states: [Size]) -> Nat {
  var counts = Set<Nat>(), multiple = nat(1)
  for state in states {
    tickets = @states[state].tickets
    if not counts.has(tickets) {
      counts.add(tickets)
      multiple = fraction.least_common_multiple(multiple, tickets)
    }
  }

  multiple
}

// Takes one turn. The chance that goes along an edge that fails `is_kept` is dropped.
pub fn Chain.step(self, spread: Spread, is_kept: fn(E) -> Bool) -> Spread {
  // Scaling by a multiple of every state's tickets keeps the parts whole.
  scale = @common_tickets(spread.parts.keys())
  var next = Spread { parts: Map(), whole: spread.whole.mul(scale) }
  for state, part in spread.parts {
    per_ticket = part.mul(divide_exactly(scale, @states[state].tickets))
    for edge in @states[state].edges {
      if is_kept(edge) { next.add(edge.destination(), edge.times_tickets(per_ticket)) }
    }
  }

  next
}

// The chance that the next play needs a shorter ban.
pub fn Chain.chance_of_giving_way(self, spread: Spread) -> Fraction {
  parts =
    spread.parts.filter_map((state, part) => if @states[state].gives_way { part } else { none })
  Fraction.of(fraction.sum(parts), spread.whole)
}

pub fn Spread.certain(state: Size) -> Spread {
  Spread { parts: Map.of_pairs([(state, nat(1))]), whole: nat(1) }
}

// The spread in these proportions whose chances total one.
pub fn Spread.in_proportion(parts: Map<Size, Nat>) -> Spread {
  reduced = fraction.without_common_factor(parts.values())
  var spread = Spread { parts: Map(), whole: fraction.sum(reduced) }
  for at, part in reduced { spread.add(parts.key_at(at), part) }
  spread
}

pub fn Spread.add(edit self, state: Size, take part: Nat) {
  if part.is_zero() { return }
  if edit @parts.get(state) is some(held) { held = held.add(part) } else { @parts[state] = part }
}

// The chance of being in any state at all.
pub fn Spread.total(self) -> Fraction { Fraction.of(fraction.sum(@parts.values()), @whole) }
