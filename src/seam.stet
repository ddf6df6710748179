// Counts one sound's repeats under a seam, in a time that hardly depends on the size of the bag.
//
// Only a bag's first `ban` plays can be banned, and only its last `ban` plays ban anything. So just
// those are followed one by one, and the middle is counted as a shuffle. shuffle.stet says what a
// sound's *reach* is.
import big { Nat }
import ./chain { Chain, Edge, Move, Reached, State }
import ./fraction { Fraction, difference, divide_exactly, nat }
import ./memory { Memory }
import ./pool { Plays, Rule }
import ./shuffle { Shuffle }
import ./steady

// A bag's ends are played a move at a time, and its whole middle is one leap.
type Stride = move(Move) | leap(Leap)

// `heard` of its plays are the followed sound.
data Leap { to: Size, tickets: Nat, heard: Int }

Stride is Edge {
  fn destination(self) -> Size {
    match self {
      :move(move) => move.to
      :leap(leap) => leap.to
    }
  }

  fn times_tickets(self, part: Nat) -> Nat {
    match self {
      :move(move) => move.times_tickets(part)
      :leap(leap) => part.mul(leap.tickets)
    }
  }
}

// The middle of a bag has more ways to go than the limit on states.
pub data TooManyLeaps {}

// For each state that a bag can start in, `parts` has the repeats to expect in the bag after it.
// The bag between is sure to play the sound, so nothing earlier matters to its reach.
pub type Seam { chain: Chain<Stride>, parts: Map<Size, Nat>, whole: Nat }

// Follows the sound whose units are at `units` in `weights`. There have to be more units than the
// ban, and more copies than twice the ban.
pub fn Seam.explore(
  weights: [Int],
  units: [Size],
  ban: Plays,
  within: Int,
  max_states: Int,
) -> Seam {
  ends = explore_ends(weights, units, ban, max_states)
  middle = weights.sum() - 2 * ban
  copies = units.sum(unit => weights[unit])

  // This whole can be divided exactly by every number of tickets along the way through two bags.
  by_turn = ends.by_turn()
  var one_bag = shuffle.common_whole(middle, copies, within)
  for states in by_turn { one_bag = one_bag.mul(ends.common_tickets(states)) }
  whole = one_bag.mul(one_bag)

  var shuffles = Map<Int, Shuffle>()
  for heard in max(copies - 2 * ban, 1)..=min(copies, middle) {
    shuffles[heard] = Shuffle(middle, heard, within, whole)
  }

  counter = Counter { chain: ends, middle, within, whole, shuffles }
  var known = Known {}
  parts = Map.of(by_turn[0], state => {
    (state, counter.expected(edit known, Point { state, bags_left: 2, reach: 0 }))
  })

  Seam { chain: ends, parts, whole }
}

// The chain that leaps from each bag's first `ban` plays to its last `ban` plays.
fn explore_ends(weights: [Int], followed: [Size], ban: Plays, max_states: Int) -> Chain<Stride> {
  rule = Rule { method: :seam, ban }
  middle = weights.sum() - 2 * ban
  chain.explore(weights, followed, max_states, (current, edit reached) => {
    drawn = current.drawn()
    if drawn == ban { return leaping(current, ban, max_states, edit reached) }

    State { edges, tickets, .. } = chain.playing(current, rule, edit reached)
    State {
      edges: edges.map(move => Stride.move(move)),
      tickets,
      turn: if drawn < ban { drawn } else { drawn - middle + 1 },
    }
  })
}

fn leaping(current: Memory, ban: Plays, max_states: Int, edit reached: Reached) -> State<Stride> {
  landings = current.down_to(ban)

  // There are about as many states to leap from as to.
  if landings.size * landings.size > max_states { fail TooManyLeaps {} }

  before = current.tagged_left()
  leaps = landings.map((next, ways) => Stride.leap(Leap {
    to: reached.number(next),
    tickets: ways,
    heard: before - next.tagged_left(),
  }))

  State { edges: leaps, tickets: fraction.sum(landings.values()), turn: ban }
}

// `shuffles` has the middle of a bag, for each number of the sound's copies that it can hold.
type Counter {
  chain: read Chain<Stride>,
  middle: Int,
  within: Int,
  whole: Nat,
  shuffles: Map<Int, Shuffle>,
}

// Only the repeats in the last bag are counted.
data Point { state: Size, bags_left: Int, reach: Int }

// What's been worked out: from each point, and after each leap that plays the sound.
data Known { from_point: Map<Point, Nat> = Map(), after_leap: Map<(Size, Int, Int), Nat> = Map() }

// The repeats to expect from this point on, in parts of the whole.
fn Counter.expected(self, edit known: Known, from: Point) -> Nat {
  if from.bags_left == 0 { return nat(0) }
  if known.from_point.get(from) is some(found) { return found }

  state = @chain.states[from.state]
  var sum = nat(0)
  for stride in state.edges {
    along = match stride {
      :move(move) => @along_move(edit known, from, move)
      :leap(leap) => @along_leap(edit known, from, leap)
    }

    sum = sum.add(stride.times_tickets(along))
  }

  average = divide_exactly(sum, state.tickets)
  known.from_point[from] = copy average
  average
}

// The same, if this move is the one that's made.
fn Counter.along_move(self, edit known: Known, from: Point, move: Move) -> Nat {
  after = @expected(edit known, Point {
    state: move.to,
    bags_left: from.bags_left - Int(@chain.states[move.to].turn == 0),
    reach: if move.is_heard { @within } else { max(from.reach - 1, 0) },
  })

  if move.is_heard and from.reach > 0 and from.bags_left == 1 { after.add(@whole) } else { after }
}

// The same, if this leap is the one that's made.
fn Counter.along_leap(self, edit known: Known, from: Point, leap: Leap) -> Nat {
  to = Point { ..from, state: leap.to, reach: max(from.reach - @middle, 0) }
  if leap.heard == 0 { return @expected(edit known, to) }

  middle = @shuffles[leap.heard]
  key = (leap.to, leap.heard, from.bags_left)
  if not known.after_leap.has(key) {
    sum = middle.average(reach => @expected(edit known, Point { ..to, reach }))
    known.after_leap[key] = divide_exactly(sum, @whole)
  }

  after = known.after_leap[key]
  if from.bags_left == 1 { after.add(middle.repeats(from.reach)) } else { after }
}

// The sound has at least this many repeats in each bag, on average. A bag hardly depends on how the
// one before it started, so this is close.
pub fn Seam.least_per_bag(self) -> Fraction { Fraction.of(@least_part(), @whole) }

// How many more than that it has. This needs the long run, which takes far longer to find.
pub fn Seam.rest_per_bag(self) -> Fraction {
  long_run = steady.for_bag(@chain)
  least = @least_part()
  chances = @parts.map((state, _) => long_run.parts.get(state) else nat(0))
  rests = List.filled_by(@parts.size, at => difference(@parts.value_at(at), least).mul(chances[at]))
  Fraction.of(fraction.sum(rests), fraction.sum(chances).mul(@whole))
}

fn Seam.least_part(self) -> Nat {
  var least = copy @parts.value_at(0)
  for _, part in @parts {
    if part.compare(least) < 0 { least = part }
  }

  least
}
