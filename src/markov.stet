// Solves a small Markov chain exactly, by eliminating its states one at a time.
//
// This is Grassmann, Taksar and Heyman's method, kept in whole numbers as Bareiss does: each round
// multiplies by its own pivot, and can then be divided exactly by the pivot before.
import big { Nat }
import ./fraction { divide_exactly }

// A state that was eliminated, and the tickets with which it led to other states at that time.
data Pivot { state: Size, outflow: Nat }

// Returns numbers in proportion to the long-run share of each state, given the odds of starting in
// each. The chance of a move is `tickets[from][to]` over the total of its row. A chain may have
// several closed sets of states, and each then counts by the chance of ending up in it.
pub fn long_run(start: [Nat], tickets: [List<Nat>]) -> List<Nat> {
  require start.size == tickets.size, every row in tickets { row.size == tickets.size }

  // The start is an extra row, which elimination turns into the odds of each closed set.
  size = tickets.size
  var rows = copy tickets
  rows.push(start)
  (pivots, anchors) = eliminate(edit rows)

  var parts = List.filled(size, Nat.zero()), scale = fraction.nat(1)
  for anchor in anchors {
    rates = substitute(rows, pivots, anchor)
    visits = List.filled_by(size, state => rates[state].mul(fraction.sum(tickets[state])))
    all_visits = fraction.sum(visits)
    odds = rows[size][anchor].mul(scale)
    for state, edit part in parts { part = part.mul(all_visits).add(visits[state].mul(odds)) }
    scale = scale.mul(all_visits)
  }

  fraction.without_common_factor(parts)
}

// Reroutes the moves into each state to wherever that state leads. What can't be eliminated is one
// *anchor* for each closed set, which by then leads only to itself.
fn eliminate(edit rows: List<List<Nat>>) -> (List<Pivot>, List<Size>) {
  size = rows.size - 1
  var pivots = List<Pivot>(), anchors = List<Size>(), divisor = fraction.nat(1)
  for state in 0..size {
    var others = copy anchors
    for later in state + 1..size { others.push(later) }

    outflow = fraction.sum(others.map(to => rows[state][to]))
    if outflow.is_zero() {
      anchors.push(state)
      continue
    }

    for from in state + 1..=size {
      for to in others {
        rerouted = rows[from][to].mul(outflow).add(rows[from][state].mul(rows[state][to]))
        rows[from][to] = divide_exactly(rerouted, divisor)
      }
    }

    pivots.push(Pivot { state, outflow })
    divisor = outflow
  }

  (pivots, anchors)
}

// Works back from an anchor to the rate at which each state of its closed set uses one ticket.
fn substitute(rows: [List<Nat>], pivots: [Pivot], anchor: Size) -> List<Nat> {
  var rates = List.filled(rows.size - 1, Nat.zero())

  // The last pivot is a determinant, and starting from it keeps every rate whole.
  rates[anchor] = if pivots.last() is some(last) { last.outflow } else { fraction.nat(1) }
  for pivot in reverse pivots {
    inflow =
      fraction.sum(List.filled_by(rates.size, from => rates[from].mul(rows[from][pivot.state])))
    rates[pivot.state] = divide_exactly(inflow, pivot.outflow)
  }

  rates
}
