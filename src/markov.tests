fn from_first_state(tickets: [List<Int>]) -> List<Nat> {
  start = List.filled_by(tickets.size, state => fraction.nat(Int(state == 0)))
  long_run(start, tickets.map(row => row.map(count => fraction.nat(count))))
}

fn solved(tickets: [List<Int>]) -> Text {
  parts = from_first_state(tickets)
  parts.map(part => part.decimal()).join(":")
}

expect solved([[7]]) == "1"
expect solved([[1, 1], [1, 3]]) == "1:2"
expect solved([[0, 5, 0], [0, 0, 2], [9, 0, 0]]) == "1:1:1"

test "a state that's never seen again has no share" {
  expect solved([[3, 1, 0], [0, 0, 1], [0, 1, 1]]) == "0:1:2"
}

test "closed sets count by the chance of ending up in each" {
  // One time in four it stays in state 1, and otherwise it swings between 2 and 3.
  expect solved([[2, 1, 3, 0], [0, 1, 0, 0], [0, 0, 0, 1], [0, 0, 1, 0]]) == "0:2:3:3"
}

test "the start decides between closed sets" {
  (zero, one, two) = (fraction.nat(0), fraction.nat(1), fraction.nat(2))
  expect long_run([two, one], [[one, zero], [zero, two]]) == [two, one]
}

type State = Int where 0 <= it < 5
type Tickets = Int where 1 <= it <= 3

test "matches a long run in floats" (moves: List<(State, State, Tickets)>) {
  var tickets = List.filled(5, List.filled(5, 0))
  for (from, to, count) in moves { tickets[from][to] = count }
  for state, edit row in tickets {
    if row.sum() == 0 { row[state] = 1 }
  }

  // Staying put half of the time keeps the shares, and smooths out any cycle.
  var chances: List<F64> = [1.0, 0.0, 0.0, 0.0, 0.0]
  for _ in 0..20_000 {
    var next = chances.map(chance => chance / 2.0)
    for from, row in tickets {
      for to, count in row {
        next[to] += chances[from] / 2.0 * F64(count) / F64(row.sum())
      }
    }

    chances = next
  }

  parts = from_first_state(tickets)
  whole = fraction.sum(parts).to_integer()
  for state, part in parts {
    share = part.to_integer().divide_to_float(whole) else panic("the parts are all zero")
    expect (share - chances[state]).abs() < 1e-9
  }
}
