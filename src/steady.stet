// Finds how much of the time a rule spends in each memory state, in the long run.
import big { Nat }
import ./chain { Chain, Spread }
import ./fraction { divide_exactly, nat }
import ./markov
import ./pool { Rule }

// `bag_size` is the total of all weights.
pub fn solve(chain: Chain, rule: Rule, bag_size: Int) -> Spread {
  claim is_steady(chain, result)

  spread = if rule.uses_bag() { for_bag(chain, bag_size) } else { for_weighted(chain, rule.ban) }
  if not is_steady(chain, spread) { panic("the long-run chances don't balance") }
  spread
}

// Whether the chances total one, and a play leaves each of them exactly as it was.
pub fn is_steady(chain: Chain, spread: Spread) -> Bool {
  next = chain.step(spread, _ => true)
  scale = divide_exactly(next.whole, spread.whole)
  spread.total().is_one()
    and next.parts.size == spread.parts.size
    and spread.parts.all((state, part) => next.parts.get(state) == part.mul(scale))
}

// Weighted picks need no elimination. A row of banned sounds has a chance in proportion to the
// product of their weights, times the weight that's left eligible. Those products are the tickets
// along the first `ban` moves.
fn for_weighted(chain: Chain, ban: Int) -> Spread {
  var products = Spread.certain(0)
  for _ in 0..ban {
    var longer = Spread { parts: Map(), whole: nat(1) }
    for state, product in products.parts {
      for move in chain.states[state].moves { longer.add(move.to, product.mul(nat(move.tickets))) }
    }

    products = longer
  }

  Spread.in_proportion(
    Map.of_pairs(
      products.parts.map((state, product) => (state, product.mul(chain.states[state].tickets)))
    )
  )
}

// Every bag takes the same number of plays, so a state's share is its chance of coming up in a bag
// that starts from the long-run spread over the seam.
fn for_bag(chain: Chain, bag_size: Int) -> Spread {
  var positions = List<Spread>(), current = at_seam(chain, bag_size)
  for _ in 0..bag_size {
    next = chain.step(current, _ => true)
    positions.push(replace(edit current, next))
  }

  var parts = Map<Size, Nat>()
  for position in positions {
    scale = divide_exactly(current.whole, position.whole)
    for state, part in position.parts { parts[state] = part.mul(scale) }
  }

  Spread.in_proportion(parts)
}

// The long-run spread just after a reshuffle. Only a few states have a full bag, so the chain that
// goes from one reshuffle straight to the next is small enough to solve by elimination.
fn at_seam(chain: Chain, bag_size: Int) -> Spread {
  seams = List
    .filled_by(chain.states.size, state => Size(state))
    .filter(state => chain.states[state].is_bag_full)
  tickets = seams.map(from => {
    var spread = Spread.certain(from)
    for _ in 0..bag_size { spread = chain.step(spread, _ => true) }
    fraction.without_common_factor(seams.map(to => spread.parts.get(to) else nat(0)))
  })

  shares = markov.long_run(tickets)
  Spread.in_proportion(Map.of_pairs(List.filled_by(seams.size, at => (seams[at], shares[at]))))
}
