// Finds how much of the time a rule spends in each memory state, in the long run.
import big { Nat }
import ./chain { Chain, Edge, Move, Spread }
import ./fraction { divide_exactly, nat }
import ./markov
import ./pool { Rule }

// `weights` has the weight of each unit.
pub fn solve(chain: Chain<Move>, rule: Rule, weights: [Int]) -> Spread {
  claim is_steady(chain, result)

  if rule.uses_bag() { return for_bag(chain) }

  is_locked = rule.has_modifier() and rule.ban >= weights.size - 1
  checked(
    chain,
    if is_locked { for_locked_order(chain, weights.size) } else { for_weighted(chain, rule.ban) },
  )
}

pub fn for_bag<E: Edge>(chain: Chain<E>) -> Spread {
  claim is_steady(chain, result)

  by_turn = chain.by_turn()
  checked(chain, over_round(chain, at_narrowest(chain, by_turn), by_turn.size))
}

fn checked<E: Edge>(chain: Chain<E>, take spread: Spread) -> Spread {
  if not is_steady(chain, spread) { panic("the long-run chances don't balance") }
  spread
}

// Whether the chances total one, and a play leaves each of them exactly as it was.
pub fn is_steady<E: Edge>(chain: Chain<E>, spread: Spread) -> Bool {
  next = chain.step(spread, _ => true)
  scale = divide_exactly(next.whole, spread.whole)
  spread.total().is_one()
    and next.parts.size == spread.parts.size
    and spread.parts.all((state, part) => next.parts.get(state) == part.mul(scale))
}

// Weighted picks need no elimination. A row of banned units has a chance in proportion to the
// product of their weights, times the weight that's left eligible. Those products are the tickets
// along the first `ban` moves.
//
// If the ban locks an order, this counts all orders alike, though some are likelier. That only does
// where each sound is one unit, and so comes once a round in every order.
fn for_weighted(chain: Chain<Move>, ban: Int) -> Spread {
  var products = Spread.certain(0)
  for _ in 0..ban {
    var longer = Spread { parts: Map(), whole: nat(1) }
    for state, product in products.parts {
      for move in chain.states[state].edges { longer.add(move.to, product.mul(nat(move.tickets))) }
    }

    products = longer
  }

  Spread.in_proportion(
    Map.of_pairs(
      products.parts.map((state, product) => (state, product.mul(chain.states[state].tickets)))
    )
  )
}

// With all units but one banned, weighted picks repeat the order of their first round for ever.
// So they do under a longer ban that's soft, as it gives way to the unit that was heard longest
// ago.
fn for_locked_order(chain: Chain<Move>, units: Int) -> Spread {
  over_round(chain, after_plays(chain, 0, units), units)
}

// Where play goes in rounds of one length, such as bags, a state's share is its chance of coming up
// in that many plays, starting from the long-run spread at any one point in the round.
fn over_round<E: Edge>(chain: Chain<E>, take start: Spread, plays: Int) -> Spread {
  var positions = List<Spread>(), current = start
  for _ in 0..plays {
    next = chain.step(current, _ => true)
    positions.push(replace(edit current, next))
  }

  var round = Spread { parts: Map(), whole: nat(1) }
  for position in positions {
    scale = divide_exactly(current.whole, position.whole)
    for state, part in position.parts { round.add(state, part.mul(scale)) }
  }

  Spread.in_proportion(round.parts)
}

// The long-run spread at the point in the bag that has the fewest states. The chain that goes from
// there straight to the same point in the next bag is small enough to solve by elimination. Under a
// seam rule that's just after the bans end, which has far fewer states than the seam itself.
fn at_narrowest<E: Edge>(chain: Chain<E>, by_turn: [List<Size>]) -> Spread {
  turn = by_turn.find_min_by(states => states.size) else panic("a bag is empty")
  cut = by_turn[turn]

  shares = markov.long_run(
    odds_after(chain, 0, turn, cut),
    cut.map(from => odds_after(chain, from, by_turn.size, cut)),
  )
  Spread.in_proportion(Map.of_pairs(List.filled_by(cut.size, at => (cut[at], shares[at]))))
}

// The odds of being in each of `ends`, some plays after being in `from`.
fn odds_after<E: Edge>(chain: Chain<E>, from: Size, plays: Int, ends: [Size]) -> List<Nat> {
  spread = after_plays(chain, from, plays)
  fraction.without_common_factor(ends.map(end => spread.parts.get(end) else nat(0)))
}

fn after_plays<E: Edge>(chain: Chain<E>, from: Size, plays: Int) -> Spread {
  var spread = Spread.certain(from)
  for _ in 0..plays { spread = chain.step(spread, _ => true) }
  spread
}
