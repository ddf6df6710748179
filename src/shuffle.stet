// Counts one sound's repeats among plays that come in random order, without following the plays.
//
// A sound's *reach* is the number of coming plays on which it would be a repeat. That's `within`
// just after it's heard, and each other play takes one off, down to 0.
import big { Nat }
import ./fraction { Fraction, difference, divide_exactly, nat }

// Some plays in random order, of which `copies` are the sound. Its chances are parts of `whole`.
//
// The copies cut the other plays into runs that all have the same chances. So the wait for the
// first copy also stands for each gap between two, and for the plays since the last.
pub type Shuffle {
  copies: Int,
  whole: Nat,
  heard: List<Nat>,  // The chance that it's in the first 0 plays, the first 1, and so to `within`.
}

// A multiple of the bottoms of all those chances, for a sound with up to this many copies.
pub fn common_whole(plays: Int, copies: Int, within: Int) -> Nat {
  var product = nat(1)
  for drawn in 0..min(plays, min(copies, within)) { product = product.mul(nat(plays - drawn)) }
  product
}

// `whole` is any multiple of `common_whole`.
pub fn Shuffle.new(plays: Int, copies: Int, within: Int, take whole: Nat) -> Shuffle {
  require 1 <= copies <= plays

  var so_far = nat(0), heard: List<Nat> = [nat(0)]
  for drawn in 0..within {
    if drawn < plays {
      unheard = difference(whole, so_far)
      so_far = so_far.add(divide_exactly(unheard.mul(nat(copies)), nat(plays - drawn)))
    }

    heard.push(so_far)
  }

  Shuffle { copies, whole, heard }
}

// The repeats to expect among these plays, in parts of the whole, if they begin with this reach.
pub fn Shuffle.repeats(self, reach: Int) -> Nat {
  @heard[reach].add(@heard[@heard.size - 1].mul(nat(@copies - 1)))
}

// The average of `value` over the reach that these plays leave, times the whole.
pub fn Shuffle.average(self, value: fn(Int) -> Nat) -> Nat {
  within = @heard.size - 1
  var sum = difference(@whole, @heard[within]).mul(value(0))
  for since in 0..within {
    chance = difference(@heard[since + 1], @heard[since])
    if not chance.is_zero() { sum = sum.add(chance.mul(value(within - since))) }
  }

  sum
}

// The repeats that a sound has in each bag, on average, if nothing is banned.
pub fn repeats_per_bag(bag_size: Int, copies: Int, within: Int) -> Fraction {
  bag = Shuffle(bag_size, copies, within, common_whole(bag_size, copies, within))
  Fraction.of(bag.average(reach => bag.repeats(reach)), bag.whole.mul(bag.whole))
}
