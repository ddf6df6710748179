// Solves a whole pool, or rejects its rule.
import ./dead_end
import ./fraction { Fraction, paper_sum }
import ./gaps { Gaps }
import ./history
import ./kinds { Kinds }
import ./memory { TooManyStates }
import ./pool { Pool, is_well_formed }

// All of these are for the long run.
pub type Figures {
  pub readonly shares: List<Fraction>,  // The part of all plays that each clip has.
  kinds: Kinds,
  by_kind: List<Gaps>,
}
  // The shares total exactly one.
  claim paper_sum(@shares).top == paper_sum(@shares).bottom

// A rejection holds the clips that leave nothing to play, or none if it takes too many states to
// find them.
pub type Outcome = solved(Figures) | rejected(List<Size>?)

// Gaps are worked out as far as `horizon` plays.
pub fn analyze(pool: Pool, horizon: Int, max_states: Int) -> Outcome {
  proved require is_well_formed(pool.clips)

  // A rule is rejected just when it can leave nothing to play, and with a sequence that does.
  claim (succeeds and result is :rejected(_)) == history.can_get_stuck(pool)
  claim if succeeds and result is :rejected(some(plays)) { history.gets_stuck(pool, plays) }

  plays = dead_end.find(pool, max_states) catch TooManyStates(_) { return :rejected(none) }
  if plays is not none { return :rejected(plays) }
  :solved(solve(pool, horizon, max_states))
}

// The same, for a rule that's known to have no dead end.
pub fn solve(pool: Pool, horizon: Int, max_states: Int) -> Figures {
  proved require not history.can_get_stuck(pool)
  claim if succeeds { result.shares.size == pool.clips.size }

  kinds = Kinds.of(pool)
  weights = kinds.unit_weights
  by_kind = kinds.list.map(kind => gaps.solve(weights, kind.units, pool.rule, horizon, max_states))

  // Units of one weight have the same share.
  var unit_shares = Map<Int, Fraction>()
  for at, kind in kinds.list {
    if kind.units.size == 1 { unit_shares[kind.weight] = by_kind[at].share }
  }

  // A unit that's only part of a sound has to be followed on its own.
  for unit, weight in weights {
    if unit_shares.has(weight) { continue }
    unit_shares[weight] = gaps.solve(weights, [unit], pool.rule, 0, max_states).share
  }

  shares = List.filled_by(pool.clips.size, clip => {
    weight = weights[pool.unit(clip)]
    unit_shares[weight].mul(fraction.ratio(pool.clips[clip].weight, weight))
  })

  // Each weight was solved on its own and nothing is scaled to fit, so this is a real check.
  if not fraction.total(shares).is_one() { panic("the shares don't total one") }
  Figures { shares, kinds, by_kind }
}

// The gaps of each sound.
pub fn Figures.sounds(self) -> List<Gaps> { @kinds.of_sound.map(kind => @by_kind[kind]) }

// The part of all plays that need a shorter ban. Every sound's chain has the same.
pub fn Figures.gives_way(self) -> Fraction { @by_kind[0].gives_way }

// The part of all plays that repeat a sound from the last `plays` plays, up to the horizon.
pub fn Figures.repeats_within(self, plays: Int) -> Fraction {
  fraction.total(List.filled_by(@by_kind.size, kind => {
    sound = @by_kind[kind]
    count = fraction.ratio(@kinds.list[kind].count, 1)
    count.mul(sound.share).mul(sound.within(plays))
  }))
}
