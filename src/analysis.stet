// Solves a whole pool, or rejects its rule.
import ./dead_end
import ./fraction { Fraction, paper_sum }
import ./gaps { Gaps }
import ./history
import ./memory { TooManyStates }
import ./pool { Pool, is_well_formed }

// All of these are for the long run.
pub type Figures {
  pub readonly shares: List<Fraction>,  // The part of all plays that each clip has.
  weights: List<Int>,                   // The weight of each sound.
  by_weight: Map<Int, Gaps>,
}
  // The shares total exactly one.
  claim paper_sum(@shares).top == paper_sum(@shares).bottom

// A rejection holds the clips that leave nothing to play, or none if it takes too many states to
// find them.
pub type Outcome = solved(Figures) | rejected(List<Size>?)

// Gaps are worked out as far as `horizon` plays.
pub fn analyze(pool: Pool, horizon: Int, max_states: Int) -> Outcome {
  proved require is_well_formed(pool.clips)

  // A rule is rejected just when it can leave nothing to play, and with a sequence that does.
  claim (succeeds and result is :rejected(_)) == history.can_get_stuck(pool)
  claim if succeeds and result is :rejected(some(plays)) { history.gets_stuck(pool, plays) }

  plays = dead_end.find(pool, max_states) catch TooManyStates(_) { return :rejected(none) }
  if plays is not none { return :rejected(plays) }
  :solved(solve(pool, horizon, max_states))
}

// The same, for a rule that's known to have no dead end.
pub fn solve(pool: Pool, horizon: Int, max_states: Int) -> Figures {
  proved require not history.can_get_stuck(pool)
  claim if succeeds { result.shares.size == pool.clips.size }

  // Sounds of one weight are interchangeable, so one of them is solved for all.
  weights = pool.sound_weights()
  var by_weight = Map<Int, Gaps>()
  for sound, weight in weights {
    if not by_weight.has(weight) {
      by_weight[weight] = gaps.solve(weights, sound, pool.rule, horizon, max_states)
    }
  }

  shares = pool.clips.map(clip => {
    weight = weights[clip.sound]
    by_weight[weight].share.mul(fraction.ratio(clip.weight, weight))
  })

  // Each weight was solved on its own and nothing is scaled to fit, so this is a real check.
  if not fraction.total(shares).is_one() { panic("the shares don't total one") }
  Figures { shares, weights, by_weight }
}

// The gaps of each sound.
pub fn Figures.sounds(self) -> List<Gaps> { @weights.map(weight => @by_weight[weight]) }

// The part of all plays that repeat a sound from the last `plays` plays, up to the horizon.
pub fn Figures.repeats_within(self, plays: Int) -> Fraction {
  fraction.total(@by_weight.map((weight, sound) => {
    count = fraction.ratio(@weights.count(other => other == weight), 1)
    count.mul(sound.share).mul(sound.within(plays))
  }))
}
