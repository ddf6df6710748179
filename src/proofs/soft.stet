// What `soft` must never cost the designer, whichever way the rule is worded.
import ../history { History, can_get_stuck, can_happen, gets_stuck, is_allowed, is_eligible }
import ../pool { Pool, Rule }

// A clip that's played keeps every ban, up to the whole one, that any clip could have kept.
pub proof fn no_needless_repeat(pool: Pool, plays: [Int], played: Int, other: Int, ban: Int) {
  require is_eligible(pool, plays, played)
  require ban <= pool.rule.ban, is_allowed(pool, plays, other, ban)
  claim is_allowed(pool, plays, played, ban)
}

// Where a rule has no dead end, `soft` leaves just the same clips eligible after every history.
pub proof fn changes_nothing_else(hard: Pool, soft: Pool, plays: [Int]) {
  require not hard.rule.is_soft, not can_get_stuck(hard)
  require soft == Pool { ..hard, rule: Rule { ..hard.rule, is_soft: true } }
  claim can_happen(soft, plays) == can_happen(hard, plays)
  claim if can_happen(hard, plays) {
    every clip: Int {
      is_eligible(soft, plays, clip) == is_eligible(hard, plays, clip)
    }
  }

  if plays.size > 0 { changes_nothing_else(hard, soft, plays[..plays.size - 1]) }
  past = History { plays }
  prove not gets_stuck(hard, past.plays)
}
