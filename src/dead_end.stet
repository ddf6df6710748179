// Finds a sequence of clips after which a rule has nothing to play.
import ./by_unit
import ./history
import ./memory { Choice, Memory, Unit, TooManyStates }
import ./pool { Pool, Rule, is_well_formed }
import ./proofs/doomed
import ./proofs/safe

pub type Obstacle = used_up | banned

// Why a clip can't come after `plays` under the whole ban. They're positions in the pool's clips.
// This reads the history, so that it can check what the search finds among memory states.
pub fn obstacle(pool: Pool, plays: [Size], clip: Size) -> Obstacle? {
  require clip < pool.clips.size, every play in plays { play < pool.clips.size }
  claim (result is none) == history.is_allowed(pool, plays, clip, pool.rule.ban)
  claim (result == :used_up) == history.is_used_up(pool, plays, clip)
  claim if result == :banned { history.is_banned(pool, plays, clip, pool.rule.ban) }

  // One of the last `ban` clips is refused, and so is a clip that's alike to it unless the ban is
  // by clip. A ban that's only for the seam may let either through.
  claim every at in 0..plays.size {
    is_recent = plays.size - at <= pool.rule.ban
    is_alike = pool.clips[plays[at]].sound == pool.clips[clip].sound
    is_covered = plays[at] == clip or (is_alike and not pool.rule.is_by_clip)
    if is_recent and is_covered and pool.rule.method is not :seam { result is not none }
  }

  bag_start = plays.size - plays.size % pool.clips.sum(each_clip => Int(each_clip.weight))
  copies_drawn = plays[bag_start..].count(play => play == clip)
  if pool.rule.uses_bag() and copies_drawn >= pool.clips[clip].weight { return :used_up }

  ban_end = if pool.rule.method is :seam { bag_start } else { plays.size }
  for at in max(plays.size - pool.rule.ban, 0)..ban_end {
    if pool.unit(plays[at]) == pool.unit(clip) { return :banned }
  }

  none
}

// Whether the rule allows each of these plays, and then nothing more.
fn is_dead_end(pool: Pool, plays: [Size]) -> Bool {
  proved require not pool.rule.is_soft
  claim result == history.gets_stuck(pool, plays)

  for at, clip in plays {
    if obstacle(pool, plays[..at], clip) is not none { return false }
  }

  for clip in 0..pool.clips.size {
    if obstacle(pool, plays, clip) is none { return false }
  }

  true
}

// Whether there's a dead end. The weights alone decide that, so only `find` has to search.
pub fn exists(pool: Pool) -> Bool {
  proved require is_well_formed(pool.clips)
  claim result == history.can_get_stuck(pool)
  claim if pool.rule.is_soft { not result }

  proof by_unit.same_dead_ends(pool)

  weights = pool.unit_weights()
  rule = pool.rule
  if rule.is_soft {
    proof safe.soft_goes_on(weights, rule)
    return false
  }

  if rule.ban >= weights.size {
    proof doomed.ban_covers_all(weights, rule)
    return true
  }

  if rule.method is :bag
      and rule.ban > 0
      and weights.find_where(weight => weight > 1) is some(heavy) {
    if weights.size > rule.ban + 1 {
      proof doomed.copies_left_until_last(weights, rule, heavy)
      return true
    }

    // The ban leaves one unit at a time, so they're played in a fixed cycle.
    is_even = weights.all(weight => weight == weights[0])
    proof if is_even { safe.even_cycle(weights, rule) } else { doomed.uneven_cycle(weights, rule) }
    return not is_even
  }

  proof safe.one_unit_to_spare(weights, rule)
  false
}

// Returns the clips that lead from a fresh start to a dead end, or none if there's no dead end. The
// sequence is a shortest one, unless there are too many states to be sure of that.
pub fn find(pool: Pool, max_states: Int) -> List<Size>? {
  proved require is_well_formed(pool.clips)
  claim if succeeds and result is some(plays) { history.gets_stuck(pool, plays) }
  claim (succeeds and result is none) == not history.can_get_stuck(pool)

  if not exists(pool) { return none }

  weights = pool.unit_weights()
  some_path =
    search(weights, pool.rule, :depth_first, max_states) else panic("the search missed a dead end")
  shortest = search(weights, pool.rule, :breadth_first, max_states) catch TooManyStates(_) { none }
  plays = name_clips(pool, shortest else some_path)
  if not is_dead_end(pool, plays) { panic("the sequence that was found isn't a dead end") }
  plays
}

// Depth first meets a dead end early even among very many states, by trying risky choices first.
type Order = depth_first | breadth_first

// How a memory was first reached: from which one, and by playing a unit in what condition.
data Arrival { from: Size, played: Unit }

fn search(weights: [Int], rule: Rule, order: Order, max_states: Int) -> List<Unit>? {
  var seen = Map<Memory, Arrival?>(), waiting = Deque<Size>()
  seen[Memory.start(weights, _ => none)] = none
  waiting.push_back(0)
  loop {
    state = try (if order is :depth_first { waiting.pop_back() } else { waiting.pop_front() })
    current = copy seen.key_at(state)
    choices = riskiest_last(current, rule)
    if choices.is_empty() { return path_to(seen, state) }
    if seen.size > max_states { fail TooManyStates {} }

    for choice in choices {
      known = seen.size
      arrival = Arrival { from: state, played: current.groups[choice.group].unit }
      if seen.position_or_insert(current.after(rule, choice.group), arrival) == known {
        waiting.push_back(known)
      }
    }
  }
}

// Playing light units first leaves the heavy ones to block each other. But a seam is only blocked
// by a bag that ends with many different units, so there it's best to use the copies up evenly.
fn riskiest_last(current: Memory, rule: Rule) -> List<Choice> {
  current.choices(rule).sorted_by(choice => {
    unit = current.groups[choice.group].unit
    if rule.method is :seam { unit.left } else { -unit.weight }
  })
}

fn path_to(seen: Map<Memory, Arrival?>, end: Size) -> List<Unit> {
  var path = List<Unit>(), state = end
  while seen.value_at(state) is some(arrival) {
    path.push(arrival.played)
    state = arrival.from
  }

  path.reversed()
}

// Replays a path with every unit tagged, to learn which units and clips can stand for its steps.
fn name_clips(pool: Pool, path: [Unit]) -> List<Size> {
  var current = Memory.start(pool.unit_weights(), at => Size(at)), plays = List<Size>()
  for step in path {
    group = current.groups.find_where(group => Unit { ..group.unit, tag: none } == step)
      else panic("no unit is in the condition that the path needs")
    unit = current.groups[group].unit.tag
    clips = List
      .filled_by(pool.clips.size, at => Size(at))
      .filter(clip => pool.unit(clip) == unit and obstacle(pool, plays, clip) is none)
    plays.push(clips.first() else panic("an eligible unit has no eligible clip"))
    current = current.after(pool.rule, group)
  }

  plays
}
