// A pool of clips and its rule, as the designer lists them.
import ./fraction { Fraction }

// The upper limit only keeps sums of weights far from overflow.
pub const max_number = 1_000_000_000

pub type Weight = Int where 1 <= it <= max_number
pub type Plays = Int where 0 <= it <= max_number
pub type SetSize = Int where 2 <= it <= max_number

// A *sound* is a group of clips that are alike. A pool's sounds are numbered from 0, with no holes.
pub data Clip { name: Text, weight: Weight, sound: Size }

pub type Method =
  | weighted  // Each pick is made in proportion to the weights.
  | bag       // A bag holds `weight` copies of each clip, and is refilled once it's empty.
  | seam      // The same, but only plays from before the latest reshuffle ban anything.

// A *unit* is what one play bans: a sound, or under `by clip` a single clip. It's banned if it was
// heard in the last `ban` plays.
pub data Rule {
  method: Method,
  ban: Plays = 0,
  is_by_clip: Bool = false,  // Each clip is a unit. Otherwise each sound is.
  is_soft: Bool = false,     // If the ban leaves nothing to play, it's shortened for that one pick.
}

// At most the part `limit` of all plays may repeat a sound from the last `within` plays. `percent`
// is that limit as it was written, and `weight` is for the recordings that may be added to meet it.
pub data Target {
  limit: Fraction,
  percent: Text,
  within: Plays,
  weight: Weight? = none,
  set_size: SetSize? = none,  // Those recordings come in sets of this many.
}

pub data Pool { name: Text, clips: List<Clip>, rule: Rule, target: Target? = none }

pub fn Rule.uses_bag(self) -> Bool { @method is not :weighted }

// The *modifiers* are `by clip` and `soft`.
pub fn Rule.has_modifier(self) -> Bool {
  claim result == (self != Rule { method: @method, ban: @ban })

  @is_by_clip or @is_soft
}

// One more than the highest sound.
pub spec fn sound_count(clips: [Clip]) -> Int {
  claim every clip in clips { clip.sound < result }
  claim if clips.is_empty() {
    result == 0
  } else {
    any clip in clips { clip.sound == result - 1 }
  }

  last = clips.last() else return 0
  max(sound_count(clips[..clips.size - 1]), last.sound + 1)
}

// Whether there's a clip at all, and each sound has one.
pub spec fn is_well_formed(clips: [Clip]) -> Bool {
  not clips.is_empty() and every sound in 0..sound_count(clips) {
    any clip in clips { clip.sound == sound }
  }
}

pub spec fn weight_of(clips: [Clip], sound: Int) -> Int {
  clips.sum(clip => if clip.sound == sound { clip.weight } else { 0 })
}

// The total weight of each sound's clips.
pub spec fn weights_of(clips: [Clip]) -> [Int] {
  opaque

  claim result.size == sound_count(clips)
  claim every sound in 0..result.size { result[sound] == weight_of(clips, sound) }
  claim result.sum() == clips.sum(clip => clip.weight)

  last = clips.last() else return []
  before = weights_of(clips[..clips.size - 1])
  padded = before + range_list(before.size, last.sound + 1).map(_ => 0)
  padded.with_item_at(last.sound, padded[last.sound] + last.weight)
}

pub fn Pool.sound_weights(self) -> List<Int> {
  claim result == weights_of(@clips)

  var weights = List<Int>()
  for clip in @clips {
    weights.grow_to(clip.sound + 1, 0)
    weights[clip.sound] += clip.weight
  }

  weights
}

pub spec fn unit_weights_of(pool: Pool) -> [Int] {
  if pool.rule.is_by_clip {
    pool.clips.map(clip => Int(clip.weight))
  } else {
    weights_of(pool.clips)
  }
}

pub fn Pool.unit_weights(self) -> List<Int> {
  claim result == unit_weights_of(self)

  if @rule.is_by_clip { @clips.map(clip => Int(clip.weight)) } else { @sound_weights() }
}

// The position in `unit_weights` of this clip's unit.
pub fn Pool.unit(self, clip: Size) -> Size {
  if @rule.is_by_clip { clip } else { @clips[clip].sound }
}
