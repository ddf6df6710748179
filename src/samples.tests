// The pools that tests try, whether they're written out or generated.
import ./parse
import ./pool { Clip, Method, Pool, Rule }

// The ranges of generated numbers, such as a weight or a target's `within`.
pub type OneTo2 = Int where 1 <= it <= 2
pub type OneTo3 = Int where 1 <= it <= 3
pub type OneTo4 = Int where 1 <= it <= 4
pub type OneTo5 = Int where 1 <= it <= 5
pub type OneTo6 = Int where 1 <= it <= 6
pub type OneTo12 = Int where 1 <= it <= 12
pub type OneTo20 = Int where 1 <= it <= 20
pub type OneTo30 = Int where 1 <= it <= 30
pub type OneTo100 = Int where 1 <= it <= 100
pub type SmallBan = Int where 0 <= it <= 3
pub type SoundLabel = Int where 0 <= it < 6

// Tests write "; " for a line break, so that a pool fits on a line.
pub fn file_of(lines: Str) -> Text { lines.replace("; ", "\n") }

// Some pools that several tests share. Only `wood` still needs a rule.
pub const wood = "pool wood; clip a; clip b; clip c"
pub const stuck_tile = "pool tile; clip a; clip b; clip c; alike a b; rule bag ban 1"

pub const gravel =
  "pool gravel; clip heel weight 3; clip toe weight 2; clip scuff_1; clip scuff_2; "
    + "alike scuff_1 scuff_2; rule weighted ban 1"

// The pool that has these lines.
pub fn read_pool(lines: Str) -> Pool { parse.parse(file_of("pool p; {lines}"))[0] }

// Each clip has a weight and a label. Those with one label are alike, wherever they are in the
// list.
pub fn labeled_pool(listed: [(Int, Int)], rule: Rule) -> Pool {
  var sounds = Map<Int, Bool>(), clips = List<Clip>()
  for (weight, label) in listed {
    sound = sounds.position_or_insert(label, true)
    clips.push(Clip { name: "c{clips.size}", weight, sound })
  }

  Pool { name: "p", clips, rule }
}

pub table Modifiers | is_by_clip: Bool | is_soft: Bool {
  neither           | false            | false
  by_clip           | true             | false
  soft              | false            | true
  by_clip_soft      | true             | true
}

pub fn Modifiers.rule(self, method: Method, ban: Int) -> Rule {
  Rule { method, ban, is_by_clip: @is_by_clip, is_soft: @is_soft }
}

// Generated values for a pool that the models can solve.
pub data SmallPool { first: OneTo3, more: List<SmallClip>, method: Method, ban: SmallBan }

pub data SmallClip { weight: OneTo3, is_like_previous: Bool }

// The same, with no more than this many clips.
pub fn SmallPool.cut_to(self, clips: Int) -> SmallPool {
  SmallPool { ..self, more: copy @more.first_items(clips - 1) }
}

// It has at most 5 clips, and weighs at most 7.
pub fn SmallPool.pool(self, modifiers: Modifiers = :neither) -> Pool {
  var listed: List<(Int, Int)> = [(@first, 0)], label = 0
  for clip in @more {
    if listed.size == 5 or listed.sum(((weight, _)) => weight) + clip.weight > 7 { continue }
    if not clip.is_like_previous { label += 1 }
    listed.push((clip.weight, label))
  }

  labeled_pool(listed, modifiers.rule(@method, @ban))
}

// A pool as a designer would write it, with each clip marked as alike to the one before if it is.
pub fn written(small: Pool, target: Str) -> Text {
  var text = "pool {small.name}\ntarget {target}\n"
  for at, clip in small.clips {
    text.add("clip {clip.name} weight {clip.weight}\n")
    if small.clips.get(at - 1) is some(before) and before.sound == clip.sound {
      text.add("alike {clip.name} {before.name}\n")
    }
  }

  rule = match small.rule.method {
    :weighted => "weighted ban"
    :bag => "bag ban"
    :seam => "bag seam"
  }

  by_clip = if small.rule.is_by_clip { " by clip" } else { "" }
  soft = if small.rule.is_soft { " soft" } else { "" }
  "{text}rule {rule} {small.rule.ban}{by_clip}{soft}"
}
