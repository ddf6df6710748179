// Reads a designer's file. README.md describes the format.
import big { Nat }
import system
import unicode
import ./fraction { Fraction }
import ./pool { Clip, Plays, Pool, Rule, SetSize, Target, Weight, is_well_formed, max_number }

pub data ParseError { line: Int, message: Text }

// A mistake on the line that's being read.
data Mistake { message: Text }

// A pool that's still being read. The `alike` lines wait until all of its clips are known.
type Draft {
  name: Text,
  line: Int,
  weights: Map<Text, Weight> = Map(),
  alike_lines: List<AlikeLine> = [],
  rule: Rule? = none,
  target: Target? = none,
}

type AlikeLine { line: Int, names: List<Text> }

pub fn parse(input: [u8]) -> List<Pool> {
  claim if succeeds {
    every listed in result { is_well_formed(listed.clips) }
  }

  var drafts = List<Draft>()
  for index, bytes in (input.strip_prefix("\u{feff}") else input).split('\n').list() {
    line = bytes.utf8() else fail ParseError { line: index + 1, message: "the line isn't UTF-8" }
    read_line(edit drafts, index + 1, words_before_comment(line)) catch e {
      fail ParseError { line: index + 1, message: e.message }
    }
  }

  if drafts.is_empty() {
    fail ParseError { line: 1, message: "there's no `pool NAME` line" }
  }

  drafts.map(draft => draft.finish())
}

// A comment begins at the start of a word, so that a clip can be called C#4.
fn words_before_comment(line: Str) -> List<Str> {
  // An editor may show what follows one of these as a line of its own, which a comment would hide.
  if unicode.trim(line).char_list().any(is_line_break) {
    fail Mistake { message: "the line has a line break that isn't LF or CR LF" }
  }

  words = unicode.words(line)
  copy words[..words.find_where(word => word.starts_with("#")) else words.size]
}

fn is_line_break(c: Char) -> Bool {
  c is '\u{b}' | '\u{c}' | '\r' | '\u{85}' | '\u{2028}' | '\u{2029}'
}

fn read_line(edit drafts: List<Draft>, line: Int, words: [Str]) {
  keyword = words.first() else return
  if words.any(word => word.char_list().any(c => c.is_unsafe_to_print())) {
    fail Mistake { message: "the line has a control character" }
  }

  if keyword == "pool" {
    [_, name] = words else fail Mistake { message: "expected `pool NAME`" }
    if drafts.any(draft => draft.name == name) {
      fail Mistake { message: "there's already a pool called {name}" }
    }

    drafts.push(Draft { name, line })
    return
  }

  edit draft = drafts.last() else fail Mistake { message: "expected `pool NAME` first" }
  match keyword {
    "clip" => draft.read_clip(words[1..])
    "alike" => draft.read_alike(line, words[1..])
    "rule" => draft.read_rule(words[1..])
    "target" => draft.read_target(words[1..])
    else => fail Mistake { message: "expected pool, clip, alike, rule or target, not {keyword}" }
  }
}

fn Draft.read_clip(edit self, words: [Str]) {
  weight: Weight = match words {
    [_] => 1
    [_, "weight", number] => read_weight(number)
    else => fail Mistake { message: "expected `clip NAME` or `clip NAME weight N`" }
  }

  name = words[0]
  if @weights.has(name) {
    fail Mistake { message: "there's already a clip called {name}" }
  }

  @weights[name] = weight
}

fn Draft.read_alike(edit self, line: Int, names: [Str]) {
  if names.all(name => name == names[0]) {
    fail Mistake { message: "expected `alike` and two or more different clips" }
  }

  @alike_lines.push(AlikeLine { line, names: names.map(name => "{name}") })
}

fn Draft.read_rule(edit self, words: [Str]) {
  if @rule is not none { fail Mistake { message: "pool {@name} already has a rule" } }
  end = words.find_where(word => word is "by" | "clip" | "soft") else words.size
  unmodified = read_method_and_ban(words[..end])
  has_number = end == 3
  (is_by_clip, is_soft) = match words[end..] {
    [] => (false, false)
    ["by", "clip"] if has_number => (true, false)
    ["soft"] if has_number => (false, true)
    ["by", "clip", "soft"] if has_number => (true, true)
    else => fail Mistake {
      message: "only `ban N` or `seam N` may be followed by `by clip`, `soft` or `by clip soft`",
    }
  }

  // With nothing banned, there's nothing for a modifier to change.
  @rule = if unmodified.ban == 0 { unmodified } else { Rule { ..unmodified, is_by_clip, is_soft } }
}

fn read_method_and_ban(words: [Str]) -> Rule {
  match words {
    ["weighted"] => Rule { method: :weighted }
    ["weighted", "ban", plays] => Rule { method: :weighted, ban: read_plays(plays, least: 0) }
    ["bag"] => Rule { method: :bag }
    ["bag", "ban", plays] => Rule { method: :bag, ban: read_plays(plays, least: 0) }
    ["bag", "seam", plays] => Rule { method: :seam, ban: read_plays(plays, least: 0) }
    else => fail Mistake {
      message: "expected the rule `weighted`, `weighted ban N`, `bag`, `bag ban N` or `bag seam N`",
    }
  }
}

fn Draft.read_target(edit self, words: [Str]) {
  if @target is not none {
    fail Mistake { message: "pool {@name} already has a target" }
  }

  set_size: SetSize? = match words.last_items(4) {
    ["in", "sets", "of", number] => read_set_size(number)
    else => none
  }

  end = if set_size is none { words.size } else { words.size - 4 }
  weight: Weight? = match words[..end] {
    [_, "within", _] => none
    [_, "within", _, "adding", "weight", number] => read_weight(number)
    else => fail Mistake {
      message: "expected `target P% within N`, which may end with `adding weight N`, "
        + "`in sets of K` or both in that order",
    }
  }

  percent = words[0]
  limit = read_percent(percent)
    else fail Mistake { message: "a target is a percentage from 0% to 100%, not {percent}" }
  @target = Target { limit, percent, within: read_plays(words[2], least: 1), weight, set_size }
}

fn read_percent(word: Str) -> Fraction? {
  (units, after_point) = (try word.strip_suffix("%")).cut('.')
  if after_point == "" { return none }

  places = after_point else ""
  digits = try Nat.parse_decimal("{units}{places}", system.no_limit)
  limit = Fraction.of(digits, fraction.nat(10).pow(places.size + 2))
  if limit.is_at_most(fraction.ratio(1, 1)) { limit } else { none }
}

fn read_weight(word: Str) -> Weight {
  if word.to_int() is some(number) and 1 <= number <= max_number { return number }
  fail out_of_range("a weight", 1, word)
}

fn read_plays(word: Str, least: Plays) -> Plays {
  if word.to_int() is some(number) and least <= number <= max_number { return number }
  fail out_of_range("a number of plays", least, word)
}

fn read_set_size(word: Str) -> SetSize {
  if word.to_int() is some(number) and 2 <= number <= max_number { return number }
  fail out_of_range("the size of a set", 2, word)
}

fn out_of_range(what: Str, least: Int, word: Str) -> Mistake {
  Mistake {
    message: "{what} is a whole number from {least} to {max_number.with_commas()}, not {word}",
  }
}

fn Draft.finish(self) -> Pool {
  claim if succeeds { is_well_formed(result.clips) and result.clips == @clips() }

  if @weights.is_empty() {
    fail ParseError { line: @line, message: "pool {@name} has no clips" }
  }

  rule = @rule else fail ParseError { line: @line, message: "pool {@name} has no rule" }
  Pool { name: @name, clips: @clips(), rule, target: @target }
}

// The label of the clip with this name. `labels` has one for each clip, in the order listed.
spec fn label_of(weights: Map<Text, Weight>, labels: [Int], name: Text) -> Int? {
  labels.get(try weights.position(name))
}

// Whether all the clips on each of these lines have one label.
spec fn keeps_together(weights: Map<Text, Weight>, lines: [AlikeLine], labels: [Int]) -> Bool {
  every alike in lines {
    every name in alike.names {
      label_of(weights, labels, name) is some(label)
        and label_of(weights, labels, alike.names[0]) == label
    }
  }
}

// Whether clips that share a label in `fine` always share one in `coarse`.
spec fn refines(fine: [Int], coarse: [Int]) -> Bool {
  fine.size == coarse.size and every a in 0..fine.size {
    every b in 0..fine.size { fine[a] != fine[b] or coarse[a] == coarse[b] }
  }
}

// Numbers the sounds in the order of their first clips.
fn Draft.clips(self) -> List<Clip> {
  claim if succeeds {
    result.size == @weights.size and every at, clip in result {
      clip.name == @weights.key_at(at) and clip.weight == @weights.value_at(at)
    }
  }

  claim if succeeds and @weights.size > 0 { is_well_formed(result) }

  // Clips that are marked as alike are one sound.
  claim if succeeds {
    keeps_together(@weights, @alike_lines, result.map(clip => Int(clip.sound)))
  }

  // No others are: two clips are one sound only if every way to honor the lines joins them.
  claim if succeeds {
    every other: List<Int> {
      if other.size == @weights.size and keeps_together(@weights, @alike_lines, other) {
        refines(result.map(clip => Int(clip.sound)), other)
      }
    }
  }

  labels = @labels()
  var sounds = Map<Int, Bool>(), clips = List<Clip>()
  for at, label in labels {
    invariant clips.size == at and sounds.size == pool.sound_count(clips)

    sound = sounds.position_or_insert(label, true)
    clips.push(Clip { name: @weights.key_at(at), weight: @weights.value_at(at), sound })
  }

  prove every a, clip in clips {
    every b, other in clips { (clip.sound == other.sound) == (labels[a] == labels[b]) }
  }

  clips
}

// Gives each clip a number, which it shares with just the clips that `alike` lines link it to.
fn Draft.labels(self) -> List<Int> {
  claim if succeeds { result.size == @weights.size }
  claim if succeeds { keeps_together(@weights, @alike_lines, result) }
  claim if succeeds {
    every other: List<Int> {
      if other.size == @weights.size and keeps_together(@weights, @alike_lines, other) {
        refines(result, other)
      }
    }
  }

  var labels = List.filled_by(@weights.size, position => position)
  for alike in @alike_lines {
    invariant every other: List<Int> {
      if other.size == @weights.size and keeps_together(@weights, @alike_lines, other) {
        refines(labels, other)
      }
    }

    joined = alike.names.map(name => {
      position = @weights.position(name)
        else fail ParseError { line: alike.line, message: "pool {@name} has no clip called {name}" }
      labels[position]
    })

    spec before = labels
    for edit label in labels {
      if joined.has(label) { label = joined[0] }
    }

    prove every at, label in before {
      labels[at] == if joined.has(label) { joined[0] } else { label }
    }
  }

  labels
}
