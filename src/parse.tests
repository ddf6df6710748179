test "reads pools, weights, likeness and rules" {
  text = """
    # Outdoors
    pool gravel
      alike a C#4   # It may come before its clips.
      clip a weight 3
      clip b
      clip C#4
      rule bag seam 2

    pool wood
      rule weighted
      clip a
    """
  expect parse(text) == [
    Pool {
      name: "gravel",
      clips: [
        Clip { name: "a", weight: 3, sound: 0 },
        Clip { name: "b", weight: 1, sound: 1 },
        Clip { name: "C#4", weight: 1, sound: 0 },
      ],
      rule: Rule { method: :seam, ban: 2 },
    },
    Pool {
      name: "wood",
      clips: [Clip { name: "a", weight: 1, sound: 0 }],
      rule: Rule { method: :weighted },
    },
  ]
}

test "a file from a Windows editor is read" {
  expect parse("\u{feff}pool p\r\n\tclip a\r\n\trule bag\r\n") == parse("pool p\nclip a\nrule bag")
}

test "a weight that's pasted with no-break spaces is still a weight" {
  expect parse("pool p\nclip a\u{a0}weight\u{a0}3\nrule bag")[0].clips
    == [Clip { name: "a", weight: 3, sound: 0 }]
}

test "a comment that ends in a lone CR doesn't hide the next line" {
  expect refusal("pool p\nclip a\nclip b\nrule bag # note\ralike a b")
    == "4: the line has a line break that isn't LF or CR LF"
}

test "whatever looks like a space parts words, and no line break is taken for one" {
  blanks = List
    .filled_by(0x3001, code => Char.of(u32(code)) else panic("not a character"))
    .filter(c => c.is_space() and c != '\n')
  blank = blanks[each(0..blanks.size)]
  text = "pool p\nrule bag\nclip a{blank}weight{blank}3{blank}#{blank}clip{blank}b{blank}\n"
  if blank is '\u{b}' | '\u{c}' | '\r' | '\u{85}' | '\u{2028}' | '\u{2029}' {
    expect refusal(text) == "3: the line has a line break that isn't LF or CR LF"
  } else {
    expect parse(text) == parse("pool p\nrule bag\nclip a weight 3")
  }
}

type ClipNumber = Int where 0 <= it < 6

test "clips share a sound just when alike lines link them" (pairs: List<(ClipNumber, ClipNumber)>) {
  var text = "pool p\nrule bag\n", is_linked = List.filled_by(36, at => at / 6 == at % 6)
  for number in 0..6 { text.add("clip c{number}\n") }
  for (a, b) in pairs.first_items(5) {
    if a == b { continue }
    text.add("alike c{a} c{b}\n")
    is_linked[6 * a + b] = true
    is_linked[6 * b + a] = true
  }

  for via in 0..6 {
    for at in 0..36 {
      if is_linked[at / 6 * 6 + via] and is_linked[6 * via + at % 6] { is_linked[at] = true }
    }
  }

  pools = parse(text)
  clips = pools[0].clips
  for at in 0..36 {
    expect (clips[at / 6].sound == clips[at % 6].sound) == is_linked[at]
  }

  expect pools[0].sound_weights().all(weight => weight > 0)
}

// The proof starts from the lines as they're stored, so this checks that none loses a name.
test "every name on a long alike line counts" {
  clips = List.filled_by(9, at => "clip c{at}\n").join("")
  pools = parse("pool p\nrule bag\nalike c8 c1 c1 c3 c5 c6 # c0\n{clips}alike c2 c7 c4")
  expect pools[0].clips.map(clip => clip.sound) == [0, 1, 2, 1, 2, 1, 1, 2, 1]
}

fn refusal(text: [u8]) -> Text {
  _ = parse(text) catch e { return "{e.line}: {e.message}" }
  "accepted"
}

expect refusal("# nothing") == "1: there's no `pool NAME` line"
expect refusal(concat(["pool p\nclip ", [u8(0xff)]])) == "2: the line isn't UTF-8"
expect refusal("clip a") == "1: expected `pool NAME` first"
expect refusal("pool wet sand") == "1: expected `pool NAME`"
expect refusal("pool p\npool p") == "2: there's already a pool called p"
expect refusal("\npool p\nrule bag") == "2: pool p has no clips"
expect refusal("pool p\nclip a") == "1: pool p has no rule"
expect refusal("pool p\nclap a") == "2: expected pool, clip, alike, rule or target, not clap"
expect refusal("pool p\nclip a\nclip a") == "3: there's already a clip called a"
expect refusal("pool p\nclip a 3") == "2: expected `clip NAME` or `clip NAME weight N`"
expect refusal("pool p\nclip a\u{1b}") == "2: the line has a control character"
expect refusal("pool p\nrule bag\nrule bag") == "3: pool p already has a rule"
expect refusal("pool p\nrule weighted seam 1").starts_with("2: expected the rule `weighted`, ")
expect refusal("pool p\nrule bag\nclip a\nalike a b") == "4: pool p has no clip called b"

fn rule_of(words: Str) -> Rule { parse("pool p\nclip a\nrule {words}")[0].rule }

test "a ban may end with `by clip`, `soft` or both, which a ban of 0 drops" {
  ban = each("weighted ban", "bag ban", "bag seam")
  expect rule_of("{ban} 2 by clip") == Rule { ..rule_of("{ban} 2"), is_by_clip: true }
  expect rule_of("{ban} 2 soft") == Rule { ..rule_of("{ban} 2"), is_soft: true }
  expect rule_of("{ban} 2 by clip soft") == Rule { ..rule_of("{ban} 2 soft"), is_by_clip: true }
  expect rule_of("{ban} 0 " + each("by clip", "soft", "by clip soft")) == rule_of("{ban} 0")
}

test "any other use of `by clip` or `soft` is a mistake" {
  rule = each(
    "bag by clip",
    "weighted by clip",
    "bag ban 1 by",
    "bag ban 0 clip",
    "bag ban 1 by sound",
    "bag seam 1 by clip by clip",
    "bag soft",
    "weighted by clip soft",
    "bag ban 1 soft by clip",
    "bag ban 0 soft soft",
    "weighted ban 1 soft 2",
  )
  expect refusal("pool p\nrule {rule}")
    == "2: only `ban N` or `seam N` may be followed by `by clip`, `soft` or `by clip soft`"
}

test "`by` and `soft` can still be names" {
  clips = parse("pool soft\nclip soft\nclip by\nrule bag ban 1 soft")[0].clips
  expect clips.map(clip => clip.name) == ["soft", "by"]
}

test "`by clip` and `soft` don't stand in for the rule or its number" {
  rule = each(
    "by clip",
    "soft",
    "bag ban soft",
    "bag ban by clip",
    "bag by clip ban 1",
    "weighted seam 1 by clip",
  )
  expect refusal("pool p\nrule {rule}").starts_with("2: ")
}

test "an alike line needs two clips" {
  expect refusal("pool p\nalike" + each("", " a", " a a"))
    == "2: expected `alike` and two or more different clips"
}

test "numbers are checked as they're read" {
  word = each("0", "-1", "1.5", "1000000001", "99999999999999999999")
  expect refusal("pool p\nclip a weight {word}")
    == "2: a weight is a whole number from 1 to 1,000,000,000, not {word}"
  expect refusal("pool p\nrule bag ban -1")
    == "2: a number of plays is a whole number from 0 to 1,000,000,000, not -1"
}

fn target_of(words: Str) -> Target? { parse("pool p\nclip a\nrule bag\ntarget {words}")[0].target }

test "a target's percentage is read exactly" {
  expect target_of("12.5% within 3")
    == Target { limit: fraction.ratio(1, 8), percent: "12.5%", within: 3 }
  expect target_of("0% within 1 adding weight 4")
    == Target { limit: fraction.ratio(0, 1), percent: "0%", within: 1, weight: 4 }
  expect target_of(".001% within 2")?.limit == fraction.ratio(1, 100_000)
  expect target_of("100% within 2")?.limit == fraction.ratio(1, 1)
}

test "a target that isn't a percentage is refused" {
  word = each("5", "%", "5.%", "-1%", "100.01%", "1.2.3%", "1e1%")
  expect refusal("pool p\ntarget {word} within 2")
    == "2: a target is a percentage from 0% to 100%, not {word}"
}

expect refusal("pool p\ntarget 5%").starts_with("2: expected `target P% within N`")

expect refusal("pool p\ntarget 5% within 0")
  .starts_with("2: a number of plays is a whole number from 1")

expect refusal("pool p\ntarget 5% within 1\ntarget 5% within 2") == "3: pool p already has a target"

test "a target may end with the size of its sets" {
  words = "5% within 2" + each("", " adding weight 3")
  size: SetSize = each(2, 1_000_000_000)
  without_sets = target_of(words) else panic("no target")
  expect target_of("{words} in sets of {size}") == Target { ..without_sets, set_size: size }
}

test "a set has a whole number of recordings, and at least two" {
  word = each("1", "0", "-2", "2.5", "four", "1000000001", "99999999999999999999")
  expect refusal("pool p\ntarget 5% within 1 in sets of {word}")
    == "2: the size of a set is a whole number from 2 to 1,000,000,000, not {word}"
}

test "`in sets of` anywhere else in a target is a mistake" {
  words = each(
    "in sets of 2",
    "5% in sets of 2",
    "in sets of 2 5% within 1",
    "5% in sets of 2 within 1",
    "5% within in sets of 2",
    "5% within 1 in sets of",
    "5% within 1 sets of 2",
    "5% within 1 in sets of 2 3",
    "5% within 1 in sets of 2 in sets of 2",
    "5% within 1 in sets of 2 adding weight 1",
    "5% within 1 adding weight in sets of 2",
  )
  expect refusal("pool p\ntarget {words}").starts_with("2: expected `target P% within N`")
}
