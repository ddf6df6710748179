// What a rule remembers between two plays.
//
// A rule treats clips that are alike as one sound, and can't tell two sounds of one weight apart.
// So a Memory only counts how many sounds are in each condition. That makes a bag of 20 equal clips
// 20 states and not a million, and loses nothing. To keep track of one sound, give it a tag.
import ./conditions
import ./pool { Rule }

pub data Sound {
  weight: Int,
  left: Int,      // Its copies in the bag. With no bag, this stays equal to `weight`.
  wait: Int = 0,  // The plays until its ban ends.
  tag: Size? = none,
}

pub data Group { sound: Sound, count: Int }

// The groups are in a fixed order, heaviest first, so that equal memories are `==`.
pub type Memory { pub readonly groups: List<Group> }

// A way to go on: playing any sound of a group. Its chance is in proportion to its tickets.
pub data Choice { group: Size, tickets: Int }

// The memory before the first play. `tag_of` is given each sound's position in `weights`.
pub fn Memory.start(weights: [Int], tag_of: fn(Int) -> Size?) -> Memory {
  Memory.of(List.filled_by(weights.size, at => Group {
    sound: Sound { weight: weights[at], left: weights[at], tag: tag_of(at) },
    count: 1,
  }))
}

fn Memory.of(take groups: List<Group>) -> Memory {
  groups.sort_by(group => group.sound.order())
  var merged = List<Group>()
  for group in groups {
    if edit merged.last() is some(last) and last.sound == group.sound {
      last.count += group.count
    } else if group.count > 0 {
      merged.push(group)
    }
  }

  Memory { groups: merged }
}

fn Sound.order(self) -> (Int, Int, Int, Int) { (-@weight, -@left, @wait, @tag else -1) }

fn Sound.is_eligible(self, rule: Rule) -> Bool {
  // A sound that's been drawn from this bag owes its wait to this bag, and not to the one before.
  is_let_off = rule.method is :seam and @left < @weight
  @left > 0 and (@wait == 0 or is_let_off)
}

// A sound just after it's played, when the bag has `in_bag` copies of all sounds left.
fn Sound.played(self, rule: Rule, in_bag: Int) -> Sound {
  left = if rule.uses_bag() { @left - 1 } else { @left }

  // A ban that would end before it could matter isn't remembered, which saves many states.
  only_matters_in_next_bag = rule.method is :seam or left == 0
  wait = if only_matters_in_next_bag and rule.ban <= in_bag { 0 } else { rule.ban }
  Sound { ..self, left, wait }
}

// This is empty if nothing is eligible.
pub fn Memory.choices(self, rule: Rule) -> List<Choice> {
  var choices = List<Choice>()
  for at, group in @groups {
    if group.sound.is_eligible(rule) {
      choices.push(Choice { group: at, tickets: group.count * group.sound.left })
    }
  }

  choices
}

// The memory after one sound of this group is played.
pub fn Memory.after(self, rule: Rule, group: Size) -> Memory {
  in_bag = @groups.sum(each_group => each_group.count * each_group.sound.left) - 1

  var groups = copy @groups
  for edit other in groups {
    if other.sound.wait > 0 { other.sound.wait -= 1 }
  }

  groups[group].count -= 1
  groups.push(Group { sound: @groups[group].sound.played(rule, in_bag), count: 1 })
  if rule.uses_bag() and in_bag == 0 {
    for edit refilled in groups { refilled.sound.left = refilled.sound.weight }
  }

  Memory.of(groups)
}

// The plays since the latest reshuffle.
pub fn Memory.drawn(self) -> Size {
  @groups.sum(group => group.count * (group.sound.weight - group.sound.left))
}

// A search reached more memory states than it was allowed.
pub data TooManyStates {}
