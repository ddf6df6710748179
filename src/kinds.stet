// Sounds whose units have the same weights are interchangeable. They're one *kind*, and only one
// sound of each kind has to be solved or counted.
import ./pool { Pool }

pub data Kind {
  units: List<Size>,  // Those of its first sound, which stands for the others.
  weight: Int,        // What each of its sounds weighs.
  count: Int,         // The number of its sounds.
}

pub data Kinds {
  list: List<Kind>,
  of_sound: List<Size>,     // Each sound's position in `list`.
  unit_weights: List<Int>,  // A kind's `units` are positions in this.
}

pub fn Kinds.of(pool: Pool) -> Kinds {
  unit_weights = pool.unit_weights()
  var seen = Map<List<Int>, Bool>(), list = List<Kind>(), of_sound = List<Size>()
  for units in units_by_sound(pool) {
    var weights = units.map(unit => unit_weights[unit])
    weights.sort()
    at = seen.position_or_insert(weights, true)
    if at == list.size {
      list.push(Kind { units, weight: seen.key_at(at).sum(), count: 0 })
    }

    list[at].count += 1
    of_sound.push(at)
  }

  Kinds { list, of_sound, unit_weights }
}

fn units_by_sound(pool: Pool) -> List<List<Size>> {
  var units = List<List<Size>>()
  for at, clip in pool.clips {
    units.grow_to(clip.sound + 1, [])
    units[clip.sound].push_unique(pool.unit(at))
  }

  units
}
