// Sounds whose units have the same weights are interchangeable. They're one *kind*, and only one
// sound of each kind has to be solved or counted.
import ./pool { Pool }

pub data Kind {
  units: List<Size>,  // Those of its first sound, which stands for the others.
  weight: Int,        // What each of its sounds weighs.
  count: Int,         // The number of its sounds.
}

// `of_sound` has each sound's position in `all`.
pub data Kinds { all: List<Kind>, of_sound: List<Size> }

pub fn Kinds.of(pool: Pool) -> Kinds {
  weights = pool.unit_weights()
  var seen = Map<List<Int>, Bool>(), kinds = Kinds { all: [], of_sound: [] }
  for units in units_by_sound(pool) {
    own_weights = units.map(unit => weights[unit]).sorted()
    weight = own_weights.sum()
    at = seen.position_or_insert(own_weights, true)
    if at == kinds.all.size { kinds.all.push(Kind { units, weight, count: 0 }) }
    kinds.all[at].count += 1
    kinds.of_sound.push(at)
  }

  kinds
}

fn units_by_sound(pool: Pool) -> List<List<Size>> {
  var units = List<List<Size>>()
  for at, clip in pool.clips {
    units.grow_to(clip.sound + 1, [])
    units[clip.sound].push_unique(pool.unit(at))
  }

  units
}
