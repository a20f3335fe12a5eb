import random

fn Births.depth(self) -> Int { 1 + (@parts.map(it => it.depth()).max() else 0) }

// How the clock moves from one birth to the next, and which births are removed first.
type Pace = forward | backward | stopped | jumping
type Removal = first_added | last_added | at_random

test "births are counted as a list's are, as the tree grows, empties and grows again" {
  (pace, removal) = (each(Pace.all), each(Removal.all))
  var births = Births.new(), plain = List<Birth>(), rng = random.new(1), id = 0
  for target in [1500, 100, 700, 0, 100] {
    while plain.size != target {
      if plain.is_empty() or rng.chance(if plain.size < target { 0.9 } else { 0.1 }) {
        micros = match pace {
          :forward => id
          :backward => -id
          :stopped => 0
          :jumping => rng.between(-300, 300)
        }

        birth = Birth { at: Moment.epoch() + 1us * micros, id }
        births.add(birth)
        plain.push(birth)
        id += 1
      } else {
        births.remove(plain.remove(match removal {
          :first_added => 0
          :last_added => plain.size - 1
          :at_random => rng.below(plain.size)
        }))
      }

      limit = (rng.choice(plain)?.at.micros() else 0) + rng.below(3) - 1
      expect births.count_by(limit) == plain.count(it => it.at.micros() <= limit)
      expect births.size == plain.size
    }

    if target == 1500 { expect births.depth() == 3 }
    if target == 0 { expect births == Births.new() }
  }
}
