// An invented currency and a small machine, for the tests to share.
import random { Rng }
import ../machine { max_stores }
import ../setup { Denomination, Setup, Store, max_length, min_length, min_length_gap }

pub const five = Denomination { value: 5, length: 120 }
pub const ten = Denomination { value: 10, length: 128 }
pub const twenty = Denomination { value: 20, length: 136 }
pub const fifty = Denomination { value: 50, length: 144 }

// Fives and tens have a store each, and the third store takes a mix.
pub fn small_machine() -> Setup {
  stores: List<Store> = [
    Store { values: [5], capacity: 4 },
    Store { values: [10], capacity: 4 },
    Store { values: [10, 20, 50], capacity: 6 },
  ]

  Setup([five, ten, twenty, fifty], 100, stores, 5) catch _ { panic("the sample setup is valid") }
}

// The lengths are often as close as they may be, and at the ends of their range. The stores are
// small, so that they're often full.
pub fn random_machine(edit rng: Rng) -> Setup {
  var values = [1, 2, 3, 5, 7, 10, 25, 100]
  rng.shuffle(edit values)
  unit = [1, 5, 40_000_000][rng.below(3)]
  is_from_longest = rng.below(2) == 0
  var notes = List<Denomination>(), offset = 0
  for value in values[..rng.between(1, 5)] {
    length = if is_from_longest { max_length - offset } else { min_length + offset }
    notes.push(Denomination { value: value * unit, length })
    offset += min_length_gap + [0, 0, 5, 14][rng.below(4)]
  }

  stores = List.filled_by(rng.between(0, max_stores), _ => Store {
    values: notes.filter(_ => rng.below(2) == 0).map(note => note.value),
    capacity: u16(rng.below(8)),
  })

  thickness = [10, 33, 100, 10_000][rng.below(4)]
  Setup(notes, thickness, stores, rng.between(1, 7)) catch _ { panic("the random setup is valid") }
}
