// An invented currency and a small machine, for the tests to share.
import ../setup { Denomination, Setup, Store }

pub const five = Denomination { value: 5, length: 120 }
pub const ten = Denomination { value: 10, length: 128 }
pub const twenty = Denomination { value: 20, length: 136 }
pub const fifty = Denomination { value: 50, length: 144 }

// Fives and tens have a store each, and the third store takes a mix.
pub fn small_machine() -> Setup {
  stores: List<Store> = [
    Store { values: [5], capacity: 4 },
    Store { values: [10], capacity: 4 },
    Store { values: [10, 20, 50], capacity: 6 },
  ]

  Setup([five, ten, twenty, fifty], 100, stores, 5) catch _ { panic("the sample setup is valid") }
}
