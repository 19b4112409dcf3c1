// Describes a currency, and the machine that handles it.

pub module

import ./machine { Holder, max_stores }

// How far a good note's length may be from its denomination's, in millimeters.
pub const length_tolerance = 2

// How far a note may slip while it's measured, in millimeters. A slip makes it look longer.
pub const slip_tolerance = 1

// Lengths that are closer than this could let a long note that slipped pass for the next one up.
pub const min_length_gap = 2 * length_tolerance + slip_tolerance + 1

// A note has to span two sensors' rollers, and two notes end to end must be longer than any one.
pub const min_length = 110
pub const max_length = 190

// The change search has a table entry for each multiple of the currency's unit, so these two bound
// its memory and time.
pub const max_bundle = 100
pub const max_value_in_units = 1000

pub type Value = Int where 1 <= it <= 0xffff_ffff
pub type Length = Int where min_length <= it <= max_length
pub type Bundle = Int where 1 <= it <= max_bundle

// In micrometers. The head has to be able to read a stack of several notes.
pub type Thickness = Int where 10 <= it <= 10_000

pub data Denomination { value: Value, length: Length }

// `values` lists the denominations that the store takes. With several, it keeps them mixed.
pub data Store { values: List<Value>, capacity: u16 }

pub type SetupError =
  | no_denominations
  | repeated_value(Value)
  | lengths_too_close(Value, Value)
  | value_too_large(Value)
  | too_many_stores
  | unknown_value(Value)

SetupError is Shown {
  fn text(self) -> Text {
    match self {
      :no_denominations => "the currency has no denominations"
      :repeated_value(value) => "two denominations are worth {value}"
      :lengths_too_close(a, b) => "the {a} and the {b} differ by less than {min_length_gap} mm"
      :value_too_large(value) => "{value} is over {max_value_in_units} times the currency's unit"
      :too_many_stores => "a machine has at most {max_stores} stores"
      :unknown_value(value) => "a store takes {value}, which isn't a denomination"
    }
  }
}

pub type Setup {
  pub readonly denominations: List<Denomination>,
  pub readonly thickness: Thickness,
  pub readonly stores: List<Store>,
  // The most notes in one deposit or payout. The drum has to hold this many, and so does the slot,
  // on top of any that a customer has left in it.
  pub readonly bundle: Bundle,
} where stores.size <= max_stores

pub fn Setup.new(
  take denominations: List<Denomination>,
  thickness: Thickness,
  take stores: List<Store>,
  bundle: Bundle,
) -> Setup fails SetupError {
  check_currency(denominations)
  if stores.size > max_stores { fail :too_many_stores }
  for store in stores {
    for value in store.values {
      if not denominations.any(note => note.value == value) { fail :unknown_value(value) }
    }
  }

  Setup { denominations, thickness, stores, bundle }
}

fn check_currency(denominations: [Denomination]) fails SetupError {
  if denominations.is_empty() { fail :no_denominations }
  for i, note in denominations {
    for other in denominations[..i] {
      if other.value == note.value { fail :repeated_value(note.value) }
      if (other.length - note.length).abs() < min_length_gap {
        fail :lengths_too_close(other.value, note.value)
      }
    }
  }

  unit = common_unit(denominations)
  for note in denominations {
    if note.value > unit * max_value_in_units { fail :value_too_large(note.value) }
  }
}

// The largest amount that divides every note's value, or 0 if there are no notes.
pub fn common_unit(notes: [Denomination]) -> Int {
  var unit = 0
  for note in notes { unit = unit.gcd(note.value) }
  unit
}

pub fn Setup.capacity(self, holder: Holder) -> Size {
  match holder {
    :slot | :drum => @bundle
    :store(store) => @stores[store].capacity
  }
}
