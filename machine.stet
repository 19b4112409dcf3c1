// The hardware that the driver runs. A board, or the simulator, provides these two ports.
//
// One belt carries each note from a feeder, over the measuring head and past a row of gates. An
// open gate turns the note into its holder, and a note that passes them all falls into the reject
// box.
//
//   sensor    0      1     2  3  4  5    6      7      8         last
//   feeders > entry  head  .  .  .  .    slot   drum   stores…   reject box

pub module

// The distance from each sensor to the next, in millimeters. The feeders can only grip what's
// longer than this, so whatever is on the path covers a sensor.
pub const sensor_pitch = 100

// The longest gap between two notes that come with one pick, in millimeters.
pub const max_pick_gap = 400

pub const head_sensor = 1
pub const first_gate_sensor = 6

// With this many stores, the path's sensors still fit in a u32 with room to spare.
pub const max_stores = 8

pub type StoreIndex = Int where 0 <= it < max_stores

// A place that takes notes through a gate of its own, and feeds them back last in, first out.
pub type Holder = slot | drum | store(StoreIndex)

pub type Destination = holder(Holder) | reject_box
pub type Direction = forward | back

// `was_opened` is a latch that works with the power off. It stays set until the driver resets it.
pub type Cover = closed | open | was_opened

pub data Senses {
  // Bit n is set while sensor n is covered. A gate's sensor sees anything that's across the gate.
  path: u32,
  // What's under the head, in micrometers.
  thickness: u16,
  // These two have a bit for each holder, at its `index`.
  open_gates: u32,
  occupied: u32,
  is_box_empty: Bool,
  // This is set while the reject box still has room for one more pick.
  is_box_full: Bool,
  // This is set unless the shutter is locked shut.
  is_shutter_open: Bool,
  cover: Cover,
}

// The hardware didn't answer, as when the power fails. The operation may or may not have been done.
pub data Offline {}

Offline is Shown {
  fn text(self) -> Text { "the machine isn't answering" }
}

// Something that stops the machine until an attendant has seen to it. A jam names the sensor that's
// furthest along of those that are covered.
pub type Fault =
  | jammed(Int)
  | gate_stuck(Holder)
  | feeder_stuck(Holder)
  | shutter_stuck
  | box_full
  | cover_opened
  // The slot or the drum reads as empty, though the books show notes shut in it.
  | reads_empty(Holder)

Fault is Shown {
  fn text(self) -> Text {
    match self {
      :jammed(sensor) => "a note is jammed at sensor {sensor}"
      :gate_stuck(holder) => "the gate of {holder.label()} is stuck"
      :feeder_stuck(holder) => "{holder.label()} won't feed"
      :shutter_stuck => "the shutter is stuck"
      :box_full => "the reject box is full"
      :cover_opened => "the cover has been opened"
      :reads_empty(holder) => "{holder.label()} reads as empty, but should have notes in it"
    }
  }
}

pub fn Holder.label(self) -> Text {
  match self {
    :slot => "the slot"
    :drum => "the drum"
    :store(store) => "store {store}"
  }
}

// Each operation returns once its motion has ended. Gates and the shutter stay where they are when
// the power fails.
pub port Machine {
  sense() -> Senses fails Offline

  // Moves the belt by one millimeter, and then reads the sensors.
  step(direction: Direction) -> Senses fails Offline

  // Pushes the holder's top note up to the entry sensor. It may bring none, or several, with gaps
  // of at most `max_pick_gap`.
  pick(source: Holder) fails Offline
  set_gate(holder: Holder, is_open: Bool) fails Offline
  set_shutter(is_open: Bool) fails Offline
  reset_cover_latch() fails Offline
}

// Memory that outlasts the power and doesn't wear out, such as FRAM. A write that's cut short may
// leave anything in the bytes that it covers, but changes no others.
pub port Memory {
  read(at: Size, size: Size) -> List<u8> fails Offline
  write(at: Size, bytes: [u8]) fails Offline
}

// The holder's position along the row of gates.
pub fn Holder.index(self) -> Int {
  claim 0 <= result < max_stores + 2

  match self {
    :slot => 0
    :drum => 1
    :store(store) => store + 2
  }
}

pub fn Holder.gate_sensor(self) -> Int { first_gate_sensor + @index() }

// Lists a machine's holders in the order of their gates.
pub fn holders(store_count: Size) -> List<Holder> {
  require store_count <= max_stores

  var all: List<Holder> = [:slot, :drum]
  for store in 0..store_count { all.push(:store(store)) }
  all
}

pub fn Senses.is_covered(self, sensor: Int) -> Bool { has_bit(@path, sensor) }
pub fn Senses.is_gate_open(self, holder: Holder) -> Bool { has_bit(@open_gates, holder.index()) }
pub fn Senses.has_notes(self, holder: Holder) -> Bool { has_bit(@occupied, holder.index()) }

fn has_bit(bits: u32, position: Int) -> Bool { ((bits >> position) & 1) == 1 }

expect holders(2).map(holder => holder.gate_sensor()) == [6, 7, 8, 9]
