// Runs the belt and the gates, and follows a piece by the sensors that it covers. A piece stops
// short of the first gate to be measured, so the gates are set while nothing is near them.
import ../machine {
  Destination, Direction, Fault, Holder, Machine, Senses, first_gate_sensor, head_sensor, holders,
  max_pick_gap, sensor_pitch,
}
import ../setup { Setup, length_tolerance, max_length, slip_tolerance }
import ./gauge { Profile }

// An edge of a moving note reaches a sensor at least once in each pitch.
const stall_steps = sensor_pitch * 3 / 2

// This is over twice the longest path, so only a flickering sensor can keep a run going so long.
const max_run_steps = 4000

const back_off_steps = 20
pub const attempts = 3

const entry_bit: u32 = 1
const head_bit: u32 = 1 << head_sensor
const stop_bit: u32 = 1 << (first_gate_sensor - 1)

// Once a note has left this sensor, whatever came with it has reached the entry sensor.
const lookout_sensor = max_pick_gap.ceil_div(sensor_pitch)

// Even the longest note is still short of the first gate there.
expect lookout_sensor * sensor_pitch + max_length + length_tolerance
  < first_gate_sensor * sensor_pitch

// `unreadable` is something that's too long, has gaps in it, or slips each time that it's measured.
// So is a note that another follows.
pub type Reading = measured(Profile) | unreadable

// What a delivery expects to see on the path.
pub type Expected = one_piece | pieces | anything

// Reads the sensors, and fails if someone may have had their hands in the machine.
pub fn sense_checking_cover() -> Senses { untouched(Machine.sense()) }

fn untouched(senses: Senses) -> Senses {
  if senses.cover is not :closed { fail Fault.cover_opened }
  senses
}

// One run of the belt in one direction. `previous_path` is what was covered before its last step.
type Run { path: u32, previous_path: u32 = 0, steps: Int = 0, changed_at: Int = 0 }

fn Run.start() -> Run { Run { path: sense_checking_cover().path } }

fn Run.step(edit self, direction: Direction) -> Senses {
  senses = untouched(Machine.step(direction))
  @steps += 1
  if senses.path != @path { @changed_at = @steps }
  @previous_path = replace(edit @path, senses.path)
  senses
}

fn Run.is_stalled(self) -> Bool {
  @steps - @changed_at >= stall_steps or @steps >= max_run_steps
}

fn jam() -> Fault {
  :jammed(max(0, Int(sense_checking_cover().path.bit_width()) - 1))
}

// Reversing a little often frees a note that has caught on something. One that hasn't reached the
// head may go behind the entry sensor.
fn back_off() {
  var run = Run.start()
  for _ in 0..back_off_steps { _ = run.step(:back) }
}

// Runs the belt forward until `watch` has an answer. Each time that the run stalls, `at_stall` may
// answer or try to free the piece. After the last attempt, it's a jam.
fn run_until(
  watch: fn(Run) -> Bool?,
  at_stall: fn(Run) -> Bool? fails Fault | machine.Offline,
) -> Bool {
  for _ in 0..attempts {
    var run = Run.start()
    while not run.is_stalled() {
      if watch(run) is some(answer) { return answer }
      _ = run.step(:forward)
    }

    if at_stall(run) is some(answer) { return answer }
  }

  fail jam()
}

// Does that for a piece that's past the head. Backing off can't take such a piece out of sight, so
// it needs none of the care that `deliver` takes.
fn follow_until(watch: fn(Run) -> Bool?) -> Bool {
  run_until(watch, at_stall: _ => {
    back_off()
    none
  })
}

// Runs the belt until a sensor is covered, for at most that many steps, and says whether one is.
fn draw_out(most_steps: Int) -> Bool {
  var run = Run.start()
  while run.path == 0 and run.steps < most_steps { _ = run.step(:forward) }
  run.path != 0
}

// Whether the pick brought anything.
pub fn has_picked() -> Bool { draw_out(stall_steps) }

// Measures the piece that was picked, wherever it has got to, and stops it short of the gates.
pub fn measure(setup: Setup) -> Reading {
  // The books take a note that can be identified to be all that was picked.
  claim if succeeds and result is :measured(profile) and profile.identify(setup) is not none {
    last is_alone returned true
  }

  var has_stalled = false
  for attempt in 1..=attempts {
    rewind()
    match scan(setup, is_last_attempt: attempt == attempts) {
      :out_of_sight => fail jam()
      :done(reading) => {
        is_note = reading is :measured(profile) and profile.identify(setup) is not none
        return if is_note and not is_alone() { :unreadable } else { reading }
      }
      :slipped => has_stalled = false
      :stalled => {
        has_stalled = true
        back_off()
      }
    }
  }

  if has_stalled { fail jam() }
  :unreadable
}

// Backs the piece up until none of it has reached the head.
fn rewind() {
  var run = Run.start()
  while run.path >= head_bit {
    if run.is_stalled() { fail jam() }
    _ = run.step(:back)
  }
}

type Scan = out_of_sight | done(Reading) | slipped | stalled

// One end of the piece: the sensor that it should come to next, and the step of its last one.
type Edge { next: u32, passed_at: Int = 0 }

// Returns how many steps early or late the edge was.
fn Edge.pass(edit self, step: Int) -> Int {
  @next <<= 1
  (step - replace(edit @passed_at, step) - sensor_pitch).abs()
}

// A piece that slips under the head looks longer than it is, and could pass for another note. So
// both of its ends are timed from sensor to sensor, which covers every step of the measurement.
fn scan(setup: Setup, is_last_attempt: Bool) -> Scan {
  var run = Run.start(), profile = Profile {}, slip = 0
  var front = Edge { next: if run.path == 0 { entry_bit } else { head_bit } }
  var back = Edge { next: entry_bit }
  while not run.is_stalled() {
    senses = run.step(:forward)
    previous = run.previous_path
    if (senses.path & head_bit) != 0 { profile.add(senses.thickness, setup.thickness) }
    if senses.path == previous { continue }

    reached = senses.path & ~previous
    if reached != 0 {
      if reached != front.next or reached == stop_bit { return :done(:unreadable) }
      error = front.pass(run.steps)
      if reached > head_bit { slip += error }
    }

    left = previous & ~senses.path
    if left != 0 {
      if left != back.next { return :done(:unreadable) }
      error = back.pass(run.steps)
      if left == head_bit {
        // Even a slip that's tolerated can make a good note look too long.
        is_tolerant = is_last_attempt or profile.identify(setup) is not none
        limit = if is_tolerant { slip_tolerance } else { 0 }
        return if slip + error > limit { :slipped } else { :done(:measured(profile)) }
      }
    }
  }

  if front.next == entry_bit { :out_of_sight } else { :stalled }
}

// Runs a measured note on past the lookout sensor, and says whether nothing came after it.
fn is_alone() -> Bool {
  follow_until(run => {
    if run.path == 0 or (run.path & entry_bit) != 0 { return false }
    if run.path.trailing_zeros() > lookout_sensor { true } else { none }
  })
}

// Sets the gates, and runs the belt until the path is clear. Returns false as soon as the sensors
// show something other than what's expected, with the path as it is.
pub fn deliver(setup: Setup, destination: Destination, expected: Expected) -> Bool {
  set_gates(setup, destination)

  // An attendant may have taken a note, and left its follower behind the entry sensor.
  if expected is :anything {
    _ = draw_out(max_length + length_tolerance + max_pick_gap + 1)
  }

  exit_bit = exit_of(setup, destination)
  run_until(
    watch: run => {
      if not is_plausible(run.path, exit_bit, expected) { return false }

      // Of several pieces, more may be coming, so a clear path has to stay clear until a stall.
      if run.path == 0 and expected is :one_piece { not run.has_vanished(exit_bit) } else { none }
    },
    at_stall: run => {
      if run.path == 0 {
        return expected is not :one_piece or not run.has_vanished(exit_bit)
      }

      // After a recovery the piece may be anywhere, even short of the head. A clear path is taken
      // for an arrival, so it mustn't be backed out of sight.
      if run.path >= head_bit { back_off() }
      none
    },
  )
}

// Whether the last step cleared the path from anywhere but the exit.
fn Run.has_vanished(self, exit_bit: u32) -> Bool {
  @path == 0 and @previous_path != 0 and @previous_path != exit_bit
}

// Follows a piece that has run past its gate until it's past them all, and so has to fall into the
// reject box. Returns false as soon as the sensors show anything else, with the path as it is.
pub fn follow_overshoot(setup: Setup, destination: Destination) -> Bool {
  if not has_overshot(sense_checking_cover().path, exit_of(setup, destination)) { return false }

  box_bit = exit_of(setup, :reject_box)
  follow_until(run => {
    if run.path == box_bit { return true }
    if run.path == 0 or has_gap(run.path) { false } else { none }
  })
}

// The bit of the last sensor that a piece covers on its way to the destination.
fn exit_of(setup: Setup, destination: Destination) -> u32 {
  u32(1) << match destination {
    :holder(holder) => holder.gate_sensor()
    :reject_box => first_gate_sensor + holders(setup.stores.size).size
  }
}

fn is_plausible(path: u32, exit_bit: u32, expected: Expected) -> Bool {
  match expected {
    :one_piece => not has_overshot(path, exit_bit) and not has_gap(path)
    :pieces => not has_overshot(path, exit_bit)
    :anything => true
  }
}

fn has_overshot(path: u32, exit_bit: u32) -> Bool { (path >> 1) >= exit_bit }
fn has_gap(path: u32) -> Bool { (path & ~(path >> 1)).count_ones() > 1 }

// The gates past the destination are closed too, so a note that overshoots ends in the reject box.
fn set_gates(setup: Setup, destination: Destination) {
  senses = sense_checking_cover()
  for holder in holders(setup.stores.size) {
    is_wanted = destination == :holder(holder)
    if senses.is_gate_open(holder) != is_wanted { swing(holder, is_wanted) }
  }
}

// This is the only function that moves a gate.
pub fn swing(holder: Holder, is_open: Bool) {
  claim before Machine.set_gate(moved, _) {
    last Machine.sense returned senses and not senses.is_covered(moved.gate_sensor())
  }

  claim Machine.step never called and Machine.pick never called

  if sense_checking_cover().is_covered(holder.gate_sensor()) { fail jam() }
  Machine.set_gate(holder, is_open)
  if sense_checking_cover().is_gate_open(holder) != is_open { fail Fault.gate_stuck(holder) }
}
