import ../setup { Denomination }
import ../simulator { Mishap, Note, Simulator }
import ./samples { five, small_machine }

// Returns a machine that has just picked from a slot with three fives in it.
fn picked(mishap: Mishap) -> Simulator {
  var machine = Simulator(small_machine(), 0)
  with Machine = edit machine { Machine.set_shutter(true) }
  for _ in 0..3 { machine.insert(machine.print(five)) }
  machine.plan_mishaps([mishap])
  with Machine = edit machine {
    Machine.set_shutter(false)
    Machine.pick(:slot)
  }

  machine
}

fn measured_length(mishap: Mishap) -> Int? {
  with Machine = picked(mishap) {
    :measured(profile) = measure(small_machine()) else return none
    profile.length
  }
}

test "a piece is measured from end to end, unless it has a gap or is too long" {
  expect measured_length(:smooth) == 120
  expect measured_length(:extra(1, 30)) == 150
  expect measured_length(:extra(2, 120)) == 360
  expect measured_length(:extra(1, each(121, 170, 219))) is none
}

test "a note isn't measured if another follows it, at any distance that a feeder allows" {
  expect measured_length(:extra(1, u16(120 + each(1..=max_pick_gap)))) is none
}

test "the longest note stops short of the gates" {
  longest = Denomination { value: 1, length: max_length }
  setup = Setup([longest], 100, [], 1)
  var machine = Simulator(setup, 0)
  with Machine = edit machine { Machine.set_shutter(true) }
  machine.insert(Note { ..machine.print(longest), length: u16(max_length + length_tolerance) })
  with Machine = edit machine {
    Machine.set_shutter(false)
    Machine.pick(:slot)
    expect measure(setup) is :measured(_)
    expect Machine.sense().path == stop_bit
  }
}

test "a pick that brings nothing isn't a jam" with Machine = picked(:misfeed) {
  expect not has_picked()
}

test "a note that's backed out of sight and sticks there isn't taken for an empty pick" {
  var machine = picked(:misfeed)
  machine.plan_picks([[:snag(5), :jam(0)]])
  with Machine = edit machine {
    Machine.pick(:slot)
    expect measure(small_machine()) fails Fault.jammed(0)
  }
}

// A slip of 8 mm would make a five look like a ten.
test "a slip or a snag doesn't change the length, wherever it happens" {
  at = u16(each(1..530))
  expect measured_length(:slip(at, 8)) == 120
  expect measured_length(:snag(at)) == 120
}

test "a note is delivered to each destination, despite a snag" {
  holder = each(holders(3))
  var machine = picked(each(Mishap.smooth, :snag(400), :snag(650)))
  with Machine = edit machine {
    _ = measure(small_machine())
    expect deliver(small_machine(), :holder(holder), :one_piece)
  }

  expect machine.notes_in(holder).last()?.serial == 3
}

test "a jam is reported with its place" {
  with Machine = picked(:jam(150)) { expect measure(small_machine()) fails Fault.jammed(1) }
  with Machine = picked(:jam(750)) {
    _ = measure(small_machine())
    expect deliver(small_machine(), :reject_box, :one_piece) fails Fault.jammed(7)
  }
}

test "a follower or an overshoot is noticed, and can then be run out" {
  var machine = picked(each(Mishap.extra(1, 221), :extra(1, 520), :extra(1, 600), :overshoot))
  with Machine = edit machine {
    _ = scan(small_machine(), is_last_attempt: true)
    expect not deliver(small_machine(), :holder(:slot), :one_piece)
    expect deliver(small_machine(), :holder(:slot), :anything)
  }

  expect machine.notes_on_path().is_empty()
}

test "a gate stays where it is while a note is across it" with Machine = picked(:smooth) {
  for _ in 0..700 { _ = Machine.step(:forward) }
  expect deliver(small_machine(), :holder(:drum), :one_piece) fails Fault.jammed(7)
  expect Machine.set_gate never called
}

test "a note isn't sent toward a gate that's stuck" {
  var machine = picked(:smooth)
  machine.stick(:gate(:drum))
  with Machine = edit machine {
    expect deliver(small_machine(), :holder(:drum), :one_piece) fails Fault.gate_stuck(:drum)
    expect Machine.sense().path == entry_bit
  }
}

// A belt that loses one step in every 25.
type WornBelt { steps: Int = 0 }

WornBelt is Machine {
  forward sense, pick, set_gate, set_shutter, reset_cover_latch

  fn step(edit self, direction: Direction) -> Senses {
    @steps += 1
    if @steps % 25 == 0 { Machine.sense() } else { Machine.step(direction) }
  }
}

test "a note that slips every time isn't given a length" with Machine = picked(:smooth) {
  with Machine = WornBelt {} { expect measure(small_machine()) == :unreadable }
}

test "a note that vanishes before its gate hasn't arrived" with Machine = picked(:smooth) {
  _ = measure(small_machine())
  Machine.step.answer_next(Senses { ..Machine.sense(), path: 0 })
  expect not deliver(small_machine(), :holder(:drum), :one_piece)
}
