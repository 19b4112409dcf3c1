import sim
import tasks
import ./core/samples { five, small_machine }

// Returns a machine whose slot has two fives, behind a closed shutter.
fn loaded() -> Simulator {
  var machine = Simulator(small_machine(), 8)
  machine.is_shutter_open = true
  for _ in 0..2 { machine.insert(machine.print(five)) }
  machine.is_shutter_open = false
  machine
}

fn run_belt(steps: Int) -> Senses {
  for _ in 0..steps { _ = Machine.step(:forward) }
  Machine.sense()
}

test "a note passes the sensors and turns in at the open gate" {
  var machine = loaded()
  with Machine = edit machine {
    Machine.set_gate(:drum, true)
    Machine.pick(:slot)
    expect run_belt(99).path == 0b01
    expect run_belt(1) is Senses { path: 0b11, thickness: 100, .. }
    expect run_belt(719).path == 1 << 7
    senses = run_belt(1)
    expect senses.path == 0 and senses.has_notes(:drum)
  }

  expect machine.notes_in(:drum).map(note => note.serial) == [2]
}

test "a double is twice as thick, and falls into the reject box if no gate is open" {
  var machine = loaded()
  machine.plan_mishaps([:extra(1, 10)])
  with Machine = edit machine {
    Machine.pick(:slot)
    expect run_belt(105).thickness == 100
    expect run_belt(10).thickness == 200
    expect run_belt(1200).path == 0
  }

  expect machine.reject_box.size == 2
}

test "reversing frees a snag, but not a jam" {
  mishap = each(Mishap.snag(50), :jam(50))
  var machine = loaded()
  machine.plan_mishaps([mishap])
  with Machine = edit machine {
    Machine.pick(:slot)
    expect run_belt(500).path == 0b01
    _ = Machine.step(:back)
    expect run_belt(60).path == if mishap is :snag(_) { 0b11 } else { 0b01 }
  }
}

test "a stuck belt can back a note out of sight, but not bring it forward" {
  var machine = loaded()
  machine.stick(:belt)
  with Machine = edit machine {
    Machine.pick(:slot)
    expect run_belt(500).path == 0b01
    _ = Machine.step(:back)
    expect run_belt(500).path == 0
  }

  expect machine.has_hidden_notes()
}

test "a double can slip, snag and then jam" {
  var machine = loaded()
  machine.plan_picks([[:extra(1, 10), :slip(50, 7), :snag(150), :jam(250)]])
  with Machine = edit machine {
    Machine.pick(:slot)
    expect run_belt(116).thickness == 100
    expect run_belt(1).thickness == 200
    expect run_belt(500).path == 0b010
    _ = Machine.step(:back)
    expect run_belt(500).path == 0b100
  }

  expect machine.notes_on_path().size == 2
}

test "a double can overshoot" {
  var machine = loaded()
  machine.plan_picks([[:extra(1, 10), :overshoot]])
  with Machine = edit machine {
    Machine.set_gate(:drum, true)
    Machine.pick(:slot)
    _ = run_belt(1300)
  }

  expect machine.reject_box.size == 2
}

expect lags([:extra(2, 10), :scuff, :extra(1, 300)]) == [0, 10, 20, 320]
expect lags([:extra(1, 10), :misfeed]) == []

test "a holder can read as empty for a while, or until its sensor is mended" {
  var machine = loaded()
  (count, expected) =
    each<(Size?, List<Bool>)>((1, [true, false, true]), (none, [true, false, false]))
  machine.blind_sensor(:slot, after: 1, count)
  with Machine = edit machine {
    readings = [Machine.sense(), Machine.step(:forward), Machine.sense()]
    expect readings.map(senses => senses.has_notes(:slot)) == expected
  }

  machine.mend_sensor()
  with Machine = edit machine { expect Machine.sense().has_notes(:slot) }
}

test "a power cut can tear a write" {
  var machine = loaded()
  machine.cut_power_after(1)
  with Memory = edit machine {
    expect Memory.write(0, [1, 2, 3, 4]) fails Offline {}
    expect Memory.read(0, 1) fails Offline {}
  }

  expect machine.memory[..5] == [1, 2, 252, 251, 255]
}

// Returns a machine that has sent the slot's notes to the first store, which has four places.
fn stored(count: Size) -> Simulator {
  var machine = Simulator(small_machine(), 0)
  machine.is_shutter_open = true
  for _ in 0..count { machine.insert(machine.print(five)) }
  with Machine = edit machine {
    Machine.set_shutter(false)
    Machine.set_gate(:store(0), true)
    for _ in 0..count {
      Machine.pick(:slot)
      _ = run_belt(1000)
    }
  }

  machine
}

test "a store takes no more than its capacity" {
  expect stored(4).notes_in(:store(0)).size == 4
  sim.allow_panics(1)
  expect tasks.isolated(() => stored(5).operations) fails tasks.StopReport { .. }
}
