import ../core/samples { fifty, five, ten, twenty }
import ../recycler { Job, Refusal, Totals }
import ./rig { Rig, serials }
import ./sale { sold, three_stores }

test "the last note comes back, and the deposit goes on without it" {
  var rig = three_stores([])
  notes = rig.offer([ten, fifty])
  expect rig.give_back() == :last_note(50)
  expect rig.machine.take_notes() == [notes[1]]
  expect rig.driver.job() == Job { number: 1, phase: :accepting, amount: 10 }
  expect rig.driver.counts().totals == Totals { accepted: 60, returned: 50 }

  _ = rig.offer([five])
  expect rig.confirm() == Job { number: 1, phase: :ended(:credited), amount: 15, settled: 15 }
  rig.expect_exact()
}

test "each request gives the note before, until the deposit is open with none" {
  var rig = three_stores([])
  notes = rig.offer([ten, ten])
  for note in reverse notes {
    expect rig.give_back() == :last_note(10)
    expect rig.machine.take_notes() == [note]
  }

  expect rig.driver.job() == Job { number: 1, phase: :accepting }
  expect rig.give_back() fails Refusal.no_notes
  expect rig.cancel() == Job { number: 1, phase: :ended(:returned) }
  expect rig.driver.counts().totals.returned == 20
  rig.expect_exact()
}

test "a restart and a cancel go by the notes that are still in the deposit" {
  var rig = three_stores([])
  notes = rig.offer([five, ten, twenty])
  expect rig.give_back() == :last_note(20)
  expect rig.machine.take_notes() == [notes[2]]

  rig.reboot()
  expect rig.recover() == Job { number: 1, phase: :accepting, amount: 15 }
  expect rig.cancel() == Job { number: 1, phase: :ended(:returned), amount: 15, settled: 15 }
  expect serials(rig.machine.take_notes()) == serials(notes[..2])
  expect rig.driver.counts().totals.returned == 35
  rig.expect_exact()
}

test "so do an offer and a sale" {
  var rig = three_stores([five])
  _ = rig.offer([twenty, ten])
  expect rig.driver.offer(15) == 25
  expect rig.give_back() == :last_note(10)
  _ = rig.machine.take_notes()

  expect rig.driver.offer(15) == 15 and rig.driver.offer(25) is none
  expect rig.sell(15) == :made(sold(2, 20, 15, 5))
  rig.expect_exact()
}

test "the note lands on any others in the slot, and frees its place on the drum" {
  var rig = three_stores([], bundle: 2)
  notes = rig.offer([five, ten])
  left = rig.insert(twenty)
  expect rig.accept() == :handed_back(:drum_full)
  expect rig.give_back() == :last_note(10)
  expect rig.machine.notes_in(:slot) == [left, notes[1]]

  expect rig.accept() == :accepted(10)
  expect rig.machine.notes_in(:drum) == notes and rig.driver.job().amount == 15
  expect rig.driver.counts().totals == Totals { accepted: 25, returned: 10 }
  rig.expect_exact()
}

test "the note frees its place in the stores" {
  var rig = Rig()
  _ = rig.offer([five; 4])
  _ = rig.insert(five)
  expect rig.accept() == :handed_back(:stores_full)
  expect rig.give_back() == :last_note(5)
  expect rig.accept() == :accepted(5) and rig.accept() == :handed_back(:stores_full)
  rig.expect_exact()
}

fn Rig.expect_refused(edit self, reason: Refusal) {
  (job, memory) = (@driver.job(), copy @machine.memory)
  slot = copy @machine.notes_in(:slot)
  expect @give_back() fails Refusal(found) and found == reason
  expect @driver.job() == job and @machine.memory == memory
  expect @machine.is_shutter_open and @machine.notes_in(:slot) == slot
}

test "a request is refused for the first reason that applies, and nothing moves" {
  var rig = three_stores([])
  rig.expect_refused(:no_deposit)
  rig.reboot()
  rig.expect_refused(:needs_recovery)
  _ = rig.recover()

  _ = rig.offer([twenty])
  rig.reboot()
  rig.expect_refused(:needs_recovery)
  _ = rig.recover()
  _ = rig.confirm()
  rig.expect_refused(:no_deposit)

  _ = rig.offer([twenty])
  _ = rig.give_back()
  rig.expect_refused(:no_notes)
  rig.reboot()
  rig.expect_refused(:needs_recovery)
}

test "a full reject box doesn't keep the note back" {
  var rig = three_stores([five], box_capacity: 1)
  notes = rig.offer([twenty])
  rig.machine.plan_mishaps([:scuff])
  expect rig.sell(15) fails Refusal.no_change
  expect rig.sell(15) fails Refusal.box_full
  expect rig.give_back() == :last_note(20)
  expect rig.machine.take_notes() == notes
  rig.expect_exact()
}
