import ../core/samples { fifty, five, ten, twenty }
import ../machine { Fault }
import ../recycler { Job, Refusal, Tally, Totals }
import ../simulator { Mishap }
import ./rig { Rig, serials, sold, three_stores }

test "the last note comes back, and the deposit goes on without it" {
  var rig = three_stores([])
  notes = rig.put_in([ten, fifty])
  expect rig.give_back() == :last_note(50)
  expect rig.machine.take_notes() == [notes[1]]
  expect rig.driver.job() == Job { number: 1, phase: :accepting, amount: 10 }
  expect rig.driver.counts().totals == Totals { accepted: 60, returned: 50 }

  _ = rig.put_in([five])
  expect rig.confirm() == Job { number: 1, phase: :ended(:credited), amount: 15, settled: 15 }
  rig.expect_exact()
}

test "each request gives the note before, until the deposit is open with none" {
  var rig = three_stores([])
  notes = rig.put_in([ten, ten])
  for note in reverse notes {
    expect rig.give_back() == :last_note(10)
    expect rig.machine.take_notes() == [note]
  }

  expect rig.driver.job() == Job { number: 1, phase: :accepting }
  expect rig.give_back() fails Refusal.no_notes
  expect rig.cancel() == Job { number: 1, phase: :ended(:returned) }
  expect rig.driver.counts().totals.returned == 20
  rig.expect_exact()
}

test "a restart and a cancel go by the notes that are still in the deposit" {
  var rig = three_stores([])
  notes = rig.put_in([five, ten, twenty])
  expect rig.give_back() == :last_note(20)
  expect rig.machine.take_notes() == [notes[2]]

  rig.reboot()
  expect rig.recover() == Job { number: 1, phase: :accepting, amount: 15 }
  expect rig.cancel() == Job { number: 1, phase: :ended(:returned), amount: 15, settled: 15 }
  expect serials(rig.machine.take_notes()) == serials(notes[..2])
  expect rig.driver.counts().totals.returned == 35
  rig.expect_exact()
}

test "an offer and a sale go by the notes that are still in the deposit" {
  var rig = three_stores([five])
  _ = rig.put_in([twenty, ten])
  expect rig.driver.offer(15) == 25
  expect rig.give_back() == :last_note(10)
  _ = rig.machine.take_notes()

  expect rig.driver.offer(15) == 15 and rig.driver.offer(25) is none
  expect rig.sell(15) == :made(sold(2, 20, 15, 5))
  rig.expect_exact()
}

test "the note lands on any others in the slot, and frees its place on the drum" {
  var rig = three_stores([], bundle: 2)
  notes = rig.put_in([five, ten])
  left = rig.insert(twenty)
  expect rig.accept() == :handed_back(:drum_full)
  expect rig.give_back() == :last_note(10)
  expect rig.machine.notes_in(:slot) == [left, notes[1]]

  expect rig.accept() == :accepted(10)
  expect rig.machine.notes_in(:drum) == notes and rig.driver.job().amount == 15
  expect rig.driver.counts().totals == Totals { accepted: 25, returned: 10 }
  rig.expect_exact()
}

test "the note frees its place in the stores" {
  var rig = Rig()
  _ = rig.put_in([five; 4])
  _ = rig.insert(five)
  expect rig.accept() == :handed_back(:stores_full)
  expect rig.give_back() == :last_note(5)
  expect rig.accept() == :accepted(5) and rig.accept() == :handed_back(:stores_full)
  rig.expect_exact()
}

fn Rig.expect_refused(edit self, reason: Refusal) {
  (job, memory) = (@driver.job(), copy @machine.memory)
  slot = copy @machine.notes_in(:slot)
  expect @give_back() fails Refusal(found) and found == reason
  expect @driver.job() == job and @machine.memory == memory
  expect @machine.is_shutter_open and @machine.notes_in(:slot) == slot
}

test "a request is refused for the first reason that applies, and nothing moves" {
  var rig = three_stores([])
  rig.expect_refused(:no_deposit)
  rig.reboot()
  rig.expect_refused(:needs_recovery)
  _ = rig.recover()

  _ = rig.put_in([twenty])
  rig.reboot()
  rig.expect_refused(:needs_recovery)
  _ = rig.recover()
  _ = rig.confirm()
  rig.expect_refused(:no_deposit)

  _ = rig.put_in([twenty])
  _ = rig.give_back()
  rig.expect_refused(:no_notes)
  rig.reboot()
  rig.expect_refused(:needs_recovery)
}

test "a full reject box doesn't keep the note back" {
  var rig = three_stores([five], box_capacity: 1)
  notes = rig.put_in([twenty])
  rig.machine.plan_mishaps([:scuff])
  expect rig.sell(15) fails Refusal.no_change
  expect rig.sell(15) fails Refusal.box_full
  expect rig.give_back() == :last_note(20)
  expect rig.machine.take_notes() == notes
  rig.expect_exact()
}

test "a note that's slow to feed, snags, slips or gets scuffed is still given back" {
  var rig = three_stores([])
  notes = rig.put_in([ten, fifty])
  rig.machine.plan_mishaps([each(Mishap.misfeed, :snag(150), :slip(150, 8), :scuff)])
  expect rig.give_back() == :last_note(50)
  expect serials(rig.machine.take_notes()) == [notes[1].serial]
  expect rig.confirm() == Job { number: 1, phase: :ended(:credited), amount: 10, settled: 10 }
  rig.expect_exact()
}

test "notes that stick to the last one come with it, and are no longer in the deposit" {
  var rig = three_stores([])
  notes = rig.put_in([five, ten, fifty])
  (extra, value) = each<(u8, Size)>((1, 60), (2, 65))
  rig.machine.plan_mishaps([:extra(extra, 30)])
  expect rig.give_back() == :several(Tally { notes: extra + 1, value })
  expect serials(rig.machine.take_notes()) == serials(notes.last_items(extra + 1))
  expect rig.driver.counts().totals.returned == value
  expect rig.confirm().settled == 65 - value
  rig.expect_exact()
}

test "if another note follows the last one, the whole deposit is returned" {
  var rig = three_stores([five])
  notes = rig.put_in([five, ten, fifty])
  rig.machine.plan_picks([[:extra(1, 400), each(Mishap.smooth, :scuff)]])
  expect rig.give_back()
    is :deposit_returned(Job { phase: :ended(:returned), amount: 65, has_lost_track: true, .. })
  expect serials(rig.machine.take_notes()) == serials(notes)
  rig.expect_honest()
}

test "a note that misses the slot isn't said to be back" {
  var rig = three_stores([])
  notes = rig.put_in([ten, fifty])
  rig.machine.plan_mishaps([:overshoot])
  expect rig.give_back()
    is :deposit_returned(Job { phase: :ended(:returned), amount: 60, has_lost_track: true, .. })
  expect rig.machine.take_notes() == [notes[0]] and rig.machine.reject_box == [notes[1]]
  rig.expect_honest()
}

test "a note that's taken out of a jam is still owed" {
  var rig = three_stores([])
  notes = rig.put_in([ten, fifty])
  rig.machine.plan_mishaps([:jam(600)])
  expect rig.give_back() fails Fault.jammed(_)
  expect rig.give_back() fails Refusal.needs_recovery
  expect rig.visit(:clear_path) == [notes[1]]
  expect rig.recover()
    == Job { number: 1, phase: :ended(:returned), amount: 60, settled: 10, has_lost_track: true }
  expect rig.machine.take_notes() == [notes[0]] and rig.driver.counts().totals.returned == 10
  rig.expect_honest()
}

test "a drum that won't feed leaves the deposit as it was" {
  var rig = three_stores([])
  notes = rig.put_in([ten, fifty])
  rig.machine.plan_mishaps([Mishap.misfeed; 3])
  expect rig.give_back() fails Fault.feeder_stuck(:drum)
  expect rig.recover() == Job { number: 1, phase: :accepting, amount: 60 }
  expect rig.machine.take_notes().is_empty()
  expect rig.give_back() == :last_note(50) and rig.machine.take_notes() == [notes[1]]
  rig.expect_exact()
}

test "a sale's change that's still in the slot doesn't come with the note" {
  var rig = three_stores([five, ten])
  notes = rig.put_in([twenty])
  rig.machine.plan_mishaps([Mishap.smooth] + [Mishap.misfeed; 6])
  expect rig.sell(5) fails Fault.feeder_stuck(:slot)
  expect rig.give_back() fails Refusal.needs_recovery
  expect not rig.machine.is_shutter_open

  _ = rig.recover()
  expect rig.give_back() == :last_note(20) and rig.machine.take_notes() == notes
  rig.expect_exact()
}

test "a deposit whose only note was given back can be sold at a price of zero" {
  var rig = three_stores([])
  notes = rig.put_in([ten])
  expect rig.give_back() == :last_note(10)
  expect rig.driver.offer(0) == 0 and rig.driver.offer(1) is none
  expect rig.sell(1) fails Refusal.price_above_total
  expect rig.sell(0) == :made(sold(1, 0, 0, 0))
  expect rig.machine.take_notes() == notes
  rig.expect_exact()
}
