import ../core/samples { fifty, five, small_machine, ten, twenty }
import ../machine { Fault, Machine, Memory }
import ../recycler { Driver, Job, Refusal }
import ../setup { Setup, Store }
import ../simulator { Mishap, Note }
import ./rig { Rig, serials, stocked }

test "a confirmed deposit is credited and stored" {
  var rig = Rig()
  _ = rig.put_in([five, twenty, ten])
  expect rig.accept() == :slot_empty
  expect rig.confirm() == Job { number: 1, phase: :ended(:credited), amount: 35, settled: 35 }
  expect rig.driver.counts().stores.map(pile => pile.notes) == [[five], [ten], [twenty]]
  expect rig.confirm() fails Refusal.no_deposit
  rig.expect_exact()
}

test "a canceled deposit returns the same notes, even if they stick together or get scuffed" {
  var rig = stocked([five, ten])
  notes = rig.put_in([five, ten, ten])
  rig.machine.plan_mishaps([each(Mishap.smooth, :misfeed, :extra(1, 30), :extra(2, 0), :scuff)])
  expect rig.cancel() == Job { number: 3, phase: :ended(:returned), amount: 25, settled: 25 }
  expect serials(rig.machine.take_notes()) == serials(notes)
  rig.expect_exact()
}

test "a bad note is handed back" {
  var rig = Rig()
  good = rig.machine.print(ten)
  bad = each(
    Note { ..good, length: 124 },
    Note { ..good, length: 600 },
    Note { ..good, thickness: 80 },
    Note { ..good, is_taped: true },
  )

  rig.machine.insert(bad)
  expect rig.accept() == :handed_back(:unrecognized)
  expect rig.machine.take_notes() == [bad]
  expect rig.confirm().settled == 0
  rig.expect_exact()
}

test "a piece that's just too short passes if it slips a millimeter" {
  var rig = Rig()
  rig.machine.insert(Note { ..rig.machine.print(ten), length: 125 })
  expect rig.accept() == :handed_back(:unrecognized)

  // A slip further on would delay both of its ends, and it would be measured again.
  rig.machine.plan_mishaps([:slip(110, 1)])
  expect rig.accept() == :accepted(10)
}

test "a scrap that's too short to grip stays in the slot" {
  var rig = Rig()
  rig.machine.insert(Note { ..rig.machine.print(ten), length: 64 })
  expect rig.accept() == :handed_back(:wont_feed)
  expect rig.machine.take_notes().size == 1
}

test "a double is handed back, and its notes can be put in again" {
  var rig = Rig()
  for note in [five, fifty] { _ = rig.insert(note) }
  rig.machine.plan_mishaps([:extra(1, each(0, 40))])
  expect rig.accept() == :handed_back(:doubled)
  expect rig.accept() is :accepted(_) and rig.accept() is :accepted(_)
  expect rig.confirm().settled == 55
  rig.expect_exact()
}

test "a note that another follows is handed back with it, and the deposit goes on" {
  var rig = Rig()
  _ = rig.put_in([ten])
  notes = [rig.insert(five), rig.insert(five)]
  rig.machine.plan_mishaps([:extra(1, each(300, 520))])
  expect rig.accept() == :handed_back(:unrecognized)
  expect serials(rig.machine.take_notes()) == serials(notes)
  expect rig.confirm() == Job { number: 1, phase: :ended(:credited), amount: 10, settled: 10 }
  rig.expect_exact()
}

// This one comes later than a feeder should ever let it.
test "if an unmeasured note follows one onto the drum, the whole deposit is returned" {
  var rig = Rig()
  notes = rig.put_in([ten]) + [rig.insert(five), rig.insert(five)]
  rig.machine.plan_mishaps([:extra(1, 600)])
  expect rig.accept() == :deposit_returned
  expect rig.driver.job().has_lost_track
  expect serials(rig.machine.take_notes()) == serials(notes)
  rig.expect_honest()
}

test "notes that double on the way to the stores are still credited, and counted as rejects" {
  var rig = Rig()
  _ = rig.put_in([five, ten, twenty])
  rig.machine.plan_mishaps([:extra(1, 10)])
  expect rig.confirm().settled == 35
  expect rig.driver.counts().rejects.tally.value == 30
  rig.expect_exact()
}

test "after a fault, the driver does nothing more" {
  var rig = Rig()
  _ = rig.insert(five)
  rig.machine.plan_mishaps([:jam(300)])
  expect rig.accept() fails Fault.jammed(2)
  expect rig.accept() fails Refusal.needs_recovery
  expect rig.cancel() fails Refusal.needs_recovery
}

test "new books can't be started while the machine has notes" {
  var rig = stocked([five])
  with Machine, Memory = edit rig.machine {
    expect Driver.install(small_machine()) fails Refusal.not_empty
  }
}

// Each of the two stores has one place, and both take tens.
fn overlapping_stores() -> Rig {
  stores: List<Store> = [
    Store { values: [5, 10], capacity: 1 },
    Store { values: [10, 20], capacity: 1 },
  ]

  Rig(setup: Setup([five, ten, twenty, fifty], 100, stores, 20))
}

test "a ten is handed back if it would take the only place for the five before it" {
  var rig = overlapping_stores()
  _ = rig.put_in([five])
  _ = rig.insert(ten)
  expect rig.accept() == :handed_back(:stores_full)
  rig.expect_exact()
}

test "a ten and then a five both find a place in stores that overlap" {
  var rig = overlapping_stores()
  _ = rig.put_in([ten, five])
  expect rig.confirm().settled == 15
  expect rig.driver.counts().stores.map(pile => pile.notes) == [[five], [ten]]
  rig.expect_exact()
}
