import ../core/samples { fifty, five, ten, twenty }
import ../recycler { Job, Refusal }
import ../simulator { Mishap, Note }
import ./rig { Rig, serials, stocked, three_stores, value_of }

test "change is made of the notes that were deposited" {
  var rig = Rig()
  notes = rig.put_in([five, ten, twenty])
  _ = rig.confirm()
  expect rig.pay(35) == Job { number: 2, phase: :ended(:paid), amount: 35, settled: 35 }
  expect serials(rig.machine.take_notes()) == serials(notes)
  rig.expect_exact()
}

test "an amount that can't be reached is refused before anything moves" {
  var rig = stocked([twenty, fifty])
  amount = each(20, 51, 75)
  before = rig.driver.job()
  expect not rig.driver.can_pay(amount)
  expect rig.pay(amount) fails Refusal.no_change
  expect rig.driver.job() == before and rig.pay(70).settled == 70
}

test "a payout of nothing moves nothing" {
  var rig = stocked([five])
  expect rig.pay(0).phase == :ended(:paid) and rig.machine.take_notes().is_empty()
}

test "a payout waits for the slot to be empty and the deposit to be closed" {
  var rig = stocked([five, five])
  _ = rig.pay(5)
  expect rig.pay(5) fails Refusal.slot_occupied
  expect rig.accept() == :accepted(5)
  expect rig.pay(5) fails Refusal.deposit_open
  _ = rig.confirm()
  expect rig.pay(10).settled == 10
}

test "doubtful notes go to the reject box, and others take their place" {
  var rig = stocked([five, five, ten, ten])
  rig.machine.plan_mishaps([:extra(1, each(0, 60, 128))])
  expect rig.pay(10).settled == 10
  expect rig.machine.take_notes().map(note => note.value) == [5, 5]
  expect rig.driver.counts().rejects.tally.value == 20
  rig.expect_exact()
}

test "a long note that slips by a millimeter is still paid" {
  var rig = Rig()
  rig.machine.insert(Note { ..rig.machine.print(ten), length: 130 })
  _ = rig.accept()
  _ = rig.confirm()
  rig.machine.plan_mishaps([:slip(each(110, 150, 220), 1)])
  expect rig.pay(10).settled == 10
  rig.expect_exact()
}

test "a store that won't feed is left out" {
  var rig = stocked([five, five, ten])
  rig.machine.plan_mishaps([Mishap.misfeed; 3])
  expect rig.pay(10).settled == 10 and rig.machine.take_notes().size == 2
  rig.expect_exact()
}

test "if the rest can't be made, what was gathered goes back to the stores" {
  var rig = stocked([five, ten])
  rig.machine.plan_mishaps([:smooth, :scuff])
  expect rig.pay(15) fails Refusal.no_change
  expect rig.driver.job() == Job { number: 3, phase: :ended(:not_paid), amount: 15 }
  expect rig.machine.take_notes().is_empty()
  expect rig.pay(5).settled == 5
  rig.expect_exact()
}

test "a store that gives up notes that can't be counted isn't used again" {
  var rig = stocked([five, five, ten, ten, ten])
  rig.machine.plan_mishaps([:extra(1, 150)])
  expect rig.pay(10).has_lost_track
  expect value_of(rig.machine.take_notes()) == 10
  expect not rig.driver.counts().stores[1].is_counted and not rig.driver.can_pay(10)
  rig.expect_honest()
}

test "nothing is presented if another note follows one to the slot" {
  var rig = stocked([ten, ten, ten])
  rig.machine.plan_mishaps([:extra(1, each(300, 600))])
  expect rig.pay(10) fails Refusal.no_change
  expect rig.machine.take_notes().is_empty()
  rig.expect_honest()
}

test "a payout is refused for an open deposit, then for want of change, then for a slot in use" {
  var rig = three_stores([ten])
  paper = Note { serial: 999, value: 0, length: 160, thickness: 100 }
  rig.machine.insert(paper)
  expect rig.accept() == :handed_back(:unrecognized)
  expect rig.pay(5) fails Refusal.deposit_open
  expect rig.cancel() == Job { number: 2, phase: :ended(:returned), amount: 0, settled: 0 }
  expect rig.pay(5) fails Refusal.no_change
  expect rig.pay(10) fails Refusal.slot_occupied

  expect rig.machine.take_notes() == [paper]
  expect rig.pay(10) == Job { number: 3, phase: :ended(:paid), amount: 10, settled: 10 }
  expect value_of(rig.machine.take_notes()) == 10
  rig.expect_exact()
}
