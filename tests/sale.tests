import ../core/samples { fifty, five, ten, twenty }
import ../machine { Fault, Machine }
import ../recycler { Job, Refusal }
import ../simulator { Mishap }
import ./rig { one_store, serials, sold, stocked, three_stores, value_of }

test "change is paid before the deposit can bury it" {
  var rig = one_store([ten])
  change = copy rig.machine.notes_in(:store(0))
  deposit = rig.put_in([twenty])
  expect rig.sell(10) == :made(sold(2, 20, 10, 10))
  expect rig.machine.notes_in(:slot) == change and rig.machine.notes_in(:store(0)) == deposit
  expect rig.driver.counts().totals.paid == 10

  rig.reboot()
  expect rig.recover() == sold(2, 20, 10, 10) and rig.driver.counts().totals.paid == 10
  expect rig.cancel() fails Refusal.no_deposit
  rig.expect_exact()
}

test "a price that's too high or has no change is refused, and the offer is one that has" {
  var rig = three_stores([five, five, five, ten])
  _ = rig.put_in([fifty])
  expect rig.sell(each(51, 55)) fails Refusal.price_above_total
  expect rig.sell(15) fails Refusal.no_change
  expect rig.driver.offer(55) is none and rig.driver.offer(51) is none
  for (price, offer) in [(0, 25), (15, 25), (25, 25), (42, 45), (46, 50), (50, 50)] {
    expect rig.driver.offer(price) == offer
  }

  expect rig.sell(25) == :made(sold(5, 50, 25, 25))
  expect rig.machine.take_notes().map(note => note.value).sorted() == [5, 5, 5, 10]
  rig.expect_exact()
}

test "a deposit's own notes don't serve as change" {
  var rig = three_stores([])
  deposit = rig.put_in([ten, ten])
  expect rig.sell(10) fails Refusal.no_change
  expect rig.driver.offer(10) == 20
  expect rig.cancel().settled == 20 and serials(rig.machine.take_notes()) == serials(deposit)
  rig.expect_exact()
}

test "there's no offer without an open deposit" {
  var rig = three_stores([])
  expect rig.driver.offer(0) is none
  _ = rig.put_in([ten])
  _ = rig.confirm()
  expect rig.driver.offer(0) is none
}

test "an offer's change fits in one bundle" {
  var rig = three_stores([five; 21])
  _ = rig.put_in([fifty, fifty, fifty])
  expect rig.driver.offer(0) == 50
  expect rig.sell(45) fails Refusal.no_change
  expect rig.sell(50) == :made(sold(22, 150, 50, 100))
  rig.expect_exact()
}

test "a price of zero changes the whole deposit, with the fewest notes" {
  var rig = three_stores([five, five, ten, ten])
  _ = rig.put_in([twenty])
  expect rig.sell(0) == :made(sold(5, 20, 0, 20))
  expect rig.machine.take_notes().map(note => note.value) == [10, 10]
  rig.expect_exact()
}

test "a note in the slot holds up only a sale with change" {
  var rig = one_store([ten])
  _ = rig.put_in([twenty])
  left = rig.insert(fifty)
  expect rig.sell(10) fails Refusal.slot_occupied
  expect rig.machine.is_shutter_open
  expect rig.sell(20) == :made(sold(2, 20, 20, 0))
  expect rig.machine.take_notes() == [left] and rig.driver.counts().totals.paid == 0
  rig.expect_exact()
}

test "a sale is refused for the first reason that applies, and nothing moves" {
  var rig = stocked([five, five, five], box_capacity: 1)
  expect rig.sell(5) fails Refusal.no_deposit
  _ = rig.put_in([twenty])
  is_box_full = each(false, true)
  if is_box_full {
    rig.machine.plan_mishaps([:scuff])
    expect rig.sell(15) fails Fault.box_full
    expect rig.sell(25) fails Refusal.needs_recovery
    expect rig.recover().phase == :accepting
  }

  _ = rig.insert(ten)
  (job, counts, memory) = (rig.driver.job(), rig.driver.counts(), copy rig.machine.memory)
  expect rig.sell(25) fails Refusal.price_above_total
  expect rig.sell(0) fails Refusal(reason)
    and reason == if is_box_full { :box_full } else { :no_change }
  expect rig.sell(15) fails Refusal(other)
    and other == if is_box_full { :box_full } else { :slot_occupied }
  expect rig.driver.job() == job and rig.driver.counts() == counts and rig.machine.memory == memory
  rig.expect_exact()
}

test "a sale with no change is made even if the reject box is full" {
  var rig = stocked([five, five], box_capacity: 1)
  _ = rig.put_in([twenty])
  rig.machine.plan_mishaps([:scuff])
  expect rig.sell(15) fails Fault.box_full
  _ = rig.recover()
  expect rig.sell(20) fails Fault.box_full

  _ = rig.visit(:empty_box)
  expect rig.recover() == sold(3, 20, 20, 0)
  rig.expect_exact()
}

test "a reject box that fills with change in the slot holds the deposit until it's emptied" {
  var rig = stocked([five, five, five], box_capacity: 1)
  deposit = rig.put_in([twenty])
  rig.machine.plan_mishaps([:smooth, :scuff])
  expect rig.sell(10) fails Fault.box_full
  expect rig.recover() fails Fault.box_full
  expect rig.machine.take_notes().is_empty()

  _ = rig.visit(:empty_box)
  expect rig.recover() == Job { number: 4, phase: :ended(:returned), amount: 20, settled: 20 }
  expect rig.machine.take_notes() == deposit
  rig.expect_exact()
}

test "a doubtful note goes to the reject box, and the rest of the change is planned again" {
  var rig = three_stores([five, five, ten])
  _ = rig.put_in([twenty])
  rig.machine.plan_mishaps([:scuff])
  expect rig.sell(10) == :made(sold(4, 20, 10, 10))
  expect rig.machine.take_notes().map(note => note.value) == [5, 5]
  rig.expect_exact()
}

test "if the change can't be completed, it goes back and the deposit stays open" {
  var rig = three_stores([five, ten, ten])
  first = rig.machine.notes_in(:store(1))[1]
  _ = rig.put_in([fifty])
  rig.machine.plan_mishaps([:smooth, :scuff])
  expect rig.sell(30) fails Refusal.no_change
  expect value_of(rig.machine.reject_box) == 10 and rig.machine.notes_in(:store(1)) == [first]
  expect rig.machine.notes_in(:slot).is_empty() and rig.machine.is_shutter_open
  expect rig.driver.job() == Job { number: 4, phase: :accepting, amount: 50 }

  expect rig.driver.offer(30) == 35
  expect rig.sell(35) == :made(sold(4, 50, 35, 15))
  expect rig.machine.take_notes().map(note => note.value).sorted() == [5, 10]
  rig.expect_exact()
}

test "a deposit whose sale failed can be added to, and confirmed or canceled" {
  var rig = three_stores([ten, ten])
  var deposit = rig.put_in([fifty])
  rig.machine.plan_mishaps([:smooth, :scuff])
  expect rig.sell(30) fails Refusal.no_change
  deposit += rig.put_in([five])
  if each(true, false) {
    expect rig.confirm() == Job { number: 3, phase: :ended(:credited), amount: 55, settled: 55 }
  } else {
    expect rig.cancel() == Job { number: 3, phase: :ended(:returned), amount: 55, settled: 55 }
    expect serials(rig.machine.take_notes()) == serials(deposit)
  }

  rig.expect_exact()
}

test "a sale that loses track of a note and has no change returns the deposit, and says so" {
  var rig = three_stores([five, ten, ten])
  deposit = rig.put_in([twenty])
  rig.machine.plan_picks([[], each<List<Mishap>>([:overshoot, :extra(1, 600)], [:extra(1, 150)])])
  expect rig.sell(5) == :deposit_returned(Job {
    number: 4,
    phase: :ended(:returned),
    amount: 20,
    settled: 20,
    has_lost_track: true,
  })

  expect rig.machine.take_notes() == deposit and rig.driver.counts().totals.paid == 0
  rig.expect_honest()
}

test "a sale that loses track of a note is still made if other stores have the change" {
  var rig = three_stores([five, five, ten, ten])
  _ = rig.put_in([twenty])
  rig.machine.plan_mishaps([:extra(1, 150)])
  expect rig.sell(10) == :made(Job { ..sold(5, 20, 10, 10), has_lost_track: true })
  expect rig.machine.take_notes().map(note => note.value) == [5, 5]
  rig.expect_honest()
}

test "if the change is taken out of a jam, the deposit is returned" {
  var rig = one_store([ten])
  deposit = rig.put_in([twenty])
  rig.machine.plan_mishaps([:jam(600)])
  expect rig.sell(10) fails Fault.jammed(_)
  expect value_of(rig.visit(:clear_path)) == 10
  expect rig.recover()
    == Job { number: 2, phase: :ended(:returned), amount: 20, settled: 20, has_lost_track: true }
  expect rig.machine.take_notes() == deposit
  expect rig.driver.counts().totals.paid == 0 and rig.driver.counts().totals.uncertain == 10
  rig.expect_honest()
}

test "if the deposit jams, the sale stands and its change is never shut in" {
  var rig = one_store([ten])
  _ = rig.put_in([twenty])
  rig.machine.plan_mishaps([:smooth, :jam(600)])
  expect rig.sell(10) fails Fault.jammed(_)
  expect rig.machine.is_shutter_open and value_of(rig.machine.take_notes()) == 10
  expect rig.recover() fails Fault.jammed(_)
  expect rig.machine.is_shutter_open

  expect value_of(rig.visit(:clear_path)) == 20
  expect rig.recover() == Job { ..sold(2, 20, 10, 10), has_lost_track: true }
  expect rig.driver.counts().totals.paid == 10 and rig.driver.counts().totals.uncertain == 20
  rig.expect_honest()
}

test "a sale whose change a stuck shutter hides isn't made" {
  var rig = one_store([ten])
  deposit = rig.put_in([twenty])
  with Machine = edit rig.machine { Machine.set_shutter(false) }
  rig.machine.stick(:shutter)
  expect rig.sell(10) fails Fault.shutter_stuck
  _ = rig.visit(:clear_path)
  expect rig.recover() == Job { number: 2, phase: :ended(:returned), amount: 20, settled: 20 }
  expect rig.machine.take_notes() == deposit
  rig.expect_exact()
}
