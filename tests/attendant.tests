import ../core/samples { fifty, five, ten, twenty }
import ../machine { Fault, Machine }
import ../recycler { Job, Pile, Refusal, Totals }
import ../setup { Denomination }
import ../simulator { Mishap }
import ./rig { Call, Chore, Rig, serials, stocked, three_stores, value_of }
import ./sweep { sweep }

test "a note that's taken out of a jam isn't counted as paid" {
  var rig = stocked([five, ten])
  rig.machine.plan_mishaps([:smooth, :jam(each(400, 650))])
  expect rig.pay(15) fails Fault.jammed(_)
  expect rig.recover() fails Fault.jammed(_)
  expect rig.machine.take_notes().is_empty()

  expect rig.visit(:clear_path).size == 1
  expect rig.recover()
    == Job { number: 3, phase: :ended(:not_paid), amount: 15, has_lost_track: true }
  expect rig.machine.take_notes().is_empty()
  expect rig.driver.counts().totals.uncertain == 10
  expect rig.driver.counts().stores.all(pile => pile.is_counted) and rig.driver.can_pay(5)
  rig.expect_honest()
}

test "a jam before the head leaves its store in doubt until that's emptied" {
  var rig = stocked([ten, ten, ten])
  rig.machine.plan_mishaps([:jam(50)])
  expect rig.pay(10) fails Fault.jammed(0)
  _ = rig.visit(:clear_path)
  _ = rig.recover()
  expect not rig.driver.counts().stores[1].is_counted

  _ = rig.visit(:empty(:store(1)))
  _ = rig.recover()
  expect rig.driver.counts().stores[1] == Pile {}
  expect rig.driver.counts().totals.uncertain == 30
  rig.expect_honest()
}

test "a jam in a deposit returns the rest of it, and reports what's owed" {
  var rig = Rig()
  notes = rig.put_in([five, ten])
  _ = rig.insert(twenty)

  // The twenty joins the deposit at 537 mm, where it's known that nothing follows it.
  (at, sensor, amount) = each((u16(500), 4, 15), (536, 5, 15), (537, 5, 35), (750, 7, 35))
  rig.machine.plan_mishaps([:jam(at)])
  expect rig.accept() fails Fault.jammed(found) and found == sensor
  _ = rig.visit(:clear_path)
  expect rig.recover()
    == Job { number: 1, phase: :ended(:returned), amount, settled: 15, has_lost_track: true }
  expect serials(rig.machine.take_notes()) == serials(notes)
  rig.expect_honest()
}

test "a confirmed deposit is credited despite a jam" {
  var rig = Rig()
  _ = rig.put_in([five, ten])
  rig.machine.plan_mishaps([:jam(each(50, 500))])
  expect rig.confirm() fails Fault.jammed(_)
  _ = rig.visit(:clear_path)
  expect rig.recover() is Job { phase: :ended(:credited), settled: 15, .. }
  rig.expect_honest()
}

test "a deposit can't be confirmed once the cover has been open" {
  var rig = Rig()
  notes = rig.put_in([five])
  rig.machine.open_cover()
  expect rig.confirm() fails Fault.cover_opened
  expect rig.recover() fails Fault.cover_opened
  rig.machine.close_cover()
  expect rig.recover().phase == :ended(:returned)
  expect rig.machine.take_notes() == notes
  rig.expect_exact()
}

test "each outcome is true, at whatever point of a call the cover is opened" {
  set_time_limit(120s)
  call = each(Call.all)
  chore = each(Chore.look, :clear_path)
  var start = stocked([five, five])
  deposit: List<Denomination> = if call is :sell | :give_back { [ten, five] } else { [ten] }
  own = start.prepare(call, deposit, waiting: [twenty])

  operations = sweep(
    :opened_cover,
    () => start.duplicate(),
    (edit trial) => trial.make(call),
    (edit trial, _) => {
      _ = trial.visit(chore)
      job = trial.recover()
      trial.expect_honest()
      received = trial.machine.take_notes()
      expect value_of(received) >= trial.driver.counts().totals.returned
      if call is :sell {
        expect trial.driver.counts().totals.paid == job.change
        expect job.phase == :ended(:sold) or serials(received) == serials(own)
      }

      // A note that never came back is still in the job's amount.
      if call is :give_back {
        expect job.phase == :ended(:returned) and received.all(note => own.has(note))
        expect job.amount == 15 or (job.amount == 10 and received.has(own[1]))
      }

      match job.phase {
        :ended(:returned) => expect job.has_lost_track or serials(received) == serials(own)
        :ended(:paid) => expect value_of(received) == 10
        :ended(:sold) => expect value_of(received) == 10 and job.settled == 5 and job.change == 10
        else => expect job.phase.is_idle() and received.is_empty()
      }
    },
  )

  expect operations > 700  // Each of the calls runs the belt further than this.
}

test "a payout that a stuck shutter hides isn't paid" {
  var rig = stocked([five])
  with Machine = edit rig.machine { Machine.set_shutter(false) }
  rig.machine.stick(:shutter)
  expect rig.pay(5) fails Fault.shutter_stuck
  _ = rig.visit(:clear_path)
  expect rig.recover().phase == :ended(:not_paid)
  expect rig.machine.take_notes().is_empty() and rig.driver.can_pay(5)
  rig.expect_exact()
}

test "a full reject box stops the machine until it's collected" {
  var rig = stocked([five, five, five], box_capacity: 1)
  rig.machine.plan_mishaps([:scuff])
  expect rig.pay(5) fails Fault.box_full
  expect rig.recover().phase == :ended(:not_paid)
  expect rig.pay(5) fails Refusal.box_full

  _ = rig.visit(:empty_box)
  _ = rig.recover()
  expect rig.driver.counts().totals.collected == 5 and rig.pay(10).settled == 10
  rig.expect_exact()
}

test "a driver that has been loaded has to recover first" {
  var rig = stocked([five])
  rig.reboot()
  expect rig.pay(5) fails Refusal.needs_recovery
  expect rig.recover() is Job { number: 1, phase: :ended(:credited), .. }
  expect rig.pay(5).number == 2
}

test "nothing is picked while the shutter is stuck open" {
  var rig = stocked([five])
  rig.machine.stick(:shutter)
  expect rig.pay(5) fails Fault.shutter_stuck
  expect rig.machine.notes_in(:store(0)).size == 1
}

test "a cancel that the drum holds up is finished later" {
  var rig = Rig()
  notes = rig.put_in([five])
  rig.machine.plan_mishaps([Mishap.misfeed; 3])
  expect rig.cancel() fails Fault.feeder_stuck(:drum)
  expect rig.recover().phase == :ended(:returned)
  expect rig.machine.take_notes() == notes
  rig.expect_exact()
}

test "a payout is never wrong, even if the books are" {
  var rig = stocked([twenty, fifty])

  // This moves the fifty to the reject box without the driver's knowing.
  with Machine = edit rig.machine {
    Machine.set_gate(:store(2), false)
    Machine.pick(:store(2))
    for _ in 0..1400 { _ = Machine.step(:forward) }
  }

  expect rig.pay(50) fails Refusal.no_change
  expect rig.machine.take_notes().is_empty()
  rig.expect_honest()
}

test "a note that's left on the path of a machine at rest goes to the reject box" {
  var rig = stocked([five])
  stray = rig.insert(ten)
  with Machine = edit rig.machine {
    Machine.set_shutter(false)
    Machine.pick(:slot)
  }

  rig.reboot()
  expect rig.recover() == Job { number: 1, phase: :ended(:credited), amount: 5, settled: 5 }
  expect rig.machine.reject_box == [stray] and not rig.driver.counts().rejects.is_exact
  rig.expect_honest()
}

test "a store that an attendant empties is collected, and the others go on paying" {
  var rig = three_stores([five, five, ten, ten, ten])
  _ = rig.visit(:empty(:store(1)))
  _ = rig.recover()
  expect rig.driver.counts().totals == Totals { accepted: 40, collected: 30 }
  expect rig.driver.counts().stores[1] == Pile {}

  expect not rig.driver.can_pay(20)
  expect rig.pay(20) fails Refusal.no_change
  expect rig.pay(10).settled == 10
  expect rig.machine.take_notes().map(note => note.value) == [5, 5]
  rig.expect_exact()
}

test "a jam before the head sends the rest of a confirmed deposit to the reject box" {
  var rig = three_stores([])
  _ = rig.put_in([five; 20])
  rig.machine.plan_mishaps([:jam(50)])
  expect rig.confirm() fails Fault.jammed(0)
  _ = rig.visit(:clear_path)
  expect rig.recover()
    == Job { number: 1, phase: :ended(:credited), amount: 100, settled: 100, has_lost_track: true }

  counts = rig.driver.counts()
  expect rig.machine.reject_box.size == 19 and not counts.rejects.is_exact
  expect counts.stores.all(pile => pile == Pile {}) and counts.totals.uncertain == 100
  rig.expect_honest()
}
