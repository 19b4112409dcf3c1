// Cuts the power at every operation of a job: each millimeter of the belt, and inside each write.
// With no hands in the machine, every count has to come out exact.
import ../core/samples { five, ten, twenty }
import ../machine { Fault, Offline }
import ../recycler { Job, Pile, Refusal }
import ../simulator { Mishap, Simulator }
import ./rig { Rig, one_store, serials, sold, stocked, value_of }
import ./sweep { sweep }

// Runs the work with each cut in turn, until there's one that it finishes before. After each, the
// power fails again during the recovery, and then the check is given the job that's reported.
fn at_every_cut(
  start: Rig,
  work: fn(edit Rig) fails Offline | Fault | Refusal,
  check: fn(edit Rig, Job),
) {
  _ = sweep(
    :power_cut,
    () => start.duplicate(),
    (edit trial) => work(edit trial),
    (edit trial, cut) => {
      trial.reboot()
      trial.machine.cut_power_after(second_cut(cut))
      _ = trial.recover() catch Offline {} {}

      trial.reboot()
      job = trial.recover()
      trial.expect_exact()
      check(edit trial, job)
    },
  )
}

// Half of these fall among a recovery's first reads and writes, and the rest are spread over it.
fn second_cut(first: Int) -> Size {
  if first % 2 == 0 { first / 2 % 24 } else { first * 37 % 1500 }
}

test "a note that's being accepted ends in the deposit or in the slot" {
  set_time_limit(120s)
  var start = Rig()
  notes = start.put_in([five]) + [start.insert(ten), start.insert(twenty)]
  start.machine.plan_mishaps([each(Mishap.smooth, :extra(1, 20), :snag(150))])
  at_every_cut(
    start,
    (edit trial) => { _ = trial.accept() },
    (edit trial, job) => {
      expect job.phase == :accepting and not job.has_lost_track
      expect job.amount == value_of(trial.machine.notes_in(:drum))
      expect serials(trial.machine.notes_in(:drum) + trial.machine.take_notes()) == serials(notes)
    },
  )
}

test "a note that's being given back is in the slot exactly when it has left the deposit's total" {
  set_time_limit(120s)
  var start = stocked([twenty])
  notes = start.put_in([five, ten, twenty])
  left = start.insert(five)
  (mishap, kept) = each((Mishap.smooth, 2), (:scuff, 2), (:snag(150), 2), (:extra(1, 20), 1))
  start.machine.plan_mishaps([mishap])
  at_every_cut(
    start,
    (edit trial) => { _ = trial.give_back() },
    (edit trial, job) => {
      held = if job.amount == 35 { notes[..] } else { notes[..kept] }
      expect job == Job { number: 2, phase: :accepting, amount: value_of(held) }
      expect trial.machine.notes_in(:drum) == held
      expect serials(trial.machine.take_notes()) == serials(notes[held.size..] + [left])
      expect trial.driver.counts().totals.returned == 35 - job.amount
    },
  )
}

test "a deposit that's being confirmed is credited in full, or is still open" {
  set_time_limit(120s)
  var start = Rig()
  notes = start.put_in([five, ten])
  at_every_cut(
    start,
    (edit trial) => { _ = trial.confirm() },
    (edit trial, job) => {
      if job.phase is :accepting {
        expect trial.machine.notes_in(:drum) == notes
      } else {
        expect job == Job { number: 1, phase: :ended(:credited), amount: 15, settled: 15 }
        expect trial.driver.can_pay(15)
      }

      expect trial.machine.take_notes().is_empty()
    },
  )
}

test "a note that overshoots its store is counted in the reject box" {
  set_time_limit(120s)
  var start = Rig()
  _ = start.put_in([each(five, twenty)])
  start.machine.plan_mishaps([:overshoot])
  at_every_cut(
    start,
    (edit trial) => { _ = trial.confirm() },
    (edit trial, job) => {
      expect not job.has_lost_track and trial.driver.counts().stores.all(pile => pile == Pile {})
    },
  )
}

test "a deposit that's being canceled comes back whole, or is still open" {
  set_time_limit(120s)
  var start = Rig()
  notes = start.put_in([five, ten])
  at_every_cut(
    start,
    (edit trial) => { _ = trial.cancel() },
    (edit trial, job) => {
      if job.phase is :accepting {
        expect trial.machine.notes_in(:drum) == notes
      } else {
        expect job == Job { number: 1, phase: :ended(:returned), amount: 15, settled: 15 }
        expect serials(trial.machine.take_notes()) == serials(notes)
      }
    },
  )
}

test "a payout is reported as paid exactly when the customer has all of it" {
  set_time_limit(120s)
  var start = stocked([five, ten, ten, ten])
  start.machine.plan_mishaps([:smooth, each(Mishap.smooth, :extra(1, 50), :overshoot)])
  at_every_cut(
    start,
    (edit trial) => { _ = trial.pay(15) },
    (edit trial, job) => {
      received = value_of(trial.machine.take_notes())
      expect received == if job.number == 5 and job.phase == :ended(:paid) { 15 } else { 0 }
      expect trial.driver.counts().totals.paid == received
    },
  )
}

test "a sale is made with its change in the slot, or everything is as it was" {
  set_time_limit(120s)
  var start = one_store([ten])
  stock = copy start.machine.notes_in(:store(0))
  deposit = start.put_in([twenty])
  price: Size = each(10, 20)
  at_every_cut(
    start,
    (edit trial) => { _ = trial.sell(price) },
    (edit trial, job) => {
      received = trial.machine.take_notes()
      expect trial.driver.counts().totals.paid == value_of(received)
      if job.phase is :accepting {
        expect job == start.driver.job() and received.is_empty()
        expect trial.machine.notes_in(:drum) == deposit
        expect trial.machine.notes_in(:store(0)) == stock
      } else {
        expect job == sold(2, 20, price, 20 - price) and value_of(received) == 20 - price
        expect received + trial.machine.notes_in(:store(0)) == stock + deposit
      }
    },
  )
}

test "a sale whose change can't be completed leaves the deposit open" {
  set_time_limit(120s)
  var start = stocked([five, ten])
  deposit = start.put_in([twenty])
  start.machine.plan_mishaps([:smooth, :scuff, each(Mishap.smooth, :overshoot)])
  at_every_cut(
    start,
    (edit trial) => {
      _ = trial.sell(5) catch Refusal(:no_change) { return }
    },
    (edit trial, job) => {
      expect job == start.driver.job() and trial.machine.take_notes().is_empty()
      expect trial.machine.notes_in(:drum) == deposit and trial.driver.counts().totals.paid == 0
    },
  )
}

test "change that has been shown is never shut in, by the sale or by its recovery" {
  set_time_limit(120s)
  var start = one_store([ten])
  _ = start.put_in([twenty, ten])
  var has_opened = false
  _ = sweep(
    :power_cut,
    () => start.duplicate(),
    (edit trial) => { _ = trial.sell(20) },
    (edit trial, cut) => {
      has_opened = has_opened or trial.machine.is_shutter_open
      if not has_opened { return }

      expect trial.machine.is_shutter_open
      trial.reboot()
      trial.machine.cut_power_after(second_cut(cut))
      _ = trial.recover() catch Offline {} {}
      expect value_of(trial.machine.take_notes()) == 10
    },
    from: 700,
    until: 3000,
  )

  expect has_opened
}

test "a visit during a sale is remembered, wherever the power fails in its recovery" {
  set_time_limit(120s)
  var start = stocked([five, ten])
  deposit = start.put_in([twenty])
  _ = sweep(
    :power_cut,
    () => {
      var trial = start.duplicate()
      trial.machine.plan_mishaps([Mishap.smooth] + [Mishap.misfeed; 6])
      expect trial.sell(5) fails Fault.feeder_stuck(:slot)
      expect trial.visit(:clear_path).is_empty()
      trial
    },
    (edit trial) => { _ = trial.recover() },
    (edit trial, _) => {
      trial.reboot()
      expect trial.recover() == Job { number: 3, phase: :ended(:returned), amount: 20, settled: 20 }
      expect trial.machine.take_notes() == deposit
      trial.expect_exact()
    },
  )
}

test "a note that's taken from the path while the power is off is never paid" {
  set_time_limit(120s)
  start = stocked([five, ten])
  last_cut = 1600
  _ = sweep(
    :power_cut,
    () => start.duplicate(),
    (edit trial) => { _ = trial.pay(15) },
    (edit trial, cut) => {
      removed = value_of(trial.visit(:clear_path))
      trial.reboot()
      job = trial.recover()
      trial.expect_honest()
      expect value_of(trial.machine.take_notes()) == if job.phase == :ended(:paid) { 15 } else { 0 }
      expect trial.driver.counts().totals.uncertain >= removed
      if cut == last_cut { expect job.phase == :ended(:paid) }
    },
    until: last_cut + 1,
  )
}

test "a note that was being picked from a full store goes back to it" {
  var rig = stocked([five, five, five, five])
  rig.machine.cut_power_after(100)
  expect rig.pay(20) fails Offline {}
  rig.reboot()
  expect rig.recover().phase == :ended(:not_paid)
  expect rig.machine.reject_box.is_empty()
  expect rig.pay(20).settled == 20
}
