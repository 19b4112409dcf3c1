// The slot or the drum reads as empty when it isn't.
import ../core/samples { five, ten, twenty }
import ../machine { Fault, Holder, Offline, holders }
import ../recycler { Job, Pile, Refusal, Totals }
import ../setup { Denomination }
import ./rig { Call, Rig, serials, stocked, three_stores, value_of }

test "a slot that reads as empty stops a payout or a sale, until its sensor comes right" {
  var rig = three_stores([ten; 15])
  is_sale = each(false, true)
  if is_sale { _ = rig.put_in([twenty]) }
  rig.machine.blind_sensor(:slot)
  expect rig.make(if is_sale { :sell } else { :pay }) fails Fault.reads_empty(:slot)
  expect rig.recover() fails Fault.reads_empty(:slot)
  expect not rig.machine.is_shutter_open and value_of(rig.machine.notes_in(:slot)) == 10

  rig.machine.mend_sensor()
  expect rig.recover()
    == if is_sale {
      Job { number: 16, phase: :accepting, amount: 20 }
    } else {
      Job { number: 16, phase: :ended(:not_paid), amount: 10 }
    }

  expect rig.driver.counts().stores[1] == Pile { notes: List.filled(15, ten) }
  rig.expect_exact()
}

test "a slot that reads as empty is believed once an attendant has been" {
  var rig = three_stores([ten; 15])
  rig.machine.blind_sensor(:slot)
  expect rig.pay(10) fails Fault.reads_empty(:slot)
  _ = rig.visit(:empty(:slot))
  expect rig.recover()
    == Job { number: 16, phase: :ended(:not_paid), amount: 10, has_lost_track: true }
  expect rig.driver.counts().stores[1] == Pile { notes: List.filled(14, ten) }
  expect rig.driver.counts().totals.uncertain == 10
  rig.expect_honest()
}

// The job, and which notes are in each holder.
fn Rig.state(self) -> (Job, List<List<Int>>) {
  places = holders(@setup.stores.size)
  (@driver.job(), places.map(holder => serials(@machine.notes_in(holder))))
}

// Has the holder read as empty from each of the work's readings in turn, for `count` readings or
// else until it's mended. Recovers if that's a fault, and then checks.
fn with_each_wrong_reading(
  start: Rig,
  holder: Holder,
  work: fn(edit Rig) fails Fault | Refusal | Offline,
  check: fn(edit Rig),
  count: Size? = 1,
) {
  var smooth = start.duplicate()
  first = smooth.machine.readings
  work(edit smooth)
  for after in 0..smooth.machine.readings - first {
    var trial = start.duplicate()
    trial.machine.blind_sensor(holder, after, count)
    work(edit trial) catch Fault(fault) {
      expect fault == :reads_empty(holder)
      if count is none { trial.expect_recovery_stopped_by(fault) }
      trial.machine.mend_sensor()
      _ = trial.recover()
    }

    check(edit trial)
    trial.expect_exact()
  }
}

// A recovery after a restart fails in the same way, and moves neither a note nor the shutter.
fn Rig.expect_recovery_stopped_by(edit self, fault: Fault) {
  stopped = (@state().1, @machine.is_shutter_open)
  @reboot()
  expect @recover() fails Fault(again) and again == fault
  expect (@state().1, @machine.is_shutter_open) == stopped
}

test "one wrong reading of the slot never shows more than is reported as paid" {
  with_each_wrong_reading(
    three_stores([ten; 3]),
    :slot,
    (edit trial) => { _ = trial.pay(10) },
    (edit trial) => {
      job = trial.driver.job()
      shown = value_of(trial.machine.take_notes())
      expect job.number == 4 and not job.has_lost_track
      expect (job.phase, shown) is (:ended(:paid), 10) | (:ended(:not_paid), 0)
    },
  )
}

test "one wrong reading of the drum never keeps a canceled note" {
  var start = three_stores([])
  notes = start.put_in(each<List<Denomination>>([twenty], [ten, twenty]))
  with_each_wrong_reading(
    start,
    :drum,
    (edit trial) => { _ = trial.cancel() },
    (edit trial) => {
      if trial.driver.job().phase is :accepting { _ = trial.cancel() }
      amount = value_of(notes)
      expect trial.driver.job()
        == Job { number: 1, phase: :ended(:returned), amount, settled: amount }
      expect serials(trial.machine.take_notes()) == serials(notes)
      expect trial.driver.counts().stores.all(pile => pile == Pile {})
    },
  )
}

test "a drum that reads as empty stops a cancel, and keeps its notes" {
  var rig = three_stores([])
  notes = rig.put_in([ten, twenty])
  rig.machine.blind_sensor(:drum)
  expect rig.cancel() fails Fault.reads_empty(:drum)
  expect rig.recover() fails Fault.reads_empty(:drum)
  expect rig.machine.notes_in(:drum) == notes
  rig.expect_exact()
}

// The slot or the drum reads as empty once, or until it's mended.
fn expect_all_or_nothing(call: Call) {
  var start = stocked([five, five])
  _ = start.prepare(call, deposit: [ten, five], waiting: [twenty])

  var smooth = start.duplicate(), undone = start.state()
  smooth.make(call)
  if call is :pay {
    undone.0 = Job { number: 3, phase: :ended(:not_paid), amount: 10 }
  }

  with_each_wrong_reading(
    start,
    each(Holder.slot, :drum),
    (edit trial) => trial.make(call),
    (edit trial) => {
      expect trial.state() == smooth.state() or trial.state() == undone
    },
    count: each<Size?>(1, none),
  )
}

test "whenever the slot or the drum reads as empty, a deposit's call is done in full or not at all" {
  set_time_limit(120s)
  expect_all_or_nothing(each(Call.accept, :give_back, :confirm, :cancel))
}

test "whenever the slot or the drum reads as empty, a payout or a sale is all or nothing" {
  set_time_limit(120s)
  expect_all_or_nothing(each(Call.pay, :sell))
}

test "a wrong reading while change is put back doesn't leave any in the slot" {
  set_time_limit(120s)
  var start = stocked([five, five, ten])
  deposit = start.put_in([twenty])
  start.machine.plan_mishaps([:smooth, :smooth, :scuff])
  with_each_wrong_reading(
    start,
    each(Holder.slot, :drum),
    (edit trial) => {
      _ = trial.sell(0) catch Refusal(:no_change) { return }
    },
    (edit trial) => {
      expect trial.driver.job() == start.driver.job() and trial.machine.take_notes().is_empty()
      expect trial.machine.notes_in(:drum) == deposit
    },
  )
}

test "canceled notes that a wrong reading hides from a payout are left in the slot" {
  var rig = three_stores([ten; 3])
  notes = rig.put_in([ten, twenty])
  _ = rig.cancel()
  rig.machine.blind_sensor(:slot)
  expect rig.pay(10) fails Fault.reads_empty(:slot)

  rig.machine.mend_sensor()
  expect rig.recover() == Job { number: 5, phase: :ended(:not_paid), amount: 10 }
  expect serials(rig.machine.take_notes()) == serials(notes)
  rig.expect_exact()
}

test "however long the slot reads as empty, I get what I left in it and just what's reported paid" {
  set_time_limit(120s)
  call = each(Call.pay, :sell)
  var start = stocked([five, five])
  if call is :sell { _ = start.put_in([twenty]) }
  left = start.put_in([five])
  start.make(if call is :sell { :give_back } else { :cancel })

  for count in 0..1000 {
    var trial = start.duplicate()
    trial.machine.blind_sensor(:slot, count: count)
    trial.make(call) catch failure {
      expect failure is Fault(:reads_empty(:slot)) | Refusal(:slot_occupied)
      trial.machine.mend_sensor()
      _ = trial.recover()
    }

    shown = trial.machine.take_notes()
    expect shown.first_items(left.size) == left
    expect value_of(shown[left.size..]) == trial.driver.counts().totals.paid
    expect not trial.driver.job().has_lost_track
    trial.expect_exact()
  }
}

test "a deposit that an attendant takes from a drum that reads as empty is uncertain" {
  var rig = three_stores([])
  _ = rig.put_in([ten, twenty])
  rig.machine.blind_sensor(:drum)
  expect rig.cancel() fails Fault.reads_empty(:drum)
  _ = rig.visit(:empty(:drum))
  expect rig.recover()
    == Job { number: 1, phase: :ended(:returned), amount: 30, settled: 0, has_lost_track: true }

  counts = rig.driver.counts()
  expect counts.totals == Totals { accepted: 30, uncertain: 30 }
  expect rig.machine.notes_in(:slot).is_empty() and counts.stores.all(pile => pile == Pile {})
  rig.expect_honest()
}
