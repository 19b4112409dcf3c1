// Backing a note off a snag can take it behind the entry sensor, where nothing shows it. It's still
// on the path, so the driver mustn't carry on as if the path were clear.
import ../core/samples { five, ten }
import ../machine { Fault, Offline }
import ../simulator { Mishap }
import ./rig { Call, Rig, serials, stocked, value_of }
import ./sweep { sweep }

test "a customer's note that sticks out of sight stays a jam, and the job says so" {
  var rig = Rig()
  _ = rig.put_in([five])
  note = rig.insert(ten)
  rig.machine.plan_picks([[:snag(5), :jam(0)]])
  expect rig.accept() fails Fault.jammed(0)
  expect rig.recover() fails Fault.jammed(0)
  rig.reboot()
  expect rig.recover() fails Fault.jammed(0)

  expect rig.visit(:clear_path) == [note]
  expect rig.recover().has_lost_track
  rig.expect_honest()
}

test "a note that comes back into sight is carried on" {
  var rig = stocked([ten, ten])
  rig.machine.plan_picks([[:snag(5), :slip(0, 400)]])
  expect rig.pay(10) fails Fault.jammed(0)
  expect rig.recover() fails Fault.jammed(0)
  expect rig.recover().phase == :ended(:not_paid)
  expect rig.pay(20).settled == 20
  rig.expect_exact()
}

test "a note that an attendant has left on the path isn't backed out of sight" {
  var rig = stocked([ten, ten])
  rig.machine.plan_picks([[:snag(5), :jam(0)]])
  rig.machine.cut_power_after(50)
  expect rig.pay(10) fails Offline {}
  _ = rig.visit(:look)
  rig.reboot()
  expect rig.recover() fails Fault.jammed(0)

  expect rig.visit(:clear_path).size == 1
  expect rig.recover().phase == :ended(:not_paid)
  rig.expect_honest()
}

// Each recovery backs off again, so a belt that won't run forward takes a note back from anywhere.
test "however often it's tried, a recovery succeeds only if the path is clear" {
  set_time_limit(120s)
  call = each(Call.all)
  has_visit = each(false, true)
  var start = stocked([five, ten, ten])
  own = start.prepare(call, deposit: [five, ten], waiting: [ten, ten])
  start.machine.plan_mishaps([each(Mishap.smooth, :extra(1, 60), :extra(1, 400))])
  _ = sweep(
    :power_cut,
    () => start.duplicate(),
    (edit trial) => { expect trial.make(call) fails Offline {} },
    (edit trial, _) => {
      trial.machine.stick(:belt)
      if has_visit { _ = trial.visit(:look) }
      trial.reboot()
      for _ in 0..15 {
        _ = trial.recover() catch Fault(_) { continue }
        expect trial.machine.notes_on_path().is_empty()
      }

      removed = trial.visit(:clear_path)
      job = trial.recover()
      trial.expect_honest()
      received = trial.machine.take_notes()
      if call is :pay { expect received.is_empty() }

      // After a visit the deposit is returned, so the stuck belt may catch one of its notes too.
      if call is :sell | :give_back {
        expect serials(received + removed.filter(note => own.has(note))) == serials(own)
      }

      if job.phase is :ended(:returned) {
        expect job.settled <= value_of(received)
        expect job.has_lost_track or serials(received) == serials(own)
      }
    },
    until: 750,
    step: 17,
  )
}
