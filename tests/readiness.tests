// After any failure but a refusal, the driver does nothing until it has recovered.
import ../core/samples { fifty, five, ten, twenty }
import ../machine { Fault, Offline }
import ../recycler { Job, Refusal }
import ./rig { Call, three_stores }
import ./sweep { Interruption, sweep }

test "a power cut at the very start of a call makes a recovery due" {
  var rig = three_stores([])
  _ = rig.put_in([ten, fifty])
  _ = rig.insert(five)
  rig.machine.cut_power_after(0)
  expect rig.accept() fails Offline {}
  rig.machine.restore_power()
  expect rig.give_back() fails Refusal.needs_recovery
  expect rig.sell(60) fails Refusal.needs_recovery

  _ = rig.recover()
  expect rig.give_back() == :last_note(50)
}

test "a cover that was opened before a call makes a recovery due" {
  var rig = three_stores([])
  _ = rig.visit(:clear_path)
  expect rig.accept() fails Fault.cover_opened
  expect rig.give_back() fails Refusal.needs_recovery
}

test "whichever call fails, and however early, every call is refused until a recovery succeeds" {
  call = each(Call.all)
  interruption = each(Interruption.all)
  var start = three_stores([ten])
  _ = start.prepare(call, deposit: [ten, fifty], waiting: [five])
  _ = sweep(
    interruption,
    () => start.duplicate(),
    (edit trial) => match interruption {
      :power_cut => {
        expect trial.make(call) fails Offline {}
        trial.machine.restore_power()
      }
      :opened_cover => {
        expect trial.make(call) fails Fault.cover_opened
        expect trial.recover() fails Fault.cover_opened
        trial.machine.close_cover()
      }
    },
    (edit trial, _) => {
      before = trial.machine.operations
      expect trial.accept() fails Refusal.needs_recovery
      expect trial.give_back() fails Refusal.needs_recovery
      expect trial.confirm() fails Refusal.needs_recovery
      expect trial.cancel() fails Refusal.needs_recovery
      expect trial.sell(60) fails Refusal.needs_recovery
      expect trial.pay(10) fails Refusal.needs_recovery
      expect trial.machine.operations == before

      _ = trial.recover()
      _ = trial.machine.take_notes()
      expect trial.accept() == :slot_empty
    },
    until: 20,
  )
}

test "refusals for a full reject box leave the driver ready, and the slot and the job as they were" {
  var rig = three_stores([five, ten], box_capacity: 1)
  rig.machine.plan_mishaps([:scuff])
  expect rig.pay(5) fails Refusal.no_change
  expect rig.accept() == :slot_empty

  note = rig.insert(twenty)
  expect rig.accept() fails Refusal.box_full
  expect rig.pay(15) fails Refusal.box_full
  expect rig.machine.take_notes() == [note]
  expect rig.driver.job() == Job { number: 3, phase: :ended(:not_paid), amount: 5 }
}
