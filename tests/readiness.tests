// After any failure but a refusal, the driver does nothing until it has recovered.
import ../core/samples { fifty, five, ten }
import ../machine { Fault, Offline }
import ../recycler { Refusal }
import ./sale { three_stores }

test "a power cut at the very start of a call makes a recovery due" {
  var rig = three_stores([])
  _ = rig.offer([ten, fifty])
  _ = rig.insert(five)
  rig.machine.cut_power_after(0)
  expect rig.accept() fails Offline {}
  rig.machine.restore_power()
  expect rig.give_back() fails Refusal.needs_recovery
  expect rig.sell(60) fails Refusal.needs_recovery

  _ = rig.recover()
  expect rig.give_back() == :last_note(50)
}

test "so does a cover that was opened before the call" {
  var rig = three_stores([])
  _ = rig.clear_jam()
  expect rig.accept() fails Fault.cover_opened
  expect rig.give_back() fails Refusal.needs_recovery
}
