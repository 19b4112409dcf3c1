// Backing a note off a snag can take it behind the entry sensor, where nothing shows it. It's still
// on the path, so the driver mustn't carry on as if the path were clear.
import ../core/samples { five, ten }
import ../machine { Fault, Offline }
import ./rig { Rig, stocked }

test "a customer's note that sticks out of sight stays a jam, and the job says so" {
  var rig = Rig()
  _ = rig.offer([five])
  note = rig.insert(ten)
  rig.machine.plan_picks([[:snag(5), :jam(0)]])
  expect rig.accept() fails Fault.jammed(0)
  expect rig.recover() fails Fault.jammed(0)
  rig.reboot()
  expect rig.recover() fails Fault.jammed(0)

  expect rig.clear_jam() == [note]
  expect rig.recover().has_lost_track
  rig.expect_honest()
}

test "a note that comes back into sight is carried on" {
  var rig = stocked([ten, ten])
  rig.machine.plan_picks([[:snag(5), :slip(0, 400)]])
  expect rig.pay(10) fails Fault.jammed(0)
  expect rig.recover() fails Fault.jammed(0)
  expect rig.recover().phase == :ended(:not_paid)
  expect rig.pay(20).settled == 20
  rig.expect_exact()
}

test "a note that an attendant has left on the path isn't backed out of sight" {
  var rig = stocked([ten, ten])
  rig.machine.plan_picks([[:snag(5), :jam(0)]])
  rig.machine.cut_power_after(50)
  expect rig.pay(10) fails Offline {}
  rig.machine.open_cover()
  rig.machine.close_cover()
  rig.reboot()
  expect rig.recover() fails Fault.jammed(0)

  expect rig.clear_jam().size == 1
  expect rig.recover().phase == :ended(:not_paid)
  rig.expect_honest()
}
