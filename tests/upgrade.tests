// Loads memory that the last release without sales wrote. Each test brings a machine to the state
// that it was in then, and puts the old bytes in place of its memory.
import codec
import ../core/samples { five, ten, twenty }
import ../machine { Fault, Machine }
import ../recycler { Ending, Job }
import ./rig { Rig, stocked }

fn Rig.boot_from(edit self, record: Str, cells: Str) {
  var padded = codec.from_hex(record) else panic("it's in hex")
  padded.grow_to(320, 0xff)
  memory = padded + padded + (codec.from_hex(cells) else panic("it's in hex"))
  expect memory.size == recycler.memory_size(@setup)
  @machine.memory = memory
  @reboot()
}

test "an open deposit is still open, and can be sold or given back" {
  var rig = stocked([five, ten])
  _ = rig.put_in([twenty])
  rig.boot_from(
    "dde16ba35800878e040e2bf47ddc973eb6a2c708f2650001010100c0d344823e28997d018294914bdd000085d5"
      + "1c1f23802a78a543f90000182300001b6efbdf231bea3dc28b85cc39a45bc667766b78e814000003c0bd45",
    "ffffffffff02ffffffff00ffffff01ffffffffffffffffff",
  )

  expect rig.recover() == Job { number: 3, phase: :accepting, amount: 20 }
  if each(true, false) {
    expect rig.sell(5) is :made(Job { number: 3, settled: 5, change: 15, .. })
  } else {
    expect rig.give_back() == :last_note(20)
  }

  rig.expect_exact()
}

test "a confirmed deposit with a note on the path is credited" {
  var rig = stocked([five, ten])
  _ = rig.put_in([twenty])
  rig.machine.stick(:gate(:drum))
  expect rig.confirm() fails Fault.gate_stuck(:drum)
  rig.boot_from(
    "c4ee7e107700878e040e2bf47ddc973eb6a2c708f2650000010100c1dd7b843219d420173261d601c1431a8294"
      + "91c5b5141888c08258c1cec9c1c97b02823e28997d018294914bdd000085d51c1f23802a78a543f9000018"
      + "2300001b6efbdf231b6922de3685cc39a45bc667766b78e814001403c01c0d",
    "ffffffffff02ffffffff00ffffff01ffffffffffffffffff",
  )

  _ = rig.visit(:clear_path)
  expect rig.recover()
    == Job { number: 3, phase: :ended(:credited), amount: 20, settled: 20, has_lost_track: true }
  rig.expect_honest()
}

test "a payout that was being presented is paid if the shutter has opened" {
  var rig = stocked([five, ten])
  with Machine = edit rig.machine { Machine.set_shutter(false) }
  rig.machine.stick(:shutter)
  expect rig.pay(15) fails Fault.shutter_stuck
  rig.boot_from(
    "19ce55ab5700878e040e2bf47ddc973eb6a2c708f2650200000000c0d344823e28997d018294914bdd000085d5"
      + "1c1f23802a78a543f900000f00001b6efbdf231b6922de3685cc39a45bc667766b78e80f000003c0892a",
    "0001ffffff01ffffffff00ffffff01ffffffffffffffffff",
  )

  _ = rig.visit(:clear_path)
  (is_open, ending, settled) = each((true, Ending.paid, 15), (false, Ending.not_paid, 0))
  with Machine = edit rig.machine { Machine.set_shutter(is_open) }
  expect rig.recover() == Job { number: 3, phase: :ended(ending), amount: 15, settled }
  rig.expect_exact()
}
