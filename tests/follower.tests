// A follower is a note that comes with a pick, but so far behind the first that no sensor shows it
// when the first leaves the head. Whatever else happens, its store mustn't be counted as holding
// it.
import ../core/samples { five, ten }
import ../machine { Fault, Offline, max_pick_gap }
import ../simulator { Note }
import ./rig { Chore, Rig, stocked }
import ./sweep { sweep }

// The first store has a five, the second four tens, and the mixed one a fifth ten.
fn five_tens() -> Rig { stocked([five, ten, ten, ten, ten, ten]) }

test "a follower isn't missed when the slot's gate is stuck" {
  var rig = five_tens()
  rig.machine.plan_mishaps([:extra(1, each(229, 300, 528))])
  rig.machine.stick(:gate(:slot))
  _ = rig.pay(10) catch _ {}
  _ = rig.visit(:clear_path)
  expect rig.recover().phase == :ended(:not_paid)
  rig.expect_honest()
}

test "a follower isn't missed when the first note jams, wherever that is" {
  start = five_tens()
  lag = each(u16(229), 300, 528)
  for at in 1..=720 by 7 {
    var trial = start.duplicate()
    trial.machine.plan_picks([[:extra(1, lag), :jam(u16(at))]])
    expect trial.pay(10) fails Fault.jammed(_)
    expect trial.visit(:clear_path).size == 2
    _ = trial.recover()
    trial.expect_honest()
  }
}

test "a follower isn't missed when the cover is opened during a power cut" {
  set_time_limit(120s)
  var start = five_tens()
  start.machine.plan_mishaps([:extra(1, each(300, 528))])
  chore = each(Chore.clear_path, :look)
  _ = sweep(
    :power_cut,
    () => start.duplicate(),
    (edit trial) => { expect trial.pay(10) fails Offline {} },
    (edit trial, _) => {
      _ = trial.visit(chore)
      trial.reboot()
      _ = trial.recover()
      trial.expect_honest()
      expect trial.machine.take_notes().is_empty()
    },
    until: 701,
  )
}

test "a follower goes to the reject box, and another store makes the payout" {
  var rig = stocked([five, five, ten, ten, ten])
  rig.machine.plan_mishaps([:extra(1, 300)])
  expect rig.pay(10).settled == 10
  expect rig.machine.take_notes().map(note => note.value) == [5, 5]
  expect rig.machine.reject_box.size == 2
  rig.expect_honest()
}

test "a stuck gate costs no store its count if the note came alone" {
  var rig = five_tens()
  rig.machine.stick(:gate(:slot))
  expect rig.pay(10) fails Fault.gate_stuck(:slot)
  _ = rig.visit(:clear_path)
  _ = rig.recover()
  expect rig.driver.counts().stores.all(pile => pile.is_counted)
  expect rig.driver.counts().totals.uncertain == 10
  rig.expect_honest()
}

test "a follower doesn't overfill a store that has one place left" {
  var rig = stocked([five, five, five])
  _ = rig.put_in([ten, five])
  rig.machine.plan_mishaps([:extra(1, 300)])
  expect rig.confirm().settled == 15
  expect rig.driver.counts().stores[0].notes == [five, five, five]
  rig.expect_honest()
}

test "a follower doesn't overfill a drum that has one place left" {
  var rig = Rig()
  _ = rig.put_in([five, five, ten, ten])
  for _ in 0..2 { _ = rig.insert(ten) }
  rig.machine.plan_mishaps([:extra(1, 300)])
  expect rig.accept() == :handed_back(:unrecognized)
  rig.expect_exact()
}

test "a follower that an attendant leaves out of sight is run out" {
  var rig = five_tens()
  rig.machine.plan_picks([[:extra(1, 528), :jam(each(1, 150, 370, 528))]])
  expect rig.pay(10) fails Fault.jammed(_)
  expect rig.visit(:clear_visible_path).size == 1
  _ = rig.recover()
  expect rig.machine.reject_box.size == 1
  rig.expect_honest()
}

// This is the limit that the README gives.
test "a note at the longest gap behind 343 mm of paper is run out, wherever the paper jams" {
  set_time_limit(120s)
  var start = Rig()
  note = start.insert(ten)
  start.machine.insert(Note { serial: 999, value: 0, length: 343, thickness: 100 })
  for at in u16(1)..=500 {
    var trial = start.duplicate()
    trial.machine.plan_picks([[:extra(1, u16(343 + max_pick_gap)), :jam(at)]])
    expect trial.accept() fails Fault.jammed(_)
    expect trial.visit(:clear_visible_path).size == 1
    _ = trial.recover()
    expect trial.machine.take_notes() == [note]
  }
}
