// A note runs past its open gate, and falls into the reject box.
import ../core/samples { five, ten, twenty }
import ../machine { Fault }
import ../recycler { Job, Pile, Refusal, Rejects, Tally }
import ../simulator { Mishap }
import ./rig { Call, Rig, serials, sold, stocked, three_stores, value_of }

test "a payout or a sale whose note overshoots the slot is made with the next one" {
  var rig = three_stores([ten; 30])
  is_sale = each(false, true)
  if is_sale { _ = rig.put_in([twenty]) }
  rig.machine.plan_mishaps([:overshoot])
  if is_sale {
    expect rig.sell(10) == :made(sold(31, 20, 10, 10))
  } else {
    expect rig.pay(10) == Job { number: 31, phase: :ended(:paid), amount: 10, settled: 10 }
  }

  expect value_of(rig.machine.take_notes()) == 10
  expect rig.driver.counts().stores[1] == Pile { notes: List.filled(28, ten) }
  expect rig.driver.counts().rejects == Rejects { tally: Tally { notes: 1, value: 10 } }
  rig.expect_exact()
}

test "a note that overshoots its store doesn't take the rest of the deposit with it" {
  var rig = three_stores([])
  _ = rig.put_in([five; 20])
  rig.machine.plan_mishaps([:overshoot])
  expect rig.confirm() == Job { number: 1, phase: :ended(:credited), amount: 100, settled: 100 }
  expect rig.driver.counts().stores[0] == Pile { notes: List.filled(19, five) }
  expect rig.driver.counts().rejects == Rejects { tally: Tally { notes: 1, value: 5 } }
  rig.expect_exact()
}

// Makes a call whose picks go as planned, and returns the machine as that leaves it.
fn after_call(start: Rig, call: Call, picks: [List<Mishap>]) -> Rig {
  var trial = start.duplicate()
  trial.machine.plan_picks(picks)
  trial.make(call) catch Refusal(:no_change) {}
  trial
}

test "whichever of the kiosk's notes overshoots, the job goes on as if it had been scuffed" {
  set_time_limit(120s)
  call = each(Call.confirm, :pay, :sell)

  // With just two fives, a scuff on the second has the first put back.
  var start = stocked(List.filled(each(2, 3), five))
  if call is not :pay { _ = start.put_in([five, ten, twenty]) }
  earlier = each<List<List<Mishap>>>([], [[]], [[], []], [[], [:scuff]], [[], [], [], []])
  scuffed = after_call(start, call, earlier + [[:scuff]])
  for at in u16(1)..1250 by 37 {
    holdup = [Mishap.smooth, :snag(at), :slip(at, 200)][at % 3]
    trial = after_call(start, call, earlier + [[:overshoot, holdup]])
    expect trial.driver.job() == scuffed.driver.job()
    expect trial.driver.counts() == scuffed.driver.counts()
    expect serials(trial.machine.reject_box) == serials(scuffed.machine.reject_box)
    trial.expect_exact()
  }
}

test "an overshoot that fills the reject box stops the job" {
  var rig = stocked([ten, ten], box_capacity: 1)
  rig.machine.plan_mishaps([:overshoot])
  expect rig.pay(10) fails Fault.box_full
  expect rig.recover() == Job { number: 3, phase: :ended(:not_paid), amount: 10 }
  rig.expect_exact()
}

// These come later than a feeder should ever let them.
test "an overshoot with another note behind it loses track" {
  var rig = stocked([ten, ten, ten])
  rig.machine.plan_picks([[:overshoot, :extra(1, each(600, 720, 1000, 1200))]])
  expect rig.pay(10) fails Refusal.no_change
  expect rig.driver.job().has_lost_track and not rig.driver.counts().stores[1].is_counted
  rig.expect_honest()
}

test "an overshoot of an unconfirmed deposit's note loses track" {
  var rig = Rig()
  _ = rig.put_in([five, ten])
  _ = rig.insert(twenty)
  rig.machine.plan_mishaps([:overshoot])
  rig.make(each(Call.accept, :give_back, :cancel))
  expect rig.driver.job() is Job { phase: :ended(:returned), has_lost_track: true, .. }
  expect rig.driver.counts().rejects == Rejects { is_exact: false }
  rig.expect_honest()
}

// This is a limit that the README gives.
test "if every pick overshoots, a payout empties its store into the reject box" {
  var rig = three_stores([ten; 30])
  rig.machine.plan_mishaps([Mishap.overshoot; 30])
  expect rig.pay(10) fails Refusal.no_change
  expect rig.driver.job() == Job { number: 31, phase: :ended(:not_paid), amount: 10 }
  expect rig.driver.counts().stores[1] == Pile {}
  expect rig.driver.counts().rejects == Rejects { tally: Tally { notes: 30, value: 300 } }
  rig.expect_exact()
}

test "if every pick overshoots, a payout stops once the reject box is full" {
  var rig = three_stores([ten; 30], box_capacity: 5)
  rig.machine.plan_mishaps([Mishap.overshoot; 30])
  expect rig.pay(10) fails Fault.box_full
  expect rig.recover() == Job { number: 31, phase: :ended(:not_paid), amount: 10 }
  expect rig.driver.counts().stores[1] == Pile { notes: List.filled(25, ten) }
  expect rig.driver.counts().rejects == Rejects { tally: Tally { notes: 5, value: 50 } }
  rig.expect_exact()
}
