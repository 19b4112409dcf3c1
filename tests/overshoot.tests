// A note runs past its open gate, and falls into the reject box.
import ../core/samples { five, ten, twenty }
import ../recycler { Job, Pile, Rejects, Tally }
import ./rig { value_of }
import ./sale { sold, three_stores }

test "a payout or a sale whose note overshoots the slot is made with the next one" {
  var rig = three_stores([ten; 30])
  is_sale = each(false, true)
  if is_sale { _ = rig.offer([twenty]) }
  rig.machine.plan_mishaps([:overshoot])
  if is_sale {
    expect rig.sell(10) == :made(sold(31, 20, 10, 10))
  } else {
    expect rig.pay(10) == Job { number: 31, phase: :ended(:paid), amount: 10, settled: 10 }
  }

  expect value_of(rig.machine.take_notes()) == 10
  expect rig.driver.counts().stores[1] == Pile { notes: List.filled(28, ten) }
  expect rig.driver.counts().rejects == Rejects { tally: Tally { notes: 1, value: 10 } }
  rig.expect_exact()
}

test "a note that overshoots its store doesn't take the rest of the deposit with it" {
  var rig = three_stores([])
  _ = rig.offer([five; 20])
  rig.machine.plan_mishaps([:overshoot])
  expect rig.confirm() == Job { number: 1, phase: :ended(:credited), amount: 100, settled: 100 }
  expect rig.driver.counts().stores[0] == Pile { notes: List.filled(19, five) }
  expect rig.driver.counts().rejects == Rejects { tally: Tally { notes: 1, value: 5 } }
  rig.expect_exact()
}
