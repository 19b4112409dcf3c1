import ../machine { max_stores }
import ../setup { Denomination, Setup, Store, max_bundle }
import ./rig { Rig, value_of }

// The lengths run from the shortest that's allowed to the longest.
fn all_lengths() -> List<Denomination> {
  List.filled_by(max_stores, i => Denomination { value: i + 1, length: 110 + 80 * i / 7 })
}

// Each of the notes has a store of the largest size.
fn largest_machine(notes: List<Denomination>) -> Rig {
  stores = notes.map(note => Store { values: [note.value], capacity: 0xffff })
  Rig(setup: Setup(notes, 100, stores, max_bundle))
}

test "the largest bundle goes to every store of the largest machine, and comes back" {
  notes = all_lengths()
  var rig = largest_machine(notes)
  for i in 0..=max_bundle { _ = rig.insert(notes[i % max_stores]) }
  for _ in 0..max_bundle { expect rig.accept() is :accepted(_) }
  expect rig.accept() == :handed_back(:drum_full)
  expect rig.machine.take_notes().size == 1

  expect rig.confirm().settled == 446
  rig.reboot()
  _ = rig.recover()
  expect rig.pay(446).settled == 446
  paid = rig.machine.take_notes()
  expect paid.size == max_bundle and value_of(paid) == 446
}

test "the largest deposit is sold with the largest bundle as its change" {
  notes = List.filled_by(max_stores, i => Denomination {
    value: if i == 0 { 1 } else { 993 + i },
    length: 110 + 10 * i,
  })

  var rig = largest_machine(notes)
  _ = rig.put_in(List.filled_by(max_bundle, i => notes[i % max_stores]))
  stock = rig.confirm().settled
  _ = rig.put_in(List.filled(max_bundle, notes[7]))

  price = 100_000 - stock
  expect rig.driver.offer(0) == price
  expect rig.sell(price) is :made(job) and job.settled == price and job.change == stock
  change = rig.machine.take_notes()
  expect change.size == max_bundle and value_of(change) == stock
  rig.expect_exact()
}

test "the largest deposit is given back note by note, into a slot that nobody empties" {
  notes = all_lengths()
  var rig = largest_machine(notes)
  deposit = rig.put_in(List.filled_by(max_bundle, i => notes[i % max_stores]))
  for note in reverse deposit { expect rig.give_back() == :last_note(note.value) }
  expect rig.machine.take_notes() == deposit.reversed() and rig.driver.job().amount == 0
  rig.expect_exact()
}
