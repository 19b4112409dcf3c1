import ../machine { Machine, Memory, max_stores }
import ../recycler { Driver }
import ../setup { Denomination, Setup, Store, max_bundle }
import ../simulator { Simulator }
import ./rig { Rig, value_of }

test "the largest bundle goes to every store of the largest machine, and comes back" {
  // The lengths run from the shortest that's allowed to the longest.
  notes = List.filled_by(max_stores, i => Denomination { value: i + 1, length: 110 + 80 * i / 7 })
  stores = notes.map(note => Store { values: [note.value], capacity: 0xffff })
  setup = Setup(notes, 100, stores, max_bundle)
  var machine = Simulator(setup, recycler.memory_size(setup))
  var driver = with Machine, Memory = edit machine { Driver.install(setup) }

  for i in 0..=max_bundle { machine.insert(machine.print(notes[i % max_stores])) }
  with Machine, Memory = edit machine {
    for _ in 0..max_bundle { expect driver.accept() is :accepted(_) }
    expect driver.accept() == :handed_back(:drum_full)
  }

  expect machine.take_notes().size == 1
  with Machine, Memory = edit machine {
    expect driver.confirm().settled == 446
    driver = Driver.load(setup)
    _ = driver.recover()
    expect driver.pay(446).settled == 446
  }

  paid = machine.take_notes()
  expect paid.size == max_bundle and paid.sum(note => note.value) == 446
}

test "the largest deposit is sold with the largest bundle as its change" {
  notes = List.filled_by(max_stores, i => Denomination {
    value: if i == 0 { 1 } else { 993 + i },
    length: 110 + 10 * i,
  })

  stores = notes.map(note => Store { values: [note.value], capacity: 0xffff })
  var rig = Rig(setup: Setup(notes, 100, stores, max_bundle))
  _ = rig.offer(List.filled_by(max_bundle, i => notes[i % max_stores]))
  stock = rig.confirm().settled
  _ = rig.offer(List.filled(max_bundle, notes[7]))

  price = 100_000 - stock
  expect rig.driver.offer(0) == price
  expect rig.sell(price) is :made(job) and job.settled == price and job.change == stock
  change = rig.machine.take_notes()
  expect change.size == max_bundle and value_of(change) == stock
  rig.expect_exact()
}

test "the largest deposit is given back note by note, into a slot that nobody empties" {
  notes = List.filled_by(max_stores, i => Denomination { value: i + 1, length: 110 + 80 * i / 7 })
  stores = notes.map(note => Store { values: [note.value], capacity: 0xffff })
  var rig = Rig(setup: Setup(notes, 100, stores, max_bundle))
  deposit = rig.offer(List.filled_by(max_bundle, i => notes[i % max_stores]))
  for note in reverse deposit { expect rig.give_back() == :last_note(note.value) }
  expect rig.machine.take_notes() == deposit.reversed() and rig.driver.job().amount == 0
  rig.expect_exact()
}
