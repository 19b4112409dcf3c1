// Fills the largest machine that a setup allows, restarts it and pays it all out again. Then it
// refills it, gives a deposit back note by note and makes a sale. It times each part. The optional
// argument is how many notes a store holds. The times include the simulator.
import ../machine { Machine, Memory, max_stores }
import ../recycler { Driver }
import ../setup { Denomination, Setup, Store, max_bundle }
import ../simulator { Simulator }

// With no common factor and the largest ratio, these make the search's table as large as it can be.
const values = [1, 3, 17, 101, 499, 997, 999, 1000]

data BadCapacity {}

BadCapacity is Shown {
  fn text(self) -> Text { "the argument has to be a number from {max_bundle} to 65535" }
}

fn chosen_capacity() -> u16? {
  [argument] = Env.args() else return if Env.args().is_empty() { 1000 } else { none }
  capacity = try u16.of(try argument.to_int())
  if capacity >= max_bundle { capacity } else { none }
}

fn largest_setup(capacity: u16) -> Setup {
  notes = List.filled_by(max_stores, i => Denomination { value: values[i], length: 120 + 10 * i })
  Setup(notes, 100, values.map(value => Store { values: [value], capacity }), max_bundle)
}

fn fill(edit driver: Driver, edit machine: Simulator, setup: Setup, capacity: Int) {
  for denomination in setup.denominations {
    for count in 1..=capacity {
      machine.insert(machine.print(denomination))
      with Machine, Memory = edit machine {
        if driver.accept() is not :accepted(_) { panic("a good note was handed back") }
        if count % max_bundle == 0 or count == capacity { _ = driver.confirm() }
      }
    }
  }
}

// Each payout is a full bundle of the largest notes that are left.
fn pay_all(edit driver: Driver, edit machine: Simulator, capacity: Int) {
  for value in reverse values {
    for done in 0..capacity by max_bundle {
      amount = value * min(max_bundle, capacity - done)
      _ = with Machine, Memory = edit machine { driver.pay(amount) }
      if machine.take_notes().sum(note => note.value) != amount { panic("a payout was wrong") }
    }
  }
}

// Gives back every note of the open deposit, and takes them in again.
fn time_give_back(edit driver: Driver, edit machine: Simulator) {
  start = Clock.monotonic()
  with Machine, Memory = edit machine {
    for _ in 0..max_bundle {
      if driver.give_back() is not :last_note(_) { panic("a note didn't come back alone") }
    }
  }

  Console.print("give back {max_bundle} notes: {(Clock.monotonic() - start) / max_bundle} a note")
  with Machine, Memory = edit machine {
    while driver.accept() is :accepted(_) {}
  }
}

// Times the offers for the largest deposit, and then its sale.
fn time_sale(edit driver: Driver, edit machine: Simulator, setup: Setup) {
  // Paying out a bundle makes room for the deposit.
  largest = setup.denominations[max_stores - 1]
  total = largest.value * max_bundle
  _ = with Machine, Memory = edit machine { driver.pay(total) }
  with Machine, Memory = edit machine {
    while driver.accept() is :accepted(_) {}
  }

  time_give_back(edit driver, edit machine)

  var slowest = 0s
  for price in 0..=total by 499 {
    start = Clock.monotonic()
    if driver.offer(price) is none { panic("an open deposit had no offer") }
    slowest = max(slowest, Clock.monotonic() - start)
  }

  Console.print("the slowest offer: {slowest}")

  price = driver.offer(1) else panic("an open deposit had no offer")
  start = Clock.monotonic()
  _ = with Machine, Memory = edit machine { driver.sell(price) }
  Console.print(
    "a sale with {machine.take_notes().size} notes of change: {Clock.monotonic() - start}"
  )
}

fn main() {
  capacity = chosen_capacity() else fail BadCapacity {}
  setup = largest_setup(capacity)
  notes = max_stores * Int(capacity)
  var machine = Simulator(setup, recycler.memory_size(setup))
  var driver = with Machine, Memory = edit machine { Driver.install(setup) }

  var start = Clock.monotonic()
  fill(edit driver, edit machine, setup, capacity)
  Console.print("deposit {notes} notes: {(Clock.monotonic() - start) / notes} a note")

  start = Clock.monotonic()
  with Machine, Memory = edit machine {
    driver = Driver.load(setup)
    _ = driver.recover()
  }

  Console.print("restart: {Clock.monotonic() - start}")

  start = Clock.monotonic()
  is_possible = driver.can_pay(99_999)
  Console.print("the largest search ({is_possible}): {Clock.monotonic() - start}")

  start = Clock.monotonic()
  pay_all(edit driver, edit machine, capacity)
  Console.print("pay out {notes} notes: {(Clock.monotonic() - start) / notes} a note")

  fill(edit driver, edit machine, setup, capacity)
  time_sale(edit driver, edit machine, setup)
}
