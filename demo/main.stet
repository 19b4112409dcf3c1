// An evening at a kiosk that sells playing time, on the simulated machine. To run a real one,
// provide `Machine` and `Memory` with your board in place of the simulator.
import ../machine { Machine, Memory, Offline }
import ../recycler { Driver, Job }
import ../setup { Denomination, Setup, Store }
import ../simulator { Simulator }

const five = Denomination { value: 5, length: 120 }
const ten = Denomination { value: 10, length: 128 }
const twenty = Denomination { value: 20, length: 136 }

unique type Kiosk { setup: Setup, machine: Simulator, driver: Driver }

fn Kiosk.new() -> Kiosk {
  stores: List<Store> = [
    Store { values: [5], capacity: 60 },
    Store { values: [10], capacity: 60 },
    Store { values: [10, 20], capacity: 200 },
  ]

  setup = Setup([five, ten, twenty], thickness: 100, stores: stores, bundle: 20)
  var machine = Simulator(setup, recycler.memory_size(setup))
  driver = with Machine, Memory = edit machine { Driver.install(setup) }
  Kiosk { setup, machine, driver }
}

fn Kiosk.put_in(edit self, notes: [Denomination]) {
  for denomination in notes {
    @machine.insert(@machine.print(denomination))
    intake = with Machine, Memory = edit @machine { @driver.accept() }
    Console.print("  a {denomination.value} goes in: {intake}")
  }
}

fn Kiosk.give_back(edit self) {
  outcome = with Machine, Memory = edit @machine { @driver.give_back() }
  if outcome is :deposit_returned(job) { return @report(job) }
  Console.print("  back comes {outcome}, which leaves {@driver.job().amount}")
  @empty_slot()
}

fn Kiosk.confirm(edit self) {
  @report(with Machine, Memory = edit @machine { @driver.confirm() })
}

fn Kiosk.cancel(edit self) {
  @report(with Machine, Memory = edit @machine { @driver.cancel() })
}

// Any failure but a refusal leaves the outcome to `recover`. A real kiosk would save `last_job`
// before it pays, so that it can tell after a restart whether the payout ever began.
fn Kiosk.pay(edit self, amount: Size) {
  last_job = @driver.job().number
  job = with Machine, Memory = edit @machine { @driver.pay(amount) } catch failure {
    Console.print("  paying {amount}: {failure}")
    if failure is recycler.Refusal(_) { return }
    if failure is Offline {} { @restart() } else { @call_attendant() }
    with Machine, Memory = edit @machine { @driver.recover() }
  }

  if job.number > last_job { @report(job) } else { Console.print("  the payout never began") }
}

// Sells at the price, or else at the next one that has change. A real kiosk would ask the customer
// first, and would handle a failure as `pay` does.
fn Kiosk.sell(edit self, price: Size) {
  offer = @driver.offer(price) else panic("each customer here has put in enough")
  if offer > price {
    Console.print("  there's no change for {price}, so the offer is {offer}")
  }

  match with Machine, Memory = edit @machine { @driver.sell(offer) } {
    :made(job) | :deposit_returned(job) => @report(job)
  }
}

fn Kiosk.restart(edit self) {
  Console.print("  the power comes back, with {@machine.notes_on_path().size} note on the path")
  @machine.restore_power()
  @driver = with Memory = edit @machine { Driver.load(@setup) }
}

fn Kiosk.call_attendant(edit self) {
  @machine.open_cover()
  Console.print("  an attendant takes out {@machine.clear_path().map(note => note.value)}")
  @machine.close_cover()
}

fn Kiosk.report(edit self, job: Job) {
  :ended(ending) = job.phase else panic("no deposit is left open here")
  Console.print("  job {job.number}: {ending}, {job.settled} of {job.amount}")
  if ending is :sold { Console.print("  the change is {job.change}") }
  @empty_slot()
}

fn Kiosk.empty_slot(edit self) {
  for note in @machine.take_notes() {
    Console.print("  the customer takes a {note.value}, serial {note.serial}")
  }
}

fn main() {
  var kiosk = Kiosk()
  Console.print("Ann buys 55 of playing time.")
  kiosk.put_in([five, five, five, ten, ten, ten, ten])
  kiosk.confirm()

  Console.print("Bo puts in a 20 by mistake, and then changes his mind altogether.")
  kiosk.put_in([ten, twenty])
  kiosk.give_back()
  kiosk.cancel()

  Console.print("Cy pays 20 for 10, and two notes of her change stick together.")
  kiosk.put_in([twenty])
  kiosk.machine.plan_mishaps([:extra(1, 15)])
  kiosk.sell(10)

  Console.print("The power fails during Di's refund, so she asks again.")
  kiosk.machine.cut_power_after(1000)
  kiosk.pay(15)
  kiosk.pay(15)

  Console.print("Ed's refund jams.")
  kiosk.machine.plan_mishaps([:jam(550)])
  kiosk.pay(5)

  Console.print("Flo pays 20 for 10, and only a 5 is left for change.")
  kiosk.put_in([twenty])
  kiosk.sell(10)

  counts = kiosk.driver.counts()
  totals = counts.totals
  Console.print("The books: {totals.accepted} accepted")
  Console.print("  = {counts.stores.map(pile => pile.value())} in the stores")
  Console.print("  + {counts.rejects.tally.value} in the reject box")
  Console.print(
    "  + {totals.returned} returned + {totals.paid} paid + {totals.uncertain} uncertain"
  )
}
