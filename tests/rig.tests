// A driver on a simulated machine, and the checks that compare its books with where the notes are.
import ../core/samples { fifty, five, small_machine, ten, twenty }
import ../machine { Holder, Machine, Memory }
import ../recycler { Driver, GiveBack, Intake, Job, Pile, Sale }
import ../setup { Bundle, Denomination, Setup, Store, Value }
import ../simulator { Note, Simulator }

pub unique type Rig { pub setup: Setup, pub machine: Simulator, pub driver: Driver }

pub fn Rig.new(box_capacity: Size = 100, setup: Setup = small_machine()) -> Rig {
  var machine = Simulator(setup, recycler.memory_size(setup), box_capacity)
  driver = with Machine, Memory = edit machine { Driver.install(setup) }
  Rig { setup, machine, driver }
}

// Returns a rig whose stores have been filled by depositing the notes one by one.
pub fn stocked(
  notes: [Denomination],
  box_capacity: Size = 100,
  setup: Setup = small_machine(),
) -> Rig {
  var rig = Rig(box_capacity, setup)
  for note in notes {
    _ = rig.put_in([note])
    _ = rig.confirm()
  }

  rig
}

// These two return a stocked rig whose stores have sixty places each, so that none fills up.
pub fn one_store(stock: [Denomination]) -> Rig { stocked(stock, setup: roomy([[10, 20, 50]], 20)) }

pub fn three_stores(stock: [Denomination], bundle: Bundle = 20, box_capacity: Size = 100) -> Rig {
  stocked(stock, box_capacity, roomy([[5], [10], [20, 50]], bundle))
}

fn roomy(stores: [List<Value>], bundle: Bundle) -> Setup {
  notes: List<Denomination> = [five, ten, twenty, fifty]
  Setup(notes, 100, stores.map(values => Store { values, capacity: 60 }), bundle)
}

pub fn Rig.accept(edit self) -> Intake {
  with Machine, Memory = edit @machine { @driver.accept() }
}

pub fn Rig.give_back(edit self) -> GiveBack {
  with Machine, Memory = edit @machine { @driver.give_back() }
}

pub fn Rig.confirm(edit self) -> Job {
  with Machine, Memory = edit @machine { @driver.confirm() }
}

pub fn Rig.cancel(edit self) -> Job {
  with Machine, Memory = edit @machine { @driver.cancel() }
}

pub fn Rig.pay(edit self, amount: Size) -> Job {
  with Machine, Memory = edit @machine { @driver.pay(amount) }
}

pub fn Rig.sell(edit self, price: Size) -> Sale {
  with Machine, Memory = edit @machine { @driver.sell(price) }
}

pub fn Rig.recover(edit self) -> Job {
  with Machine, Memory = edit @machine { @driver.recover() }
}

pub type Call = accept | give_back | confirm | cancel | pay | sell

// Gives the call what it needs: the deposit, unless it's a payout, and the notes that are waiting
// in the slot if it's to accept one. Returns the customer's notes.
pub fn Rig.prepare(
  edit self,
  call: Call,
  deposit: [Denomination],
  waiting: [Denomination],
) -> List<Note> {
  if call is :pay { return [] }

  var own = @put_in(deposit)
  if call is :accept {
    for denomination in waiting { own.push(@insert(denomination)) }
  }

  own
}

// Makes any of the calls that move notes. A payout is of ten, and so is a sale's change.
pub fn Rig.make(edit self, call: Call) {
  match call {
    :accept => _ = @accept()
    :give_back => _ = @give_back()
    :confirm => _ = @confirm()
    :cancel => _ = @cancel()
    :pay => _ = @pay(10)
    :sell => _ = @sell(@driver.job().amount - 10)
  }
}

// Brings the power back, with a driver that knows only what was saved.
pub fn Rig.reboot(edit self) {
  @machine.restore_power()
  @driver = with Memory = edit @machine { Driver.load(@setup) }
}

// Returns another machine in the same state, with a driver of its own.
pub fn Rig.duplicate(self) -> Rig {
  var machine = @machine
  var driver = with Memory = edit machine { Driver.load(@setup) }
  with Machine, Memory = edit machine { _ = driver.recover() }
  Rig { setup: @setup, machine, driver }
}

pub type Chore = look | clear_path | clear_visible_path | empty(Holder) | empty_box

// An attendant opens the cover, does the chore and closes it. Returns the notes that they took.
pub fn Rig.visit(edit self, chore: Chore) -> List<Note> {
  @machine.open_cover()
  taken = match chore {
    :look => List<Note>()
    :clear_path => @machine.clear_path()
    :clear_visible_path => @machine.clear_visible_path()
    :empty(holder) => @machine.empty(holder)
    :empty_box => @machine.empty_box()
  }

  @machine.close_cover()
  taken
}

// Prints a note and lays it in the slot.
pub fn Rig.insert(edit self, denomination: Denomination) -> Note {
  note = @machine.print(denomination)
  @machine.insert(note)
  note
}

// Has each note accepted, and returns them.
pub fn Rig.put_in(edit self, denominations: [Denomination]) -> List<Note> {
  var notes = List<Note>()
  for denomination in denominations {
    notes.push(@insert(denomination))
    expect @accept() == :accepted(denomination.value)
  }

  notes
}

// The job of a sale that was made without losing track.
pub fn sold(number: Size, amount: Size, price: Size, change: Size) -> Job {
  Job { number, phase: :ended(:sold), amount, settled: price, price, change }
}

pub fn value_of(notes: [Note]) -> Int { notes.sum(note => note.value) }
pub fn serials(notes: [Note]) -> List<Int> { notes.map(note => note.serial).sorted() }

fn expect_matches(pile: Pile, notes: [Note]) {
  if not pile.is_counted { return }
  expect pile.notes.map(note => Int(note.value)) == notes.map(note => Int(note.value))
}

// Each count is exact or says that it isn't, and they add up to what was accepted.
pub fn Rig.expect_honest(self) {
  counts = @driver.counts()
  expect @machine.notes_on_path().is_empty()
  expect_matches(counts.drum, @machine.notes_in(:drum))
  for i, pile in counts.stores { expect_matches(pile, @machine.notes_in(Holder.store(i))) }

  booked = (counts.rejects.tally.notes, counts.rejects.tally.value)
  actual = (@machine.reject_box.size, value_of(@machine.reject_box))
  expect booked.0 <= actual.0 and booked.1 <= actual.1
  if counts.rejects.is_exact { expect booked.0 == actual.0 and booked.1 == actual.1 }

  totals = counts.totals
  held = counts.drum.value() + counts.stores.sum(pile => pile.value()) + booked.1
  expect totals.accepted
    == held + totals.returned + totals.paid + totals.collected + totals.uncertain
}

// The counts are honest, and none is in doubt.
pub fn Rig.expect_exact(self) {
  @expect_honest()
  counts = @driver.counts()
  expect counts.drum.is_counted and counts.stores.all(pile => pile.is_counted)
  expect counts.rejects.is_exact and counts.totals.uncertain == 0
}
