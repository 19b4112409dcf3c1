// A driver for a banknote recycler, which takes notes in and gives the same notes back as change.
//
// Each call returns once the machine has stopped. One that fails with a `Refusal` leaves the driver
// ready for another. After any other failure, `recover` has to succeed first.

pub module

import ./core/job
import ./core/journal
import ./core/ledger { Ledger, worth }
import ./core/mover { Mover }
import ./core/payout
import ./core/routing
import ./core/transport
import ./machine { Fault, Machine }
import ./setup { Setup, Value }

// Feeders, gates and the shutter move only through the functions that claim when they may.
claim never uses Machine.pick except [Mover.move_from]
claim never uses Machine.set_gate except [transport.swing]
claim never uses Machine.set_shutter except [mover.open_shutter, mover.close_shutter]

pub type Job = job.Job
pub type Phase = job.Phase
pub type Ending = job.Ending
pub type Pile = ledger.Pile
pub type Rejects = ledger.Rejects
pub type Tally = ledger.Tally
pub type Totals = ledger.Totals
pub type Rejection = routing.Rejection
pub type MemoryError = journal.MemoryError

pub type Refusal =
  | needs_recovery
  | not_empty
  | no_deposit
  | deposit_open
  | slot_occupied
  | box_full
  | no_change
  | price_above_total
  | no_notes

Refusal is Shown {
  fn text(self) -> Text {
    match self {
      :needs_recovery => "the driver has to recover first"
      :not_empty => "the machine has notes in it"
      :no_deposit => "no deposit is open"
      :deposit_open => "the deposit has to be confirmed or canceled first"
      :slot_occupied => "the notes in the slot have to be taken first"
      :no_change => "the stores can't make that amount"
      :box_full => "the reject box has to be emptied first"
      :price_above_total => "the price is above the deposit's total"
      :no_notes => "the deposit has no notes"
    }
  }
}

// What became of the top note in the slot. If the driver loses track of it, the whole deposit is
// returned.
pub type Intake = slot_empty | accepted(Value) | handed_back(Rejection) | deposit_returned

// What went to the slot when the last note was asked for. `several` is that note and others of the
// deposit that stuck to it. If the driver loses track of a note, the whole deposit is returned.
pub type GiveBack = last_note(Value) | several(Tally) | deposit_returned(Job)

// How a sale ended its deposit. If the change can't be completed and the driver has lost track of a
// note, nothing is credited and the deposit is returned.
pub type Sale = made(Job) | deposit_returned(Job)

pub data Counts { drum: Pile, stores: List<Pile>, rejects: Rejects, totals: Totals }

// A copy would have books of its own for the same machine, so there can't be one.
pub unique type Driver { mover: Mover, is_ready: Bool }
  // Any failure but a refusal makes a recovery due, and nothing else does.
  claim every pub method except [recover] {
    if old @is_ready { @is_ready == (succeeds or fails Refusal(_)) } else { not @is_ready }
  }
  // While one is due, every other call is refused for that reason, and nothing moves.
  claim every pub method except [recover] {
    if not old @is_ready {
      fails Refusal.needs_recovery
        and Machine.pick never called
        and Machine.step never called
        and Machine.set_shutter never called
    }
  }

// The number of bytes that `Memory` has to have.
pub fn memory_size(setup: Setup) -> Size { journal.memory_size(setup) }

// Starts new books for a machine that has no notes in it, in place of any that were saved.
pub fn Driver.install(take setup: Setup) -> Driver fails Refusal | machine.Fault | machine.Offline
    uses machine.Machine, machine.Memory {
  senses = Machine.sense()
  if senses.path != 0 or senses.occupied != 0 or not senses.is_box_empty { fail Refusal.not_empty }
  Machine.reset_cover_latch()

  var state = Mover(setup)
  state.save()
  state.settle()
  Driver { mover: state, is_ready: true }
}

// Reads the saved books after a restart. Nothing moves until `recover` is called.
pub fn Driver.load(take setup: Setup) -> Driver fails journal.MemoryError | machine.Offline
    uses machine.Memory {
  var driver = Driver { mover: Mover(setup), is_ready: false }
  driver.mover.load()
  driver
}

// Clears the path and settles the job that was interrupted, after a restart, a fault or a visit
// from an attendant. Returns the latest job, which has ended or is a deposit that's still open.
// That may be one whose outcome the caller already has, so go by its number.
pub fn Driver.recover(edit self) -> Job fails journal.MemoryError | machine.Fault | machine.Offline
    uses machine.Machine, machine.Memory {
  claim @is_ready == succeeds

  @is_ready = false
  @mover.recover()
  @is_ready = true
  @job()
}

// Every call that moves notes does its work through this, so that the rule on `Driver` has one
// home. A recovery is due for as long as the work runs, so that a panic leaves it due too.
fn Driver.when_ready<T>(
  edit self,
  work: fn(edit Mover) -> T fails Refusal | machine.Fault | machine.Offline,
) -> T {
  if not @is_ready { fail Refusal.needs_recovery }

  @is_ready = false
  outcome = work(edit @mover) catch Refusal(refusal) {
    @is_ready = true
    fail refusal
  }

  @is_ready = true
  outcome
}

// The job that's under way, or else the last one. While a recovery is due, this may be out of date.
pub fn Driver.job(self) -> Job { @mover.ledger.job }

// Notes that a fault has left on the path or behind the shutter aren't listed until it's cleared.
pub fn Driver.counts(self) -> Counts {
  claim result.totals.paid == @total_paid()

  books = @mover.ledger
  Counts {
    drum: books.pile(:drum),
    stores: copy books.store_piles(),
    rejects: books.rejects,
    totals: books.totals,
  }
}

spec fn Driver.total_paid(self) -> Int { @mover.ledger.totals.paid }

spec fn Driver.has_change(self, amount: Int) -> Bool {
  payout.can_make(@mover, [], amount, @mover.setup.bundle)
}

// Takes the top note from the slot onto the drum, or hands it back. Either way, that opens a
// deposit if there isn't one, and it stays open until it's confirmed, canceled or sold.
pub fn Driver.accept(edit self) -> Intake fails Refusal | machine.Fault | machine.Offline
    uses machine.Machine, machine.Memory {
  claim @total_paid() == (old self).total_paid()

  @when_ready((edit state) => {
    senses = mover.sense_checking_holders(state.ledger)
    if not senses.has_notes(:slot) { return :slot_empty }
    if senses.is_box_full { fail Refusal.box_full }

    mover.close_shutter()
    if state.ledger.job.phase.is_idle() { state.ledger.begin_deposit() }
    moved = state.move_from(:slot)
    state.settle()

    if state.ledger.job.phase is not :accepting { return :deposit_returned }
    route = moved else return :handed_back(:wont_feed)
    if route.verdict is :verified(note) { return :accepted(note.value) }
    :handed_back(route.rejection else panic("a note that's handed back has a reason"))
  })
}

// Gives back the note that was accepted last, of those still in the deposit, which stays open
// without it. After a failure that isn't a `Refusal`, the total that `recover` reports says whether
// the note came back, so don't ask again before looking at it.
pub fn Driver.give_back(edit self) -> GiveBack fails Refusal | machine.Fault | machine.Offline
    uses machine.Machine, machine.Memory {
  spec before = old @mover.ledger
  spec drum = before.pile(:drum).notes

  // The kiosk is told what has left the top of the drum, and only once that has reached the slot.
  claim if succeeds {
    gone = drum[min(@mover.ledger.pile(:drum).notes.size, drum.size)..]
    match result {
      :last_note(value) => gone.size == 1 and value == gone[0].value
      :several(tally) => gone.size > 1 and tally.notes == gone.size and tally.value == worth(gone)
      :deposit_returned(job) => job.phase is :ended(:returned) and job.number == before.job.number
    }
  }

  claim if succeeds and result is not :deposit_returned(_) {
    @mover.ledger.job.phase is :accepting
      and mover.has_given_back(before, @mover.ledger)
      and mover.has_reached_slot()
  }

  claim if succeeds { mover.open_shutter returned _ }

  // None of the kiosk's notes is touched.
  claim before Machine.pick(source) { source is :drum }
  claim @total_paid() == (old self).total_paid()

  // It's refused for the first reason that applies, and no note moves while any does.
  claim before Machine.pick(_) {
    old @is_ready and before.job.phase is :accepting and not drum.is_empty()
  }

  claim if fails Refusal(_) { Machine.pick never called and Machine.step never called }
  claim if fails Refusal(_) { identical(self, old self) }
  claim if fails Refusal(reason) {
    if not old @is_ready {
      reason is :needs_recovery
    } else if before.job.phase is not :accepting {
      reason is :no_deposit
    } else {
      reason is :no_notes and drum.is_empty()
    }
  }

  @when_ready((edit state) => {
    check_deposit(state.ledger)
    held = state.ledger.pile(:drum).notes.size
    if held == 0 { fail Refusal.no_notes }

    total = state.ledger.job.amount
    mover.close_shutter()
    _ = state.move_from(:drum) else fail Fault.feeder_stuck(:drum)
    state.settle()

    if state.ledger.job.phase is not :accepting { return :deposit_returned(state.ledger.job) }
    notes = held - state.ledger.pile(:drum).notes.size
    value = total - state.ledger.job.amount
    if notes == 1 { :last_note(value) } else { :several(Tally { notes, value }) }
  })
}

// Credits the deposit, and moves its notes to the stores.
pub fn Driver.confirm(edit self) -> Job fails Refusal | machine.Fault | machine.Offline
    uses machine.Machine, machine.Memory {
  claim @total_paid() == (old self).total_paid()

  @when_ready((edit state) => {
    check_deposit(state.ledger)

    // allow(slow-guard): It adds up the drum's notes once for each deposit.
    state.ledger.confirm_deposit()
    state.save()
    state.settle()
    state.ledger.job
  })
}

// Gives the deposit's own notes back.
pub fn Driver.cancel(edit self) -> Job fails Refusal | machine.Fault | machine.Offline
    uses machine.Machine, machine.Memory {
  claim @total_paid() == (old self).total_paid()

  @when_ready((edit state) => {
    check_deposit(state.ledger)
    state.ledger.cancel_deposit()
    state.save()
    state.settle()
    state.ledger.job
  })
}

// Whether the stores can make the amount, provided that no note turns out to be doubtful.
pub fn Driver.can_pay(self, amount: Size) -> Bool {
  claim result == @has_change(amount)

  payout.is_possible(@mover, amount)
}

// Presents exactly the amount. After a `Refusal` nothing has been presented, but after any other
// failure only `recover` can say, so don't pay again before asking it.
pub fn Driver.pay(edit self, amount: Size) -> Job fails Refusal | machine.Fault | machine.Offline
    uses machine.Machine, machine.Memory {
  claim if succeeds { result.phase is :ended(:paid) and result.settled == amount }
  claim if succeeds { @total_paid() == (old self).total_paid() + amount }
  claim if fails Refusal { @total_paid() == (old self).total_paid() }

  // If the books show a way to make the amount, it's refused only after trying.
  claim if fails Refusal.no_change and (old self).can_pay(amount) { payout.run returned false }

  @when_ready((edit state) => {
    if not state.ledger.job.phase.is_idle() { fail Refusal.deposit_open }
    prepare_payout(edit state, amount)
    state.ledger.begin_payout(amount)
    if not payout.run(edit state) {
      state.settle()
      fail Refusal.no_change
    }

    state.ledger.job
  })
}

// The lowest price, at or above this one, for which the books show change from the open deposit.
// Returns none if no deposit is open, or the price is above its total.
pub fn Driver.offer(self, price: Size) -> Size? {
  spec deposit = @mover.ledger.job

  claim (result is not none) == (deposit.phase is :accepting and price <= deposit.amount)
  claim if result is some(offer) {
    price <= offer <= deposit.amount
      and @has_change(deposit.amount - offer)
      and every lower in price..offer { not @has_change(deposit.amount - lower) }
  }

  total = @job().amount
  if @job().phase is not :accepting or price > total { return none }
  total - payout.largest_possible(@mover, total - price)
}

// Credits the price out of the open deposit and presents the rest as change, or does neither. The
// change comes from the stores. After a `Refusal` the deposit is still open, but after any other
// failure only `recover` can say whether the sale was made.
pub fn Driver.sell(edit self, price: Size) -> Sale fails Refusal | machine.Fault | machine.Offline
    uses machine.Machine, machine.Memory {
  spec deposit = old @mover.ledger.job
  spec paid = (old self).total_paid()

  // It's all or nothing, and under the deposit's number.
  claim if succeeds and result is :made(job) {
    job.phase is :ended(:sold)
      and job.number == deposit.number
      and job.amount == deposit.amount
      and job.settled == price
      and job.change == deposit.amount - price
      and @total_paid() == paid + job.change
  }

  claim if succeeds and result is :deposit_returned(job) {
    job.phase is :ended(:returned) and job.number == deposit.number and @total_paid() == paid
  }

  claim if fails Refusal(_) { @total_paid() == paid }
  claim if fails Refusal and not deposit.has_lost_track {
    @mover.ledger.job.phase == deposit.phase and @mover.ledger.job.amount == deposit.amount
  }

  // If the books show the change, as they do for an offer, it's refused only after trying.
  claim if fails Refusal.no_change and (old self).has_change(deposit.amount - price) {
    payout.run returned false
  }

  @when_ready((edit state) => {
    check_deposit(state.ledger)
    total = state.ledger.job.amount
    if price > total { fail Refusal.price_above_total }
    if price < total { prepare_payout(edit state, total - price) }

    state.ledger.begin_sale(price)
    if state.ledger.job.is_sold() { state.save() } else { _ = payout.run(edit state) }
    state.settle()

    outcome = state.ledger.job
    if outcome.phase is :accepting { fail Refusal.no_change }
    if outcome.is_sold() { :made(outcome) } else { :deposit_returned(outcome) }
  })
}

// Closes the shutter on an empty slot, unless a payout of the amount has to be refused.
fn prepare_payout(edit state: Mover, amount: Size) {
  if mover.sense_checking_holders(state.ledger).is_box_full { fail Refusal.box_full }
  if not payout.is_possible(state, amount) { fail Refusal.no_change }

  // The slot is checked with the shutter closed, so that nothing can be added to it afterward.
  mover.close_shutter()
  if mover.sense_checking_holders(state.ledger).has_notes(:slot) {
    state.settle()
    fail Refusal.slot_occupied
  }
}

// Fails unless a deposit is open, and its notes can still be vouched for.
fn check_deposit(books: Ledger) {
  if books.job.phase is not :accepting { fail Refusal.no_deposit }

  // This is read only for its checks. It fails if the cover has been opened, or the drum reads as
  // empty, before the call has booked or moved anything.
  _ = mover.sense_checking_holders(books)
}
