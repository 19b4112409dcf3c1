// Moves one piece at a time, and saves each stage before the machine acts on it.
//
// A smooth move has four saves: before the pick, once a piece is seen, after the measurement, and
// after the arrival. A piece can't leave the path before the third, so a restart can always measure
// it again or carry it on. If the piece overshoots, stops on the way or is lost track of, that's
// saved too, between the third and the last.
import ../machine { Fault, Holder, Machine, Senses }
import ../setup { Setup }
import ./job { Job }
import ./journal { Journal }
import ./ledger { Ledger, Transit, worth, worth_on_path }
import ./routing { Route }
import ./transport

pub type Mover { pub readonly setup: Setup, pub ledger: Ledger, journal: Journal }

// Returns a mover with empty books, which haven't been saved.
pub fn Mover.new(take setup: Setup) -> Mover {
  Mover { ledger: Ledger(setup.stores.size), journal: Journal(setup), setup }
}

pub fn Mover.load(edit self) { @ledger = @journal.load(@setup) }
pub fn Mover.save(edit self) { @journal.save(@setup, @ledger) }

// Goes back to the saved books, and takes the path and the job from there to a resting state. It's
// safe to cut this short at any point, and run it again.
pub fn Mover.recover(edit self) {
  @load()
  senses = Machine.sense()
  if senses.cover is :open { fail Fault.cover_opened }

  @ledger.resume(senses)
  @save()
  if senses.cover is :was_opened { Machine.reset_cover_latch() }

  if @ledger.movement is not :still { @close_unless_sold() }
  match @ledger.movement {
    :still => {}
    :picking(source) => _ = @finish_pick(source)
    :measuring(source) => _ = @finish_measuring(source)
    :carrying(_) | :flushing(_) => @finish_delivery()
  }

  @reconcile()
  @settle()
}

// Only a customer's note adds to a job's amount, and only one that's given back takes from it. No
// note changes what has been credited.
spec fn keeps_terms(before: Job, after: Job, source: Holder) -> Bool {
  after.number == before.number
    and after.price == before.price
    and after.change == before.change
    and (if source is :drum and before.phase is :accepting {
      after.amount <= before.amount
    } else if source is not :slot or before.phase.is_payout() {
      after.amount == before.amount
    })
    and if source is not :slot and before.phase is :storing | :ended(_) {
      after.settled == before.settled
    }
}

// Whether the deposit is open, with every note accounted for.
spec fn is_intact(job: Job) -> Bool { job.phase is :accepting and not job.has_lost_track }

// Whether notes have gone from the top of the drum to the total returned, and the job is the same
// without them.
pub spec fn has_given_back(before: Ledger, after: Ledger) -> Bool {
  drum = before.pile(:drum).notes
  kept = after.pile(:drum).notes.size
  kept < drum.size
    and after.pile(:drum).notes == drum[..kept]
    and has_returned(before, after, worth(drum[kept..]))
}

spec fn has_returned(before: Ledger, after: Ledger, value: Int) -> Bool {
  after.totals.returned == before.totals.returned + value
    and after.job.amount == before.job.amount - value
    and after.job.number == before.job.number
    and after.job.settled == before.job.settled
}

// Whether the sensors have followed one piece all the way into the slot.
pub spec fn has_reached_slot() -> Bool {
  transport.deliver(destination: :holder(:slot), expected: :one_piece) returned true
}

// Reads the sensors between moves, and fails if the cover has been opened, or if the slot or the
// drum seems to have lost its notes. Nothing can take those out while the cover is closed, so it's
// the reading that's wrong.
pub fn sense_checking_holders(ledger: Ledger) -> Senses {
  claim if succeeds { has_seen_notes(ledger) }
  claim if succeeds { ledger.misread_holder(result) is none }

  senses = transport.sense_checking_cover()
  if ledger.misread_holder(senses) is some(holder) { fail Fault.reads_empty(holder) }
  senses
}

// Whether the latest reading found notes wherever the books show some on the drum or shut in the
// slot.
spec fn has_seen_notes(ledger: Ledger) -> Bool {
  last Machine.sense returned senses
    and (ledger.pile(:drum).notes.is_empty() or senses.has_notes(:drum))
    and (ledger.pile(:slot).notes.is_empty() or senses.has_notes(:slot) or senses.is_shutter_open)
}

// Takes the holder's top piece to wherever it belongs. Returns none if the holder won't feed.
pub fn Mover.move_from(edit self, source: Holder) -> Route? {
  claim before Machine.pick(picked) { picked == source }
  claim before Machine.pick(_) { has_seen_notes(old @ledger) }
  claim keeps_terms(old @ledger.job, @ledger.job, source)
  claim @ledger.totals.paid == old @ledger.totals.paid
    and @ledger.job.phase == old @ledger.job.phase

  claim if succeeds and result is not none and source is :drum and is_intact(@ledger.job) {
    has_given_back(old @ledger, @ledger) and has_reached_slot()
  }

  for _ in 0..transport.attempts {
    invariant @ledger.piles == old @ledger.piles

    _ = sense_checking_holders(@ledger)
    @ledger.begin_pick(source)
    @save()
    Machine.pick(source)
    if @finish_pick(source) is some(route) { return route }
  }

  none
}

fn Mover.finish_pick(edit self, source: Holder) -> Route? {
  claim if old @ledger.movement == :picking(source) {
    keeps_terms(old @ledger.job, @ledger.job, source)
  }

  claim if succeeds and result is none {
    @ledger.piles == old @ledger.piles and has_returned(old @ledger, @ledger, 0)
  }

  claim if succeeds and result is not none and source is :drum and is_intact(@ledger.job) {
    if old @ledger.movement == :picking(source) {
      has_given_back(old @ledger, @ledger) and has_reached_slot()
    }
  }

  if not transport.has_picked() {
    @ledger.abandon_pick()
    @save()
    return none
  }

  @ledger.begin_measuring()
  @save()
  @finish_measuring(source)
}

fn Mover.finish_measuring(edit self, source: Holder) -> Route {
  claim if old @ledger.movement == :measuring(source) {
    keeps_terms(old @ledger.job, @ledger.job, source)
  }

  claim if succeeds and source is :drum and is_intact(@ledger.job) {
    if old @ledger.movement == :measuring(source) {
      has_given_back(old @ledger, @ledger) and has_reached_slot()
    }
  }

  reading = transport.measure(@setup)
  route = routing.route(@setup, @ledger, source, reading)
  @ledger.depart(route.verdict, route.destination)
  @save()
  @finish_delivery()
  route
}

fn Mover.finish_delivery(edit self) {
  claim if (old @ledger).is_giving_back() {
    @ledger.job.amount <= old @ledger.job.amount
  } else {
    @ledger.job.amount == old @ledger.job.amount
  }

  claim if old @ledger.movement is :carrying(transit)
      and transit.destination is not :holder(:slot) {
    @ledger.job.settled == old @ledger.job.settled
  }

  claim if succeeds and is_intact(@ledger.job) { is_intact(old @ledger.job) }
  claim if succeeds
      and is_intact(@ledger.job)
      and old @ledger.movement is :carrying(transit)
      and transit is Transit { source: :drum, destination: :holder(:slot), .. } {
    @ledger.pile(:drum).notes == (old @ledger).pile(:drum).notes
      and has_returned(old @ledger, @ledger, worth_on_path(old @ledger.movement))
      and (transit.cargo is :unknown or has_reached_slot())
  }

  if @ledger.movement is :carrying(transit) and not @carry(transit) {
    @ledger.lose_track()
    @save()
  }

  if @ledger.movement is :flushing(destination) {
    _ = transport.deliver(@setup, destination, :anything)
  }

  @ledger.arrive()
  @reconcile()
}

fn Mover.carry(edit self, transit: Transit) -> Bool {
  expected: transport.Expected = if transit.cargo is :unknown { :pieces } else { :one_piece }
  {
    transport.deliver(@setup, transit.destination, expected) or @divert(transit)
  } catch Fault(fault) {
    // The piece is known to be on the path, so if it's gone later, an attendant has taken it.
    if fault is :jammed(_) | :gate_stuck(_) {
      @ledger.set_halted(true)
      @save()
    }

    fail fault
  }
}

// Takes a note that has overshot on to the reject box, and says whether it got there alone.
fn Mover.divert(edit self, transit: Transit) -> Bool {
  if not @ledger.can_divert() { return false }
  if not transport.follow_overshoot(@setup, transit.destination) { return false }

  // This is saved while the note is on the path, or a restart would take it to have arrived.
  @ledger.divert()
  @save()
  transport.deliver(@setup, :reject_box, :one_piece)
}

fn Mover.reconcile(edit self) {
  senses = sense_checking_holders(@ledger) catch Fault(:reads_empty(holder)) {
    @save()  // The piece has arrived, and a visit mustn't put that in doubt.
    fail Fault.reads_empty(holder)
  }

  @ledger.reconcile(senses, :between_moves)
  @save()
}

// Fails unless the reject box has room for the next pick.
pub fn check_box() {
  if transport.sense_checking_cover().is_box_full { fail Fault.box_full }
}

// Moves everything out of the holder, except for a customer's notes under a payout. It goes by the
// sensor, since the pile may have no count.
fn Mover.drain(edit self, source: Holder) {
  claim before Machine.pick(picked) { picked == source }
  claim keeps_terms(old @ledger.job, @ledger.job, source)
  claim if (old @ledger.job).is_sold() { close_shutter never called }
  claim @ledger.totals.paid == old @ledger.totals.paid
    and @ledger.job.phase == old @ledger.job.phase

  while sense_checking_holders(@ledger).has_notes(source) and not @ledger.is_withdrawn() {
    if @ledger.unknown_destination() is :reject_box { check_box() }
    @close_unless_sold()
    _ = @move_from(source) else fail Fault.feeder_stuck(source)
  }
}

// Does what's left of the job, unless it's a deposit that can go on, and then opens the shutter.
pub fn Mover.settle(edit self) {
  spec before = old @ledger.job

  claim @ledger.totals.paid == old @ledger.totals.paid
  claim @ledger.job.number == before.number and @ledger.job.amount == before.amount

  // A sale that's made stands, whatever happens to its notes.
  claim if before.is_sold() {
    @ledger.job.is_sold()
      and @ledger.job.settled == before.settled
      and @ledger.job.change == before.change
  }

  claim if before.is_sold() { close_shutter never called }
  claim if succeeds { open_shutter returned _ }
  claim before Machine.pick(source) { source is :drum or before.phase is :withdrawing }

  claim if succeeds {
    match before.phase {
      :storing => @ledger.job.phase == :ended(if before.price is none { :credited } else { :sold })
      :withdrawing if before.price is not none =>
        @ledger.job.phase is :accepting | :ended(:returned)
      :accepting if not before.has_lost_track => identical(@ledger, old @ledger)
      :accepting => @ledger.job.phase is :ended(:returned)
      else => true
    }
  }

  // An unmade sale's change has to be out of the slot before its deposit can go there.
  if @ledger.job.phase is :withdrawing { @end_by_draining(:slot) }
  if @ledger.job.phase is :accepting and @ledger.job.has_lost_track {
    @ledger.cancel_deposit()
    @save()
  }

  match @ledger.job.phase {
    :storing | :returning => @end_by_draining(:drum)
    :accepting | :unused | :ended(_) => {}
    :gathering | :presenting | :withdrawing =>
      panic("a payout has to be presented or withdrawn first")
  }

  prove not @ledger.job.phase.is_payout()

  // Anything that's on the drum now belongs to no deposit, and mustn't join the next one.
  if @ledger.job.phase.is_idle() { @drain(:drum) }
  open_shutter(@ledger)
}

fn Mover.end_by_draining(edit self, source: Holder) {
  claim before Machine.pick(picked) { picked == source }
  claim if succeeds { not @ledger.job.phase.is_payout() }

  @drain(source)
  @ledger.reconcile(sense_checking_holders(@ledger), :between_moves)
  @ledger.end_draining()
  @save()
}

// A sale's change may still be in the slot, and nothing goes to or from there once it's made.
fn Mover.close_unless_sold(self) {
  if not @ledger.job.is_sold() { close_shutter() }
}

pub fn close_shutter() {
  claim before Machine.set_shutter(is_open) { not is_open }

  if not transport.sense_checking_cover().is_shutter_open { return }
  Machine.set_shutter(false)
  if transport.sense_checking_cover().is_shutter_open { fail Fault.shutter_stuck }
}

// This is the only function that opens the shutter.
pub fn open_shutter(ledger: Ledger) {
  // During a payout, the slot's verified notes total the amount, and no other is in it or coming.
  // In a sale, they total the deposit less the price.
  proved require if ledger.job.phase is :gathering | :presenting | :withdrawing {
    ledger.job.phase is :presenting
      and ledger.movement is :still
      and ledger.pile(:slot).is_counted
      and worth(ledger.pile(:slot).notes) == ledger.job.amount - (ledger.job.price else 0)
  }

  claim before Machine.set_shutter(_) { has_seen_notes(ledger) }

  _ = sense_checking_holders(ledger)
  Machine.set_shutter(true)
  if not transport.sense_checking_cover().is_shutter_open { fail Fault.shutter_stuck }
}
