// The books: which notes are in each holder, what's on the path, and how far the job has got.
import ../machine { Destination, Holder, Senses, holders, max_stores }
import ../setup { Denomination }
import ./job { Job, Phase }

pub data Tally { notes: Size = 0, value: Size = 0 }

// A holder's notes, with the top one last. A pile that isn't counted lists none, and stays that way
// until its holder is seen to be empty.
pub data Pile { notes: List<Denomination> = [], is_counted: Bool = true }

// What a piece on the path is, as far as the books go. A `verified` note is known to have come
// alone. `doubtful` notes were counted but not verified.
pub type Cargo = verified(Denomination) | doubtful(Tally) | unknown

// `is_halted` says that the belt stopped with the piece still on the path, and hasn't run since.
pub data Transit { source: Holder, destination: Destination, cargo: Cargo, is_halted: Bool = false }

// A pick may bring nothing, but from `measuring` on there's a piece, even if no sensor shows it.
// `flushing` is running out whatever is on the path, after the books have given up on it.
pub type Movement =
  | still
  | picking(Holder)
  | measuring(Holder)
  | carrying(Transit)
  | flushing(Destination)

// What the reject box holds. If that isn't exact, it holds at least this.
pub data Rejects { tally: Tally = Tally {}, is_exact: Bool = true }

// Sums of money since the machine was installed.
pub data Totals {
  // Every note that was verified on its way in, whether or not its deposit was confirmed.
  accepted: Size = 0,
  returned: Size = 0,
  paid: Size = 0,
  // What attendants have emptied from the reject box, and from stores that were counted.
  collected: Size = 0,
  // What the driver lost count of. Only an attendant's own count can say where it went.
  uncertain: Size = 0,
}

pub type Ledger {
  // There's one for each holder, at its `index`.
  pub readonly piles: List<Pile>,
  pub readonly movement: Movement = :still,
  pub readonly rejects: Rejects = Rejects {},
  pub readonly totals: Totals = Totals {},
  pub readonly job: Job = Job {},
} where 2 <= piles.size <= max_stores + 2
  // No money drops out of the books, and none is counted twice.
  claim @totals.accepted
    == @piles.sum(pile => worth(pile.notes))
      + worth_on_path(@movement)
      + @rejects.tally.value
      + @totals.returned
      + @totals.paid
      + @totals.collected
      + @totals.uncertain
  // A payout that's being presented is exact, even in books that were read back after a restart.
  // So is a sale's change, and the whole deposit is then on the drum.
  claim if @job.phase is :presenting {
    @movement is :still
      and @piles[0].is_counted
      and if @job.price is some(price) {
        worth(@piles[0].notes) == @job.amount - price
          and @piles[1].is_counted
          and worth(@piles[1].notes) == @job.amount
      } else {
        worth(@piles[0].notes) == @job.amount
      }
  }
  // A job shows no change until its sale is made.
  claim @job.change == 0 or @job.is_sold()
  // Nothing is counted as paid but a payout or a sale's change that was being presented. The change
  // is counted in the same step that credits the price.
  claim every method {
    if old @job.phase is :presenting and @job.phase is :ended(:paid) {
      @totals.paid == old @totals.paid + old @job.amount and @job.settled == old @job.amount
    } else if old @job.phase is :presenting and @job.phase is :storing {
      old @job.price == @job.settled
        and @job.change == old @job.amount - @job.settled
        and @totals.paid == old @totals.paid + @job.change
    } else {
      @totals.paid == old @totals.paid
    }
  }

pub fn Ledger.new(store_count: Size) -> Ledger {
  Ledger { piles: List.filled(store_count + 2, Pile {}) }
}

// Rebuilds books that were saved, or returns none if their money or their payout doesn't add up.
pub fn Ledger.restore(
  take piles: List<Pile>,
  movement: Movement,
  rejects: Rejects,
  totals: Totals,
  job: Job,
) -> Ledger? {
  on_path = if movement is :carrying(transit) { transit.cargo.tally().value } else { 0 }
  inside = piles.sum(pile => pile.value()) + on_path + rejects.tally.value
  gone = totals.returned + totals.paid + totals.collected + totals.uncertain
  if inside + gone != totals.accepted { return none }
  if job.change > 0 and not job.is_sold() { return none }
  if job.phase is :presenting {
    if movement is not :still or not piles[0].is_counted { return none }
    if piles[0].value() != job.amount_due() { return none }
    if job.price is not none and not (piles[1].is_counted and piles[1].value() == job.amount) {
      return none
    }
  }

  Ledger { piles, movement, rejects, totals, job }
}

pub spec fn worth(notes: [Denomination]) -> Int { notes.sum(note => note.value) }

pub spec fn worth_on_path(movement: Movement) -> Int {
  :carrying(transit) = movement else return 0
  match transit.cargo {
    :verified(note) => note.value
    :doubtful(tally) => tally.value
    :unknown => 0
  }
}

// The holder that's being picked from, unless the pick is known to have brought just one note.
spec fn unchecked_source(movement: Movement) -> Holder? {
  match movement {
    :picking(source) | :measuring(source) => source
    :carrying(transit) if transit.cargo is not :verified(_) => transit.source
    else => none
  }
}

pub fn Pile.value(self) -> Size {
  claim result == worth(@notes)

  @notes.sum(note => note.value)
}

fn Cargo.tally(self) -> Tally {
  match self {
    :verified(note) => Tally { notes: 1, value: note.value }
    :doubtful(tally) => tally
    :unknown => Tally {}
  }
}

pub fn Ledger.pile(self, holder: Holder) -> read Pile { @piles[holder.index()] }

// Whether the holder's notes belong in the books.
pub fn Ledger.is_booked(self, holder: Holder) -> Bool {
  holder is not :slot or @job.phase.is_payout()
}

// Whether a piece is on its way from the drum of a deposit that's still open.
pub fn Ledger.is_giving_back(self) -> Bool {
  @job.phase is :accepting and @movement is :carrying(Transit { source: :drum, .. })
}

pub fn Ledger.begin_deposit(edit self) {
  require @job.phase.is_idle()

  @job = Job { number: @job.number + 1, phase: :accepting }
}

// From here on the deposit is credited, whatever happens to its notes on the way to the stores.
pub fn Ledger.confirm_deposit(edit self) {
  require @job.phase is :accepting, @holds_exactly(:drum, @job.amount)

  @job.phase = :storing
  @job.settled = @job.amount
}

pub fn Ledger.cancel_deposit(edit self) {
  require @job.phase is :accepting

  @job.phase = :returning
}

pub fn Ledger.begin_payout(edit self, amount: Size) {
  require @job.phase.is_idle()

  @job = Job { number: @job.number + 1, phase: :gathering, amount }
}

// Starts on the change. If none is due, the sale is made here.
pub fn Ledger.begin_sale(edit self, price: Size) {
  require @job.phase is :accepting, price <= @job.amount

  @job.price = price

  // allow(slow-guard): It adds up the drum's notes once for each sale.
  if price < @job.amount { @job.phase = :gathering } else { @confirm_deposit() }
}

// Moves on to presenting the payout if it's all in the slot, and says whether it did.
pub fn Ledger.complete_payout(edit self) -> Bool {
  require @job.phase is :gathering

  if not @holds_exactly(:slot, @job.amount_due()) { return false }
  if @job.price is not none and not @holds_exactly(:drum, @job.amount) { return false }
  @job.phase = :presenting
  true
}

pub fn Ledger.abandon_payout(edit self) {
  require @job.phase is :gathering | :presenting

  @job.phase = :withdrawing
}

// Ends a phase whose last step is done: the shutter has opened, or the drum or the slot is empty.
pub fn Ledger.end_phase(edit self) {
  require @movement is :still

  // An unmade sale's deposit is the customer's again only once the slot has none of its change.
  claim if @job.phase is :accepting | :returning {
    @piles[0].is_counted and worth(@piles[0].notes) == 0
  }

  claim if @job.phase is :accepting { not (old @job.must_return) and not @job.has_lost_track }

  match @job.phase {
    :storing => @job.phase = :ended(if @job.is_sold() { :sold } else { :credited })
    :returning => @job.phase = :ended(:returned)
    :presenting => {
      shown = replace(edit @piles[Holder.slot.index()], Pile {}).value()
      @totals.paid += shown
      @job = if @job.price is some(price) {
        Job { ..@job, phase: :storing, settled: price, change: shown }
      } else {
        Job { ..@job, phase: :ended(:paid), settled: shown }
      }
    }
    :withdrawing if @holds_exactly(:slot, 0) => {
      @job = Job { ..@job, phase: after_withdrawal(@job), price: none, must_return: false }
    }
    :withdrawing | :accepting | :gathering | :unused | :ended(_) => panic("it can't end here")
  }
}

fn after_withdrawal(current: Job) -> Phase {
  if current.price is none { return :ended(:not_paid) }
  if current.must_return or current.has_lost_track { :returning } else { :accepting }
}

// Whether the holder's verified notes make the amount, with no others in it or on their way.
pub fn Ledger.holds_exactly(self, holder: Holder, amount: Int) -> Bool {
  @movement is :still and @pile(holder).is_counted and @pile(holder).value() == amount
}

// Whether every note that an abandoned payout put in the slot is known to be out again. Any that
// are still there lay under the payout, so they're a customer's that a wrong reading missed.
pub fn Ledger.is_withdrawn(self) -> Bool {
  @job.phase is :withdrawing and not @job.has_lost_track and @holds_exactly(:slot, 0)
}

pub fn Ledger.begin_pick(edit self, source: Holder) {
  require @movement is :still, @job.phase is not :presenting

  @movement = :picking(source)
}

pub fn Ledger.abandon_pick(edit self) {
  require @movement is :picking(_)

  @movement = :still
}

pub fn Ledger.begin_measuring(edit self) {
  :picking(source) = @movement else panic("nothing was being picked")
  @movement = :measuring(source)
}

// What the head made of a piece. A `doubtful` one is that many notes from the top of its pile.
pub type Verdict = verified(Denomination) | doubtful(Size) | unknown

// Takes the piece that was picked out of its source's pile, and sends it on.
pub fn Ledger.depart(edit self, verdict: Verdict, destination: Destination) {
  // Only a verified note adds to a deposit, and only by its own value.
  claim @job.amount == old @job.amount
    or (verdict is :verified(note) and @job.amount == old @job.amount + note.value)

  :measuring(source) = @movement else panic("nothing was being measured")
  cargo: Cargo = match verdict {
    :verified(note) => {
      if @is_booked(source) {
        if @piles[source.index()].notes.pop() != note { panic("that wasn't the top note") }
      } else {
        @totals.accepted += note.value
        @job.amount += note.value
      }

      :verified(note)
    }
    :doubtful(count) => :doubtful(@piles[source.index()].remove_top(count))
    :unknown => {
      @lose_count(source)
      :unknown
    }
  }

  @movement = :carrying(Transit { source, destination, cargo })
}

fn Pile.remove_top(edit self, count: Size) -> Tally {
  taken = @notes.split_off(@notes.size - count)
  Tally { notes: count, value: taken.sum(note => note.value) }
}

// Whether what's on the path is one verified note of the kiosk's, which the reject box may have.
pub fn Ledger.can_divert(self) -> Bool {
  @movement is :carrying(Transit { cargo: :verified(_), .. })
    and @unknown_destination() is :reject_box
}

// Records that the note has run past every gate.
pub fn Ledger.divert(edit self) {
  // An unconfirmed deposit's note is still owed to its customer, so it's never booked as a reject.
  proved require @job.phase is not :accepting | :returning

  :carrying(transit) = edit @movement else panic("nothing was on its way")
  transit.destination = :reject_box
}

// Records that the path is clear, and that what was on it has reached its destination.
pub fn Ledger.arrive(edit self) {
  (cargo, destination) = match @movement {
    :carrying(transit) => (transit.cargo, transit.destination)
    :flushing(destination) => (Cargo.unknown, destination)
    :still | :picking(_) | :measuring(_) => panic("nothing was on its way")
  }

  // Some of what was flushed may have overshot.
  if @movement is :flushing(_) { @rejects.is_exact = false }

  tally = cargo.tally()
  match destination {
    :reject_box => {
      @rejects.tally.notes += tally.notes
      @rejects.tally.value += tally.value
      if cargo is :unknown { @rejects.is_exact = false }
    }
    :holder(holder) if not @is_booked(holder) => {
      // A note that's given back stays in its deposit until here, so one that's lost is still owed.
      if @is_giving_back() { @job.amount -= tally.value } else { @job.settled += tally.value }

      @totals.returned += tally.value
    }
    :holder(holder) => if cargo is :verified(note) and @pile(holder).is_counted {
      @piles[holder.index()].notes.push(note)
    } else {
      @lose_count(holder)
      @totals.uncertain += tally.value
    }
  }

  @movement = :still
}

// Gives up on knowing what's in the holder.
fn Ledger.lose_count(edit self, holder: Holder) {
  require @job.phase is not :presenting

  if not @is_booked(holder) { return }
  @totals.uncertain += replace(edit @piles[holder.index()], Pile { is_counted: false }).value()
  @job.lose_track()
}

// Records that the sensors showed something on the path that the books can't explain.
pub fn Ledger.lose_track(edit self) {
  if @movement is :carrying(transit) { @lose_count(transit.source) }
  @give_up_on_path()
}

// Brings saved books up to date with what the sensors show after an interruption.
pub fn Ledger.resume(edit self, senses: Senses) {
  // An interrupted payout counts as paid, and a sale as made, exactly when its shutter had opened.
  claim if old @job.phase is :gathering | :presenting | :withdrawing {
    is_shown = old @job.phase is :presenting and senses.is_shutter_open
    made: Phase = if old @job.price is none { :ended(:paid) } else { :storing }
    @job.phase == if is_shown { made } else { :withdrawing }
  }

  claim if senses.cover is not :closed { Ledger.disturb called }

  // After a visit, a deposit is neither left open nor due to be opened again.
  claim if senses.cover is not :closed {
    @job.phase is not :accepting
      and if @job.phase is :withdrawing and @job.price is not none { @job.must_return }
  }

  // The shutter is closed before a payout starts, and only presenting it opens the shutter again.
  if @job.phase is :presenting and senses.is_shutter_open {
    @end_phase()
  } else if @job.phase is :gathering | :presenting {
    @abandon_payout()
  }

  if senses.cover is not :closed {
    // Nobody can vouch for a drum that has been open to a hand.
    if @job.phase is :accepting { @cancel_deposit() }
    if @job.phase is :withdrawing and @job.price is not none { @job.must_return = true }
    @disturb(senses.path == 0)
    @reconcile(senses, true)
  } else if @movement is :still {
    @disturb(senses.path == 0)
  }

  @set_halted(false)
}

// Records that something may have been taken from the path, or left on it.
fn Ledger.disturb(edit self, is_path_clear: Bool) {
  // A store that may have given up notes that nobody saw doesn't keep its count.
  claim if unchecked_source(old @movement) is some(:store(store)) {
    not @piles[store + 2].is_counted
  }

  if is_path_clear and @movement is :still { return }

  // Of several notes, some may have arrived before the belt halted.
  is_taken =
    is_path_clear and @movement is :carrying(Transit { cargo: :verified(_), is_halted: true, .. })
  @give_up_on_path()
  if is_taken { @movement = :still }
}

fn Ledger.give_up_on_path(edit self) {
  require @job.phase is not :presenting

  @job.lose_track()
  match @movement {
    :still => @movement = :flushing(:reject_box)
    :picking(source) | :measuring(source) => {
      @lose_count(source)
      @movement = :flushing(@unknown_destination())
    }
    // The gate may already have turned it, so it has to keep its destination.
    :carrying(transit) => {
      @totals.uncertain += transit.cargo.tally().value
      @movement = :flushing(transit.destination)

      // Nobody has looked behind any other piece, so more may have left the source with it.
      if transit.cargo is not :verified(_) { @lose_count(transit.source) }
    }
    :flushing(_) => {}
  }
}

// Where a piece goes if it can't be used. Until a deposit is confirmed, it's the customer's.
pub fn Ledger.unknown_destination(self) -> Destination {
  if @job.phase is :accepting | :returning { :holder(:slot) } else { :reject_box }
}

pub fn Ledger.set_halted(edit self, is_halted: Bool) {
  if edit @movement is :carrying(transit) { transit.is_halted = is_halted }
}

// The slot or the drum, if it reads as empty while the books show notes shut in it.
pub fn Ledger.misread_holder(self, senses: Senses) -> Holder? {
  if @reads_empty(:slot, senses) and not senses.is_shutter_open { return :slot }
  if @reads_empty(:drum, senses) { :drum } else { none }
}

fn Ledger.reads_empty(self, holder: Holder, senses: Senses) -> Bool {
  not senses.has_notes(holder) and not @pile(holder).notes.is_empty()
}

// Compares the books with the sensors that say which holders are empty. A store or the reject box
// that's empty after an attendant's visit has been collected.
pub fn Ledger.reconcile(edit self, senses: Senses, after_visit: Bool) {
  require @movement is :still | :flushing(_)
  proved require after_visit or @misread_holder(senses) is none
  claim @job == Job { ..old @job, has_lost_track: @job.has_lost_track }

  // Only a visit writes off notes that were on the drum or behind the closed shutter.
  claim if not after_visit {
    @piles[1].notes == old @piles[1].notes
      and (senses.is_shutter_open or @piles[0].notes == old @piles[0].notes)
  }

  claim if @job.phase is :accepting and not @job.has_lost_track {
    not (old @job.has_lost_track) and @piles[1].notes == old @piles[1].notes
  }

  for holder in holders(@piles.size - 2) {
    if holder is :slot and @is_withdrawn() and not after_visit { continue }
    if @is_booked(holder) {
      @reconcile_pile(holder, senses.has_notes(holder), after_visit)
    }
  }

  if senses.is_box_empty {
    value = replace(edit @rejects, Rejects {}).tally.value
    book_removal(edit @totals, edit @job, value, after_visit)
  } else if @rejects.tally.notes == 0 {
    @rejects.is_exact = false
  }
}

fn Ledger.reconcile_pile(edit self, holder: Holder, has_notes: Bool, after_visit: Bool) {
  require @job.phase is not :presenting

  if not has_notes {
    value = replace(edit @piles[holder.index()], Pile {}).value()
    book_removal(edit @totals, edit @job, value, after_visit and holder is :store(_))
  } else if @pile(holder).is_counted and @pile(holder).notes.is_empty() {
    @lose_count(holder)
  }
}

fn book_removal(edit totals: Totals, edit current: Job, value: Size, is_collected: Bool) {
  if is_collected {
    totals.collected += value
  } else if value > 0 {
    totals.uncertain += value
    current.lose_track()
  }
}
