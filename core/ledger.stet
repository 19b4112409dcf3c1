// The books: which notes are in each holder, what's on the path, and how far the job has got.
// This file has their types, and the rules that every change to them has to keep. The changes are
// in its parts.
part ledger_phases, ledger_moves, ledger_sensors

import ../machine { Destination, Holder, Senses, holders, max_stores }
import ../setup { Denomination }
import ./job { Job, Phase }

pub data Tally { notes: Size = 0, value: Size = 0 }

// A holder's notes, with the top one last. A pile that isn't counted lists none, and stays that way
// until its holder is seen to be empty.
pub data Pile { notes: List<Denomination> = [], is_counted: Bool = true }

// What the head made of a piece. A `doubtful` one is that many notes from the top of its pile.
pub type Verdict = verified(Denomination) | doubtful(Size) | unknown

// What a piece on the path is, as far as the books go. A `verified` note is known to have come
// alone. `doubtful` notes were counted but not verified.
pub type Cargo = verified(Denomination) | doubtful(Tally) | unknown

// `is_halted` says that the belt stopped with the piece still on the path, and hasn't run since.
pub data Transit { source: Holder, destination: Destination, cargo: Cargo, is_halted: Bool = false }

// A pick may bring nothing, but from `measuring` on there's a piece, even if no sensor shows it.
// `flushing` is running out whatever is on the path, after the books have given up on it.
pub type Movement =
  | still
  | picking(Holder)
  | measuring(Holder)
  | carrying(Transit)
  | flushing(Destination)

// What the reject box holds. If that isn't exact, it holds at least this.
pub data Rejects { tally: Tally = Tally {}, is_exact: Bool = true }

// Sums of money since the machine was installed.
pub data Totals {
  // Every note that was verified on its way in, whether or not its deposit was confirmed.
  accepted: Size = 0,
  returned: Size = 0,
  paid: Size = 0,
  // What attendants have emptied from the reject box, and from stores that were counted.
  collected: Size = 0,
  // What the driver lost count of. Only an attendant's own count can say where it went.
  uncertain: Size = 0,
}

pub type Ledger {
  // There's one for each holder, at its `index`.
  pub readonly piles: List<Pile>,
  pub readonly movement: Movement = :still,
  pub readonly rejects: Rejects = Rejects {},
  pub readonly totals: Totals = Totals {},
  pub readonly job: Job = Job {},
} where 2 <= piles.size <= max_stores + 2
  // No money drops out of the books, and none is counted twice.
  claim @totals.accepted
    == @piles.sum(pile => worth(pile.notes))
      + worth_on_path(@movement)
      + @rejects.tally.value
      + @totals.returned
      + @totals.paid
      + @totals.collected
      + @totals.uncertain
  // A payout that's being presented is exact, even in books that were read back after a restart.
  // So is a sale's change, and the whole deposit is then on the drum.
  claim if @job.phase is :presenting {
    @movement is :still
      and @pile(:slot).is_counted
      and if @job.price is some(price) {
        worth(@pile(:slot).notes) == @job.amount - price
          and @pile(:drum).is_counted
          and worth(@pile(:drum).notes) == @job.amount
      } else {
        worth(@pile(:slot).notes) == @job.amount
      }
  }
  // A job shows no change until its sale is made.
  claim @job.change == 0 or @job.is_sold()
  // Nothing is counted as paid but a payout or a sale's change that was being presented. The change
  // is counted in the same step that credits the price.
  claim every method {
    if old @job.phase is :presenting and @job.phase is :ended(:paid) {
      @totals.paid == old @totals.paid + old @job.amount and @job.settled == old @job.amount
    } else if old @job.phase is :presenting and @job.phase is :storing {
      old @job.price == @job.settled
        and @job.change == old @job.amount - @job.settled
        and @totals.paid == old @totals.paid + @job.change
    } else {
      @totals.paid == old @totals.paid
    }
  }

pub fn Ledger.new(store_count: Size) -> Ledger {
  Ledger { piles: List.filled(store_count + 2, Pile {}) }
}

// Rebuilds books that were saved, or returns none if their money or their payout doesn't add up.
pub fn Ledger.restore(
  take piles: List<Pile>,
  movement: Movement,
  rejects: Rejects,
  totals: Totals,
  job: Job,
) -> Ledger? {
  on_path = if movement is :carrying(transit) { transit.cargo.tally().value } else { 0 }
  inside = piles.sum(pile => pile.value()) + on_path + rejects.tally.value
  gone = totals.returned + totals.paid + totals.collected + totals.uncertain
  if inside + gone != totals.accepted { return none }
  if job.change > 0 and not job.is_sold() { return none }
  if job.phase is :presenting {
    slot = piles[Holder.slot.index()]
    drum = piles[Holder.drum.index()]
    if movement is not :still or not slot.is_counted { return none }
    if slot.value() != job.amount_due() { return none }
    if job.price is not none and not (drum.is_counted and drum.value() == job.amount) {
      return none
    }
  }

  Ledger { piles, movement, rejects, totals, job }
}

pub spec fn worth(notes: [Denomination]) -> Int { notes.sum(note => note.value) }

pub spec fn worth_on_path(movement: Movement) -> Int {
  :carrying(transit) = movement else return 0
  match transit.cargo {
    :verified(note) => note.value
    :doubtful(tally) => tally.value
    :unknown => 0
  }
}

pub fn Pile.value(self) -> Size {
  claim result == worth(@notes)

  @notes.sum(note => note.value)
}

fn Cargo.tally(self) -> Tally {
  match self {
    :verified(note) => Tally { notes: 1, value: note.value }
    :doubtful(tally) => tally
    :unknown => Tally {}
  }
}

pub fn Ledger.pile(self, holder: Holder) -> read Pile {
  // The other claims name their piles through this, so here alone are the positions spelled out.
  claim result == match holder {
    :slot => @piles[0]
    :drum => @piles[1]
    :store(store) => @piles[store + 2]
  }

  @piles[holder.index()]
}

pub fn Ledger.store_piles(self) -> [Pile] { @piles[Holder.store(0).index()..] }

// Whether the holder's notes belong in the books.
pub fn Ledger.is_booked(self, holder: Holder) -> Bool {
  holder is not :slot or @job.phase.is_payout()
}

// Whether the holder's verified notes make the amount, with no others in it or on their way.
pub fn Ledger.holds_exactly(self, holder: Holder, amount: Int) -> Bool {
  @movement is :still and @pile(holder).is_counted and @pile(holder).value() == amount
}

// Gives up on knowing what's in the holder.
fn Ledger.lose_count(edit self, holder: Holder) {
  require @job.phase is not :presenting

  if not @is_booked(holder) { return }
  @totals.uncertain += replace(edit @piles[holder.index()], Pile { is_counted: false }).value()
  @job.lose_track()
}
