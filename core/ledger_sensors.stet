// Compares the books with what the sensors show, after a move or an interruption.
part of ledger

// When the books are compared with the sensors. Only a visit can explain notes that have gone.
pub type Occasion = between_moves | after_visit

// Brings saved books up to date with what the sensors show after an interruption.
pub fn Ledger.resume(edit self, senses: Senses) {
  // An interrupted payout counts as paid, and a sale as made, exactly when its shutter had opened.
  claim if old @job.phase is :gathering | :presenting | :withdrawing {
    is_shown = old @job.phase is :presenting and senses.is_shutter_open
    made: Phase = if old @job.price is none { :ended(:paid) } else { :storing }
    @job.phase == if is_shown { made } else { :withdrawing }
  }

  claim if senses.cover is not :closed { Ledger.disturb called }

  // After a visit, a deposit is neither left open nor due to be opened again.
  claim if senses.cover is not :closed {
    @job.phase is not :accepting
      and if @job.phase is :withdrawing and @job.price is not none { @job.must_return }
  }

  // The shutter is closed before a payout starts, and only presenting it opens the shutter again.
  if @job.phase is :presenting and senses.is_shutter_open {
    @book_as_paid()
  } else if @job.phase is :gathering | :presenting {
    @abandon_payout()
  }

  if senses.cover is not :closed {
    // Nobody can vouch for a drum that has been open to a hand.
    if @job.phase is :accepting { @cancel_deposit() }
    if @job.phase is :withdrawing and @job.price is not none { @job.must_return = true }
    @disturb(is_path_clear: senses.path == 0)
    @reconcile(senses, :after_visit)
  } else if @movement is :still {
    @disturb(is_path_clear: senses.path == 0)
  }

  @set_halted(false)
}

// The holder that's being picked from, unless the pick is known to have brought just one note.
spec fn unchecked_source(movement: Movement) -> Holder? {
  match movement {
    :picking(source) | :measuring(source) => source
    :carrying(transit) if transit.cargo is not :verified(_) => transit.source
    else => none
  }
}

// Records that something may have been taken from the path, or left on it.
fn Ledger.disturb(edit self, is_path_clear: Bool) {
  // A store that may have given up notes that nobody saw doesn't keep its count.
  claim if unchecked_source(old @movement) is some(:store(store)) {
    not @pile(:store(store)).is_counted
  }

  if is_path_clear and @movement is :still { return }

  // Of several notes, some may have arrived before the belt halted.
  is_taken =
    is_path_clear and @movement is :carrying(Transit { cargo: :verified(_), is_halted: true, .. })
  @give_up_on_path()
  if is_taken { @movement = :still }
}

// The slot or the drum, if it reads as empty while the books show notes shut in it.
pub fn Ledger.misread_holder(self, senses: Senses) -> Holder? {
  if @reads_empty(:slot, senses) and not senses.is_shutter_open { return :slot }
  if @reads_empty(:drum, senses) { :drum } else { none }
}

fn Ledger.reads_empty(self, holder: Holder, senses: Senses) -> Bool {
  not senses.has_notes(holder) and not @pile(holder).notes.is_empty()
}

// Compares the books with the sensors that say which holders are empty. A store or the reject box
// that's empty after an attendant's visit has been collected.
pub fn Ledger.reconcile(edit self, senses: Senses, occasion: Occasion) {
  require @movement is :still | :flushing(_)
  proved require occasion is :after_visit or @misread_holder(senses) is none
  claim @job == Job { ..old @job, has_lost_track: @job.has_lost_track }

  // Only a visit writes off notes that were on the drum or behind the closed shutter.
  claim if occasion is not :after_visit {
    @pile(:drum).notes == (old self).pile(:drum).notes
      and (senses.is_shutter_open or @pile(:slot).notes == (old self).pile(:slot).notes)
  }

  claim if @job.phase is :accepting and not @job.has_lost_track {
    not (old @job.has_lost_track) and @pile(:drum).notes == (old self).pile(:drum).notes
  }

  for holder in holders(@store_piles().size) {
    if @is_compared(holder, occasion) { @reconcile_pile(holder, senses, occasion) }
  }

  if senses.is_box_empty {
    value = replace(edit @rejects, Rejects {}).tally.value
    book_removal(edit @totals, edit @job, value, is_collected: occasion is :after_visit)
  } else if @rejects.tally.notes == 0 {
    @rejects.is_exact = false
  }
}

fn Ledger.is_compared(self, holder: Holder, occasion: Occasion) -> Bool {
  // Notes that are still in the slot once a payout is out of it are a customer's. Comparing would
  // take them for the kiosk's, uncounted, and they'd go to the reject box. After a visit, though,
  // nobody can say whose they are.
  if holder is :slot and @is_withdrawn() { return occasion is :after_visit }
  @is_booked(holder)
}

fn Ledger.reconcile_pile(edit self, holder: Holder, senses: Senses, occasion: Occasion) {
  require @job.phase is not :presenting

  if not senses.has_notes(holder) {
    value = replace(edit @piles[holder.index()], Pile {}).value()
    is_collected = occasion is :after_visit and holder is :store(_)
    book_removal(edit @totals, edit @job, value, is_collected)
  } else if @pile(holder).is_counted and @pile(holder).notes.is_empty() {
    @lose_count(holder)
  }
}

fn book_removal(edit totals: Totals, edit current: Job, value: Size, is_collected: Bool) {
  if is_collected {
    totals.collected += value
  } else if value > 0 {
    totals.uncertain += value
    current.lose_track()
  }
}
