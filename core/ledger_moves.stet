// Follows one piece from its pick to its arrival, or gives up on it.
part of ledger

pub fn Ledger.begin_pick(edit self, source: Holder) {
  require @movement is :still, @job.phase is not :presenting

  @movement = :picking(source)
}

pub fn Ledger.abandon_pick(edit self) {
  require @movement is :picking(_)

  @movement = :still
}

pub fn Ledger.begin_measuring(edit self) {
  :picking(source) = @movement else panic("nothing was being picked")
  @movement = :measuring(source)
}

// Takes the piece that was picked out of its source's pile, and sends it on.
pub fn Ledger.depart(edit self, verdict: Verdict, destination: Destination) {
  // Only a verified note adds to a deposit, and only by its own value.
  claim @job.amount == old @job.amount
    or (verdict is :verified(note) and @job.amount == old @job.amount + note.value)

  :measuring(source) = @movement else panic("nothing was being measured")
  cargo: Cargo = match verdict {
    :verified(note) => {
      if @is_booked(source) {
        if @piles[source.index()].notes.pop() != note { panic("that wasn't the top note") }
      } else {
        @totals.accepted += note.value
        @job.amount += note.value
      }

      :verified(note)
    }
    :doubtful(count) => :doubtful(@piles[source.index()].remove_top(count))
    :unknown => {
      @lose_count(source)
      :unknown
    }
  }

  @movement = :carrying(Transit { source, destination, cargo })
}

fn Pile.remove_top(edit self, count: Size) -> Tally {
  taken = @notes.split_off(@notes.size - count)
  Tally { notes: count, value: taken.sum(note => note.value) }
}

// Whether what's on the path is one verified note of the kiosk's, which the reject box may have.
pub fn Ledger.can_divert(self) -> Bool {
  @movement is :carrying(Transit { cargo: :verified(_), .. }) and @job.phase.moves_kiosk_notes()
}

// Records that the note has run past every gate.
pub fn Ledger.divert(edit self) {
  // An unconfirmed deposit's note is still owed to its customer, so it's never booked as a reject.
  proved require @job.phase is not :accepting | :returning

  :carrying(transit) = edit @movement else panic("nothing was on its way")
  transit.destination = :reject_box
}

// Whether a piece is on its way from the drum of a deposit that's still open.
pub fn Ledger.is_giving_back(self) -> Bool {
  @job.phase is :accepting and @movement is :carrying(Transit { source: :drum, .. })
}

// Records that the path is clear, and that what was on it has reached its destination.
pub fn Ledger.arrive(edit self) {
  (cargo, destination) = match @movement {
    :carrying(transit) => (transit.cargo, transit.destination)
    :flushing(destination) => (Cargo.unknown, destination)
    :still | :picking(_) | :measuring(_) => panic("nothing was on its way")
  }

  // Some of what was flushed may have overshot.
  if @movement is :flushing(_) { @rejects.is_exact = false }

  tally = cargo.tally()
  match destination {
    :reject_box => {
      @rejects.tally.notes += tally.notes
      @rejects.tally.value += tally.value
      if cargo is :unknown { @rejects.is_exact = false }
    }
    :holder(holder) if not @is_booked(holder) => {
      // A note that's given back stays in its deposit until here, so one that's lost is still owed.
      if @is_giving_back() { @job.amount -= tally.value } else { @job.settled += tally.value }

      @totals.returned += tally.value
    }
    :holder(holder) => if cargo is :verified(note) and @pile(holder).is_counted {
      @piles[holder.index()].notes.push(note)
    } else {
      @lose_count(holder)
      @totals.uncertain += tally.value
    }
  }

  @movement = :still
}

// Records that the sensors showed something on the path that the books can't explain.
pub fn Ledger.lose_track(edit self) {
  if @movement is :carrying(transit) { @lose_count(transit.source) }
  @give_up_on_path()
}

fn Ledger.give_up_on_path(edit self) {
  require @job.phase is not :presenting

  @job.lose_track()
  match @movement {
    :still => @movement = :flushing(:reject_box)
    :picking(source) | :measuring(source) => {
      @lose_count(source)
      @movement = :flushing(@unknown_destination())
    }
    // The gate may already have turned it, so it has to keep its destination.
    :carrying(transit) => {
      @totals.uncertain += transit.cargo.tally().value
      @movement = :flushing(transit.destination)

      // Nobody has looked behind any other piece, so more may have left the source with it.
      if transit.cargo is not :verified(_) { @lose_count(transit.source) }
    }
    :flushing(_) => {}
  }
}

// Where a piece goes if it can't be used.
pub fn Ledger.unknown_destination(self) -> Destination {
  if @job.phase.moves_kiosk_notes() { :reject_box } else { :holder(:slot) }
}

pub fn Ledger.set_halted(edit self, is_halted: Bool) {
  if edit @movement is :carrying(transit) { transit.is_halted = is_halted }
}
