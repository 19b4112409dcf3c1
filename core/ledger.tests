import ../machine { Cover }
import ./samples { five, ten, twenty }

const first_store = Holder.store(0)

// Returns books in which a ten lies on two fives in the first store.
fn stocked() -> Ledger {
  Ledger {
    piles: [Pile {}, Pile {}, Pile { notes: [five, five, ten] }],
    totals: Totals { accepted: 20 },
  }
}

fn departed(verdict: Verdict, destination: Destination) -> Ledger {
  var ledger = stocked()
  ledger.begin_pick(first_store)
  ledger.begin_measuring()
  ledger.depart(verdict, destination)
  ledger
}

fn senses_with(occupied: u32) -> Senses {
  Senses {
    path: 0,
    thickness: 0,
    open_gates: 0,
    occupied,
    is_box_empty: true,
    is_box_full: false,
    is_shutter_open: false,
    cover: :closed,
  }
}

test "a verified note from the customer joins the deposit" {
  var ledger = stocked()
  ledger.begin_deposit()
  ledger.begin_pick(:slot)
  ledger.begin_measuring()
  ledger.depart(:verified(ten), :holder(:drum))
  ledger.arrive()
  expect ledger.pile(:drum).notes == [ten]
  expect ledger.job.amount == 10 and ledger.totals.accepted == 30
}

test "a double moves both notes to the reject box's count" {
  var ledger = departed(:doubtful(2), :reject_box)
  ledger.arrive()
  expect ledger.pile(first_store) == Pile { notes: [five] }
  expect ledger.rejects == Rejects { tally: Tally { notes: 2, value: 15 } }
}

test "a piece that can't be counted leaves its source and the reject box in doubt" {
  var ledger = departed(:unknown, :reject_box)
  ledger.arrive()
  expect ledger.pile(first_store) == Pile { is_counted: false }
  expect not ledger.rejects.is_exact and ledger.totals.uncertain == 20
}

test "a note that's gone after a visit may have arrived, unless the belt had halted" {
  is_halted = each(true, false)
  var ledger = departed(:verified(ten), :holder(:drum))
  ledger.set_halted(is_halted)
  ledger.disturb(is_path_clear: true)
  if ledger.movement is :flushing(_) { ledger.arrive() }
  expect ledger.pile(:drum) == Pile { is_counted: is_halted }
  expect ledger.pile(first_store).notes == [five, five] and ledger.totals.uncertain == 10
}

test "an empty store has been collected only if an attendant has been" {
  occasion = each(Occasion.all)
  var ledger = stocked()
  ledger.reconcile(senses_with(0), occasion)
  expect ledger.pile(first_store) == Pile {}
  expect (ledger.totals.collected, ledger.totals.uncertain)
    == if occasion is :after_visit { (20, 0) } else { (0, 20) }
}

test "a holder that should be empty and isn't loses its count, until it is" {
  var ledger = stocked()
  ledger.reconcile(senses_with(0b110), :between_moves)
  expect not ledger.pile(:drum).is_counted
  ledger.reconcile(senses_with(0b100), :between_moves)
  expect ledger == stocked()
}

test "a payout is complete only when its last verified note has arrived" {
  var ledger = stocked()
  ledger.begin_payout(15)
  for note in [ten, five] {
    ledger.begin_pick(first_store)
    ledger.begin_measuring()
    ledger.depart(:verified(note), :holder(:slot))
    expect not ledger.complete_payout()
    ledger.arrive()
  }

  expect ledger.complete_payout()
  ledger.book_as_paid()
  expect ledger.job == Job { number: 1, phase: :ended(:paid), amount: 15, settled: 15 }
  expect ledger.totals.paid == 15
}

// Returns books in which a twenty is being sold for ten, and the change is in the slot.
fn with_change_gathered() -> Ledger {
  var ledger = stocked()
  ledger.begin_deposit()
  ledger.move(:slot, twenty, :drum)
  ledger.begin_sale(10)
  ledger.move(first_store, ten, :slot)
  ledger
}

fn Ledger.move(edit self, source: Holder, note: Denomination, destination: Holder) {
  @begin_pick(source)
  @begin_measuring()
  @depart(:verified(note), :holder(destination))
  @arrive()
}

test "a note that's given back leaves its deposit once it's in the slot, and not if it's lost" {
  var ledger = stocked()
  ledger.begin_deposit()
  for note in [ten, twenty] { ledger.move(:slot, note, :drum) }
  ledger.begin_pick(:drum)
  ledger.begin_measuring()
  ledger.depart(each(Verdict.verified(twenty), :doubtful(1)), :holder(:slot))
  expect ledger.job.amount == 30

  (is_lost, amount, returned) = each((false, 10, 20), (true, 30, 0))
  if is_lost { ledger.lose_track() }
  ledger.arrive()
  expect ledger.job == Job { number: 1, phase: :accepting, amount, has_lost_track: is_lost }
  expect ledger.totals.returned == returned
}

test "a sale is credited and its change is paid in one step" {
  var ledger = with_change_gathered()
  expect ledger.complete_payout()
  expect not ledger.job.is_sold() and ledger.job.settled == 0 and ledger.totals.paid == 0
  ledger.book_as_paid()
  expect ledger.job.is_sold() and ledger.job.settled == 10 and ledger.totals.paid == 10

  ledger.move(:drum, twenty, first_store)
  ledger.end_draining()
  expect ledger.job
    == Job { number: 1, phase: :ended(:sold), amount: 20, settled: 10, price: 10, change: 10 }
  expect ledger.totals.paid == 10
}

test "a sale isn't made if the deposit has gone from the drum" {
  var ledger = with_change_gathered()
  ledger.reconcile(senses_with(0b101), :between_moves)
  expect not ledger.complete_payout()
}

test "an unmade sale leaves its deposit open, unless the cover was opened before it was undone" {
  (cover, phase) = each((Cover.closed, Phase.accepting), (Cover.was_opened, Phase.returning))
  var ledger = with_change_gathered()
  ledger.resume(Senses { ..senses_with(0b111), cover })
  ledger.resume(senses_with(0b111))
  ledger.move(:slot, ten, first_store)
  ledger.end_draining()
  expect ledger.job == Job { number: 1, phase, amount: 20 }
}

test "saved books that present a wrong sale aren't read back" {
  price: Size = each(0, 10, 15)
  held = each(ten, twenty)
  piles = [Pile { notes: [ten] }, Pile { notes: [held] }]
  job = Job { number: 1, phase: :presenting, amount: 20, price }
  restored = Ledger.restore(piles, :still, Rejects {}, Totals { accepted: 10 + held.value }, job)
  expect (restored is not none) == (price == 10 and held == twenty)
}

test "saved books that present a wrong payout aren't read back" {
  (amount, movement, is_counted) = each(
    (10, Movement.still, true),
    (15, Movement.still, true),
    (10, Movement.flushing(:reject_box), true),
    (10, Movement.still, false),
  )

  piles = [Pile { notes: [ten], is_counted }, Pile {}]
  job = Job { number: 1, phase: :presenting, amount }
  restored = Ledger.restore(piles, movement, Rejects {}, Totals { accepted: 10 }, job)
  expect (restored is not none) == (amount == 10 and movement is :still and is_counted)
}

test "saved books that show change for an unmade sale aren't read back" {
  phase = each(Phase.accepting, :withdrawing, :storing)
  job = Job { number: 1, phase, amount: 20, price: 10, change: 10 }
  restored = Ledger.restore([Pile {}, Pile {}], :still, Rejects {}, Totals {}, job)
  expect (restored is not none) == (phase == :storing)
}

test "saved books that don't balance aren't read back" {
  accepted = each(9, 10, 11)
  piles = [Pile {}, Pile { notes: [ten] }]
  restored = Ledger.restore(piles, :still, Rejects {}, Totals { accepted }, Job {})
  expect (restored is not none) == (accepted == 10)
}
