// Gathers a payout or a sale's change behind the closed shutter, and presents it once it's exact.
import ../machine { StoreIndex }
import ../setup { Denomination }
import ./change
import ./ledger { worth }
import ./mover { Mover }

// The notes that the books have in each store, with none for those that are left out.
spec fn offered(state: Mover, stuck: [StoreIndex]) -> [[Denomination]] {
  range_list(0, state.setup.stores.size).map(store => {
    if state.ledger.store_piles().get(store) is some(pile)
        and not stuck.any(other => other == store) {
      pile.notes[..]
    } else {
      []
    }
  })
}

// Whether at most `limit` notes from the tops of the stores make the amount.
pub spec fn can_make(state: Mover, stuck: [StoreIndex], amount: Int, limit: Int) -> Bool {
  any depths: List<Size> { change.is_plan(depths, offered(state, stuck), amount, limit) }
}

pub fn is_possible(state: Mover, amount: Size) -> Bool {
  claim result == can_make(state, [], amount, state.setup.bundle)

  change.plan(stacks(state, []), amount, state.setup.bundle) is not none
}

pub fn largest_possible(state: Mover, ceiling: Size) -> Size {
  claim result <= ceiling and can_make(state, [], result, state.setup.bundle)
  claim every amount in result + 1..ceiling + 1 {
    not can_make(state, [], amount, state.setup.bundle)
  }

  change.largest_amount(stacks(state, []), ceiling, state.setup.bundle)
}

// Gathers what the job has due, and returns whether it was presented. If it wasn't, its notes still
// have to be put back.
pub fn run(edit state: Mover) -> Bool {
  spec asked = old state.ledger.job
  spec amount = asked.amount - (asked.price else 0)

  claim if succeeds and result and asked.price is none {
    state.ledger.job.phase is :ended(:paid) and state.ledger.job.settled == amount
  }

  claim if succeeds and result and asked.price is some(price) {
    state.ledger.job.phase is :storing
      and state.ledger.job.settled == price
      and state.ledger.job.change == amount
  }

  claim if succeeds and not result { state.ledger.job.phase is :withdrawing }
  claim state.ledger.job.number == asked.number
    and state.ledger.job.amount == asked.amount
    and state.ledger.job.price == asked.price

  // A deposit's own notes never serve as change.
  claim before Mover.move_from(_, source) { source is :store(_) }

  claim if succeeds {
    state.ledger.totals.paid == old state.ledger.totals.paid + if result { amount } else { 0 }
  }

  claim if succeeds and not result { last next_store returned none }

  var stuck = List<StoreIndex>()
  while not state.ledger.complete_payout() {
    store = next_store(state, stuck) else {
      state.ledger.abandon_payout()
      state.save()
      return false
    }

    mover.check_box()
    if state.move_from(:store(store)) is none { stuck.push(store) }
  }

  // After this save, the shutter's own position says whether the customer was paid.
  state.save()
  mover.open_shutter(state.ledger)
  state.ledger.book_as_paid()
  state.save()
  true
}

// The rest is planned afresh for each note, since a doubtful one changes what the stores can reach.
fn next_store(state: Mover, stuck: [StoreIndex]) -> StoreIndex? {
  spec slot = state.ledger.pile(:slot)
  spec owed = state.ledger.job.amount - (state.ledger.job.price else 0) - worth(slot.notes)

  // A payout is given up only if the slot is in doubt, or the rest can't be made.
  claim if slot.is_counted and owed > 0 {
    (result is not none) == can_make(state, stuck, owed, state.setup.bundle - slot.notes.size)
  }

  gathered = state.ledger.pile(:slot)
  if not gathered.is_counted { return none }
  rest = state.ledger.job.amount_due() - gathered.value()
  depths = try change.plan(stacks(state, stuck), rest, state.setup.bundle - gathered.notes.size)
  try depths.find_where(depth => depth > 0)
}

fn stacks(state: Mover, stuck: [StoreIndex]) -> List<[Denomination]> {
  claim result == offered(state, stuck)

  var all = List<[Denomination]>()
  for store in 0..state.setup.stores.size {
    notes = state.ledger.pile(:store(store)).notes[..]
    all.push(if stuck.has(store) { notes[..0] } else { notes })
  }

  all
}
