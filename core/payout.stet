// Gathers a payout behind the closed shutter, and presents it once it's exact.
import ../machine { StoreIndex }
import ../setup { Denomination }
import ./change
import ./mover { Mover }

pub fn is_possible(state: Mover, amount: Size) -> Bool {
  change.plan(stacks(state, []), amount, state.setup.bundle) is not none
}

// Returns whether the payout was presented. If it wasn't, its notes still have to be put back.
pub fn run(edit state: Mover, amount: Size) -> Bool {
  claim if succeeds and result {
    state.ledger.job.phase is :ended(:paid) and state.ledger.job.settled == amount
  }

  state.ledger.begin_payout(amount)
  var stuck = List<StoreIndex>()
  while not state.ledger.complete_payout() {
    store = next_store(state, stuck) else {
      state.ledger.abandon_payout()
      state.save()
      return false
    }

    mover.check_box()
    if state.move_from(:store(store)) is none { stuck.push(store) }
  }

  // After this save, the shutter's own position says whether the customer was paid.
  state.save()
  mover.open_shutter(state.ledger)
  state.ledger.end_job()
  state.save()
  true
}

// The rest is planned afresh for each note, since a doubtful one changes what the stores can reach.
fn next_store(state: Mover, stuck: [StoreIndex]) -> StoreIndex? {
  gathered = state.ledger.pile(:slot)
  if not gathered.is_counted { return none }
  rest = state.ledger.job.amount - gathered.value()
  depths = try change.plan(stacks(state, stuck), rest, state.setup.bundle - gathered.notes.size)
  try depths.find_where(depth => depth > 0)
}

fn stacks(state: Mover, stuck: [StoreIndex]) -> List<[Denomination]> {
  var all = List<[Denomination]>()
  for store in 0..state.setup.stores.size {
    notes = state.ledger.pile(:store(store)).notes[..]
    all.push(if stuck.has(store) { notes[..0] } else { notes })
  }

  all
}
