// Decides what a measured piece is, and where it goes.
import ../machine { Destination, Holder }
import ../setup { Denomination, Setup }
import ./gauge { Profile }
import ./ledger { Ledger, Verdict }
import ./transport { Reading }

// Why a note was handed back.
pub type Rejection = unrecognized | doubled | wont_feed | drum_full | stores_full

pub data Route { verdict: Verdict, destination: Destination, rejection: Rejection? = none }

// Whether the store takes the note's value, and has a place for it now that it has left its source.
spec fn can_take(
  setup: Setup,
  ledger: Ledger,
  source: Holder,
  store: Int,
  note: Denomination,
) -> Bool {
  pile = ledger.pile(:store(store))
  staying = pile.notes.size - if source == :store(store) { 1 } else { 0 }
  pile.is_counted
    and staying < setup.stores[store].capacity
    and setup.stores[store].values.has(note.value)
}

pub fn route(setup: Setup, ledger: Ledger, source: Holder, reading: Reading) -> Route {
  // Until a deposit is confirmed, no note goes anywhere but to the drum or back to the customer.
  claim if ledger.job.phase is :accepting { result.destination is :holder(:drum | :slot) }
  claim if ledger.job.phase is :returning and source is :drum {
    result.destination is :holder(:slot)
  }

  // Once it's confirmed or sold, none goes to the slot, whose shutter may be open.
  claim if ledger.job.phase is :storing | :ended(_) and source is not :slot {
    result.destination is not :holder(:slot)
  }

  // A note joins a payout only if the head and the books agree on what it is.
  claim if ledger.job.phase is :gathering | :presenting | :withdrawing
      and result.destination is :holder(:slot) {
    result.verdict is :verified(note)
      and reading is :measured(profile)
      and profile.identify(setup) == note
      and ledger.pile(source).notes.last() == note
  }

  // Only a note that the head has identified is verified, and only a verified one is kept for use.
  claim if result.verdict is :verified(note) {
    reading is :measured(profile) and profile.identify(setup) == note
  }

  // Whatever the books count as a note is as thick as one somewhere.
  claim if result.verdict is not :unknown {
    reading is :measured(profile) and 10 * Int(profile.thickest) >= 9 * setup.thickness
  }

  claim if result.destination is :holder(:drum | :store(_)) { result.verdict is :verified(_) }

  // No holder is sent more than the books say it has room for, or a value that it doesn't take.
  claim if result.destination is :holder(:drum) { ledger.pile(:drum).notes.size < setup.bundle }
  claim if result.destination is :holder(:store(store)) and result.verdict is :verified(note) {
    can_take(setup, ledger, source, store, note)
  }

  // A good note isn't thrown out while any store could keep it.
  claim if result.destination is :reject_box and result.verdict is :verified(note) {
    every store in 0..setup.stores.size { not can_take(setup, ledger, source, store, note) }
  }

  unusable = ledger.unknown_destination()
  :measured(profile) = reading
    else return Route { verdict: :unknown, destination: unusable, rejection: :unrecognized }

  if not ledger.is_booked(source) { return route_incoming(setup, ledger, profile) }

  verdict = judge(setup, profile, ledger.pile(source).notes)
  :verified(note) = verdict else return Route { verdict, destination: unusable }
  destination: Destination = match ledger.job.phase {
    :accepting | :returning | :gathering => :holder(:slot)
    :storing | :withdrawing | :presenting | :unused | :ended(_) => {
      if home(setup, free_room(setup, ledger, source), note) is some(store) {
        :holder(:store(store))
      } else {
        :reject_box
      }
    }
  }

  Route { verdict, destination }
}

fn judge(setup: Setup, profile: Profile, pile: [Denomination]) -> Verdict {
  count = profile.count_taken(setup, pile) else return :unknown
  if profile.identify(setup) is some(note) { :verified(note) } else { :doubtful(count) }
}

// Routes a piece that a customer has put in the slot.
fn route_incoming(setup: Setup, ledger: Ledger, profile: Profile) -> Route {
  held = ledger.pile(:drum).notes
  note = profile.identify(setup)
    else return handed_back(if profile.is_layered(setup) { :doubled } else { :unrecognized })

  if held.size >= setup.bundle { return handed_back(:drum_full) }
  if not can_store(setup, ledger, held + [note]) { return handed_back(:stores_full) }
  Route { verdict: :verified(note), destination: :holder(:drum) }
}

fn handed_back(rejection: Rejection) -> Route {
  Route { verdict: :unknown, destination: :holder(:slot), rejection }
}

// Whether each note would find a store, as they come off the drum.
fn can_store(setup: Setup, ledger: Ledger, drum: [Denomination]) -> Bool {
  var room = free_room(setup, ledger, :drum)
  for note in reverse drum {
    store = home(setup, room, note) else return false
    room[store] -= 1
  }

  true
}

// Each store's room for a note from the source, whose pile still lists it. A store that has lost
// its count takes no more notes.
fn free_room(setup: Setup, ledger: Ledger, source: Holder) -> List<Int> {
  List.filled_by(setup.stores.size, store => {
    pile = ledger.pile(:store(store))
    vacated = if source == :store(store) { 1 } else { 0 }
    if pile.is_counted { setup.capacity(:store(store)) - pile.notes.size + vacated } else { 0 }
  })
}

// Prefers the store that takes the fewest denominations, since a mixed one buries its notes.
fn home(setup: Setup, room: [Int], note: Denomination) -> Int? {
  claim if result is none {
    every i in 0..setup.stores.size { room[i] <= 0 or not setup.stores[i].values.has(note.value) }
  }

  var best: Int? = none
  for i, store in setup.stores {
    if room[i] <= 0 or not store.values.has(note.value) { continue }
    if best is not some(other) or store.values.size < setup.stores[other].values.size { best = i }
  }

  best
}
