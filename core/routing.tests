import ./samples { fifty, five, small_machine, ten, twenty }

fn reading_of(note: Denomination, thickness: u16 = 100) -> Reading {
  var profile = Profile {}
  for _ in 0..note.length { profile.add(thickness, 100) }
  :measured(profile)
}

fn move(edit ledger: Ledger, source: Holder, note: Denomination) -> Route {
  ledger.begin_pick(source)
  ledger.begin_measuring()
  chosen = route(small_machine(), ledger, source, reading_of(note))
  ledger.depart(chosen.verdict, chosen.destination)
  ledger.arrive()
  chosen
}

fn put_in(edit ledger: Ledger, notes: [Denomination]) {
  ledger.begin_deposit()
  for note in notes {
    expect move(edit ledger, :slot, note).destination == :holder(:drum)
  }
}

fn deposit(edit ledger: Ledger, notes: [Denomination]) {
  put_in(edit ledger, notes)
  ledger.confirm_deposit()
  for note in reverse notes { _ = move(edit ledger, :drum, note) }
  ledger.end_draining()
}

test "notes fill their own store before a mixed one" {
  var ledger = Ledger(3)
  deposit(edit ledger, [ten; 5])
  deposit(edit ledger, [twenty, five])
  expect ledger.store_piles().map(pile => pile.notes)
    == [[five], [ten, ten, ten, ten], [ten, twenty]]
}

test "a note is handed back if the drum or the stores would have no room for it" {
  var ledger = Ledger(3)
  put_in(edit ledger, [five; 4])
  expect move(edit ledger, :slot, five) == handed_back(:stores_full)
  expect move(edit ledger, :slot, fifty).destination == :holder(:drum)
  expect move(edit ledger, :slot, fifty) == handed_back(:drum_full)
}

test "a doubtful note goes back to the customer, or to the reject box if it's the kiosk's" {
  var ledger = Ledger(3)
  deposit(edit ledger, [five, five])
  put_in(edit ledger, [ten])
  expect route(small_machine(), ledger, :slot, reading_of(ten, 200)) == handed_back(:doubled)
  expect route(small_machine(), ledger, :slot, reading_of(ten, 70)) == handed_back(:unrecognized)

  ledger.cancel_deposit()
  expect route(small_machine(), ledger, :drum, reading_of(ten, 130))
    == Route { verdict: :doubtful(1), destination: :holder(:slot) }
  expect route(small_machine(), ledger, :drum, reading_of(ten, 70))
    == Route { verdict: :unknown, destination: :holder(:slot) }

  _ = move(edit ledger, :drum, ten)
  ledger.end_draining()
  ledger.begin_payout(5)
  expect route(small_machine(), ledger, :store(0), reading_of(five, 200))
    == Route { verdict: :doubtful(2), destination: :reject_box }
  expect route(small_machine(), ledger, :store(0), reading_of(ten))
    == Route { verdict: :unknown, destination: :reject_box }
}
