import ../machine { Holder, Offline }
import ../setup { Denomination, Store }
import ../simulator { Simulator }
import ./ledger { Tally, Transit }
import ./samples { five, small_machine, ten }

fn with_deposit(notes: [Denomination]) -> Ledger {
  var ledger = Ledger(3)
  ledger.begin_deposit()
  for note in notes {
    ledger.begin_pick(:slot)
    ledger.begin_measuring()
    ledger.depart(:verified(note), :holder(:drum))
    ledger.arrive()
  }

  ledger
}

fn blank() -> Simulator { Simulator(small_machine(), memory_size(small_machine())) }

fn saved(ledger: Ledger) -> Simulator {
  var machine = blank(), journal = Journal(small_machine())
  with Memory = edit machine { journal.save(small_machine(), ledger) }
  machine
}

fn loaded(edit machine: Simulator, setup: Setup = small_machine()) -> Ledger {
  var journal = Journal(setup)
  with Memory = edit machine { journal.load(setup) }
}

// Loads the books and saves others, unless the power fails first. Returns the books that it loaded.
fn replace_until_cut(edit machine: Simulator, ledger: Ledger, cut: Size) -> Ledger? {
  var journal = Journal(small_machine()), found: Ledger? = none
  machine.cut_power_after(cut)
  with Memory = edit machine {
    {
      found = journal.load(small_machine())
      journal.save(small_machine(), ledger)
    } catch Offline {} {}
  }

  machine.restore_power()
  found
}

test "two power cuts in a row leave the books that were last read, or newer ones" {
  versions = [with_deposit([five]), with_deposit([five, ten]), with_deposit([five, ten, ten])]
  var machine = saved(versions[0])
  _ = replace_until_cut(edit machine, versions[1], each(0..16))
  found = replace_until_cut(edit machine, versions[2], each(0..20))
  last = loaded(edit machine)
  expect if found is some(read_back) {
    last == read_back or last == versions[2]
  } else {
    versions[..2].has(last)
  }
}

test "a damaged byte is either made up for or reported" {
  ledger = with_deposit([five, ten])
  drum_at = 2 * copy_size + 5
  for at in 0..memory_size(small_machine()) {
    var machine = saved(ledger)
    machine.memory[at] ^= 1
    if drum_at <= at < drum_at + 2 {
      expect loaded(edit machine) fails MemoryError.unreadable
    } else {
      expect loaded(edit machine) == ledger
    }
  }
}

test "blank memory isn't taken for empty books" {
  var machine = blank()
  machine.memory.fill(each(0, 0xff))
  expect loaded(edit machine) fails MemoryError.unreadable
}

test "books aren't read with another currency" {
  var machine = saved(with_deposit([five]))
  other = Setup([ten, five], 100, [Store { values: [5], capacity: 4 }], 5)
  expect loaded(edit machine, other) fails MemoryError.other_setup
}

test "the largest record fits" {
  most: Size = 1 << 56
  tally = Tally { notes: most, value: most }
  store = Holder.store(7)
  record = Record {
    layout: 0xffff_ffff,
    heights: List<u16?>.filled(10, 0xffff),
    cells_checksum: 0xffff_ffff,
    movement: :carrying(Transit {
      source: store,
      destination: :holder(store),
      cargo: :doubtful(tally),
    }),
    rejects: Rejects { tally },
    totals: Totals { accepted: most, returned: most, paid: most, collected: most, uncertain: most },
    job: Job {
      number: most,
      phase: :ended(:not_paid),
      amount: most,
      settled: most,
      price: most,
      change: most,
    },
  }

  expect framed(record).size <= copy_size
}
