// A film may cling to a note on its way in, and part from it later.
import ../core/samples { fifty, five, ten }
import ../recycler { Job, Refusal }
import ../simulator { Mishap, Note }
import ./rig { Rig, serials, three_stores, value_of }

fn film_for(note: Note, thickness: u16 = 10) -> Note {
  Note { serial: -note.serial, value: 0, length: note.length, thickness }
}

// Lays the sheets in the slot and has them accepted as one note. They land in the other order.
fn Rig.put_in_together(edit self, sheets: [Note]) {
  for sheet in sheets { @machine.insert(sheet) }
  @machine.plan_mishaps([:extra(1, 0)])
  expect @accept() == :accepted(value_of(sheets))
}

test "a film isn't given back as the last note" {
  var rig = three_stores([])
  first = rig.put_in([ten])[0]
  note = rig.machine.print(fifty)
  rig.put_in_together([film_for(note), note])
  expect rig.give_back()
    is :deposit_returned(Job { phase: :ended(:returned), amount: 60, has_lost_track: true, .. })
  expect rig.machine.take_notes() == [film_for(note), note, first]
  rig.expect_honest()
}

test "a note that's as thin as it may be is given back, even if it's scuffed" {
  var rig = three_stores([])
  _ = rig.put_in([ten])
  thin = Note { ..rig.machine.print(fifty), thickness: 90 }
  rig.machine.insert(thin)
  expect rig.accept() == :accepted(50)
  rig.machine.plan_mishaps([each(Mishap.smooth, :scuff)])
  expect rig.give_back() == :last_note(50)
  expect serials(rig.machine.take_notes()) == [thin.serial]
  rig.expect_exact()
}

test "a film from a store isn't counted in the reject box as a note" {
  var rig = three_stores([])
  note = rig.machine.print(ten)
  rig.put_in_together([note, film_for(note)])
  rig.machine.plan_mishaps([:extra(1, 0)])
  _ = rig.confirm()
  expect rig.pay(10) fails Refusal.no_change
  rig.expect_honest()
  expect not rig.driver.counts().stores[1].is_counted and not rig.driver.counts().rejects.is_exact
}

test "whatever clings to the notes, each one that's said to be back is in the slot" {
  var rig = three_stores([])
  var deposit = rig.put_in([five])
  for denomination in [ten, fifty] {
    note = Note { ..rig.machine.print(denomination), thickness: 90 }
    film = film_for(note, each(1, 20))
    rig.put_in_together(if each(true, false) { [film, note] } else { [note, film] })
    deposit.push(note)
  }

  rig.machine.plan_picks(List.filled_by(2, _ => {
    [each(Mishap.smooth, :extra(1, 0), :extra(1, 30)), each(Mishap.smooth, :scuff)]
  }))

  while not deposit.is_empty() {
    count = match rig.give_back() {
      :last_note(_) => 1
      :several(tally) => tally.notes
      :deposit_returned(_) => deposit.size
    }

    received = rig.machine.take_notes().filter(note => note.value > 0)
    expect serials(received) == serials(deposit.split_off(deposit.size - count))
  }
}

test "films don't pass for the last note, even if tape makes them as thick as one in places" {
  var rig = three_stores([])
  notes = rig.put_in([five]) + [rig.machine.print(ten), rig.machine.print(fifty)]
  rig.put_in_together([film_for(notes[1]), notes[1]])
  rig.put_in_together([notes[2], film_for(notes[2])])
  expect rig.give_back() == :last_note(50)

  rig.machine.plan_picks([[:extra(1, 0), :scuff]])
  expect rig.give_back() is :deposit_returned(Job { amount: 15, has_lost_track: true, .. })
  expect serials(rig.machine.take_notes().filter(note => note.value > 0)) == serials(notes)
}
