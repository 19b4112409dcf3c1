// Gives one pick several mishaps at once, in each kind of job, and sends for an attendant whenever
// the machine stops.
import ../core/samples { five, ten, twenty }
import ../machine { Fault }
import ../recycler { Job, Refusal }
import ../setup { Denomination }
import ../simulator { Mishap }
import ./rig { Rig, serials, value_of }

// One note, doubles that overlap more or less, a note with a gap after it, and followers.
const feeds: List<List<Mishap>> = [
  [],
  [:scuff],
  [:extra(1, 0)],
  [:extra(1, 60)],
  [:extra(1, 60), :scuff],
  [:extra(2, 110)],
  [:extra(1, 170)],
  [:extra(1, 300)],
  [:extra(1, 60), :extra(1, 520)],
]

// These are closer together than a double's notes, so some stop it with just one in its holder.
fn holdups() -> List<Mishap> {
  var all: List<Mishap> = [:smooth]
  for at in 1..=1600 by 55 { all.push(:jam(u16(at))) }
  for at in [u16(5), 150, 250, 500, 740] { all.extend([:snag(at), :slip(at, 8), :slip(at, 600)]) }
  all
}

// The reject box has a note in it already, so its sensor can't show that another has come.
fn used(notes: [Denomination]) -> Rig {
  var rig = Rig()
  _ = rig.put_in([five])
  rig.machine.plan_mishaps([:scuff])
  _ = rig.confirm()
  _ = rig.put_in(notes)
  rig
}

fn used_and_stocked() -> Rig {
  var rig = used([five, ten, ten, ten, ten])
  _ = rig.confirm()
  _ = rig.put_in([five])
  _ = rig.confirm()
  rig
}

// Runs the work with each combination on the pick that follows those in `earlier`, and gives the
// check the job's outcome.
fn with_each_combination(
  start: Rig,
  work: fn(edit Rig) fails Fault | Refusal | machine.Offline,
  check: fn(edit Rig, Job),
  earlier: [List<Mishap>] = [],
) {
  feed = each(feeds)
  for holdup in holdups() {
    for aim in [Mishap.smooth, :overshoot] {
      var trial = start.duplicate()
      trial.machine.plan_picks(earlier + [feed + [holdup, aim]])
      work(edit trial) catch failure {
        if failure is Fault(_) {
          _ = trial.visit(:clear_path)
          _ = trial.recover()
        } else {
          expect failure is Refusal(:no_change)
        }
      }

      trial.expect_honest()
      check(edit trial, trial.driver.job())
    }
  }
}

test "a note that's being accepted is on the drum or back in the slot, or the job says not" {
  set_time_limit(120s)
  var start = used([five])
  for _ in 0..3 { _ = start.insert(ten) }
  notes = start.machine.notes_in(:drum) + start.machine.notes_in(:slot)
  with_each_combination(
    start,
    (edit trial) => { _ = trial.accept() },
    (edit trial, job) => {
      held = copy trial.machine.notes_in(:drum)
      if job.phase is :accepting { expect job.amount == value_of(held) }
      expect job.has_lost_track or serials(held + trial.machine.take_notes()) == serials(notes)
    },
  )
}

test "the kiosk is told just what a give-back put in the slot, or that the deposit is returned" {
  set_time_limit(120s)
  var start = used_and_stocked()
  notes = start.put_in([twenty, ten, twenty, twenty])
  with_each_combination(
    start,
    (edit trial) => {
      outcome = trial.give_back()
      slot = trial.machine.notes_in(:slot)
      match outcome {
        :last_note(value) => expect serials(slot) == [notes[3].serial] and value == 20
        :several(tally) => {
          expect serials(slot) == serials(notes.last_items(tally.notes))
          expect tally.notes > 1 and tally.value == value_of(slot)
        }
        :deposit_returned(job) => expect job.phase == :ended(:returned) and job.has_lost_track
      }
    },
    (edit trial, job) => {
      held = copy trial.machine.notes_in(:drum)
      received = trial.machine.take_notes()
      expect serials(received).all(serial => serials(notes).has(serial))
      if job.phase is :accepting {
        expect job.amount == value_of(held) and job.settled == 0
        expect serials(held + received) == serials(notes)
      } else {
        expect job.phase == :ended(:returned) and job.has_lost_track
        expect job.amount - job.settled >= 70 - value_of(received)
      }
    },
  )
}

test "a confirmed deposit is credited in full" {
  set_time_limit(120s)
  with_each_combination(
    used([five, ten, ten, ten]),
    (edit trial) => { _ = trial.confirm() },
    (edit trial, job) => {
      expect job is Job { phase: :ended(:credited), settled: 35, .. }
      expect trial.machine.take_notes().is_empty()
    },
  )
}

test "a canceled deposit comes back whole, or the job says not" {
  set_time_limit(120s)
  start = used([five, ten, ten, ten])
  notes = start.machine.notes_in(:drum)
  with_each_combination(
    start,
    (edit trial) => { _ = trial.cancel() },
    (edit trial, job) => {
      returned = trial.machine.take_notes()
      expect job.phase == :ended(:returned) and job.settled <= value_of(returned)
      expect job.has_lost_track or (serials(returned) == serials(notes) and job.settled == 35)
    },
  )
}

test "a payout is exact, or isn't made" {
  set_time_limit(120s)
  with_each_combination(
    used_and_stocked(),
    (edit trial) => { _ = trial.pay(10) },
    (edit trial, job) => {
      received = trial.machine.take_notes()
      expect value_of(received) == if job.phase == :ended(:paid) { 10 } else { 0 }
      expect received.all(note => not note.is_taped)
      expect trial.driver.counts().totals.paid == value_of(received)
    },
  )
}

test "a sale is all or nothing, whether the change, its withdrawal or the deposit goes wrong" {
  set_time_limit(120s)
  var start = used_and_stocked()
  deposit = start.put_in([twenty, twenty, twenty])

  // In the last, the store of tens stops feeding, so the four notes that were gathered go back.
  misfeeds: List<List<Mishap>> = List.filled(3, [:misfeed])
  (price, earlier) =
    each<(Size, List<List<Mishap>>)>((50, []), (50, [[]]), (15, [[], [], [], []] + misfeeds))
  with_each_combination(
    start,
    (edit trial) => { _ = trial.sell(price) },
    (edit trial, job) => {
      if job.phase is :accepting { expect trial.cancel().settled == 60 }
      received = trial.machine.take_notes()
      expect trial.driver.counts().totals.paid == job.change
      if job.phase is :ended(:sold) {
        expect job.settled == price and job.change == 60 - price
        expect value_of(received) == job.change and received.all(note => not note.is_taped)
      } else {
        expect job.phase is :accepting | :ended(:returned) and job.change == 0
        expect serials(received) == serials(deposit)
      }
    },
    earlier,
  )
}

test "a double that jams with one note in the reject box leaves that count in doubt" {
  var rig = used_and_stocked()
  rig.machine.plan_picks([[:extra(1, 60), :jam(1250)]])
  expect rig.pay(10) fails Fault.jammed(11)
  expect rig.visit(:clear_path).size == 1
  _ = rig.recover()
  rig.expect_honest()
}

test "a double that jams leaves its store in doubt, since another note may have followed it" {
  var rig = used_and_stocked()
  rig.machine.plan_picks([[:extra(1, 60), :extra(1, 520), :jam(400)]])
  expect rig.pay(10) fails Fault.jammed(3)
  expect rig.visit(:clear_path).size == 3
  _ = rig.recover()
  expect not rig.driver.counts().stores[1].is_counted
  rig.expect_honest()
}
