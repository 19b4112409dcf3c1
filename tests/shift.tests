// Runs long random shifts in which everything goes wrong at once. The test plays the kiosk, the
// customers and the attendant, and judges the driver by the notes that really changed hands.
import random { Rng }
import ../core/samples { fifty, five, ten, twenty }
import ../machine { Fault, Holder, Offline, holders }
import ../recycler { Refusal }
import ../simulator { Mishap, Note }
import ./rig { Rig, serials, value_of }

unique type Shift {
  rig: Rig,
  rng: Rng,
  // The number of the last job whose outcome the kiosk has acted on.
  last_job: Int = 0,
  // What the present customer has put in and not had back, and what else they've been given.
  given: List<Note> = [],
  received: List<Note> = [],
  paid: Int = 0,
}

fn Shift.mishap(edit self) -> Mishap {
  at = u16(@rng.between(1, 1200))
  match @rng.below(30) {
    0 => :misfeed
    1 => :extra(u8(@rng.between(1, 5)), u16(@rng.below(130)))
    2 => :extra(1, u16(@rng.below(130)))
    3 => :extra(u8(@rng.between(1, 2)), u16(@rng.below(520)))
    4 => :scuff
    5 => :slip(at % 300, u16(@rng.below(12)))
    6 => :slip(at, u16(@rng.below(600)))
    7 => :snag(at)
    8 => :jam(at)
    9 => :overshoot
    else => :smooth
  }
}

fn Shift.maybe_cut_power(edit self) {
  @rig.machine.restore_power()
  if @rng.below(5) == 0 {
    @rig.machine.cut_power_after(@rng.below(@rng.choice([40, 1000, 4000]) else 1))
  }
}

fn Shift.insert_notes(edit self) {
  for _ in 0..@rng.between(1, 3) {
    var note = @rig.machine.print([five, five, ten, ten, twenty, fifty][@rng.below(6)])
    note.length = u16(Int(note.length) + @rng.between(-2, 2))
    note.thickness = u16(@rng.between(90, 110))
    if @rng.below(10) == 0 { note = Note { ..note, value: 0, thickness: 70 } }
    @rig.machine.insert(note)
    @given.push(note)
  }
}

fn Shift.take_notes(edit self) {
  for note in @rig.machine.take_notes() {
    if @given.find_where(own => own.serial == note.serial) is some(at) {
      _ = @given.remove(at)
    } else {
      @received.push(note)
    }
  }
}

// Whether some run from the top of each stack makes the amount, going by the real notes.
fn can_make(stacks: [List<Note>], amount: Int, limit: Int) -> Bool {
  stack = stacks.first() else return amount == 0
  for depth in 0..=min(stack.size, limit) {
    if can_make(stacks[1..], amount - value_of(stack.last_items(depth)), limit - depth) {
      return true
    }
  }

  false
}

fn Shift.pay(edit self) {
  amount = 5 * @rng.between(1, 12)
  var stacks = List<List<Note>>()
  for i, pile in @rig.driver.counts().stores {
    if pile.is_counted { stacks.push(copy @rig.machine.notes_in(:store(i))) }
  }

  expect @rig.driver.can_pay(amount) == can_make(stacks, amount, 5)
  job = @rig.pay(amount)
  expect job.phase == :ended(:paid) and job.amount == amount
}

fn Shift.act(edit self) {
  choice = @rng.below(10)
  if choice < 5 {
    @insert_notes()
    while @rig.accept() is :accepted(_) {}
  } else if @rig.driver.job().phase is not :accepting {
    @pay()
  } else if choice < 8 {
    _ = @rig.confirm()
  } else {
    _ = @rig.cancel()
  }
}

fn Shift.visit(edit self) {
  @rig.machine.open_cover()
  if @rng.below(4) > 0 { _ = @rig.machine.clear_path() }
  if @rng.below(2) == 0 { _ = @rig.machine.empty_box() }
  for store in 0..3 {
    is_in_doubt = not @rig.driver.counts().stores[store].is_counted
    if is_in_doubt or @rng.below(8) == 0 { _ = @rig.machine.empty(:store(store)) }
  }

  @rig.machine.close_cover()
}

fn Shift.recover(edit self) {
  for _ in 0..100 {
    @take_notes()
    if @rng.below(2) == 0 { @rig.reboot() }
    @maybe_cut_power()
    if @rng.below(10) == 0 { @visit() }
    _ = @rig.recover() catch failure {
      if failure is Fault(_) { @visit() }
      continue
    }

    return
  }

  panic("the driver never recovered")
}

fn Shift.judge(edit self) {
  @take_notes()
  @rig.expect_honest()
  job = @rig.driver.job()
  if job.number > @last_job and job.phase is :ended(ending) {
    expect job.number == @last_job + 1
    @last_job = job.number
    match ending {
      :paid => {
        expect value_of(@received) == job.amount and job.settled == job.amount
        expect @received.all(note => not note.is_taped)
        @paid += job.settled
        @received.clear()
      }
      :not_paid => expect job.settled == 0 and value_of(@given) == 0
      :credited => expect job.settled == value_of(@given) and job.settled == job.amount
      :returned => {
        expect job.has_lost_track or (@given.is_empty() and job.settled == job.amount)
        expect job.settled <= job.amount
      }
    }

    @given.clear()
  } else if job.phase is :accepting {
    expect serials(@rig.machine.notes_in(:drum)) == serials(@given)
  }

  // Nothing but a payout gives a customer a note that wasn't theirs.
  expect @received.is_empty()
  expect @rig.driver.counts().totals.paid == @paid
}

test "every outcome and count is true, whatever goes wrong" (seed: u32) {
  set_time_limit(120s)
  var shift = Shift { rig: Rig(box_capacity: 6), rng: random.new(seed) }
  for _ in 0..200 {
    shift.rig.machine.plan_mishaps(List.filled_by(12, _ => shift.mishap()))
    if shift.rng.below(40) == 0 {
      shift.rig.machine.stick(:gate(holders(3)[shift.rng.below(5)]))
    }

    shift.maybe_cut_power()
    shift.act() catch failure {
      match failure {
        Refusal(:box_full) => {
          shift.visit()
          shift.recover()
        }
        Refusal(refusal) => expect refusal is :no_change
        Fault(_) | Offline {} => shift.recover()
      }
    }

    shift.judge()
  }
}
