// Runs long random shifts in which everything goes wrong at once. The test plays the kiosk, the
// customers and the attendant, and judges the driver by the notes that really changed hands.
import random { Rng }
import ../core/samples { random_machine, small_machine }
import ../machine { Fault, Holder, Offline, holders, max_pick_gap }
import ../recycler { Refusal }
import ../setup { Setup, length_tolerance }
import ../simulator { Mishap, Note, Part }
import ./rig { Rig, serials, value_of }

unique type Shift {
  rig: Rig,
  rng: Rng,
  // In a calm shift nothing goes wrong but short slips, snags, power cuts, and a slot or a drum
  // that reads as empty.
  is_calm: Bool = false,
  // The number of the last job whose outcome the kiosk has acted on.
  last_job: Int = 0,
  // What the present customer has put in and not had back, and what else they've been given.
  given: List<Note> = [],
  received: List<Note> = [],
  // The price that the kiosk has named in this turn.
  price: Size? = none,
  paid: Int = 0,
  // The value of all that customers have had back, and that attendants have emptied out.
  returned: Int = 0,
  collected: Int = 0,
}

fn Shift.position(edit self) -> u16 {
  path_length = 1100 + 100 * @rig.setup.stores.size
  u16(@rng.between(0, @rng.choice([20, 600, 600, path_length, path_length]) else 0))
}

fn Shift.mishap(edit self) -> Mishap {
  shortest = @rig.setup.denominations.map(note => Int(note.length)).min() else 0
  longest_lag = shortest - length_tolerance + max_pick_gap
  at = @position()
  match @rng.below(10) {
    0 => :misfeed
    1 => :extra(u8(@rng.between(1, 5)), u16(@rng.below(130)))
    2 => :extra(1, u16(@rng.below(200)))
    3 => :extra(u8(@rng.between(1, 2)), u16(@rng.between(0, longest_lag)))
    4 => :scuff
    5 => :slip(at % 300, u16(@rng.below(12)))
    6 => :slip(at, u16(@rng.below(600)))
    7 => :snag(at)
    8 => :jam(at)
    else => :overshoot
  }
}

// Returns what happens to one pick.
fn Shift.mishaps(edit self) -> List<Mishap> {
  if @rng.below(3) > 0 { return [] }
  if @is_calm {
    return [:slip(@position(), u16(@rng.below(12))), :snag(@position())]
  }

  List.filled_by(@rng.choice([1, 1, 2, 2, 3, 4]) else 1, _ => @mishap())
}

fn Shift.maybe_cut_power(edit self) {
  @rig.machine.restore_power()
  if @rng.below(5) == 0 {
    @rig.machine.cut_power_after(@rng.below(@rng.choice([40, 1000, 4000]) else 1))
  }
}

fn Shift.insert_notes(edit self) {
  for _ in 0..@rng.between(1, 3) {
    var note = @rig.machine.print(@rng.choice(@rig.setup.denominations) else panic("it has some"))
    paper = @rig.setup.thickness
    note.length = u16(Int(note.length) + @rng.between(-2, 2))
    note.thickness = u16(paper + @rng.between(-paper / 10, paper / 10))
    if @rng.below(10) == 0 {
      note = Note { ..note, value: 0, thickness: u16(paper * 7 / 10) }
    }

    @rig.machine.insert(note)
    @given.push(note)
  }
}

fn Shift.take_notes(edit self) {
  for note in @rig.machine.take_notes() {
    if @given.find_where(own => own.serial == note.serial) is some(at) {
      @returned += @given.remove(at).value
    } else {
      @received.push(note)
    }
  }
}

// Whether some run from the top of each stack makes the amount, going by the real notes.
fn can_make(stacks: [List<Note>], amount: Int, limit: Int) -> Bool {
  stack = stacks.first() else return amount == 0
  for depth in 0..=min(stack.size, limit) {
    if can_make(stacks[1..], amount - value_of(stack.last_items(depth)), limit - depth) {
      return true
    }
  }

  false
}

// The most that such runs make without going over the ceiling.
fn most_change(stacks: [List<Note>], ceiling: Int, limit: Int) -> Int {
  stack = stacks.first() else return 0
  var most = 0
  for depth in 0..=min(stack.size, limit) {
    taken = value_of(stack.last_items(depth))
    if taken > ceiling { break }
    most = max(most, taken + most_change(stacks[1..], ceiling - taken, limit - depth))
  }

  most
}

fn Shift.counted_stacks(self) -> List<List<Note>> {
  var stacks = List<List<Note>>()
  for i, pile in @rig.driver.counts().stores {
    if pile.is_counted { stacks.push(copy @rig.machine.notes_in(:store(i))) }
  }

  stacks
}

fn Shift.pay(edit self) {
  stacks = @counted_stacks()

  // Half of the amounts are what some top notes are worth, and the rest are any notes' worth.
  values = @rig.setup.denominations.map(note => Int(note.value))
  var amount = 0
  if @rng.below(2) == 0 {
    for stack in stacks { amount += value_of(stack.last_items(@rng.below(3))) }
  } else {
    for _ in 0..@rng.between(1, 4) { amount += @rng.choice(values) else 0 }
  }

  is_possible = can_make(stacks, amount, @rig.setup.bundle)
  expect @rig.driver.can_pay(amount) == is_possible
  job = @rig.pay(amount) catch Refusal(:no_change) {
    expect not (@is_calm and is_possible)
    return
  }

  expect job.phase == :ended(:paid) and job.amount == amount
}

fn Shift.sell(edit self) {
  stacks = @counted_stacks()
  total = value_of(@given)
  wanted = @rng.between(0, total) / @rng.between(1, 3)
  offer = total - most_change(stacks, total - wanted, @rig.setup.bundle)
  expect @rig.driver.offer(wanted) == offer

  price = if @rng.below(5) == 0 { wanted } else { offer }
  @price = price
  sale = @rig.sell(price) catch Refusal(:no_change) {
    expect not (@is_calm and price == offer)
    expect @rig.driver.job().phase == :accepting
    return
  }

  match sale {
    :made(job) => expect job.phase == :ended(:sold) and price == offer
    :deposit_returned(job) => expect job.phase == :ended(:returned) and job.has_lost_track
  }
}

// The customer asks for up to three notes, and leaves each in the slot until the last has come.
fn Shift.give_back(edit self) {
  for _ in 0..@rng.between(1, 3) {
    held = copy @rig.machine.notes_in(:drum)
    left = @rig.machine.notes_in(:slot).size
    outcome = @rig.give_back() catch Refusal(refusal) {
      expect refusal is :no_notes and held.is_empty()
      return
    }

    landed = @rig.machine.notes_in(:slot)[left..]
    match outcome {
      :last_note(value) => {
        expect serials(landed) == serials(held.last_items(1)) and value == value_of(landed)
      }
      :several(tally) => {
        expect not @is_calm and tally.notes > 1 and tally.value == value_of(landed)
        expect serials(landed) == serials(held.last_items(tally.notes))
      }
      :deposit_returned(job) => {
        expect job.phase == :ended(:returned) and job.has_lost_track
        return
      }
    }
  }
}

fn Shift.act(edit self) {
  choice = @rng.below(10)
  if choice < 5 {
    @insert_notes()
    while @rig.accept() is :accepted(_) {}
  } else if @rig.driver.job().phase is not :accepting {
    @pay()
  } else if @rng.below(4) == 0 {
    @give_back()
  } else if @rng.below(2) == 0 {
    @sell()
  } else if choice < 8 {
    _ = @rig.confirm()
  } else {
    _ = @rig.cancel()
  }
}

fn Shift.visit(edit self) {
  @rig.machine.open_cover()
  match @rng.below(4) {
    // If a stuck note is left where no sensor shows it, no driver could tell that from its removal.
    0 if not @rig.machine.has_hidden_notes() => {}
    1 => _ = @rig.machine.clear_visible_path()
    else => _ = @rig.machine.clear_path()
  }

  if @rng.below(2) == 0 { @collected += value_of(@rig.machine.empty_box()) }
  if @rng.below(20) == 0 { _ = @rig.machine.empty(:drum) }
  for store, pile in @rig.driver.counts().stores {
    if not pile.is_counted or @rng.below(8) == 0 {
      @collected += value_of(@rig.machine.empty(:store(store)))
    }
  }

  @rig.machine.close_cover()
}

fn Shift.recover(edit self) {
  for _ in 0..100 {
    @take_notes()

    // Once a sale has shown its change, nothing closes the shutter.
    if @price is not none and not @received.is_empty() { expect @rig.machine.is_shutter_open }
    if @rng.below(2) == 0 { @rig.reboot() }
    @maybe_cut_power()
    if not @is_calm and @rng.below(10) == 0 { @visit() }
    _ = @rig.recover() catch failure {
      if failure is Fault(:reads_empty(_)) {
        expect @is_calm
        @rig.machine.mend_sensor()
      } else if failure is Fault(_) {
        expect not @is_calm
        @visit()
      }

      continue
    }

    return
  }

  panic("the driver never recovered")
}

// Whether two stores share a value, and each takes one that the other doesn't. A note may then take
// the only place that another could have had, as NOTES.md says.
fn has_rival_stores(setup: Setup) -> Bool {
  setup.stores.any(one => setup.stores.any(other => {
    shared = one.values.count(value => other.values.has(value))
    0 < shared < min(one.values.size, other.values.size)
  }))
}

fn Shift.judge(edit self) {
  @take_notes()
  if @is_calm { @rig.expect_exact() } else { @rig.expect_honest() }
  if @is_calm and not has_rival_stores(@rig.setup) { expect @rig.machine.reject_box.is_empty() }
  job = @rig.driver.job()
  expect not (@is_calm and job.has_lost_track)
  if job.number > @last_job and job.phase is :ended(ending) {
    expect job.number == @last_job + 1
    @last_job = job.number
    match ending {
      :paid => {
        expect value_of(@received) == job.amount and job.settled == job.amount
        expect @received.all(note => not note.is_taped)
        @paid += job.settled
        @received.clear()
      }
      :not_paid => expect job.settled == 0 and value_of(@given) == 0
      :credited => expect job.settled == value_of(@given) and job.settled == job.amount
      :sold => {
        expect job.settled == @price and job.amount == value_of(@given)
        expect value_of(@received) == job.amount - job.settled and job.change == value_of(@received)
        expect @received.all(note => not note.is_taped)
        @paid += job.change
        @received.clear()
      }
      :returned => {
        expect not (@is_calm and @price is not none)
        expect job.has_lost_track or (@given.is_empty() and job.settled == job.amount)
        expect job.settled <= job.amount
      }
    }

    @given.clear()
  } else if job.phase is :accepting {
    expect serials(@rig.machine.notes_in(:drum)) == serials(@given)
    expect job.amount == value_of(@given) and job.settled == 0
  }

  // Nothing but a payout or a sale gives a customer a note that wasn't theirs.
  expect @received.is_empty()
  totals = @rig.driver.counts().totals
  expect totals.paid == @paid and totals.returned <= @returned and totals.collected <= @collected
}

fn Shift.maybe_stick(edit self) {
  if @is_calm or @rng.below(30) > 0 { return }
  gates = holders(@rig.setup.stores.size).map(holder => Part.gate(holder))
  parts = gates + [Part.shutter, Part.belt]
  @rig.machine.stick(parts[@rng.below(parts.size)])
}

fn Shift.maybe_blind(edit self) {
  @rig.machine.mend_sensor()
  if not @is_calm or @rng.below(5) > 0 { return }
  holder = [Holder.slot, :drum][@rng.below(2)]
  after = @rng.below(@rng.choice([4, 3000]) else 1)
  @rig.machine.blind_sensor(holder, after, if @rng.below(2) == 0 { @rng.below(1500) } else { none })
}

fn Shift.run(edit self, turns: Size) {
  for _ in 0..turns {
    @price = none
    @rig.machine.plan_picks(List.filled_by(12, _ => @mishaps()))
    @maybe_stick()
    @maybe_blind()
    @maybe_cut_power()
    if not @is_calm and @rng.below(20) == 0 { @rig.machine.open_cover_after(@rng.below(3000)) }
    @act() catch failure {
      match failure {
        Refusal(refusal) => {
          expect refusal is :box_full
          @visit()
        }
        Fault(fault) => expect @is_calm == (fault is :reads_empty(_))
        Offline {} => {}
      }

      @recover()
    }

    @judge()
  }
}

test "every outcome and count is true, whatever goes wrong" (seed: u32) {
  set_time_limit(120s)
  var shift = Shift { rig: Rig(6, small_machine()), rng: random.new(seed) }
  shift.run(200)
}

test "every outcome and count is true, for any currency and any stores" (seed: u32) {
  set_time_limit(120s)
  var rng = random.new(seed)
  rig = Rig(rng.between(1, 10), random_machine(edit rng))
  var shift = Shift { rig, rng }
  shift.run(100)
}

// A driver that doubted every count, or refused every payout, would pass the two above.
test "in a calm shift no count is doubted, no note is wasted and no good payout or sale is refused" (
  seed: u32,
) {
  set_time_limit(120s)
  var rng = random.new(seed)
  rig = Rig(1000, random_machine(edit rng))
  var shift = Shift { rig, rng, is_calm: true }
  shift.run(50)
}
