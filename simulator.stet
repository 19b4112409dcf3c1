// A simulated recycler, which provides both of the driver's ports. It knows where every note really
// is, goes wrong when it's told to, and panics if the driver does something that would do damage.

pub module

import ./setup { Denomination, Setup }
import ./machine {
  Cover, Direction, Holder, Machine, Memory, Offline, Senses, first_gate_sensor, head_sensor,
  holders, sensor_pitch,
}

// A piece of paper, which needn't be money. The driver only learns its length and thickness.
pub data Note { serial: Int, value: Size, length: u16, thickness: u16, is_taped: Bool = false }

// Something that happens to a pick. A position is how far the note's front has gone, in
// millimeters.
pub type Mishap =
  | smooth
  | misfeed
  // This many more notes come too, each this far behind the front of the one before.
  | extra(u8, u16)
  // The note picks up a strip of tape as it leaves.
  | scuff
  // At this position, the belt slides under the note for this many steps.
  | slip(u16, u16)
  // The note stops at this position until the belt is reversed.
  | snag(u16)
  // The note stops at this position until an attendant removes it.
  | jam(u16)
  // The note runs past its open gate.
  | overshoot

// Something that an attendant has to free. A belt that's stuck still runs backward.
pub type Part = gate(Holder) | shutter | belt

// A note on the path. `turned_at` is the sensor of the gate that it has gone into.
type Sheet { note: Note, lag: Int, turned_at: Int? = none }

// A holder that reads as empty from one reading on, and up to another if its sensor comes right.
type Blindness { holder: Holder, from: Size, until: Size? }

pub type Simulator {
  setup: Setup,
  box_capacity: Size,
  stacks: List<List<Note>>,
  // How many notes the slot held when the shutter last closed.
  left_in_slot: Size = 0,
  pub readonly reject_box: List<Note> = [],
  was_box_full_at_pick: Bool = false,
  sheets: List<Sheet> = [],
  // The position of the first sheet's front, past the entry sensor.
  front: Int = 0,
  // What's still to happen to the notes on the path, and then to each of the next picks.
  mishaps: List<Mishap> = [],
  script: Deque<List<Mishap>> = Deque(),
  open_gates: u32 = 0,
  stuck: List<Part> = [],
  pub readonly is_shutter_open: Bool = false,
  cover: Cover = :closed,
  pub memory: List<u8>,
  // Counts the calls to the ports. A write counts twice, so that the power can fail inside it.
  pub readonly operations: Size = 0,
  power_fails_at: Size? = none,
  cover_opens_at: Size? = none,
  // Counts the times that the sensors have been read, which includes each step of the belt.
  pub readonly readings: Size = 0,
  blindness: Blindness? = none,
  notes_printed: Size = 0,
}

// Returns an empty machine. Its reject box reads as full once it has `box_capacity` notes.
pub fn Simulator.new(take setup: Setup, memory_size: Size, box_capacity: Size = 100) -> Simulator {
  stacks = List.filled(setup.stores.size + 2, List<Note>())
  Simulator { setup, box_capacity, stacks, memory: List.filled(memory_size, u8(0xff)) }
}

// Returns a perfect note with a new serial number.
pub fn Simulator.print(edit self, denomination: Denomination) -> Note {
  @notes_printed += 1
  Note {
    serial: @notes_printed,
    value: denomination.value,
    length: u16(denomination.length),
    thickness: u16(@setup.thickness),
  }
}

// A holder's notes, with the top one last.
pub fn Simulator.notes_in(self, holder: Holder) -> [Note] { @stacks[holder.index()] }

pub fn Simulator.notes_on_path(self) -> List<Note> { @sheets.map(sheet => sheet.note) }

// Whether there are notes on the path, and all of them are behind the entry sensor.
pub fn Simulator.has_hidden_notes(self) -> Bool { not @sheets.is_empty() and @senses().path == 0 }

// A customer lays a note in the slot, on top of any others.
pub fn Simulator.insert(edit self, note: Note) {
  require @is_shutter_open

  @stacks[Holder.slot.index()].push(note)
}

// A customer takes what's in the slot, if the shutter lets them.
pub fn Simulator.take_notes(edit self) -> List<Note> {
  if @is_shutter_open { replace(edit @stacks[Holder.slot.index()], []) } else { [] }
}

// Sets what happens to each of the next picks. The ones after those go smoothly.
pub fn Simulator.plan_mishaps(edit self, mishaps: [Mishap]) {
  @plan_picks(mishaps.map(mishap => copy [mishap][..]))
}

// Does the same, with any number of mishaps for each pick. They happen to all of its notes, and go
// by the first one's position. The notes of a second `extra` come behind those of the first.
pub fn Simulator.plan_picks(edit self, picks: [List<Mishap>]) {
  @script = Deque()
  for mishaps in picks { @script.push_back(mishaps) }
}

pub fn Simulator.stick(edit self, part: Part) { @stuck.push_unique(part) }

pub fn Simulator.cut_power_after(edit self, operations: Size) {
  @power_fails_at = @operations + operations
}

pub fn Simulator.restore_power(edit self) { @power_fails_at = none }

// Has the holder read as empty once this many more readings have been taken. That lasts for `count`
// readings, or else until it's mended.
pub fn Simulator.blind_sensor(edit self, holder: Holder, after: Size = 0, count: Size? = none) {
  from = @readings + after
  @blindness = Blindness { holder, from, until: count.map(readings => from + readings) }
}

pub fn Simulator.mend_sensor(edit self) { @blindness = none }

pub fn Simulator.open_cover(edit self) {
  @cover = :open
  @cover_opens_at = none
}

// Has the cover opened in the middle of a call, once this many more operations have been done.
pub fn Simulator.open_cover_after(edit self, operations: Size) {
  @cover_opens_at = @operations + operations
}

pub fn Simulator.close_cover(edit self) {
  if @cover is :open { @cover = :was_opened }
}

// An attendant frees whatever is stuck, and takes every note off the path.
pub fn Simulator.clear_path(edit self) -> List<Note> {
  require @cover is :open

  @stuck.clear()
  @mishaps.clear()
  replace(edit @sheets, []).map(sheet => sheet.note)
}

// A hastier one leaves any note that hasn't come out as far as the entry sensor.
pub fn Simulator.clear_visible_path(edit self) -> List<Note> {
  hidden = @sheets.filter(sheet => sheet.lag >= @front)
  notes = @clear_path()
  @sheets = hidden
  copy notes[..notes.size - @sheets.size]
}

pub fn Simulator.empty(edit self, holder: Holder) -> List<Note> {
  require @cover is :open

  replace(edit @stacks[holder.index()], [])
}

pub fn Simulator.empty_box(edit self) -> List<Note> {
  require @cover is :open

  @was_box_full_at_pick = false
  replace(edit @reject_box, [])
}

pub Simulator is Machine {
  fn sense(edit self) -> Senses {
    @draw_power()
    @take_reading()
  }

  fn step(edit self, direction: Direction) -> Senses {
    if @cover is :open { panic("the belt ran with the cover open") }
    @draw_power()
    if @grips(direction) { @move_sheets(direction) }
    @take_reading()
  }

  fn pick(edit self, source: Holder) {
    @draw_power()
    if not @sheets.is_empty() { panic("a note was picked with another on the path") }
    if source is :slot and @is_shutter_open { panic("the slot fed with its shutter open") }

    @mishaps = @script.pop_front() else []
    @front = 1
    @was_box_full_at_pick = @is_box_full()
    edit stack = @stacks[source.index()]
    for lag in lags(@mishaps) {
      note = stack.last() else break
      if note.length <= sensor_pitch { break }
      is_taped = note.is_taped or @mishaps.has(:scuff)
      @sheets.push(Sheet { note: Note { ..note, is_taped }, lag })
      _ = stack.pop()
    }
  }

  fn set_gate(edit self, holder: Holder, is_open: Bool) {
    @draw_power()
    if @sheets.any(sheet => sheet.covers(holder.gate_sensor(), @front)) {
      panic("a gate moved with a note across it")
    }

    if @stuck.has(:gate(holder)) { return }
    bit = u32(1) << holder.index()
    @open_gates = if is_open { @open_gates | bit } else { @open_gates & ~bit }
  }

  fn set_shutter(edit self, is_open: Bool) {
    @draw_power()
    if is_open and not @sheets.is_empty() { panic("the shutter opened with a note on the path") }
    if @is_shutter_open { @left_in_slot = @notes_in(:slot).size }
    if not @stuck.has(:shutter) { @is_shutter_open = is_open }
  }

  fn reset_cover_latch(edit self) {
    @draw_power()
    if @cover is :was_opened { @cover = :closed }
  }
}

pub Simulator is Memory {
  fn read(edit self, at: Size, size: Size) -> List<u8> {
    @draw_power()
    copy @memory[at..at + size]
  }

  fn write(edit self, at: Size, bytes: [u8]) {
    @draw_power()

    // This is what's left if the power fails partway.
    for i, byte in bytes {
      @memory[at + i] = if i < bytes.size / 2 { byte } else { ~byte }
    }

    @draw_power()
    @memory[at..at + bytes.size].copy_from(bytes)
  }
}

fn Simulator.draw_power(edit self) {
  if @power_fails_at == @operations { fail Offline {} }
  if @cover_opens_at == @operations { @open_cover() }
  @operations += 1
}

fn Simulator.take_reading(edit self) -> Senses {
  var senses = @senses()
  if @blindness is some(blind) and blind.from <= @readings < (blind.until else Int.max_value()) {
    senses.occupied &= ~(u32(1) << blind.holder.index())
  }

  @readings += 1
  senses
}

// How far behind the first note's front each note of a pick comes.
fn lags(mishaps: [Mishap]) -> List<Int> {
  if mishaps.has(:misfeed) { return [] }

  var all: List<Int> = [0]
  for mishap in mishaps {
    :extra(more, behind) = mishap else continue
    for _ in 0..more { all.push(all[all.size - 1] + behind) }
  }

  all
}

// Whether this step of the belt takes the notes with it.
fn Simulator.grips(edit self, direction: Direction) -> Bool {
  if direction is :forward and @stuck.has(:belt) { return false }

  for edit mishap in @mishaps {
    match mishap {
      :jam(at) if at == @front => return false
      :snag(at) if at == @front => {
        if direction is :forward { return false }
        mishap = :smooth
      }
      :slip(at, steps) if at == @front and steps > 0 => {
        mishap = :slip(at, steps - 1)
        return false
      }
      else => {}
    }
  }

  true
}

fn Simulator.move_sheets(edit self, direction: Direction) {
  @front += if direction is :forward { 1 } else { -1 }
  box_sensor = first_gate_sensor + @stacks.size
  var i = 0
  while i < @sheets.size {
    edit sheet = @sheets[i]
    front = @front - sheet.lag
    if sheet.turned_at is some(sensor) and front <= sensor * sensor_pitch { sheet.turned_at = none }

    sensor = front / sensor_pitch
    if direction is :forward and front % sensor_pitch == 1 and sheet.turned_at is none {
      gate = sensor - first_gate_sensor
      is_turned = gate >= 0 and ((@open_gates >> gate) & 1) == 1 and not @mishaps.has(:overshoot)
      if is_turned or sensor == box_sensor { sheet.turned_at = sensor }
    }

    if sheet.turned_at is some(exit) and front - sheet.note.length > exit * sensor_pitch {
      @land(@sheets.remove(i).note, exit - first_gate_sensor)
    } else {
      i += 1
    }
  }
}

fn Simulator.land(edit self, note: Note, gate: Int) {
  holder = holders(@setup.stores.size).get(gate) else return @land_in_box(note)
  if holder is :slot and @is_shutter_open { panic("a note ran into an open slot") }

  capacity = @setup.capacity(holder) + if holder is :slot { @left_in_slot } else { 0 }
  if @stacks[gate].size >= capacity { panic("a note ran into a full holder") }
  @stacks[gate].push(note)
}

// A note that overshoots isn't the driver's doing.
fn Simulator.land_in_box(edit self, note: Note) {
  if @was_box_full_at_pick and not @mishaps.has(:overshoot) {
    panic("a note was sent to a full reject box")
  }

  @reject_box.push(note)
}

fn Simulator.is_box_full(self) -> Bool { @reject_box.size >= @box_capacity }

fn Sheet.covers(self, sensor: Int, first_front: Int) -> Bool {
  front = first_front - @lag
  is_before_turn = @turned_at is not some(exit) or sensor <= exit
  is_before_turn and front - @note.length <= sensor * sensor_pitch < front
}

fn Simulator.senses(self) -> Senses {
  tape_thickness = @setup.thickness / 2
  var path: u32 = 0, thickness = 0, occupied: u32 = 0
  for sheet in @sheets {
    front = @front - sheet.lag
    first = max(0, (front - sheet.note.length).ceil_div(sensor_pitch))
    last = min((front - 1).floor_div(sensor_pitch), sheet.turned_at else Int.max_value())
    if first <= last { path |= (u32(2) << last) - (u32(1) << first) }
    if first <= head_sensor <= last {
      is_on_tape = sheet.note.is_taped and 40 <= front - head_sensor * sensor_pitch < 55
      thickness += Int(sheet.note.thickness) + if is_on_tape { tape_thickness } else { 0 }
    }
  }

  for i, stack in @stacks { occupied |= u32(Int(not stack.is_empty())) << i }

  Senses {
    path,
    thickness: u16(min(thickness, 0xffff)),  // The head reads its maximum for anything thicker.
    open_gates: @open_gates,
    occupied,
    is_box_empty: @reject_box.is_empty(),
    is_box_full: @is_box_full(),
    is_shutter_open: @is_shutter_open,
    cover: @cover,
  }
}
