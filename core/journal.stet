// Saves the books so that a power cut at any byte leaves either the old ones or the new.
//
//   | record | the record again | a byte for each place in the slot, the drum and each store |
//
// Only the small record is rewritten. A note's byte is written once, above the height that the
// saved record gives its pile, so it means nothing until the next record has been saved.
import bytes { Bytes }
import crc
import ../machine { Memory, holders }
import ../setup { Setup }
import ./job { Job }
import ./ledger { Ledger, Movement, Pile, Rejects, Totals }

// Each copy has a checksum, a length and then the record.
const copy_size = 320
const header_size = 6

// `unreadable` is also what a machine that was never installed gives.
pub type MemoryError = unreadable | other_setup

MemoryError is Shown {
  fn text(self) -> Text {
    match self {
      :unreadable => "the saved record is missing or damaged"
      :other_setup => "the record was saved with other denominations or capacities"
    }
  }
}

data Record is Bytes {
  layout: u32,
  // A pile that isn't counted has no height.
  heights: List<u16?>,
  cells_checksum: u32,
  movement: Movement,
  rejects: Rejects,
  totals: Totals,
  job: Job,
}

// A pile's bytes, as they are in memory. Each is a position in the list of denominations.
type Column { at: Size, cells: List<u8> = [] }

pub type Journal { layout: u32, columns: List<Column> }

pub fn memory_size(setup: Setup) -> Size {
  2 * copy_size + holders(setup.stores.size).sum(holder => setup.capacity(holder))
}

// Returns a journal whose first save replaces whatever the memory holds.
pub fn Journal.new(setup: Setup) -> Journal {
  var columns = List<Column>(), at = 2 * copy_size, layout = List<u8>()
  for holder in holders(setup.stores.size) {
    columns.push(Column { at })
    at += setup.capacity(holder)
    layout.put_le16(u16(setup.capacity(holder)))
  }

  for note in setup.denominations {
    layout.put_le32(u32(note.value))
    layout.put_le16(u16(note.length))
  }

  Journal { layout: crc.crc32(0, layout), columns }
}

// A pile may have grown or shrunk since the last save, but not both, since a new note's byte would
// then replace one that the saved record still counts.
pub fn Journal.save(edit self, setup: Setup, ledger: Ledger) {
  for i, pile in ledger.piles {
    edit column = @columns[i]
    column.cells.truncate(pile.notes.size)
    for note in pile.notes[column.cells.size..] {
      cell = u8(setup.denominations.find(note) else panic("a pile holds only denominations"))
      Memory.write(column.at + column.cells.size, [cell])
      column.cells.push(cell)
    }
  }

  frame = framed(Record {
    layout: @layout,
    heights: ledger.piles.map(pile => if pile.is_counted { u16(pile.notes.size) } else { none }),
    cells_checksum: @cells_checksum(),
    movement: ledger.movement,
    rejects: ledger.rejects,
    totals: ledger.totals,
    job: ledger.job,
  })

  // The copies are kept alike, and don't take turns. Otherwise damage to the newer one would bring
  // back a record that the machine has since moved on from.
  Memory.write(0, frame)
  Memory.write(copy_size, frame)
}

pub fn Journal.load(edit self, setup: Setup) -> Ledger {
  record = load_record()
  if record.layout != @layout { fail MemoryError.other_setup }
  for i, height in record.heights {
    @columns[i].cells = Memory.read(@columns[i].at, height else 0)
  }

  if @cells_checksum() != record.cells_checksum { fail MemoryError.unreadable }

  piles = List.filled_by(@columns.size, i => Pile {
    notes: @columns[i].cells.map(cell => setup.denominations[cell]),
    is_counted: record.heights[i] is not none,
  })

  Ledger.restore(piles, record.movement, record.rejects, record.totals, record.job)
    else fail MemoryError.unreadable
}

// Reads the first copy that's whole, and mends the other, so that the next save can be torn too.
fn load_record() -> Record {
  copies = [Memory.read(0, copy_size), Memory.read(copy_size, copy_size)]
  for i, saved in copies {
    frame = whole_frame(saved) else continue
    record = bytes.try_decode<Record>(frame[header_size..]) else fail MemoryError.unreadable
    if not copies[1 - i].starts_with(frame) { Memory.write((1 - i) * copy_size, frame) }
    return record
  }

  fail MemoryError.unreadable
}

fn framed(record: Record) -> List<u8> {
  var frame = List.filled(header_size, u8(0))
  bytes.encode_to(record, edit frame)
  if frame.size > copy_size { panic("the record has outgrown its place in memory") }
  frame.store_le16(4, u16(frame.size))
  frame.store_le32(0, crc.crc32(0, frame[4..]))
  frame
}

fn whole_frame(saved: [u8]) -> [u8]? {
  frame = try saved.slice(0, try saved.le16(4))
  if frame.size >= header_size and frame.le32(0) == crc.crc32(0, frame[4..]) { frame } else { none }
}

fn Journal.cells_checksum(self) -> u32 {
  var checksum: u32 = 0
  for column in @columns { checksum = crc.crc32(checksum, column.cells) }
  checksum
}
