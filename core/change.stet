// Chooses the notes for a payout. A store only gives up its top note, so a plan is a number of
// notes to take from each. If every store holds one denomination, this is bounded coin change.
import ../setup { Denomination, common_unit, max_bundle }

pub type NoteLimit = Int where 0 <= it <= max_bundle

// This is more than any limit, and adding to it saturates.
const unreachable: u8 = 0xff

// Returns how many notes to take from each stack, whose top is its last item, to make the amount
// with as few as possible. Returns none if that can't be done with `limit` notes.
pub fn plan(stacks: [[Denomination]], amount: Size, limit: NoteLimit) -> List<Size>? {
  tested claim if result is some(depths) {
    depths.size == stacks.size
      and depths.sum() <= limit
      and range_list(0, stacks.size).sum(i => value_of(stacks[i].last_items(depths[i]))) == amount
  }

  var depths = List<Size>.filled(stacks.size, 0)
  if amount == 0 { return depths }

  var unit = 0, largest = 0
  for stack in stacks {
    reachable = stack.last_items(limit)
    unit = unit.gcd(common_unit(reachable))
    for note in reachable { largest = max(largest, note.value) }
  }

  if amount > largest * limit or amount % unit != 0 { return none }

  // Row i has the fewest notes that make each multiple of the unit from the first i stacks.
  width = amount / unit + 1
  var table = List.filled((stacks.size + 1) * width, unreachable)
  table[0] = 0
  for i, stack in stacks {
    next = (i + 1) * width
    fill_row(
      table[next - width..next],
      edit table[next..next + width],
      stack.last_items(limit),
      unit,
    )
  }

  if table[table.size - 1] > limit { return none }

  // Going back through the rows, find the depth that gave each its entry.
  var units = width - 1
  for i, stack in reverse stacks {
    fewest = Int(table[(i + 1) * width + units])
    while Int(table[i * width + units]) + depths[i] != fewest {
      depths[i] += 1
      units -= stack[stack.size - depths[i]].value / unit
    }
  }

  depths
}

fn fill_row(previous: [u8], edit row: [u8], stack: [Denomination], unit: Int) {
  require previous.size == row.size, stack.size <= max_bundle

  row.copy_from(previous)
  var units = 0
  for depth in 1..=stack.size {
    units += stack[stack.size - depth].value / unit
    if units >= row.size { return }
    lower_to(edit row[units..], previous[..row.size - units], u8(depth))
  }
}

simd fn lower_to(edit row: [u8], rest: [u8], depth: u8) {
  require rest.size == row.size

  for i in 0..row.size { row[i] = min(row[i], rest[i].saturating_add(depth)) }
}

spec fn value_of(notes: [Denomination]) -> Int { notes.sum(note => note.value) }
