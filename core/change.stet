// Chooses the notes for a payout. A store only gives up its top note, so a plan is a number of
// notes to take from each. If every store holds one denomination, this is bounded coin change.
part change_proof

import ../machine { max_stores }
import ../setup { Denomination, max_bundle }

pub type NoteLimit = Int where 0 <= it <= max_bundle

// This is more than any limit, and adding to it saturates.
const unreachable: u8 = 0xff

// What the top notes of a stack are worth. Its top is its last item.
pub spec fn top_value(stack: [Denomination], depth: Int) -> Int {
  if 0 <= depth <= stack.size { stack[stack.size - depth..].sum(note => note.value) } else { 0 }
}

// Whether the stacks have that many notes each, which make the amount and are within the limit.
pub spec fn is_plan(depths: [Size], stacks: [[Denomination]], amount: Int, limit: Int) -> Bool {
  depths.size == stacks.size
    and (every i in 0..stacks.size { depths[i] <= stacks[i].size })
    and depths.sum() <= limit
    and range_list(0, stacks.size).sum(i => top_value(stacks[i], depths[i])) == amount
}

// Returns how many notes to take from each stack to make the amount with as few as possible.
// Returns none if that can't be done with `limit` notes.
pub fn plan(stacks: [[Denomination]], amount: Size, limit: NoteLimit) -> List<Size>? {
  require stacks.size <= max_stores
  claim if result is some(depths) { is_plan(depths, stacks, amount, limit) }

  // If there's any plan then one is found, and no other has fewer notes.
  claim every other: List<Size> {
    if is_plan(other, stacks, amount, limit) {
      result is some(depths) and depths.sum() <= other.sum()
    }
  }

  claim never panics
  claim terminates

  if amount == 0 { return List<Size>.filled(stacks.size, 0) }

  (unit, largest) = unit_and_largest(stacks, limit)
  prove every other: List<Size> {
    if is_plan(other, stacks, amount, limit) { amount <= largest * limit }
  } by {
    plan_is_bounded(other, stacks, amount, limit, largest)
  }

  if amount > largest * limit or amount % unit != 0 { return none }

  target = amount / unit
  rows = fill_table(stacks, limit, unit, target)
  prove every other: List<Size> {
    if is_plan(other, stacks, amount, limit) { rows[stacks.size][target] <= other.sum() }
  } by {
    plan_is_in_table(other, stacks, amount, limit, unit, rows)
  }

  if rows[stacks.size][target] > limit { return none }

  depths = trace_back(rows, stacks, limit, unit, target)
  proof value_in_units(depths, stacks, limit, unit, stacks.size)
  depths
}

// Returns the largest amount up to `ceiling` that has a plan. One table answers for every amount.
pub fn largest_amount(stacks: [[Denomination]], ceiling: Size, limit: NoteLimit) -> Size {
  require stacks.size <= max_stores
  claim result <= ceiling and any depths: List<Size> { is_plan(depths, stacks, result, limit) }
  claim every amount in result + 1..ceiling + 1 {
    every other: List<Size> { not is_plan(other, stacks, amount, limit) }
  }

  claim never panics
  claim terminates

  (unit, largest) = unit_and_largest(stacks, limit)
  prove every amount: Int, other: List<Size> {
    if is_plan(other, stacks, amount, limit) { amount <= largest * limit }
  } by {
    plan_is_bounded(other, stacks, amount, limit, largest)
  }

  spec no_notes = List<Size>.filled(stacks.size, 0)
  prove is_plan(no_notes, stacks, 0, limit)
  if largest == 0 { return 0 }

  target = min(ceiling, largest * limit) / unit
  rows = fill_table(stacks, limit, unit, target)
  proof plan_is_in_table(no_notes, stacks, 0, limit, unit, rows)
  units =
    rows[stacks.size].find_last_where(notes => notes <= limit) else panic("zero always has a plan")
  prove every amount in 0..min(ceiling, largest * limit) + 1 {
    every other: List<Size> {
      if is_plan(other, stacks, amount, limit) { amount <= units * unit }
    }
  } by {
    plan_is_whole(other, stacks, amount, limit, unit)
    plan_is_in_table(other, stacks, amount, limit, unit, rows)
  }

  spec depths = trace_back(rows, stacks, limit, unit, units)
  proof value_in_units(depths, stacks, limit, unit, stacks.size)
  prove is_plan(depths, stacks, units * unit, limit)
  units * unit
}

// Returns the greatest common divisor of the values that are within reach, and the largest.
fn unit_and_largest(stacks: [[Denomination]], limit: NoteLimit) -> (Int, Int) {
  claim 0 <= result.1 <= 0xffff_ffff and bounds_all(result.1, stacks, limit)
  claim if result.1 > 0 { result.0 > 0 and divides_all(result.0, stacks, limit) }

  var unit = 0, largest = 0
  for i, stack in stacks {
    invariant every k in 0..i { divides(unit, stacks[k], reach(stacks[k], limit)) }

    for depth in 0..min(stack.size, limit) {
      invariant bounds(largest, stack, depth) and divides(unit, stack, depth)

      value = stack[stack.size - 1 - depth].value
      unit = unit.gcd(value)
      largest = max(largest, value)
    }
  }

  (unit, largest)
}

// Row i has the fewest notes that make each multiple of the unit from the first i stacks.
fn fill_table(
  stacks: [[Denomination]],
  limit: NoteLimit,
  unit: Int,
  target: Size,
) -> List<List<u8>> {
  proved require stacks.size <= max_stores and unit > 0 and target < 1 << 40
  claim is_table(result, stacks, limit, unit) and result[0].size == target + 1

  var first = List.filled(target + 1, unreachable)
  first[0] = 0
  var rows: List<List<u8>> = [first]
  for i, stack in stacks { rows.push(next_row(rows[i], stack, limit, unit)) }
  rows
}

fn next_row(previous: [u8], stack: [Denomination], limit: NoteLimit, unit: Int) -> List<u8> {
  proved require unit > 0
  claim is_next_row(result, previous, stack, reach(stack, limit), unit)

  var row = copy previous, units = 0
  for done in 0..min(stack.size, limit) {
    // Each entry is the best that can be had with at most `done` notes from this stack.
    invariant is_next_row(row, previous, stack, done, unit)

    units += stack[stack.size - 1 - done].value / unit
    if units < row.size {
      lower_to(edit row[units..], previous[..row.size - units], u8(done + 1))
    }
  }

  row
}

simd fn lower_to(edit row: [u8], rest: [u8], depth: u8) {
  require rest.size == row.size
  claim every i in 0..row.size { row[i] == min(Int((old row)[i]), rest[i] + depth) }

  for i in 0..row.size { row[i] = min(row[i], rest[i].saturating_add(depth)) }
}

// Going back through the rows, finds the depth that gave each its entry.
fn trace_back(
  rows: [List<u8>],
  stacks: [[Denomination]],
  limit: NoteLimit,
  unit: Int,
  target: Size,
) -> List<Size> {
  proved require unit > 0 and is_table(rows, stacks, limit, unit) and target < rows[0].size
  proved require rows[stacks.size][target] <= limit
  claim is_in_reach(result, stacks, limit) and result.sum() == rows[stacks.size][target]
  claim units_between(result, stacks, unit, 0, stacks.size) == target

  var depths = List<Size>.filled(stacks.size, 0), units: Int = target
  for i, stack in reverse stacks {
    invariant rows[i][units] + depths.sum() == rows[stacks.size][target]
    invariant units + units_between(depths, stacks, unit, i, stacks.size) == target

    (depth, rest) = find_depth(rows[i], stack, unit, units, rows[i + 1][units], limit)
    spec before = depths
    depths[i] = depth
    units = rest
    prove units_between(depths, stacks, unit, i + 1, stacks.size)
      == units_between(before, stacks, unit, i + 1, stacks.size)
  }

  depths
}

// Returns a depth that makes the units with `fewest` notes, and what it leaves for earlier stacks.
fn find_depth(
  previous: [u8],
  stack: [Denomination],
  unit: Int,
  units: Size,
  fewest: u8,
  limit: NoteLimit,
) -> (Size, Size) {
  proved require unit > 0 and units < previous.size and fewest < unreachable
  proved require fewest == best(previous, stack, reach(stack, limit), unit, units)
  claim result.0 <= reach(stack, limit) and result.1 == units - top_units(stack, result.0, unit)
  claim previous[result.1] + result.0 == fewest

  spec found = best_depth(previous, stack, reach(stack, limit), unit, units)
  var depth = 0, rest: Int = units
  while Int(previous[rest]) + depth != fewest {
    invariant 0 <= depth <= found and rest == units - top_units(stack, depth, unit) and rest >= 0
    decreases found - depth

    depth += 1
    proof units_grow(stack, depth, found, unit)
    rest -= stack[stack.size - depth].value / unit
  }

  (depth, rest)
}
