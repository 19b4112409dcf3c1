// Why `plan` finds the fewest notes. None of this is built.
part of change

// How many of a stack's notes a plan could take.
spec fn reach(stack: [Denomination], limit: Int) -> Int { min(stack.size, limit) }

spec fn is_in_reach(depths: [Size], stacks: [[Denomination]], limit: Int) -> Bool {
  depths.size == stacks.size and every i in 0..stacks.size { depths[i] <= reach(stacks[i], limit) }
}

spec fn bounds(largest: Int, stack: [Denomination], depth: Int) -> Bool {
  every i in max(0, stack.size - depth)..stack.size { stack[i].value <= largest }
}

spec fn divides(unit: Int, stack: [Denomination], depth: Int) -> Bool {
  every i in max(0, stack.size - depth)..stack.size { unit > 0 and stack[i].value % unit == 0 }
}

spec fn bounds_all(largest: Int, stacks: [[Denomination]], limit: Int) -> Bool {
  every i in 0..stacks.size { bounds(largest, stacks[i], reach(stacks[i], limit)) }
}

spec fn divides_all(unit: Int, stacks: [[Denomination]], limit: Int) -> Bool {
  every i in 0..stacks.size { divides(unit, stacks[i], reach(stacks[i], limit)) }
}

// What the top notes are worth, in units.
spec fn top_units(stack: [Denomination], depth: Int, unit: Int) -> Int {
  claim result >= 0

  if unit <= 0 or depth <= 0 or depth > stack.size { return 0 }
  top_units(stack, depth - 1, unit) + stack[stack.size - depth].value / unit
}

// What a plan takes from the stacks in `from..to`, in units.
spec fn units_between(
  depths: [Size],
  stacks: [[Denomination]],
  unit: Int,
  from: Int,
  to: Int,
) -> Int {
  if not (0 <= from <= to <= stacks.size == depths.size) { return 0 }
  range_list(from, to).sum(i => top_units(stacks[i], depths[i], unit))
}

// The notes that it takes to make `units` with `depth` of them from this stack.
spec fn cost(previous: [u8], stack: [Denomination], depth: Int, unit: Int, units: Int) -> Int {
  rest = units - top_units(stack, depth, unit)
  if 0 <= rest < previous.size { min(previous[rest] + depth, 0xff) } else { 0xff }
}

// The least cost of any depth up to this one.
spec fn best(previous: [u8], stack: [Denomination], depth: Int, unit: Int, units: Int) -> Int {
  claim every other in 0..depth + 1 { result <= cost(previous, stack, other, unit, units) }

  if depth <= 0 { return cost(previous, stack, 0, unit, units) }
  min(best(previous, stack, depth - 1, unit, units), cost(previous, stack, depth, unit, units))
}

spec fn best_depth(
  previous: [u8],
  stack: [Denomination],
  depth: Int,
  unit: Int,
  units: Int,
) -> Int {
  claim 0 <= result <= max(depth, 0)
  claim cost(previous, stack, result, unit, units) == best(previous, stack, depth, unit, units)

  if depth <= 0 { return 0 }
  if cost(previous, stack, depth, unit, units) == best(previous, stack, depth, unit, units) {
    return depth
  }

  best_depth(previous, stack, depth - 1, unit, units)
}

spec fn is_first_row(row: [u8]) -> Bool {
  row.size > 0 and row[0] == 0 and every units in 1..row.size { row[units] == unreachable }
}

spec fn is_next_row(
  row: [u8],
  previous: [u8],
  stack: [Denomination],
  depth: Int,
  unit: Int,
) -> Bool {
  row.size == previous.size
    and every units in 0..row.size { row[units] == best(previous, stack, depth, unit, units) }
}

spec fn is_table(rows: [List<u8>], stacks: [[Denomination]], limit: Int, unit: Int) -> Bool {
  rows.size == stacks.size + 1
    and is_first_row(rows[0])
    and (every i in 0..rows.size { rows[i].size == rows[0].size })
    and every i in 0..stacks.size {
      is_next_row(rows[i + 1], rows[i], stacks[i], reach(stacks[i], limit), unit)
    }
}

proof fn units_grow(stack: [Denomination], less: Int, more: Int, unit: Int) {
  require 0 <= less <= more <= stack.size
  claim top_units(stack, less, unit) <= top_units(stack, more, unit)
}

proof fn top_is_whole(stack: [Denomination], depth: Int, unit: Int) {
  require 0 <= depth <= stack.size, unit > 0, divides(unit, stack, depth)
  claim top_value(stack, depth) == unit * top_units(stack, depth, unit)

  if depth > 0 { top_is_whole(stack, depth - 1, unit) }
}

proof fn top_is_bounded(stack: [Denomination], depth: Int, largest: Int) {
  require 0 <= depth <= stack.size, bounds(largest, stack, depth)
  claim top_value(stack, depth) <= largest * depth
}

proof fn value_in_units(
  depths: [Size],
  stacks: [[Denomination]],
  limit: Int,
  unit: Int,
  count: Int,
) {
  require is_in_reach(depths, stacks, limit), unit > 0, divides_all(unit, stacks, limit)
  require 0 <= count <= stacks.size
  claim range_list(0, count).sum(i => top_value(stacks[i], depths[i]))
    == unit * units_between(depths, stacks, unit, 0, count)

  if count > 0 {
    value_in_units(depths, stacks, limit, unit, count - 1)
    top_is_whole(stacks[count - 1], depths[count - 1], unit)
    prove units_between(depths, stacks, unit, 0, count)
      == units_between(depths, stacks, unit, 0, count - 1)
        + top_units(stacks[count - 1], depths[count - 1], unit)
  }
}

proof fn value_is_bounded(
  depths: [Size],
  stacks: [[Denomination]],
  limit: Int,
  largest: Int,
  count: Int,
) {
  require is_in_reach(depths, stacks, limit), bounds_all(largest, stacks, limit)
  require 0 <= count <= stacks.size
  claim range_list(0, count).sum(i => top_value(stacks[i], depths[i]))
    <= largest * depths[..count].sum()

  if count > 0 {
    value_is_bounded(depths, stacks, limit, largest, count - 1)
    top_is_bounded(stacks[count - 1], depths[count - 1], largest)
  }
}

proof fn plan_is_bounded(
  depths: [Size],
  stacks: [[Denomination]],
  amount: Int,
  limit: Int,
  largest: Int,
) {
  require is_plan(depths, stacks, amount, limit), largest >= 0, bounds_all(largest, stacks, limit)
  claim amount <= largest * limit

  value_is_bounded(depths, stacks, limit, largest, stacks.size)
}

proof fn plan_is_whole(
  depths: [Size],
  stacks: [[Denomination]],
  amount: Int,
  limit: Int,
  unit: Int,
) {
  require is_plan(depths, stacks, amount, limit), unit > 0, divides_all(unit, stacks, limit)
  claim amount % unit == 0 and amount / unit == units_between(depths, stacks, unit, 0, stacks.size)

  value_in_units(depths, stacks, limit, unit, stacks.size)
}

// Each row is at least as good as the part of a plan that uses its stacks.
proof fn row_finds(
  depths: [Size],
  stacks: [[Denomination]],
  limit: Int,
  unit: Int,
  rows: [List<u8>],
  count: Int,
) {
  require is_in_reach(depths, stacks, limit), is_table(rows, stacks, limit, unit)
  require 0 <= count <= stacks.size, units_between(depths, stacks, unit, 0, count) < rows[0].size
  claim units_between(depths, stacks, unit, 0, count) >= 0
  claim rows[count][units_between(depths, stacks, unit, 0, count)] <= depths[..count].sum()

  if count > 0 {
    last = count - 1
    row_finds(depths, stacks, limit, unit, rows, last)
    prove is_next_row(rows[count], rows[last], stacks[last], reach(stacks[last], limit), unit)
  }
}

proof fn plan_is_in_table(
  depths: [Size],
  stacks: [[Denomination]],
  amount: Int,
  limit: Int,
  unit: Int,
  rows: [List<u8>],
) {
  require is_plan(depths, stacks, amount, limit), unit > 0, divides_all(unit, stacks, limit)
  require is_table(rows, stacks, limit, unit), 0 <= amount / unit < rows[0].size
  claim rows[stacks.size][amount / unit] <= depths.sum()

  plan_is_whole(depths, stacks, amount, limit, unit)
  row_finds(depths, stacks, limit, unit, rows, stacks.size)
}
