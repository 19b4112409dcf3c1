fn stack_of(values: [Int]) -> List<Denomination> {
  values.map(value => Denomination { value, length: 120 })
}

fn views_of(stacks: [List<Denomination>]) -> List<[Denomination]> {
  var views = List<[Denomination]>()
  for stack in stacks { views.push(stack) }
  views
}

fn plan_for(values: [List<Int>], amount: Size, limit: NoteLimit) -> List<Size>? {
  stacks = values.map(stack => stack_of(stack))
  plan(views_of(stacks), amount, limit)
}

fn largest_for(values: [List<Int>], ceiling: Size, limit: NoteLimit) -> Size {
  stacks = values.map(stack => stack_of(stack))
  largest_amount(views_of(stacks), ceiling, limit)
}

test "the search finds change that taking the largest note first would miss" {
  expect plan_for([[50], [20, 20, 20]], 60, 10) == [0, 3]
}

test "a note can't be reached without paying out those above it" {
  expect plan_for([[5, 20]], 5, 10) is none
  expect plan_for([[5, 20]], 25, 10) == [2]
}

test "the search takes the fewest notes, and no more than the limit" {
  expect plan_for([[5, 5, 5, 5], [10, 10], [20]], 30, 10) == [0, 1, 1]
  expect plan_for([[5, 5, 5, 5]], 20, 4) == [4]
  expect plan_for([[5, 5, 5, 5]], 20, 3) is none
}

test "odd requests need no table" {
  expect plan_for([], 0, 0) == []
  expect plan_for([[], []], 5, 10) is none
  expect plan_for([[5]], 5, 0) is none
  expect plan_for([[5, 10]], 7, 10) is none
  expect plan_for([[5, 10]], 1 << 56, 10) is none
}

test "the largest search succeeds" {
  var values = List.filled(8, List.filled(100, 1000))
  values[3][99] = 1
  expect plan_for(values, 99_001, 100) is some(depths) and depths.sum() == 100
  expect plan_for(values, 98_002, 100) is none
}

test "the largest amount is found under any ceiling" {
  expect largest_for([], 1 << 56, 10) == 0
  expect largest_for([[5]], 5, 0) == 0
  expect largest_for([List.filled(100, 0xffff_ffff)], 1 << 56, 100) == 100 * 0xffff_ffff

  var values = List.filled(8, List.filled(100, 1000))
  values[3][99] = 1
  expect largest_for(values, 1 << 56, 100) == 100_000
  expect largest_for(values, 99_999, 100) == 99_001
}

// The plain version tries every depth of every stack.
fn fewest_notes(stacks: [List<Int>], amount: Int) -> Int? {
  stack = stacks.first() else return if amount == 0 { 0 } else { none }
  var counts = List<Int>()
  for depth in 0..=stack.size {
    if fewest_notes(stacks[1..], amount - stack.last_items(depth).sum()) is some(rest) {
      counts.push(depth + rest)
    }
  }

  counts.min()
}

type SmallValue = Int where 1 <= it <= 9
type SmallStack = List<SmallValue> where it.size <= 5
type SmallStacks = List<SmallStack> where it.size <= 4
type SmallLimit = Int where 0 <= it <= 12

test "the search agrees with trying every depth" (
  small: SmallStacks,
  limit: SmallLimit,
  is_scaled: Bool,
) {
  scale = if is_scaled { 3 } else { 1 }
  stacks = small.map(stack => stack.map(value => Int(value) * scale))
  for amount in 0..60 {
    found = plan_for(stacks, amount, limit)
    if fewest_notes(stacks, amount) is some(fewest) and fewest <= limit {
      depths = found else panic("a plan was missed")
      expect depths.sum() == fewest

      var total = 0
      for i, stack in stacks { total += stack[stack.size - depths[i]..].sum() }
      expect total == amount
    } else {
      expect found is none
    }
  }
}

test "the largest amount agrees with trying every amount" (
  small: SmallStacks,
  limit: SmallLimit,
  is_scaled: Bool,
) {
  scale = if is_scaled { 3 } else { 1 }
  stacks = small.map(stack => stack.map(value => Int(value) * scale))
  var expected = 0
  for ceiling in 0..60 {
    if fewest_notes(stacks, ceiling) is some(fewest) and fewest <= limit { expected = ceiling }
    expect largest_for(stacks, ceiling, limit) == expected
  }
}
