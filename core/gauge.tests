import ./samples { fifty, five, small_machine, ten, twenty }

// Each stretch is a length and a thickness.
fn profile_of(stretches: [(Int, u16)]) -> Profile {
  var profile = Profile {}
  for (length, reading) in stretches {
    for _ in 0..length { profile.add(reading, 100) }
  }

  profile
}

fn value_of(length: Int, reading: u16) -> Int? {
  (try profile_of([(length, reading)]).identify(small_machine())).value
}

test value_of {
  117, 100 => none
  118, 100 => 5
  122, 100 => 5
  123, 100 => none
  126, 100 => 10
  144, 89  => none
  144, 90  => 50
  144, 110 => 50
  144, 111 => none
  144, 200 => none
  0, 100   => none
}

test "a taped or holed note isn't identified, but counts as one" {
  profile = profile_of([(60, 100), (1, each(0, 150)), (59, 100)])
  expect profile.identify(small_machine()) is none
  expect profile.count_taken(small_machine(), [ten, five]) == 1
}

test "a piece that nowhere reaches nine tenths of the paper's thickness isn't counted" {
  expect profile_of([(120, each(0, 10, 89))]).count_taken(small_machine(), [five]) is none
  expect profile_of([(110, 90)]).count_taken(small_machine(), [five]) == 1
}

test "a piece that has no length isn't counted" {
  expect profile_of([]).count_taken(small_machine(), [five]) is none
}

test "a piece that's too thin for over half of its length isn't counted" {
  expect profile_of([(61, 89), (59, 120)]).count_taken(small_machine(), [five]) is none
  expect profile_of([(60, 89), (60, 120)]).count_taken(small_machine(), [five]) == 1
}

test "two notes are counted however far they overlap" {
  overlap = each(0..=120)
  sheet: u16 = each(90, 100, 110)
  profile = profile_of([(120 - overlap, sheet), (overlap, 2 * sheet), (136 - overlap, sheet)])
  expect profile.identify(small_machine()) is none
  expect profile.count_taken(small_machine(), [fifty, twenty, five]) == 2
}

test "up to four sheets are counted, and five thin ones don't pass for four" {
  stack = [five; 6]
  expect profile_of([(120, 330)]).count_taken(small_machine(), stack) == 3
  expect profile_of([(120, 440)]).count_taken(small_machine(), stack) == 4
  expect profile_of([(120, 450)]).count_taken(small_machine(), stack) is none
}

test "a piece that disagrees with the stack isn't counted" {
  expect profile_of([(120, 100)]).count_taken(small_machine(), [five, ten]) is none
  expect profile_of([(120, 100)]).count_taken(small_machine(), []) is none
  expect profile_of([(120, 200)]).count_taken(small_machine(), [five]) is none
  expect profile_of([(120, 200)]).count_taken(small_machine(), [fifty, five]) is none
}
