import system { FakeLog, FakeStdout }

test "the evening's books balance" {
  var stdout = FakeStdout.new()
  expect (with Console = edit stdout, Log = FakeLog.new() { main() }) == 0
  story = stdout.out.utf8_lossy()
  expect story.contains(
    "which leaves 10\n  the customer takes a 20, serial 9\n  job 2: returned, 10 of 10\n"
  )
  expect story.contains("job 3: sold, 10 of 20\n  the change is 10\n")
  expect story.contains("job 4: not_paid, 0 of 15\n  job 5: paid, 15 of 15\n")
  expect story.contains("the offer is 15\n  job 7: sold, 15 of 20\n  the change is 5\n")
  expect story.ends_with("""
    The books: 125 accepted
      = [0, 0, 40] in the stores
      + 20 in the reject box
      + 30 returned + 30 paid + 5 uncertain

    """)
}
