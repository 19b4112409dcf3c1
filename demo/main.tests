import system { FakeLog, FakeStdout }

test "the evening's books balance" {
  var stdout = FakeStdout.new()
  expect (with Console = edit stdout, Log = FakeLog.new() { main() }) == 0
  story = stdout.out.utf8_lossy()
  expect story.contains("job 5: not_paid, 0 of 15\n  job 6: paid, 15 of 15\n")
  expect story.ends_with("""
    The books: 105 accepted
      = [5, 0, 20] in the stores
      + 20 in the reject box
      + 30 returned + 25 paid + 5 uncertain

    """)
}
