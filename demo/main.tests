import system { FakeEnv, FakeLog, FakeStdout }

fn run(take arguments: List<Text>) -> (Int, Text) {
  var stdout = FakeStdout.new()
  code = with Console = edit stdout, Env = FakeEnv { arguments }, Log = FakeLog.new() { main() }
  (Int(code), stdout.out.utf8_lossy())
}

test "an answer is printed with its assumptions" {
  expect run(["2027-01-06", "3 business days ago"])
    == (
      0,
      """
        3 business days ago
          2026-12-31
          (the weekend is Saturday and Sunday)
          (the holiday on 2027-01-01 was skipped)

        """,
    )
}

test "a refusal points at its word, and the other phrases are still answered" {
  expect run(["2027-01-06", "next Fridya", "the fifth Friday of next month", "tomorrow"])
    == (
      1,
      """
        next Fridya
             ^ the word "Fridya" isn't recognized
        the fifth Friday of next month
          there is no 5th Friday in 2027-02-01 to 2027-02-28
        tomorrow
          2027-01-07

        """,
    )
}

test "there are holidays only from last year through next year" {
  expect run(["2027-01-06", "the first business day of 2027", "the first business day of 2029"])
    == (
      0,
      """
        the first business day of 2027
          2027-01-04
          (the weekend is Saturday and Sunday)
          (the holiday on 2027-01-01 was skipped)
        the first business day of 2029
          2029-01-01
          (the weekend is Saturday and Sunday)

        """,
    )
}

test "it needs a date and a phrase" {
  expect run(["2027-01-06"]) == (2, "")
  expect run(["today", "tomorrow"]) == (2, "")
}
