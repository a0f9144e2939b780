import system { FakeLog, FakeStdout }

test "fifteen lines become one short outline" {
  var stdout = FakeStdout.new()
  code = with Console = edit stdout, Log = FakeLog.new() { main() }
  expect code == 0
  expect stdout.out.utf8_lossy() == """
    all of:
    - is a resident
    - is an adult
    - any of:
      - all of:
        - is asking for under $2,000
        - any of:
          - has a guarantor
          - has paid on time for a year
      - all of:
        - any of:
          - draws a pension
          - is employed
        - at least 2 of:
          - has paid on time for a year
          - has three months' savings
          - owes under 30% of their pay
          - owns a home
    Reading cost: 19, down from 108
    A retired homeowner with savings qualifies: true

    """
}
