import system { FakeStdout }

test "the workers may count in any order, but the total mustn't be read early" {
  var stdout = FakeStdout.new()
  _ = with Console = edit stdout { main() }
  expect stdout.out.utf8_lossy() == """
    the logs are equivalent
    reversed on done: "ann adds one" (first[1], second[5]) and "total" (first[6], second[3])

    """
}
