import system { FakeStdout }

test "the demo blames the race on the stock, and nothing else" {
  var stdout = FakeStdout.new()
  _ = with Console = edit stdout { main() }
  expect stdout.out.utf8_lossy() == """
    reversed on stock: "ann takes a ticket" (first[4], second[6]) and "bob checks the stock" (first[5], second[3])
      then extra: "bob takes a ticket" (second[8]); writes stock, thread bob
      then missing: "bob is turned away" (first[6]); writes thread bob
      then extra: "bob pays" (second[9]); writes thread bob, till

    The bad run, reordered to resemble the good one:
      second[4] ann gets the price
      second[1] bob gets the price
      second[0] cron rotates the log
      second[5] ann checks the stock
      second[3] bob checks the stock
      second[6] ann takes a ticket
      second[8] bob takes a ticket
      second[7] ann pays
      second[9] bob pays
      second[2] cron warms the cache

    """
}
