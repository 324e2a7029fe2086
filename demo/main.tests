import system { FakeLog, FakeStdout }

test "the demo moves every key while writes continue" {
  var stdout = FakeStdout.new()
  code = with Console = edit stdout, Log = FakeLog.new() { main() }
  expect code == 0
  expect stdout.out.utf8_lossy() == """
    0s: copying, trend unknown, 0 changed keys waiting
    135ms: copying, trend converging, 48 changed keys waiting
    141ms: frozen, 0 changed keys waiting
    143ms: handing_over, 0 changed keys waiting
    144ms: moved, 0 changed keys waiting
    3525 writes were served during the move, and 125 were redirected
    the new machine has 4452 keys, as expected

    """
}
