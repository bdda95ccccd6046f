import system { FakeLog, FakeStdout }

test "the demo accepts the honest proofs, and rejects the broken one" {
  var stdout = FakeStdout.new()
  code = with Console = edit stdout, Log = FakeLog.new() { main() }
  expect code == 0
  expect stdout.out.utf8_lossy().lines() == [
    "entry 42 precedes 999: [999, 998, 996, 992, 960, 896, 768, 512, 256, 128, 64, 48, 44, 42]",
    "it holds 'login 42': true",
    "rejected: entry 992 doesn't link to entry 896",
    "the log grew to entry 1499, with its history intact",
  ]
}
