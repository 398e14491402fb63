import sockets
import system { FakeDisk, FakeEnv, FakeStdout }

with Console, Stdout = FakeStdout.new(),
  Env = FakeEnv { arguments: ["--new"] },
  Signals = sockets.FakeSignals.new(),
  Fs, Disk, FileInfo, FileControl = FakeDisk.new()

test "the demo tells its driver, and then pays" {
  expect main() == 0
  expect Stdout.out.utf8_lossy().lines() == [
    "Statement for appeal A-1",
    "  bridge: misread, found to be car, 253 cents",
    "  tunnel: not checked",
    "Adjustment: 0 cents",
    "Refund: 253 cents",
    "pay.example: pay 253 cents for appeal A-1",
  ]
}
