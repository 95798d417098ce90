import system { FakeLog, FakeStdout }

test "the valves of the dead controller are closed on time by their backups" {
  var stdout = FakeStdout.new()
  with Console = edit stdout, Log = FakeLog.new() { main() }

  text = stdout.out.utf8_lossy()
  expect text.contains("Valve I is refused: no primary and backup fit")
  expect text.contains("controller 0  AAAAAAFFFFF.223333333333\n")
  expect text.count(" is closed at ") == 8 and text.count("by its backup") == 2
  expect text.contains("Valve B is closed at 18 s (due 18), by its backup.\n")
  expect text.contains("Valve G is closed at 24 s (due 24), by its backup.\n")
  expect text.contains("Sharing saved 22 of 45 s of backup time.\n")
}

test "restoring saves the valves that a second failure would lose" {
  var stdout = FakeStdout.new()
  with Console = edit stdout, Log = FakeLog.new() { main() }

  text = stdout.out.utf8_lossy()
  expect text.contains("Back at 5 s, 7 valves have only one slot.\n")
  expect text.contains("Restored: A, E, F, G, H. That leaves 2 with one slot.\n")
  expect text.contains("Restored: B, D. That leaves 0 with one slot.\n")
  expect text.contains("Lost without restoring: A, B, F, G\nLost with restoring: none\n")
}
