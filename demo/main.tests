import system { FakeLog, FakeStdout }

test "the cruiser's collision is ambiguous until it gets its own version" {
  var stdout = FakeStdout.new()
  code = with Console = edit stdout, Log = FakeLog.new() { main() }
  expect code == 0
  expect stdout.out.utf8_lossy().lines() == [
    "damage(Asteroid, Ship) = 20",
    "damage(Ship, Asteroid) = 180",
    "damage(Cruiser, Ship) = 0",
    "damage(Cruiser, Asteroid) is ambiguous between damage(Ship, Asteroid) and damage(Shielded, Body)",
    "damage(Cruiser, Asteroid) = 90",
    "groups: [5, 3]",
    "groups with 1,000 more kinds of ship: [5, 3]",
  ]
}
