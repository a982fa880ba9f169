import system { FakeLog, FakeStdout }

test "the expert's first pick for the emu is refused because of the horse" {
  var stdout = FakeStdout.new()
  code = with Console = edit stdout, Log = FakeLog.new() { main() }
  lines = stdout.out.utf8_lossy().lines().map(line => Text(line))
  horse = `(skin = "fur", flies = false, kg = 500)`
  expect code == 0
  expect lines.has("  Refused kg >= 40: that would disturb {horse}, approved as mammal")
  expect lines.has(`  Added rule 3: if skin = "feathers" then bird`)
  expect lines.last() == "A fruit bat is a mammal, by rules [0, 1, 2]."
}
