import system { FakeStdout }

test "the drive runs only after each proper start, and both faults are shown" {
  var stdout = FakeStdout.new()
  with Console = edit stdout { main() }
  output = stdout.out.utf8_lossy()
  expect output.count("drive runs") == 2 and output.count("Reset is pressed\n  drive runs") == 2
  expect output.count("fault 1: the channels disagreed for too long") == 2
  expect output.count("fault 2: the reset button is held down") == 1
  expect output.ends_with("11s: awaiting_reset -> permitted (A closed, B closed, reset down)\n")
}
