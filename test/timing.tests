// Faults 3, 4 and 5, for a clock that goes back or stops and for a pause, and how they're cleared.

import guard_door { Interlock }
import ./fixtures {
  cell_left_open, clock_fault, clock_stopped, debounced_interlock, discrepancy, expect_everywhere,
  pair_left_open, permitted, scan_pause, started_cell, started_interlock, stopped,
}
import ./helpers { Logger, Machine, door_states, zone_states }

test "time that goes backward is a latched fault" {
  var interlock = started_interlock()
  expect interlock.feed(19, "c") == clock_fault
  expect interlock.feed(30, "c R") == clock_fault
  expect interlock.feed(40, "o") == clock_fault
  expect interlock.feed(39, "o R") == clock_fault
  expect interlock.feed(50, "o") == clock_fault
  expect interlock.feed(60, "o R") == stopped
}

test "a stopped clock doesn't let the channels close any number of scans apart" {
  var interlock = Interlock(100ms)
  _ = interlock.feed(5000, "o")
  for _ in 0..1000 { _ = interlock.feed(5000, "a") }
  _ = interlock.feed(5000, "c")
  expect interlock.feed(5000, "c R") == clock_stopped
}

test "the 21st scan with one time is a latched fault, which a stopped clock can't clear" {
  var interlock = Interlock(100ms)
  _ = interlock.feed(5000, "o")
  for _ in 2..=20 {
    expect interlock.feed(5000, "a") == stopped and interlock.state() == :closing
  }

  expect interlock.feed(5000, "a") == clock_stopped and interlock.state() == :clock_stopped_fault
  expect interlock.feed(5000, "o R") == clock_stopped
  expect interlock.feed(5001, "o") == clock_stopped
  expect interlock.feed(5002, "o R") == stopped and interlock.state() == :door_open
}

test "as many scans may have one time as were asked for, each time that the clock ticks" {
  most = each(1, 2, 1000)
  var interlock = Interlock(100ms, same_time_scans: most)
  for ms in 0..3 {
    for _ in 0..most { expect interlock.feed(ms, "o") == stopped }
  }

  expect interlock.feed(2, "o") == clock_stopped
}

test "a permit doesn't outlast an hour without scans" {
  var interlock = started_interlock()
  expect interlock.feed(30, "c") == permitted
  expect interlock.feed(3_600_030, "c") == scan_pause and interlock.permit() is none
}

test "a pause of more than a second is a latched fault, which a late scan can't clear" {
  var interlock = started_interlock()
  expect interlock.feed(1020, "c") == permitted
  expect interlock.feed(2021, "c") == scan_pause and interlock.state() == :scan_pause_fault
  for (ms, signals) in [(2030, "c R"), (2040, "o"), (3041, "o R"), (3050, "o")] {
    expect interlock.feed(ms, signals) == scan_pause
  }

  expect interlock.feed(3060, "o R") == stopped and interlock.state() == :door_open
  expect interlock.feed(3070, "c") == stopped
  expect interlock.feed(3080, "c R") == permitted
}

test "scans may be exactly the longest pause apart, and the first may come at any time" {
  longest = each(1, 30_000)
  var interlock = Interlock(100ms, longest_pause: longest * 1ms)
  expect interlock.feed(3_600_000, "o") == stopped
  expect interlock.feed(3_600_000 + longest, "o") == stopped
  expect interlock.feed(3_600_001 + 2 * longest, "o") == scan_pause
}

test "a pause stops every zone, and every door has to be opened again once it's cleared" {
  var cell = started_cell()
  cell.feed(1031, "ccc")
  expect_everywhere(cell, :scan_pause_fault)
  cell.feed(1040, "occ -R")
  expect_everywhere(cell, :scan_pause_fault)
  cell.feed(1050, "occ R-")
  expect door_states(cell) == "door_open, awaiting_open, awaiting_open"
  expect zone_states(cell) == "awaiting_open at 2, awaiting_open at 2"
  cell.feed(1060, "coc")
  cell.feed(1070, "ccc")
  cell.feed(1080, "ccc RR")
  expect zone_states(cell) == "permitted, awaiting_open at 3"
}

test "a clock fault neither hides a discrepancy nor replaces one" {
  var interlock = started_interlock()
  expect interlock.feed(0, "a") == clock_fault
  expect interlock.feed(101, "a") == discrepancy
  expect interlock.feed(0, "o R") == discrepancy
}

test "a discrepancy comes before a pause, and a late scan can't clear it" {
  var interlock = Interlock(100ms)
  for (ms, signals) in [(0, "o"), (10, "a")] { _ = interlock.feed(ms, signals) }
  for (ms, signals) in [(2000, "c"), (2010, "o"), (4000, "o R")] {
    expect interlock.feed(ms, signals) == discrepancy
  }
}

test "a pause stays reported when the time goes backward, until a discrepancy replaces it" {
  var interlock = Interlock(100ms)
  _ = interlock.feed(0, "o")
  for (ms, signals) in [(2000, "o"), (1990, "o"), (2000, "b")] {
    expect interlock.feed(ms, signals) == scan_pause
  }

  expect interlock.feed(2101, "b") == discrepancy
}

test "a scan with a bad time neither replaces nor clears another timing fault" {
  // With these limits, each of the steps raises its fault.
  steps = [(-1, clock_fault), (0, clock_stopped), (1001, scan_pause)]
  (first, fault) = steps[each(0..3)]
  (second, _) = steps[each(0..3)]
  var interlock = Interlock(100ms, same_time_scans: 1)
  _ = interlock.feed(0, "o")
  expect interlock.feed(first, "o") == fault
  expect interlock.feed(first + second, each("o", "o R")) == fault
}

test "a door that shut during a pause has to be opened before a press clears the fault" {
  press = each("c R", "o R")
  steps = [(10_000, "c"), (10_002, press), (10_003, "c"), (10_100, "c R"), (10_101, "c")]
  var pair = pair_left_open()
  expect pair.play(steps, 10_200) == "10000 scan_pause_fault"
}

test "a door that stayed open during a pause is timed afresh, from the scan after the late one" {
  (press, cleared) = each((10_005, ""), (10_006, "; 10006 door_open"))
  var pair = pair_left_open()
  expect pair.play([(10_000, "o"), (press, "o R"), (press + 1, "o")], 10_100)
    == "10000 scan_pause_fault{cleared}"
}

test "a press doesn't clear a fault of the clock once the door has shut" {
  (ms, scans, fault) = each((99, 1, "99 clock_fault"), (100, 20, "100 clock_stopped_fault"))
  var pair = pair_left_open()
  for _ in 1..scans { expect pair.play([(ms, "c")], ms) == "" }
  expect pair.play([(ms, "c")], ms) == fault
  expect pair.play([(101, "c"), (102, "c R"), (103, "c"), (200, "c R"), (201, "c")], 300) == ""
}

test "after a step back, a door's time to be fully open starts afresh" {
  var interlock = debounced_interlock()
  for ms in [100, 110] { expect interlock.feed(ms, "o") == stopped }
  for ms in [0, 1] { expect interlock.feed(ms, "o") == clock_fault }
  (ms, answer) = each((5, clock_fault), (6, stopped))
  expect interlock.feed(ms, "o R") == answer
}

test "a door that's not fully open as the cell's fault is cleared has to be opened again" {
  var cell = cell_left_open()
  _ = cell.play([(10_000, "oo"), (10_004, "oc")], 10_005)
  for ms in 10_006..=10_200 {
    cell.feed(ms, if ms == 10_006 { "oc R-" } else if ms == 10_100 { "oc -R" } else { "oc" })
    expect door_states(cell) == "door_open, awaiting_open"
    expect zone_states(cell) == "door_open at 1, awaiting_open at 2"
  }
}

test "a pause behind an interlock's discrepancy leaves no trace" {
  var interlock = debounced_interlock()
  expect interlock.play([(0, "o"), (20, "a"), (150, "o")], 200)
    == "5 door_open; 25 closing; 126 discrepancy_fault"
  expect interlock.play([(9000, "o"), (9010, "o R"), (9011, "o")], 9100) == "9010 door_open"
  expect interlock.read_log() == [
    "5ms: awaiting_open -> door_open (A open, B open, reset up)",
    "25ms: door_open -> closing (A closed, B open, reset up)",
    "126ms: closing -> discrepancy_fault (A closed, B open, reset up)",
    "9.01s: discrepancy_fault -> door_open (A open, B open, reset down)",
  ]
}
