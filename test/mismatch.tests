// Fault 6, for a scan that doesn't fit its cell, and what such a scan does to the timers.

import guard_door { Cell, Layout, State }
import ./fixtures {
  cell_left_open, expect_everywhere, one_door, started_cell, started_debounced_cell,
}
import ./helpers { Machine, door_states, zone_states }

test "a scan that doesn't fit is a latched fault, and its time is ignored" {
  var cell = started_cell()

  // The last of these has no doors and no buttons.
  cell.feed(9000, each("cc --", "cccc --", "ccc -", "ccc ---", " "))
  expect_everywhere(cell, :scan_mismatch_fault)
  cell.feed(50, "ccc R-")
  expect_everywhere(cell, :scan_mismatch_fault)
  cell.feed(60, "ooo")
  cell.feed(70, "ooo -R")
  expect zone_states(cell) == "door_open at 1, door_open at 2"
}

test "a scan that doesn't fit neither replaces a fault, clears it, nor releases a button" {
  var cell = started_cell()
  cell.feed(29, "ooo R-")
  cell.feed(40, "oooo -R")
  cell.feed(50, "ooo R-")
  expect_everywhere(cell, :clock_fault)
  cell.feed(60, "oooo RR")
  cell.feed(70, "ooo RR")
  expect_everywhere(cell, :clock_fault)
  cell.feed(80, "ooo R-")
  cell.feed(90, "ooo RR")
  expect door_states(cell) == "door_open, door_open, door_open"
}

test "doors that shut during scans that didn't fit have to be opened before a press clears that" {
  var cell = cell_left_open()
  steps = [(101, "o"), (500, "cc"), (502, "cc R-"), (503, "cc"), (600, "cc RR"), (601, "cc")]
  expect cell.play(steps, 700) == "101 scan_mismatch_fault, scan_mismatch_fault"
}

test "a button that's held through scans that don't fit clears nothing" {
  var cell = Cell(one_door)
  steps = [(0, "o"), (100, "oo"), (101, "oo R"), (900, "o R"), (951, "o"), (960, "o R"), (961, "o")]
  expect cell.play(steps, 1000) == "0 door_open at 1; 100 scan_mismatch_fault; 960 door_open at 1"
}

test "a button that goes down in a scan that doesn't fit clears no discrepancy" {
  var cell = Cell(one_door)
  for ms in [0, 101] { cell.feed(ms, "a") }
  for signals in ["oo R", "o R"] { cell.feed(110, signals) }
  expect zone_states(cell) == "discrepancy_fault at 1"
}

test "a press is timed from the first scan that fits and shows it, and on through any that don't" {
  (earlier, state) = each(("o", "door_open at 1"), ("o -R", "reset_held"))
  var cell = Cell(Layout { ..one_door, zones: [[1], [1]] }, longest_press: 200ms)
  cell.feed(0, earlier)
  cell.feed(50, "oo -R")
  cell.feed(100, "o -R")
  cell.feed(300, "o RR")
  expect zone_states(cell) == "door_open at 1, {state}"
  cell.feed(301, "o -R")
  expect zone_states(cell) == "door_open at 1, reset_held"
}

test "a scan that doesn't fit neither breaks a reading's run nor adds to its time" {
  var cell = started_debounced_cell()
  cell.feed(40, "acc")
  cell.feed(9000, "cc")
  (ms, state) = each((44, State.scan_mismatch_fault), (45, State.discrepancy_fault))
  cell.feed(ms, "acc")

  // If B came to count as open, it does so until it has read closed, which takes too long here.
  for later in [46, 146] { cell.feed(later, "ccc") }
  expect cell.door_state(1) == state
}

test "after a scan that doesn't fit, a door's time to be fully open starts afresh" {
  var cell = started_debounced_cell()
  _ = cell.play([(40, "occ"), (51, "cc"), (52, "occ")], 52)
  (ms, state) = each((56, State.scan_mismatch_fault), (57, State.door_open))
  cell.feed(ms, "occ R-")
  expect cell.door_state(1) == state
}

test "a scan that comes too long after the last one that fit is no part of a full opening" {
  (press, cleared) = each((1205, ""), (1206, "; 1206 door_open at 1"))
  var cell = Cell(one_door, debounce_time: 5ms)
  expect cell.play([(0, "o"), (101, "oo"), (1200, "o"), (press, "o R"), (press + 1, "o")], 1300)
    == "5 door_open at 1; 101 scan_mismatch_fault{cleared}"
}

test "the first scan that fits is never late, even after one that didn't fit" {
  var cell = Cell(one_door, debounce_time: 5ms)
  expect cell.play([(0, "")], 0) == "0 scan_mismatch_fault"
  expect cell.play([(60_000, "o"), (60_005, "o R"), (60_006, "o")], 60_100)
    == "60005 door_open at 1"
}
