// Fault 2, for a button that's down too early or for too long.

import guard_door { Cell, Interlock, Layout }
import ./fixtures {
  clock_fault, debounced_interlock, discrepancy, one_door, permitted, reset_held, started_cell,
  started_debounced_cell, started_interlock, stopped, three_doors,
}
import ./helpers { Logger, Machine, zone_states }

test "a reset that's down as the door closes is held until it's released" {
  var interlock = Interlock(100ms)
  _ = interlock.feed(0, each("o", "o R"))
  for ms in 10..=60_000 by 10 { expect interlock.feed(ms, "c R") == reset_held }
  expect interlock.feed(60_010, "c") == stopped
  expect interlock.feed(60_020, "c R") == permitted
}

test "a button that's down as the last of its zone's doors closes is held" {
  var cell = started_cell()
  cell.feed(40, "coo")
  expect zone_states(cell) == "door_open at 2, door_open at 2"
  cell.feed(50, "cco")
  expect zone_states(cell) == "awaiting_reset, door_open at 3"
  cell.feed(60, each("cco RR", "cco R-"))
  expect zone_states(cell) == "permitted, door_open at 3"
  cell.feed(70, "ccc -R")
  expect zone_states(cell) == "permitted, reset_held"
  cell.feed(80, "ccc")
  expect zone_states(cell) == "permitted, awaiting_reset"
  cell.feed(90, "ccc -R")
  expect zone_states(cell) == "permitted, permitted"
}

test "a press that begins before the door counts as closed is held" {
  var interlock = debounced_interlock()
  expect interlock.play([(0, "o"), (20, "c"), (24, "c R"), (27, "c")], 60)
    == "5 door_open; 25 reset_held; 27 awaiting_reset"
}

test "a button that's down in a flicker is held, and starts nothing when the flicker ends" {
  (signals, start) = each(("c", ""), ("c R", "30 permitted; "))
  var interlock = debounced_interlock()
  steps = [(0, "o"), (20, "c"), (30, signals), (35, "a R"), (36, "c R"), (50, "c"), (60, "c R")]
  expect interlock.play(steps, 70)
    == "5 door_open; 25 awaiting_reset; {start}35 reset_held; 50 awaiting_reset; 60 permitted"
}

test "a press in a flicker at one of a zone's doors is held" {
  var cell = started_debounced_cell()
  _ = cell.play([(40, "cac"), (41, "acc RR"), (42, "ccc RR")], 50)
  expect zone_states(cell) == "reset_held, permitted"
}

test "a button that sticks as it starts the machine is found when the door next closes" {
  var interlock = started_interlock()
  for ms in 30..=4000 by 10 { expect interlock.feed(ms, "c R") == permitted }
  expect interlock.feed(4010, "o R") == stopped
  expect interlock.feed(4020, "c R") == reset_held
}

test "a button that sticks as it starts the machine doesn't let it run for an hour" {
  var interlock = started_interlock()
  for ms in 30..3_600_000 by 10 { _ = interlock.feed(ms, "c R") }
  expect interlock.feed(3_600_000, "c R") == reset_held and interlock.permit() is none
}

test "a press of more than 5 s stops the machine, which then waits for a new press" {
  var interlock = started_interlock()
  for ms in 30..=5020 by 10 { expect interlock.feed(ms, "c R") == permitted }
  expect interlock.feed(5030, "c R") == reset_held and interlock.state() == :reset_held
  expect interlock.permit() is none
  expect interlock.feed(5040, "c") == stopped and interlock.state() == :awaiting_reset
  expect interlock.feed(5050, "c R") == permitted
}

test "an overlong press stops only its own zone, which then waits for a new press" {
  var cell = started_cell(Cell(three_doors, longest_press: 200ms))
  for ms in [40, 240] { cell.feed(ms, "ccc -R") }
  expect zone_states(cell) == "permitted, permitted"
  cell.feed(241, "ccc -R")
  expect zone_states(cell) == "permitted, reset_held"
  cell.feed(250, "ccc")
  expect zone_states(cell) == "permitted, awaiting_reset"
}

test "a press is timed from power-up, and its release doesn't stand in for opening the door" {
  var interlock = Interlock(100ms, longest_press: 200ms)
  for ms in [0, 200] {
    expect interlock.feed(ms, "c R") == stopped and interlock.state() == :awaiting_open
  }

  expect interlock.feed(201, "c R") == reset_held
  expect interlock.feed(210, "c") == stopped and interlock.state() == :awaiting_open
  expect interlock.feed(220, "c R") == stopped
}

// An interlock whose door began to close at 310 ms, behind a press that was already too long.
fn closing_with_stuck_reset() -> Interlock {
  var interlock = Interlock(100ms, longest_press: 200ms)
  expect interlock.feed(0, "o R") == stopped and interlock.state() == :door_open
  expect interlock.feed(300, "o R") == reset_held
  expect interlock.feed(310, "a R") == reset_held
  interlock
}

test "the door is followed behind an overlong press, and the log has only what was reported" {
  var interlock = closing_with_stuck_reset()
  expect interlock.feed(350, "c R") == reset_held
  expect interlock.feed(360, "c") == stopped and interlock.state() == :awaiting_reset
  expect interlock.feed(370, "c R") == permitted
  expect interlock.read_log() == [
    "0s: awaiting_open -> door_open (A open, B open, reset down)",
    "300ms: door_open -> reset_held (A open, B open, reset down)",
    "360ms: reset_held -> awaiting_reset (A closed, B closed, reset up)",
    "370ms: awaiting_reset -> permitted (A closed, B closed, reset down)",
  ]
}

test "a latched fault comes before an overlong press" {
  var interlock = closing_with_stuck_reset()
  (ms, fault) = each((411, discrepancy), (309, clock_fault))
  expect interlock.feed(ms, "c R") == fault
}

test "a release shows `door_open` in a flicker, if the door was fully open behind the press" {
  var interlock = Interlock(100ms, longest_press: 200ms, debounce_time: 5ms)
  _ = interlock.play([(0, "o R"), (300, "a"), (301, "o")], 400)
  expect interlock.read_log() == [
    "5ms: awaiting_open -> door_open (A open, B open, reset down)",
    "201ms: door_open -> reset_held (A open, B open, reset down)",
    "300ms: reset_held -> door_open (A closed, B open, reset up)",
  ]
}

test "a stuck button doesn't keep another zone's from clearing a fault, and is still held after" {
  var cell =
    Cell(Layout { ..one_door, zones: [[1], [1]] }, longest_press: 200ms, debounce_time: 5ms)
  expect cell.play([(0, "o R-")], 299)
    == "5 door_open at 1, door_open at 1; 201 reset_held, door_open at 1"
  expect cell.play([(300, "oo R-"), (301, "o R-")], 309)
    == "300 scan_mismatch_fault, scan_mismatch_fault"
  expect cell.play([(310, "o RR"), (311, "o R-"), (400, "o")], 500)
    == "310 reset_held, door_open at 1; 400 door_open at 1, door_open at 1"
}
