// What the logs record, and what they do when they're full.

import guard_door { Button, Cell, Change, Channel, Interlock, Layout, Scan }
import ./fixtures {
  debounced_interlock, faulted_interlock, permitted, started_cell, started_debounced_cell,
  three_doors,
}
import ./helpers { Logger, Machine, door_states }

test "the log gives each change of state once, with the scan that caused it" {
  var interlock = faulted_interlock()
  _ = interlock.feed(300, "a")
  expect interlock.read_log() == [
    "0s: awaiting_open -> door_open (A open, B open, reset up)",
    "10ms: door_open -> awaiting_reset (A closed, B closed, reset up)",
    "20ms: awaiting_reset -> permitted (A closed, B closed, reset down)",
    "100ms: permitted -> awaiting_open (A closed, B open, reset up)",
    "201ms: awaiting_open -> discrepancy_fault (A closed, B open, reset up)",
  ]

  expect interlock.read_log().is_empty()
}

// Small steps in time, so that runs get through the sequence as well as into each fault.
type Tick = Int where -1 <= it <= 6

test "the log has every change of state" (steps: List<(Tick, Channel, Channel, Button)>) {
  var interlock = Interlock(8ms, log_capacity: 1), at = 0s
  for (tick, channel_a, channel_b, reset) in steps {
    at += tick * 1ms
    scan = Scan { at, channel_a, channel_b, reset }
    before = interlock.state()
    _ = interlock.scan(scan)
    after = interlock.state()
    if after != before {
      expect interlock.take_log_entry() == :change(Change { scan, before, after })
    }

    expect interlock.take_log_entry() is none
  }
}

test "the log has the channels as they were read, and not as they count" {
  var interlock = debounced_interlock()
  _ = interlock.play([(0, "o"), (20, "a"), (25, "c"), (26, "a")], 40)
  expect interlock.read_log()[1] == "25ms: door_open -> closing (A closed, B closed, reset up)"
}

test "the log gives each scan's doors and then its zones, and says when it has lost some" {
  capacity = each(5, 2)
  var cell = started_cell(Cell(three_doors, log_capacity: capacity))
  for (ms, signals) in [(40, "occ"), (50, "ccc"), (60, "ccc -R"), (70, "ccc R-")] {
    cell.feed(ms, signals)
  }

  all: List<Text> = [
    "40ms: door 1: door_closed -> door_open (A open, B open)",
    "40ms: zone 1: permitted -> door_open at door 1 (reset up)",
    "50ms: door 1: door_open -> door_closed (A closed, B closed)",
    "50ms: zone 1: door_open -> awaiting_reset (reset up)",
    "70ms: zone 1: awaiting_reset -> permitted (reset down)",
  ]

  newest: List<Text> = ["(older changes were overwritten)", all[3], all[4]]
  expect cell.read_log() == if capacity == 5 { all } else { newest }
}

test "a zone that only names another door is logged" {
  var cell = started_cell()
  cell.feed(40, "coo")
  _ = cell.read_log()
  cell.feed(50, "cco")
  expect cell.read_log() == [
    "50ms: door 2: door_open -> door_closed (A closed, B closed)",
    "50ms: zone 1: door_open -> awaiting_reset (reset up)",
    "50ms: zone 2: door_open -> door_open at door 3 (reset up)",
  ]
}

test "the log has no channels or buttons from a scan that doesn't fit" {
  var cell = started_cell()
  cell.feed(40, "acc")
  expect cell.read_log()[0] == "40ms: door 1: door_closed -> awaiting_open (A closed, B open)"
  cell.feed(9000, "cc")
  expect cell.read_log() == [
    "9s: door 1: awaiting_open -> scan_mismatch_fault",
    "9s: door 2: door_closed -> scan_mismatch_fault",
    "9s: door 3: door_closed -> scan_mismatch_fault",
    "9s: zone 1: awaiting_open -> scan_mismatch_fault",
    "9s: zone 2: permitted -> scan_mismatch_fault",
  ]
}

test "a door that opens stops its zone at once, and is logged as it reads when it counts as open" {
  var cell = started_debounced_cell()
  _ = cell.play([(40, "acc"), (41, "occ")], 46)
  expect cell.read_log() == [
    "40ms: door 1: still door_closed (A closed, B open)",
    "40ms: zone 1: permitted -> awaiting_reset (reset up)",
    "45ms: door 1: door_closed -> awaiting_open (A open, B open)",
    "45ms: zone 1: awaiting_reset -> awaiting_open at door 1 (reset up)",
    "46ms: door 1: awaiting_open -> door_open (A open, B open)",
    "46ms: zone 1: awaiting_open -> door_open at door 1 (reset up)",
  ]
}

test "the log says which door's flicker stopped the machine" {
  capacity = each(256, 3, 2)
  layout = Layout { discrepancy_times: [100ms, 100ms, 100ms], zones: [[1, 2, 3], [3]] }
  var cell = Cell(layout, log_capacity: capacity, debounce_time: 5ms)
  _ = cell.play([(0, "ooo"), (20, "ccc"), (50, "ccc RR")], 50)
  _ = cell.read_log()
  for ms in 51..=400 {
    cell.feed(ms, if ms is 200 | 201 | 300 { "ccb" } else { "ccc" })
    expect door_states(cell) == "door_closed, door_closed, door_closed"
  }

  expect cell.read_log() == [
    if capacity == 2 {
      "(older changes were overwritten)"
    } else {
      "200ms: door 3: still door_closed (A open, B closed)"
    },
    "200ms: zone 1: permitted -> awaiting_reset (reset up)",
    "200ms: zone 2: permitted -> awaiting_reset (reset up)",
  ]
}

test "each door that reads open as its zone stops is logged, in order among the others" {
  var cell = started_debounced_cell()
  _ = cell.play([(40, "acc")], 44)
  _ = cell.read_log()
  cell.feed(45, "aob")
  expect cell.read_log() == [
    "45ms: door 1: door_closed -> awaiting_open (A closed, B open)",
    "45ms: door 2: still door_closed (A open, B open)",
    "45ms: door 3: still door_closed (A open, B closed)",
    "45ms: zone 1: awaiting_reset -> awaiting_open at door 1 (reset up)",
    "45ms: zone 2: permitted -> awaiting_reset (reset up)",
  ]
}

test "a door isn't logged for a stop in a zone that it doesn't guard" {
  var cell = started_debounced_cell()
  cell.feed(40, "acc")
  _ = cell.read_log()
  cell.feed(41, "aca")
  expect cell.read_log() == [
    "41ms: door 3: still door_closed (A closed, B open)",
    "41ms: zone 2: permitted -> awaiting_reset (reset up)",
  ]
}

test "a full log keeps the newest changes, says that it lost some, and stops nothing" {
  var interlock = Interlock(100ms, log_capacity: 1)
  for (ms, signals) in [(0, "o"), (10, "c")] { _ = interlock.feed(ms, signals) }
  expect interlock.feed(20, "c R") == permitted
  expect interlock.read_log() == [
    "(older changes were overwritten)",
    "20ms: awaiting_reset -> permitted (A closed, B closed, reset down)",
  ]
}

// Opens and closes the door once a millisecond, which changes the state in every scan.
fn Interlock.swing_door(edit self, scans: Int) {
  for ms in 0..scans {
    _ = @feed(ms, if ms % 2 == 0 { "o" } else { "c" })
  }
}

// Empties the log, and returns the time of each change in milliseconds, or none for a gap.
fn Interlock.read_log_times(edit self) -> List<Int?> {
  var times = List<Int?>()
  while @take_log_entry() is some(entry) {
    times.push(if entry is :change(change) { change.scan.at.ms() } else { none })
  }

  times
}

// Expects a new interlock's log to hold `capacity` changes, and then lose one for each extra scan.
fn expect_capacity(edit interlock: Interlock, capacity: Int, extra_scans: Int) {
  interlock.swing_door(capacity + extra_scans)
  var expected = List<Int?>()
  if extra_scans > 0 { expected.push(none) }
  for ms in extra_scans..capacity + extra_scans { expected.push(ms) }
  expect interlock.read_log_times() == expected
}

test "the log holds exactly as many changes as were asked for" {
  capacity = each(1, 2, 17, 255, 257, 70_000)
  var interlock = Interlock(100ms, log_capacity: capacity)
  expect_capacity(edit interlock, capacity, extra_scans: each(0, 1, 2 * capacity + 1))
}

test "the log holds 256 changes by default" {
  var interlock = Interlock(100ms)
  expect_capacity(edit interlock, 256, extra_scans: each(0, 1))
}

test "a cell's log holds 256 changes by default" {
  var cell = started_cell()
  for ms in 40..168 {
    cell.feed(ms, if ms % 2 == 0 { "occ" } else { "ccc" })
  }

  is_overfull = each(false, true)
  if is_overfull { cell.feed(170, "ccc R-") }
  lines = cell.read_log()
  expect lines.size == if is_overfull { 257 } else { 256 }
  expect lines.has("(older changes were overwritten)") == is_overfull
}

test "the log prints each time exactly, even one that's negative or under a millisecond" {
  closed = Scan { at: 1us, channel_a: :closed, channel_b: :closed, reset: :up }
  var interlock = Interlock(100ms)
  for scan in [
    Scan { at: -1500us, channel_a: :open, channel_b: :open, reset: :up },
    closed,
    Scan { ..closed, at: 1s, reset: :down },
    Scan { ..closed, at: 90s },
  ] {
    _ = interlock.scan(scan)
  }

  expect interlock.read_log() == [
    "-1.5ms: awaiting_open -> door_open (A open, B open, reset up)",
    "0.001ms: door_open -> awaiting_reset (A closed, B closed, reset up)",
    "1s: awaiting_reset -> permitted (A closed, B closed, reset down)",
    "90s: permitted -> scan_pause_fault (A closed, B closed, reset up)",
  ]
}
