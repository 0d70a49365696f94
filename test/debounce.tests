// Which readings count, when a door is fully open, and what a flicker does.

import guard_door { Cell, Interlock, Layout }
import ./fixtures {
  Pair, clock_fault, debounced_interlock, discrepancy, pair_left_open, permitted,
  started_debounced_cell, stopped,
}
import ./helpers { Logger, Machine, door_states, zone_states }

test "a door that bounces as it closes can be started, but only with a debounce time" {
  steps = [(0, "o"), (20, "c"), (22, "b"), (23, "c"), (40, "c R"), (41, "c")]
  var interlock = debounced_interlock()
  _ = interlock.play(steps, 60)
  expect interlock.read_log() == [
    "5ms: awaiting_open -> door_open (A open, B open, reset up)",
    "25ms: door_open -> closing (A closed, B closed, reset up)",
    "28ms: closing -> awaiting_reset (A closed, B closed, reset up)",
    "40ms: awaiting_reset -> permitted (A closed, B closed, reset down)",
  ]

  var plain = if each(true, false) { Interlock(100ms, debounce_time: 0s) } else { Interlock(100ms) }
  expect plain.play(steps, 60) == "0 door_open; 20 awaiting_reset; 22 awaiting_open"
}

// Each bit says whether one channel reads closed in one of the five scans from 20 ms on.
test "however the channels bounce for 5 ms as the door closes, a press then starts the machine" {
  for pattern in 0..1024 {
    var interlock = debounced_interlock()
    _ = interlock.play([(0, "o")], 19)
    for ms in 0..5 {
      _ = interlock.feed(20 + ms, ["o", "a", "b", "c"][(pattern >> (2 * ms)) & 3])
    }

    for ms in 25..=30 { expect interlock.feed(ms, "c") == stopped }
    expect interlock.feed(31, "c R") == permitted
  }
}

test "each door is debounced by itself" {
  var cell =
    Cell(Layout { discrepancy_times: [100ms, 100ms], zones: [[1], [2]] }, debounce_time: 5ms)
  _ = cell.play([(0, "oo"), (20, "cc"), (22, "cb"), (23, "cc")], 25)
  expect door_states(cell) == "door_closed, closing"
  cell.feed(26, "cc RR")
  expect zone_states(cell) == "permitted, closing at 2"
  _ = cell.play([(27, "cc")], 28)
  expect zone_states(cell) == "permitted, awaiting_reset"
  cell.feed(29, "cc")
  cell.feed(30, "cc -R")
  expect zone_states(cell) == "permitted, permitted"
}

test "a reading is timed from the first scan that shows it, however late that comes" {
  var interlock = debounced_interlock()
  for (ms, signals) in [(0, "c"), (500, "o"), (504, "o")] { _ = interlock.feed(ms, signals) }
  expect interlock.state() == :awaiting_open
  expect interlock.feed(505, "o") == stopped and interlock.state() == :door_open
}

test "a step back counts as no time toward the debounce time, and takes none away" {
  var interlock = debounced_interlock()
  for ms in [100, 103] { expect interlock.feed(ms, "a") == stopped }
  expect interlock.feed(0, "a") == clock_fault
  (ms, answer) = each((1, clock_fault), (2, discrepancy))
  expect interlock.feed(ms, "a") == clock_fault

  // If B came to count as open, it does so until it has read closed, which takes too long here.
  expect interlock.feed(3, "c") == clock_fault
  expect interlock.feed(103, "c") == answer
}

test "a door has been opened only if it read open for the whole debounce time" {
  (closes, changes) = each((15, ""), (16, "15 door_open; 21 awaiting_reset; 30 permitted"))
  var interlock = debounced_interlock()
  expect interlock.play([(0, "c"), (10, "o"), (closes, "c"), (30, "c R"), (31, "c")], 60) == changes
  expect interlock.read_log().is_empty() == changes.is_empty()
}

test "flickers don't add up to an opening" {
  var interlock = debounced_interlock()
  expect interlock.play([(0, "o"), (5, "c"), (6, "o"), (11, "c"), (12, "o"), (17, "c")], 60) == ""
}

test "a flicker doesn't join two openings that overlapped for less than the debounce time" {
  // A reads open from 10 ms on, and B from 20 to 29.
  (overlap, changes) = each(
    ([(20, "a"), (22, "o"), (23, "a")][..], ""),
    ([(20, "o"), (25, "a")][..], ""),
    ([(20, "o"), (26, "a")][..], "25 door_open; 31 closing; 35 awaiting_reset; 50 permitted"),
  )

  var pair = Pair {}
  steps = [(0, "c"), (10, "b")] + overlap + [(30, "c"), (50, "c R"), (51, "c")]
  expect pair.play(steps, 100) == changes
  expect (pair.interlock.take_log_entry() is none) == changes.is_empty()
  expect (pair.cell.take_log_entry() is none) == changes.is_empty()
}

test "a closing door that opens again is only `door_open` once it's fully open" {
  var pair = pair_left_open()
  expect pair.play([(101, "a"), (110, "o"), (113, "b"), (114, "o")], 130)
    == "106 closing; 115 awaiting_open; 119 door_open"
}

test "a flicker at an open door leaves it `door_open`" {
  steps = [(101, each("a", "b", "c")), (102, "o"), (103, "c"), (120, "c R"), (121, "c")]
  var pair = pair_left_open()
  expect pair.play(steps, 130) == "108 awaiting_reset; 120 permitted"
}

test "a closed door has to be opened again only if a channel comes to count as open" {
  var brief = debounced_interlock(), long = debounced_interlock()
  expect brief.play([(0, "o"), (20, "c"), (30, "a"), (32, "c"), (40, "c R"), (41, "c")], 60)
    == "5 door_open; 25 awaiting_reset; 40 permitted"
  expect long.play([(0, "o"), (20, "c"), (30, "a"), (36, "c"), (50, "c R"), (51, "c")], 200)
    == "5 door_open; 25 awaiting_reset; 35 awaiting_open"
}

test "a flicker stops a running machine in that scan, and only a new press starts it again" {
  flicker = each("o", "a", "b")
  var interlock = debounced_interlock()
  steps = [(0, "o"), (20, "c"), (30, "c R"), (31, "c"), (40, flicker), (41, "c"), (60, "c R")]
  expect interlock.play(steps, 70)
    == "5 door_open; 25 awaiting_reset; 30 permitted; 40 awaiting_reset; 60 permitted"
}

test "a door that opens stops the machine before it counts as open" {
  var interlock = Interlock(100ms, debounce_time: 50ms)
  expect interlock.play([(0, "o"), (60, "c"), (120, "c R"), (121, "c"), (130, "o")], 200)
    == "50 door_open; 110 awaiting_reset; 120 permitted; 130 awaiting_reset; 180 door_open"
}

test "a flicker stops just its door's zones, which then need only a new press" {
  (doors, zones) = each(
    ("acc", "awaiting_reset, permitted"),
    ("cbc", "awaiting_reset, awaiting_reset"),
    ("cco", "permitted, awaiting_reset"),
  )

  var cell = started_debounced_cell()
  cell.feed(40, doors)
  expect zone_states(cell) == zones and door_states(cell) == "door_closed, door_closed, door_closed"
  _ = cell.play([(41, "ccc")], 59)
  expect zone_states(cell) == zones
  cell.feed(60, "ccc RR")
  expect zone_states(cell) == "permitted, permitted"
}

test "a channel that bounces as it closes counts later, which can bring the other within the time" {
  var steady = Pair {}, bouncing = Pair {}
  rest = [(121, "c"), (150, "c R"), (151, "c")]
  expect steady.play([(0, "o"), (20, "a")] + rest, 300)
    == "5 door_open; 25 closing; 126 discrepancy_fault"
  expect bouncing.play([(0, "o"), (20, "a"), (22, "o"), (23, "a")] + rest, 300)
    == "5 door_open; 28 closing; 126 awaiting_reset; 150 permitted"
}
