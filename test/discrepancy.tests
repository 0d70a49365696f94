// Fault 1, for channels that disagree for too long, and how it's cleared.

import guard_door { Interlock, Scan }
import ./fixtures {
  Pair, clock_fault, debounced_interlock, discrepancy, faulted_interlock, permitted, reset_held,
  started_cell, started_interlock, stopped,
}
import ./helpers { Machine, door_states, zone_states }

test "a disagreement is a fault once it's longer than the discrepancy time" {
  var interlock = Interlock(100ms)
  _ = interlock.feed(0, each("o", "c"))
  expect interlock.feed(10, each("a", "b")) == stopped
  expect interlock.feed(110, each("a", "b")) == stopped
  expect interlock.feed(111, each("a", "b")) == discrepancy
}

test "channels that agree too late are a fault, though no scan fell in between" {
  var interlock = Interlock(100ms)
  _ = interlock.feed(0, "o")
  _ = interlock.feed(10, "a")
  expect interlock.feed(111, each("c", "c R", "o", "o R")) == discrepancy
}

test "with no discrepancy time, the channels have to move in the same instant" {
  var interlock = Interlock(0s)
  for signals in ["o", "a", "c"] { expect interlock.feed(5, signals) == stopped }
  expect interlock.feed(6, "c R") == permitted
  expect interlock.feed(7, "a") == stopped
  expect interlock.feed(8, "o") == discrepancy
}

test "the discrepancy time is exact at either end of the clock's range" {
  start = each(-30_000 * 365 * 24h, 30_000 * 365 * 24h)
  split = Scan { at: start, channel_a: :closed, channel_b: :open, reset: :up }
  var interlock = Interlock(100ms)
  expect interlock.scan(split) == stopped
  expect interlock.scan(Scan { ..split, at: start + 100ms }) == stopped
  expect interlock.scan(Scan { ..split, at: start + 100ms + 1us }) == discrepancy
}

// The code and the claims both subtract times, and a difference is clamped to the longest Duration.
test "a disagreement that's too long for a Duration is still a fault" {
  longest = Duration.from_ms(Int.max_value())
  split = Scan { at: -longest, channel_a: :closed, channel_b: :open, reset: :up }
  var interlock = Interlock(each(0s, 30s))
  expect interlock.scan(split) == stopped
  expect interlock.scan(Scan { ..split, at: longest, channel_b: :closed }) == discrepancy
}

test "a disagreement is timed by the readings that count, and cleared with the door fully open" {
  var in_time = debounced_interlock(), late = debounced_interlock()
  expect in_time.play([(0, "o"), (20, "a"), (120, "c")], 220)
    == "5 door_open; 25 closing; 125 awaiting_reset"

  steps = [
    (0, "o"),
    (20, "a"),
    (121, "c"),
    (200, "o"),
    (203, "o R"),
    (204, "o"),
    (210, "o R"),
    (211, "o"),
  ]
  expect late.play(steps, 220) == "5 door_open; 25 closing; 126 discrepancy_fault; 210 door_open"
}

test "a stuck channel is reported on time, though the clock wraps while it's stuck" {
  var interlock = started_interlock(first_scan: 4_294_967_000)
  expect interlock.feed(4_294_967_200, "a") == stopped
  expect interlock.feed(4_294_967_260, "a") == stopped
  expect interlock.feed(4, "a") == clock_fault

  // It has been stuck for 60 ms before the wrap, and 40 ms since.
  expect interlock.feed(44, "a") == clock_fault
  expect interlock.feed(45, "a") == discrepancy
}

test "a stuck channel is reported, however often the clock goes back" {
  var interlock = started_interlock()
  expect interlock.feed(100, "a") == stopped
  for ms in [0, 50, 0, 50, 0] { expect interlock.feed(ms, "a") == clock_fault }
  expect interlock.feed(1, "a") == discrepancy
}

test "each door has its own discrepancy time, and another zone's button doesn't clear its fault" {
  var cell = started_cell()
  for ms in [40, 340] { cell.feed(ms, "cca") }
  expect zone_states(cell) == "permitted, awaiting_open at 3"
  cell.feed(341, "cca")
  expect zone_states(cell) == "permitted, discrepancy_fault at 3"
  cell.feed(350, "cco R-")
  expect zone_states(cell) == "permitted, discrepancy_fault at 3"
  cell.feed(360, "cco -R")
  expect zone_states(cell) == "permitted, door_open at 3"
}

test "a discrepancy fault stays unless reset is pressed while both channels are open" {
  var interlock = faulted_interlock()
  for index, signals in ["a R", "c", "c R", "o R", "o", "c", "c R", "o"] {
    expect interlock.feed(300 + index, signals) == discrepancy
  }

  expect interlock.feed(400, "o R") == stopped
}

test "the press that clears a fault doesn't start the machine too" {
  var interlock = faulted_interlock()
  expect interlock.feed(300, "o R") == stopped
  expect interlock.feed(310, "c R") == reset_held
  expect interlock.feed(320, "c") == stopped
  expect interlock.feed(330, "c R") == permitted
}

test "a flicker puts off the clearing of a fault, but doesn't restart a disagreement's timer" {
  (press, cleared) = each((215, ""), (216, "; 216 door_open"))
  var interlock = debounced_interlock()
  steps = [(0, "a"), (50, "c"), (55, "a"), (200, "o"), (210, "c R"), (211, "o"), (press, "o R")]
  expect interlock.play(steps, 220) == "106 discrepancy_fault{cleared}"
}

test "a press doesn't clear a discrepancy once the door has shut" {
  var pair = Pair {}
  expect pair.play([(0, "o"), (20, "a"), (200, "o")], 299)
    == "5 door_open; 25 closing; 126 discrepancy_fault"
  expect pair.play([(300, "c"), (302, "c R"), (303, "c"), (400, "c R"), (401, "c")], 500) == ""
}

test "a discrepancy stops every zone that its door guards, and any of their buttons clears it" {
  var cell = started_cell()
  for ms in [40, 141] { cell.feed(ms, "caa") }
  expect zone_states(cell) == "discrepancy_fault at 2, discrepancy_fault at 2"
  expect door_states(cell) == "door_closed, discrepancy_fault, awaiting_open"
  cell.feed(150, "coo")
  expect zone_states(cell) == "discrepancy_fault at 2, discrepancy_fault at 2"
  cell.feed(160, each("coo R-", "coo -R"))
  expect zone_states(cell) == "door_open at 2, door_open at 2"
  cell.feed(170, "ccc")
  cell.feed(180, "ccc -R")
  expect zone_states(cell) == "awaiting_reset, permitted"
}

test "the cell's fault stays behind a discrepancy, and one press clears all that it can" {
  var cell = started_cell()
  cell.feed(40, "aaa")
  cell.feed(2000, "ooo")
  expect door_states(cell) == "discrepancy_fault, discrepancy_fault, discrepancy_fault"
  cell.feed(2010, "ooo R-")
  expect door_states(cell) == "door_open, door_open, discrepancy_fault"
  expect zone_states(cell) == "door_open at 1, discrepancy_fault at 3"
}

test "a discrepancy hides the cell's fault only at its own door and zones" {
  var cell = started_cell()
  for ms in [40, 141] { cell.feed(ms, "acc") }
  cell.feed(150, "")
  expect door_states(cell) == "discrepancy_fault, scan_mismatch_fault, scan_mismatch_fault"
  expect zone_states(cell) == "discrepancy_fault at 1, scan_mismatch_fault"
  cell.feed(155, "oao")
  cell.feed(160, "oao -R")
  expect door_states(cell) == "discrepancy_fault, awaiting_open, door_open"
}

test "a press that ends too long a disagreement clears only the cell's fault" {
  var cell = started_cell()
  cell.feed(0, "acc")
  cell.feed(101, "occ R-")
  expect door_states(cell) == "discrepancy_fault, awaiting_open, awaiting_open"
}
