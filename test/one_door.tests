// Runs that have to go the same way for an interlock, and for a cell of one door and one zone.

import guard_door { Cell, Interlock, Layout }
import ./helpers { Machine }

// An interlock, and a cell of one door and one zone, which have to go through every run alike.
unique type Pair {
  interlock: Interlock = Interlock(100ms, debounce_time: 5ms),
  cell: Cell = Cell(Layout { discrepancy_times: [100ms], zones: [[1]] }, debounce_time: 5ms),
}

Pair is Machine {
  fn feed(edit self, ms: Int, signals: Str) -> () {
    answer = @interlock.feed(ms, signals)
    @cell.feed(ms, signals)
    expect @cell.zone_state(1)?.state == @interlock.state()
    expect (@cell.permit(1) is not none) == answer.is_permitted
  }

  fn shown(self) -> Text { @interlock.shown() }
}

// Has permitted motion since 50 ms, with its latest scan at 999 ms.
fn started_pair() -> Pair {
  var pair = Pair {}
  expect pair.play([(0, "o"), (20, "c"), (50, "c R"), (51, "c")], 999)
    == "5 door_open; 25 awaiting_reset; 50 permitted"
  pair
}

// A step for every millisecond from `first` to `last`.
fn each_ms(first: Int, last: Int, signals_at: fn(Int) -> Str) -> List<(Int, Str)> {
  List.filled_by(last - first + 1, index => (first + index, signals_at(first + index)))
}

test "a chattering channel doesn't hide a welded one" {
  welded = each("b", "a")
  chatter =
    each_ms(1000, 9999, ms => if ms == 5000 { "c R" } else if ms % 5 == 0 { "c" } else { welded })
  var pair = started_pair()
  expect pair.play(chatter, 9999) == "1001 awaiting_reset; 1107 discrepancy_fault"
  expect pair.play([(10_000, "c"), (11_000, "c R"), (11_001, "c")], 11_100) == ""
}

test "a spell may last exactly the discrepancy time plus the debounce time" {
  chatter = each_ms(1000, 1106, ms => if ms % 5 == 0 { "c" } else { "b" })
  var pair = started_pair()
  expect pair.play(chatter, 1106) == "1001 awaiting_reset"
  expect pair.play([(1107, "c"), (2000, "c R"), (2001, "c")], 2100) == "2000 permitted"
}

test "flickers add up unless the channels read alike for the debounce time in between" {
  (closed_scans, fault, start) =
    each((6, "", "3000 permitted"), (5, "; 1108 discrepancy_fault", ""))
  chatter = each_ms(1000, 1999, ms => if (ms - 1000) % (4 + closed_scans) < 4 { "b" } else { "c" })
  var pair = started_pair()
  expect pair.play(chatter, 1999) == "1000 awaiting_reset{fault}"
  expect pair.play([(2000, "c"), (3000, "c R"), (3001, "c")], 3100) == start
}

test "a spell is timed on through a step back, and its fault replaces the clock's" {
  var pair = started_pair()
  expect pair.play(each_ms(1000, 1060, ms => if ms % 2 == 0 { "b" } else { "c" }), 1060)
    == "1000 awaiting_reset"

  // It has lasted 60 ms by the step back, which counts as no time.
  expect pair.play(each_ms(0, 60, ms => if ms % 2 == 0 { "b" } else { "c" }), 60)
    == "0 clock_fault; 46 discrepancy_fault"
}

// The door was open until 100 ms, and the next scan is yet to come.
fn pair_left_open() -> Pair {
  var pair = Pair {}
  expect pair.play([(0, "o")], 100) == "5 door_open"
  pair
}

test "a door that shut during a pause has to be opened before a press clears the fault" {
  press = each("c R", "o R")
  steps = [(10_000, "c"), (10_002, press), (10_003, "c"), (10_100, "c R"), (10_101, "c")]
  var pair = pair_left_open()
  expect pair.play(steps, 10_200) == "10000 scan_pause_fault"
}

test "a door that stayed open during a pause is timed afresh, from the scan after the late one" {
  (press, cleared) = each((10_005, ""), (10_006, "; 10006 door_open"))
  var pair = pair_left_open()
  expect pair.play([(10_000, "o"), (press, "o R"), (press + 1, "o")], 10_100)
    == "10000 scan_pause_fault{cleared}"
}

test "a press doesn't clear a discrepancy once the door has shut" {
  var pair = Pair {}
  expect pair.play([(0, "o"), (20, "a"), (200, "o")], 299)
    == "5 door_open; 25 closing; 126 discrepancy_fault"
  expect pair.play([(300, "c"), (302, "c R"), (303, "c"), (400, "c R"), (401, "c")], 500) == ""
}

test "a press doesn't clear a fault of the clock once the door has shut" {
  (ms, scans, fault) = each((99, 1, "99 clock_fault"), (100, 20, "100 clock_stopped_fault"))
  var pair = pair_left_open()
  for _ in 1..scans { expect pair.play([(ms, "c")], ms) == "" }
  expect pair.play([(ms, "c")], ms) == fault
  expect pair.play([(101, "c"), (102, "c R"), (103, "c"), (200, "c R"), (201, "c")], 300) == ""
}

test "a flicker doesn't join two openings that overlapped for less than the debounce time" {
  // A reads open from 10 ms on, and B from 20 to 29.
  (overlap, changes) = each(
    ([(20, "a"), (22, "o"), (23, "a")][..], ""),
    ([(20, "o"), (25, "a")][..], ""),
    ([(20, "o"), (26, "a")][..], "25 door_open; 31 closing; 35 awaiting_reset; 50 permitted"),
  )

  var pair = Pair {}
  steps = [(0, "c"), (10, "b")] + overlap + [(30, "c"), (50, "c R"), (51, "c")]
  expect pair.play(steps, 100) == changes
  expect (pair.interlock.take_log_entry() is none) == changes.is_empty()
  expect (pair.cell.take_log_entry() is none) == changes.is_empty()
}

test "a closing door that opens again is only `door_open` once it's fully open" {
  var pair = pair_left_open()
  expect pair.play([(101, "a"), (110, "o"), (113, "b"), (114, "o")], 130)
    == "106 closing; 115 awaiting_open; 119 door_open"
}

test "a flicker at an open door leaves it `door_open`" {
  steps = [(101, each("a", "b", "c")), (102, "o"), (103, "c"), (120, "c R"), (121, "c")]
  var pair = pair_left_open()
  expect pair.play(steps, 130) == "108 awaiting_reset; 120 permitted"
}
