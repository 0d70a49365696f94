// Runs that have to go the same way for an interlock, and for a cell of one door and one zone.

import guard_door { Cell, CellScan, Channels, Interlock, Layout, Scan }

unique type Pair {
  interlock: Interlock = Interlock(100ms, debounce_time: 5ms),
  cell: Cell = Cell(Layout { discrepancy_times: [100ms], zones: [[1]] }, debounce_time: 5ms),
  // Each new state, and when it came.
  changes: List<Text> = [],
}

// Feeds both one scan, and expects them to agree. `signals` has A or B for each channel that's
// closed, and R if reset is down.
fn Pair.feed(edit self, ms: Int, signals: Str) {
  scan = Scan {
    at: ms * 1ms,
    channel_a: if signals.has('A') { :closed } else { :open },
    channel_b: if signals.has('B') { :closed } else { :open },
    reset: if signals.has('R') { :down } else { :up },
  }

  before = @interlock.state()
  _ = @interlock.scan(scan)
  channels = Channels { channel_a: scan.channel_a, channel_b: scan.channel_b }
  @cell.scan(CellScan { at: scan.at, doors: [channels], resets: [scan.reset] })
  state = @interlock.state()
  expect @cell.zone_state(1)?.state == state
  expect (@interlock.permit() is not none) == (state is :permitted)
  expect (@cell.permit(1) is not none) == (state is :permitted)
  if state != before { @changes.push("{ms} {state.name}") }
}

// Feeds a scan at every millisecond from `first` to `last`, with reset down just at `presses`.
fn Pair.hold(edit self, first: Int, last: Int, channels: Str, presses: [Int] = []) {
  for ms in first..=last {
    @feed(ms, if presses.has(ms) { "{channels}R" } else { channels })
  }
}

// The changes of state since this was last called.
fn Pair.take_changes(edit self) -> Text { replace(edit @changes, []).join(", ") }

// Has permitted motion since 50 ms, with its latest scan at 999 ms.
fn started() -> Pair {
  var pair = Pair {}
  pair.hold(0, 19, "")
  pair.hold(20, 999, "AB", presses: [50])
  expect pair.take_changes() == "5 door_open, 25 awaiting_reset, 50 permitted"
  pair
}

test "a chattering channel doesn't hide a welded one" {
  welded = each("B", "A")
  var pair = started()
  pair.feed(1000, "AB")
  for ms in 1001..=9999 {
    pair.hold(ms, ms, if ms % 5 == 0 { "AB" } else { welded }, presses: [5000])
  }

  pair.hold(10_000, 11_100, "AB", presses: [11_000])
  expect pair.take_changes() == "1001 awaiting_reset, 1107 discrepancy_fault"
}

test "a spell may last exactly the discrepancy time plus the debounce time" {
  var pair = started()
  for ms in 1000..=1106 {
    pair.feed(ms, if ms % 5 == 0 { "AB" } else { "B" })
  }

  pair.hold(1107, 2100, "AB", presses: [2000])
  expect pair.take_changes() == "1001 awaiting_reset, 2000 permitted"
}

test "flickers add up unless the channels read alike for the debounce time in between" {
  (closed_scans, outcome) = each((6, "3000 permitted"), (5, "1108 discrepancy_fault"))
  var pair = started()
  for ms in 1000..=1999 {
    pair.feed(ms, if (ms - 1000) % (4 + closed_scans) < 4 { "B" } else { "AB" })
  }

  pair.hold(2000, 3100, "AB", presses: [3000])
  expect pair.take_changes() == "1000 awaiting_reset, {outcome}"
}

test "a spell is timed on through a step back, and its fault replaces the clock's" {
  var pair = started()
  for ms in 1000..=1060 {
    pair.feed(ms, if ms % 2 == 0 { "B" } else { "AB" })
  }

  // It has lasted 60 ms by the step back, which counts as no time.
  for ms in 0..=60 {
    pair.feed(ms, if ms % 2 == 0 { "B" } else { "AB" })
  }

  expect pair.take_changes() == "1000 awaiting_reset, 0 clock_fault, 46 discrepancy_fault"
}

// The door was open until 100 ms, and the next scan is yet to come.
fn left_open() -> Pair {
  var pair = Pair {}
  pair.hold(0, 100, "")
  expect pair.take_changes() == "5 door_open"
  pair
}

test "a door that shut during a pause has to be opened before a press clears the fault" {
  var pair = left_open()
  pair.hold(10_000, 10_001, "AB")
  pair.feed(10_002, each("ABR", "R"))
  pair.hold(10_003, 10_200, "AB", presses: [10_100])
  expect pair.take_changes() == "10000 scan_pause_fault"
}

test "a door that stayed open during a pause is timed afresh, from the scan after the late one" {
  (press, cleared) = each((10_005, ""), (10_006, ", 10006 door_open"))
  var pair = left_open()
  pair.hold(10_000, 10_100, "", presses: [press])
  expect pair.take_changes() == "10000 scan_pause_fault{cleared}"
}

test "a press doesn't clear a discrepancy once the door has shut" {
  var pair = Pair {}
  pair.hold(0, 19, "")
  pair.hold(20, 199, "A")
  pair.hold(200, 299, "")
  pair.hold(300, 500, "AB", presses: [302, 400])
  expect pair.take_changes() == "5 door_open, 25 closing, 126 discrepancy_fault"
}

test "a press doesn't clear a fault of the clock once the door has shut" {
  (ms, scans, fault) = each((99, 1, "99 clock_fault"), (100, 20, "100 clock_stopped_fault"))
  var pair = left_open()
  for _ in 0..scans { pair.feed(ms, "AB") }
  pair.hold(101, 300, "AB", presses: [102, 200])
  expect pair.take_changes() == fault
}

test "a flicker doesn't join two openings that overlapped for less than the debounce time" {
  (last_open, flicker, changes) = each(
    (19, 22, ""),
    (24, 24, ""),
    (25, 25, "25 door_open, 31 closing, 35 awaiting_reset, 50 permitted"),
  )

  var pair = Pair {}
  for ms in 0..=100 {
    a = if 10 <= ms <= last_open or ms == flicker { "" } else { "A" }
    b = if 20 <= ms <= 29 { "" } else { "B" }
    pair.hold(ms, ms, "{a}{b}", presses: [50])
  }

  expect pair.take_changes() == changes
  expect (pair.interlock.take_log_entry() is none) == changes.is_empty()
  expect (pair.cell.take_log_entry() is none) == changes.is_empty()
}

test "a closing door that opens again is only `door_open` once it's fully open" {
  var pair = left_open()
  pair.hold(101, 109, "A")
  pair.hold(110, 112, "")
  pair.feed(113, "B")
  pair.hold(114, 130, "")
  expect pair.take_changes() == "106 closing, 115 awaiting_open, 119 door_open"
}

test "a flicker at an open door leaves it `door_open`" {
  var pair = left_open()
  pair.feed(101, each("A", "B", "AB"))
  pair.feed(102, "")
  pair.hold(103, 130, "AB", presses: [120])
  expect pair.take_changes() == "108 awaiting_reset, 120 permitted"
}
