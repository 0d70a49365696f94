import ./logic/cell_monitor { Channels }
import ./logic/layout { Layout }
import ./logic/monitor { Button }

// Doors 1 and 2 guard zone 1, and doors 2 and 3 guard zone 2.
const three_doors = Layout { discrepancy_times: [100ms, 100ms, 300ms], zones: [[1, 2], [2, 3]] }

// Feeds a cell one scan. `doors` has a letter for each door: o if it's open, c if it's closed, and
// a or b if only that channel is closed. `resets` has R for a button that's down, and - if it's up.
fn Cell.feed(edit self, ms: Int, doors: Str, resets: Str = "--") {
  channels = doors.bytes.map(letter => Channels {
    channel_a: if letter is 'a' | 'c' { :closed } else { :open },
    channel_b: if letter is 'b' | 'c' { :closed } else { :open },
  })

  buttons = resets.bytes.map(letter => if letter == 'R' { Button.down } else { Button.up })
  @scan(CellScan { at: ms * 1ms, doors: channels, resets: buttons })
}

// Every door's state, in number order.
fn Cell.doors(self) -> Text {
  var names = List<Text>()
  while @door_state(names.size + 1) is some(state) { names.push(state.name) }
  names.join(", ")
}

// Every zone's state in number order, with any door that it names. This also expects a permit, with
// the zone's own number, for just the zones that are permitted.
fn Cell.zones(self) -> Text {
  var names = List<Text>()
  while @zone_state(names.size + 1) is some(ZoneState { state, door }) {
    zone = names.size + 1
    expect @permit(zone)?.zone() == if state is :permitted { zone } else { none }
    names.push(if door is some(number) { "{state.name} at {number}" } else { state.name })
  }

  names.join(", ")
}

fn Cell.read_log(edit self) -> List<Text> {
  var lines = List<Text>()
  while @take_log_entry() is some(entry) { lines.push("{entry}") }
  lines
}

// Has both zones of a new cell permitted, with its latest scan at 30 ms and its log read.
fn running(take cell: Cell = Cell(three_doors)) -> Cell {
  var started = cell
  for (ms, doors, resets) in [(0, "ooo", "--"), (10, "ccc", "--"), (20, "ccc", "RR")] {
    started.feed(ms, doors, resets)
  }

  started.feed(30, "ccc")
  expect started.zones() == "permitted, permitted"
  _ = started.read_log()
  started
}

test "a zone starts once each of its doors has opened and closed, and its button is pressed" {
  var cell = Cell(three_doors)
  cell.feed(0, "coc")
  expect cell.zones() == "awaiting_open at 1, awaiting_open at 3"
  cell.feed(10, "ooc")
  expect cell.zones() == "door_open at 1, awaiting_open at 3"
  cell.feed(20, "acc")
  expect cell.zones() == "closing at 1, awaiting_open at 3"
  expect cell.doors() == "closing, door_closed, awaiting_open"
  cell.feed(30, "ccc")
  expect cell.zones() == "awaiting_reset, awaiting_open at 3"
  cell.feed(40, "ccc", "RR")
  expect cell.zones() == "permitted, awaiting_open at 3"
  cell.feed(50, "cco")
  expect cell.zones() == "permitted, door_open at 3"
  cell.feed(60, "ccc")
  expect cell.zones() == "permitted, awaiting_reset"
  cell.feed(70, "ccc", "-R")
  expect cell.zones() == "permitted, permitted"
}

test "an unknown door or zone has no state or permit" {
  cell = running()
  zone = each(Int.min_value(), 0, 3, 9, Int.max_value())
  expect cell.zone_state(zone) is none and cell.permit(zone) is none
  expect cell.door_state(each(Int.min_value(), 0, 4, 17, Int.max_value())) is none
}

test "a door stops only the zones that it guards, and only a zone's own button starts it" {
  var cell = running()
  cell.feed(40, "occ")
  expect cell.zones() == "door_open at 1, permitted"
  cell.feed(50, "ccc")
  expect cell.zones() == "awaiting_reset, permitted"
  cell.feed(60, "ccc", "-R")
  expect cell.zones() == "awaiting_reset, permitted"
  cell.feed(70, "ccc", "R-")
  expect cell.zones() == "permitted, permitted"
}

test "a button that's down as the last of its zone's doors closes is held" {
  var cell = running()
  cell.feed(40, "coo")
  expect cell.zones() == "door_open at 2, door_open at 2"
  cell.feed(50, "cco")
  expect cell.zones() == "awaiting_reset, door_open at 3"
  cell.feed(60, "cco", each("RR", "R-"))
  expect cell.zones() == "permitted, door_open at 3"
  cell.feed(70, "ccc", "-R")
  expect cell.zones() == "permitted, reset_held"
  cell.feed(80, "ccc")
  expect cell.zones() == "permitted, awaiting_reset"
  cell.feed(90, "ccc", "-R")
  expect cell.zones() == "permitted, permitted"
}

test "a zone names its lowest-numbered door, in whatever order they were listed" {
  var cell = Cell(Layout { ..three_doors, zones: [[3, 2, 1]] })
  expect cell.zones() == "awaiting_open at 1"
  cell.feed(0, "ooo", "-")
  cell.feed(10, "aoo", "-")
  expect cell.zones() == "door_open at 2"
}

test "an overlong press stops only its own zone, which then waits for a new press" {
  var cell = running(Cell(three_doors, longest_press: 200ms))
  for ms in [40, 240] { cell.feed(ms, "ccc", "-R") }
  expect cell.zones() == "permitted, permitted"
  cell.feed(241, "ccc", "-R")
  expect cell.zones() == "permitted, reset_held"
  cell.feed(250, "ccc")
  expect cell.zones() == "permitted, awaiting_reset"
}

fn Cell.expect_everywhere(self, fault: State) {
  expect @doors() == "{fault.name}, {fault.name}, {fault.name}"
  expect @zones() == "{fault.name}, {fault.name}"
}

test "a pause stops every zone, and every door has to be opened again once it's cleared" {
  var cell = running()
  cell.feed(1031, "ccc")
  cell.expect_everywhere(:scan_pause_fault)
  cell.feed(1040, "occ", "-R")
  cell.expect_everywhere(:scan_pause_fault)
  cell.feed(1050, "occ", "R-")
  expect cell.doors() == "door_open, awaiting_open, awaiting_open"
  expect cell.zones() == "awaiting_open at 2, awaiting_open at 2"
  cell.feed(1060, "coc")
  cell.feed(1070, "ccc")
  cell.feed(1080, "ccc", "RR")
  expect cell.zones() == "permitted, awaiting_open at 3"
}

test "a cell has an interlock's default limits" {
  var cell = running()
  for _ in 2..=20 { cell.feed(30, "ccc") }
  for ms in 1030..=6030 by 1000 { cell.feed(ms, "ccc", "R-") }
  expect cell.zones() == "permitted, permitted"
  cell.feed(6031, "ccc", "R-")
  expect cell.zones() == "reset_held, permitted"
  for _ in 2..=21 { cell.feed(6031, "ccc") }
  cell.expect_everywhere(:clock_stopped_fault)
}

test "a scan that doesn't fit is a latched fault, and its time is ignored" {
  var cell = running()
  (doors, resets) = each(("cc", "--"), ("cccc", "--"), ("ccc", "-"), ("ccc", "---"), ("", ""))
  cell.feed(9000, doors, resets)
  cell.expect_everywhere(:scan_mismatch_fault)
  cell.feed(50, "ccc", "R-")
  cell.expect_everywhere(:scan_mismatch_fault)
  cell.feed(60, "ooo")
  cell.feed(70, "ooo", "-R")
  expect cell.zones() == "door_open at 1, door_open at 2"
}

test "a scan that doesn't fit neither replaces a fault, clears it, nor releases a button" {
  var cell = running()
  cell.feed(29, "ooo", "R-")
  cell.feed(40, "oooo", "-R")
  cell.feed(50, "ooo", "R-")
  cell.expect_everywhere(:clock_fault)
  cell.feed(60, "oooo", "RR")
  cell.feed(70, "ooo", "RR")
  cell.expect_everywhere(:clock_fault)
  cell.feed(80, "ooo", "R-")
  cell.feed(90, "ooo", "RR")
  expect cell.doors() == "door_open, door_open, door_open"
}

test "a discrepancy stops every zone that its door guards, and any of their buttons clears it" {
  var cell = running()
  for ms in [40, 141] { cell.feed(ms, "caa") }
  expect cell.zones() == "discrepancy_fault at 2, discrepancy_fault at 2"
  expect cell.doors() == "door_closed, discrepancy_fault, awaiting_open"
  cell.feed(150, "coo")
  expect cell.zones() == "discrepancy_fault at 2, discrepancy_fault at 2"
  cell.feed(160, "coo", each("R-", "-R"))
  expect cell.zones() == "door_open at 2, door_open at 2"
  cell.feed(170, "ccc")
  cell.feed(180, "ccc", "-R")
  expect cell.zones() == "awaiting_reset, permitted"
}

test "each door has its own discrepancy time, and another zone's button doesn't clear its fault" {
  var cell = running()
  for ms in [40, 340] { cell.feed(ms, "cca") }
  expect cell.zones() == "permitted, awaiting_open at 3"
  cell.feed(341, "cca")
  expect cell.zones() == "permitted, discrepancy_fault at 3"
  cell.feed(350, "cco", "R-")
  expect cell.zones() == "permitted, discrepancy_fault at 3"
  cell.feed(360, "cco", "-R")
  expect cell.zones() == "permitted, door_open at 3"
}

test "the cell's fault stays behind a discrepancy, and one press clears all that it can" {
  var cell = running()
  cell.feed(40, "aaa")
  cell.feed(2000, "ooo")
  expect cell.doors() == "discrepancy_fault, discrepancy_fault, discrepancy_fault"
  cell.feed(2010, "ooo", "R-")
  expect cell.doors() == "door_open, door_open, discrepancy_fault"
  expect cell.zones() == "door_open at 1, discrepancy_fault at 3"
}

test "a discrepancy hides the cell's fault only at its own door and zones" {
  var cell = running()
  for ms in [40, 141] { cell.feed(ms, "acc") }
  cell.feed(150, "")
  expect cell.doors() == "discrepancy_fault, scan_mismatch_fault, scan_mismatch_fault"
  expect cell.zones() == "discrepancy_fault at 1, scan_mismatch_fault"
  cell.feed(155, "oao")
  cell.feed(160, "oao", "-R")
  expect cell.doors() == "discrepancy_fault, awaiting_open, door_open"
}

test "a press that ends too long a disagreement clears only the cell's fault" {
  var cell = running()
  cell.feed(0, "acc")
  cell.feed(101, "occ", "R-")
  expect cell.doors() == "discrepancy_fault, awaiting_open, awaiting_open"
}

test "the log gives each scan's doors and then its zones, and says when it has lost some" {
  capacity = each(5, 2)
  var cell = running(Cell(three_doors, log_capacity: capacity))
  for (ms, doors, resets) in [
    (40, "occ", "--"),
    (50, "ccc", "--"),
    (60, "ccc", "-R"),
    (70, "ccc", "R-"),
  ] {
    cell.feed(ms, doors, resets)
  }

  all: List<Text> = [
    "40ms: door 1: door_closed -> door_open (A open, B open)",
    "40ms: zone 1: permitted -> door_open at door 1 (reset up)",
    "50ms: door 1: door_open -> door_closed (A closed, B closed)",
    "50ms: zone 1: door_open -> awaiting_reset (reset up)",
    "70ms: zone 1: awaiting_reset -> permitted (reset down)",
  ]

  newest: List<Text> = ["(older changes were overwritten)", all[3], all[4]]
  expect cell.read_log() == if capacity == 5 { all } else { newest }
}

test "a zone that only names another door is logged" {
  var cell = running()
  cell.feed(40, "coo")
  _ = cell.read_log()
  cell.feed(50, "cco")
  expect cell.read_log() == [
    "50ms: door 2: door_open -> door_closed (A closed, B closed)",
    "50ms: zone 1: door_open -> awaiting_reset (reset up)",
    "50ms: zone 2: door_open -> door_open at door 3 (reset up)",
  ]
}

test "the log has no channels or buttons from a scan that doesn't fit" {
  var cell = running()
  cell.feed(40, "acc")
  expect cell.read_log()[0] == "40ms: door 1: door_closed -> awaiting_open (A closed, B open)"
  cell.feed(9000, "cc")
  expect cell.read_log() == [
    "9s: door 1: awaiting_open -> scan_mismatch_fault",
    "9s: door 2: door_closed -> scan_mismatch_fault",
    "9s: door 3: door_closed -> scan_mismatch_fault",
    "9s: zone 1: awaiting_open -> scan_mismatch_fault",
    "9s: zone 2: permitted -> scan_mismatch_fault",
  ]
}

test "a cell's log holds 256 changes by default" {
  var cell = running()
  for ms in 40..168 {
    cell.feed(ms, if ms % 2 == 0 { "occ" } else { "ccc" })
  }

  is_overfull = each(false, true)
  if is_overfull { cell.feed(170, "ccc", "R-") }
  lines = cell.read_log()
  expect lines.size == if is_overfull { 257 } else { 256 }
  expect lines.has("(older changes were overwritten)") == is_overfull
}

// Feeds a scan at every millisecond from `first` to `last`.
fn Cell.hold(edit self, first: Int, last: Int, doors: Str, resets: Str = "--") {
  for ms in first..=last { @feed(ms, doors, resets) }
}

test "each door is debounced by itself" {
  var cell =
    Cell(Layout { discrepancy_times: [100ms, 100ms], zones: [[1], [2]] }, debounce_time: 5ms)
  cell.hold(0, 19, "oo")
  cell.hold(20, 21, "cc")
  cell.feed(22, "cb")
  cell.hold(23, 25, "cc")
  expect cell.doors() == "door_closed, closing"
  cell.feed(26, "cc", "RR")
  expect cell.zones() == "permitted, closing at 2"
  cell.hold(27, 28, "cc")
  expect cell.zones() == "permitted, awaiting_reset"
  cell.feed(29, "cc")
  cell.feed(30, "cc", "-R")
  expect cell.zones() == "permitted, permitted"
}

// A cell with a debounce time of 5 ms and both zones permitted, with its latest scan at 39 ms and
// its log read.
fn running_debounced() -> Cell {
  var cell = Cell(three_doors, debounce_time: 5ms)
  cell.hold(0, 19, "ooo")
  cell.hold(20, 29, "ccc")
  cell.feed(30, "ccc", "RR")
  cell.hold(31, 39, "ccc")
  expect cell.zones() == "permitted, permitted"
  _ = cell.read_log()
  cell
}

test "a flicker stops just its door's zones, which then need only a new press" {
  (doors, zones) = each(
    ("acc", "awaiting_reset, permitted"),
    ("cbc", "awaiting_reset, awaiting_reset"),
    ("cco", "permitted, awaiting_reset"),
  )

  var cell = running_debounced()
  cell.feed(40, doors)
  expect cell.zones() == zones and cell.doors() == "door_closed, door_closed, door_closed"
  cell.hold(41, 59, "ccc")
  expect cell.zones() == zones
  cell.feed(60, "ccc", "RR")
  expect cell.zones() == "permitted, permitted"
}

test "a press in a flicker at one of a zone's doors is held" {
  var cell = running_debounced()
  cell.feed(40, "cac")
  cell.feed(41, "acc", "RR")
  cell.hold(42, 50, "ccc", "RR")
  expect cell.zones() == "reset_held, permitted"
}

test "a door that opens stops its zone at once, and is logged as it reads when it counts as open" {
  var cell = running_debounced()
  cell.feed(40, "acc")
  cell.hold(41, 46, "occ")
  expect cell.read_log() == [
    "40ms: door 1: still door_closed (A closed, B open)",
    "40ms: zone 1: permitted -> awaiting_reset (reset up)",
    "45ms: door 1: door_closed -> awaiting_open (A open, B open)",
    "45ms: zone 1: awaiting_reset -> awaiting_open at door 1 (reset up)",
    "46ms: door 1: awaiting_open -> door_open (A open, B open)",
    "46ms: zone 1: awaiting_open -> door_open at door 1 (reset up)",
  ]
}

test "a scan that doesn't fit neither breaks a reading's run nor adds to its time" {
  var cell = running_debounced()
  cell.feed(40, "acc")
  cell.feed(9000, "cc")
  (ms, state) = each((44, State.scan_mismatch_fault), (45, State.discrepancy_fault))
  cell.feed(ms, "acc")

  // If B came to count as open, it does so until it has read closed, which takes too long here.
  for later in [46, 146] { cell.feed(later, "ccc") }
  expect cell.door_state(1) == state
}

test "after a scan that doesn't fit, a door's time to be fully open starts afresh" {
  var cell = running_debounced()
  cell.hold(40, 50, "occ")
  cell.feed(51, "cc")
  (ms, state) = each((56, State.scan_mismatch_fault), (57, State.door_open))
  cell.feed(52, "occ")
  cell.feed(ms, "occ", "R-")
  expect cell.door_state(1) == state
}

test "a spell is its own door's, and is timed on through scans that don't fit" {
  var cell = running_debounced()
  cell.feed(40, "acc")
  cell.feed(41, "ccc")
  cell.hold(42, 144, "cc")
  cell.feed(145, "acc")
  cell.expect_everywhere(:scan_mismatch_fault)
  cell.feed(146, "aac")
  expect cell.doors() == "discrepancy_fault, scan_mismatch_fault, scan_mismatch_fault"
}

// Each door guards a zone of its own. Both were open until 100 ms, and the next scan is yet to
// come.
fn left_open() -> Cell {
  var cell =
    Cell(Layout { discrepancy_times: [100ms, 100ms], zones: [[1], [2]] }, debounce_time: 5ms)
  cell.hold(0, 100, "oo")
  cell
}

test "a door that's not fully open as the cell's fault is cleared has to be opened again" {
  var cell = left_open()
  cell.hold(10_000, 10_003, "oo")
  cell.hold(10_004, 10_005, "oc")
  for ms in 10_006..=10_200 {
    cell.feed(ms, "oc", if ms == 10_006 { "R-" } else if ms == 10_100 { "-R" } else { "--" })
    expect cell.doors() == "door_open, awaiting_open"
    expect cell.zones() == "door_open at 1, awaiting_open at 2"
  }
}

test "doors that shut during scans that didn't fit have to be opened before a press clears that" {
  var cell = left_open()
  for ms in 101..=700 {
    resets = if ms == 502 { "R-" } else if ms == 600 { "RR" } else { "--" }
    cell.feed(ms, if ms < 500 { "o" } else { "cc" }, resets)
    expect cell.zones() == "scan_mismatch_fault, scan_mismatch_fault"
  }
}

const one_door = Layout { discrepancy_times: [100ms], zones: [[1]] }

test "a button that's held through scans that don't fit clears nothing" {
  var cell = Cell(one_door)
  for ms in 0..=1000 {
    is_down = 101 <= ms <= 950 or ms == 960
    cell.feed(ms, if 100 <= ms <= 899 { "oo" } else { "o" }, if is_down { "R" } else { "-" })
    expect cell.zones() == if 100 <= ms <= 959 { "scan_mismatch_fault" } else { "door_open at 1" }
  }
}

test "a button that goes down in a scan that doesn't fit clears no discrepancy" {
  var cell = Cell(one_door)
  for ms in [0, 101] { cell.feed(ms, "a", "-") }
  for doors in ["oo", "o"] { cell.feed(110, doors, "R") }
  expect cell.zones() == "discrepancy_fault at 1"
}

test "a press is timed from the first scan that fits and shows it, and on through any that don't" {
  (earlier, state) = each(("--", "door_open at 1"), ("-R", "reset_held"))
  var cell = Cell(Layout { ..one_door, zones: [[1], [1]] }, longest_press: 200ms)
  cell.feed(0, "o", earlier)
  cell.feed(50, "oo", "-R")
  cell.feed(100, "o", "-R")
  cell.feed(300, "o", "RR")
  expect cell.zones() == "door_open at 1, {state}"
  cell.feed(301, "o", "-R")
  expect cell.zones() == "door_open at 1, reset_held"
}

test "the log says which door's flicker stopped the machine" {
  capacity = each(256, 3, 2)
  layout = Layout { discrepancy_times: [100ms, 100ms, 100ms], zones: [[1, 2, 3], [3]] }
  var cell = Cell(layout, log_capacity: capacity, debounce_time: 5ms)
  cell.hold(0, 19, "ooo")
  cell.hold(20, 49, "ccc")
  cell.feed(50, "ccc", "RR")
  _ = cell.read_log()
  for ms in 51..=400 {
    cell.feed(ms, if ms is 200 | 201 | 300 { "ccb" } else { "ccc" })
    expect cell.doors() == "door_closed, door_closed, door_closed"
  }

  expect cell.read_log() == [
    if capacity == 2 {
      "(older changes were overwritten)"
    } else {
      "200ms: door 3: still door_closed (A open, B closed)"
    },
    "200ms: zone 1: permitted -> awaiting_reset (reset up)",
    "200ms: zone 2: permitted -> awaiting_reset (reset up)",
  ]
}

test "each door that reads open as its zone stops is logged, in order among the others" {
  var cell = running_debounced()
  cell.hold(40, 44, "acc")
  _ = cell.read_log()
  cell.feed(45, "aob")
  expect cell.read_log() == [
    "45ms: door 1: door_closed -> awaiting_open (A closed, B open)",
    "45ms: door 2: still door_closed (A open, B open)",
    "45ms: door 3: still door_closed (A open, B closed)",
    "45ms: zone 1: awaiting_reset -> awaiting_open at door 1 (reset up)",
    "45ms: zone 2: permitted -> awaiting_reset (reset up)",
  ]
}

test "a door isn't logged for a stop in a zone that it doesn't guard" {
  var cell = running_debounced()
  cell.feed(40, "acc")
  _ = cell.read_log()
  cell.feed(41, "aca")
  expect cell.read_log() == [
    "41ms: door 3: still door_closed (A closed, B open)",
    "41ms: zone 2: permitted -> awaiting_reset (reset up)",
  ]
}
