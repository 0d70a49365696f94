import guard_door { Cell, Layout, State }
import ./helpers { Logger, Machine, door_states, zone_states }

// Doors 1 and 2 guard zone 1, and doors 2 and 3 guard zone 2.
const three_doors = Layout { discrepancy_times: [100ms, 100ms, 300ms], zones: [[1, 2], [2, 3]] }

// Has both zones of a new cell permitted, with its latest scan at 30 ms and its log read.
fn started_cell(take cell: Cell = Cell(three_doors)) -> Cell {
  var running = cell
  for (ms, signals) in [(0, "ooo"), (10, "ccc"), (20, "ccc RR"), (30, "ccc")] {
    running.feed(ms, signals)
  }

  expect zone_states(running) == "permitted, permitted"
  _ = running.read_log()
  running
}

test "a zone starts once each of its doors has opened and closed, and its button is pressed" {
  var cell = Cell(three_doors)
  cell.feed(0, "coc")
  expect zone_states(cell) == "awaiting_open at 1, awaiting_open at 3"
  cell.feed(10, "ooc")
  expect zone_states(cell) == "door_open at 1, awaiting_open at 3"
  cell.feed(20, "acc")
  expect zone_states(cell) == "closing at 1, awaiting_open at 3"
  expect door_states(cell) == "closing, door_closed, awaiting_open"
  cell.feed(30, "ccc")
  expect zone_states(cell) == "awaiting_reset, awaiting_open at 3"
  cell.feed(40, "ccc RR")
  expect zone_states(cell) == "permitted, awaiting_open at 3"
  cell.feed(50, "cco")
  expect zone_states(cell) == "permitted, door_open at 3"
  cell.feed(60, "ccc")
  expect zone_states(cell) == "permitted, awaiting_reset"
  cell.feed(70, "ccc -R")
  expect zone_states(cell) == "permitted, permitted"
}

test "an unknown door or zone has no state or permit" {
  cell = started_cell()
  zone = each(Int.min_value(), 0, 3, 9, Int.max_value())
  expect cell.zone_state(zone) is none and cell.permit(zone) is none
  expect cell.door_state(each(Int.min_value(), 0, 4, 17, Int.max_value())) is none
}

test "a door stops only the zones that it guards, and only a zone's own button starts it" {
  var cell = started_cell()
  cell.feed(40, "occ")
  expect zone_states(cell) == "door_open at 1, permitted"
  cell.feed(50, "ccc")
  expect zone_states(cell) == "awaiting_reset, permitted"
  cell.feed(60, "ccc -R")
  expect zone_states(cell) == "awaiting_reset, permitted"
  cell.feed(70, "ccc R-")
  expect zone_states(cell) == "permitted, permitted"
}

test "a button that's down as the last of its zone's doors closes is held" {
  var cell = started_cell()
  cell.feed(40, "coo")
  expect zone_states(cell) == "door_open at 2, door_open at 2"
  cell.feed(50, "cco")
  expect zone_states(cell) == "awaiting_reset, door_open at 3"
  cell.feed(60, each("cco RR", "cco R-"))
  expect zone_states(cell) == "permitted, door_open at 3"
  cell.feed(70, "ccc -R")
  expect zone_states(cell) == "permitted, reset_held"
  cell.feed(80, "ccc")
  expect zone_states(cell) == "permitted, awaiting_reset"
  cell.feed(90, "ccc -R")
  expect zone_states(cell) == "permitted, permitted"
}

test "a zone names its lowest-numbered door, in whatever order they were listed" {
  var cell = Cell(Layout { ..three_doors, zones: [[3, 2, 1]] })
  expect zone_states(cell) == "awaiting_open at 1"
  cell.feed(0, "ooo")
  cell.feed(10, "aoo")
  expect zone_states(cell) == "door_open at 2"
}

test "an overlong press stops only its own zone, which then waits for a new press" {
  var cell = started_cell(Cell(three_doors, longest_press: 200ms))
  for ms in [40, 240] { cell.feed(ms, "ccc -R") }
  expect zone_states(cell) == "permitted, permitted"
  cell.feed(241, "ccc -R")
  expect zone_states(cell) == "permitted, reset_held"
  cell.feed(250, "ccc")
  expect zone_states(cell) == "permitted, awaiting_reset"
}

fn expect_everywhere(cell: Cell, fault: State) {
  expect door_states(cell) == "{fault.name}, {fault.name}, {fault.name}"
  expect zone_states(cell) == "{fault.name}, {fault.name}"
}

test "a pause stops every zone, and every door has to be opened again once it's cleared" {
  var cell = started_cell()
  cell.feed(1031, "ccc")
  expect_everywhere(cell, :scan_pause_fault)
  cell.feed(1040, "occ -R")
  expect_everywhere(cell, :scan_pause_fault)
  cell.feed(1050, "occ R-")
  expect door_states(cell) == "door_open, awaiting_open, awaiting_open"
  expect zone_states(cell) == "awaiting_open at 2, awaiting_open at 2"
  cell.feed(1060, "coc")
  cell.feed(1070, "ccc")
  cell.feed(1080, "ccc RR")
  expect zone_states(cell) == "permitted, awaiting_open at 3"
}

test "a cell has an interlock's default limits" {
  var cell = started_cell()
  for _ in 2..=20 { cell.feed(30, "ccc") }
  for ms in 1030..=6030 by 1000 { cell.feed(ms, "ccc R-") }
  expect zone_states(cell) == "permitted, permitted"
  cell.feed(6031, "ccc R-")
  expect zone_states(cell) == "reset_held, permitted"
  for _ in 2..=21 { cell.feed(6031, "ccc") }
  expect_everywhere(cell, :clock_stopped_fault)
}

test "a scan that doesn't fit is a latched fault, and its time is ignored" {
  var cell = started_cell()

  // The last of these has no doors and no buttons.
  cell.feed(9000, each("cc --", "cccc --", "ccc -", "ccc ---", " "))
  expect_everywhere(cell, :scan_mismatch_fault)
  cell.feed(50, "ccc R-")
  expect_everywhere(cell, :scan_mismatch_fault)
  cell.feed(60, "ooo")
  cell.feed(70, "ooo -R")
  expect zone_states(cell) == "door_open at 1, door_open at 2"
}

test "a scan that doesn't fit neither replaces a fault, clears it, nor releases a button" {
  var cell = started_cell()
  cell.feed(29, "ooo R-")
  cell.feed(40, "oooo -R")
  cell.feed(50, "ooo R-")
  expect_everywhere(cell, :clock_fault)
  cell.feed(60, "oooo RR")
  cell.feed(70, "ooo RR")
  expect_everywhere(cell, :clock_fault)
  cell.feed(80, "ooo R-")
  cell.feed(90, "ooo RR")
  expect door_states(cell) == "door_open, door_open, door_open"
}

test "a discrepancy stops every zone that its door guards, and any of their buttons clears it" {
  var cell = started_cell()
  for ms in [40, 141] { cell.feed(ms, "caa") }
  expect zone_states(cell) == "discrepancy_fault at 2, discrepancy_fault at 2"
  expect door_states(cell) == "door_closed, discrepancy_fault, awaiting_open"
  cell.feed(150, "coo")
  expect zone_states(cell) == "discrepancy_fault at 2, discrepancy_fault at 2"
  cell.feed(160, each("coo R-", "coo -R"))
  expect zone_states(cell) == "door_open at 2, door_open at 2"
  cell.feed(170, "ccc")
  cell.feed(180, "ccc -R")
  expect zone_states(cell) == "awaiting_reset, permitted"
}

test "each door has its own discrepancy time, and another zone's button doesn't clear its fault" {
  var cell = started_cell()
  for ms in [40, 340] { cell.feed(ms, "cca") }
  expect zone_states(cell) == "permitted, awaiting_open at 3"
  cell.feed(341, "cca")
  expect zone_states(cell) == "permitted, discrepancy_fault at 3"
  cell.feed(350, "cco R-")
  expect zone_states(cell) == "permitted, discrepancy_fault at 3"
  cell.feed(360, "cco -R")
  expect zone_states(cell) == "permitted, door_open at 3"
}

test "the cell's fault stays behind a discrepancy, and one press clears all that it can" {
  var cell = started_cell()
  cell.feed(40, "aaa")
  cell.feed(2000, "ooo")
  expect door_states(cell) == "discrepancy_fault, discrepancy_fault, discrepancy_fault"
  cell.feed(2010, "ooo R-")
  expect door_states(cell) == "door_open, door_open, discrepancy_fault"
  expect zone_states(cell) == "door_open at 1, discrepancy_fault at 3"
}

test "a discrepancy hides the cell's fault only at its own door and zones" {
  var cell = started_cell()
  for ms in [40, 141] { cell.feed(ms, "acc") }
  cell.feed(150, "")
  expect door_states(cell) == "discrepancy_fault, scan_mismatch_fault, scan_mismatch_fault"
  expect zone_states(cell) == "discrepancy_fault at 1, scan_mismatch_fault"
  cell.feed(155, "oao")
  cell.feed(160, "oao -R")
  expect door_states(cell) == "discrepancy_fault, awaiting_open, door_open"
}

test "a press that ends too long a disagreement clears only the cell's fault" {
  var cell = started_cell()
  cell.feed(0, "acc")
  cell.feed(101, "occ R-")
  expect door_states(cell) == "discrepancy_fault, awaiting_open, awaiting_open"
}

test "the log gives each scan's doors and then its zones, and says when it has lost some" {
  capacity = each(5, 2)
  var cell = started_cell(Cell(three_doors, log_capacity: capacity))
  for (ms, signals) in [(40, "occ"), (50, "ccc"), (60, "ccc -R"), (70, "ccc R-")] {
    cell.feed(ms, signals)
  }

  all: List<Text> = [
    "40ms: door 1: door_closed -> door_open (A open, B open)",
    "40ms: zone 1: permitted -> door_open at door 1 (reset up)",
    "50ms: door 1: door_open -> door_closed (A closed, B closed)",
    "50ms: zone 1: door_open -> awaiting_reset (reset up)",
    "70ms: zone 1: awaiting_reset -> permitted (reset down)",
  ]

  newest: List<Text> = ["(older changes were overwritten)", all[3], all[4]]
  expect cell.read_log() == if capacity == 5 { all } else { newest }
}

test "a zone that only names another door is logged" {
  var cell = started_cell()
  cell.feed(40, "coo")
  _ = cell.read_log()
  cell.feed(50, "cco")
  expect cell.read_log() == [
    "50ms: door 2: door_open -> door_closed (A closed, B closed)",
    "50ms: zone 1: door_open -> awaiting_reset (reset up)",
    "50ms: zone 2: door_open -> door_open at door 3 (reset up)",
  ]
}

test "the log has no channels or buttons from a scan that doesn't fit" {
  var cell = started_cell()
  cell.feed(40, "acc")
  expect cell.read_log()[0] == "40ms: door 1: door_closed -> awaiting_open (A closed, B open)"
  cell.feed(9000, "cc")
  expect cell.read_log() == [
    "9s: door 1: awaiting_open -> scan_mismatch_fault",
    "9s: door 2: door_closed -> scan_mismatch_fault",
    "9s: door 3: door_closed -> scan_mismatch_fault",
    "9s: zone 1: awaiting_open -> scan_mismatch_fault",
    "9s: zone 2: permitted -> scan_mismatch_fault",
  ]
}

test "a cell's log holds 256 changes by default" {
  var cell = started_cell()
  for ms in 40..168 {
    cell.feed(ms, if ms % 2 == 0 { "occ" } else { "ccc" })
  }

  is_overfull = each(false, true)
  if is_overfull { cell.feed(170, "ccc R-") }
  lines = cell.read_log()
  expect lines.size == if is_overfull { 257 } else { 256 }
  expect lines.has("(older changes were overwritten)") == is_overfull
}

test "each door is debounced by itself" {
  var cell =
    Cell(Layout { discrepancy_times: [100ms, 100ms], zones: [[1], [2]] }, debounce_time: 5ms)
  _ = cell.play([(0, "oo"), (20, "cc"), (22, "cb"), (23, "cc")], 25)
  expect door_states(cell) == "door_closed, closing"
  cell.feed(26, "cc RR")
  expect zone_states(cell) == "permitted, closing at 2"
  _ = cell.play([(27, "cc")], 28)
  expect zone_states(cell) == "permitted, awaiting_reset"
  cell.feed(29, "cc")
  cell.feed(30, "cc -R")
  expect zone_states(cell) == "permitted, permitted"
}

// A cell with a debounce time of 5 ms and both zones permitted, with its latest scan at 39 ms and
// its log read.
fn started_debounced_cell() -> Cell {
  var cell = Cell(three_doors, debounce_time: 5ms)
  _ = cell.play([(0, "ooo"), (20, "ccc"), (30, "ccc RR"), (31, "ccc")], 39)
  expect zone_states(cell) == "permitted, permitted"
  _ = cell.read_log()
  cell
}

test "a flicker stops just its door's zones, which then need only a new press" {
  (doors, zones) = each(
    ("acc", "awaiting_reset, permitted"),
    ("cbc", "awaiting_reset, awaiting_reset"),
    ("cco", "permitted, awaiting_reset"),
  )

  var cell = started_debounced_cell()
  cell.feed(40, doors)
  expect zone_states(cell) == zones and door_states(cell) == "door_closed, door_closed, door_closed"
  _ = cell.play([(41, "ccc")], 59)
  expect zone_states(cell) == zones
  cell.feed(60, "ccc RR")
  expect zone_states(cell) == "permitted, permitted"
}

test "a press in a flicker at one of a zone's doors is held" {
  var cell = started_debounced_cell()
  _ = cell.play([(40, "cac"), (41, "acc RR"), (42, "ccc RR")], 50)
  expect zone_states(cell) == "reset_held, permitted"
}

test "a door that opens stops its zone at once, and is logged as it reads when it counts as open" {
  var cell = started_debounced_cell()
  _ = cell.play([(40, "acc"), (41, "occ")], 46)
  expect cell.read_log() == [
    "40ms: door 1: still door_closed (A closed, B open)",
    "40ms: zone 1: permitted -> awaiting_reset (reset up)",
    "45ms: door 1: door_closed -> awaiting_open (A open, B open)",
    "45ms: zone 1: awaiting_reset -> awaiting_open at door 1 (reset up)",
    "46ms: door 1: awaiting_open -> door_open (A open, B open)",
    "46ms: zone 1: awaiting_open -> door_open at door 1 (reset up)",
  ]
}

test "a scan that doesn't fit neither breaks a reading's run nor adds to its time" {
  var cell = started_debounced_cell()
  cell.feed(40, "acc")
  cell.feed(9000, "cc")
  (ms, state) = each((44, State.scan_mismatch_fault), (45, State.discrepancy_fault))
  cell.feed(ms, "acc")

  // If B came to count as open, it does so until it has read closed, which takes too long here.
  for later in [46, 146] { cell.feed(later, "ccc") }
  expect cell.door_state(1) == state
}

test "after a scan that doesn't fit, a door's time to be fully open starts afresh" {
  var cell = started_debounced_cell()
  _ = cell.play([(40, "occ"), (51, "cc"), (52, "occ")], 52)
  (ms, state) = each((56, State.scan_mismatch_fault), (57, State.door_open))
  cell.feed(ms, "occ R-")
  expect cell.door_state(1) == state
}

test "a spell is its own door's, and is timed on through scans that don't fit" {
  var cell = started_debounced_cell()
  _ = cell.play([(40, "acc"), (41, "ccc"), (42, "cc"), (145, "acc")], 145)
  expect_everywhere(cell, :scan_mismatch_fault)
  cell.feed(146, "aac")
  expect door_states(cell) == "discrepancy_fault, scan_mismatch_fault, scan_mismatch_fault"
}

// Each door guards a zone of its own. Both were open until 100 ms, and the next scan is yet to
// come.
fn cell_left_open() -> Cell {
  var cell =
    Cell(Layout { discrepancy_times: [100ms, 100ms], zones: [[1], [2]] }, debounce_time: 5ms)
  _ = cell.play([(0, "oo")], 100)
  cell
}

test "a door that's not fully open as the cell's fault is cleared has to be opened again" {
  var cell = cell_left_open()
  _ = cell.play([(10_000, "oo"), (10_004, "oc")], 10_005)
  for ms in 10_006..=10_200 {
    cell.feed(ms, if ms == 10_006 { "oc R-" } else if ms == 10_100 { "oc -R" } else { "oc" })
    expect door_states(cell) == "door_open, awaiting_open"
    expect zone_states(cell) == "door_open at 1, awaiting_open at 2"
  }
}

test "doors that shut during scans that didn't fit have to be opened before a press clears that" {
  var cell = cell_left_open()
  steps = [(101, "o"), (500, "cc"), (502, "cc R-"), (503, "cc"), (600, "cc RR"), (601, "cc")]
  expect cell.play(steps, 700) == "101 scan_mismatch_fault, scan_mismatch_fault"
}

const one_door = Layout { discrepancy_times: [100ms], zones: [[1]] }

test "a button that's held through scans that don't fit clears nothing" {
  var cell = Cell(one_door)
  steps = [(0, "o"), (100, "oo"), (101, "oo R"), (900, "o R"), (951, "o"), (960, "o R"), (961, "o")]
  expect cell.play(steps, 1000) == "0 door_open at 1; 100 scan_mismatch_fault; 960 door_open at 1"
}

test "a button that goes down in a scan that doesn't fit clears no discrepancy" {
  var cell = Cell(one_door)
  for ms in [0, 101] { cell.feed(ms, "a") }
  for signals in ["oo R", "o R"] { cell.feed(110, signals) }
  expect zone_states(cell) == "discrepancy_fault at 1"
}

test "a press is timed from the first scan that fits and shows it, and on through any that don't" {
  (earlier, state) = each(("o", "door_open at 1"), ("o -R", "reset_held"))
  var cell = Cell(Layout { ..one_door, zones: [[1], [1]] }, longest_press: 200ms)
  cell.feed(0, earlier)
  cell.feed(50, "oo -R")
  cell.feed(100, "o -R")
  cell.feed(300, "o RR")
  expect zone_states(cell) == "door_open at 1, {state}"
  cell.feed(301, "o -R")
  expect zone_states(cell) == "door_open at 1, reset_held"
}

test "the log says which door's flicker stopped the machine" {
  capacity = each(256, 3, 2)
  layout = Layout { discrepancy_times: [100ms, 100ms, 100ms], zones: [[1, 2, 3], [3]] }
  var cell = Cell(layout, log_capacity: capacity, debounce_time: 5ms)
  _ = cell.play([(0, "ooo"), (20, "ccc"), (50, "ccc RR")], 50)
  _ = cell.read_log()
  for ms in 51..=400 {
    cell.feed(ms, if ms is 200 | 201 | 300 { "ccb" } else { "ccc" })
    expect door_states(cell) == "door_closed, door_closed, door_closed"
  }

  expect cell.read_log() == [
    if capacity == 2 {
      "(older changes were overwritten)"
    } else {
      "200ms: door 3: still door_closed (A open, B closed)"
    },
    "200ms: zone 1: permitted -> awaiting_reset (reset up)",
    "200ms: zone 2: permitted -> awaiting_reset (reset up)",
  ]
}

test "each door that reads open as its zone stops is logged, in order among the others" {
  var cell = started_debounced_cell()
  _ = cell.play([(40, "acc")], 44)
  _ = cell.read_log()
  cell.feed(45, "aob")
  expect cell.read_log() == [
    "45ms: door 1: door_closed -> awaiting_open (A closed, B open)",
    "45ms: door 2: still door_closed (A open, B open)",
    "45ms: door 3: still door_closed (A open, B closed)",
    "45ms: zone 1: awaiting_reset -> awaiting_open at door 1 (reset up)",
    "45ms: zone 2: permitted -> awaiting_reset (reset up)",
  ]
}

test "a door isn't logged for a stop in a zone that it doesn't guard" {
  var cell = started_debounced_cell()
  cell.feed(40, "acc")
  _ = cell.read_log()
  cell.feed(41, "aca")
  expect cell.read_log() == [
    "41ms: door 3: still door_closed (A closed, B open)",
    "41ms: zone 2: permitted -> awaiting_reset (reset up)",
  ]
}
