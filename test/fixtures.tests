// The answers, layouts and running starts that the tests of several rules use.

import guard_door { Cell, Interlock, Layout, State, Status }
import ./helpers { Logger, Machine, door_states, zone_states }

// An interlock's answers.
pub const stopped = Status { is_permitted: false, fault: none }
pub const permitted = Status { is_permitted: true, fault: none }
pub const discrepancy = Status { is_permitted: false, fault: :discrepancy }
pub const reset_held = Status { is_permitted: false, fault: :reset_held }
pub const clock_fault = Status { is_permitted: false, fault: :clock_went_back }
pub const clock_stopped = Status { is_permitted: false, fault: :clock_stopped }
pub const scan_pause = Status { is_permitted: false, fault: :scan_pause }

// An interlock with a discrepancy time of 100 ms, which has permitted motion since 20 ms after
// its first scan.
pub fn started_interlock(first_scan: Int = 0) -> Interlock {
  var interlock = Interlock(100ms)
  for (ms, signals) in [(0, "o"), (10, "c"), (20, "c R")] {
    _ = interlock.feed(first_scan + ms, signals)
  }

  interlock
}

// The same, with channel A stuck closed, and a discrepancy fault since 201 ms.
pub fn faulted_interlock() -> Interlock {
  var interlock = started_interlock()
  for ms in [100, 201] { _ = interlock.feed(ms, "a") }
  interlock
}

pub fn debounced_interlock() -> Interlock { Interlock(100ms, debounce_time: 5ms) }

pub const one_door = Layout { discrepancy_times: [100ms], zones: [[1]] }

// Doors 1 and 2 guard zone 1, and doors 2 and 3 guard zone 2.
pub const three_doors = Layout { discrepancy_times: [100ms, 100ms, 300ms], zones: [[1, 2], [2, 3]] }

// Has both zones of a new cell permitted, with its latest scan at 30 ms and its log read.
pub fn started_cell(take cell: Cell = Cell(three_doors)) -> Cell {
  var running = cell
  for (ms, signals) in [(0, "ooo"), (10, "ccc"), (20, "ccc RR"), (30, "ccc")] {
    running.feed(ms, signals)
  }

  expect zone_states(running) == "permitted, permitted"
  _ = running.read_log()
  running
}

// A cell with a debounce time of 5 ms and both zones permitted, with its latest scan at 39 ms and
// its log read.
pub fn started_debounced_cell() -> Cell {
  var cell = Cell(three_doors, debounce_time: 5ms)
  _ = cell.play([(0, "ooo"), (20, "ccc"), (30, "ccc RR"), (31, "ccc")], 39)
  expect zone_states(cell) == "permitted, permitted"
  _ = cell.read_log()
  cell
}

// Each door guards a zone of its own. Both were open until 100 ms, and the next scan is yet to
// come.
pub fn cell_left_open() -> Cell {
  var cell =
    Cell(Layout { discrepancy_times: [100ms, 100ms], zones: [[1], [2]] }, debounce_time: 5ms)
  _ = cell.play([(0, "oo")], 100)
  cell
}

pub fn expect_everywhere(cell: Cell, fault: State) {
  expect door_states(cell) == "{fault.name}, {fault.name}, {fault.name}"
  expect zone_states(cell) == "{fault.name}, {fault.name}"
}

// An interlock, and a cell of one door and one zone, which have to go through every run alike.
pub unique type Pair {
  pub interlock: Interlock = Interlock(100ms, debounce_time: 5ms),
  pub cell: Cell = Cell(one_door, debounce_time: 5ms),
}

pub Pair is Machine {
  fn feed(edit self, ms: Int, signals: Str) -> () {
    answer = @interlock.feed(ms, signals)
    @cell.feed(ms, signals)
    expect @cell.zone_state(1)?.state == @interlock.state()
    expect (@cell.permit(1) is not none) == answer.is_permitted
  }

  fn shown(self) -> Text { @interlock.shown() }
}

// Has permitted motion since 50 ms, with its latest scan at 999 ms.
pub fn started_pair() -> Pair {
  var pair = Pair {}
  expect pair.play([(0, "o"), (20, "c"), (50, "c R"), (51, "c")], 999)
    == "5 door_open; 25 awaiting_reset; 50 permitted"
  pair
}

// The door was open until 100 ms, and the next scan is yet to come.
pub fn pair_left_open() -> Pair {
  var pair = Pair {}
  expect pair.play([(0, "o")], 100) == "5 door_open"
  pair
}
