import guard_door {
  Button, Change, Channel, DebounceTime, DiscrepancyTime, Fault, Interlock, LogCapacity,
  LongestPause, LongestPress, SameTimeScans, Scan, State, Status,
}
import ./helpers { Logger, Machine }

const stopped = Status { is_permitted: false, fault: none }
const permitted = Status { is_permitted: true, fault: none }
const discrepancy = Status { is_permitted: false, fault: :discrepancy }
const reset_held = Status { is_permitted: false, fault: :reset_held }
const clock_fault = Status { is_permitted: false, fault: :clock_went_back }
const clock_stopped = Status { is_permitted: false, fault: :clock_stopped }
const scan_pause = Status { is_permitted: false, fault: :scan_pause }

// An interlock with a discrepancy time of 100 ms, which has permitted motion since 20 ms after
// its first scan.
fn started_interlock(first_scan: Int = 0) -> Interlock {
  var interlock = Interlock(100ms)
  for (ms, signals) in [(0, "o"), (10, "c"), (20, "c R")] {
    _ = interlock.feed(first_scan + ms, signals)
  }

  interlock
}

// The same, with channel A stuck closed, and a discrepancy fault since 201 ms.
fn faulted_interlock() -> Interlock {
  var interlock = started_interlock()
  for ms in [100, 201] { _ = interlock.feed(ms, "a") }
  interlock
}

test "each fault has its own code and message" {
  expect Fault.all.map(fault => (fault.name, Int(fault.code), fault.message)) == [
    ("discrepancy", 1, "the channels disagreed for too long"),
    ("reset_held", 2, "the reset button is held down"),
    ("clock_went_back", 3, "the time went backward"),
    ("clock_stopped", 4, "the clock has stopped"),
    ("scan_pause", 5, "the scans were too far apart"),
    ("scan_mismatch", 6, "the scan doesn't fit the cell"),
  ]
}

test "each state has its own description" {
  expect State.all.map(state => (state.name, state.description)) == [
    ("awaiting_open", "waiting for both channels to open"),
    ("door_open", "door open"),
    ("closing", "waiting for the second channel to close"),
    ("awaiting_reset", "waiting for reset"),
    ("permitted", "motion permitted"),
    ("reset_held", "waiting for reset to be released"),
    ("discrepancy_fault", "discrepancy fault"),
    ("clock_fault", "clock fault"),
    ("clock_stopped_fault", "clock stopped fault"),
    ("scan_pause_fault", "scan pause fault"),
    ("door_closed", "door closed"),
    ("scan_mismatch_fault", "scan mismatch fault"),
  ]
}

// This has to hold however the two lists above are reworded.
test "an operator can't take one state or fault for another" {
  expect Set.of(Fault.all.map(fault => fault.code)).size == Fault.all.size
  expect Set.of(Fault.all.map(fault => copy fault.message)).size == Fault.all.size
  expect Set.of(State.all.map(state => copy state.description)).size == State.all.size
  expect State.all.filter(state => state.description.contains("permitted")) == [State.permitted]
}

expect DiscrepancyTime.of(-1us) is none
expect DiscrepancyTime.of(0s) == 0s and DiscrepancyTime.of(30s) == 30s
expect DiscrepancyTime.of(30_001ms) is none and DiscrepancyTime.of(500s) is none
expect SameTimeScans.of(1) == 1 and SameTimeScans.of(1000) == 1000
expect SameTimeScans.of(0) is none and SameTimeScans.of(1001) is none
expect LongestPause.of(1us) == 1us and LongestPause.of(30s) == 30s
expect LongestPause.of(0s) is none and LongestPause.of(30_001ms) is none
expect LongestPress.of(1us) == 1us and LongestPress.of(30s) == 30s
expect LongestPress.of(0s) is none and LongestPress.of(30_001ms) is none
expect DebounceTime.of(0s) == 0s and DebounceTime.of(50ms) == 50ms
expect DebounceTime.of(each(-1ms, -1us, 50ms + 1us, 51ms)) is none
expect LogCapacity.of(0) is none

test "opening, closing and pressing reset permits motion" {
  var interlock = Interlock(100ms)
  expect interlock.feed(0, "o") == stopped and interlock.state() == :door_open
  expect interlock.feed(10, each("a", "b")) == stopped and interlock.state() == :closing
  expect interlock.feed(110, "c") == stopped and interlock.state() == :awaiting_reset
  expect interlock.feed(120, "c R") == permitted
  expect interlock.feed(130, "c") == permitted
}

test "a door that's closed at power-up has to be opened first" {
  var interlock = Interlock(100ms)
  expect interlock.feed(0, "c") == stopped
  expect interlock.feed(10, "c R") == stopped and interlock.state() == :awaiting_open
}

test "either channel opening withdraws the permit in that scan" {
  var interlock = started_interlock()
  expect interlock.feed(30, each("o", "a", "b", "o R", "a R", "b R")) == stopped
}

test "channels that open one at a time, and never together, don't allow a restart" {
  var interlock = started_interlock()
  for index, signals in ["a", "c", "c R", "b", "c", "c R", "a", "b", "c", "c R"] {
    expect interlock.feed(30 + index, signals) == stopped
  }
}

test "a disagreement is a fault once it's longer than the discrepancy time" {
  var interlock = Interlock(100ms)
  _ = interlock.feed(0, each("o", "c"))
  expect interlock.feed(10, each("a", "b")) == stopped
  expect interlock.feed(110, each("a", "b")) == stopped
  expect interlock.feed(111, each("a", "b")) == discrepancy
}

test "channels that agree too late are a fault, though no scan fell in between" {
  var interlock = Interlock(100ms)
  _ = interlock.feed(0, "o")
  _ = interlock.feed(10, "a")
  expect interlock.feed(111, each("c", "c R", "o", "o R")) == discrepancy
}

test "with no discrepancy time, the channels have to move in the same instant" {
  var interlock = Interlock(0s)
  for signals in ["o", "a", "c"] { expect interlock.feed(5, signals) == stopped }
  expect interlock.feed(6, "c R") == permitted
  expect interlock.feed(7, "a") == stopped
  expect interlock.feed(8, "o") == discrepancy
}

test "a discrepancy fault stays unless reset is pressed while both channels are open" {
  var interlock = faulted_interlock()
  for index, signals in ["a R", "c", "c R", "o R", "o", "c", "c R", "o"] {
    expect interlock.feed(300 + index, signals) == discrepancy
  }

  expect interlock.feed(400, "o R") == stopped
}

test "the press that clears a fault doesn't start the machine too" {
  var interlock = faulted_interlock()
  expect interlock.feed(300, "o R") == stopped
  expect interlock.feed(310, "c R") == reset_held
  expect interlock.feed(320, "c") == stopped
  expect interlock.feed(330, "c R") == permitted
}

test "a reset that's down as the door closes is held until it's released" {
  var interlock = Interlock(100ms)
  _ = interlock.feed(0, each("o", "o R"))
  for ms in 10..=60_000 by 10 { expect interlock.feed(ms, "c R") == reset_held }
  expect interlock.feed(60_010, "c") == stopped
  expect interlock.feed(60_020, "c R") == permitted
}

test "a button that sticks as it starts the machine is found when the door next closes" {
  var interlock = started_interlock()
  for ms in 30..=4000 by 10 { expect interlock.feed(ms, "c R") == permitted }
  expect interlock.feed(4010, "o R") == stopped
  expect interlock.feed(4020, "c R") == reset_held
}

test "a button that sticks as it starts the machine doesn't let it run for an hour" {
  var interlock = started_interlock()
  for ms in 30..3_600_000 by 10 { _ = interlock.feed(ms, "c R") }
  expect interlock.feed(3_600_000, "c R") == reset_held and interlock.permit() is none
}

test "a press of more than 5 s stops the machine, which then waits for a new press" {
  var interlock = started_interlock()
  for ms in 30..=5020 by 10 { expect interlock.feed(ms, "c R") == permitted }
  expect interlock.feed(5030, "c R") == reset_held and interlock.state() == :reset_held
  expect interlock.permit() is none
  expect interlock.feed(5040, "c") == stopped and interlock.state() == :awaiting_reset
  expect interlock.feed(5050, "c R") == permitted
}

test "a press is timed from power-up, and its release doesn't stand in for opening the door" {
  var interlock = Interlock(100ms, longest_press: 200ms)
  for ms in [0, 200] {
    expect interlock.feed(ms, "c R") == stopped and interlock.state() == :awaiting_open
  }

  expect interlock.feed(201, "c R") == reset_held
  expect interlock.feed(210, "c") == stopped and interlock.state() == :awaiting_open
  expect interlock.feed(220, "c R") == stopped
}

// An interlock whose door began to close at 310 ms, behind a press that was already too long.
fn closing_with_stuck_reset() -> Interlock {
  var interlock = Interlock(100ms, longest_press: 200ms)
  expect interlock.feed(0, "o R") == stopped and interlock.state() == :door_open
  expect interlock.feed(300, "o R") == reset_held
  expect interlock.feed(310, "a R") == reset_held
  interlock
}

test "the door is followed behind an overlong press, and the log has only what was reported" {
  var interlock = closing_with_stuck_reset()
  expect interlock.feed(350, "c R") == reset_held
  expect interlock.feed(360, "c") == stopped and interlock.state() == :awaiting_reset
  expect interlock.feed(370, "c R") == permitted
  expect interlock.read_log() == [
    "0s: awaiting_open -> door_open (A open, B open, reset down)",
    "300ms: door_open -> reset_held (A open, B open, reset down)",
    "360ms: reset_held -> awaiting_reset (A closed, B closed, reset up)",
    "370ms: awaiting_reset -> permitted (A closed, B closed, reset down)",
  ]
}

test "a latched fault comes before an overlong press" {
  var interlock = closing_with_stuck_reset()
  (ms, fault) = each((411, discrepancy), (309, clock_fault))
  expect interlock.feed(ms, "c R") == fault
}

test "time that goes backward is a latched fault" {
  var interlock = started_interlock()
  expect interlock.feed(19, "c") == clock_fault
  expect interlock.feed(30, "c R") == clock_fault
  expect interlock.feed(40, "o") == clock_fault
  expect interlock.feed(39, "o R") == clock_fault
  expect interlock.feed(50, "o") == clock_fault
  expect interlock.feed(60, "o R") == stopped
}

test "a clock fault neither hides a discrepancy nor replaces one" {
  var interlock = started_interlock()
  expect interlock.feed(0, "a") == clock_fault
  expect interlock.feed(101, "a") == discrepancy
  expect interlock.feed(0, "o R") == discrepancy
}

test "a stuck channel is reported on time, though the clock wraps while it's stuck" {
  var interlock = started_interlock(first_scan: 4_294_967_000)
  expect interlock.feed(4_294_967_200, "a") == stopped
  expect interlock.feed(4_294_967_260, "a") == stopped
  expect interlock.feed(4, "a") == clock_fault

  // It has been stuck for 60 ms before the wrap, and 40 ms since.
  expect interlock.feed(44, "a") == clock_fault
  expect interlock.feed(45, "a") == discrepancy
}

test "a stuck channel is reported, however often the clock goes back" {
  var interlock = started_interlock()
  expect interlock.feed(100, "a") == stopped
  for ms in [0, 50, 0, 50, 0] { expect interlock.feed(ms, "a") == clock_fault }
  expect interlock.feed(1, "a") == discrepancy
}

test "a stopped clock doesn't let the channels close any number of scans apart" {
  var interlock = Interlock(100ms)
  _ = interlock.feed(5000, "o")
  for _ in 0..1000 { _ = interlock.feed(5000, "a") }
  _ = interlock.feed(5000, "c")
  expect interlock.feed(5000, "c R") == clock_stopped
}

test "the 21st scan with one time is a latched fault, which a stopped clock can't clear" {
  var interlock = Interlock(100ms)
  _ = interlock.feed(5000, "o")
  for _ in 2..=20 {
    expect interlock.feed(5000, "a") == stopped and interlock.state() == :closing
  }

  expect interlock.feed(5000, "a") == clock_stopped and interlock.state() == :clock_stopped_fault
  expect interlock.feed(5000, "o R") == clock_stopped
  expect interlock.feed(5001, "o") == clock_stopped
  expect interlock.feed(5002, "o R") == stopped and interlock.state() == :door_open
}

test "as many scans may have one time as were asked for, each time that the clock ticks" {
  most = each(1, 2, 1000)
  var interlock = Interlock(100ms, same_time_scans: most)
  for ms in 0..3 {
    for _ in 0..most { expect interlock.feed(ms, "o") == stopped }
  }

  expect interlock.feed(2, "o") == clock_stopped
}

test "a permit doesn't outlast an hour without scans" {
  var interlock = started_interlock()
  expect interlock.feed(30, "c") == permitted
  expect interlock.feed(3_600_030, "c") == scan_pause and interlock.permit() is none
}

test "a pause of more than a second is a latched fault, which a late scan can't clear" {
  var interlock = started_interlock()
  expect interlock.feed(1020, "c") == permitted
  expect interlock.feed(2021, "c") == scan_pause and interlock.state() == :scan_pause_fault
  for (ms, signals) in [(2030, "c R"), (2040, "o"), (3041, "o R"), (3050, "o")] {
    expect interlock.feed(ms, signals) == scan_pause
  }

  expect interlock.feed(3060, "o R") == stopped and interlock.state() == :door_open
  expect interlock.feed(3070, "c") == stopped
  expect interlock.feed(3080, "c R") == permitted
}

test "scans may be exactly the longest pause apart, and the first may come at any time" {
  longest = each(1, 30_000)
  var interlock = Interlock(100ms, longest_pause: longest * 1ms)
  expect interlock.feed(3_600_000, "o") == stopped
  expect interlock.feed(3_600_000 + longest, "o") == stopped
  expect interlock.feed(3_600_001 + 2 * longest, "o") == scan_pause
}

test "a discrepancy comes before a pause, and a late scan can't clear it" {
  var interlock = Interlock(100ms)
  for (ms, signals) in [(0, "o"), (10, "a")] { _ = interlock.feed(ms, signals) }
  for (ms, signals) in [(2000, "c"), (2010, "o"), (4000, "o R")] {
    expect interlock.feed(ms, signals) == discrepancy
  }
}

test "a pause stays reported when the time goes backward, until a discrepancy replaces it" {
  var interlock = Interlock(100ms)
  _ = interlock.feed(0, "o")
  for (ms, signals) in [(2000, "o"), (1990, "o"), (2000, "b")] {
    expect interlock.feed(ms, signals) == scan_pause
  }

  expect interlock.feed(2101, "b") == discrepancy
}

test "a scan with a bad time neither replaces nor clears another timing fault" {
  // With these limits, each of the steps raises its fault.
  steps = [(-1, clock_fault), (0, clock_stopped), (1001, scan_pause)]
  (first, fault) = steps[each(0..3)]
  (second, _) = steps[each(0..3)]
  var interlock = Interlock(100ms, same_time_scans: 1)
  _ = interlock.feed(0, "o")
  expect interlock.feed(first, "o") == fault
  expect interlock.feed(first + second, each("o", "o R")) == fault
}

test "there's a permit only while motion is permitted" {
  expect Interlock(100ms).permit() is none and faulted_interlock().permit() is none
  var interlock = started_interlock()
  expect interlock.permit() is not none
  _ = interlock.feed(30, each("o", "a", "b"))
  expect interlock.permit() is none
}

test "the log gives each change of state once, with the scan that caused it" {
  var interlock = faulted_interlock()
  _ = interlock.feed(300, "a")
  expect interlock.read_log() == [
    "0s: awaiting_open -> door_open (A open, B open, reset up)",
    "10ms: door_open -> awaiting_reset (A closed, B closed, reset up)",
    "20ms: awaiting_reset -> permitted (A closed, B closed, reset down)",
    "100ms: permitted -> awaiting_open (A closed, B open, reset up)",
    "201ms: awaiting_open -> discrepancy_fault (A closed, B open, reset up)",
  ]

  expect interlock.read_log().is_empty()
}

test "a full log keeps the newest changes, says that it lost some, and stops nothing" {
  var interlock = Interlock(100ms, log_capacity: 1)
  for (ms, signals) in [(0, "o"), (10, "c")] { _ = interlock.feed(ms, signals) }
  expect interlock.feed(20, "c R") == permitted
  expect interlock.read_log() == [
    "(older changes were overwritten)",
    "20ms: awaiting_reset -> permitted (A closed, B closed, reset down)",
  ]
}

// Opens and closes the door once a millisecond, which changes the state in every scan.
fn Interlock.swing_door(edit self, scans: Int) {
  for ms in 0..scans {
    _ = @feed(ms, if ms % 2 == 0 { "o" } else { "c" })
  }
}

// Empties the log, and returns the time of each change in milliseconds, or none for a gap.
fn Interlock.read_log_times(edit self) -> List<Int?> {
  var times = List<Int?>()
  while @take_log_entry() is some(entry) {
    times.push(if entry is :change(change) { change.scan.at.ms() } else { none })
  }

  times
}

// Expects a new interlock's log to hold `capacity` changes, and then lose one for each extra scan.
fn expect_capacity(edit interlock: Interlock, capacity: Int, extra_scans: Int) {
  interlock.swing_door(capacity + extra_scans)
  var expected = List<Int?>()
  if extra_scans > 0 { expected.push(none) }
  for ms in extra_scans..capacity + extra_scans { expected.push(ms) }
  expect interlock.read_log_times() == expected
}

test "the log holds exactly as many changes as were asked for" {
  capacity = each(1, 2, 17, 255, 257, 70_000)
  var interlock = Interlock(100ms, log_capacity: capacity)
  expect_capacity(edit interlock, capacity, extra_scans: each(0, 1, 2 * capacity + 1))
}

test "the log holds 256 changes by default" {
  var interlock = Interlock(100ms)
  expect_capacity(edit interlock, 256, extra_scans: each(0, 1))
}

// Small steps in time, so that runs get through the sequence as well as into each fault.
type Tick = Int where -1 <= it <= 6

test "the log has every change of state" (steps: List<(Tick, Channel, Channel, Button)>) {
  var interlock = Interlock(8ms, log_capacity: 1), at = 0s
  for (tick, channel_a, channel_b, reset) in steps {
    at += tick * 1ms
    scan = Scan { at, channel_a, channel_b, reset }
    before = interlock.state()
    _ = interlock.scan(scan)
    after = interlock.state()
    if after != before {
      expect interlock.take_log_entry() == :change(Change { scan, before, after })
    }

    expect interlock.take_log_entry() is none
  }
}

test "the discrepancy time is exact at either end of the clock's range" {
  start = each(-30_000 * 365 * 24h, 30_000 * 365 * 24h)
  split = Scan { at: start, channel_a: :closed, channel_b: :open, reset: :up }
  var interlock = Interlock(100ms)
  expect interlock.scan(split) == stopped
  expect interlock.scan(Scan { ..split, at: start + 100ms }) == stopped
  expect interlock.scan(Scan { ..split, at: start + 100ms + 1us }) == discrepancy
}

// The code and the claims both subtract times, and a difference is clamped to the longest Duration.
test "a disagreement that's too long for a Duration is still a fault" {
  longest = Duration.from_ms(Int.max_value())
  split = Scan { at: -longest, channel_a: :closed, channel_b: :open, reset: :up }
  var interlock = Interlock(each(0s, 30s))
  expect interlock.scan(split) == stopped
  expect interlock.scan(Scan { ..split, at: longest, channel_b: :closed }) == discrepancy
}

fn debounced_interlock() -> Interlock { Interlock(100ms, debounce_time: 5ms) }

test "a door that bounces as it closes can be started, but only with a debounce time" {
  steps = [(0, "o"), (20, "c"), (22, "b"), (23, "c"), (40, "c R"), (41, "c")]
  var interlock = debounced_interlock()
  _ = interlock.play(steps, 60)
  expect interlock.read_log() == [
    "5ms: awaiting_open -> door_open (A open, B open, reset up)",
    "25ms: door_open -> closing (A closed, B closed, reset up)",
    "28ms: closing -> awaiting_reset (A closed, B closed, reset up)",
    "40ms: awaiting_reset -> permitted (A closed, B closed, reset down)",
  ]

  var plain = if each(true, false) { Interlock(100ms, debounce_time: 0s) } else { Interlock(100ms) }
  expect plain.play(steps, 60) == "0 door_open; 20 awaiting_reset; 22 awaiting_open"
}

test "a press that begins before the door counts as closed is held" {
  var interlock = debounced_interlock()
  expect interlock.play([(0, "o"), (20, "c"), (24, "c R"), (27, "c")], 60)
    == "5 door_open; 25 reset_held; 27 awaiting_reset"
}

test "a door has been opened only if it read open for the whole debounce time" {
  (closes, changes) = each((15, ""), (16, "15 door_open; 21 awaiting_reset; 30 permitted"))
  var interlock = debounced_interlock()
  expect interlock.play([(0, "c"), (10, "o"), (closes, "c"), (30, "c R"), (31, "c")], 60) == changes
  expect interlock.read_log().is_empty() == changes.is_empty()
}

test "flickers don't add up to an opening" {
  var interlock = debounced_interlock()
  expect interlock.play([(0, "o"), (5, "c"), (6, "o"), (11, "c"), (12, "o"), (17, "c")], 60) == ""
}

test "a disagreement is timed by the readings that count, and cleared with the door fully open" {
  var in_time = debounced_interlock(), late = debounced_interlock()
  expect in_time.play([(0, "o"), (20, "a"), (120, "c")], 220)
    == "5 door_open; 25 closing; 125 awaiting_reset"

  steps = [
    (0, "o"),
    (20, "a"),
    (121, "c"),
    (200, "o"),
    (203, "o R"),
    (204, "o"),
    (210, "o R"),
    (211, "o"),
  ]
  expect late.play(steps, 220) == "5 door_open; 25 closing; 126 discrepancy_fault; 210 door_open"
}

test "a flicker puts off the clearing of a fault, but doesn't restart a disagreement's timer" {
  (press, cleared) = each((215, ""), (216, "; 216 door_open"))
  var interlock = debounced_interlock()
  steps = [(0, "a"), (50, "c"), (55, "a"), (200, "o"), (210, "c R"), (211, "o"), (press, "o R")]
  expect interlock.play(steps, 220) == "106 discrepancy_fault{cleared}"
}

test "a closed door has to be opened again only if a channel comes to count as open" {
  var brief = debounced_interlock(), long = debounced_interlock()
  expect brief.play([(0, "o"), (20, "c"), (30, "a"), (32, "c"), (40, "c R"), (41, "c")], 60)
    == "5 door_open; 25 awaiting_reset; 40 permitted"
  expect long.play([(0, "o"), (20, "c"), (30, "a"), (36, "c"), (50, "c R"), (51, "c")], 200)
    == "5 door_open; 25 awaiting_reset; 35 awaiting_open"
}

test "a flicker stops a running machine in that scan, and only a new press starts it again" {
  flicker = each("o", "a", "b")
  var interlock = debounced_interlock()
  steps = [(0, "o"), (20, "c"), (30, "c R"), (31, "c"), (40, flicker), (41, "c"), (60, "c R")]
  expect interlock.play(steps, 70)
    == "5 door_open; 25 awaiting_reset; 30 permitted; 40 awaiting_reset; 60 permitted"
}

test "a door that opens stops the machine before it counts as open" {
  var interlock = Interlock(100ms, debounce_time: 50ms)
  expect interlock.play([(0, "o"), (60, "c"), (120, "c R"), (121, "c"), (130, "o")], 200)
    == "50 door_open; 110 awaiting_reset; 120 permitted; 130 awaiting_reset; 180 door_open"
}

test "a button that's down in a flicker is held, and starts nothing when the flicker ends" {
  (signals, start) = each(("c", ""), ("c R", "30 permitted; "))
  var interlock = debounced_interlock()
  steps = [(0, "o"), (20, "c"), (30, signals), (35, "a R"), (36, "c R"), (50, "c"), (60, "c R")]
  expect interlock.play(steps, 70)
    == "5 door_open; 25 awaiting_reset; {start}35 reset_held; 50 awaiting_reset; 60 permitted"
}

test "the log has the channels as they were read, and not as they count" {
  var interlock = debounced_interlock()
  _ = interlock.play([(0, "o"), (20, "a"), (25, "c"), (26, "a")], 40)
  expect interlock.read_log()[1] == "25ms: door_open -> closing (A closed, B closed, reset up)"
}

test "a step back counts as no time toward the debounce time, and takes none away" {
  var interlock = debounced_interlock()
  for ms in [100, 103] { expect interlock.feed(ms, "a") == stopped }
  expect interlock.feed(0, "a") == clock_fault
  (ms, answer) = each((1, clock_fault), (2, discrepancy))
  expect interlock.feed(ms, "a") == clock_fault

  // If B came to count as open, it does so until it has read closed, which takes too long here.
  expect interlock.feed(3, "c") == clock_fault
  expect interlock.feed(103, "c") == answer
}

test "after a step back, a door's time to be fully open starts afresh" {
  var interlock = debounced_interlock()
  for ms in [100, 110] { expect interlock.feed(ms, "o") == stopped }
  for ms in [0, 1] { expect interlock.feed(ms, "o") == clock_fault }
  (ms, answer) = each((5, clock_fault), (6, stopped))
  expect interlock.feed(ms, "o R") == answer
}

test "a reading is timed from the first scan that shows it, however late that comes" {
  var interlock = debounced_interlock()
  for (ms, signals) in [(0, "c"), (500, "o"), (504, "o")] { _ = interlock.feed(ms, signals) }
  expect interlock.state() == :awaiting_open
  expect interlock.feed(505, "o") == stopped and interlock.state() == :door_open
}

// Each bit says whether one channel reads closed in one of the five scans from 20 ms on.
test "however the channels bounce for 5 ms as the door closes, a press then starts the machine" {
  for pattern in 0..1024 {
    var interlock = debounced_interlock()
    _ = interlock.play([(0, "o")], 19)
    for ms in 0..5 {
      _ = interlock.feed(20 + ms, ["o", "a", "b", "c"][(pattern >> (2 * ms)) & 3])
    }

    for ms in 25..=30 { expect interlock.feed(ms, "c") == stopped }
    expect interlock.feed(31, "c R") == permitted
  }
}
