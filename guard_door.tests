// Feeds an interlock one scan. `signals` has A or B for each channel that's closed, and R if reset
// is down.
fn Interlock.feed(edit self, ms: Int, signals: Str) -> Status {
  @scan(Scan {
    at: ms * 1ms,
    channel_a: if signals.has('A') { :closed } else { :open },
    channel_b: if signals.has('B') { :closed } else { :open },
    reset: if signals.has('R') { :down } else { :up },
  })
}

// Feeds the same signals every 10 ms from `first` to `last`, and expects one answer to them all.
fn Interlock.expect_steady(edit self, first: Int, last: Int, signals: Str, answer: Status) {
  for ms in first..=last by 10 { expect @feed(ms, signals) == answer }
}

const stopped = Status { is_permitted: false, fault: none }
const running = Status { is_permitted: true, fault: none }
const discrepancy = Status { is_permitted: false, fault: :discrepancy }
const reset_held = Status { is_permitted: false, fault: :reset_held }
const clock_fault = Status { is_permitted: false, fault: :clock_went_back }
const clock_stopped = Status { is_permitted: false, fault: :clock_stopped }
const scan_pause = Status { is_permitted: false, fault: :scan_pause }

// An interlock with a discrepancy time of 100 ms, which has permitted motion since 20 ms after
// its first scan.
fn started(first_scan: Int = 0) -> Interlock {
  var interlock = Interlock(100ms)
  for (ms, signals) in [(0, ""), (10, "AB"), (20, "ABR")] {
    _ = interlock.feed(first_scan + ms, signals)
  }

  interlock
}

// The same, with channel A stuck closed, and a discrepancy fault since 201 ms.
fn faulted() -> Interlock {
  var interlock = started()
  for ms in [100, 201] { _ = interlock.feed(ms, "A") }
  interlock
}

test "each fault has its own code and message" {
  expect Fault.all.map(fault => (fault.name, Int(fault.code), fault.message)) == [
    ("discrepancy", 1, "the channels disagreed for too long"),
    ("reset_held", 2, "the reset button is held down"),
    ("clock_went_back", 3, "the time went backward"),
    ("clock_stopped", 4, "the clock has stopped"),
    ("scan_pause", 5, "the scans were too far apart"),
    ("scan_mismatch", 6, "the scan doesn't fit the cell"),
  ]
}

test "each state has its own description" {
  expect State.all.map(state => (state.name, state.description)) == [
    ("awaiting_open", "waiting for both channels to open"),
    ("door_open", "door open"),
    ("closing", "waiting for the second channel to close"),
    ("awaiting_reset", "waiting for reset"),
    ("permitted", "motion permitted"),
    ("reset_held", "waiting for reset to be released"),
    ("discrepancy_fault", "discrepancy fault"),
    ("clock_fault", "clock fault"),
    ("clock_stopped_fault", "clock stopped fault"),
    ("scan_pause_fault", "scan pause fault"),
    ("door_closed", "door closed"),
    ("scan_mismatch_fault", "scan mismatch fault"),
  ]
}

// This has to hold however the two lists above are reworded.
test "an operator can't take one state or fault for another" {
  expect Set.of(Fault.all.map(fault => fault.code)).size == Fault.all.size
  expect Set.of(Fault.all.map(fault => copy fault.message)).size == Fault.all.size
  expect Set.of(State.all.map(state => copy state.description)).size == State.all.size
  expect State.all.filter(state => state.description.contains("permitted")) == [State.permitted]
}

expect DiscrepancyTime.of(-1us) is none
expect DiscrepancyTime.of(0s) == 0s and DiscrepancyTime.of(30s) == 30s
expect DiscrepancyTime.of(30_001ms) is none and DiscrepancyTime.of(500s) is none
expect SameTimeScans.of(1) == 1 and SameTimeScans.of(1000) == 1000
expect SameTimeScans.of(0) is none and SameTimeScans.of(1001) is none
expect LongestPause.of(1us) == 1us and LongestPause.of(30s) == 30s
expect LongestPause.of(0s) is none and LongestPause.of(30_001ms) is none
expect LongestPress.of(1us) == 1us and LongestPress.of(30s) == 30s
expect LongestPress.of(0s) is none and LongestPress.of(30_001ms) is none
expect DebounceTime.of(0s) == 0s and DebounceTime.of(50ms) == 50ms
expect DebounceTime.of(each(-1ms, -1us, 50ms + 1us, 51ms)) is none
expect LogCapacity.of(0) is none

test "opening, closing and pressing reset permits motion" {
  var interlock = Interlock(100ms)
  expect interlock.feed(0, "") == stopped and interlock.state() == :door_open
  expect interlock.feed(10, each("A", "B")) == stopped and interlock.state() == :closing
  expect interlock.feed(110, "AB") == stopped and interlock.state() == :awaiting_reset
  expect interlock.feed(120, "ABR") == running
  expect interlock.feed(130, "AB") == running
}

test "a door that's closed at power-up has to be opened first" {
  var interlock = Interlock(100ms)
  expect interlock.feed(0, "AB") == stopped
  expect interlock.feed(10, "ABR") == stopped and interlock.state() == :awaiting_open
}

test "either channel opening withdraws the permit in that scan" {
  var interlock = started()
  expect interlock.feed(30, each("", "A", "B", "R", "AR", "BR")) == stopped
}

test "channels that open one at a time, and never together, don't allow a restart" {
  var interlock = started()
  for index, signals in ["A", "AB", "ABR", "B", "AB", "ABR", "A", "B", "AB", "ABR"] {
    expect interlock.feed(30 + index, signals) == stopped
  }
}

test "a disagreement is a fault once it's longer than the discrepancy time" {
  var interlock = Interlock(100ms)
  _ = interlock.feed(0, each("", "AB"))
  expect interlock.feed(10, each("A", "B")) == stopped
  expect interlock.feed(110, each("A", "B")) == stopped
  expect interlock.feed(111, each("A", "B")) == discrepancy
}

test "channels that agree too late are a fault, though no scan fell in between" {
  var interlock = Interlock(100ms)
  _ = interlock.feed(0, "")
  _ = interlock.feed(10, "A")
  expect interlock.feed(111, each("AB", "ABR", "", "R")) == discrepancy
}

test "with no discrepancy time, the channels have to move in the same instant" {
  var interlock = Interlock(0s)
  for signals in ["", "A", "AB"] { expect interlock.feed(5, signals) == stopped }
  expect interlock.feed(6, "ABR") == running
  expect interlock.feed(7, "A") == stopped
  expect interlock.feed(8, "") == discrepancy
}

test "a discrepancy fault stays unless reset is pressed while both channels are open" {
  var interlock = faulted()
  for index, signals in ["AR", "AB", "ABR", "R", "", "AB", "ABR", ""] {
    expect interlock.feed(300 + index, signals) == discrepancy
  }

  expect interlock.feed(400, "R") == stopped
}

test "the press that clears a fault doesn't start the machine too" {
  var interlock = faulted()
  expect interlock.feed(300, "R") == stopped
  expect interlock.feed(310, "ABR") == reset_held
  expect interlock.feed(320, "AB") == stopped
  expect interlock.feed(330, "ABR") == running
}

test "a reset that's down as the door closes is held until it's released" {
  var interlock = Interlock(100ms)
  _ = interlock.feed(0, each("", "R"))
  interlock.expect_steady(10, 60_000, "ABR", reset_held)
  expect interlock.feed(60_010, "AB") == stopped
  expect interlock.feed(60_020, "ABR") == running
}

test "a button that sticks as it starts the machine is found when the door next closes" {
  var interlock = started()
  interlock.expect_steady(30, 4000, "ABR", running)
  expect interlock.feed(4010, "R") == stopped
  expect interlock.feed(4020, "ABR") == reset_held
}

test "a button that sticks as it starts the machine doesn't let it run for an hour" {
  var interlock = started()
  for ms in 30..3_600_000 by 10 { _ = interlock.feed(ms, "ABR") }
  expect interlock.feed(3_600_000, "ABR") == reset_held and interlock.permit() is none
}

test "a press of more than 5 s stops the machine, which then waits for a new press" {
  var interlock = started()
  interlock.expect_steady(30, 5020, "ABR", running)
  expect interlock.feed(5030, "ABR") == reset_held and interlock.state() == :reset_held
  expect interlock.permit() is none
  expect interlock.feed(5040, "AB") == stopped and interlock.state() == :awaiting_reset
  expect interlock.feed(5050, "ABR") == running
}

test "a press is timed from power-up, and its release doesn't stand in for opening the door" {
  var interlock = Interlock(100ms, longest_press: 200ms)
  for ms in [0, 200] {
    expect interlock.feed(ms, "ABR") == stopped and interlock.state() == :awaiting_open
  }

  expect interlock.feed(201, "ABR") == reset_held
  expect interlock.feed(210, "AB") == stopped and interlock.state() == :awaiting_open
  expect interlock.feed(220, "ABR") == stopped
}

// An interlock whose door began to close at 310 ms, behind a press that was already too long.
fn closing_with_stuck_reset() -> Interlock {
  var interlock = Interlock(100ms, longest_press: 200ms)
  expect interlock.feed(0, "R") == stopped and interlock.state() == :door_open
  expect interlock.feed(300, "R") == reset_held
  expect interlock.feed(310, "AR") == reset_held
  interlock
}

test "the door is followed behind an overlong press, and the log has only what was reported" {
  var interlock = closing_with_stuck_reset()
  expect interlock.feed(350, "ABR") == reset_held
  expect interlock.feed(360, "AB") == stopped and interlock.state() == :awaiting_reset
  expect interlock.feed(370, "ABR") == running
  expect interlock.read_log() == [
    "0s: awaiting_open -> door_open (A open, B open, reset down)",
    "300ms: door_open -> reset_held (A open, B open, reset down)",
    "360ms: reset_held -> awaiting_reset (A closed, B closed, reset up)",
    "370ms: awaiting_reset -> permitted (A closed, B closed, reset down)",
  ]
}

test "a latched fault comes before an overlong press" {
  var interlock = closing_with_stuck_reset()
  (ms, fault) = each((411, discrepancy), (309, clock_fault))
  expect interlock.feed(ms, "ABR") == fault
}

test "time that goes backward is a latched fault" {
  var interlock = started()
  expect interlock.feed(19, "AB") == clock_fault
  expect interlock.feed(30, "ABR") == clock_fault
  expect interlock.feed(40, "") == clock_fault
  expect interlock.feed(39, "R") == clock_fault
  expect interlock.feed(50, "") == clock_fault
  expect interlock.feed(60, "R") == stopped
}

test "a clock fault neither hides a discrepancy nor replaces one" {
  var interlock = started()
  expect interlock.feed(0, "A") == clock_fault
  expect interlock.feed(101, "A") == discrepancy
  expect interlock.feed(0, "R") == discrepancy
}

test "a stuck channel is reported on time, though the clock wraps while it's stuck" {
  var interlock = started(first_scan: 4_294_967_000)
  expect interlock.feed(4_294_967_200, "A") == stopped
  expect interlock.feed(4_294_967_260, "A") == stopped
  expect interlock.feed(4, "A") == clock_fault

  // It has been stuck for 60 ms before the wrap, and 40 ms since.
  expect interlock.feed(44, "A") == clock_fault
  expect interlock.feed(45, "A") == discrepancy
}

test "a stuck channel is reported, however often the clock goes back" {
  var interlock = started()
  expect interlock.feed(100, "A") == stopped
  for ms in [0, 50, 0, 50, 0] { expect interlock.feed(ms, "A") == clock_fault }
  expect interlock.feed(1, "A") == discrepancy
}

test "a stopped clock doesn't let the channels close any number of scans apart" {
  var interlock = Interlock(100ms)
  _ = interlock.feed(5000, "")
  for _ in 0..1000 { _ = interlock.feed(5000, "A") }
  _ = interlock.feed(5000, "AB")
  expect interlock.feed(5000, "ABR") == clock_stopped
}

test "the 21st scan with one time is a latched fault, which a stopped clock can't clear" {
  var interlock = Interlock(100ms)
  _ = interlock.feed(5000, "")
  for _ in 2..=20 {
    expect interlock.feed(5000, "A") == stopped and interlock.state() == :closing
  }

  expect interlock.feed(5000, "A") == clock_stopped and interlock.state() == :clock_stopped_fault
  expect interlock.feed(5000, "R") == clock_stopped
  expect interlock.feed(5001, "") == clock_stopped
  expect interlock.feed(5002, "R") == stopped and interlock.state() == :door_open
}

test "as many scans may have one time as were asked for, each time that the clock ticks" {
  most = each(1, 2, 1000)
  var interlock = Interlock(100ms, same_time_scans: most)
  for ms in 0..3 {
    for _ in 0..most { expect interlock.feed(ms, "") == stopped }
  }

  expect interlock.feed(2, "") == clock_stopped
}

test "a permit doesn't outlast an hour without scans" {
  var interlock = started()
  expect interlock.feed(30, "AB") == running
  expect interlock.feed(3_600_030, "AB") == scan_pause and interlock.permit() is none
}

test "a pause of more than a second is a latched fault, which a late scan can't clear" {
  var interlock = started()
  expect interlock.feed(1020, "AB") == running
  expect interlock.feed(2021, "AB") == scan_pause and interlock.state() == :scan_pause_fault
  for (ms, signals) in [(2030, "ABR"), (2040, ""), (3041, "R"), (3050, "")] {
    expect interlock.feed(ms, signals) == scan_pause
  }

  expect interlock.feed(3060, "R") == stopped and interlock.state() == :door_open
  expect interlock.feed(3070, "AB") == stopped
  expect interlock.feed(3080, "ABR") == running
}

test "scans may be exactly the longest pause apart, and the first may come at any time" {
  longest = each(1, 30_000)
  var interlock = Interlock(100ms, longest_pause: longest * 1ms)
  expect interlock.feed(3_600_000, "") == stopped
  expect interlock.feed(3_600_000 + longest, "") == stopped
  expect interlock.feed(3_600_001 + 2 * longest, "") == scan_pause
}

test "a discrepancy comes before a pause, and a late scan can't clear it" {
  var interlock = Interlock(100ms)
  for (ms, signals) in [(0, ""), (10, "A")] { _ = interlock.feed(ms, signals) }
  for (ms, signals) in [(2000, "AB"), (2010, ""), (4000, "R")] {
    expect interlock.feed(ms, signals) == discrepancy
  }
}

test "a pause stays reported when the time goes backward, until a discrepancy replaces it" {
  var interlock = Interlock(100ms)
  _ = interlock.feed(0, "")
  for (ms, signals) in [(2000, ""), (1990, ""), (2000, "B")] {
    expect interlock.feed(ms, signals) == scan_pause
  }

  expect interlock.feed(2101, "B") == discrepancy
}

test "a scan with a bad time neither replaces nor clears another timing fault" {
  // With these limits, each of the steps raises its fault.
  steps = [(-1, clock_fault), (0, clock_stopped), (1001, scan_pause)]
  (first, fault) = steps[each(0..3)]
  (second, _) = steps[each(0..3)]
  var interlock = Interlock(100ms, same_time_scans: 1)
  _ = interlock.feed(0, "")
  expect interlock.feed(first, "") == fault
  expect interlock.feed(first + second, each("", "R")) == fault
}

test "there's a permit only while motion is permitted" {
  expect Interlock(100ms).permit() is none and faulted().permit() is none
  var interlock = started()
  expect interlock.permit() is not none
  _ = interlock.feed(30, each("", "A", "B"))
  expect interlock.permit() is none
}

fn Interlock.read_log(edit self) -> List<Text> {
  var lines = List<Text>()
  while @take_log_entry() is some(entry) { lines.push("{entry}") }
  lines
}

test "the log gives each change of state once, with the scan that caused it" {
  var interlock = faulted()
  _ = interlock.feed(300, "A")
  expect interlock.read_log() == [
    "0s: awaiting_open -> door_open (A open, B open, reset up)",
    "10ms: door_open -> awaiting_reset (A closed, B closed, reset up)",
    "20ms: awaiting_reset -> permitted (A closed, B closed, reset down)",
    "100ms: permitted -> awaiting_open (A closed, B open, reset up)",
    "201ms: awaiting_open -> discrepancy_fault (A closed, B open, reset up)",
  ]

  expect interlock.read_log().is_empty()
}

test "a full log keeps the newest changes, says that it lost some, and stops nothing" {
  var interlock = Interlock(100ms, log_capacity: 1)
  for (ms, signals) in [(0, ""), (10, "AB")] { _ = interlock.feed(ms, signals) }
  expect interlock.feed(20, "ABR") == running
  expect interlock.read_log() == [
    "(older changes were overwritten)",
    "20ms: awaiting_reset -> permitted (A closed, B closed, reset down)",
  ]
}

// Opens and closes the door once a millisecond, which changes the state in every scan.
fn Interlock.swing_door(edit self, scans: Int) {
  for ms in 0..scans {
    _ = @feed(ms, if ms % 2 == 0 { "" } else { "AB" })
  }
}

// Empties the log, and returns the time of each change in milliseconds, or none for a gap.
fn Interlock.read_log_times(edit self) -> List<Int?> {
  var times = List<Int?>()
  while @take_log_entry() is some(entry) {
    times.push(if entry is :change(change) { change.scan.at.ms() } else { none })
  }

  times
}

// Expects a new interlock's log to hold `capacity` changes, and then lose one for each extra scan.
fn expect_capacity(edit interlock: Interlock, capacity: Int, extra_scans: Int) {
  interlock.swing_door(capacity + extra_scans)
  var expected = List<Int?>()
  if extra_scans > 0 { expected.push(none) }
  for ms in extra_scans..capacity + extra_scans { expected.push(ms) }
  expect interlock.read_log_times() == expected
}

test "the log holds exactly as many changes as were asked for" {
  capacity = each(1, 2, 17, 255, 257, 70_000)
  var interlock = Interlock(100ms, log_capacity: capacity)
  expect_capacity(edit interlock, capacity, extra_scans: each(0, 1, 2 * capacity + 1))
}

test "the log holds 256 changes by default" {
  var interlock = Interlock(100ms)
  expect_capacity(edit interlock, 256, extra_scans: each(0, 1))
}

// Small steps in time, so that runs get through the sequence as well as into each fault.
type Tick = Int where -1 <= it <= 6

test "the log has every change of state" (steps: List<(Tick, Channel, Channel, Button)>) {
  var interlock = Interlock(8ms, log_capacity: 1), at = 0s
  for (tick, channel_a, channel_b, reset) in steps {
    at += tick * 1ms
    scan = Scan { at, channel_a, channel_b, reset }
    before = interlock.state()
    _ = interlock.scan(scan)
    after = interlock.state()
    if after != before {
      expect interlock.take_log_entry() == :change(Change { scan, before, after })
    }

    expect interlock.take_log_entry() is none
  }
}

test "the discrepancy time is exact at either end of the clock's range" {
  start = each(-30_000 * 365 * 24h, 30_000 * 365 * 24h)
  split = Scan { at: start, channel_a: :closed, channel_b: :open, reset: :up }
  var interlock = Interlock(100ms)
  expect interlock.scan(split) == stopped
  expect interlock.scan(Scan { ..split, at: start + 100ms }) == stopped
  expect interlock.scan(Scan { ..split, at: start + 100ms + 1us }) == discrepancy
}

// The code and the claims both subtract times, and a difference is clamped to the longest Duration.
test "a disagreement that's too long for a Duration is still a fault" {
  longest = Duration.from_ms(Int.max_value())
  split = Scan { at: -longest, channel_a: :closed, channel_b: :open, reset: :up }
  var interlock = Interlock(each(0s, 30s))
  expect interlock.scan(split) == stopped
  expect interlock.scan(Scan { ..split, at: longest, channel_b: :closed }) == discrepancy
}

fn debounced() -> Interlock { Interlock(100ms, debounce_time: 5ms) }

// Feeds a scan at every millisecond from 0 to `last`, with each step's signals from its time on.
// Returns each new state, and when it came.
fn Interlock.play(edit self, steps: [(Int, Str)], last: Int) -> Text {
  var changes = List<Text>()
  for ms in 0..=last {
    (_, signals) = steps.last_where(step => step.0 <= ms) else panic("no step at 0")
    before = @state()
    status = @feed(ms, signals)
    state = @state()
    expect status == Status { is_permitted: state is :permitted, fault: state.fault }
    if state != before { changes.push("{ms} {state.name}") }
  }

  changes.join(", ")
}

test "a door that bounces as it closes can be started, but only with a debounce time" {
  steps = [(0, ""), (20, "AB"), (22, "B"), (23, "AB"), (40, "ABR"), (41, "AB")]
  var interlock = debounced()
  _ = interlock.play(steps, 60)
  expect interlock.read_log() == [
    "5ms: awaiting_open -> door_open (A open, B open, reset up)",
    "25ms: door_open -> closing (A closed, B closed, reset up)",
    "28ms: closing -> awaiting_reset (A closed, B closed, reset up)",
    "40ms: awaiting_reset -> permitted (A closed, B closed, reset down)",
  ]

  var plain = if each(true, false) { Interlock(100ms, debounce_time: 0s) } else { Interlock(100ms) }
  expect plain.play(steps, 60) == "0 door_open, 20 awaiting_reset, 22 awaiting_open"
}

test "a press that begins before the door counts as closed is held" {
  var interlock = debounced()
  expect interlock.play([(0, ""), (20, "AB"), (24, "ABR"), (27, "AB")], 60)
    == "5 door_open, 25 reset_held, 27 awaiting_reset"
}

test "a door has been opened only if it read open for the whole debounce time" {
  (closes, changes) = each((15, ""), (16, "15 door_open, 21 awaiting_reset, 30 permitted"))
  var interlock = debounced()
  expect interlock.play([(0, "AB"), (10, ""), (closes, "AB"), (30, "ABR"), (31, "AB")], 60)
    == changes
  expect interlock.read_log().is_empty() == changes.is_empty()
}

test "flickers don't add up to an opening" {
  var interlock = debounced()
  expect interlock.play([(0, ""), (5, "AB"), (6, ""), (11, "AB"), (12, ""), (17, "AB")], 60) == ""
}

test "a disagreement is timed by the readings that count, and cleared with the door fully open" {
  var in_time = debounced(), late = debounced()
  expect in_time.play([(0, ""), (20, "A"), (120, "AB")], 220)
    == "5 door_open, 25 closing, 125 awaiting_reset"

  steps = [(0, ""), (20, "A"), (121, "AB"), (200, ""), (203, "R"), (204, ""), (210, "R"), (211, "")]
  expect late.play(steps, 220) == "5 door_open, 25 closing, 126 discrepancy_fault, 210 door_open"
}

test "a flicker puts off the clearing of a fault, but doesn't restart a disagreement's timer" {
  (press, cleared) = each((215, ""), (216, ", 216 door_open"))
  var interlock = debounced()
  steps = [(0, "A"), (50, "AB"), (55, "A"), (200, ""), (210, "ABR"), (211, ""), (press, "R")]
  expect interlock.play(steps, 220) == "106 discrepancy_fault{cleared}"
}

test "a closed door has to be opened again only if a channel comes to count as open" {
  var brief = debounced(), long = debounced()
  expect brief.play([(0, ""), (20, "AB"), (30, "A"), (32, "AB"), (40, "ABR"), (41, "AB")], 60)
    == "5 door_open, 25 awaiting_reset, 40 permitted"
  expect long.play([(0, ""), (20, "AB"), (30, "A"), (36, "AB"), (50, "ABR"), (51, "AB")], 200)
    == "5 door_open, 25 awaiting_reset, 35 awaiting_open"
}

test "a flicker stops a running machine in that scan, and only a new press starts it again" {
  flicker = each("", "A", "B")
  var interlock = debounced()
  steps = [(0, ""), (20, "AB"), (30, "ABR"), (31, "AB"), (40, flicker), (41, "AB"), (60, "ABR")]
  expect interlock.play(steps, 70)
    == "5 door_open, 25 awaiting_reset, 30 permitted, 40 awaiting_reset, 60 permitted"
}

test "a door that opens stops the machine before it counts as open" {
  var interlock = Interlock(100ms, debounce_time: 50ms)
  expect interlock.play([(0, ""), (60, "AB"), (120, "ABR"), (121, "AB"), (130, "")], 200)
    == "50 door_open, 110 awaiting_reset, 120 permitted, 130 awaiting_reset, 180 door_open"
}

test "a button that's down in a flicker is held, and starts nothing when the flicker ends" {
  (signals, start) = each(("AB", ""), ("ABR", "30 permitted, "))
  var interlock = debounced()
  steps = [(0, ""), (20, "AB"), (30, signals), (35, "AR"), (36, "ABR"), (50, "AB"), (60, "ABR")]
  expect interlock.play(steps, 70)
    == "5 door_open, 25 awaiting_reset, {start}35 reset_held, 50 awaiting_reset, 60 permitted"
}

test "the log has the channels as they were read, and not as they count" {
  var interlock = debounced()
  _ = interlock.play([(0, ""), (20, "A"), (25, "AB"), (26, "A")], 40)
  expect interlock.read_log()[1] == "25ms: door_open -> closing (A closed, B closed, reset up)"
}

test "a step back counts as no time toward the debounce time, and takes none away" {
  var interlock = debounced()
  for ms in [100, 103] { expect interlock.feed(ms, "A") == stopped }
  expect interlock.feed(0, "A") == clock_fault
  (ms, answer) = each((1, clock_fault), (2, discrepancy))
  expect interlock.feed(ms, "A") == clock_fault

  // If B came to count as open, it does so until it has read closed, which takes too long here.
  expect interlock.feed(3, "AB") == clock_fault
  expect interlock.feed(103, "AB") == answer
}

test "after a step back, a door's time to be fully open starts afresh" {
  var interlock = debounced()
  for ms in [100, 110] { expect interlock.feed(ms, "") == stopped }
  for ms in [0, 1] { expect interlock.feed(ms, "") == clock_fault }
  (ms, answer) = each((5, clock_fault), (6, stopped))
  expect interlock.feed(ms, "R") == answer
}

test "a reading is timed from the first scan that shows it, however late that comes" {
  var interlock = debounced()
  for (ms, signals) in [(0, "AB"), (500, ""), (504, "")] { _ = interlock.feed(ms, signals) }
  expect interlock.state() == :awaiting_open
  expect interlock.feed(505, "") == stopped and interlock.state() == :door_open
}

// Each bit says whether one channel reads closed in one of the five scans from 20 ms on.
test "however the channels bounce for 5 ms as the door closes, a press then starts the machine" {
  for pattern in 0..1024 {
    var interlock = debounced()
    _ = interlock.play([(0, "")], 19)
    for ms in 0..5 {
      _ = interlock.feed(20 + ms, ["", "A", "B", "AB"][(pattern >> (2 * ms)) & 3])
    }

    for ms in 25..=30 { expect interlock.feed(ms, "AB") == stopped }
    expect interlock.feed(31, "ABR") == running
  }
}
