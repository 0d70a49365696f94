// The state machine that watches the door. It's a plain value, and each scan gives a new one.

// One of the door's two switch channels. A broken wire should read as open.
pub type Channel = open | closed
pub type Button = up | down

// What one control scan read. `at` is the time since any fixed start, such as power-up, on a clock
// that doesn't go backward.
pub data Scan { at: Duration, channel_a: Channel, channel_b: Channel, reset: Button }

// The longest that the channels may disagree.
pub type DiscrepancyTime = Duration where 0s <= it <= 30s

// How many scans in a row may have the same time.
pub type SameTimeScans = Int where 1 <= it <= 1000

// The longest that a scan may come after the one before.
pub type LongestPause = Duration where 0s < it <= 30s

// The longest that reset may stay down.
pub type LongestPress = Duration where 0s < it <= 30s

// What the integrator has set.
pub data Limits {
  discrepancy_time: DiscrepancyTime,
  same_time_scans: SameTimeScans,
  longest_pause: LongestPause,
  longest_press: LongestPress,
}

// The codes go to operator panels and manuals, so a fault has to keep its own.
pub table Fault   | code: u8 | message: Str {
  discrepancy     | 1        | "the channels disagreed for too long"
  reset_held      | 2        | "the reset button is held down"
  clock_went_back | 3        | "the time went backward"
  clock_stopped   | 4        | "the clock has stopped"
  scan_pause      | 5        | "the scans were too far apart"
}

pub table State       | fault: Fault?    | description: Str {
  awaiting_open       | none             | "waiting for both channels to open"
  door_open           | none             | "door open"
  closing             | none             | "waiting for the second channel to close"
  awaiting_reset      | none             | "waiting for reset"
  permitted           | none             | "motion permitted"
  reset_held          | :reset_held      | "waiting for reset to be released"
  discrepancy_fault   | :discrepancy     | "discrepancy fault"
  clock_fault         | :clock_went_back | "clock fault"
  clock_stopped_fault | :clock_stopped   | "clock stopped fault"
  scan_pause_fault    | :scan_pause      | "scan pause fault"
}

// Every fault but a held reset stays until it's cleared.
fn State.is_latched(self) -> Bool { @fault is some(fault) and fault is not :reset_held }

pub type Monitor {
  pub readonly limits: Limits,
  // Where the door's sequence stands. It goes on behind an overlong press, which `state` reports.
  pub readonly stage: State = :awaiting_open,
  pub readonly previous: Scan? = none,
  // How long the channels had disagreed by the previous scan, if they did in it.
  pub readonly split_for: Duration? = none,
  // How many scans in a row have had the previous scan's time.
  pub readonly same_time_count: Size = 0,
  // How long reset had been down by the previous scan.
  pub readonly pressed_for: Duration = 0s,
}
  // An overlong press ends a permit for good, and doesn't just hide it until the release.
  claim if @stage is :permitted { @pressed_for <= @limits.longest_press }

pub fn Monitor.new(limits: Limits) -> Monitor { Monitor { limits } }

pub fn Monitor.state(self) -> State {
  if @is_overlong(@pressed_for) and not @stage.is_latched() { :reset_held } else { @stage }
}

pub fn Monitor.after(self, scan: Scan) -> Monitor {
  door = door_position(scan.channel_a, scan.channel_b)
  press = @press(scan)
  Monitor {
    limits: @limits,
    stage: @latched_fault(scan.at, door, press) else next_stage(@stage, door, press),
    previous: scan,
    split_for: if door is :split { @split_time(scan.at) } else { none },
    same_time_count: @scans_at(scan.at),
    pressed_for: @press_time(scan),
  }
}

type Door = open | split | closed

table door_position(channel_a: Channel, channel_b: Channel) -> Door {
  :open   | :open   => :open
  :closed | :closed => :closed
  _       | _       => :split
}

// The time that's known to have passed since the previous scan. The timers add this up scan by
// scan, so that a clock that goes back can't take any time away.
fn Monitor.elapsed(self, now: Duration) -> Duration {
  if @previous is some(previous) { max(now - previous.at, 0s) } else { 0s }
}

type Press = up | edge | held | overlong

// An edge has to be seen to rise, so a button that's down in the first scan is held.
fn Monitor.press(self, scan: Scan) -> Press {
  if scan.reset is :up { return :up }
  if @previous is some(previous) and previous.reset is :up { return :edge }
  if @is_overlong(@press_time(scan)) { :overlong } else { :held }
}

// How long reset has been down, counting from the first scan that showed it.
fn Monitor.press_time(self, scan: Scan) -> Duration {
  if scan.reset is :down and @previous is some(previous) and previous.reset is :down {
    @pressed_for + @elapsed(scan.at)
  } else {
    0s
  }
}

fn Monitor.is_overlong(self, press_time: Duration) -> Bool { press_time > @limits.longest_press }

// How long a disagreement in the previous scan has lasted by now.
fn Monitor.split_time(self, now: Duration) -> Duration {
  if @split_for is some(so_far) { so_far + @elapsed(now) } else { 0s }
}

// How many scans in a row have had this time. The count stops at one too many, since a clock can
// stand still forever.
fn Monitor.scans_at(self, now: Duration) -> Size {
  if @previous is some(previous) and previous.at == now {
    min(@same_time_count, @limits.same_time_scans) + 1
  } else {
    1
  }
}

// The state that a scan at this time calls for, if there's anything wrong with the time.
fn Monitor.timing_fault(self, now: Duration) -> State? {
  previous = try @previous
  if now < previous.at { return :clock_fault }
  if @scans_at(now) > @limits.same_time_scans { return :clock_stopped_fault }
  if now - previous.at > @limits.longest_pause { return :scan_pause_fault }
  none
}

// The latched fault that holds after this scan, if any. A discrepancy replaces a timing fault, and
// otherwise the first fault stays until it's cleared.
fn Monitor.latched_fault(self, now: Duration, door: Door, press: Press) -> State? {
  // This doesn't ask whether the channels agree by now, since they may have agreed too late.
  is_overdue = @split_time(now) > @limits.discrepancy_time
  if is_overdue and @stage is not :discrepancy_fault { return :discrepancy_fault }

  timing_fault = @timing_fault(now)
  clears = door is :open and press is :edge and timing_fault is none
  if @stage.is_latched() and not clears { @stage } else { timing_fault }
}

// The start sequence, for a scan that leaves no latched fault. The first row that matches wins.
table next_stage(stage: State, door: Door, press: Press) -> State {
  _                      | :open   | _         => :door_open
  :door_open or :closing | :split  | _         => :closing
  _                      | :split  | _         => :awaiting_open
  :awaiting_open         | :closed | _         => :awaiting_open
  :permitted             | :closed | :overlong => :reset_held
  :permitted             | :closed | _         => :permitted
  :awaiting_reset        | :closed | :edge     => :permitted
  _                      | :closed | :up       => :awaiting_reset
  _                      | :closed | _         => :reset_held
}
