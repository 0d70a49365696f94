// The state machine that watches the door. It's a plain value, and each scan gives a new one.

// One of the door's two switch channels. A broken wire should read as open.
pub type Channel = open | closed
pub type Button = up | down

// What one control scan read. `at` is the time since any fixed start, such as power-up, on a clock
// that doesn't go backward.
pub data Scan { at: Duration, channel_a: Channel, channel_b: Channel, reset: Button }

// The longest that the channels may disagree.
pub type DiscrepancyTime = Duration where it >= 0s

// How many scans in a row may have the same time.
pub type SameTimeScans = Int where 1 <= it <= 1000

// What the integrator has set.
pub data Limits { discrepancy_time: DiscrepancyTime, same_time_scans: SameTimeScans }

// The codes go to operator panels and manuals, so a fault has to keep its own.
pub table Fault   | code: u8 | message: Str {
  discrepancy     | 1        | "the channels disagreed for too long"
  reset_held      | 2        | "the reset button is held down"
  clock_went_back | 3        | "the time went backward"
  clock_stopped   | 4        | "the clock has stopped"
}

pub table State     | fault: Fault?    | description: Str {
  awaiting_open     | none             | "waiting for both channels to open"
  door_open         | none             | "door open"
  closing           | none             | "waiting for the second channel to close"
  awaiting_reset    | none             | "waiting for reset"
  permitted         | none             | "motion permitted"
  reset_held        | :reset_held      | "waiting for reset to be released"
  discrepancy_fault | :discrepancy     | "discrepancy fault"
  clock_fault       | :clock_went_back | "clock fault"
}

pub type Monitor {
  pub readonly limits: Limits,
  pub readonly state: State = :awaiting_open,
  pub readonly previous: Scan? = none,
  // How long the channels had disagreed by the previous scan, if they did in it.
  pub readonly split_for: Duration? = none,
}

pub fn Monitor.new(limits: Limits) -> Monitor { Monitor { limits } }

pub fn Monitor.after(self, scan: Scan) -> Monitor {
  door = door_position(scan.channel_a, scan.channel_b)
  Monitor {
    limits: @limits,
    state: next_state(@state, door, @press(scan.reset), @timing(scan.at)),
    previous: scan,
    split_for: if door is :split { @split_time(scan.at) } else { none },
  }
}

type Door = open | split | closed

table door_position(channel_a: Channel, channel_b: Channel) -> Door {
  :open   | :open   => :open
  :closed | :closed => :closed
  _       | _       => :split
}

type Press = up | edge | held

// An edge has to be seen to rise, so a button that's down in the first scan is held.
fn Monitor.press(self, reset: Button) -> Press {
  if reset is :up { return :up }
  if @previous is some(previous) and previous.reset is :up { :edge } else { :held }
}

// How long a disagreement in the previous scan has lasted by now. It's added up scan by scan, so
// that a clock that goes back can't take any of it away.
fn Monitor.split_time(self, now: Duration) -> Duration {
  if @previous is some(previous) and @split_for is some(so_far) {
    so_far + max(now - previous.at, 0s)
  } else {
    0s
  }
}

type Timing = in_time | overdue | went_back

// This doesn't ask whether the channels agree by now, since they may have agreed too late.
fn Monitor.timing(self, now: Duration) -> Timing {
  if @previous is some(previous) and now < previous.at { return :went_back }
  if @split_time(now) > @limits.discrepancy_time { :overdue } else { :in_time }
}

// The first row that matches wins, so the latched faults have to stay on top.
table next_state(state: State, door: Door, press: Press, timing: Timing) -> State {
  :discrepancy_fault     | :open   | :edge          | :in_time or :overdue => :door_open
  :discrepancy_fault     | _       | _              | _                    => :discrepancy_fault
  _                      | _       | _              | :overdue             => :discrepancy_fault
  _                      | _       | _              | :went_back           => :clock_fault
  :clock_fault           | :open   | :edge          | _                    => :door_open
  :clock_fault           | _       | _              | _                    => :clock_fault
  _                      | :open   | _              | _                    => :door_open
  :door_open or :closing | :split  | _              | _                    => :closing
  _                      | :split  | _              | _                    => :awaiting_open
  :awaiting_open         | :closed | _              | _                    => :awaiting_open
  :permitted             | :closed | _              | _                    => :permitted
  :awaiting_reset        | :closed | :edge          | _                    => :permitted
  _                      | :closed | :up            | _                    => :awaiting_reset
  _                      | :closed | :edge or :held | _                    => :reset_held
}
