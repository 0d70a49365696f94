// The state machine that watches an interlock. It's a plain value, and each scan gives a new one.

import ./door_timers { DoorTimers }
import ./inputs { Button, Channel, Channels, Position }
import ./settings { DiscrepancyTime, Settings }
import ./states { State }
import ./timers { Press, PressTimer, ScanTimer }

// What one control scan read. `at` is the time since any fixed start, such as power-up, on a clock
// that doesn't go backward.
pub data Scan { at: Duration, channel_a: Channel, channel_b: Channel, reset: Button }

pub type InterlockMonitor {
  // Where the door's sequence stands. It goes on behind an overlong press, which `state` reports.
  pub readonly stage: State = :awaiting_open,
  pub readonly clock: ScanTimer,
  pub readonly door: DoorTimers,
  pub readonly reset: PressTimer,
}
  // An overlong press ends a permit for good, and doesn't just hide it until the release.
  claim if @stage is :permitted { @reset.pressed_for <= @reset.longest_press }
  claim @stage is not :door_closed | :scan_mismatch_fault

pub fn InterlockMonitor.new(
  discrepancy_time: DiscrepancyTime,
  settings: Settings,
) -> InterlockMonitor {
  InterlockMonitor {
    clock: ScanTimer(settings.same_time_scans, settings.longest_pause),
    door: DoorTimers(discrepancy_time, settings.debounce_time),
    reset: PressTimer(settings.longest_press),
  }
}

pub fn InterlockMonitor.state(self) -> State {
  if @reset.is_overlong() and not @stage.is_latched() { :reset_held } else { @stage }
}

pub fn InterlockMonitor.after(self, scan: Scan) -> InterlockMonitor {
  elapsed = @clock.elapsed(scan.at)
  timing_fault = @clock.fault(scan.at)
  channels = Channels { channel_a: scan.channel_a, channel_b: scan.channel_b }
  door = @door.after(channels, elapsed, is_well_timed: timing_fault is none)
  press = @reset.press(scan.reset, elapsed)
  clears = door.is_fully_open() and press is :edge
  InterlockMonitor {
    stage: @latched_fault(door.is_overdue, timing_fault, clears) else next_stage(
      @stage,
      door.is_fully_open(),
      door.position(),
      channels.position() is :closed,
      press,
    ),
    clock: @clock.after(scan.at),
    door,
    reset: @reset.after(scan.reset, elapsed),
  }
}

// The latched fault that holds after this scan, if any. A discrepancy replaces a timing fault, and
// otherwise the first fault stays until it's cleared.
fn InterlockMonitor.latched_fault(
  self,
  is_overdue: Bool,
  timing_fault: State?,
  clears: Bool,
) -> State? {
  if is_overdue and @stage is not :discrepancy_fault { return :discrepancy_fault }
  if @stage.is_latched() and not clears { @stage } else { timing_fault }
}

// The start sequence, for a scan that leaves no latched fault. The first row that matches wins.
// It begins only with the door fully open. From there `door` goes by the readings that count, and
// `reads_closed` by this scan's own. A permit needs both, so that debouncing never delays a stop.
pub table next_stage(
  stage: State,
  is_fully_open: Bool,
  door: Position,
  reads_closed: Bool,
  press: Press,
) -> State {
  _                      | true | _               | _    | _         => :door_open
  :door_open             | _    | :open           | _    | _         => :door_open
  :door_open or :closing | _    | :split          | _    | _         => :closing
  _                      | _    | :open or :split | _    | _         => :awaiting_open
  :awaiting_open         | _    | :closed         | _    | _         => :awaiting_open
  :permitted             | _    | :closed         | _    | :overlong => :reset_held
  :permitted             | _    | :closed         | true | _         => :permitted
  :awaiting_reset        | _    | :closed         | true | :edge     => :permitted
  _                      | _    | :closed         | _    | :up       => :awaiting_reset
  _                      | _    | :closed         | _    | _         => :reset_held
}
