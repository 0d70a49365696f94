// The state machine that watches an interlock. It's a plain value, and each scan gives a new one.

import ./door_timers { DoorTimers }
import ./inputs { Button, Channel, Channels }
import ./sequence { next_door_stage, next_reset_stage }
import ./settings { DebounceTime, DiscrepancyTime, Settings }
import ./states { State }
import ./timers { Press, PressTimer, ScanTimer }

// What one control scan read. `at` is the time since any fixed start, such as power-up, on a clock
// that doesn't go backward.
pub data Scan { at: Duration, channel_a: Channel, channel_b: Channel, reset: Button }

pub type InterlockMonitor {
  // Where the door's sequence stands. It goes on behind an overlong press, which `state` reports.
  pub readonly stage: State = :awaiting_open,
  pub readonly discrepancy_time: DiscrepancyTime,
  pub readonly debounce_time: DebounceTime,
  pub readonly clock: ScanTimer,
  pub readonly door: DoorTimers = DoorTimers(),
  pub readonly reset: PressTimer,
}
  // An overlong press ends a permit for good, and doesn't just hide it until the release.
  claim if @stage is :permitted { @reset.pressed_for <= @reset.longest_press }
  claim @stage is not :door_closed | :scan_mismatch_fault

pub fn InterlockMonitor.new(
  discrepancy_time: DiscrepancyTime,
  settings: Settings,
) -> InterlockMonitor {
  InterlockMonitor {
    discrepancy_time,
    debounce_time: settings.debounce_time,
    clock: ScanTimer(settings.same_time_scans, settings.longest_pause),
    reset: PressTimer(settings.longest_press),
  }
}

pub fn InterlockMonitor.state(self) -> State {
  if @reset.is_overlong() and not @stage.is_latched() { :reset_held } else { @stage }
}

pub fn InterlockMonitor.after(self, scan: Scan) -> InterlockMonitor {
  timing = @clock.timing(scan.at)
  channels = Channels { channel_a: scan.channel_a, channel_b: scan.channel_b }
  door = @door.after(channels, timing, @discrepancy_time, @debounce_time)
  press = @reset.press(scan.reset, timing.elapsed)
  clears = door.is_fully_open and press is :edge
  InterlockMonitor {
    ..self,
    stage: @latched_fault(door.is_overdue, timing.fault, clears)
      else @next_stage(door, channels, press),
    clock: @clock.after(scan.at),
    door,
    reset: @reset.after(scan.reset, timing.elapsed),
  }
}

// The latched fault that holds after this scan, if any. A discrepancy replaces a timing fault, and
// otherwise the first fault stays until it's cleared.
fn InterlockMonitor.latched_fault(
  self,
  is_overdue: Bool,
  timing_fault: State?,
  clears: Bool,
) -> State? {
  if is_overdue and @stage is not :discrepancy_fault { return :discrepancy_fault }
  if @stage.is_latched() and not clears { @stage } else { timing_fault }
}

// Where the start sequence stands after a scan that leaves no latched fault. `door` has already
// taken that scan.
fn InterlockMonitor.next_stage(self, door: DoorTimers, channels: Channels, press: Press) -> State {
  door_stage = next_door_stage(@stage, door.is_fully_open, door.position())
  if door_stage is not :door_closed { return door_stage }
  next_reset_stage(@stage, reads_closed: channels.position() is :closed, press)
}
