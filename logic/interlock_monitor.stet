// The state machine that watches an interlock. It's a plain value, and each scan gives a new one.

import ./inputs { Button, Channel, Position, door_position }
import ./settings { DebounceTime, DiscrepancyTime, Settings }
import ./states { State }
import ./timers { BounceTimer, Press, PressTimer, ScanTimer, SpellTimer, SplitTimer, StreakTimer }

// What one control scan read. `at` is the time since any fixed start, such as power-up, on a clock
// that doesn't go backward.
pub data Scan { at: Duration, channel_a: Channel, channel_b: Channel, reset: Button }

pub type InterlockMonitor {
  // Where the door's sequence stands. It goes on behind an overlong press, which `state` reports.
  pub readonly stage: State = :awaiting_open,
  pub readonly clock: ScanTimer,
  pub readonly debounce_time: DebounceTime,
  pub readonly channel_a: BounceTimer = BounceTimer(),
  pub readonly channel_b: BounceTimer = BounceTimer(),
  pub readonly channels: SplitTimer,
  pub readonly spell: SpellTimer = SpellTimer(),
  // Times the well-timed scans in a row that read both channels open. The door is fully open once
  // they've lasted the debounce time. What counts as open won't do for that, since it lags the
  // door.
  pub readonly opening: StreakTimer = StreakTimer(),
  pub readonly reset: PressTimer,
}
  // An overlong press ends a permit for good, and doesn't just hide it until the release.
  claim if @stage is :permitted { @reset.pressed_for <= @reset.longest_press }
  claim @stage is not :door_closed | :scan_mismatch_fault

pub fn InterlockMonitor.new(
  discrepancy_time: DiscrepancyTime,
  settings: Settings,
) -> InterlockMonitor {
  InterlockMonitor {
    clock: ScanTimer(settings.same_time_scans, settings.longest_pause),
    debounce_time: settings.debounce_time,
    channels: SplitTimer(discrepancy_time),
    reset: PressTimer(settings.longest_press),
  }
}

pub fn InterlockMonitor.state(self) -> State {
  if @reset.is_overlong() and not @stage.is_latched() { :reset_held } else { @stage }
}

pub fn InterlockMonitor.after(self, scan: Scan) -> InterlockMonitor {
  elapsed = @clock.elapsed(scan.at)
  channel_a = @channel_a.after(scan.channel_a, elapsed, @debounce_time)
  channel_b = @channel_b.after(scan.channel_b, elapsed, @debounce_time)
  door = door_position(channel_a.counted, channel_b.counted)
  reading = door_position(scan.channel_a, scan.channel_b)
  spell = @spell.after(reading, elapsed, @debounce_time)
  timing_fault = @clock.fault(scan.at)
  opening = @opening.after(reading is :open and timing_fault is none, elapsed)
  is_fully_open = opening.has_lasted(@debounce_time)
  is_overdue =
    @channels.is_overdue(elapsed) or spell.is_overdue(@channels.discrepancy_time, @debounce_time)
  press = @reset.press(scan.reset, elapsed)
  InterlockMonitor {
    ..self,
    clock: @clock.after(scan.at),
    channel_a,
    channel_b,
    channels: @channels.after(door, elapsed),
    spell,
    opening,
    reset: @reset.after(scan.reset, elapsed),
    stage: @latched_fault(is_overdue, timing_fault, clears: is_fully_open and press is :edge)
      else next_stage(@stage, is_fully_open, door, reading is :closed, press),
  }
}

// The latched fault that holds after this scan, if any. A discrepancy replaces a timing fault, and
// otherwise the first fault stays until it's cleared.
fn InterlockMonitor.latched_fault(
  self,
  is_overdue: Bool,
  timing_fault: State?,
  clears: Bool,
) -> State? {
  if is_overdue and @stage is not :discrepancy_fault { return :discrepancy_fault }
  if @stage.is_latched() and not clears { @stage } else { timing_fault }
}

// The start sequence, for a scan that leaves no latched fault. The first row that matches wins.
// It begins only with the door fully open. From there `door` goes by the readings that count, and
// `reads_closed` by this scan's own. A permit needs both, so that debouncing never delays a stop.
pub table next_stage(
  stage: State,
  is_fully_open: Bool,
  door: Position,
  reads_closed: Bool,
  press: Press,
) -> State {
  _                      | true | _               | _    | _         => :door_open
  :door_open             | _    | :open           | _    | _         => :door_open
  :door_open or :closing | _    | :split          | _    | _         => :closing
  _                      | _    | :open or :split | _    | _         => :awaiting_open
  :awaiting_open         | _    | :closed         | _    | _         => :awaiting_open
  :permitted             | _    | :closed         | _    | :overlong => :reset_held
  :permitted             | _    | :closed         | true | _         => :permitted
  :awaiting_reset        | _    | :closed         | true | :edge     => :permitted
  _                      | _    | :closed         | _    | :up       => :awaiting_reset
  _                      | _    | :closed         | _    | _         => :reset_held
}
