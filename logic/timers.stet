// What's timed from scan to scan: the scans themselves, a reset button, and a door's two channels.
// Each is a plain value, and each scan gives a new one.

import ./inputs { Button, Channel, Position }
import ./settings { DebounceTime, DiscrepancyTime, LongestPause, LongestPress, SameTimeScans }
import ./states { State }

pub type ScanTimer {
  pub readonly same_time_scans: SameTimeScans,
  pub readonly longest_pause: LongestPause,
  // The previous scan's time.
  pub readonly previous: Duration? = none,
  // How many scans in a row have had that time.
  pub readonly same_time_count: Size = 0,
}

pub fn ScanTimer.new(same_time_scans: SameTimeScans, longest_pause: LongestPause) -> ScanTimer {
  ScanTimer { same_time_scans, longest_pause }
}

pub fn ScanTimer.after(self, now: Duration) -> ScanTimer {
  ScanTimer { ..self, previous: now, same_time_count: @scans_at(now) }
}

// What the clock makes of one scan, for all that's timed in it.
pub data Timing { elapsed: Duration, fault: State? }

pub fn ScanTimer.timing(self, now: Duration) -> Timing {
  Timing { elapsed: @elapsed(now), fault: @fault(now) }
}

// The time that's known to have passed since the previous scan. The other timers add this up scan
// by scan, so that a clock that goes back can't take any time away.
fn ScanTimer.elapsed(self, now: Duration) -> Duration {
  if @previous is some(previous) { max(now - previous, 0s) } else { 0s }
}

// The state that a scan at this time calls for, if there's anything wrong with the time.
fn ScanTimer.fault(self, now: Duration) -> State? {
  previous = try @previous
  if now < previous { return :clock_fault }
  if @scans_at(now) > @same_time_scans { return :clock_stopped_fault }
  if now - previous > @longest_pause { return :scan_pause_fault }
  none
}

// How many scans in a row have had this time. The count stops at one too many, since a clock can
// stand still forever.
fn ScanTimer.scans_at(self, now: Duration) -> Size {
  if @previous is some(previous) and previous == now {
    min(@same_time_count, @same_time_scans) + 1
  } else {
    1
  }
}

pub type Press = up | edge | held | overlong

pub type PressTimer {
  pub readonly longest_press: LongestPress,
  // The button in the previous scan. An edge has to be seen to rise, so it starts as down.
  pub readonly previous: Button = :down,
  // How long it had been down by then, counting from the first scan that showed it.
  pub readonly pressed_for: Duration = 0s,
}

pub fn PressTimer.new(longest_press: LongestPress) -> PressTimer { PressTimer { longest_press } }

pub fn PressTimer.after(self, button: Button, elapsed: Duration) -> PressTimer {
  pressed_for = if button is :down and @previous is :down { @pressed_for + elapsed } else { 0s }
  PressTimer { ..self, previous: button, pressed_for }
}

pub fn PressTimer.press(self, button: Button, elapsed: Duration) -> Press {
  if button is :up { return :up }
  if @is_edge(button) { return :edge }
  if @after(button, elapsed).is_overlong() { :overlong } else { :held }
}

pub fn PressTimer.is_edge(self, button: Button) -> Bool { @previous is :up and button is :down }

pub fn PressTimer.is_overlong(self) -> Bool { @pressed_for > @longest_press }

// Times something that has been so in every scan, from the first of those scans.
pub type StreakTimer {
  // How long it had been so by the previous scan, if it was in it.
  pub readonly lasted: Duration? = none,
}

pub fn StreakTimer.new() -> StreakTimer { StreakTimer {} }

pub fn StreakTimer.after(self, is_so: Bool, elapsed: Duration) -> StreakTimer {
  StreakTimer { lasted: if is_so { @length_by_now(elapsed) } else { none } }
}

// How long the previous scan's streak has lasted by now, which is no time if there was none.
pub fn StreakTimer.length_by_now(self, elapsed: Duration) -> Duration {
  if @lasted is some(so_far) { so_far + elapsed } else { 0s }
}

pub fn StreakTimer.has_lasted(self, time: Duration) -> Bool {
  @lasted is some(so_far) and so_far >= time
}

// Debounces one channel.
pub type BounceTimer {
  // The reading that counts.
  pub readonly counted: Channel = :closed,
  // Times the scans in a row that show the other reading.
  pub readonly change: StreakTimer = StreakTimer(),
}

pub fn BounceTimer.new() -> BounceTimer { BounceTimer {} }

pub fn BounceTimer.after(
  self,
  reading: Channel,
  elapsed: Duration,
  debounce_time: DebounceTime,
) -> BounceTimer {
  change = @change.after(reading != @counted, elapsed)
  if change.has_lasted(debounce_time) { return BounceTimer { counted: reading } }
  BounceTimer { ..self, change }
}

// Times a spell, which begins when the channels read apart, and ends once they've read alike for
// the debounce time. It goes by each scan's own readings, since a channel that keeps flickering
// never counts as changed.
pub type SpellTimer {
  pub readonly under_way: StreakTimer = StreakTimer(),
  // Times the scans in a row that read alike, while a spell is under way.
  pub readonly alike: StreakTimer = StreakTimer(),
}

pub fn SpellTimer.new() -> SpellTimer { SpellTimer {} }

pub fn SpellTimer.after(
  self,
  reading: Position,
  elapsed: Duration,
  debounce_time: DebounceTime,
) -> SpellTimer {
  if @under_way.lasted is none and reading is not :split { return SpellTimer() }
  alike = @alike.after(reading is not :split, elapsed)
  SpellTimer { under_way: @under_way.after(not alike.has_lasted(debounce_time), elapsed), alike }
}

// Whether the scan that this timer last took read the channels apart too late in a spell.
pub fn SpellTimer.is_overdue(
  self,
  discrepancy_time: DiscrepancyTime,
  debounce_time: DebounceTime,
) -> Bool {
  @alike.lasted is none
    and @under_way.lasted is some(so_far)
    and so_far > discrepancy_time + debounce_time
}
