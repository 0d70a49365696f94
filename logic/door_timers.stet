// All that's timed of one door, for an interlock and a cell alike. It's a plain value, and each
// scan gives a new one. It holds no settings, since a cell copies all its doors in every scan.

import ./inputs { Channels, Position, door_position }
import ./settings { DebounceTime, DiscrepancyTime }
import ./timers { BounceTimer, SpellTimer, StreakTimer, Timing }

pub type DoorTimers {
  pub readonly bounce_a: BounceTimer = BounceTimer(),
  pub readonly bounce_b: BounceTimer = BounceTimer(),
  // Times the scans in a row in which the readings that count disagree.
  pub readonly disagreement: StreakTimer = StreakTimer(),
  pub readonly spell: SpellTimer = SpellTimer(),
  // Times the well-timed scans in a row that read both channels open. What counts as open won't do
  // for that, since it lags the door.
  pub readonly opening: StreakTimer = StreakTimer(),
  // Whether the latest scan found that the channels had disagreed for too long, or read them apart
  // too late in a spell.
  pub readonly is_overdue: Bool = false,
  // Whether it found that the opening had lasted the debounce time.
  pub readonly is_fully_open: Bool = false,
}

pub fn DoorTimers.new() -> DoorTimers { DoorTimers {} }

// It's inline because a call would make an interlock's scan about a tenth slower.
pub inline fn DoorTimers.after(
  self,
  channels: Channels,
  timing: Timing,
  discrepancy_time: DiscrepancyTime,
  debounce_time: DebounceTime,
) -> DoorTimers {
  elapsed = timing.elapsed
  bounce_a = @bounce_a.after(channels.channel_a, elapsed, debounce_time)
  bounce_b = @bounce_b.after(channels.channel_b, elapsed, debounce_time)
  spell = @spell.after(channels.position(), elapsed, debounce_time)
  opening = @opening.after(channels.position() is :open and timing.fault is none, elapsed)
  DoorTimers {
    bounce_a,
    bounce_b,
    disagreement: @disagreement.after(bounce_a.counted != bounce_b.counted, elapsed),
    spell,
    opening,
    // This doesn't ask whether the channels agree by now, since they may have agreed too late.
    is_overdue: @disagreement.length_by_now(elapsed) > discrepancy_time
      or spell.is_overdue(discrepancy_time, debounce_time),
    is_fully_open: opening.has_lasted(debounce_time),
  }
}

// Nobody knows what the door did in a scan that was missed, so a full opening starts afresh.
pub fn DoorTimers.after_missed_scan(self) -> DoorTimers {
  DoorTimers { ..self, opening: StreakTimer() }
}

// Where the door stands by the readings that count.
pub fn DoorTimers.position(self) -> Position { door_position(@bounce_a.counted, @bounce_b.counted) }
