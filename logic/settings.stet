// What an integrator can set, and within what range.

// The longest that the channels may disagree.
pub type DiscrepancyTime = Duration where 0s <= it <= 30s

// How many scans in a row may have the same time.
pub type SameTimeScans = Int where 1 <= it <= 1000

// The longest that a scan may come after the one before.
pub type LongestPause = Duration where 0s < it <= 30s

// The longest that reset may stay down.
pub type LongestPress = Duration where 0s < it <= 30s

// How long a channel's new reading has to last before it counts.
pub type DebounceTime = Duration where 0s <= it <= 50ms

// What's set once for an interlock or a whole cell. A discrepancy time is set for each door.
pub data Settings {
  same_time_scans: SameTimeScans,
  longest_pause: LongestPause,
  longest_press: LongestPress,
  debounce_time: DebounceTime,
}
