// A cell of several doors and zones. Callers get its names from guard_door.stet.
//
// Call `Cell.scan` once in every control scan. A zone is permitted only after each of its doors has
// opened and closed in time, and its own reset has then been pressed.

import ./logic/cell_monitor { CellMonitor, CellScan, ZoneState }
import ./logic/layout { ValidLayout }
import ./logic/monitor { LongestPause, LongestPress, SameTimeScans, State }
import ./logic/timers { ScanTimer }

// It's unique so that nobody can keep a copy that still permits motion after a door has opened.
pub unique type Cell { monitor: CellMonitor }

// A new cell permits nothing until its doors have been opened, even if they're closed now.
pub fn Cell.new(
  layout: ValidLayout,
  same_time_scans: SameTimeScans = 20,
  longest_pause: LongestPause = 1s,
  longest_press: LongestPress = 5s,
) -> Cell {
  Cell { monitor: CellMonitor(layout, ScanTimer(same_time_scans, longest_pause), longest_press) }
}

// Takes in one control scan, which decides each zone's permit until the next.
pub fn Cell.scan(edit self, scan: CellScan) {
  claim never allocates
  claim never frees
  claim never panics
  claim terminates

  @monitor = @monitor.after(scan)
}

// Where a door is in its sequence, or its fault. It's none if the cell has no such door.
pub fn Cell.door_state(self, door: Int) -> State? {
  claim never allocates
  claim never frees

  if 1 <= door <= @monitor.door_count { @monitor.door_state(door - 1) } else { none }
}

// What a zone is waiting for, and at which door. It's none if the cell has no such zone.
pub fn Cell.zone_state(self, zone: Int) -> ZoneState? {
  claim never allocates
  claim never frees

  if 1 <= zone <= @monitor.zone_count { @monitor.zone_state(zone - 1) } else { none }
}
