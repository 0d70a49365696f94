// A cell of several doors and zones. Callers get its names from guard_door.stet.
//
// Call `Cell.scan` once in every control scan. A zone is permitted only after each of its doors has
// opened and closed in time, and its own reset has then been pressed.

import ./logic/cell_change { CellChange, Transition, blank_cell_change }
import ./logic/cell_monitor { CellMonitor, CellScan, ZoneState }
import ./logic/change_log { ChangeLog, Contents, Entry, LogCapacity }
import ./logic/layout { ValidLayout }
import ./logic/settings { DebounceTime, LongestPause, LongestPress, SameTimeScans, Settings }
import ./logic/states { State }

// Evidence that a cell permits motion in one zone now, for a drive's functions to take as a
// parameter. Only this module can seal one. It borrows its cell, so it can't be kept past the next
// scan.
pub unique type ZonePermit { seal: Seal<Permitting> }
sealed Seal

// What's inside a permit. Any function here that makes one has to prove that its zone is permitted.
unique type Permitting { cell: read Cell, zone: Int }
  claim @cell.zone_state(@zone)?.state == :permitted

// The number of the zone that a permit is for, so that a drive can refuse another's.
pub fn ZonePermit.zone(self) -> Int {
  claim never allocates
  claim never frees

  reveal @seal.zone
}

// It's unique so that nobody can keep a copy that still permits motion after a door has opened.
pub unique type Cell { monitor: CellMonitor, log: ChangeLog<CellChange> }
  // The laws in laws/cell.stet are about runs of scans, so no other call may affect a decision.
  claim every pub method except [scan] { @monitor == old @monitor }

// A new cell permits nothing until its doors have been opened, even if they're closed now.
// This sets aside the log's memory, so call it before the control loop.
pub fn Cell.new(
  layout: ValidLayout,
  log_capacity: LogCapacity = 256,
  same_time_scans: SameTimeScans = 20,
  longest_pause: LongestPause = 1s,
  longest_press: LongestPress = 5s,
  debounce_time: DebounceTime = 0s,
) -> Cell {
  claim every zone: Int { result.permit(zone) is none }
  claim result.log.contents() == Contents<CellChange> { capacity: log_capacity }
  claim result.monitor == CellMonitor(layout, Settings {
    same_time_scans,
    longest_pause,
    longest_press,
    debounce_time,
  })

  settings = Settings { same_time_scans, longest_pause, longest_press, debounce_time }
  Cell { monitor: CellMonitor(layout, settings), log: ChangeLog(log_capacity, blank_cell_change) }
}

// Takes in one control scan, which decides each zone's permit until the next.
pub fn Cell.scan(edit self, scan: CellScan) {
  // A permit needs a scan that fits, with both channels closed at every door of its zone.
  claim every zone in 0..@monitor.zone_count {
    if @permit(zone + 1) is not none { @monitor.shows_closed(scan, zone) }
  }

  // A zone is started only by its own button, and never by one that was already down.
  claim every zone in 0..@monitor.zone_count {
    if (old self).permit(zone + 1) is none and @permit(zone + 1) is not none {
      scan.resets.get(zone) == :down and (old @monitor).zones[zone].reset.previous is :up
    }
  }

  // A scan of the wrong size is fault 6 at every door that doesn't show a fault already.
  claim if scan.doors.size != @monitor.door_count or scan.resets.size != @monitor.zone_count {
    every door in 0..@monitor.door_count {
      @door_state(door + 1)?.fault == ((old self).door_state(door + 1)?.fault else :scan_mismatch)
    }
  }

  // The log has no say in the decision, so the laws hold whenever it's read, or if it never is.
  claim @monitor == (old @monitor).after(scan)

  // Each door's entry is logged once, and then each zone's, and nothing else is.
  claim @log.contents() == Transition { before: old @monitor, scan, after: @monitor }.logged(
    (old @log).contents(),
    @monitor.door_count + @monitor.zone_count,
  )

  claim never allocates
  claim never frees
  claim never panics
  claim terminates

  step = Transition { before: @monitor, scan, after: @monitor.after(scan) }
  @monitor = step.after
  for door in 0..step.before.door_count {
    invariant @log.contents() == step.logged((old @log).contents(), door)

    if step.door_change(door) is some(change) { @log.record(change) }
  }

  for zone in 0..step.before.zone_count {
    invariant @log.contents() == step.logged((old @log).contents(), step.before.door_count + zone)

    if step.zone_change(zone) is some(change) { @log.record(change) }
  }
}

// Returns a permit if the latest scan permitted motion in this zone.
pub fn Cell.permit(self, zone: Int) -> ZonePermit? {
  claim (result is not none) == (@zone_state(zone)?.state == :permitted)
  claim if result is some(permit) { permit.zone() == zone }
  claim never allocates
  claim never frees

  is_permitted = @zone_state(zone)?.state == :permitted
  if is_permitted { ZonePermit { seal: Seal(Permitting { cell: self, zone }) } } else { none }
}

// Where a door is in its sequence, or its fault. It's none if the cell has no such door.
pub fn Cell.door_state(self, door: Int) -> State? {
  claim never allocates
  claim never frees

  if 1 <= door <= @monitor.door_count { @monitor.door_state(door - 1) } else { none }
}

// What a zone is waiting for, and at which door. It's none if the cell has no such zone.
pub fn Cell.zone_state(self, zone: Int) -> ZoneState? {
  claim never allocates
  claim never frees

  if 1 <= zone <= @monitor.zone_count { @monitor.zone_state(zone - 1) } else { none }
}

// Removes and returns the oldest unread entry of the log of state changes.
pub fn Cell.take_log_entry(edit self) -> Entry<CellChange>? {
  claim result == (old @log).contents().next_entry()
  claim @log.contents() == (old @log).contents().after_take()
  claim never allocates
  claim never frees

  @log.take_entry()
}

// For the invariants in laws/cell_lemmas.stet.
internal spec fn Cell.memory(self) -> CellMonitor { @monitor }
