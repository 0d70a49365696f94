// The interlock between a two-channel guard door and the drive that moves behind it.
//
// Call `Interlock.scan` once in every control scan. Motion is permitted only after both channels
// have opened, both have closed within the discrepancy time of each other, and reset has then been
// pressed. For several doors and zones, use a `Cell`.

pub module

must be proved
must not panic
must terminate

import ./cell
import ./logic/cell_change
import ./logic/cell_monitor { CellMonitor }
import ./logic/change_log { ChangeLog, Contents }
import ./logic/inputs
import ./logic/interlock_change { blank_interlock_change }
import ./logic/interlock_monitor { InterlockMonitor }
import ./logic/layout
import ./logic/settings { Settings }
import ./logic/states

// The laws in laws/ are about `new` and then `scan`, so nothing else may start or step a monitor.
claim never uses InterlockMonitor.new except [Interlock.new]
claim never uses InterlockMonitor.after except [Interlock.scan]
claim never uses CellMonitor.new except [Cell.new]
claim never uses CellMonitor.after except [Cell.scan]

pub type Channel = inputs.Channel
pub type Button = inputs.Button
pub type Scan = interlock_monitor.Scan
pub type DiscrepancyTime = settings.DiscrepancyTime
pub type SameTimeScans = settings.SameTimeScans
pub type LongestPause = settings.LongestPause
pub type LongestPress = settings.LongestPress
pub type DebounceTime = settings.DebounceTime
pub type Fault = states.Fault
pub type State = states.State
pub type Change = interlock_change.Change
pub type LogEntry = change_log.Entry<Change>
pub type LogCapacity = change_log.LogCapacity

pub type Cell = cell.Cell
pub type ZonePermit = cell.ZonePermit
pub type Layout = layout.Layout
pub type ValidLayout = layout.ValidLayout
pub type Channels = inputs.Channels
pub type CellScan = cell_monitor.CellScan
pub type ZoneState = cell_monitor.ZoneState
pub type CellChange = cell_change.CellChange
pub type DoorChange = cell_change.DoorChange
pub type ZoneChange = cell_change.ZoneChange
pub type CellLogEntry = change_log.Entry<CellChange>

// The answer to a scan. A scan that reports a fault never permits motion.
pub data Status { is_permitted: Bool, fault: Fault? }

// Evidence that an interlock permits motion now, for a drive's functions to take as a parameter.
// Only this module can seal one. It borrows its interlock, so it can't be kept past the next scan.
pub type MotionPermit = Permit<Permitting>
pub sealed Permit

// What's inside a permit. Any function here that makes one has to prove that motion is permitted.
unique type Permitting { interlock: read Interlock }
  claim @interlock.state() is :permitted

// It's unique so that nobody can keep a copy that still permits motion after the door has opened.
pub unique type Interlock { monitor: InterlockMonitor, log: ChangeLog<Change> }
  // The laws in laws/interlock.stet are about runs of scans, so no other call may affect a
  // decision.
  claim every pub method except [scan] { @monitor == old @monitor }

// A new interlock permits nothing until its door has been opened, even if it's closed now.
// This sets aside the log's memory, so call it before the control loop.
pub fn Interlock.new(
  discrepancy_time: DiscrepancyTime,
  log_capacity: LogCapacity = 256,
  same_time_scans: SameTimeScans = 20,
  longest_pause: LongestPause = 1s,
  longest_press: LongestPress = 5s,
  debounce_time: DebounceTime = 0s,
) -> Interlock {
  claim result.permit() is none
  claim result.log.contents() == Contents<Change> { capacity: log_capacity }

  settings = Settings { same_time_scans, longest_pause, longest_press, debounce_time }
  Interlock {
    monitor: InterlockMonitor(discrepancy_time, settings),
    log: ChangeLog(log_capacity, blank_interlock_change),
  }
}

// Takes in one control scan, and says whether motion is permitted until the next.
pub fn Interlock.scan(edit self, scan: Scan) -> Status {
  claim result.is_permitted == (@permit() is not none)
  claim if scan.channel_a is :open or scan.channel_b is :open { @permit() is none }
  claim if result.fault is not none { @permit() is none }

  // A button that was already down starts nothing.
  claim if (old self).permit() is none and @permit() is not none {
    scan.reset is :down and (old @monitor).reset.previous is :up
  }

  // The log has no say in the decision, so the laws hold whenever it's read, or if it never is.
  claim @monitor == (old @monitor).after(scan)
  claim result.fault == @state().fault

  // Each change of state is logged once, with the scan that caused it, and nothing else is.
  claim @log.contents()
    == if @state() == (old self).state() {
      (old @log).contents()
    } else {
      (old @log).contents()
        .after_record(Change { scan, before: (old self).state(), after: @state() })
    }

  claim never allocates
  claim never frees
  claim never panics
  claim terminates

  before = @state()
  @monitor = @monitor.after(scan)
  after = @state()
  if after != before { @log.record(Change { scan, before, after }) }
  Status { is_permitted: after is :permitted, fault: after.fault }
}

// Returns a permit if the latest scan permitted motion.
pub fn Interlock.permit(self) -> MotionPermit? {
  claim (result is not none) == (@state() is :permitted)
  claim never allocates
  claim never frees

  if @state() is :permitted { Permit(Permitting { interlock: self }) } else { none }
}

// Where the interlock is in its sequence, which tells an operator what to do next.
pub fn Interlock.state(self) -> State {
  claim never allocates
  claim never frees

  @monitor.state()
}

// Removes and returns the oldest unread entry of the log of state changes.
pub fn Interlock.take_log_entry(edit self) -> LogEntry? {
  claim result == (old @log).contents().next_entry()
  claim @log.contents() == (old @log).contents().after_take()
  claim never allocates
  claim never frees

  @log.take_entry()
}

// For the invariants in laws/interlock_lemmas.stet.
internal spec fn Interlock.memory(self) -> InterlockMonitor { @monitor }
