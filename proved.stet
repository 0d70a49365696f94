// Gathers the package's laws, for `stet prove`. This module is only here for its proofs.
//
// To see what's proved, read laws/interlock.stet and laws/cell.stet. Beside each, a `_terms` file
// defines the words that its claims use, and a `_lemmas` file has what only its proofs need.

part laws/interlock, laws/interlock_terms, laws/interlock_lemmas
part laws/cell, laws/cell_terms, laws/cell_lemmas

import ./guard_door {
  Cell, CellScan, Channel, Channels, DebounceTime, DiscrepancyTime, Fault, Interlock, Layout,
  LogCapacity, LongestPause, LongestPress, SameTimeScans, Scan, State, Status, ValidLayout,
}
import ./logic/cell_change { Transition }
import ./logic/cell_monitor { CellMonitor }
import ./logic/door_timers { DoorTimers }
import ./logic/timers { BounceTimer, PressTimer, ScanTimer, SpellTimer }
