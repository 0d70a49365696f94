// The states and faults that an operator sees.

// The codes go to operator panels and manuals, so a fault has to keep its own.
pub table Fault   | code: u8 | message: Str {
  discrepancy     | 1        | "the channels disagreed for too long"
  reset_held      | 2        | "the reset button is held down"
  clock_went_back | 3        | "the time went backward"
  clock_stopped   | 4        | "the clock has stopped"
  scan_pause      | 5        | "the scans were too far apart"
  scan_mismatch   | 6        | "the scan doesn't fit the cell"
}

pub table State       | fault: Fault?    | description: Str {
  awaiting_open       | none             | "waiting for both channels to open"
  door_open           | none             | "door open"
  closing             | none             | "waiting for the second channel to close"
  awaiting_reset      | none             | "waiting for reset"
  permitted           | none             | "motion permitted"
  reset_held          | :reset_held      | "waiting for reset to be released"
  discrepancy_fault   | :discrepancy     | "discrepancy fault"
  clock_fault         | :clock_went_back | "clock fault"
  clock_stopped_fault | :clock_stopped   | "clock stopped fault"
  scan_pause_fault    | :scan_pause      | "scan pause fault"
  // Only a cell shows these two.
  door_closed         | none             | "door closed"
  scan_mismatch_fault | :scan_mismatch   | "scan mismatch fault"
}

// Every fault but a held reset stays until it's cleared.
internal fn State.is_latched(self) -> Bool { @fault is some(fault) and fault is not :reset_held }
