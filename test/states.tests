// What an operator reads of each state and fault.

import guard_door { Fault, State }

test "each fault has its own code and message" {
  expect Fault.all.map(fault => (fault.name, Int(fault.code), fault.message)) == [
    ("discrepancy", 1, "the channels disagreed for too long"),
    ("reset_held", 2, "the reset button is held down"),
    ("clock_went_back", 3, "the time went backward"),
    ("clock_stopped", 4, "the clock has stopped"),
    ("scan_pause", 5, "the scans were too far apart"),
    ("scan_mismatch", 6, "the scan doesn't fit the cell"),
  ]
}

test "each state has its own description" {
  expect State.all.map(state => (state.name, state.description)) == [
    ("awaiting_open", "waiting for both channels to open"),
    ("door_open", "door open"),
    ("closing", "waiting for the second channel to close"),
    ("awaiting_reset", "waiting for reset"),
    ("permitted", "motion permitted"),
    ("reset_held", "waiting for reset to be released"),
    ("discrepancy_fault", "discrepancy fault"),
    ("clock_fault", "clock fault"),
    ("clock_stopped_fault", "clock stopped fault"),
    ("scan_pause_fault", "scan pause fault"),
    ("door_closed", "door closed"),
    ("scan_mismatch_fault", "scan mismatch fault"),
  ]
}

// This has to hold however the two lists above are reworded.
test "an operator can't take one state or fault for another" {
  expect Set.of(Fault.all.map(fault => fault.code)).size == Fault.all.size
  expect Set.of(Fault.all.map(fault => copy fault.message)).size == Fault.all.size
  expect Set.of(State.all.map(state => copy state.description)).size == State.all.size
  expect State.all.filter(state => state.description.contains("permitted")) == [State.permitted]
}
