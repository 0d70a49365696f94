// The start sequence, in its two halves. A door has to open and close, and then its machine has to
// be reset. An interlock goes through one and then the other. In a cell, each door goes through the
// first, and each zone through the second. In both tables, the first row that matches wins.

import ./inputs { Position }
import ./states { State }
import ./timers { Press }

// A door's half, for a scan that leaves no latched fault. It begins only with the door fully open,
// and from there `position` goes by the readings that count.
pub table next_door_stage(stage: State, is_fully_open: Bool, position: Position) -> State {
  _                      | true | _               => :door_open
  :door_open             | _    | :open           => :door_open
  :door_open or :closing | _    | :split          => :closing
  _                      | _    | :open or :split => :awaiting_open
  :awaiting_open         | _    | :closed         => :awaiting_open
  _                      | _    | :closed         => :door_closed
}

// The button's half, for a scan that leaves all of a machine's doors `door_closed`. `reads_closed`
// goes by this scan's own readings, so that debouncing never delays a stop.
pub table next_reset_stage(stage: State?, reads_closed: Bool, press: Press) -> State {
  some(:permitted)      | _    | :overlong => :reset_held
  some(:permitted)      | true | _         => :permitted
  some(:awaiting_reset) | true | :edge     => :permitted
  _                     | _    | :up       => :awaiting_reset
  _                     | _    | _         => :reset_held
}
