// What an interlock's log says of a scan.

import ./change_log { Logged }
import ./interlock_monitor { Scan }
import ./states { State }

// A change of an interlock's state, with the scan that caused it.
pub data Change { scan: Scan, before: State, after: State }

pub const blank_interlock_change = Change {
  scan: Scan { at: 0s, channel_a: :open, channel_b: :open, reset: :up },
  before: :awaiting_open,
  after: :awaiting_open,
}

pub Change is Logged {
  fn line(self) -> Text {
    inputs = "A {@scan.channel_a.name}, B {@scan.channel_b.name}, reset {@scan.reset.name}"
    "{@scan.at}: {@before.name} -> {@after.name} ({inputs})"
  }
}
