// The interlock's laws, for any run of scans from power-up. This file is only here for its proofs.
//
// Each law is a function that drives a real Interlock. Its claims speak only of the scans and the
// answers, in terms that are defined here and share nothing with the code. A law about a run's last
// scan covers all of them, since each scan is the last of a shorter run.

import ./guard_door { DiscrepancyTime, Interlock, LogCapacity, Scan, Status }

spec fn both_open(scan: Scan) -> Bool { scan.channel_a is :open and scan.channel_b is :open }
spec fn both_closed(scan: Scan) -> Bool { scan.channel_a is :closed and scan.channel_b is :closed }
spec fn disagree(scan: Scan) -> Bool { scan.channel_a != scan.channel_b }

spec fn is_reset_edge(scans: [Scan], i: Int) -> Bool {
  0 < i < scans.size and scans[i - 1].reset is :up and scans[i].reset is :down
}

spec fn went_back(scans: [Scan], i: Int) -> Bool {
  0 < i < scans.size and scans[i].at < scans[i - 1].at
}

// Both channels were open in scan `opened`, one was closed in each scan from then until `closed`,
// and both from there until `end`. They closed within the limit, by a clock that never went back.
spec fn closed_in_time(scans: [Scan], limit: Duration, opened: Int, closed: Int, end: Int) -> Bool {
  0 <= opened < closed < end <= scans.size
    and both_open(scans[opened])
    and (every i in opened + 1..closed { disagree(scans[i]) })
    and (every i in closed..end { both_closed(scans[i]) })
    and scans[closed].at - scans[opened + 1].at <= limit
    and every i in opened + 1..end { not went_back(scans, i) }
}

// The door closed in time and has stayed closed, and reset rose in a later scan.
spec fn is_start(scans: [Scan], limit: Duration, opened: Int, closed: Int, pressed: Int) -> Bool {
  closed_in_time(scans, limit, opened, closed, scans.size)
    and pressed > closed
    and is_reset_edge(scans, pressed)
}

// There's never a permit without the whole start sequence.
pub fn permit_needs_start(limit: DiscrepancyTime, capacity: LogCapacity, scans: [Scan]) -> Bool {
  claim if result {
    any opened in 0..scans.size {
      any closed in 0..scans.size {
        any pressed in 0..scans.size { is_start(scans, limit, opened, closed, pressed) }
      }
    }
  }

  var interlock = Interlock(limit, capacity)
  spec var last_open = 0
  spec var first_closed = 0
  spec var press = 0
  for n, scan in scans {
    invariant remembers(interlock, limit, scans, n)
    invariant match interlock.state() {
      :door_open => last_open == n - 1 and is_closing(interlock, scans, last_open, n)
      :closing => last_open < n - 1 and is_closing(interlock, scans, last_open, n)
      :awaiting_reset | :reset_held => closed_in_time(scans, limit, last_open, first_closed, n)
      :permitted => closed_in_time(scans, limit, last_open, first_closed, n)
        and first_closed < press < n
        and is_reset_edge(scans, press)
      :awaiting_open | :discrepancy_fault | :clock_fault => true
    }

    spec before = interlock.state()
    _ = interlock.scan(scan)
    spec last_open = if both_open(scan) { n } else { last_open }
    spec first_closed = if before is :door_open | :closing { n } else { first_closed }
    spec press = if before is :permitted { press } else { n }
  }

  interlock.permit() is not none
}

// The rest is for the invariants, and no claim uses it.

// What an interlock knows after the first n scans, in any state.
spec fn remembers(interlock: Interlock, limit: Duration, scans: [Scan], n: Int) -> Bool {
  memory = interlock.memory()
  0 <= n <= scans.size
    and memory.discrepancy_time == limit
    and if n == 0 {
      memory.state is :awaiting_open and memory.previous is none and memory.split_since is none
    } else {
      memory.previous == scans[n - 1] and (memory.split_since is not none) == disagree(scans[n - 1])
    }
}

// Both channels were open in scan `opened`, and the timer has run for any scans since.
spec fn is_closing(interlock: Interlock, scans: [Scan], opened: Int, n: Int) -> Bool {
  0 <= opened < n <= scans.size
    and both_open(scans[opened])
    and (every i in opened + 1..n { disagree(scans[i]) and not went_back(scans, i) })
    and if opened + 1 < n { interlock.memory().split_since == scans[opened + 1].at }
}
