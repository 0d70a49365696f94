// The interlock's laws, for any settings and any run of scans from power-up.
//
// Most are functions that drive a real Interlock. Their claims speak only of the scans and the
// answers, in the terms of interlock_terms.stet. A law about a run's last scan covers all of them,
// since each scan is the last of a shorter run.

part of proved

// Starting.

// There's never a permit without the whole start sequence, and reset is only reported as held if it
// has been down for too long, or ever since the door closed or flickered.
pub fn permit_needs_start(limits: Limits, capacity: LogCapacity, scans: [Scan]) -> Status {
  claim if result.is_permitted {
    any opened in 0..scans.size {
      any closed in 0..scans.size {
        any pressed in 0..scans.size { is_start(scans, limits, opened, closed, pressed) }
      }
    }
  }

  claim if result.is_permitted {
    really_cycled(scans, limits, :a) and really_cycled(scans, limits, :b)
  }

  claim if result.fault == :reset_held and not is_overlong(scans, limits, scans.size - 1) {
    any opened in 0..scans.size {
      any closed in 0..scans.size {
        has_opened(scans, limits, opened)
          and closed_in_time(scans, limits, opened, closed, scans.size)
          and any since in 0..scans.size { is_held_since(scans, closed, since, scans.size) }
      }
    }
  }

  var interlock = power_up(limits, capacity)
  var answer = Status { is_permitted: false, fault: none }
  spec var last_open = 0
  spec var first_closed = 0
  spec var press = 0
  spec var held_since = 0
  for n, scan in scans {
    invariant remembers(interlock, limits, scans, n) and answer == status_of(interlock)
    invariant if interlock.memory().stage is :door_open | :closing | :awaiting_reset | :reset_held
        | :permitted {
      has_opened(scans, limits, last_open)
    }

    invariant match interlock.memory().stage {
      :door_open =>
        last_open == n - 1 and is_closing(interlock.memory().door, scans, limits, last_open, n)
      :closing =>
        last_open < n - 1 and is_closing(interlock.memory().door, scans, limits, last_open, n)
      :awaiting_reset =>
        closed_in_time(scans, limits, last_open, first_closed, n) and scans[n - 1].reset is :up
      :reset_held => closed_in_time(scans, limits, last_open, first_closed, n)
        and (is_held_since(scans, first_closed, held_since, n) or is_overlong(scans, limits, n - 1))
      :permitted => closed_in_time(scans, limits, last_open, first_closed, n)
        and first_closed < press < n
        and is_reset_edge(scans, press)
        and every i in press..n { reads_closed(scans[i]) and not is_overlong(scans, limits, i) }
      :awaiting_open | :discrepancy_fault | :clock_fault | :clock_stopped_fault
        | :scan_pause_fault => true
      :door_closed | :scan_mismatch_fault => false
    }

    spec before = interlock.memory().stage
    answer = interlock.scan(scan)
    spec last_open = if both_open(scans, limits, n) { n } else { last_open }
    spec first_closed = if before is :door_open | :closing { n } else { first_closed }
    spec press = if before is :permitted { press } else { n }
    spec held_since = if before is :reset_held { held_since } else { n }
  }

  proof closing_is_no_flicker(scans, limits, :a, last_open, first_closed)
  proof closing_is_no_flicker(scans, limits, :b, last_open, first_closed)
  answer
}

// No machine starts until its door has been fully open since the last bad scan. This goes by what
// the scans read, so no slip in what counts as open can hide behind it.
pub fn permit_needs_opening(limits: Limits, capacity: LogCapacity, scans: [Scan]) -> Status {
  claim if result.is_permitted {
    any full in 0..scans.size { is_watched_since(scans, limits, full, scans.size) }
  }

  var interlock = power_up(limits, capacity)
  var answer = Status { is_permitted: false, fault: none }
  spec var last_full = 0
  for n, scan in scans {
    invariant remembers(interlock, limits, scans, n) and answer == status_of(interlock)
    invariant if interlock.memory().stage is :door_open | :closing | :awaiting_reset | :reset_held
        | :permitted {
      is_watched_since(scans, limits, last_full, n)
    }

    answer = interlock.scan(scan)
    spec last_full = if is_fully_open(scans, limits, n) { n } else { last_full }
  }

  answer
}

// Once the door has opened with no fault latched, closing it in time gives a permit if reset is
// then pressed, and a fault if it has been down all along, or ever since a flicker.
pub fn start_gives_permit(
  limits: Limits,
  capacity: LogCapacity,
  scans: [Scan],
  opened: Int,
  closed: Int,
  pressed: Int,
  since: Int,
) -> List<Status> {
  spec is_ready =
    has_opened(scans, limits, opened) and closed_in_time(scans, limits, opened, closed, scans.size)

  claim result.size == scans.size
  claim if is_start(scans, limits, opened, closed, pressed) and not is_latched(result[opened]) {
    result[scans.size - 1].is_permitted
  }

  claim if is_ready
      and is_held_since(scans, closed, since, scans.size)
      and not is_latched(result[opened]) {
    result[scans.size - 1].fault == :reset_held
  }

  var interlock = power_up(limits, capacity), answers = List<Status>()
  for n, scan in scans {
    invariant remembers(interlock, limits, scans, n) and answers.size == n
    invariant if n > 0 { answers[n - 1] == status_of(interlock) }
    invariant follows_opening(interlock, limits, scans, n)
    invariant if is_ready and n > opened and not is_latched(answers[opened]) {
      if n <= closed {
        interlock.memory().stage is :door_open | :closing
          and is_closing(interlock.memory().door, scans, limits, opened, n)
      } else if pressed < n and is_start(scans, limits, opened, closed, pressed) {
        interlock.memory().stage is :permitted
      } else if is_held_since(scans, closed, since, n) {
        interlock.memory().stage is :reset_held
      } else {
        interlock.memory().stage is :permitted
          or (interlock.memory().stage is :awaiting_reset and scans[n - 1].reset is :up)
          or (interlock.memory().stage is :reset_held and scans[n - 1].reset is :down)
      }
    }

    answers.push(interlock.scan(scan))
  }

  answers
}

// Faults.

// The latched faults are raised, kept and cleared in exactly the scans where they should be.
pub fn faults_latch(limits: Limits, capacity: LogCapacity, scans: [Scan]) -> List<Status> {
  claim result.size == scans.size
  claim discrepancy_is_right(scans, limits, result, scans.size - 1)
  claim timing_fault_is_right(scans, limits, result, scans.size - 1)

  var interlock = power_up(limits, capacity), answers = List<Status>()
  for n, scan in scans {
    invariant remembers(interlock, limits, scans, n) and answers.size == n
    invariant if n > 0 { answers[n - 1] == status_of(interlock) }
    invariant if interlock.memory().door.disagreement.lasted is some(length) {
      length == disagreement_length(scans, limits, n - 1)
        and (interlock.state() is :discrepancy_fault or length <= limits.discrepancy_time)
    }

    invariant discrepancy_is_right(scans, limits, answers, n - 1)

    // The prover finds this one by itself, but it is the other half of the argument.
    invariant timing_fault_is_right(scans, limits, answers, n - 1)

    answers.push(interlock.scan(scan))
  }

  answers
}

// A clock that goes back can't hide a stuck switch. If the channels have disagreed ever since scan
// `stuck`, any scan whose time is more than the limit after it says so.
pub fn stuck_switch_is_reported(
  limits: Limits,
  capacity: LogCapacity,
  scans: [Scan],
  stuck: Int,
) -> Status {
  claim if is_stuck(scans, limits, stuck, scans.size)
      and scans[scans.size - 1].at - scans[stuck].at > min(limits.discrepancy_time, most_time) {
    result.fault == :discrepancy
  }

  var interlock = power_up(limits, capacity)
  var answer = Status { is_permitted: false, fault: none }
  for n, scan in scans {
    invariant remembers(interlock, limits, scans, n) and answer == status_of(interlock)
    invariant if interlock.memory().door.disagreement.lasted is some(length) {
      length >= 0s
        and (interlock.state() is :discrepancy_fault or length <= limits.discrepancy_time)
        and if is_stuck(scans, limits, stuck, n) { length >= scans[n - 1].at - scans[stuck].at }
    }

    answer = interlock.scan(scan)
  }

  answer
}

// Nor can chatter hide one, whatever its pattern, and whatever the button and the clock do.
// Channels that just stay apart are one such pattern, so debouncing puts off their fault by 50 ms
// at most.
pub fn chatter_is_reported(
  limits: Limits,
  capacity: LogCapacity,
  scans: [Scan],
  began: Int,
) -> Status? {
  claim if chatters_too_long(scans, limits, began) { result?.fault == :discrepancy }

  proof restless_is_one_spell(scans, limits, began, scans.size - 1)
  faults_latch(limits, capacity, scans).last()
}

// A button that has been down for longer than the longest press leaves a fault and no permit,
// whatever the door and the clock did meanwhile.
pub fn stuck_reset_is_reported(
  limits: Limits,
  capacity: LogCapacity,
  scans: [Scan],
  stuck: Int,
) -> Status {
  claim if stuck < scans.size
      and is_held(scans, stuck, scans.size)
      and scans[scans.size - 1].at - scans[stuck].at > min(limits.longest_press, most_time) {
    result.fault is not none and not result.is_permitted
  }

  var interlock = power_up(limits, capacity)
  var answer = Status { is_permitted: false, fault: none }
  for n, scan in scans {
    invariant remembers(interlock, limits, scans, n) and answer == status_of(interlock)
    invariant if stuck < n and is_held(scans, stuck, n) {
      press_length(scans, n - 1) >= scans[n - 1].at - scans[stuck].at
    }

    answer = interlock.scan(scan)
  }

  answer
}

// After any run, reset stays down through the scans in `held`, and then comes up. That leaves the
// interlock where its twin is, whose button was up all that while, or else waiting for a new press
// where the twin still runs.
pub fn door_is_followed(
  limits: Limits,
  capacity: LogCapacity,
  scans: [Scan],
  held: [Scan],
  release: Scan,
) -> (State, State) {
  claim if scans.last()?.reset == :down and release.reset is :up {
    result.0 == result.1 or (result.0 is :awaiting_reset and result.1 is :permitted)
  }

  var interlock = power_up(limits, capacity), twin = power_up(limits, capacity)
  for n, scan in scans {
    invariant remembers(interlock, limits, scans, n) and interlock.memory() == twin.memory()

    _ = interlock.scan(scan)
    _ = twin.scan(scan)
  }

  for scan in held {
    invariant if scans.last()?.reset == :down { are_twins(interlock, twin) }

    _ = interlock.scan(Scan { ..scan, reset: :down })
    _ = twin.scan(Scan { ..scan, reset: :up })
  }

  _ = interlock.scan(release)
  _ = twin.scan(release)
  (interlock.state(), twin.state())
}

// If the interlock can't tell what the door did between scans `first` and `last`, the machine stays
// off with a fault, until someone presses reset in a later scan with the door fully open.
pub fn lost_time_stops_motion(
  limits: Limits,
  capacity: LogCapacity,
  scans: [Scan],
  first: Int,
  last: Int,
) -> Status {
  spec is_lost = stood_still(scans, min(limits.same_time_scans, most_scans), first, last)
    or went_unwatched(scans, min(limits.longest_pause, most_time), first, last)

  claim if is_lost and is_unacknowledged(scans, limits, last, scans.size) {
    result.fault is not none and not result.is_permitted
  }

  var interlock = power_up(limits, capacity)
  var answer = Status { is_permitted: false, fault: none }
  for n, scan in scans {
    invariant remembers(interlock, limits, scans, n) and answer == status_of(interlock)
    invariant if stood_still(scans, limits.same_time_scans, first, last) and first < n <= last {
      same_time_run(scans, n - 1) >= n - first
    }

    invariant if is_lost and n > last and is_unacknowledged(scans, limits, last, n) {
      is_latched(answer)
    }

    answer = interlock.scan(scan)
  }

  answer
}

// What an operator reads.

// The last scan of any run leaves a state that's true to its name. Unless that's a latched fault,
// an overlong press is reported, and an operator who did what the state before asked has got
// further.
pub fn states_are_true(limits: Limits, capacity: LogCapacity, scans: [Scan]) -> Step {
  require not scans.is_empty()
  spec last = scans.size - 1

  claim describes(result.after, scans, limits, last, result.answer)
  claim is_latched(result.answer) or waits_as_it_says(result, scans, limits, last)
  claim is_latched(result.answer)
    or if is_overlong(scans, limits, last) { result.after is :reset_held }

  var interlock = power_up(limits, capacity)
  for n in 0..scans.size - 1 {
    invariant remembers(interlock, limits, scans, n)
    invariant follows_opening(interlock, limits, scans, n)
    invariant if interlock.memory().stage is :awaiting_reset { scans[n - 1].reset is :up }

    _ = interlock.scan(scans[n])
  }

  before = interlock.state()
  answer = interlock.scan(scans[scans.size - 1])
  Step { before, answer, after: interlock.state() }
}

// Debouncing.

// What counts never changes for a flicker, so no flicker is a step in any law here.
pub proof fn flicker_never_counts(scans: [Scan], limits: Limits, wire: Wire, i: Int) {
  require 0 <= i < scans.size

  spec now = counted(scans, limits, wire, i)

  claim if now != counted(scans, limits, wire, i - 1) { has_lasted(scans, limits, wire, now, i) }

  steady_since_change(scans, wire, i)
}

// What every law here means by "fully open", in terms of the scans alone.
pub proof fn fully_open_is_as_read(scans: [Scan], limits: Limits, last: Int) {
  claim is_fully_open(scans, limits, last) == any first in 0..last + 1 {
    stood_open(scans, limits, first, last)
      and time_between(scans, first, last) >= limits.debounce_time
  }

  open_for_is_longest(scans, limits, last)
}

// With no debounce time, every law here is about the channels just as they're read.
pub proof fn no_debounce_counts_at_once(scans: [Scan], limits: Limits, wire: Wire, i: Int) {
  require limits.debounce_time == 0s and 0 <= i < scans.size
  claim counted(scans, limits, wire, i) == reading(scans[i], wire)
}

// Nor do spells and full openings add anything then. A spell is just a disagreement, and a door is
// fully open in any well-timed scan that reads it open.
pub proof fn no_debounce_adds_no_rule(scans: [Scan], limits: Limits, i: Int) {
  require limits.debounce_time == 0s and 0 <= i < scans.size
  claim spell_length(scans, limits, i) == disagreement_length(scans, limits, i)
  claim is_fully_open(scans, limits, i)
    == (both_open(scans, limits, i) and is_well_timed(scans, limits, i))

  if i > 0 { no_debounce_adds_no_rule(scans, limits, i - 1) }
}
