// The interlock's laws, for any run of scans from power-up. This file is only here for its proofs.
//
// Each law is a function that drives a real Interlock. Its claims speak only of the scans and the
// answers, in terms that are defined here and share nothing with the code. A law about a run's last
// scan covers all of them, since each scan is the last of a shorter run.

part proved_cell

import ./guard_door {
  Cell, CellScan, Channel, Channels, DebounceTime, DiscrepancyTime, Fault, Interlock, Layout,
  LogCapacity, LongestPause, LongestPress, SameTimeScans, Scan, State, Status, ValidLayout,
}
import ./logic/cell_change { Transition }
import ./logic/cell_monitor { CellMonitor }
import ./logic/door_timers { DoorTimers }
import ./logic/timers { BounceTimer, PressTimer, ScanTimer, SpellTimer }

// What the integrator has set.
pub data Limits {
  discrepancy_time: DiscrepancyTime,
  same_time_scans: SameTimeScans,
  longest_pause: LongestPause,
  longest_press: LongestPress,
  debounce_time: DebounceTime,
}

// Makes an interlock as an integrator would.
fn power_up(limits: Limits, capacity: LogCapacity) -> Interlock {
  Interlock(
    discrepancy_time: limits.discrepancy_time,
    log_capacity: capacity,
    same_time_scans: limits.same_time_scans,
    longest_pause: limits.longest_pause,
    longest_press: limits.longest_press,
    debounce_time: limits.debounce_time,
  )
}

// Which of a door's two channels.
pub type Wire = a | b

spec fn reading(scan: Scan, wire: Wire) -> Channel {
  if wire is :a { scan.channel_a } else { scan.channel_b }
}

spec fn reads_closed(scan: Scan) -> Bool { scan.channel_a is :closed and scan.channel_b is :closed }

spec fn reads_open(scan: Scan) -> Bool { scan.channel_a is :open and scan.channel_b is :open }

spec fn reads_apart(scan: Scan) -> Bool { scan.channel_a != scan.channel_b }

// The time that's known to have passed since a channel began to read as it does in scan i.
spec fn steady_for(scans: [Scan], wire: Wire, i: Int) -> Duration {
  claim result >= 0s

  if 0 < i < scans.size and reading(scans[i - 1], wire) == reading(scans[i], wire) {
    steady_for(scans, wire, i - 1) + time_to(scans, i)
  } else {
    0s
  }
}

// The reading that counts in scan i. Before the first scan, that's closed.
spec fn counted(scans: [Scan], limits: Limits, wire: Wire, i: Int) -> Channel {
  if not (0 <= i < scans.size) { return :closed }
  if steady_for(scans, wire, i) >= limits.debounce_time { return reading(scans[i], wire) }
  counted(scans, limits, wire, i - 1)
}

// These three go by the readings that count, as the comments below do unless they say "read".
spec fn both_open(scans: [Scan], limits: Limits, i: Int) -> Bool {
  counted(scans, limits, :a, i) is :open and counted(scans, limits, :b, i) is :open
}

spec fn both_closed(scans: [Scan], limits: Limits, i: Int) -> Bool {
  counted(scans, limits, :a, i) is :closed and counted(scans, limits, :b, i) is :closed
}

spec fn disagree(scans: [Scan], limits: Limits, i: Int) -> Bool {
  counted(scans, limits, :a, i) != counted(scans, limits, :b, i)
}

// The time that's known to have passed since the channels began to read alike, if scan i does.
spec fn alike_for(scans: [Scan], i: Int) -> Duration {
  claim result >= 0s

  if 0 < i < scans.size and not reads_apart(scans[i - 1]) {
    alike_for(scans, i - 1) + time_to(scans, i)
  } else {
    0s
  }
}

// Whether a spell is under way once scan i has been taken.
spec fn is_in_spell(scans: [Scan], limits: Limits, i: Int) -> Bool {
  if not (0 <= i < scans.size) { return false }
  reads_apart(scans[i])
    or (is_in_spell(scans, limits, i - 1) and alike_for(scans, i) < limits.debounce_time)
}

// The time that's known to have passed in a spell that has lasted up to scan i.
spec fn spell_length(scans: [Scan], limits: Limits, i: Int) -> Duration {
  claim result >= 0s

  if 0 < i < scans.size and is_in_spell(scans, limits, i - 1) {
    spell_length(scans, limits, i - 1) + time_to(scans, i)
  } else {
    0s
  }
}

spec fn is_late_in_spell(scans: [Scan], limits: Limits, i: Int) -> Bool {
  0 <= i < scans.size
    and reads_apart(scans[i])
    and spell_length(scans, limits, i) > limits.discrepancy_time + limits.debounce_time
}

spec fn is_reset_edge(scans: [Scan], i: Int) -> Bool {
  0 < i < scans.size and scans[i - 1].reset is :up and scans[i].reset is :down
}

spec fn went_back(scans: [Scan], i: Int) -> Bool {
  0 < i < scans.size and scans[i].at < scans[i - 1].at
}

// How many scans in a row, up to scan i, have its time.
spec fn same_time_run(scans: [Scan], i: Int) -> Int {
  claim result >= 1

  if 0 < i < scans.size and scans[i].at == scans[i - 1].at {
    same_time_run(scans, i - 1) + 1
  } else {
    1
  }
}

spec fn has_stopped(scans: [Scan], limits: Limits, i: Int) -> Bool {
  same_time_run(scans, i) > limits.same_time_scans
}

spec fn has_paused(scans: [Scan], limits: Limits, i: Int) -> Bool {
  0 < i < scans.size and scans[i].at - scans[i - 1].at > limits.longest_pause
}

// What's wrong with the time of scan i, if anything is.
spec fn timing_fault(scans: [Scan], limits: Limits, i: Int) -> Fault? {
  if went_back(scans, i) { return :clock_went_back }
  if has_stopped(scans, limits, i) { return :clock_stopped }
  if has_paused(scans, limits, i) { return :scan_pause }
  none
}

spec fn is_well_timed(scans: [Scan], limits: Limits, i: Int) -> Bool {
  not went_back(scans, i) and not has_stopped(scans, limits, i) and not has_paused(scans, limits, i)
}

// How long both channels have read open together in well-timed scans, if scan i is one of those.
spec fn open_for(scans: [Scan], limits: Limits, i: Int) -> Duration? {
  claim if result is some(time) {
    0s <= time <= min(steady_for(scans, :a, i), steady_for(scans, :b, i))
  }

  if not (0 <= i < scans.size and reads_open(scans[i]) and is_well_timed(scans, limits, i)) {
    return none
  }

  if open_for(scans, limits, i - 1) is some(so_far) { so_far + time_to(scans, i) } else { 0s }
}

spec fn is_fully_open(scans: [Scan], limits: Limits, i: Int) -> Bool {
  open_for(scans, limits, i) is some(time) and time >= limits.debounce_time
}

// The door is fully open in scan i, or was in an earlier one and has counted as open ever since.
spec fn has_opened(scans: [Scan], limits: Limits, i: Int) -> Bool {
  if i < 0 { return false }
  is_fully_open(scans, limits, i)
    or (both_open(scans, limits, i) and has_opened(scans, limits, i - 1))
}

// The time that's known to have passed between scan i and the one before.
spec fn time_to(scans: [Scan], i: Int) -> Duration {
  if 0 < i < scans.size { max(scans[i].at - scans[i - 1].at, 0s) } else { 0s }
}

// The time that's known to have passed in a press that scan i still shows.
spec fn press_length(scans: [Scan], i: Int) -> Duration {
  claim result >= 0s

  if 0 < i < scans.size and scans[i - 1].reset is :down and scans[i].reset is :down {
    press_length(scans, i - 1) + time_to(scans, i)
  } else {
    0s
  }
}

spec fn is_overlong(scans: [Scan], limits: Limits, i: Int) -> Bool {
  press_length(scans, i) > limits.longest_press
}

spec fn is_latched(answer: Status) -> Bool { answer.fault is some(fault) and fault != :reset_held }

// Both channels were open in scan `opened`, one was closed in each scan from then until `closed`,
// and both from there until `end`. They closed within the limit, and all those scans were well
// timed, with none too late in a spell.
spec fn closed_in_time(scans: [Scan], limits: Limits, opened: Int, closed: Int, end: Int) -> Bool {
  0 <= opened < closed < end <= scans.size
    and both_open(scans, limits, opened)
    and (every i in opened + 1..closed { disagree(scans, limits, i) })
    and (every i in closed..end { both_closed(scans, limits, i) })
    and scans[closed].at - scans[opened + 1].at <= limits.discrepancy_time
    and every i in opened..end {
      is_well_timed(scans, limits, i) and not is_late_in_spell(scans, limits, i)
    }
}

// The door opened fully, closed in time and has stayed closed, and reset rose in a later scan. From
// then on, both channels have read closed, and no press has lasted too long.
spec fn is_start(scans: [Scan], limits: Limits, opened: Int, closed: Int, pressed: Int) -> Bool {
  has_opened(scans, limits, opened)
    and closed_in_time(scans, limits, opened, closed, scans.size)
    and pressed > closed
    and is_reset_edge(scans, pressed)
    and every i in pressed..scans.size {
      reads_closed(scans[i]) and not is_overlong(scans, limits, i)
    }
}

spec fn is_held(scans: [Scan], closed: Int, end: Int) -> Bool {
  0 <= closed and end <= scans.size and every i in closed..end { scans[i].reset is :down }
}

// Reset has been down ever since scan `since`, in which the door closed or later read as not
// closed.
spec fn is_held_since(scans: [Scan], closed: Int, since: Int, end: Int) -> Bool {
  closed <= since < end
    and is_held(scans, since, end)
    and (since == closed or not reads_closed(scans[since]))
}

// The time that's known to have passed from scan `first` to scan `last`.
spec fn time_between(scans: [Scan], first: Int, last: Int) -> Duration {
  if 0 <= first < last { time_between(scans, first, last - 1) + time_to(scans, last) } else { 0s }
}

// A channel read this way in every scan of a stretch that ends with scan `last`, and that took at
// least the debounce time. So it was no flicker.
spec fn has_lasted(scans: [Scan], limits: Limits, wire: Wire, shown: Channel, last: Int) -> Bool {
  last < scans.size and any first in 0..last + 1 {
    (every i in first..last + 1 { reading(scans[i], wire) == shown })
      and time_between(scans, first, last) >= limits.debounce_time
  }
}

// A channel read open and later closed, and neither was a flicker. This doesn't use `counted`.
spec fn really_cycled(scans: [Scan], limits: Limits, wire: Wire) -> Bool {
  any opened in 0..scans.size {
    any closed in opened + 1..scans.size {
      has_lasted(scans, limits, wire, :open, opened)
        and has_lasted(scans, limits, wire, :closed, closed)
    }
  }
}

// What counts never changes for a flicker, so no flicker is a step in any law here.
pub proof fn flicker_never_counts(scans: [Scan], limits: Limits, wire: Wire, i: Int) {
  require 0 <= i < scans.size

  spec now = counted(scans, limits, wire, i)

  claim if now != counted(scans, limits, wire, i - 1) { has_lasted(scans, limits, wire, now, i) }

  steady_since_change(scans, wire, i)
}

// With no debounce time, every law here is about the channels just as they're read.
pub proof fn no_debounce_counts_at_once(scans: [Scan], limits: Limits, wire: Wire, i: Int) {
  require limits.debounce_time == 0s and 0 <= i < scans.size
  claim counted(scans, limits, wire, i) == reading(scans[i], wire)
}

// Nor do spells and full openings add anything then. A spell is just a disagreement, and a door is
// fully open in any well-timed scan that reads it open.
pub proof fn no_debounce_adds_no_rule(scans: [Scan], limits: Limits, i: Int) {
  require limits.debounce_time == 0s and 0 <= i < scans.size
  claim spell_length(scans, limits, i) == disagreement_length(scans, limits, i)
  claim is_fully_open(scans, limits, i)
    == (both_open(scans, limits, i) and is_well_timed(scans, limits, i))

  if i > 0 { no_debounce_adds_no_rule(scans, limits, i - 1) }
}

// Every scan from `first` to `last` was well timed and read both channels open.
spec fn stood_open(scans: [Scan], limits: Limits, first: Int, last: Int) -> Bool {
  0 <= first <= last < scans.size
    and every i in first..last + 1 { reads_open(scans[i]) and is_well_timed(scans, limits, i) }
}

// What every law here means by "fully open", in terms of the scans alone.
pub proof fn fully_open_is_as_read(scans: [Scan], limits: Limits, last: Int) {
  claim is_fully_open(scans, limits, last) == any first in 0..last + 1 {
    stood_open(scans, limits, first, last)
      and time_between(scans, first, last) >= limits.debounce_time
  }

  open_for_is_longest(scans, limits, last)
}

// There's never a permit without the whole start sequence, and reset is only reported as held if it
// has been down for too long, or ever since the door closed or flickered.
pub fn permit_needs_start(limits: Limits, capacity: LogCapacity, scans: [Scan]) -> Status {
  claim if result.is_permitted {
    any opened in 0..scans.size {
      any closed in 0..scans.size {
        any pressed in 0..scans.size { is_start(scans, limits, opened, closed, pressed) }
      }
    }
  }

  claim if result.is_permitted {
    really_cycled(scans, limits, :a) and really_cycled(scans, limits, :b)
  }

  claim if result.fault == :reset_held and not is_overlong(scans, limits, scans.size - 1) {
    any opened in 0..scans.size {
      any closed in 0..scans.size {
        has_opened(scans, limits, opened)
          and closed_in_time(scans, limits, opened, closed, scans.size)
          and any since in 0..scans.size { is_held_since(scans, closed, since, scans.size) }
      }
    }
  }

  var interlock = power_up(limits, capacity)
  var answer = Status { is_permitted: false, fault: none }
  spec var last_open = 0
  spec var first_closed = 0
  spec var press = 0
  spec var held_since = 0
  for n, scan in scans {
    invariant remembers(interlock, limits, scans, n) and answer == status_of(interlock)
    invariant if interlock.memory().stage is :door_open | :closing | :awaiting_reset | :reset_held
        | :permitted {
      has_opened(scans, limits, last_open)
    }

    invariant match interlock.memory().stage {
      :door_open =>
        last_open == n - 1 and is_closing(interlock.memory().door, scans, limits, last_open, n)
      :closing =>
        last_open < n - 1 and is_closing(interlock.memory().door, scans, limits, last_open, n)
      :awaiting_reset =>
        closed_in_time(scans, limits, last_open, first_closed, n) and scans[n - 1].reset is :up
      :reset_held => closed_in_time(scans, limits, last_open, first_closed, n)
        and (is_held_since(scans, first_closed, held_since, n) or is_overlong(scans, limits, n - 1))
      :permitted => closed_in_time(scans, limits, last_open, first_closed, n)
        and first_closed < press < n
        and is_reset_edge(scans, press)
        and every i in press..n { reads_closed(scans[i]) and not is_overlong(scans, limits, i) }
      :awaiting_open | :discrepancy_fault | :clock_fault | :clock_stopped_fault
        | :scan_pause_fault => true
      :door_closed | :scan_mismatch_fault => false
    }

    spec before = interlock.memory().stage
    answer = interlock.scan(scan)
    spec last_open = if both_open(scans, limits, n) { n } else { last_open }
    spec first_closed = if before is :door_open | :closing { n } else { first_closed }
    spec press = if before is :permitted { press } else { n }
    spec held_since = if before is :reset_held { held_since } else { n }
  }

  proof closing_is_no_flicker(scans, limits, :a, last_open, first_closed)
  proof closing_is_no_flicker(scans, limits, :b, last_open, first_closed)
  answer
}

// The door was fully open in scan `full`, and no scan from then until `end` was badly timed.
spec fn is_watched_since(scans: [Scan], limits: Limits, full: Int, end: Int) -> Bool {
  full < end
    and is_fully_open(scans, limits, full)
    and every i in full..end { is_well_timed(scans, limits, i) }
}

// No machine starts until its door has been fully open since the last bad scan. This goes by what
// the scans read, so no slip in what counts as open can hide behind it.
pub fn permit_needs_opening(limits: Limits, capacity: LogCapacity, scans: [Scan]) -> Status {
  claim if result.is_permitted {
    any full in 0..scans.size { is_watched_since(scans, limits, full, scans.size) }
  }

  var interlock = power_up(limits, capacity)
  var answer = Status { is_permitted: false, fault: none }
  spec var last_full = 0
  for n, scan in scans {
    invariant remembers(interlock, limits, scans, n) and answer == status_of(interlock)
    invariant if interlock.memory().stage is :door_open | :closing | :awaiting_reset | :reset_held
        | :permitted {
      is_watched_since(scans, limits, last_full, n)
    }

    answer = interlock.scan(scan)
    spec last_full = if is_fully_open(scans, limits, n) { n } else { last_full }
  }

  answer
}

// Once the door has opened with no fault latched, closing it in time gives a permit if reset is
// then pressed, and a fault if it has been down all along, or ever since a flicker.
pub fn start_gives_permit(
  limits: Limits,
  capacity: LogCapacity,
  scans: [Scan],
  opened: Int,
  closed: Int,
  pressed: Int,
  since: Int,
) -> List<Status> {
  spec is_ready =
    has_opened(scans, limits, opened) and closed_in_time(scans, limits, opened, closed, scans.size)

  claim result.size == scans.size
  claim if is_start(scans, limits, opened, closed, pressed) and not is_latched(result[opened]) {
    result[scans.size - 1].is_permitted
  }

  claim if is_ready
      and is_held_since(scans, closed, since, scans.size)
      and not is_latched(result[opened]) {
    result[scans.size - 1].fault == :reset_held
  }

  var interlock = power_up(limits, capacity), answers = List<Status>()
  for n, scan in scans {
    invariant remembers(interlock, limits, scans, n) and answers.size == n
    invariant if n > 0 { answers[n - 1] == status_of(interlock) }
    invariant follows_opening(interlock, limits, scans, n)
    invariant if is_ready and n > opened and not is_latched(answers[opened]) {
      if n <= closed {
        interlock.memory().stage is :door_open | :closing
          and is_closing(interlock.memory().door, scans, limits, opened, n)
      } else if pressed < n and is_start(scans, limits, opened, closed, pressed) {
        interlock.memory().stage is :permitted
      } else if is_held_since(scans, closed, since, n) {
        interlock.memory().stage is :reset_held
      } else {
        interlock.memory().stage is :permitted
          or (interlock.memory().stage is :awaiting_reset and scans[n - 1].reset is :up)
          or (interlock.memory().stage is :reset_held and scans[n - 1].reset is :down)
      }
    }

    answers.push(interlock.scan(scan))
  }

  answers
}

// The time that's known to have passed in a disagreement that has lasted up to scan i.
spec fn disagreement_length(scans: [Scan], limits: Limits, i: Int) -> Duration {
  if 0 < i < scans.size and disagree(scans, limits, i - 1) {
    disagreement_length(scans, limits, i - 1) + time_to(scans, i)
  } else {
    0s
  }
}

spec fn clears_fault(scans: [Scan], limits: Limits, i: Int) -> Bool {
  is_reset_edge(scans, i) and is_fully_open(scans, limits, i)
}

spec fn reports(answers: [Status], i: Int, fault: Fault) -> Bool {
  0 <= i < answers.size and answers[i].fault == fault
}

spec fn discrepancy_is_right(scans: [Scan], limits: Limits, answers: [Status], i: Int) -> Bool {
  reports(answers, i, :discrepancy)
    == (is_late_in_spell(scans, limits, i)
      or if reports(answers, i - 1, :discrepancy) {
        not clears_fault(scans, limits, i)
      } else {
        disagreement_length(scans, limits, i) > limits.discrepancy_time
      })
}

spec fn timing_report(answers: [Status], i: Int) -> Fault? {
  fault = try (try answers.get(i)).fault
  if fault is :clock_went_back | :clock_stopped | :scan_pause { fault } else { none }
}

// The first timing fault that's raised stays until it's cleared, or a discrepancy replaces it.
spec fn timing_fault_is_right(scans: [Scan], limits: Limits, answers: [Status], i: Int) -> Bool {
  stays = timing_report(answers, i - 1) is not none and not clears_fault(scans, limits, i)
  reports(answers, i, :discrepancy)
    or timing_report(answers, i)
      == if stays { timing_report(answers, i - 1) } else { timing_fault(scans, limits, i) }
}

// The latched faults are raised, kept and cleared in exactly the scans where they should be.
pub fn faults_latch(limits: Limits, capacity: LogCapacity, scans: [Scan]) -> List<Status> {
  claim result.size == scans.size
  claim discrepancy_is_right(scans, limits, result, scans.size - 1)
  claim timing_fault_is_right(scans, limits, result, scans.size - 1)

  var interlock = power_up(limits, capacity), answers = List<Status>()
  for n, scan in scans {
    invariant remembers(interlock, limits, scans, n) and answers.size == n
    invariant if n > 0 { answers[n - 1] == status_of(interlock) }
    invariant if interlock.memory().door.disagreement.lasted is some(length) {
      length == disagreement_length(scans, limits, n - 1)
        and (interlock.state() is :discrepancy_fault or length <= limits.discrepancy_time)
    }

    invariant discrepancy_is_right(scans, limits, answers, n - 1)

    // The prover finds this one by itself, but it is the other half of the argument.
    invariant timing_fault_is_right(scans, limits, answers, n - 1)

    answers.push(interlock.scan(scan))
  }

  answers
}

// No setting can turn a check off: whatever was typed, the laws about harm hold beyond these.
const most_time = 30s
const most_scans = 1000
const most_debounce_time = 50ms

spec fn is_stuck(scans: [Scan], limits: Limits, stuck: Int, end: Int) -> Bool {
  0 <= stuck < end <= scans.size and every i in stuck..end { disagree(scans, limits, i) }
}

// A clock that goes back can't hide a stuck switch. If the channels have disagreed ever since scan
// `stuck`, any scan whose time is more than the limit after it says so.
pub fn stuck_switch_is_reported(
  limits: Limits,
  capacity: LogCapacity,
  scans: [Scan],
  stuck: Int,
) -> Status {
  claim if is_stuck(scans, limits, stuck, scans.size)
      and scans[scans.size - 1].at - scans[stuck].at > min(limits.discrepancy_time, most_time) {
    result.fault == :discrepancy
  }

  var interlock = power_up(limits, capacity)
  var answer = Status { is_permitted: false, fault: none }
  for n, scan in scans {
    invariant remembers(interlock, limits, scans, n) and answer == status_of(interlock)
    invariant if interlock.memory().door.disagreement.lasted is some(length) {
      length >= 0s
        and (interlock.state() is :discrepancy_fault or length <= limits.discrepancy_time)
        and if is_stuck(scans, limits, stuck, n) { length >= scans[n - 1].at - scans[stuck].at }
    }

    answer = interlock.scan(scan)
  }

  answer
}

// The channels read alike in every scan from `first` to `last`, for at least the debounce time.
spec fn came_to_rest(scans: [Scan], limits: Limits, first: Int, last: Int) -> Bool {
  0 <= first <= last < scans.size
    and (every i in first..last + 1 { not reads_apart(scans[i]) })
    and time_between(scans, first, last) >= limits.debounce_time
}

// The channels read apart in scan `began`, and never came to rest between then and scan `last`.
spec fn is_restless(scans: [Scan], limits: Limits, began: Int, last: Int) -> Bool {
  0 <= began <= last < scans.size and reads_apart(scans[began]) and every from in began..last + 1 {
    every to in from..last + 1 { not came_to_rest(scans, limits, from, to) }
  }
}

// They've been restless since scan `began`, and the last scan reads them apart too long after it.
spec fn chatters_too_long(scans: [Scan], limits: Limits, began: Int) -> Bool {
  last = scans.size - 1
  is_restless(scans, limits, began, last)
    and reads_apart(scans[last])
    and time_between(scans, began, last)
      > min(limits.discrepancy_time, most_time) + min(limits.debounce_time, most_debounce_time)
}

// Nor can chatter hide one, whatever its pattern, and whatever the button and the clock do.
// Channels that just stay apart are one such pattern, so debouncing puts off their fault by 50 ms
// at most.
pub fn chatter_is_reported(
  limits: Limits,
  capacity: LogCapacity,
  scans: [Scan],
  began: Int,
) -> Status? {
  claim if chatters_too_long(scans, limits, began) { result?.fault == :discrepancy }

  proof restless_is_one_spell(scans, limits, began, scans.size - 1)
  faults_latch(limits, capacity, scans).last()
}

// A button that has been down for longer than the longest press leaves a fault and no permit,
// whatever the door and the clock did meanwhile.
pub fn stuck_reset_is_reported(
  limits: Limits,
  capacity: LogCapacity,
  scans: [Scan],
  stuck: Int,
) -> Status {
  claim if stuck < scans.size
      and is_held(scans, stuck, scans.size)
      and scans[scans.size - 1].at - scans[stuck].at > min(limits.longest_press, most_time) {
    result.fault is not none and not result.is_permitted
  }

  var interlock = power_up(limits, capacity)
  var answer = Status { is_permitted: false, fault: none }
  for n, scan in scans {
    invariant remembers(interlock, limits, scans, n) and answer == status_of(interlock)
    invariant if stuck < n and is_held(scans, stuck, n) {
      press_length(scans, n - 1) >= scans[n - 1].at - scans[stuck].at
    }

    answer = interlock.scan(scan)
  }

  answer
}

// After any run, reset stays down through the scans in `held`, and then comes up. That leaves the
// interlock where its twin is, whose button was up all that while, or else waiting for a new press
// where the twin still runs.
pub fn door_is_followed(
  limits: Limits,
  capacity: LogCapacity,
  scans: [Scan],
  held: [Scan],
  release: Scan,
) -> (State, State) {
  claim if scans.last()?.reset == :down and release.reset is :up {
    result.0 == result.1 or (result.0 is :awaiting_reset and result.1 is :permitted)
  }

  var interlock = power_up(limits, capacity), twin = power_up(limits, capacity)
  for n, scan in scans {
    invariant remembers(interlock, limits, scans, n) and interlock.memory() == twin.memory()

    _ = interlock.scan(scan)
    _ = twin.scan(scan)
  }

  for scan in held {
    invariant if scans.last()?.reset == :down { are_twins(interlock, twin) }

    _ = interlock.scan(Scan { ..scan, reset: :down })
    _ = twin.scan(Scan { ..scan, reset: :up })
  }

  _ = interlock.scan(release)
  _ = twin.scan(release)
  (interlock.state(), twin.state())
}

// Scans `first` to `last` all have one time, and there are more of them than `most`.
spec fn stood_still(scans: [Scan], most: Int, first: Int, last: Int) -> Bool {
  0 <= first <= last < scans.size
    and last - first + 1 > most
    and every i in first..last { scans[i].at == scans[last].at }
}

// Scan `last` came more than `most` after scan `first`, with none in between.
spec fn went_unwatched(scans: [Scan], most: Duration, first: Int, last: Int) -> Bool {
  0 <= first and last == first + 1 and last < scans.size and scans[last].at > scans[first].at + most
}

spec fn is_unacknowledged(scans: [Scan], limits: Limits, since: Int, end: Int) -> Bool {
  every i in since + 1..end { not clears_fault(scans, limits, i) }
}

// If the interlock can't tell what the door did between scans `first` and `last`, the machine stays
// off with a fault, until someone presses reset in a later scan with the door fully open.
pub fn lost_time_stops_motion(
  limits: Limits,
  capacity: LogCapacity,
  scans: [Scan],
  first: Int,
  last: Int,
) -> Status {
  spec is_lost = stood_still(scans, min(limits.same_time_scans, most_scans), first, last)
    or went_unwatched(scans, min(limits.longest_pause, most_time), first, last)

  claim if is_lost and is_unacknowledged(scans, limits, last, scans.size) {
    result.fault is not none and not result.is_permitted
  }

  var interlock = power_up(limits, capacity)
  var answer = Status { is_permitted: false, fault: none }
  for n, scan in scans {
    invariant remembers(interlock, limits, scans, n) and answer == status_of(interlock)
    invariant if stood_still(scans, limits.same_time_scans, first, last) and first < n <= last {
      same_time_run(scans, n - 1) >= n - first
    }

    invariant if is_lost and n > last and is_unacknowledged(scans, limits, last, n) {
      is_latched(answer)
    }

    answer = interlock.scan(scan)
  }

  answer
}

// What an operator may believe of the door and the button, from the state that scan i left.
spec fn describes(state: State, scans: [Scan], limits: Limits, i: Int, answer: Status) -> Bool {
  scan = scans.get(i) else return false
  is_stopped = not answer.is_permitted and answer.fault is none
  match state {
    :awaiting_open => is_stopped and not has_opened(scans, limits, i)
    :door_open => is_stopped and has_opened(scans, limits, i) and both_open(scans, limits, i)
    :closing => is_stopped and disagree(scans, limits, i)
    :awaiting_reset => is_stopped and both_closed(scans, limits, i) and scan.reset is :up
    :permitted => answer.is_permitted and both_closed(scans, limits, i) and reads_closed(scan)
    :reset_held => answer.fault == :reset_held
      and scan.reset is :down
      and (both_closed(scans, limits, i) or is_overlong(scans, limits, i))
    :discrepancy_fault => answer.fault == :discrepancy
    :clock_fault => answer.fault == :clock_went_back
    :clock_stopped_fault => answer.fault == :clock_stopped
    :scan_pause_fault => answer.fault == :scan_pause
    :door_closed | :scan_mismatch_fault => false
  }
}

// A state that waits for something moves on when that happens in scan i. Nothing but opening the
// door fully gets past `awaiting_open`. For where an overlong press ends, see `door_is_followed`.
spec fn waits_as_it_says(step: Step, scans: [Scan], limits: Limits, i: Int) -> Bool {
  scan = scans.get(i) else return false
  after = step.after
  match step.before {
    :awaiting_open => is_overlong(scans, limits, i)
      or after
        == if is_fully_open(scans, limits, i) { State.door_open } else { State.awaiting_open }
    :door_open | :closing => if both_closed(scans, limits, i) {
      after is :awaiting_reset | :reset_held
    }
    :awaiting_reset => if both_closed(scans, limits, i)
        and reads_closed(scan)
        and scan.reset is :down {
      after is :permitted
    }
    :reset_held => if both_closed(scans, limits, i)
        and scan.reset is :up
        and not is_overlong(scans, limits, i - 1) {
      after is :awaiting_reset
    }
    :permitted | :discrepancy_fault | :clock_fault | :clock_stopped_fault | :scan_pause_fault =>
      true
    :door_closed | :scan_mismatch_fault => false
  }
}

pub data Step { before: State, answer: Status, after: State }

// The last scan of any run leaves a state that's true to its name. Unless that's a latched fault,
// an overlong press is reported, and an operator who did what the state before asked has got
// further.
pub fn states_are_true(limits: Limits, capacity: LogCapacity, scans: [Scan]) -> Step {
  require not scans.is_empty()
  spec last = scans.size - 1

  claim describes(result.after, scans, limits, last, result.answer)
  claim is_latched(result.answer) or waits_as_it_says(result, scans, limits, last)
  claim is_latched(result.answer)
    or if is_overlong(scans, limits, last) { result.after is :reset_held }

  var interlock = power_up(limits, capacity)
  for n in 0..scans.size - 1 {
    invariant remembers(interlock, limits, scans, n)
    invariant follows_opening(interlock, limits, scans, n)
    invariant if interlock.memory().stage is :awaiting_reset { scans[n - 1].reset is :up }

    _ = interlock.scan(scans[n])
  }

  before = interlock.state()
  answer = interlock.scan(scans[scans.size - 1])
  Step { before, answer, after: interlock.state() }
}

// The rest is for the invariants and the steps, and no law's claim uses it.

proof fn steady_since_change(scans: [Scan], wire: Wire, last: Int) {
  require 0 <= last < scans.size
  claim any first in 0..last + 1 {
    (every i in first..last + 1 { reading(scans[i], wire) == reading(scans[last], wire) })
      and time_between(scans, first, last) == steady_for(scans, wire, last)
  }

  if last > 0 { steady_since_change(scans, wire, last - 1) }
}

proof fn open_for_is_longest(scans: [Scan], limits: Limits, last: Int) {
  claim every first in 0..last + 1 {
    if stood_open(scans, limits, first, last) {
      open_for(scans, limits, last) is some(time) and time >= time_between(scans, first, last)
    }
  }

  claim if open_for(scans, limits, last) is some(time) {
    any first in 0..last + 1 {
      stood_open(scans, limits, first, last) and time == time_between(scans, first, last)
    }
  }

  if last > 0 { open_for_is_longest(scans, limits, last - 1) }
}

proof fn alike_since_apart(scans: [Scan], apart: Int, last: Int) {
  require 0 <= apart < last < scans.size and reads_apart(scans[apart])
  require not reads_apart(scans[last])
  claim any first in apart + 1..last + 1 {
    (every i in first..last + 1 { not reads_apart(scans[i]) })
      and time_between(scans, first, last) == alike_for(scans, last)
  }

  if not reads_apart(scans[last - 1]) { alike_since_apart(scans, apart, last - 1) }
}

proof fn restless_is_one_spell(scans: [Scan], limits: Limits, began: Int, last: Int) {
  claim if is_restless(scans, limits, began, last) {
    is_in_spell(scans, limits, last)
      and spell_length(scans, limits, last) >= time_between(scans, began, last)
  }

  if began < last and is_restless(scans, limits, began, last) {
    restless_is_one_spell(scans, limits, began, last - 1)
    if not reads_apart(scans[last]) { alike_since_apart(scans, began, last) }
  }
}

// If what counts differs between two scans, the later reading has lasted somewhere between them.
proof fn change_has_lasted(scans: [Scan], limits: Limits, wire: Wire, from: Int, to: Int) {
  require -1 <= from <= to < scans.size

  spec now = counted(scans, limits, wire, to)

  claim if now != counted(scans, limits, wire, from) {
    any last in from + 1..to + 1 { has_lasted(scans, limits, wire, now, last) }
  }

  if from < to {
    flicker_never_counts(scans, limits, wire, to)
    change_has_lasted(scans, limits, wire, from, to - 1)
  }
}

proof fn closing_is_no_flicker(
  scans: [Scan],
  limits: Limits,
  wire: Wire,
  opened: Int,
  closed: Int,
) {
  claim if closed_in_time(scans, limits, opened, closed, scans.size) {
    really_cycled(scans, limits, wire)
  }

  if closed_in_time(scans, limits, opened, closed, scans.size) {
    change_has_lasted(scans, limits, wire, -1, opened)
    change_has_lasted(scans, limits, wire, opened, closed)
  }
}

// What an interlock knows after the first n scans, in any state.
spec fn remembers(interlock: Interlock, limits: Limits, scans: [Scan], n: Int) -> Bool {
  memory = interlock.memory()
  remembers_time(memory.clock, limits, scans, n)
    and memory.discrepancy_time == limits.discrepancy_time
    and memory.debounce_time == limits.debounce_time
    and remembers_readings(memory.door, limits, scans, n)
    and remembers_discrepancy(memory.door, limits, scans, n)
    and memory.door.opening.lasted == open_for(scans, limits, n - 1)
    and remembers_reset(memory.reset, limits, scans, n)
    and if n == 0 { memory.stage is :awaiting_open }
}

spec fn remembers_time(clock: ScanTimer, limits: Limits, scans: [Scan], n: Int) -> Bool {
  0 <= n <= scans.size
    and clock.same_time_scans == limits.same_time_scans
    and clock.longest_pause == limits.longest_pause
    and if n == 0 {
      clock.previous is none
    } else {
      clock.previous == scans[n - 1].at
        and clock.same_time_count == min(same_time_run(scans, n - 1), limits.same_time_scans + 1)
    }
}

spec fn remembers_readings(door: DoorTimers, limits: Limits, scans: [Scan], n: Int) -> Bool {
  remembers_bounce(door.bounce_a, limits, scans, :a, n)
    and remembers_bounce(door.bounce_b, limits, scans, :b, n)
}

spec fn remembers_bounce(
  timer: BounceTimer,
  limits: Limits,
  scans: [Scan],
  wire: Wire,
  n: Int,
) -> Bool {
  0 <= n <= scans.size
    and timer.counted == counted(scans, limits, wire, n - 1)
    and if n > 0 and reading(scans[n - 1], wire) != timer.counted {
      timer.change.lasted == steady_for(scans, wire, n - 1)
    } else {
      timer.change.lasted is none
    }
}

spec fn remembers_discrepancy(door: DoorTimers, limits: Limits, scans: [Scan], n: Int) -> Bool {
  0 <= n <= scans.size
    and (door.disagreement.lasted is not none) == (n > 0 and disagree(scans, limits, n - 1))
    and remembers_spell(door.spell, limits, scans, n)
}

spec fn remembers_spell(spell: SpellTimer, limits: Limits, scans: [Scan], n: Int) -> Bool {
  0 <= n <= scans.size
    and if is_in_spell(scans, limits, n - 1) {
      spell.under_way.lasted == spell_length(scans, limits, n - 1)
        and if reads_apart(scans[n - 1]) {
          spell.alike.lasted is none
        } else {
          spell.alike.lasted == alike_for(scans, n - 1)
        }
    } else {
      spell.under_way.lasted is none
    }
}

spec fn remembers_reset(reset: PressTimer, limits: Limits, scans: [Scan], n: Int) -> Bool {
  0 <= n <= scans.size
    and reset.longest_press == limits.longest_press
    and reset.pressed_for == press_length(scans, n - 1)
    and if n == 0 { reset.previous is :down } else { reset.previous == scans[n - 1].reset }
}

// Both channels were open in scan `opened`, and the timer has run for any scans since.
spec fn is_closing(door: DoorTimers, scans: [Scan], limits: Limits, opened: Int, n: Int) -> Bool {
  0 <= opened < n <= scans.size
    and both_open(scans, limits, opened)
    and (every i in opened + 1..n { disagree(scans, limits, i) })
    and (every i in opened..n {
      is_well_timed(scans, limits, i) and not is_late_in_spell(scans, limits, i)
    })
    and if opened + 1 < n {
      door.disagreement.lasted == scans[n - 1].at - scans[opened + 1].at
    }
}

// Unless a fault is latched, it's at `door_open` just when the door has opened.
spec fn follows_opening(interlock: Interlock, limits: Limits, scans: [Scan], n: Int) -> Bool {
  is_latched(status_of(interlock))
    or (interlock.memory().stage is :door_open) == has_opened(scans, limits, n - 1)
}

// The two have seen the same door at the same times, and differ only by a button that's still down.
spec fn are_twins(interlock: Interlock, twin: Interlock) -> Bool {
  one = interlock.memory()
  other = twin.memory()
  one.clock == other.clock
    and one.discrepancy_time == other.discrepancy_time
    and one.debounce_time == other.debounce_time
    and one.door == other.door
    and one.reset.longest_press == other.reset.longest_press
    and one.reset.previous is :down
    and (one.stage == other.stage
      or (one.stage is :reset_held and other.stage is :awaiting_reset | :permitted))
}

spec fn status_of(interlock: Interlock) -> Status {
  Status { is_permitted: interlock.state() is :permitted, fault: interlock.state().fault }
}
