// The terms that the interlock's laws are stated in, and most of the cell's. They go by the scans
// alone. Keep them apart from the code in logic/, or one slip would change both.

part of proved

// Settings.

// What the integrator has set.
pub data Limits {
  discrepancy_time: DiscrepancyTime,
  same_time_scans: SameTimeScans,
  longest_pause: LongestPause,
  longest_press: LongestPress,
  debounce_time: DebounceTime,
}

// Makes an interlock as an integrator would.
fn power_up(limits: Limits, capacity: LogCapacity) -> Interlock {
  Interlock(
    discrepancy_time: limits.discrepancy_time,
    log_capacity: capacity,
    same_time_scans: limits.same_time_scans,
    longest_pause: limits.longest_pause,
    longest_press: limits.longest_press,
    debounce_time: limits.debounce_time,
  )
}

// No setting can turn a check off: whatever was typed, the laws about harm hold beyond these.
const most_time = 30s
const most_scans = 1000
const most_debounce_time = 50ms

// Time.

// The time that's known to have passed between scan i and the one before.
spec fn time_to(scans: [Scan], i: Int) -> Duration {
  if 0 < i < scans.size { max(scans[i].at - scans[i - 1].at, 0s) } else { 0s }
}

// The time that's known to have passed from scan `first` to scan `last`.
spec fn time_between(scans: [Scan], first: Int, last: Int) -> Duration {
  if 0 <= first < last { time_between(scans, first, last - 1) + time_to(scans, last) } else { 0s }
}

spec fn went_back(scans: [Scan], i: Int) -> Bool {
  0 < i < scans.size and scans[i].at < scans[i - 1].at
}

// How many scans in a row, up to scan i, have its time.
spec fn same_time_run(scans: [Scan], i: Int) -> Int {
  claim result >= 1

  if 0 < i < scans.size and scans[i].at == scans[i - 1].at {
    same_time_run(scans, i - 1) + 1
  } else {
    1
  }
}

spec fn has_stopped(scans: [Scan], limits: Limits, i: Int) -> Bool {
  same_time_run(scans, i) > limits.same_time_scans
}

spec fn has_paused(scans: [Scan], limits: Limits, i: Int) -> Bool {
  0 < i < scans.size and scans[i].at - scans[i - 1].at > limits.longest_pause
}

// What's wrong with the time of scan i, if anything is.
spec fn timing_fault(scans: [Scan], limits: Limits, i: Int) -> Fault? {
  if went_back(scans, i) { return :clock_went_back }
  if has_stopped(scans, limits, i) { return :clock_stopped }
  if has_paused(scans, limits, i) { return :scan_pause }
  none
}

spec fn is_well_timed(scans: [Scan], limits: Limits, i: Int) -> Bool {
  not went_back(scans, i) and not has_stopped(scans, limits, i) and not has_paused(scans, limits, i)
}

// Scans `first` to `last` all have one time, and there are more of them than `most`.
spec fn stood_still(scans: [Scan], most: Int, first: Int, last: Int) -> Bool {
  0 <= first <= last < scans.size
    and last - first + 1 > most
    and every i in first..last { scans[i].at == scans[last].at }
}

// Scan `last` came more than `most` after scan `first`, with none in between.
spec fn went_unwatched(scans: [Scan], most: Duration, first: Int, last: Int) -> Bool {
  0 <= first and last == first + 1 and last < scans.size and scans[last].at > scans[first].at + most
}

// What the channels read, and what counts.

// Which of a door's two channels.
pub type Wire = a | b

spec fn reading(scan: Scan, wire: Wire) -> Channel {
  if wire is :a { scan.channel_a } else { scan.channel_b }
}

spec fn reads_closed(scan: Scan) -> Bool { scan.channel_a is :closed and scan.channel_b is :closed }

spec fn reads_open(scan: Scan) -> Bool { scan.channel_a is :open and scan.channel_b is :open }

spec fn reads_apart(scan: Scan) -> Bool { scan.channel_a != scan.channel_b }

// The time that's known to have passed since a channel began to read as it does in scan i.
spec fn steady_for(scans: [Scan], wire: Wire, i: Int) -> Duration {
  claim result >= 0s

  if 0 < i < scans.size and reading(scans[i - 1], wire) == reading(scans[i], wire) {
    steady_for(scans, wire, i - 1) + time_to(scans, i)
  } else {
    0s
  }
}

// The reading that counts in scan i. Before the first scan, that's closed.
spec fn counted(scans: [Scan], limits: Limits, wire: Wire, i: Int) -> Channel {
  if not (0 <= i < scans.size) { return :closed }
  if steady_for(scans, wire, i) >= limits.debounce_time { return reading(scans[i], wire) }
  counted(scans, limits, wire, i - 1)
}

// These three go by the readings that count, as the comments below do unless they say "read".
spec fn both_open(scans: [Scan], limits: Limits, i: Int) -> Bool {
  counted(scans, limits, :a, i) is :open and counted(scans, limits, :b, i) is :open
}

spec fn both_closed(scans: [Scan], limits: Limits, i: Int) -> Bool {
  counted(scans, limits, :a, i) is :closed and counted(scans, limits, :b, i) is :closed
}

spec fn disagree(scans: [Scan], limits: Limits, i: Int) -> Bool {
  counted(scans, limits, :a, i) != counted(scans, limits, :b, i)
}

// A channel read this way in every scan of a stretch that ends with scan `last`, and that took at
// least the debounce time. So it was no flicker.
spec fn has_lasted(scans: [Scan], limits: Limits, wire: Wire, shown: Channel, last: Int) -> Bool {
  last < scans.size and any first in 0..last + 1 {
    (every i in first..last + 1 { reading(scans[i], wire) == shown })
      and time_between(scans, first, last) >= limits.debounce_time
  }
}

// A channel read open and later closed, and neither was a flicker. This doesn't use `counted`.
spec fn really_cycled(scans: [Scan], limits: Limits, wire: Wire) -> Bool {
  any opened in 0..scans.size {
    any closed in opened + 1..scans.size {
      has_lasted(scans, limits, wire, :open, opened)
        and has_lasted(scans, limits, wire, :closed, closed)
    }
  }
}

// Disagreements and spells.

// The time that's known to have passed in a disagreement that has lasted up to scan i.
spec fn disagreement_length(scans: [Scan], limits: Limits, i: Int) -> Duration {
  if 0 < i < scans.size and disagree(scans, limits, i - 1) {
    disagreement_length(scans, limits, i - 1) + time_to(scans, i)
  } else {
    0s
  }
}

spec fn is_stuck(scans: [Scan], limits: Limits, stuck: Int, end: Int) -> Bool {
  0 <= stuck < end <= scans.size and every i in stuck..end { disagree(scans, limits, i) }
}

// The time that's known to have passed since the channels began to read alike, if scan i does.
spec fn alike_for(scans: [Scan], i: Int) -> Duration {
  claim result >= 0s

  if 0 < i < scans.size and not reads_apart(scans[i - 1]) {
    alike_for(scans, i - 1) + time_to(scans, i)
  } else {
    0s
  }
}

// Whether a spell is under way once scan i has been taken.
spec fn is_in_spell(scans: [Scan], limits: Limits, i: Int) -> Bool {
  if not (0 <= i < scans.size) { return false }
  reads_apart(scans[i])
    or (is_in_spell(scans, limits, i - 1) and alike_for(scans, i) < limits.debounce_time)
}

// The time that's known to have passed in a spell that has lasted up to scan i.
spec fn spell_length(scans: [Scan], limits: Limits, i: Int) -> Duration {
  claim result >= 0s

  if 0 < i < scans.size and is_in_spell(scans, limits, i - 1) {
    spell_length(scans, limits, i - 1) + time_to(scans, i)
  } else {
    0s
  }
}

spec fn is_late_in_spell(scans: [Scan], limits: Limits, i: Int) -> Bool {
  0 <= i < scans.size
    and reads_apart(scans[i])
    and spell_length(scans, limits, i) > limits.discrepancy_time + limits.debounce_time
}

// The channels read alike in every scan from `first` to `last`, for at least the debounce time.
spec fn came_to_rest(scans: [Scan], limits: Limits, first: Int, last: Int) -> Bool {
  0 <= first <= last < scans.size
    and (every i in first..last + 1 { not reads_apart(scans[i]) })
    and time_between(scans, first, last) >= limits.debounce_time
}

// The channels read apart in scan `began`, and never came to rest between then and scan `last`.
spec fn is_restless(scans: [Scan], limits: Limits, began: Int, last: Int) -> Bool {
  0 <= began <= last < scans.size and reads_apart(scans[began]) and every from in began..last + 1 {
    every to in from..last + 1 { not came_to_rest(scans, limits, from, to) }
  }
}

// They've been restless since scan `began`, and the last scan reads them apart too long after it.
spec fn chatters_too_long(scans: [Scan], limits: Limits, began: Int) -> Bool {
  last = scans.size - 1
  is_restless(scans, limits, began, last)
    and reads_apart(scans[last])
    and time_between(scans, began, last)
      > min(limits.discrepancy_time, most_time) + min(limits.debounce_time, most_debounce_time)
}

// Opening fully.

// How long both channels have read open together in well-timed scans, if scan i is one of those.
spec fn open_for(scans: [Scan], limits: Limits, i: Int) -> Duration? {
  claim if result is some(time) {
    0s <= time <= min(steady_for(scans, :a, i), steady_for(scans, :b, i))
  }

  if not (0 <= i < scans.size and reads_open(scans[i]) and is_well_timed(scans, limits, i)) {
    return none
  }

  if open_for(scans, limits, i - 1) is some(so_far) { so_far + time_to(scans, i) } else { 0s }
}

spec fn is_fully_open(scans: [Scan], limits: Limits, i: Int) -> Bool {
  open_for(scans, limits, i) is some(time) and time >= limits.debounce_time
}

// Every scan from `first` to `last` was well timed and read both channels open.
spec fn stood_open(scans: [Scan], limits: Limits, first: Int, last: Int) -> Bool {
  0 <= first <= last < scans.size
    and every i in first..last + 1 { reads_open(scans[i]) and is_well_timed(scans, limits, i) }
}

// The door is fully open in scan i, or was in an earlier one and has counted as open ever since.
spec fn has_opened(scans: [Scan], limits: Limits, i: Int) -> Bool {
  if i < 0 { return false }
  is_fully_open(scans, limits, i)
    or (both_open(scans, limits, i) and has_opened(scans, limits, i - 1))
}

// The door was fully open in scan `full`, and no scan from then until `end` was badly timed.
spec fn is_watched_since(scans: [Scan], limits: Limits, full: Int, end: Int) -> Bool {
  full < end
    and is_fully_open(scans, limits, full)
    and every i in full..end { is_well_timed(scans, limits, i) }
}

// The button.

spec fn is_reset_edge(scans: [Scan], i: Int) -> Bool {
  0 < i < scans.size and scans[i - 1].reset is :up and scans[i].reset is :down
}

// The time that's known to have passed in a press that scan i still shows.
spec fn press_length(scans: [Scan], i: Int) -> Duration {
  claim result >= 0s

  if 0 < i < scans.size and scans[i - 1].reset is :down and scans[i].reset is :down {
    press_length(scans, i - 1) + time_to(scans, i)
  } else {
    0s
  }
}

spec fn is_overlong(scans: [Scan], limits: Limits, i: Int) -> Bool {
  press_length(scans, i) > limits.longest_press
}

spec fn is_held(scans: [Scan], closed: Int, end: Int) -> Bool {
  0 <= closed and end <= scans.size and every i in closed..end { scans[i].reset is :down }
}

// Reset has been down ever since scan `since`, in which the door closed or later read as not
// closed.
spec fn is_held_since(scans: [Scan], closed: Int, since: Int, end: Int) -> Bool {
  closed <= since < end
    and is_held(scans, since, end)
    and (since == closed or not reads_closed(scans[since]))
}

spec fn clears_fault(scans: [Scan], limits: Limits, i: Int) -> Bool {
  is_reset_edge(scans, i) and is_fully_open(scans, limits, i)
}

spec fn is_unacknowledged(scans: [Scan], limits: Limits, since: Int, end: Int) -> Bool {
  every i in since + 1..end { not clears_fault(scans, limits, i) }
}

// Starting.

// Both channels were open in scan `opened`, one was closed in each scan from then until `closed`,
// and both from there until `end`. They closed within the limit, and all those scans were well
// timed, with none too late in a spell.
spec fn closed_in_time(scans: [Scan], limits: Limits, opened: Int, closed: Int, end: Int) -> Bool {
  0 <= opened < closed < end <= scans.size
    and both_open(scans, limits, opened)
    and (every i in opened + 1..closed { disagree(scans, limits, i) })
    and (every i in closed..end { both_closed(scans, limits, i) })
    and scans[closed].at - scans[opened + 1].at <= limits.discrepancy_time
    and every i in opened..end {
      is_well_timed(scans, limits, i) and not is_late_in_spell(scans, limits, i)
    }
}

// The door opened fully, closed in time and has stayed closed, and reset rose in a later scan. From
// then on, both channels have read closed, and no press has lasted too long.
spec fn is_start(scans: [Scan], limits: Limits, opened: Int, closed: Int, pressed: Int) -> Bool {
  has_opened(scans, limits, opened)
    and closed_in_time(scans, limits, opened, closed, scans.size)
    and pressed > closed
    and is_reset_edge(scans, pressed)
    and every i in pressed..scans.size {
      reads_closed(scans[i]) and not is_overlong(scans, limits, i)
    }
}

// The answers.

spec fn is_latched(answer: Status) -> Bool { answer.fault is some(fault) and fault != :reset_held }

spec fn reports(answers: [Status], i: Int, fault: Fault) -> Bool {
  0 <= i < answers.size and answers[i].fault == fault
}

spec fn discrepancy_is_right(scans: [Scan], limits: Limits, answers: [Status], i: Int) -> Bool {
  reports(answers, i, :discrepancy)
    == (is_late_in_spell(scans, limits, i)
      or if reports(answers, i - 1, :discrepancy) {
        not clears_fault(scans, limits, i)
      } else {
        disagreement_length(scans, limits, i) > limits.discrepancy_time
      })
}

spec fn timing_report(answers: [Status], i: Int) -> Fault? {
  fault = try (try answers.get(i)).fault
  if fault is :clock_went_back | :clock_stopped | :scan_pause { fault } else { none }
}

// The first timing fault that's raised stays until it's cleared, or a discrepancy replaces it.
spec fn timing_fault_is_right(scans: [Scan], limits: Limits, answers: [Status], i: Int) -> Bool {
  stays = timing_report(answers, i - 1) is not none and not clears_fault(scans, limits, i)
  reports(answers, i, :discrepancy)
    or timing_report(answers, i)
      == if stays { timing_report(answers, i - 1) } else { timing_fault(scans, limits, i) }
}

pub data Step { before: State, answer: Status, after: State }

// What an operator may believe of the door and the button, from the state that scan i left.
spec fn describes(state: State, scans: [Scan], limits: Limits, i: Int, answer: Status) -> Bool {
  scan = scans.get(i) else return false
  is_stopped = not answer.is_permitted and answer.fault is none
  match state {
    :awaiting_open => is_stopped and not has_opened(scans, limits, i)
    :door_open => is_stopped and has_opened(scans, limits, i) and both_open(scans, limits, i)
    :closing => is_stopped and disagree(scans, limits, i)
    :awaiting_reset => is_stopped and both_closed(scans, limits, i) and scan.reset is :up
    :permitted => answer.is_permitted and both_closed(scans, limits, i) and reads_closed(scan)
    :reset_held => answer.fault == :reset_held
      and scan.reset is :down
      and (both_closed(scans, limits, i) or is_overlong(scans, limits, i))
    :discrepancy_fault => answer.fault == :discrepancy
    :clock_fault => answer.fault == :clock_went_back
    :clock_stopped_fault => answer.fault == :clock_stopped
    :scan_pause_fault => answer.fault == :scan_pause
    :door_closed | :scan_mismatch_fault => false
  }
}

// A state that waits for something moves on when that happens in scan i. Nothing but opening the
// door fully gets past `awaiting_open`. For where an overlong press ends, see `door_is_followed`.
spec fn waits_as_it_says(step: Step, scans: [Scan], limits: Limits, i: Int) -> Bool {
  scan = scans.get(i) else return false
  after = step.after
  match step.before {
    :awaiting_open => is_overlong(scans, limits, i)
      or after
        == if is_fully_open(scans, limits, i) { State.door_open } else { State.awaiting_open }
    :door_open | :closing => if both_closed(scans, limits, i) {
      after is :awaiting_reset | :reset_held
    }
    :awaiting_reset => if both_closed(scans, limits, i)
        and reads_closed(scan)
        and scan.reset is :down {
      after is :permitted
    }
    :reset_held => if both_closed(scans, limits, i)
        and scan.reset is :up
        and not is_overlong(scans, limits, i - 1) {
      after is :awaiting_reset
    }
    :permitted | :discrepancy_fault | :clock_fault | :clock_stopped_fault | :scan_pause_fault =>
      true
    :door_closed | :scan_mismatch_fault => false
  }
}
