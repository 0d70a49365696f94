// The invariants and lemmas that prove the interlock's laws. No law's claim uses them.

part of proved

// What an interlock knows after the first n scans, in any state.
spec fn remembers(interlock: Interlock, limits: Limits, scans: [Scan], n: Int) -> Bool {
  memory = interlock.memory()
  remembers_time(memory.clock, limits, scans, n)
    and memory.discrepancy_time == limits.discrepancy_time
    and memory.debounce_time == limits.debounce_time
    and remembers_readings(memory.door, limits, scans, n)
    and remembers_discrepancy(memory.door, limits, scans, n)
    and memory.door.opening.lasted == open_for(scans, limits, n - 1)
    and remembers_reset(memory.reset, limits, scans, n)
    and if n == 0 { memory.stage is :awaiting_open }
}

spec fn remembers_time(clock: ScanTimer, limits: Limits, scans: [Scan], n: Int) -> Bool {
  0 <= n <= scans.size
    and clock.same_time_scans == limits.same_time_scans
    and clock.longest_pause == limits.longest_pause
    and if n == 0 {
      clock.previous is none
    } else {
      clock.previous == scans[n - 1].at
        and clock.same_time_count == min(same_time_run(scans, n - 1), limits.same_time_scans + 1)
    }
}

spec fn remembers_readings(door: DoorTimers, limits: Limits, scans: [Scan], n: Int) -> Bool {
  remembers_bounce(door.bounce_a, limits, scans, :a, n)
    and remembers_bounce(door.bounce_b, limits, scans, :b, n)
}

spec fn remembers_bounce(
  timer: BounceTimer,
  limits: Limits,
  scans: [Scan],
  wire: Wire,
  n: Int,
) -> Bool {
  0 <= n <= scans.size
    and timer.counted == counted(scans, limits, wire, n - 1)
    and if n > 0 and reading(scans[n - 1], wire) != timer.counted {
      timer.change.lasted == steady_for(scans, wire, n - 1)
    } else {
      timer.change.lasted is none
    }
}

spec fn remembers_discrepancy(door: DoorTimers, limits: Limits, scans: [Scan], n: Int) -> Bool {
  0 <= n <= scans.size
    and (door.disagreement.lasted is not none) == (n > 0 and disagree(scans, limits, n - 1))
    and remembers_spell(door.spell, limits, scans, n)
}

spec fn remembers_spell(spell: SpellTimer, limits: Limits, scans: [Scan], n: Int) -> Bool {
  0 <= n <= scans.size
    and if is_in_spell(scans, limits, n - 1) {
      spell.under_way.lasted == spell_length(scans, limits, n - 1)
        and if reads_apart(scans[n - 1]) {
          spell.alike.lasted is none
        } else {
          spell.alike.lasted == alike_for(scans, n - 1)
        }
    } else {
      spell.under_way.lasted is none
    }
}

spec fn remembers_reset(reset: PressTimer, limits: Limits, scans: [Scan], n: Int) -> Bool {
  0 <= n <= scans.size
    and reset.longest_press == limits.longest_press
    and reset.pressed_for == press_length(scans, n - 1)
    and if n == 0 { reset.previous is :down } else { reset.previous == scans[n - 1].reset }
}

// Both channels were open in scan `opened`, and the timer has run for any scans since.
spec fn is_closing(door: DoorTimers, scans: [Scan], limits: Limits, opened: Int, n: Int) -> Bool {
  0 <= opened < n <= scans.size
    and both_open(scans, limits, opened)
    and (every i in opened + 1..n { disagree(scans, limits, i) })
    and (every i in opened..n {
      is_well_timed(scans, limits, i) and not is_late_in_spell(scans, limits, i)
    })
    and if opened + 1 < n {
      door.disagreement.lasted == scans[n - 1].at - scans[opened + 1].at
    }
}

// Unless a fault is latched, it's at `door_open` just when the door has opened.
spec fn follows_opening(interlock: Interlock, limits: Limits, scans: [Scan], n: Int) -> Bool {
  is_latched(status_of(interlock))
    or (interlock.memory().stage is :door_open) == has_opened(scans, limits, n - 1)
}

// The two have seen the same door at the same times, and differ only by a button that's still down.
spec fn are_twins(interlock: Interlock, twin: Interlock) -> Bool {
  one = interlock.memory()
  other = twin.memory()
  one.clock == other.clock
    and one.discrepancy_time == other.discrepancy_time
    and one.debounce_time == other.debounce_time
    and one.door == other.door
    and one.reset.longest_press == other.reset.longest_press
    and one.reset.previous is :down
    and (one.stage == other.stage
      or (one.stage is :reset_held and other.stage is :awaiting_reset | :permitted))
}

spec fn status_of(interlock: Interlock) -> Status {
  Status { is_permitted: interlock.state() is :permitted, fault: interlock.state().fault }
}

proof fn steady_since_change(scans: [Scan], wire: Wire, last: Int) {
  require 0 <= last < scans.size
  claim any first in 0..last + 1 {
    (every i in first..last + 1 { reading(scans[i], wire) == reading(scans[last], wire) })
      and time_between(scans, first, last) == steady_for(scans, wire, last)
  }

  if last > 0 { steady_since_change(scans, wire, last - 1) }
}

proof fn open_for_is_longest(scans: [Scan], limits: Limits, last: Int) {
  claim every first in 0..last + 1 {
    if stood_open(scans, limits, first, last) {
      open_for(scans, limits, last) is some(time) and time >= time_between(scans, first, last)
    }
  }

  claim if open_for(scans, limits, last) is some(time) {
    any first in 0..last + 1 {
      stood_open(scans, limits, first, last) and time == time_between(scans, first, last)
    }
  }

  if last > 0 { open_for_is_longest(scans, limits, last - 1) }
}

proof fn alike_since_apart(scans: [Scan], apart: Int, last: Int) {
  require 0 <= apart < last < scans.size and reads_apart(scans[apart])
  require not reads_apart(scans[last])
  claim any first in apart + 1..last + 1 {
    (every i in first..last + 1 { not reads_apart(scans[i]) })
      and time_between(scans, first, last) == alike_for(scans, last)
  }

  if not reads_apart(scans[last - 1]) { alike_since_apart(scans, apart, last - 1) }
}

proof fn restless_is_one_spell(scans: [Scan], limits: Limits, began: Int, last: Int) {
  claim if is_restless(scans, limits, began, last) {
    is_in_spell(scans, limits, last)
      and spell_length(scans, limits, last) >= time_between(scans, began, last)
  }

  if began < last and is_restless(scans, limits, began, last) {
    restless_is_one_spell(scans, limits, began, last - 1)
    if not reads_apart(scans[last]) { alike_since_apart(scans, began, last) }
  }
}

// If what counts differs between two scans, the later reading has lasted somewhere between them.
proof fn change_has_lasted(scans: [Scan], limits: Limits, wire: Wire, from: Int, to: Int) {
  require -1 <= from <= to < scans.size

  spec now = counted(scans, limits, wire, to)

  claim if now != counted(scans, limits, wire, from) {
    any last in from + 1..to + 1 { has_lasted(scans, limits, wire, now, last) }
  }

  if from < to {
    flicker_never_counts(scans, limits, wire, to)
    change_has_lasted(scans, limits, wire, from, to - 1)
  }
}

proof fn closing_is_no_flicker(
  scans: [Scan],
  limits: Limits,
  wire: Wire,
  opened: Int,
  closed: Int,
) {
  claim if closed_in_time(scans, limits, opened, closed, scans.size) {
    really_cycled(scans, limits, wire)
  }

  if closed_in_time(scans, limits, opened, closed, scans.size) {
    change_has_lasted(scans, limits, wire, -1, opened)
    change_has_lasted(scans, limits, wire, opened, closed)
  }
}
