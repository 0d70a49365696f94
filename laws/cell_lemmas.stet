// The invariants and lemmas that prove the cell's laws. No law's claim uses them.

part of proved

// The first scan that doesn't fit does all that any number of them do.
spec fn after_misfits(memory: CellMonitor, count: Int) -> CellMonitor {
  if count > 0 { memory.after_misfit() } else { memory }
}

// What a cell knows after the first n turns, in any state.
spec fn cell_remembers(memory: CellMonitor, run: Run, n: Int) -> Bool {
  guards(run.layout, run.door, run.zone)
    and 0 <= n <= run.turns.size
    and memory.door_count == run.layout.discrepancy_times.size
    and memory.zone_count == run.layout.zones.size
    and (every zone in 0..memory.zone_count {
      every door in 0..memory.door_count {
        memory.zones[zone].is_guarded_by[door] == run.layout.zones[zone].has(door + 1)
      }
    })
    and (every zone in 0..memory.zone_count {
      previous = memory.zones[zone].reset.previous
      if n == 0 { previous is :down } else { run.turns[n - 1].scan.resets.get(zone) == previous }
    })
    and not memory.has_missed_scan
    and remembers_time(memory.clock, run.limits, run.scans, n)
    and memory.debounce_time == run.limits.debounce_time
    and memory.doors[run.door - 1].discrepancy_time == run.limits.discrepancy_time
    and door_remembers(memory.doors[run.door - 1].timers, run, run.scans, n)
    and remembers_discrepancy(memory.doors[run.door - 1].timers, run.limits, run.scans, n)
    and remembers_reset(memory.zones[run.zone - 1].reset, run.limits, run.scans, n)
    and if n == 0 { memory.doors[run.door - 1].stage is :awaiting_open }
}

spec fn door_remembers(door: DoorTimers, run: Run, scans: [Scan], n: Int) -> Bool {
  remembers_readings(door, run.limits, scans, n)
    and door.opening.lasted == run.open_for(scans, n - 1)
}

spec fn all_doors_remember(memory: CellMonitor, run: Run, n: Int) -> Bool {
  run.door_scans.size == memory.door_count and every door, scans in run.door_scans {
    door_remembers(memory.doors[door].timers, run, scans, n)
  }
}

// A cell of one door in one zone stands where the interlock does.
spec fn mirrors(memory: CellMonitor, interlock: Interlock) -> Bool {
  single = interlock.memory()
  door = memory.doors[0]
  zone = memory.zones[0]
  sequence = zone.stage else door.stage
  memory.door_count == 1
    and memory.zone_count == 1
    and zone.is_guarded_by[0]
    and memory.clock == single.clock
    and memory.debounce_time == single.debounce_time
    and door.discrepancy_time == single.discrepancy_time
    and door.timers == single.door
    and not memory.has_missed_scan
    and zone.reset == single.reset
    and single.stage
      == if door.stage is :discrepancy_fault { door.stage } else { memory.fault else sequence }
}

proof fn door_open_for_is_longest(run: Run, scans: [Scan], last: Int) {
  require last < run.turns.size
  claim every first in 0..last + 1 {
    if stood_open(scans, run.limits, first, last) and run.all_fit(first, last + 1) {
      run.open_for(scans, last) is some(time) and time >= time_between(scans, first, last)
    }
  }

  claim if run.open_for(scans, last) is some(time) {
    any first in 0..last + 1 {
      stood_open(scans, run.limits, first, last)
        and run.all_fit(first, last + 1)
        and time == time_between(scans, first, last)
    }
  }

  if last > 0 { door_open_for_is_longest(run, scans, last - 1) }
}

proof fn listed_doors_are_closed(cell: Cell, doors: [Int], zone: Int) {
  spec memory = cell.memory()

  require every door in 0..memory.door_count {
    if memory.guards(door, zone - 1) { doors.has(door + 1) }
  }

  claim if doors.all(door => cell.door_state(door) == :door_closed) {
    every door in 0..memory.door_count {
      if memory.guards(door, zone - 1) { memory.doors[door].stage is :door_closed }
    }
  }
}

proof fn doors_share_the_clock(run: Run, door: Int, n: Int) {
  require run.is_consistent() and 0 <= door < run.door_scans.size and 0 <= n < run.turns.size
  claim same_time_run(run.door_scans[door], n) == same_time_run(run.scans, n)

  if n > 0 { doors_share_the_clock(run, door, n - 1) }
}

// Turn n's scan debounces every door, and clears the cell's fault just if it's a press at one.
proof fn turn_reaches_every_door(start: CellMonitor, run: Run, n: Int) {
  require run.is_consistent() and 0 <= n < run.turns.size
  require cell_remembers(start, run, n)
  require all_doors_remember(start, run, n)

  spec memory = after_misfits(start, run.turns[n].misfits.size)
  spec scan = run.turns[n].scan

  claim all_doors_remember(memory.after(scan), run, n + 1)
  claim every door in 0..memory.door_count {
    memory.clears_fault(door, memory.after(scan).doors[door].timers, scan)
      == run.clears_fault(door + 1, n)
  }

  claim if memory.fault is not none {
    (memory.after(scan).fault is none)
      == any door in 0..run.layout.discrepancy_times.size { run.clears_fault(door + 1, n) }
  }

  prove every door in 0..memory.door_count {
    door_remembers(memory.after(scan).doors[door].timers, run, run.door_scans[door], n + 1)
  } by {
    doors_share_the_clock(run, door, n)
  }

  prove every door in 0..memory.door_count {
    memory.clears_fault(door, memory.after(scan).doors[door].timers, scan)
      == run.clears_fault(door + 1, n)
  }
}
