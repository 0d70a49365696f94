// The cell's laws, for any layout and any run of scans from power-up.
//
// Most are about one door and one zone that it guards, and are worded in the interlock's own terms,
// on the scans that an interlock wired to that door and that zone's button would have seen. The
// other terms are in cell_terms.stet.

part of proved

// Starting.

// A zone never has a permit unless each of its doors went through the whole start sequence, ending
// with a press of that zone's button, and every scan since that door was open has fit.
pub fn zone_permit_needs_start(run: Run) -> Bool {
  proved require run.is_consistent()
  spec scans = run.scans
  spec limits = run.limits

  claim if result {
    any opened in 0..scans.size {
      any closed in 0..scans.size {
        any pressed in 0..scans.size {
          is_start(scans, limits, opened, closed, pressed) and run.all_fit(opened, scans.size)
        }
      }
    }
  }

  claim if result {
    really_cycled(scans, limits, :a) and really_cycled(scans, limits, :b)
  }

  var cell = run.power_up()
  spec var last_open = 0
  spec var first_closed = 0
  spec var press = 0
  for n in 0..run.turns.size {
    invariant cell_remembers(cell.memory(), run, n)
    invariant if cell.memory().fault is none {
      door = cell.memory().doors[run.door - 1]
      match door.stage {
        :door_open => last_open == n - 1 and is_closing(door.timers, scans, limits, last_open, n)
        :closing => last_open < n - 1
          and is_closing(door.timers, scans, limits, last_open, n)
          and run.all_fit(last_open, n)
        :door_closed =>
          closed_in_time(scans, limits, last_open, first_closed, n) and run.all_fit(last_open, n)
        else => true
      }
    }

    invariant if cell.memory().fault is none
        and cell.memory().doors[run.door - 1].stage is :door_open | :closing | :door_closed {
      has_opened(scans, limits, last_open)
    }

    invariant if cell.memory().fault is none
        and cell.memory().zones[run.zone - 1].stage == :permitted {
      first_closed < press < n
        and is_reset_edge(scans, press)
        and every i in press..n { reads_closed(scans[i]) and not is_overlong(scans, limits, i) }
    }

    spec before = cell.memory()
    run.play(edit cell, n)
    spec last_open = if both_open(scans, limits, n) { n } else { last_open }
    spec first_closed = if before.doors[run.door - 1].stage is :door_closed {
      first_closed
    } else {
      n
    }

    spec press = if before.zones[run.zone - 1].stage == :permitted { press } else { n }
  }

  proof closing_is_no_flicker(scans, limits, :a, last_open, first_closed)
  proof closing_is_no_flicker(scans, limits, :b, last_open, first_closed)
  cell.permit(run.zone) is not none
}

// No zone starts until each of its doors has been fully open since the last bad scan.
pub fn zone_permit_needs_opening(run: Run) -> Bool {
  proved require run.is_consistent()

  claim if result {
    any full in 0..run.turns.size { run.is_watched_since(full, run.turns.size) }
  }

  var cell = run.power_up()
  spec var last_full = 0
  for n in 0..run.turns.size {
    invariant cell_remembers(cell.memory(), run, n)
    invariant if cell.memory().fault is none
        and cell.memory().doors[run.door - 1].stage is :door_open | :closing | :door_closed {
      run.is_watched_since(last_full, n)
    }

    run.play(edit cell, n)
    spec last_full = if run.is_fully_open(run.scans, n) { n } else { last_full }
  }

  cell.permit(run.zone) is not none
}

// A door with no fault becomes `door_open` just when it's fully open, and stays so just while it
// counts as open. Any other door that counts as open is `awaiting_open`. This returns its state
// before and after the last turn.
pub fn door_opens_only_fully(run: Run) -> (State?, State?) {
  proved require run.is_consistent() and not run.turns.is_empty()
  spec last = run.turns.size - 1
  spec counts_open = both_open(run.scans, run.limits, last)

  claim if result.1?.fault is none {
    (result.1 == :door_open)
        == (run.is_fully_open(run.scans, last) or (result.0 == :door_open and counts_open))
      and if counts_open { result.1 == :door_open or result.1 == :awaiting_open }
  }

  var cell = run.power_up()
  for n in 0..run.turns.size - 1 {
    invariant cell_remembers(cell.memory(), run, n)

    run.play(edit cell, n)
  }

  before = cell.door_state(run.door)
  run.play(edit cell, run.turns.size - 1)
  (before, cell.door_state(run.door))
}

// Once a door shows `door_open`, closing it in time makes it `door_closed`, whatever the other
// doors and the buttons do. This returns its state after each turn.
pub fn closing_in_time_closes(run: Run, opened: Int, closed: Int) -> List<State?> {
  proved require run.is_consistent()
  spec scans = run.scans
  spec is_ready = closed_in_time(scans, run.limits, opened, closed, scans.size)
    and run.all_fit(opened, scans.size)

  claim result.size == scans.size
  claim if is_ready and result[opened] == :door_open { result[scans.size - 1] == :door_closed }

  var cell = run.power_up(), states = List<State?>()
  for n in 0..run.turns.size {
    invariant cell_remembers(cell.memory(), run, n) and states.size == n
    invariant if n > 0 { states[n - 1] == cell.door_state(run.door) }
    invariant if is_ready and n > opened and states[opened] == :door_open {
      door = cell.memory().doors[run.door - 1]
      cell.memory().fault is none
        and if n <= closed {
          door.stage is :door_open | :closing
            and is_closing(door.timers, scans, run.limits, opened, n)
        } else {
          door.stage is :door_closed
        }
    }

    run.play(edit cell, n)
    states.push(cell.door_state(run.door))
  }

  states
}

// A zone has a permit if its doors have all been `door_closed` since before its button rose, and
// have read closed from that rise on, and no press has been overlong since.
pub fn zone_start_gives_permit(run: Run, pressed: Int) -> ZoneStart {
  proved require run.is_consistent()

  claim if result.stayed_closed and run.is_proper_press(pressed, run.scans.size) {
    result.has_permit
  }

  var cell = run.power_up(), stayed_closed = true
  for n in 0..run.turns.size {
    invariant cell_remembers(cell.memory(), run, n)
    invariant if stayed_closed and n >= pressed and n > 0 {
      stage = cell.memory().zones[run.zone - 1].stage
      cell.memory().fault is none
        and (if n == pressed and run.scans[n - 1].reset is :up {
          stage is some(:awaiting_reset | :permitted)
        })
        and if run.is_proper_press(pressed, n) { stage == :permitted }
    }

    run.play(edit cell, n)
    doors = run.layout.zones[run.zone - 1]
    is_closed = doors.all(door => cell.door_state(door) == :door_closed)
    doors_read_closed = doors.all(door => run.turns[n].scan.doors.get(door - 1) == shut)
    prove if doors_read_closed { cell.memory().shows_closed(run.turns[n].scan, run.zone - 1) }
    proof listed_doors_are_closed(cell, doors, run.zone)

    prove if is_closed { cell.memory().zones[run.zone - 1].stage is not none }
    if n + 1 >= pressed and not is_closed { stayed_closed = false }
    if n >= pressed and not doors_read_closed { stayed_closed = false }
  }

  ZoneStart { stayed_closed, has_permit: cell.permit(run.zone) is not none }
}

// What the cell's laws mean by "fully open", in terms of the scans alone.
pub proof fn door_fully_open_is_as_read(run: Run, scans: [Scan], last: Int) {
  require last < run.turns.size
  claim run.is_fully_open(scans, last) == any first in 0..last + 1 {
    stood_open(scans, run.limits, first, last)
      and run.all_fit(first, last + 1)
      and time_between(scans, first, last) >= run.limits.debounce_time
  }

  door_open_for_is_longest(run, scans, last)
}

// Faults.

// A door's discrepancy and the cell's fault are raised, kept and cleared in exactly the scans where
// they should be. While there's either, every zone that the door guards is stopped, and shows one.
pub fn cell_faults_latch(run: Run) -> Faults {
  proved require run.is_consistent()
  spec end = run.turns.size

  claim result.door
    == if run.has_discrepancy(end) { Fault.discrepancy } else { run.cell_fault(end) }
  claim if result.door is not none {
    not result.zone.is_permitted
      and (result.zone.fault == result.door or result.zone.fault == :discrepancy)
  }

  var cell = run.power_up()
  for n in 0..run.turns.size {
    invariant cell_remembers(cell.memory(), run, n)
    invariant if cell.memory().doors[run.door - 1].timers.disagreement.lasted is some(length) {
      length == disagreement_length(run.scans, run.limits, n - 1)
    }

    invariant (cell.memory().doors[run.door - 1].stage is :discrepancy_fault)
      == run.has_discrepancy(n)
    invariant cell.memory().fault?.fault == run.cell_fault(n)
    invariant all_doors_remember(cell.memory(), run, n)

    proof turn_reaches_every_door(cell.memory(), run, n)
    run.play(edit cell, n)
  }

  Faults { door: cell.door_state(run.door)?.fault, zone: zone_status(cell, run.zone) }
}

// Whatever a cell has been through, nothing but a press that it saw happen clears a door's fault.
// This takes any two scans, so it doesn't depend on how `Run` treats those that don't fit.
pub fn clearing_needs_fresh_press(
  edit cell: Cell,
  door: Int,
  first: CellScan,
  second: CellScan,
) -> Bool {
  claim if result { shows_fresh_press(cell.memory(), first, second) }

  cell.scan(first)
  had_fault = cell.door_state(door)?.fault is not none
  spec between = cell.memory()
  prove every other in 0..between.door_count {
    if between.fits(second)
        and between.clears_fault(other, between.after(second).doors[other].timers, second) {
      shows_fresh_press(between, first, second)
    }
  }

  cell.scan(second)
  had_fault and cell.door_state(door)?.fault is none
}

// Chatter can't hide a stuck switch in a cell either, whatever scans that don't fit come between.
pub fn door_chatter_is_reported(run: Run, began: Int) -> Faults {
  proved require run.is_consistent()

  claim if chatters_too_long(run.scans, run.limits, began) {
    result.door == :discrepancy and result.zone.fault == :discrepancy
  }

  proof restless_is_one_spell(run.scans, run.limits, began, run.scans.size - 1)
  cell_faults_latch(run)
}

// A button that has been down for longer than the longest press leaves its zone with a fault and no
// permit, whatever the doors and the clock did meanwhile.
pub fn stuck_zone_reset_is_reported(run: Run, stuck: Int) -> Status {
  proved require run.is_consistent()
  spec scans = run.scans

  claim if stuck < scans.size
      and is_held(scans, stuck, scans.size)
      and scans[scans.size - 1].at - scans[stuck].at > min(run.limits.longest_press, most_time) {
    result.fault is not none and not result.is_permitted
  }

  var cell = run.power_up()
  for n in 0..run.turns.size {
    // The prover finds this one by itself, but it's what ties the button's timer to the scans.
    invariant cell_remembers(cell.memory(), run, n)
    invariant if stuck < n and is_held(scans, stuck, n) {
      press_length(scans, n - 1) >= scans[n - 1].at - scans[stuck].at
    }

    run.play(edit cell, n)
  }

  zone_status(cell, run.zone)
}

// The log.

// No stop goes unexplained. If a scan takes a zone's permit, the log's entries for that scan have
// one for each of the zone's doors that read a channel open, with its number and what it read.
// `Cell.scan` claims that it logs just what `door_change` gives.
pub fn stop_is_explained(edit cell: Cell, scan: CellScan, door: Int, zone: Int) -> Bool {
  spec before = (old cell).memory()

  claim if result and before.guards(door - 1, zone - 1) and before.fits(scan) {
    channels = scan.doors[door - 1]
    entry = Transition { before, scan, after: cell.memory() }.door_change(door - 1)
    channels == shut
      or (entry is some(:door(change))
        and change.at == scan.at
        and change.door == door
        and change.channels == channels)
  }

  had_permit = cell.permit(zone) is not none
  cell.scan(scan)
  had_permit and cell.permit(zone) is none
}

// The smallest cell.

// One door in one zone has the state, and so the fault and the permit, that an interlock has.
pub fn one_door_is_an_interlock(
  limits: Limits,
  capacity: LogCapacity,
  scans: [Scan],
) -> (Outcome?, Outcome) {
  claim result.0 == result.1

  var interlock = power_up(limits, capacity)
  var cell = Cell(
    layout: Layout { discrepancy_times: [limits.discrepancy_time], zones: [[1]] },
    log_capacity: capacity,
    same_time_scans: limits.same_time_scans,
    longest_pause: limits.longest_pause,
    longest_press: limits.longest_press,
    debounce_time: limits.debounce_time,
  )

  for scan in scans {
    invariant mirrors(cell.memory(), interlock)

    channels = Channels { channel_a: scan.channel_a, channel_b: scan.channel_b }
    cell.scan(CellScan { at: scan.at, doors: [channels], resets: [scan.reset] })
    _ = interlock.scan(scan)
  }

  (
    cell.zone_state(1)
      .map(zone => Outcome { state: zone.state, has_permit: cell.permit(1) is not none }),
    Outcome { state: interlock.state(), has_permit: interlock.permit() is not none },
  )
}
