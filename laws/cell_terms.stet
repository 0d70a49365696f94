// The terms that the cell's laws add to the interlock's. Keep them apart from the code in logic/,
// or one slip would change both.

part of proved

// A run, and how a cell is driven through it.

// A scan that fits the cell, with any that came just before it and didn't.
pub data Turn { misfits: [CellScan], scan: CellScan }

pub data Run {
  layout: ValidLayout,
  capacity: LogCapacity,
  turns: [Turn],
  // The numbers of the door and the zone in question, with their limits and their part of each
  // scan.
  door: Int,
  zone: Int,
  limits: Limits,
  scans: [Scan],
  // The same for each door in turn, since any of them may clear the cell's fault.
  door_scans: [List<Scan>],
}

spec fn fits(layout: Layout, scan: CellScan) -> Bool {
  scan.doors.size == layout.discrepancy_times.size and scan.resets.size == layout.zones.size
}

spec fn guards(layout: Layout, door: Int, zone: Int) -> Bool {
  1 <= door <= layout.discrepancy_times.size
    and 1 <= zone <= layout.zones.size
    and layout.zones[zone - 1].has(door)
}

spec fn is_part_of(part: Scan, scan: CellScan, door: Int, zone: Int) -> Bool {
  1 <= door <= scan.doors.size
    and 1 <= zone <= scan.resets.size
    and part.at == scan.at
    and part.channel_a == scan.doors[door - 1].channel_a
    and part.channel_b == scan.doors[door - 1].channel_b
    and part.reset == scan.resets[zone - 1]
}

// A run's fields are what their comments say. This rules out no cell, and no series of scans that
// ends with one that fits. `Cell.scan` has claims of its own for one that doesn't.
spec fn Run.is_consistent(self) -> Bool {
  guards(@layout, @door, @zone)
    and @limits.discrepancy_time == @layout.discrepancy_times[@door - 1]
    and @scans.size == @turns.size
    and @door_scans.size == @layout.discrepancy_times.size
    and (every door, scans in @door_scans {
      scans.size == @turns.size
        and every i, turn in @turns { is_part_of(scans[i], turn.scan, door + 1, @zone) }
    })
    and every i, turn in @turns {
      fits(@layout, turn.scan)
        and (every misfit in turn.misfits { not fits(@layout, misfit) })
        and is_part_of(@scans[i], turn.scan, @door, @zone)
    }
}

// Every scan after turn `since` and before turn `end` fit the cell.
spec fn Run.all_fit(self, since: Int, end: Int) -> Bool {
  0 <= since and end <= @turns.size and every i in since + 1..end { @turns[i].misfits.is_empty() }
}

// Makes a cell as an integrator would.
fn Run.power_up(self) -> Cell {
  proved require @is_consistent()
  claim cell_remembers(result.memory(), self, 0) and all_doors_remember(result.memory(), self, 0)
  claim result.memory().fault is none

  Cell(
    layout: @layout,
    log_capacity: @capacity,
    same_time_scans: @limits.same_time_scans,
    longest_pause: @limits.longest_pause,
    longest_press: @limits.longest_press,
    debounce_time: @limits.debounce_time,
  )
}

// Gives a cell the scans of turn n.
fn Run.play(self, edit cell: Cell, n: Int) {
  proved require @is_consistent() and n < @turns.size and cell_remembers(cell.memory(), self, n)
  spec start = (old cell).memory()
  claim cell.memory() == after_misfits(start, @turns[n].misfits.size).after(@turns[n].scan)
  claim cell_remembers(cell.memory(), self, n + 1)

  for count, misfit in @turns[n].misfits {
    invariant cell.memory() == after_misfits(start, count)

    cell.scan(misfit)
  }

  cell.scan(@turns[n].scan)
}

// The doors.

const shut = Channels { channel_a: :closed, channel_b: :closed }

// As for an interlock, of the door that these scans are of. The time also starts afresh after a
// scan that doesn't fit.
spec fn Run.open_for(self, scans: [Scan], i: Int) -> Duration? {
  claim (result is none) == (open_for(scans, @limits, i) is none)
  claim if result is some(time) {
    open_for(scans, @limits, i) is some(most) and 0s <= time <= most
  }

  if open_for(scans, @limits, i) is none { return none }
  goes_on = i < @turns.size and @turns[i].misfits.is_empty()
  if goes_on and @open_for(scans, i - 1) is some(so_far) { so_far + time_to(scans, i) } else { 0s }
}

spec fn Run.is_fully_open(self, scans: [Scan], i: Int) -> Bool {
  @open_for(scans, i) is some(time) and time >= @limits.debounce_time
}

// The door was fully open in turn `full`, and every scan from then until `end` fit and was well
// timed.
spec fn Run.is_watched_since(self, full: Int, end: Int) -> Bool {
  full < end
    and @is_fully_open(@scans, full)
    and @all_fit(full, end)
    and every i in full..end { is_well_timed(@scans, @limits, i) }
}

// The buttons.

// The zone's button rose in turn `pressed`, and no press has been overlong from then until `end`.
spec fn Run.is_proper_press(self, pressed: Int, end: Int) -> Bool {
  pressed < end
    and is_reset_edge(@scans, pressed)
    and every i in pressed..end { not is_overlong(@scans, @limits, i) }
}

// In turn i, this door is fully open while the button of a zone that it guards rises. No button is
// seen to rise across a scan that doesn't fit.
spec fn Run.clears_fault(self, door: Int, i: Int) -> Bool {
  previous = @turns.get(i - 1)?.scan else return false
  scan = @turns.get(i)?.scan else return false
  scans = @door_scans.get(door - 1) else return false
  @is_fully_open(scans, i) and @all_fit(i - 1, i + 1) and any zone in 0..@layout.zones.size {
    guards(@layout, door, zone + 1)
      and previous.resets.get(zone) == :up
      and scan.resets.get(zone) == :down
  }
}

// Two scans in a row fit, and some button was up in the first and down in the second.
spec fn shows_fresh_press(memory: CellMonitor, first: CellScan, second: CellScan) -> Bool {
  first.doors.size == memory.door_count
    and second.doors.size == memory.door_count
    and first.resets.size == memory.zone_count
    and second.resets.size == memory.zone_count
    and any zone in 0..memory.zone_count {
      first.resets[zone] is :up and second.resets[zone] is :down
    }
}

// Faults.

// Whether the door should have a discrepancy after n turns.
spec fn Run.has_discrepancy(self, n: Int) -> Bool {
  if n <= 0 { return false }
  if is_late_in_spell(@scans, @limits, n - 1) { return true }
  if @has_discrepancy(n - 1) { return not @clears_fault(@door, n - 1) }
  disagreement_length(@scans, @limits, n - 1) > @limits.discrepancy_time
}

// The fault that the cell should have after n turns. The first stays until it's cleared.
spec fn Run.cell_fault(self, n: Int) -> Fault? {
  turn = try @turns.get(n - 1)
  mismatch = if turn.misfits.is_empty() { none } else { Fault.scan_mismatch }
  latched = @cell_fault(n - 1) else mismatch
  if latched is none { return timing_fault(@scans, @limits, n - 1) }
  is_cleared = any door in 0..@layout.discrepancy_times.size { @clears_fault(door + 1, n - 1) }
  if is_cleared { none } else { latched }
}

// What the laws return.

pub data ZoneStart { stayed_closed: Bool, has_permit: Bool }

pub data Faults { door: Fault?, zone: Status }

// What an interlock or a zone is left with after a run.
pub data Outcome { state: State, has_permit: Bool }

fn zone_status(cell: Cell, zone: Int) -> Status {
  Status { is_permitted: cell.permit(zone) is not none, fault: cell.zone_state(zone)?.state.fault }
}
