// The state machine that watches a cell. It's a plain value, and each scan gives a new one.
// Its arrays count from 0, so door 1 is at index 0. The slots past the counts are never used.

import ./door_timers { DoorTimers }
import ./inputs { Button, Channels }
import ./layout { ValidLayout, most_doors, most_zones }
import ./sequence { next_door_stage, next_reset_stage }
import ./settings { DebounceTime, DiscrepancyTime, Settings }
import ./states { State }
import ./timers { PressTimer, ScanTimer, Timing }

// What one control scan read of a cell: every door, and every zone's button, in number order.
pub data CellScan { at: Duration, doors: [Channels], resets: [Button] }

// What a zone shows. `door` is the number of the door that the state is about, if there is one.
pub data ZoneState { state: State, door: Int? = none }

pub type DoorMonitor {
  pub readonly stage: State = :awaiting_open,
  pub readonly discrepancy_time: DiscrepancyTime,
  pub readonly timers: DoorTimers = DoorTimers(),
}
  claim @stage is :awaiting_open | :door_open | :closing | :door_closed | :discrepancy_fault

pub type ZoneMonitor {
  pub readonly is_guarded_by: [Bool; most_doors] = [false; most_doors],
  // Where the button's half of the sequence stands. It's none until all the doors are
  // `door_closed`.
  pub readonly stage: State? = none,
  pub readonly reset: PressTimer,
}
  claim @stage is none | some(:awaiting_reset | :reset_held | :permitted)
  // An overlong press ends a permit for good, and doesn't just hide it until the release.
  claim if @stage == :permitted { @reset.pressed_for <= @reset.longest_press }

pub type CellMonitor {
  pub readonly door_count: Size,
  pub readonly zone_count: Size,
  pub readonly doors: [DoorMonitor; most_doors],
  pub readonly zones: [ZoneMonitor; most_zones],
  pub readonly clock: ScanTimer,
  pub readonly debounce_time: DebounceTime,
  // The cell's latched fault. While there is one, it's shown in place of the sequences.
  pub readonly fault: State? = none,
  // Whether the latest scan didn't fit, so that nobody knows what the doors and buttons did in it.
  pub readonly has_missed_scan: Bool = false,
} where door_count <= most_doors and zone_count <= most_zones
  claim @fault is none
    or @fault
      is some(:clock_fault | :clock_stopped_fault | :scan_pause_fault | :scan_mismatch_fault)
  // A zone with no door would count as closed, and keep its permit through the cell's fault.
  claim every zone in 0..@zone_count {
    any door in 0..@door_count { @zones[zone].is_guarded_by[door] }
  }

  claim every zone in 0..@zone_count {
    (@zones[zone].stage is none) == any door in 0..@door_count {
      @zones[zone].is_guarded_by[door] and @doors[door].stage is not :door_closed
    }
  }

pub fn CellMonitor.new(layout: ValidLayout, settings: Settings) -> CellMonitor {
  claim result.door_count == layout.discrepancy_times.size
    and result.zone_count == layout.zones.size
  claim result.clock == ScanTimer(settings.same_time_scans, settings.longest_pause)
  claim result.debounce_time == settings.debounce_time
  claim result.fault is none and not result.has_missed_scan
  claim every door, time in layout.discrepancy_times {
    result.doors[door].stage is :awaiting_open
      and result.doors[door].discrepancy_time == time
      and result.doors[door].timers == DoorTimers()
  }

  claim every zone, numbers in layout.zones {
    result.zones[zone].stage is none
      and result.zones[zone].reset == PressTimer(settings.longest_press)
      and every door in 0..most_doors {
        result.zones[zone].is_guarded_by[door] == numbers.has(door + 1)
      }
  }

  var doors = [DoorMonitor { discrepancy_time: 0s }; most_doors]
  for door, time in layout.discrepancy_times { doors[door].discrepancy_time = time }

  var zones = [ZoneMonitor { reset: PressTimer(settings.longest_press) }; most_zones]
  for zone, numbers in layout.zones { zones[zone].is_guarded_by = door_set(numbers) }

  CellMonitor {
    door_count: layout.discrepancy_times.size,
    zone_count: layout.zones.size,
    doors,
    zones,
    clock: ScanTimer(settings.same_time_scans, settings.longest_pause),
    debounce_time: settings.debounce_time,
  }
}

// For each door's index, whether its number is in the list.
fn door_set(numbers: [Int]) -> [Bool; most_doors] {
  claim every door in 0..most_doors { result[door] == numbers.has(door + 1) }

  var is_listed = [false; most_doors]
  for door in 0..most_doors { is_listed[door] = numbers.has(door + 1) }
  is_listed
}

pub fn CellMonitor.door_state(self, door: Size) -> State {
  require door < @door_count

  stage = @doors[door].stage
  if stage is :discrepancy_fault { stage } else { @fault else stage }
}

pub fn CellMonitor.zone_state(self, zone: Size) -> ZoneState {
  require zone < @zone_count

  // A door is named for just the states that are a door's. It's one of the zone's, and in that
  // state.
  claim if result.door is some(number) {
    @guards(number - 1, zone) and @door_state(number - 1) == result.state
  }

  claim (result.door is not none)
    == (result.state is :discrepancy_fault | :awaiting_open | :door_open | :closing)

  // Nothing at one of its doors is more urgent than what's shown, or as urgent at a lower number.
  claim every door in 0..@door_count {
    if @guards(door, zone) {
      urgency(@door_state(door)) <= urgency(result.state)
        and if @door_state(door) == result.state and result.door is some(number) {
          number <= door + 1
        }
    }
  }

  if @first_door(zone, :discrepancy_fault) is some(door) {
    return ZoneState { state: :discrepancy_fault, door }
  }

  if @fault is some(fault) { return ZoneState { state: fault } }
  if @zones[zone].reset.is_overlong() { return ZoneState { state: :reset_held } }
  if @zones[zone].stage is some(state) { return ZoneState { state } }
  if @first_door(zone, :awaiting_open) is some(door) {
    return ZoneState { state: :awaiting_open, door }
  }

  if @first_door(zone, :door_open) is some(door) { return ZoneState { state: :door_open, door } }
  ZoneState { state: :closing, door: @first_door(zone, :closing) }
}

pub spec fn CellMonitor.guards(self, door: Int, zone: Int) -> Bool {
  0 <= door < @door_count and 0 <= zone < @zone_count and @zones[zone].is_guarded_by[door]
}

spec fn urgency(state: State) -> Int {
  match state {
    :discrepancy_fault => 5
    :clock_fault | :clock_stopped_fault | :scan_pause_fault | :scan_mismatch_fault => 4
    :reset_held | :awaiting_open => 3
    :door_open => 2
    :closing => 1
    :door_closed | :awaiting_reset | :permitted => 0
  }
}

// The lowest number among a zone's doors that are at this stage.
fn CellMonitor.first_door(self, zone: Size, stage: State) -> Int? {
  require zone < @zone_count
  claim if result is some(number) {
    1 <= number <= @door_count
      and @zones[zone].is_guarded_by[number - 1]
      and @doors[number - 1].stage == stage
  }

  claim every door in 0..@door_count {
    if @zones[zone].is_guarded_by[door] and @doors[door].stage == stage {
      result is some(number) and number <= door + 1
    }
  }

  for door in 0..@door_count {
    if @zones[zone].is_guarded_by[door] and @doors[door].stage == stage { return door + 1 }
  }

  none
}

pub fn CellMonitor.fits(self, scan: CellScan) -> Bool {
  scan.doors.size == @door_count and scan.resets.size == @zone_count
}

// Whether a scan fits, and has both channels closed at every door of this zone.
pub spec fn CellMonitor.shows_closed(self, scan: CellScan, zone: Int) -> Bool {
  0 <= zone < @zone_count and @fits(scan) and every door, channels in scan.doors {
    if @zones[zone].is_guarded_by[door] {
      channels.channel_a is :closed and channels.channel_b is :closed
    }
  }
}

// It's inline because a call would make a small cell's scan about a twentieth slower.
pub inline fn CellMonitor.after(self, scan: CellScan) -> CellMonitor {
  spec expected_timing = @clock.timing(scan.at)

  claim result.door_count == @door_count and result.zone_count == @zone_count
  claim result.debounce_time == @debounce_time
  claim if not @fits(scan) { result == @after_misfit() }
  claim if @fits(scan) {
    result.clock == @clock.after(scan.at)
      and result.fault == @fault_after(result.doors, scan, expected_timing)
      and not result.has_missed_scan
      and (every door in 0..@door_count {
        result.doors[door] == @door_after(door, scan, expected_timing)
      })
      and every zone in 0..@zone_count {
        result.zones[zone] == @zone_after(zone, result.doors, scan, expected_timing)
      }
  }

  if not @fits(scan) { return @after_misfit() }

  timing = @clock.timing(scan.at)
  var doors = @doors, zones = @zones
  for door in 0..@door_count { doors[door] = @door_after(door, scan, timing) }
  for zone in 0..@zone_count { zones[zone] = @zone_after(zone, doors, scan, timing) }
  CellMonitor {
    ..self,
    doors,
    zones,
    clock: @clock.after(scan.at),
    fault: @fault_after(doors, scan, timing),
    has_missed_scan: false,
  }
}

// Nothing is read from a scan that doesn't fit, not even its time.
pub fn CellMonitor.after_misfit(self) -> CellMonitor {
  CellMonitor { ..self, fault: @fault else :scan_mismatch_fault, has_missed_scan: true }
}

// The cell's first fault stays until it's cleared, even behind a discrepancy. `doors` have already
// taken this scan.
fn CellMonitor.fault_after(
  self,
  doors: [DoorMonitor; most_doors],
  scan: CellScan,
  timing: Timing,
) -> State? {
  require @fits(scan)

  if @fault is none { return timing.fault }
  is_cleared = any door in 0..@door_count { @clears_fault(door, doors[door].timers, scan) }
  if is_cleared { none } else { @fault }
}

// Whether a scan shows a fresh press, while this door is fully open, in a zone that it guards.
// `timers` are the door's, and have already taken the scan.
pub fn CellMonitor.clears_fault(self, door: Size, timers: DoorTimers, scan: CellScan) -> Bool {
  require @fits(scan), door < @door_count

  // A button that seems to rise may have gone down in any of the scans that didn't fit.
  if @has_missed_scan { return false }

  timers.is_fully_open and any zone in 0..@zone_count {
    @zones[zone].is_guarded_by[door] and @zones[zone].reset.is_edge(scan.resets[zone])
  }
}

fn CellMonitor.door_after(self, door: Size, scan: CellScan, timing: Timing) -> DoorMonitor {
  require @fits(scan), door < @door_count

  DoorMonitor { stage, discrepancy_time, timers: previous } = @doors[door]
  known = if @has_missed_scan { previous.after_missed_scan() } else { previous }
  timers = known.after(scan.doors[door], timing, discrepancy_time, @debounce_time)
  has_discrepancy = if stage is :discrepancy_fault {
    not @clears_fault(door, timers, scan)
  } else {
    timers.is_overdue
  }

  // Nothing that a door did before the cell's fault is cleared counts toward a start.
  so_far = if @fault is none { stage } else { State.awaiting_open }
  next = next_door_stage(so_far, timers.is_fully_open, timers.position())
  DoorMonitor {
    stage: if has_discrepancy { :discrepancy_fault } else { next },
    discrepancy_time,
    timers,
  }
}

// `doors` have already taken this scan, so that a zone stops in the one in which a door opens.
fn CellMonitor.zone_after(
  self,
  zone: Size,
  doors: [DoorMonitor; most_doors],
  scan: CellScan,
  timing: Timing,
) -> ZoneMonitor {
  require @fits(scan), zone < @zone_count

  ZoneMonitor { is_guarded_by, stage, reset } = @zones[zone]
  press = reset.press(scan.resets[zone], timing.elapsed)
  ZoneMonitor {
    is_guarded_by,
    stage: match @guarding(zone, doors, scan) {
      :not_closed => none
      :flickering => next_reset_stage(stage, reads_closed: false, press)
      :closed => next_reset_stage(stage, reads_closed: true, press)
    },
    reset: reset.after(scan.resets[zone], timing.elapsed),
  }
}

// How a zone's doors stand together. In a flicker they're all `door_closed`, but one of them reads
// a channel open.
type Guarding = not_closed | flickering | closed

fn CellMonitor.guarding(
  self,
  zone: Size,
  doors: [DoorMonitor; most_doors],
  scan: CellScan,
) -> Guarding {
  require @fits(scan), zone < @zone_count
  claim (result is :not_closed) == any door in 0..@door_count {
    @zones[zone].is_guarded_by[door] and doors[door].stage is not :door_closed
  }

  claim result is :not_closed or (result is :closed) == @shows_closed(scan, zone)

  var guarding = Guarding.closed
  for door in 0..@door_count {
    if not @zones[zone].is_guarded_by[door] { continue }
    if doors[door].stage is not :door_closed { return :not_closed }
    if scan.doors[door].position() is not :closed { guarding = :flickering }
  }

  guarding
}
