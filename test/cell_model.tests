// A slow model of a cell, written from its rules and sharing no code with it, and runs of random
// scans in which the two have to show and log the same.

import guard_door {
  Button, Cell, CellChange, CellScan, Channel, Channels, DebounceTime, DoorChange, Layout, State,
  ZoneChange, ZoneState,
}
import random

const same_time_scans = 2
const longest_pause = 20ms
const longest_press = 12ms

data ModelChannel {
  counted: Channel = :closed,
  // Every reading so far, with its time on the model's clock.
  readings: List<(Duration, Channel)> = [],
}

// Looks back for a scan that's at least the debounce time ago, with no other reading since.
fn ModelChannel.add(edit self, now: Duration, reading: Channel, debounce_time: Duration) {
  @readings.push((now, reading))
  for (then, shown) in reverse @readings {
    if shown != reading { return }
    if now - then >= debounce_time {
      @counted = reading
      return
    }
  }
}

data ModelDoor {
  discrepancy_time: Duration,
  channel_a: ModelChannel = ModelChannel {},
  channel_b: ModelChannel = ModelChannel {},
  sequence: State = :awaiting_open,
  has_discrepancy: Bool = false,
  // On the model's clock, which leaves out steps back.
  split_since: Duration? = none,
  spell_since: Duration? = none,
  alike_since: Duration? = none,
  open_since: Duration? = none,
  is_fully_open: Bool = false,
  // The number of the scan in which it last became `door_closed`.
  closed_in: Int = 0,
}

data ModelZone {
  doors: List<Int>,
  // The numbers of the last scans in which its button was up, rose and was overlong.
  up_in: Int = -1,
  rose_in: Int = -1,
  overlong_in: Int = -1,
  // The number of the last scan that read a channel open at one of its doors.
  read_open_in: Int = -1,
  down_since: Duration? = none,
}

data Model {
  debounce_time: Duration,
  doors: List<ModelDoor>,
  zones: List<ModelZone>,
  fault: State? = none,
  // The time of every scan that fit, and so the number of the latest.
  times: List<Duration> = [],
  // The number of the latest of those that was followed by one that didn't fit.
  misfit_after: Int = -1,
  now: Duration = 0s,
}

fn Model.timing_fault(self, at: Duration) -> State? {
  last = try @times.last()
  if at < last { return :clock_fault }
  if @times.last_items(same_time_scans).count(time => time == at) == same_time_scans {
    return :clock_stopped_fault
  }

  if at > last + longest_pause { :scan_pause_fault } else { none }
}

fn Model.fits(self, scan: CellScan) -> Bool {
  scan.doors.size == @doors.size and scan.resets.size == @zones.size
}

fn Model.scan(edit self, scan: CellScan) {
  if not @fits(scan) {
    if @fault is none { @fault = :scan_mismatch_fault }
    for edit door in @doors { door.open_since = none }
    @misfit_after = @times.size
    return
  }

  timing_fault = @timing_fault(scan.at)
  if @times.last() is some(last) and scan.at > last { @now += scan.at - last }
  @times.push(scan.at)
  number = @times.size
  now = @now

  var pressed_at = Set<Int>()
  for index, reset in scan.resets {
    edit zone = @zones[index]
    if zone.doors.any(door => scan.doors[door - 1] != closed) { zone.read_open_in = number }
    if reset is :up {
      zone.up_in = number
      zone.down_since = none
      continue
    }

    since = zone.down_since else now
    zone.down_since = since
    if now - since > longest_press { zone.overlong_in = number }
    if zone.up_in == number - 1 and @misfit_after != number - 1 {
      zone.rose_in = number
      pressed_at.extend(zone.doors)
    }
  }

  var is_cleared = false
  for index, channels in scan.doors {
    edit door = @doors[index]
    door.channel_a.add(now, channels.channel_a, @debounce_time)
    door.channel_b.add(now, channels.channel_b, @debounce_time)
    is_split = door.channel_a.counted != door.channel_b.counted
    is_open = not is_split and door.channel_a.counted is :open
    is_seen_open = channels == open and timing_fault is none
    door.open_since = if is_seen_open { door.open_since else now } else { none }
    door.is_fully_open = door.open_since is some(first) and now - first >= @debounce_time
    is_pressed = door.is_fully_open and pressed_at.has(index + 1)
    is_cleared = is_cleared or is_pressed
    if door.has_discrepancy {
      door.has_discrepancy = not is_pressed
    } else if door.split_since is some(since) {
      door.has_discrepancy = now - since > door.discrepancy_time
    }

    if channels.channel_a != channels.channel_b {
      began = door.spell_since else now
      door.spell_since = began
      door.alike_since = none
      if now - began > door.discrepancy_time + @debounce_time { door.has_discrepancy = true }
    } else {
      since = door.alike_since else now
      door.alike_since = since
      if now - since >= @debounce_time { door.spell_since = none }
    }

    door.split_since = if is_split { door.split_since else now } else { none }
    is_on_its_way = door.sequence is :door_open | :closing
    if is_open {
      has_opened = door.is_fully_open or door.sequence is :door_open
      door.sequence = if has_opened { :door_open } else { :awaiting_open }
    } else if is_split {
      door.sequence = if is_on_its_way { :closing } else { :awaiting_open }
    } else if is_on_its_way {
      door.sequence = :door_closed
      door.closed_in = number
    }
  }

  if @fault is none {
    @fault = timing_fault
  } else if is_cleared {
    @fault = none
    for edit door in @doors {
      door.sequence = if door.is_fully_open { :door_open } else { :awaiting_open }
    }
  }
}

fn Model.door_state(self, number: Int) -> State {
  door = @doors[number - 1]
  if door.has_discrepancy { :discrepancy_fault } else { @fault else door.sequence }
}

fn Model.zone_state(self, number: Int) -> ZoneState {
  zone = @zones[number - 1]
  if zone.doors.filter(door => @doors[door - 1].has_discrepancy).min() is some(door) {
    return ZoneState { state: :discrepancy_fault, door }
  }

  if @fault is some(state) { return ZoneState { state } }
  if zone.overlong_in == @times.size { return ZoneState { state: :reset_held } }
  for state in [State.awaiting_open, State.door_open, State.closing] {
    if zone.doors.filter(door => @door_state(door) == state).min() is some(door) {
      return ZoneState { state, door }
    }
  }

  closed_in = zone.doors.map(door => @doors[door - 1].closed_in).max() else panic("no doors")
  stopped_in = max(closed_in, zone.read_open_in)
  if zone.up_in < stopped_in { return ZoneState { state: :reset_held } }
  has_started = zone.rose_in > stopped_in and zone.rose_in > zone.overlong_in
  ZoneState { state: if has_started { :permitted } else { :awaiting_reset } }
}

fn changes(before: Model, scan: CellScan, after: Model) -> List<CellChange> {
  var found = List<CellChange>(), in_stopped_zone = Set<Int>()
  for index, zone in before.zones {
    (was, now) = (before.zone_state(index + 1).state, after.zone_state(index + 1).state)
    if was is :permitted and now is not :permitted { in_stopped_zone.extend(zone.doors) }
  }

  for door in 1..=before.doors.size {
    (was, now) = (before.door_state(door), after.door_state(door))
    channels = if before.fits(scan) { scan.doors[door - 1] } else { none }
    change = DoorChange { at: scan.at, door, before: was, after: now, channels }
    is_to_blame = in_stopped_zone.has(door) and channels != closed and now is :door_closed
    if now != was or is_to_blame { found.push(:door(change)) }
  }

  for zone in 1..=before.zones.size {
    (was, now) = (before.zone_state(zone), after.zone_state(zone))
    reset = if before.fits(scan) { scan.resets[zone - 1] } else { none }
    change = ZoneChange {
      at: scan.at,
      zone,
      before: was.state,
      after: now.state,
      door: now.door,
      reset,
    }

    if now != was { found.push(:zone(change)) }
  }

  found
}

fn random_layout(edit rng: random.Rng, door_count: Int, zone_count: Int) -> Layout {
  var zones = List.filled_by(zone_count, _ => List.filled(1, rng.below(door_count) + 1))
  for door in 1..=door_count {
    for _ in 0..=rng.below(2) { _ = zones[rng.below(zone_count)].push_unique(door) }
  }

  Layout { discrepancy_times: List.filled_by(door_count, _ => rng.below(12) * 1ms), zones }
}

const open = Channels { channel_a: :open, channel_b: :open }
const closed = Channels { channel_a: :closed, channel_b: :closed }

const positions = [
  open,
  closed,
  Channels { ..open, channel_a: :closed },
  Channels { ..open, channel_b: :closed },
]

// Runs both through a thousand scans, and returns every state that a zone showed.
fn compare(seed: u64, door_count: Int, zone_count: Int, debounce_time: DebounceTime) -> Set<State> {
  var rng = random.new(seed), shown = Set<State>()
  layout = random_layout(edit rng, door_count, zone_count)
  var cell = Cell(
    layout,
    door_count + zone_count,
    same_time_scans,
    longest_pause,
    longest_press,
    debounce_time,
  )
  var model = Model {
    debounce_time,
    doors: layout.discrepancy_times.map(discrepancy_time => ModelDoor { discrepancy_time }),
    zones: layout.zones.map(doors => ModelZone { doors }),
  }

  var at = 0s
  var doors = List.filled(door_count, closed)
  var resets = List.filled(zone_count, Button.down)
  for _ in 0..1000 {
    // Mostly small steps, so that runs get through the sequence as well as into each fault.
    at += if rng.below(40) == 0 { (rng.below(3) * 11 - 1) * 1ms } else { rng.below(6) * 1ms }
    if rng.below(5) == 0 { doors = List.filled(door_count, positions[rng.below(2)]) }
    if rng.below(5) == 0 { doors[rng.below(door_count)] = positions[rng.below(4)] }
    for edit reset in resets {
      if rng.below(3) == 0 {
        reset = if reset is :up { :down } else { :up }
      }
    }

    scan = match rng.below(200) {
      0 => CellScan { at: at + 1h, doors: doors[1..], resets }
      1 => CellScan { at: at - 1h, doors, resets: resets[1..] }
      else => CellScan { at, doors, resets }
    }

    before = copy model
    model.scan(scan)
    cell.scan(scan)
    for door in 1..=door_count { expect cell.door_state(door) == model.door_state(door) }
    for zone in 1..=zone_count {
      state = model.zone_state(zone)
      expect cell.zone_state(zone) == state
      expect cell.permit(zone)?.zone() == if state.state is :permitted { zone } else { none }
      shown.add(state.state)
    }

    for change in changes(before, scan, model) { expect cell.take_log_entry() == :change(change) }
    expect cell.take_log_entry() is none
  }

  shown
}

type DoorCount = Int where 1 <= it <= 16
type ZoneCount = Int where 1 <= it <= 8

test "a cell agrees with its model" (seed: u64, door_count: DoorCount, zone_count: ZoneCount) {
  _ = compare(seed, door_count, zone_count, debounce_time: 0s)
}

// A door in these runs mostly moves within 15 ms, so a longer time would let little through.
type DebounceMs = Int where 1 <= it <= 12

test "a debounced cell agrees with its model" (
  seed: u64,
  doors: DoorCount,
  zones: ZoneCount,
  ms: DebounceMs,
) {
  _ = compare(seed, doors, zones, debounce_time: ms * 1ms)
}

test "the model's runs reach every state of a zone, in small cells and the largest" {
  (door_count, zone_count) = each((1, 1), (3, 2), (16, 8))
  debounce_time = each(0s, 3ms)
  var shown = Set<State>()
  for seed in 0..5 {
    shown.add_all(compare(u64(seed), door_count, zone_count, debounce_time))
  }

  expect shown == Set.of(State.all.filter(state => state is not :door_closed))
}
