// What a cell's log says of a scan.

import ./cell_monitor { CellMonitor, CellScan }
import ./change_log { Contents, Logged }
import ./inputs { Button, Channels }
import ./states { State }

pub type CellChange = door(DoorChange) | zone(ZoneChange)

// `channels` is none if the scan didn't fit the cell. Both states are `door_closed` for a door that
// stopped a zone by reading open before that counted.
pub data DoorChange { at: Duration, door: Int, before: State, after: State, channels: Channels? }

// `door` is the one that the zone names now, if any. `reset` is none if the scan didn't fit.
pub data ZoneChange {
  at: Duration,
  zone: Int,
  before: State,
  after: State,
  door: Int?,
  reset: Button?,
}

pub const blank_cell_change = CellChange.door(DoorChange {
  at: 0s,
  door: 1,
  before: :awaiting_open,
  after: :awaiting_open,
  channels: none,
})

pub CellChange is Logged {
  fn line(self) -> Text {
    match self {
      :door(DoorChange { at, door, before, after, channels }) => {
        inputs = channels.map(read => " (A {read.channel_a.name}, B {read.channel_b.name})") else ""
        states = if after == before {
          "still {after.name}"
        } else {
          "{before.name} -> {after.name}"
        }

        "{at}: door {door}: {states}{inputs}"
      }
      :zone(ZoneChange { at, zone, before, after, door, reset }) => {
        place = door.map(number => " at door {number}") else ""
        inputs = reset.map(button => " (reset {button.name})") else ""
        "{at}: zone {zone}: {before.name} -> {after.name}{place}{inputs}"
      }
    }
  }
}

// One scan, with the cell on either side of it.
pub data Transition { before: CellMonitor, scan: CellScan, after: CellMonitor }
  where before.door_count == after.door_count and before.zone_count == after.zone_count

// The entry for the door at this index, if its state changed or it stopped a zone.
pub fn Transition.door_change(self, door: Size) -> CellChange? {
  require door < @before.door_count
  claim (result is not none)
    == (@before.door_state(door) != @after.door_state(door)
      or (@after.door_state(door) is :door_closed
        and @before.fits(@scan)
        and (@scan.doors[door].channel_a is :open or @scan.doors[door].channel_b is :open)
        and any zone in 0..@before.zone_count {
          @before.guards(door, zone)
            and @before.zone_state(zone).state is :permitted
            and @after.zone_state(zone).state is not :permitted
        }))

  before = @before.door_state(door)
  after = @after.door_state(door)
  if after == before and not (after is :door_closed and @stops_a_zone(door)) { return none }
  channels = if @before.fits(@scan) { @scan.doors[door] } else { none }
  :door(DoorChange { at: @scan.at, door: door + 1, before, after, channels })
}

// Whether this door reads a channel open as one of its zones loses its permit. It's asked of every
// closed door in every scan, so it goes by the zones' stages, which are quicker than their states.
fn Transition.stops_a_zone(self, door: Size) -> Bool {
  require door < @before.door_count

  if not @before.fits(@scan) or @scan.doors[door].position() is :closed { return false }
  any zone in 0..@before.zone_count {
    @before.zones[zone].is_guarded_by[door]
      and @before.zones[zone].stage == :permitted
      and @after.zones[zone].stage != :permitted
  }
}

// The entry for the zone at this index, if its state or the door that it names changed.
pub fn Transition.zone_change(self, zone: Size) -> CellChange? {
  require zone < @before.zone_count
  claim (result is none) == (@before.zone_state(zone) == @after.zone_state(zone))

  before = @before.zone_state(zone)
  after = @after.zone_state(zone)
  if after == before { return none }
  :zone(ZoneChange {
    at: @scan.at,
    zone: zone + 1,
    before: before.state,
    after: after.state,
    door: after.door,
    reset: if @before.fits(@scan) { @scan.resets[zone] } else { none },
  })
}

// A log after the first `count` doors and zones have been looked at, with the doors first.
pub spec fn Transition.logged(self, log: Contents<CellChange>, count: Int) -> Contents<CellChange> {
  doors = @before.door_count
  if not (0 < count <= doors + @before.zone_count) { return log }
  so_far = @logged(log, count - 1)
  change = if count <= doors { @door_change(count - 1) } else { @zone_change(count - 1 - doors) }
  if change is some(found) { so_far.after_record(found) } else { so_far }
}
