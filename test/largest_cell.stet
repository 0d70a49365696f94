// Runs the largest cell through a million scans, three times over. Every door guards every zone,
// and has the longest discrepancy time.

import guard_door { Button, Cell, CellScan, Channels, DebounceTime, Layout }

const door_count = 16
const zone_count = 8

const open = Channels { channel_a: :open, channel_b: :open }
const closed = Channels { channel_a: :closed, channel_b: :closed }

// How many permits the zones had over all the scans, and the log's entries after `logged_after`.
data Outcome { permits: Int = 0, log: List<Text> = [] }

// There's a scan at every millisecond. All the buttons are pressed together.
fn run(
  debounce_time: DebounceTime,
  channels_at: fn(Int, Int) -> Channels,
  is_pressed_at: fn(Int) -> Bool,
  logged_after: Int? = none,
) -> Outcome {
  layout = Layout {
    discrepancy_times: List.filled(door_count, 30s),
    zones: List.filled(zone_count, List.filled_by(door_count, index => index + 1)),
  }

  var cell = Cell(layout, debounce_time: debounce_time), outcome = Outcome {}
  for ms in 0..1_000_000 {
    doors = List.filled_by(door_count, index => channels_at(ms, index + 1))
    resets = List.filled(zone_count, if is_pressed_at(ms) { Button.down } else { Button.up })
    cell.scan(CellScan { at: ms * 1ms, doors, resets })
    for zone in 1..=zone_count {
      if cell.permit(zone) is not none { outcome.permits += 1 }
    }

    since = logged_after else continue
    while cell.take_log_entry() is some(entry) {
      if ms > since { outcome.log.push("{entry}") }
    }
  }

  outcome
}

// All the zones start in every fourth scan, and keep their permits for one more.
fn check_quick_starts() {
  outcome = run(0s, (ms, _) => if ms % 4 == 0 { open } else { closed }, ms => ms % 4 == 2)
  if outcome.permits != 4_000_000 { panic("the quick starts gave the wrong permits") }
}

// In every 200 scans, the doors read open for 60 and count as closed from 110, and the zones run
// from the press at 120 until the last door flickers at 150.
fn check_debounced_starts() {
  outcome = run(50ms, flickering_door, ms => ms % 200 == 120)
  if outcome.permits != 1_200_000 { panic("the debounced starts gave the wrong permits") }
}

fn flickering_door(ms: Int, door: Int) -> Channels {
  if ms % 200 < 60 { return open }
  if ms % 200 == 150 and door == door_count {
    Channels { ..closed, channel_b: :open }
  } else {
    closed
  }
}

// Every door chatters as slowly as a spell allows: A reads open in every 51st scan from 204 on. The
// first of those that's more than 30,050 ms later is at 30,294.
fn check_chatter() {
  outcome =
    run(50ms, chattering_door, ms => ms == 120 or (ms > 40_000 and ms % 2 == 0), logged_after: 120)
  expected = lines(door_count, "204ms: door", "still door_closed (A open, B closed)")
    + lines(zone_count, "204ms: zone", "permitted -> awaiting_reset (reset up)")
    + lines(door_count, "30.294s: door", "door_closed -> discrepancy_fault (A open, B closed)")
    + lines(zone_count, "30.294s: zone", "awaiting_reset -> discrepancy_fault at door 1 (reset up)")
  if outcome.log != expected { panic("the chatter gave the wrong log") }
}

fn chattering_door(ms: Int, _door: Int) -> Channels {
  if ms < 60 { return open }
  if ms >= 204 and ms % 51 == 0 { Channels { ..closed, channel_a: :open } } else { closed }
}

// The same entry for each door or each zone, in number order.
fn lines(count: Int, start: Str, change: Str) -> List<Text> {
  List.filled_by(count, index => "{start} {index + 1}: {change}")
}

fn main() {
  check_quick_starts()
  check_debounced_starts()
  check_chatter()
}
