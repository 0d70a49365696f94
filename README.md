# guard_door
This Stet package decides whether a machine behind a guard door may move. The door has two independent switch channels, A and B. In each control scan, your program gives the package both channels, the reset button and the time.

The package permits motion only after both channels have opened, both have closed within the *discrepancy time* of each other, and someone has then pressed reset. It withdraws the permit in the scan in which either channel opens. It also reports faults, such as a stuck switch, and logs each change of state.

Use an `Interlock` for one door, and a `Cell` for several. Before you connect a real drive, read [what your program has to do](#what-your-program-has-to-do).

## Run an interlock
With this package in a folder named guard_door, make a project beside it. `acme` can be any scope that you like.

```sh
stet new machine tool empty
cd machine
stet add ../guard_door acme/guard_door
```

Put this in src/main.stet. It opens the door, closes it and presses reset.

```stet
import acme/guard_door { Interlock, MotionPermit, Scan }

// The drive takes a permit, so no code can run it without one.
fn run_drive(_permit: MotionPermit) { Console.print("moving") }

fn main() {
  var interlock = Interlock(discrepancy_time: 500ms)
  for scan in [
    Scan { at: 0ms, channel_a: :open, channel_b: :open, reset: :up },
    Scan { at: 10ms, channel_a: :closed, channel_b: :closed, reset: :up },
    Scan { at: 20ms, channel_a: :closed, channel_b: :closed, reset: :down },
  ] {
    status = interlock.scan(scan)
    if interlock.permit() is some(permit) {
      run_drive(permit)
    } else {
      Console.print("stopped: {interlock.state().description}")
    }

    if status.fault is some(fault) { Console.print("fault {fault.code}: {fault.message}") }
  }

  while interlock.take_log_entry() is some(entry) { Console.print("{entry}") }
}
```

Run it with `stet run`, and it prints this:

```text
stopped: door open
stopped: waiting for reset
moving
0s: awaiting_open -> door_open (A open, B open, reset up)
10ms: door_open -> awaiting_reset (A closed, B closed, reset up)
20ms: awaiting_reset -> permitted (A closed, B closed, reset down)
```

`scan` answers with `is_permitted` and any `fault`. `permit()` gives a `MotionPermit` only if the latest scan permitted motion, and no other code can make one. `take_log_entry()` removes and returns the oldest unread change.

demo/main.stet goes on to a stuck switch and a taped-down button. Run it from this package's folder with `stet run demo/main.stet`.

## Run a cell
A cell has 1 to 16 doors and 1 to 8 zones, each numbered from 1. Each zone has a reset button and a permit of its own, and lists the doors that guard it. A door may guard several zones. Opening a door stops just those zones, and the doors that stayed closed needn't be opened before a restart.

```stet
import acme/guard_door { Button, Cell, CellScan, Channels, Layout, ZonePermit }

// This drive stands in zone 2, so it refuses any other zone's permit.
fn run_conveyor(permit: ZonePermit) {
  Console.print(if permit.zone() == 2 { "conveyor moving" } else { "wrong permit" })
}

const open = Channels { channel_a: :open, channel_b: :open }
const closed = Channels { channel_a: :closed, channel_b: :closed }

fn main() {
  // Door 1 guards both zones, and door 2 only the second.
  var cell = Cell(Layout { discrepancy_times: [100ms, 300ms], zones: [[1], [1, 2]] })
  for (at, doors, resets) in [
    (0ms, [open, open], [Button.up, Button.up]),
    (10ms, [closed, closed], [Button.up, Button.up]),
    (20ms, [closed, closed], [Button.up, Button.down]),
  ] {
    cell.scan(CellScan { at, doors, resets })
    if cell.permit(2) is some(permit) {
      run_conveyor(permit)
    } else if cell.zone_state(2) is some(zone) {
      Console.print("stopped: {zone.state.description}")
    }
  }

  while cell.take_log_entry() is some(entry) { Console.print("{entry}") }
}
```

Put that in src/main.stet instead, and `stet run` prints this:

```text
stopped: door open
stopped: waiting for reset
conveyor moving
0s: door 1: awaiting_open -> door_open (A open, B open)
0s: door 2: awaiting_open -> door_open (A open, B open)
0s: zone 1: awaiting_open -> door_open at door 1 (reset up)
0s: zone 2: awaiting_open -> door_open at door 1 (reset up)
10ms: door 1: door_open -> door_closed (A closed, B closed)
10ms: door 2: door_open -> door_closed (A closed, B closed)
10ms: zone 1: door_open -> awaiting_reset (reset up)
10ms: zone 2: door_open -> awaiting_reset (reset up)
20ms: zone 2: awaiting_reset -> permitted (reset down)
```

## What your program has to do
The package reads no clock and no inputs of its own, so it relies on your program for all of these.

- **Keep scanning, and stop the drive if the scans stop.** The package only learns of a pause from the scan that ends it. Keep the longest pause shorter than it takes to open the door and shut it again.
- **Scan much more often than the discrepancy time and the longest pause.** What happens between two scans isn't seen, so a disagreement or a press can be mistimed by a scan either way.
- **Wait between scans.** A loop that scans with no wait can have too many scans with the same time, which is fault 4.
- **Give the time since a fixed start,** such as `Clock.monotonic() - start`. A tick counter that wraps is fault 3. A clock that stands still leaves a disagreement untimed until fault 4. A slow clock goes unseen, and stretches every time limit.
- **Use a clock whose tick is much shorter than the debounce and discrepancy times.** A time can be off by a whole tick, and not just by a scan, so a flicker across a tick can count as an opening.
- **Return within one scan from any function that takes a permit.** A permit doesn't expire while it's held, and nothing can scan until it's let go.
- **Give each drive the right permit.** A permit doesn't say which interlock or cell it's from, so a drive would accept another door's. In a cell, have each drive check its permit's `zone()`. A port's operation can't take a permit, so take it in the function that calls the drive's port.
- **Give the channels as they're read.** A filter of your own that hides an open reading delays the stop.
- **Debounce the reset buttons yourself.** A stuck button that reads as up for one scan has been pressed anew, and can start the machine.
- **Keep one interlock or cell for as long as the program runs.** Nothing is saved, so a new one knows nothing of an earlier fault.

## Settings
`Interlock(discrepancy_time, …)` and `Cell(layout, …)` take these settings. A cell's layout has a discrepancy time for each door.

| Setting | Type | Range | Default | What it limits |
|-|-|-|-|-|
| `discrepancy_time` | `DiscrepancyTime` | 0 to 30 s | | How long the channels may disagree. |
| `log_capacity` | `LogCapacity` | 1 or more | 256 | How many unread changes the log holds. When it's full, it overwrites the oldest, and gives a `:gap` in its place. |
| `same_time_scans` | `SameTimeScans` | 1 to 1,000 | 20 | How many scans in a row may have the same time. |
| `longest_pause` | `LongestPause` | Above 0, up to 30 s | 1 s | How long after the one before a scan may come. |
| `longest_press` | `LongestPress` | Above 0, up to 30 s | 5 s | How long reset may stay down. |
| `debounce_time` | `DebounceTime` | 0 to 50 ms | 0 | How long a channel's new reading has to last before it [counts](#debouncing). |

A setting outside its range panics. So does a layout with a zone that has no door, a door in no zone, or a repeated or unknown door. Check what comes from outside with its type's `of`, such as `DiscrepancyTime.of(time)` or `ValidLayout.of(layout)`, which is none for a bad value.

## States and faults
An interlock's `state()` goes through `awaiting_open`, `door_open`, `closing`, `awaiting_reset` and `permitted`. Each state has a `description` for the operator, and a `fault` if it is one. In a cell, `door_state(door)` goes through the first three and then `door_closed`. `zone_state(zone)` gives a zone's `state`, and the `door` that it's waiting for, if any.

| Code | Fault | Cause |
|-|-|-|
| 1 | `discrepancy` | The channels disagreed for longer than the discrepancy time, or [chattered](#debouncing) for too long. |
| 2 | `reset_held` | Reset has been down for longer than the longest press, or ever since the door closed properly or flickered while closed. |
| 3 | `clock_went_back` | A scan's time was earlier than the one before. |
| 4 | `clock_stopped` | More than `same_time_scans` scans in a row had the same time. |
| 5 | `scan_pause` | A scan came more than the longest pause after the one before. |
| 6 | `scan_mismatch` | A cell's scan didn't fit, since it had too few or too many doors or buttons. |

Fault 2 ends when the button is released. The others are *latched*: they stay until someone presses reset with the door [fully open](#debouncing). Starting then takes a second press, once the door has closed.

In a cell, fault 1 stops the zones that its door guards, and any of their buttons can clear it. Fault 2 stops only its own zone. Faults 3 to 6 stop every zone. Any zone's button clears those, with one of that zone's doors fully open, and every door then has to be opened and closed again.

## Debouncing
With no debounce time, a door whose switch bounces as it closes has to be opened again. Give one, as in `Interlock(500ms, debounce_time: 10ms)`, and a channel's new reading only *counts* once every scan has shown it for that long. A shorter reading is a *flicker*. A door is *fully open* once both channels have read open together for that long.

**Debouncing never delays a stop.** Even a flicker takes the permit, and the machine then needs a new press, though the door needn't be opened. A cell's log names the door: `200ms: door 3: still door_closed (A open, B closed)`.

**Chatter is a discrepancy.** A *spell* begins when the channels read apart, and ends once they've read alike for the debounce time. A scan that reads them apart is too late, and raises fault 1, if the spell has lasted longer than the discrepancy time plus the debounce time.

Choose a time a little longer than your switches bounce, since openings, closings and discrepancies all count that much later. Any time above 0 takes at least two scans. Leave room for the bouncing in the discrepancy time too.

## What's proved
These hold for all settings, all layouts and every run of scans. Their claims are in laws/interlock.stet and laws/cell.stet, and beside the code.

- There's no permit without the whole start sequence at each door, begun since the last scan that had a bad time or didn't fit. No flicker stands in for an opening or a closing.
- That sequence always gives a permit, so long as there's no fault along the way, and the channels read closed from the press on.
- A machine has no permit in a scan that reads one of its channels open, or while it shows a fault. Only a new press brings one back.
- A button that was already down never starts a machine or clears a latched fault. One that's down for too long always leaves a fault and no permit.
- The latched faults are raised, kept and cleared in exactly the scans that their rules give. No chatter hides a stuck switch, unless the channels read alike for the debounce time in between.
- No setting lets an interlock miss a disagreement, a pause or a press of more than 30 s, or more than 1,000 scans with one time. Debouncing puts off a stuck switch's fault by at most 50 ms more.
- An interlock's state is true of the button, and of the door as its readings count. A zone names the lowest-numbered of its most urgent doors.
- A cell of one door and one zone has the state and the permit that an interlock has, for scans that fit.
- The log gets each change of state once and in order, loses one only when it's full, and then says so. It never affects a decision.
- A scan always ends and never panics.

The compiler also checks that no caller can make a permit, change one or keep one past the next scan, or copy an interlock or a cell. It checks that scanning, and reading a permit, a state or the log, never allocate or free memory. That last check covers this package's own native build, and not your program's or JavaScript.

### What's only tested
A cell is compared with a slow model, on random layouts and scans. That covers these:
- Every door has to be opened again once the cell's fault is cleared. The proofs alone would accept a door that opened and closed after the last bad scan, but before the clearing.
- In a cell of more than one door or zone, `awaiting_open`, `closing`, `awaiting_reset` and `reset_held` show in just the right scans.
- A cell's log entries hold the right details. It's proved only that a stop logs each of its zone's doors that read open.

Plain tests check which settings and layouts are refused, the defaults, the faults' codes and messages, the states' descriptions, and how the log prints.

### Where the proofs stop
- They're about the scans that were given, so they can't show that your program does its part.
- Flickers in separate spells don't add up. So a channel that reads open only in such flickers can hide that the other is stuck closed. The machine stops, but there's no fault, and a press starts it again.
- A channel that bounces as it closes counts as closed later. That can bring the channels within the discrepancy time, when they otherwise wouldn't have been.
- `Status.is_permitted` is a plain Bool, which anyone can make or keep. Only a `MotionPermit` or a `ZonePermit` is evidence.
- They assume that memory doesn't run out, which it can when a huge log is set aside.
- They wouldn't notice a new function in this package that made up a state, or copied one interlock's or cell's into another. Review such a change by hand.

## Working on the package
guard_door.stet and cell.stet are what callers use, and logic/ makes the decisions. laws/ has the proofs, and test/ has the tests, grouped by rule. NOTES.md has the finer rules. Check a change with `stet prove --thorough`, and then `stet test --thorough --scripts`.
