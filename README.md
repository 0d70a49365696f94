# guard_door
The interlock logic between a two-channel guard door and the drive behind it, as a Stet package. Give it both channels, the reset button and the time in each control scan. It permits motion only after both channels have opened, both have closed within the discrepancy time of each other, and reset has then been pressed. For several doors and zones, use [a cell](#a-cell-of-several-doors-and-zones).

Add it to a project with `stet add PATH/TO/guard_door acme/guard_door`, where `acme` is any scope you like.

```stet
import acme/guard_door { Interlock, MotionPermit, Scan }

// The drive takes a permit, so no code can run it without one.
fn run_drive(_permit: MotionPermit) { Console.print("moving") }

fn main() {
  var interlock = Interlock(discrepancy_time: 500ms)
  for scan in [
    Scan { at: 0ms, channel_a: :open, channel_b: :open, reset: :up },
    Scan { at: 10ms, channel_a: :closed, channel_b: :closed, reset: :up },
    Scan { at: 20ms, channel_a: :closed, channel_b: :closed, reset: :down },
  ] {
    status = interlock.scan(scan)
    if interlock.permit() is some(permit) {
      run_drive(permit)
    } else {
      Console.print("stopped: {interlock.state().description}")
    }

    if status.fault is some(fault) { Console.print("fault {fault.code}: {fault.message}") }
  }

  while interlock.take_log_entry() is some(entry) { Console.print("{entry}") }
}
```

demo/main.stet also goes through a stuck switch and a taped-down button. Build and run it with `stet build demo/main.stet -o tmp/demo && tmp/demo`.

| Call | What it does |
|-|-|
| `Interlock(discrepancy_time, …)` | Makes an interlock with the settings below, and sets aside its log. |
| `scan(scan)` | Takes one control scan, and returns `is_permitted` and `fault`. |
| `permit()` | Returns a `MotionPermit` if the latest scan permitted motion. |
| `state()` | Says where the sequence stands, with a `description` for the operator. |
| `take_log_entry()` | Removes and returns the oldest unread change of state, with the scan that caused it. A full log overwrites its oldest change, and then gives a `:gap` in its place. |

| Setting | Type | Range | Default | What it limits |
|-|-|-|-|-|
| `discrepancy_time` | `DiscrepancyTime` | 0 to 30 s | | How long the channels may disagree. |
| `log_capacity` | `LogCapacity` | 1 or more | 256 | How many unread changes the log holds. |
| `same_time_scans` | `SameTimeScans` | 1 to 1,000 | 20 | How many scans in a row may have the same time. |
| `longest_pause` | `LongestPause` | Above 0, up to 30 s | 1 s | How long after the one before a scan may come. |
| `longest_press` | `LongestPress` | Above 0, up to 30 s | 5 s | How long reset may stay down. |
| `debounce_time` | `DebounceTime` | 0 to 50 ms | 0 | How long a channel's new reading has to last before it [counts](#debouncing). |

A setting outside its range panics. Check one that comes from outside with its type's `of`, such as `DiscrepancyTime.of(time)`, which is none if it's out of range.

| Code | Fault | Cause | To clear it |
|-|-|-|-|
| 1 | `discrepancy` | The channels disagreed for longer than the discrepancy time, or read apart too late in a [spell](#debouncing). | Open the door [fully](#debouncing) and press reset. Then close the door and press it again. |
| 2 | `reset_held` | Reset has been down for longer than the longest press, or ever since the door closed properly, or since a channel that still counts as closed read open. | Release it. The sequence goes on from where the door stands, and a machine that was running needs a new press. |
| 3 | `clock_went_back` | A scan's time was earlier than the one before. | As for 1. |
| 4 | `clock_stopped` | More than `same_time_scans` scans in a row had the same time. | As for 1. |
| 5 | `scan_pause` | A scan came more than the longest pause after the one before. | As for 1. |
| 6 | `scan_mismatch` | Only in a cell: a scan had too few or too many doors or buttons. The rest of it is ignored. | As for a cell's other faults, below. |

## Debouncing
A mechanical switch bounces, and with no debounce time, a door that bounces open as it closes has to be opened again. Give one, as in `Interlock(500ms, debounce_time: 10ms)`, and each channel is debounced by itself. A new reading *counts* once every scan has shown it for at least that long, timed from the first of those scans. Until then the earlier reading counts, and at power-up that's closed. A reading that ends before it counts is a *flicker*.

A door is *fully open* once both channels have read open together in every scan for at least the debounce time, timed from the first of those scans. A scan that would raise fault 3, 4 or 5, or that doesn't fit a cell, is never one of them, and the time starts afresh with the next. Only in a scan in which it's fully open does a door become `door_open`, or a press clear a latched fault. Until then, a door whose channels both count as open is `awaiting_open`.

From `door_open` on, the start sequence goes by the readings that count, as the timing of a disagreement does. A log entry has the scan in which the state changed, with the channels as that scan read them.

**Debouncing never delays a stop.** A scan that reads either channel open has no permit, even if it's only a flicker. The state is then `awaiting_reset`, or `reset_held` if the button is down, until the channel counts as open. After a flicker the door needn't be opened, but the machine needs a new press.

**Chatter is a discrepancy.** A *spell* begins in a scan that reads the channels apart, unless one is under way. It ends once they've read alike in every scan for at least the debounce time, timed from the first of those scans. A scan that reads them apart more than the discrepancy time plus the debounce time after its spell began raises fault 1. Flickers in separate spells don't add up. So a channel that rests for the debounce time between its flickers is never a fault, and can still hide that the other is stuck closed.

To choose the time:
- Make it at least as long as your switches bounce, by their data sheet or as measured, with a margin for wear. Leave it at 0 for switches that don't bounce.
- Go no higher than you need. A door counts as open or closed that much later, a discrepancy is reported that much later, and a press before the door counts as closed is too early.
- Allow for your scans. Any time above 0 takes at least two scans, and with a scan every 10 ms, 1 ms and 10 ms do the same.
- Leave room in the discrepancy time, since a channel that bounces for longer than the other counts later by that much, and all of the bouncing is one spell.

## A cell of several doors and zones
A cell has 1 to 16 doors and 1 to 8 zones, each numbered from 1. Each zone has a reset button and a permit of its own, and lists the doors that guard it. A door may guard several zones.

```stet
import acme/guard_door { Button, Cell, CellScan, Channels, Layout, ZonePermit }

// This drive stands in zone 2, so it refuses any other zone's permit.
fn run_conveyor(permit: ZonePermit) {
  Console.print(if permit.zone() == 2 { "conveyor moving" } else { "wrong permit" })
}

const open = Channels { channel_a: :open, channel_b: :open }
const closed = Channels { channel_a: :closed, channel_b: :closed }

fn main() {
  // Door 1 guards both zones, and door 2 only the second.
  var cell = Cell(Layout { discrepancy_times: [100ms, 300ms], zones: [[1], [1, 2]] })
  for (at, doors, resets) in [
    (0ms, [open, open], [Button.up, Button.up]),
    (10ms, [closed, closed], [Button.up, Button.up]),
    (20ms, [closed, closed], [Button.up, Button.down]),
  ] {
    cell.scan(CellScan { at, doors, resets })
    if cell.permit(2) is some(permit) {
      run_conveyor(permit)
    } else if cell.zone_state(2) is some(zone) {
      Console.print("stopped: {zone.state.description}")
    }
  }

  while cell.take_log_entry() is some(entry) { Console.print("{entry}") }
}
```

| Call | What it does |
|-|-|
| `Cell(layout, …)` | Makes a cell, and sets aside its log. The layout has each door's discrepancy time. The other five settings are an interlock's, and are given once. |
| `scan(scan)` | Takes one control scan, with every door's channels and every zone's button in number order. |
| `permit(zone)` | Returns a `ZonePermit` if the latest scan permitted motion in that zone. Its `zone()` says which. |
| `door_state(door)` | Returns the door's `State`, whose `fault` is its fault. |
| `zone_state(zone)` | Returns the zone's `state`, and the `door` that it names, if any. |
| `take_log_entry()` | As for an interlock. Each scan records every door whose state changed or that stopped a zone, and then every zone whose state or named door changed, in number order. An entry has the door's channels or the zone's button, if the scan fit. |

An unknown number gives no permit and no state. A layout panics if it has a count or a time out of range, a zone with no door, a door in no zone, or a list with a repeated or unknown door. Check one that comes from outside with `ValidLayout.of(layout)`, which is none if it's bad.

Each door goes through `awaiting_open`, `door_open`, `closing` and `door_closed`. A zone starts when its own button rises in a later scan than the one in which the last of its doors became `door_closed`, and stops in the scan in which any of them reads a channel open. Doors that stayed closed needn't be opened again. A cell shares `State` and `Fault` with the interlock, which never shows `door_closed` or fault 6.

A flicker leaves the door `door_closed`, so look in the log for the failing switch. In a scan that takes a zone's permit, each of its doors that reads a channel open and stays `door_closed` gets one entry, with that as both states: `200ms: door 3: still door_closed (A open, B closed)`.

| Fault | Belongs to | To clear it |
|-|-|-|
| 1 | Its door, and stops the zones that it guards. | Open it fully, and press the button of any of those zones. |
| 2 | The zone whose button is overlong, or has been down ever since the last of its doors closed or one of them flickered. | Release it. |
| 3 to 6 | The cell, and stops every zone. The first stays until it's cleared, even behind a discrepancy. | Press any zone's button, with any of that zone's doors fully open. Every door then has to be opened and closed again, and one that's fully open at the press counts as opened. |

One press clears all that it can. A button that's down in the first scan that fits, after one that didn't, is no fresh press, and clears nothing.

A door shows its discrepancy, else the cell's fault, else its sequence. A zone shows the first of these that applies, and for 1 and 4 it names the door, the lowest-numbered in a tie:
1. A discrepancy at one of its doors.
2. The cell's fault.
3. An overlong press.
4. `awaiting_open`, else `door_open`, else `closing`, at one of its doors.
5. `reset_held`, `awaiting_reset` or `permitted`.

## What your program has to do
- Keep scanning, and stop the drive if scans stop. The package reads no clock and no inputs of its own, so it only learns of a pause from the scan that ends it.
- Scan much more often than the discrepancy time and the longest pause. A disagreement or a press is timed from scan to scan, so it can be off by a scan either way, and what happens between two scans isn't seen at all. Keep the longest pause shorter than it takes to open the door and shut it again.
- Give the time since a fixed start, such as `Clock.monotonic() - start`. A tick counter that wraps is fault 3. If the clock stands still, a disagreement can go untimed for `same_time_scans` scans before fault 4. A slow clock goes unseen, and stretches every time limit.
- Debounce the reset buttons, which the package doesn't. A stuck button that reads as up for one scan has been pressed anew, and can start the machine.
- Give the channels as they're read. A filter of your own that hides an open reading delays the stop by as long.
- Keep one interlock or cell for as long as the program runs. A new one knows nothing of a latched fault.
- Give each drive the permit of its own door. A permit shows that some interlock was fed a proper sequence, and not which one. A port's operation can't take a permit, so take it in the function that calls the drive's port.
- In a cell, have each drive take a `ZonePermit` and check its `zone()`. A permit doesn't say which cell it's from.

## What's proved
These hold for all settings and every run of scans from power-up. A *timing fault* is fault 3, 4 or 5. A *latched* fault is any but fault 2. An *overlong press* is one that a scan shows still down after more than the longest press. Channels are open, closed or disagree by the readings that [count](#debouncing), except where it says *read*, *spell* or *fully open*. With a debounce time, that leaves [two gaps](#where-the-proofs-stop).

### For an interlock
The claims are in laws/interlock.stet, guard_door.stet and logic/.
- There's a permit only after a proper start:
  - The door was fully open. Its channels then closed within the discrepancy time of each other, and have stayed closed.
  - Reset rose in a later scan. From that scan on, both channels have read closed, and no press has been overlong.
  - Since both were last open, the time has never gone backward, stood still for too many scans or jumped by more than the longest pause, and no scan has read them apart too late in a spell.
- There's no permit unless the door has been fully open since the last scan with anything wrong with its time.
- A proper start always gives a permit, unless a fault was still latched when the door began to close.
- A scan that reads either channel open, or has any fault, leaves no permit, and only a new press brings one back.
- A flicker never becomes the reading that counts. There's no permit unless each channel has read open, and later closed, for the whole debounce time. With a debounce time of 0, every reading counts at once, a spell is just a disagreement, and an open door is fully open in any scan with nothing wrong with its time.
- A reset button that was already down never starts the machine or clears a latched fault.
- Unless a fault is latched, reset is reported as held in just two cases. One is an overlong press. In the other, the door closed in time and has stayed closed, and the button has been down ever since it closed, or since a later scan that read a channel open.
- An overlong press leaves a fault and no permit, whatever the door and the clock do. On release the interlock stands where it would have if the button had come up at once, except that a running machine waits for a new press.
- A discrepancy fault is raised exactly when the channels have disagreed for too long, or read apart too late in a spell. All the time that went forward counts, even if the clock also went back. So no pattern of chatter hides a stuck switch, unless the channels read alike for the debounce time in between.
- Each timing fault is raised exactly as its row above says, unless a discrepancy or an earlier timing fault is reported. Only a discrepancy replaces it.
- A latched fault is cleared exactly when reset rises with the door fully open. If that scan also ends too long a disagreement, a timing fault becomes a discrepancy instead.
- No setting can hide a disagreement, a pause or a press of more than 30 s, or more than 1,000 scans with one time. Channels that read apart, with neither changing, are timed from the first scan that's 50 ms later, at the latest.
- `state()` agrees with the latest scan and its answer. For instance, it's `door_open` exactly when the door has been fully open with both channels open ever since, no fault is latched and no press is overlong.
- Doing what a state waits for leads on to the next step, unless that scan raises a fault, or it's a press while a channel reads open. Nothing but opening the door fully leads on from `awaiting_open`.
- The log starts empty, with room for exactly the number of changes that was asked for. It gets each change of state once, with the scan that caused it, and gives them back in order. It loses a change only when it's full, loses only the oldest, and then gives one `:gap` before the rest.
- A new interlock has no permit, and any function that makes a `MotionPermit` has to prove that its interlock permits motion.
- No public method but `scan` changes the state or a timer, and the log has no say in what `scan` decides. So all of this holds however the log is read.
- A scan always ends and never panics.

### For a cell
These hold for every layout. The claims are in laws/cell.stet, cell.stet and logic/.
- A zone has a permit only after a proper start, as above, at each of its doors. That goes by the door's own discrepancy time and the zone's own button, and every scan since the door was last fully open has to have fit the cell. No flicker stands in for an opening or a closing.
- A door with no fault becomes `door_open` exactly when it's fully open, even in the scan that clears the cell's fault, and stays so just while both channels are open. Any other whose channels are both open is `awaiting_open`.
- A door that shows `door_open` and then closes in time is `door_closed`, so long as the scans fit, have no timing fault and aren't too late in a spell.
- A zone has a permit if its doors have all been `door_closed` since before its button rose and have read closed from that rise on, and no press of it has been overlong since.
- A cell of just one door and one zone has the state, the fault and the permit that an interlock has, for scans that fit.
- A door's discrepancy and the cell's fault are raised, kept and cleared in exactly the scans described above. While a door shows either, each zone that it guards has no permit, and shows that fault or a discrepancy.
- A button that was already down never starts its zone or clears a latched fault. Nothing clears one but a button that rose between two scans in a row that both fit. An overlong press leaves its zone with a fault and no permit.
- A zone names a door only when it shows a discrepancy, `awaiting_open`, `door_open` or `closing`, and always then. It names the lowest-numbered of its doors in that state, and none of its doors is in a state that [comes first](#a-cell-of-several-doors-and-zones).
- A new cell has no permit. Any function that makes a `ZonePermit` has to prove that its zone is permitted, and `permit(zone)` gives one that says that zone.
- The log gets one entry for each door that changed or stopped a zone, and then for each zone that changed, in number order, and keeps them as an interlock's does.
- A scan that fits and takes a zone's permit logs each of that zone's doors that read a channel open, with the time, its number and what it read.
- Only `scan` changes a state, the log has no say in it, and a scan always ends and never panics.

These are only tested. test/cell_model.tests compares a cell with a slow model, on random layouts, debounce times and scans.
- Once the cell's fault is cleared, every door has to be opened and closed again. The proofs alone would allow a door that was opened and closed after the last bad scan, but before the fault was cleared.
- With more than one door or zone, exactly when a door shows `awaiting_open` or `closing`, and when a zone shows `reset_held` or `awaiting_reset`.
- What else a cell's log entries hold.
- Bad layouts are refused, and no others.

### Where the proofs stop
With a debounce time above 0, what counts can differ from what the door is doing:
- Flickers in separate spells don't add up, however many there are. So a channel that reads open only in such flickers can hide that the other is stuck closed. The machine stops, but there's no fault, and a press while both read closed starts it again.
- A channel that bounces as it closes counts as closed that much later. That can make the channels count as closing in time, when without it they wouldn't have.

With any settings:
- The proofs are about the scans that were given, from `Interlock.new` or `Cell.new` on. They can't show that your program does what "What your program has to do" asks.
- They wouldn't notice a new function in this package that copied one interlock's or cell's state into another, or one in logic/ that made up a state. Review such a change by hand.
- `Status.is_permitted` is a plain Bool, which anyone can make or keep. Only a `MotionPermit` or a `ZonePermit` is evidence.
- The proofs assume that memory doesn't run out, which it can when `Interlock.new` or `Cell.new` sets aside a huge log.

### Other checks
The compiler checks that `scan`, `permit`, `state`, `door_state`, `zone_state` and `take_log_entry` never allocate or free memory. It checks that in this package's own native build, and not in your program's or in JavaScript. It checks too that only `new` starts an interlock's or a cell's state machine, and only `scan` steps it.

The compiler also checks that no caller can make a permit, look inside one, get one from a port, keep one past the next scan (even in a list or a record), copy or rebuild an interlock or a cell, or decode any of them from JSON. Nor can one change a permit's zone, or pass one kind of permit as the other. test/misuse.sh tries each.

A setting outside its range is a caller's mistake, which is checked at run time and panics. test/ranges.sh tries each end of each range, test/readme.sh runs the examples above, and test/largest_cell.stet runs the largest cell.

The settings' defaults and the ends of their ranges, how the log's entries print, the faults' codes and messages, and the states' descriptions are only tested, each against its exact value.
