# Reviews

## 2027-01-07, at 8357ac5
No bug found. Five gaps could hurt a user, and are listed below for the owner to decide.

What I tried, from a caller in a project of its own:
- 2,000,000 random scans through 2,000 interlocks and 2,000 cells of up to 16 doors and 8 zones, against a separate model of README.md's and NOTES.md's rules. They had bounce, stuck switches, held buttons, steps back, stopped clocks, pauses, scans that don't fit, full logs, and times near both ends of the clock's range. Every state, permit and log entry agreed.
- 19 ways to keep, copy or forge a permit or an interlock, such as through `Frozen`, `Box`, lists, closures, `swap` and a constant. The compiler refused each.
- 13 bad layouts, two of them with a million items. All were refused at once.

### For the owner to decide
Worst first. The first three follow from the debounce ticket's own rules, and don't arise with a debounce time of 0. Unless it says otherwise, the debounce time is 5 ms, the discrepancy time is 100 ms, and there's a scan at every ms.

1. **A door that closed unseen or untimed can start the machine without being opened again.** Both channels read open from 0 to 100. There are no scans until 10,000, and both read closed from then on. Reset is down at 10,002 and at 10,100. The first press clears fault 5 with the door shut, and the second gives a permit, though the channels could have closed seconds apart. With a debounce time of 0, the fault stays.
   - It's the same after fault 4, even when A read closed 10,000 scans before B while the clock stood still. In a cell it's the same after faults 5 and 6, and one press does it for every door.
   - The first press has to fall within the debounce time, so up to 50 ms. NOTES.md names that window, but its rule 9 promises "a whole new start sequence". Such a press also clears fault 1 with both channels reading closed, where SPEC.md asks for both open.
   - Should a press that clears a fault need both channels to *read* open too?
2. **A chattering channel hides a welded one.** The machine is running, and B reads closed throughout. From 1,000 to 10,000, A reads open, except for one scan in every 5 (or in every 50, with a debounce time of 50 ms). The machine stops, but there's never a fault, and the state is `awaiting_reset` for all 9 s. A press at 5,000, in one of the closed scans, gives a permit for that scan. A press at 11,000 gives a lasting one, though B never opened. With a debounce time of 0 it's `awaiting_open`, and neither press does anything. Should a channel that keeps flickering be a fault, or need the door opened?
3. **A flicker can turn a refused start into a permit,** by making a closing count later. The ticket says that a flicker "never counts as a step toward a start". Did it mean to rule these out?
   - Both are open at 0, A closes at 20 and B at 121, and reset is down at 150. That's fault 1. If A also reads open at 22 alone, it's a permit.
   - Both are closed at 0. A reads open from 10 to 19, B from 20 to 29, and reset is down at 50. That's `awaiting_open`. If A also reads open at 22 alone, it's a permit, though the two read open together for just that scan.
4. **What README.md leaves to the integrator is as dangerous as it says.** I saw each of these:
   - A held button that reads up for one scan starts the machine.
   - A drive accepts the permit of a spare interlock that was fed made-up scans.
   - With the default longest pause, a running machine keeps its permit across a whole second without scans.
   - With a clock that gains 1 µs a scan, the channels can close 60,000 scans apart and give a permit.
   - A new interlock forgets a discrepancy, so one press starts the machine once the door has been opened and closed.
5. **`LogCapacity.of` doesn't catch a capacity that's too large.** It accepts 2^56, and `Interlock.new` then ends the program, out of memory. That happens before the first scan.

## 2027-01-07, second review, at 2f7c214
No bug found. Five more gaps are listed below, and the five above still stand.

I looked where the first review didn't, from a caller in a project of its own:
- The debounce ticket's cases 1 to 6, the demo, and `stet release` of the package and of its caller. All were right.
- 1,000,000 random scans in a release, a development build, JavaScript and Wasm, with times around 2^53 µs and near both ends of the clock's range. All four gave the same permits and logs.
- The same scans with the doors and zones renumbered, A and B swapped, and the clock shifted with a log of one entry. No zone's permit changed. Each cell's log replayed to its permits, and no zone restarted after a cell's fault until all its doors had been opened again, which is only tested.
- The heap, in the caller's build. Its own `claim never allocates` and `claim never frees` around both `scan`s pass, and 3,000,000 scans of the largest cell take no more memory than 1,000.
- About 30 more ways to keep or forge a permit, through tasks, shared ports, cleanups, failures, stored calls, private modules, and exports to C or JavaScript. The compiler refused each. Only a caller's *test* can get a made-up interlock in the state `permitted`, as the generated answer of a port that nothing provides.
- Real and coarse clocks, and how the log prints times from -1 µs to 57 years, which is exactly.

### For the owner to decide
Worst first. Each follows the rules as they're written. Times are in ms, there's a scan at every ms, and settings are the defaults unless it says otherwise.

1. **With a coarse clock, a short flicker counts as opening the door.** The clock ticks every 10 ms, which the default `same_time_scans` accepts, and the debounce time is 10 ms. The door is closed from power-up, both channels read open at 19 and 20 alone, and reset is down at 50. That's a permit, though the door was never opened. With an exact clock, or with the flicker at 15 and 16, it's `awaiting_open`.
   - The flicker spans a tick, so by the times given it lasted 10 ms. NOTES.md's rule 16 holds only by those times, and README.md's advice on choosing the debounce time doesn't mention the tick.
   - README.md says that a disagreement "can be off by a scan either way", but here it's off by up to a tick. With a discrepancy time of 5 ms and no debouncing, channels that close at 20 and 29 give a permit, and ones that close at 19 and 20 give fault 1.
   - Should README.md ask for a tick that's much shorter than both times?
2. **A permit never expires, and nothing can scan while one is held.** I gave README.md's `run_conveyor` a move of 3 s. It ran to its end with no scan, and `permit(1)` then gave another, though the longest pause is 1 s. Scanning from a second task while an interlock's permit is held doesn't compile. So a door that opens during such a move isn't seen. README.md says to keep scanning, but not that a function that takes a permit has to return within one scan. Should it?
3. **A drive that checks `zone()` still accepts another cell's permit,** as README.md warns. With two cells of one zone each, the second's conveyor ran on the first's permit while its own zone was `door_open`. Every cell has a zone 1, so a program with two cells can make the mistake that cells were added to prevent.
4. **A cell doesn't say which door flickered,** as NOTES.md says. Three doors guard a running zone, and the debounce time is 5 ms. A reads open at 200 and 201, at door 1 in one run and at door 3 in another. The logs are the same, and end with `200ms: zone 1: permitted -> awaiting_reset (reset up)`. A channel that chatters for 9 s leaves just such an entry too, and its door stays `door_closed`. So whoever commissions the cell sees a stop with no cause, and can't find the failing switch among up to 16 doors. An interlock's entry does show the channel.
5. **Three surprises about faults, none of which gives a permit:**
   - A pause behind a discrepancy leaves no trace. With an interlock in fault 1 and no scans from 299 to 9,000, neither its state nor its log ever shows fault 5, and one press with the door open clears it.
   - A held button can clear fault 6. The door is open, the scans from 100 to 899 have a door too many, and the button is down from 101 on. The fault clears at 900, with no new press. NOTES.md gives that rule, but its rule 3 says that a held button never clears a fault.
   - A loop that scans without waiting, on README.md's `Clock.monotonic() - start`, got fault 4 within 9 ms in each of three runs, since more than 20 scans fell in one µs. With a wait of 1 ms there was no fault.
