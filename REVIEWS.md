# Reviews

## 2027-01-07, at 8357ac5
No bug found. Five gaps could hurt a user, and are listed below for the owner to decide.

What I tried, from a caller in a project of its own:
- 2,000,000 random scans through 2,000 interlocks and 2,000 cells of up to 16 doors and 8 zones, against a separate model of README.md's and NOTES.md's rules. They had bounce, stuck switches, held buttons, steps back, stopped clocks, pauses, scans that don't fit, full logs, and times near both ends of the clock's range. Every state, permit and log entry agreed.
- 19 ways to keep, copy or forge a permit or an interlock, such as through `Frozen`, `Box`, lists, closures, `swap` and a constant. The compiler refused each.
- 13 bad layouts, two of them with a million items. All were refused at once.

### For the owner to decide
Worst first. The first three follow from the debounce ticket's own rules, and don't arise with a debounce time of 0. Unless it says otherwise, the debounce time is 5 ms, the discrepancy time is 100 ms, and there's a scan at every ms.

1. **A door that closed unseen or untimed can start the machine without being opened again.** Both channels read open from 0 to 100. There are no scans until 10,000, and both read closed from then on. Reset is down at 10,002 and at 10,100. The first press clears fault 5 with the door shut, and the second gives a permit, though the channels could have closed seconds apart. With a debounce time of 0, the fault stays.
   - It's the same after fault 4, even when A read closed 10,000 scans before B while the clock stood still. In a cell it's the same after faults 5 and 6, and one press does it for every door.
   - The first press has to fall within the debounce time, so up to 50 ms. NOTES.md names that window, but its rule 9 promises "a whole new start sequence". Such a press also clears fault 1 with both channels reading closed, where SPEC.md asks for both open.
   - Should a press that clears a fault need both channels to *read* open too?
2. **A chattering channel hides a welded one.** The machine is running, and B reads closed throughout. From 1,000 to 10,000, A reads open, except for one scan in every 5 (or in every 50, with a debounce time of 50 ms). The machine stops, but there's never a fault, and the state is `awaiting_reset` for all 9 s. A press at 5,000, in one of the closed scans, gives a permit for that scan. A press at 11,000 gives a lasting one, though B never opened. With a debounce time of 0 it's `awaiting_open`, and neither press does anything. Should a channel that keeps flickering be a fault, or need the door opened?
3. **A flicker can turn a refused start into a permit,** by making a closing count later. The ticket says that a flicker "never counts as a step toward a start". Did it mean to rule these out?
   - Both are open at 0, A closes at 20 and B at 121, and reset is down at 150. That's fault 1. If A also reads open at 22 alone, it's a permit.
   - Both are closed at 0. A reads open from 10 to 19, B from 20 to 29, and reset is down at 50. That's `awaiting_open`. If A also reads open at 22 alone, it's a permit, though the two read open together for just that scan.
4. **What README.md leaves to the integrator is as dangerous as it says.** I saw each of these:
   - A held button that reads up for one scan starts the machine.
   - A drive accepts the permit of a spare interlock that was fed made-up scans.
   - With the default longest pause, a running machine keeps its permit across a whole second without scans.
   - With a clock that gains 1 µs a scan, the channels can close 60,000 scans apart and give a permit.
   - A new interlock forgets a discrepancy, so one press starts the machine once the door has been opened and closed.
5. **`LogCapacity.of` doesn't catch a capacity that's too large.** It accepts 2^56, and `Interlock.new` then ends the program, out of memory. That happens before the first scan.
