# Notes

## Rules that must always hold
A *machine* is an interlock, or one zone of a cell with all its doors and its own button. A *bad scan* is one that doesn't fit its cell, or would raise fault 3, 4 or 5. README.md defines a flicker, a spell and a fully open door.

1. A machine has a permit only after a whole start sequence. Each of its doors has been fully open since the last bad scan, has then closed both channels within the discrepancy time of each other, and has stayed closed. Its reset has been pressed since. No flicker counts as one of those steps.
2. A proper start within the limits always gives a permit. It begins with the door fully open, and has no scan that's too late in a spell.
3. A machine loses its permit in the very scan that reads a channel open, whatever the debounce time. Even after a flicker it needs a new press.
4. Channels that disagree for too long, or read apart too late in a spell, are always reported. That fault stays until reset is pressed with the door fully open.
5. A stuck or held reset button never starts a machine or clears a fault. One that's down for longer than the longest press always leaves a fault and no permit.
6. No caller can make a permit, keep one past the next scan, change the zone that one is for, or pass an interlock's permit as a zone's.
7. No setting can turn a check off: no time limit is more than 30 s, the debounce time is at most 50 ms, and at most 1,000 scans in a row may have one time.
8. One door in one zone permits and faults exactly as an interlock does.
9. What an operator reads is true of the door as its readings count, and no two states or faults read alike.
10. The log holds as many changes as were asked for, never loses one without saying so, and never affects a decision.
11. A scan never touches the heap, and never crashes or hangs.

## Other rules
### Timing
- A reading, an opening, a disagreement, a spell and a press are each timed from the first scan that shows them, even at power-up. They go on behind every fault, except that a bad scan ends an opening. A pause counts in full. A step back counts as no time and takes none away, so one wrong time can give a discrepancy after the clock fault.
- Exactly the discrepancy time, the longest pause or the longest press is still in time, and exactly the debounce time is long enough. The first scan is never late.
- A disagreement goes by the readings that count, and is timed up to the first scan in which they agree, whether the door is opening or closing. So channels that agree again too late are a fault, even if no scan fell in between. Channels that trade places without agreeing are one disagreement.
- A press is overlong only once a scan shows it still down after more than the longest press.

### The door
- Each channel is debounced by itself, and counts as closed at power-up. From `door_open` on, the start sequence goes by the readings that count. A stop, a spell and a full opening go by what each scan reads.
- A bad scan is no part of a full opening, whose time starts afresh with the next scan. So a door that was shut during a pause still counts as open for the debounce time after it, but isn't fully open.
- A door becomes `door_open` only when it's fully open, and a flicker doesn't take it out of that state. Any other door whose channels both count as open is `awaiting_open`, even one that was `closing`.
- Once the door has closed, a channel that counts as open even for one scan means that the whole door has to be opened again. That alone isn't a fault.
- While a properly closed door reads open but doesn't yet count as open, its machine is `awaiting_reset`, or `reset_held` if the button is down. So with a debounce time, a running machine whose door opens passes through one of those, and the log shows that.

### The button
- A button that's down in the very first scan is no press. One that goes down in the scan in which the last door closes, or in one that reads a channel open, is too early, and starts nothing then or later.
- A button that's held too early is fault 2 only until a channel counts as open. An overlong press is fault 2 wherever the door stands.
- The door is followed behind an overlong press. On release the machine stands where it would have anyway, except that one that was running waits for a new press. The log has none of the steps in between, so a release can show `door_open` for a door that was fully open only earlier.
- The press that clears a latched fault has to begin in a scan in which the door is fully open. One that begins sooner, or in a flicker, clears nothing however long it lasts.

### Faults
- One fault is reported at a time. A discrepancy comes first, and any latched fault comes before a held reset. Of faults 3 to 6, the first raised stays until it's cleared.
- In an interlock, a discrepancy replaces fault 3, 4 or 5, even in the scan that would have cleared it. One of those that falls behind a discrepancy leaves no trace.
- In a cell, a discrepancy hides the cell's fault only at its own door and that door's zones, and doesn't replace it.
- In a cell, one press clears all that it can, and a stuck button doesn't keep another zone's from clearing a fault. A press in the scan that ends too long a disagreement clears the cell's fault, and leaves that door's new discrepancy for a second press.
- A door that's fully open at the press that clears the cell's fault counts as opened.

### A cell
- A scan has its doors and its buttons in number order. A zone may list its doors in any order. An unknown door or zone has no state and no permit.
- A door shows its discrepancy, else the cell's fault, else its sequence. A flicker leaves a door `door_closed`, so its zones don't name it. An interlock never shows `door_closed` or fault 6.
- A zone shows the first of these that applies. For 1 and 4 it names the door, the lowest-numbered in a tie.
  1. A discrepancy at one of its doors.
  2. The cell's fault.
  3. An overlong press.
  4. `awaiting_open`, else `door_open`, else `closing`, at one of its doors.
  5. `reset_held`, `awaiting_reset` or `permitted`.
- Nothing is read from a scan that doesn't fit. It ends no reading, disagreement, spell or press, and the next scan is timed from the last that did fit, so it can be too late as well. A button that's down in that next scan is no fresh press, whatever it read before.

### The log
- An entry has the time of the scan in which the state changed, and the channels or the button as that scan read them. For a scan that doesn't fit, it has just that scan's own time, whatever it is.
- A cell's scan logs each door whose state changed or that stopped a zone, and then each zone whose state or named door changed, in number order. Each entry counts as one change toward the capacity, so a gap can fall within a scan's entries.
- In a scan that takes a zone's permit, each of its doors that reads a channel open and stays `door_closed` gets one `still door_closed` entry. With a debounce time, a door that really opens gets one first too, since nothing tells it from a flicker yet. A flicker while its zones are already stopped isn't logged.
