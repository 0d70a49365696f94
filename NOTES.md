# Notes

## Rules that must always hold
A *machine* is an interlock, or one zone of a cell with all its doors and its own button. A *bad scan* is one that doesn't fit its cell, or would raise fault 3, 4 or 5. README.md defines a flicker, a spell and a fully open door.

1. A machine has a permit only after a whole start sequence. Each of its doors has been fully open since the last bad scan, has then closed both channels within the discrepancy time of each other, and has stayed closed. Its reset has been pressed since. No flicker counts as one of those steps.
2. A proper start within the limits always gives a permit. It begins with the door fully open, and has no scan that's too late in a spell.
3. A machine loses its permit in the very scan that reads a channel open, whatever the debounce time. Even after a flicker it needs a new press.
4. Channels that disagree for too long, or read apart too late in a spell, are always reported. That fault stays until reset is pressed with the door fully open.
5. A stuck or held reset button never starts a machine or clears a fault. One that's down for longer than the longest press always leaves a fault and no permit.
6. No caller can make a permit, keep one past the next scan, change the zone that one is for, or pass an interlock's permit as a zone's.
7. No setting can turn a check off: no time limit is more than 30 s, the debounce time is at most 50 ms, and at most 1,000 scans in a row may have one time.
8. One door in one zone permits and faults exactly as an interlock does.
9. What an operator reads is true of the door as its readings count, and no two states or faults read alike.
10. The log holds as many changes as were asked for, never loses one without saying so, and never affects a decision.
11. A scan never touches the heap, and never crashes or hangs.

## Other rules
- An interlock that starts with the door open has seen it fully open once the debounce time has passed. One that starts with it closed needs it opened first.
- A flicker doesn't take a door out of `door_open`. A `closing` door whose channels both count as open again is `awaiting_open` until it's fully open.
- Once the door has closed, a channel that counts as open even for one scan means that the whole door has to be opened again. That alone isn't a fault.
- A press in a scan that reads a channel open starts nothing, then or later, even if the channel still counts as closed. With a debounce time, a running machine whose door opens passes through `awaiting_reset`, or `reset_held` if the button is down, and the log shows that.
- A disagreement is timed from the first scan in which it counts to the first in which it doesn't, whether the door is opening or closing. So channels that agree again too late are a fault, even if no scan fell in between. Exactly the discrepancy time is still in time.
- A step back in time counts as no time, and a disagreement's timer runs on from there. So one wrong time in the middle of a disagreement can give a discrepancy after the clock fault.
- A spell is timed as a disagreement is: a step back counts as no time, a pause counts in full, and it goes on behind every fault. In a cell, a scan that doesn't fit neither ends a spell nor breaks a run of alike readings. Only a scan that reads the channels apart can be too late in one.
- Channels that trade places without agreeing are one disagreement, and the timer runs on.
- A reset that's down in the very first scan is no edge. One that goes down in the scan in which the door closes is too early, and counts as held.
- A press is timed from the first scan that shows the button down, even at power-up, and a step back counts as no time. Only a scan that shows it still down after more than the longest press makes it overlong.
- An overlong press is fault 2 wherever the door stands, and takes a running machine's permit. The door is followed all the while, so on release the interlock stands where it would have anyway, except that a machine that was running waits for a new press. The log has none of the steps in between, so a release can show `door_open` for a door that was fully open only earlier.
- A held reset isn't latched. That fault ends when the button is released, or when a channel counts as open if the press isn't overlong yet.
- One fault is reported at a time. Of faults 3, 4 and 5, the first raised stays until it's cleared. A discrepancy replaces any of them, and any latched fault comes before a held reset.
- Exactly the longest pause is still in time, and the first scan is never late.
- The press that clears a latched fault has to begin in a scan in which the door is fully open. One that begins sooner, or in a flicker, clears nothing however long it lasts. It only clears the fault, and motion takes a second one after the door has closed.
- Debouncing goes on behind every fault, and a pause counts toward the debounce time like any other time. So a door that was shut during a pause still counts as open for the debounce time after it, though it isn't fully open.
- Time that goes backward withdraws the permit, since the discrepancy time can't be measured exactly then.
- Nothing is saved, so a restart forgets a latched fault. The door still has to be opened, closed in time and reset.
- An interlock's permit doesn't say which door it's for. A drive accepts the permit of another door's interlock, or of a spare one that was fed made-up scans.

A cell follows those too, except as README.md or these lines say:
- A zone may list its doors in any order. The door that it names is still the lowest-numbered.
- A flicker at a closed door stops every zone that it guards. The door's state doesn't change, so those zones don't name it, and only the log does. With a debounce time, a door that really opens gets the same `still door_closed` entry first, since nothing tells the two apart yet. A flicker while its zones are already stopped isn't logged.
- A door that a zone shares stops that zone too, but a button starts, and fault 2 stops, only its own zone. A stuck button doesn't keep another zone's from clearing a fault.
- A discrepancy hides the cell's fault only at its own door and that door's zones, and doesn't replace it. Disagreements and presses are still timed behind the cell's fault.
- A press in the scan that ends too long a disagreement clears the cell's fault, and leaves that door's new discrepancy for a second press.
- After a scan that doesn't fit, the next is compared with the last that did, for its time and for how long a press has lasted. So one that comes more than the longest pause after that is a bad scan too. A button that's down in it is no fresh press, whatever it read before.
- The log's entries for a scan that doesn't fit have that scan's own time, whatever it is.
- Each door's or zone's entry counts as one change toward the log's capacity, so a gap can fall within a scan's entries.
- A zone's permit doesn't say which cell it's for.
