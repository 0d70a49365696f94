#!/bin/sh
# Uses the package from a project of its own, as README.md says to.
set -e
. test/new_project.inc

run_example() {
  awk -v wanted="$1" '/^```/ { fences++; next } fences == 2 * wanted - 1' "$package/README.md" > src/main.stet
  build
  tmp/main > printed
}

# Each example builds, and prints what it should.
run_example 1
diff - printed <<END
stopped: door open
stopped: waiting for reset
moving
0s: awaiting_open -> door_open (A open, B open, reset up)
10ms: door_open -> awaiting_reset (A closed, B closed, reset up)
20ms: awaiting_reset -> permitted (A closed, B closed, reset down)
END

run_example 2
diff - printed <<END
stopped: door open
stopped: waiting for reset
conveyor moving
0s: door 1: awaiting_open -> door_open (A open, B open)
0s: door 2: awaiting_open -> door_open (A open, B open)
0s: zone 1: awaiting_open -> door_open at door 1 (reset up)
0s: zone 2: awaiting_open -> door_open at door 1 (reset up)
10ms: door 1: door_open -> door_closed (A closed, B closed)
10ms: door 2: door_open -> door_closed (A closed, B closed)
10ms: zone 1: door_open -> awaiting_reset (reset up)
10ms: zone 2: door_open -> awaiting_reset (reset up)
20ms: zone 2: awaiting_reset -> permitted (reset down)
END
