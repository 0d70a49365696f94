#!/bin/sh
# Uses the package from a project of its own, as README.md says to.
set -e
package=$PWD
project=$(mktemp -d)
trap 'rm -rf "$project"' EXIT
cd "$project"
stet new . tool empty
stet add "$package" acme/guard_door

build() { stet build src/main.stet -o tmp/main; }

run_example() {
  awk -v wanted="$1" '/^```/ { fences++; next } fences == 2 * wanted - 1' "$package/README.md" > src/main.stet
  build
  tmp/main > printed
}

# Each example builds, and prints what it should.
run_example 1
diff - printed <<END
stopped: door open
stopped: waiting for reset
moving
0s: awaiting_open -> door_open (A open, B open, reset up)
10ms: door_open -> awaiting_reset (A closed, B closed, reset up)
20ms: awaiting_reset -> permitted (A closed, B closed, reset down)
END

run_example 2
diff - printed <<END
stopped: door open
stopped: waiting for reset
conveyor moving
0s: door 1: awaiting_open -> door_open (A open, B open)
0s: door 2: awaiting_open -> door_open (A open, B open)
0s: zone 1: awaiting_open -> door_open at door 1 (reset up)
0s: zone 2: awaiting_open -> door_open at door 1 (reset up)
10ms: door 1: door_open -> door_closed (A closed, B closed)
10ms: door 2: door_open -> door_closed (A closed, B closed)
10ms: zone 1: door_open -> awaiting_reset (reset up)
10ms: zone 2: door_open -> awaiting_reset (reset up)
20ms: zone 2: awaiting_reset -> permitted (reset down)
END

# A bad setting that the compiler can't see panics, and gives no interlock.
cat > src/main.stet <<END
import acme/guard_door { Interlock }

fn main() {
  numbers = Env.args().filter_map(arg => arg.to_int())
  [time, capacity, scans, pause, press] = numbers else return
  interlock = Interlock(time * 1us, capacity, scans, pause * 1us, press * 1us)
  Console.print(interlock.state().name)
}
END
build

panics() {
  if output=$(tmp/main "$@" 2>&1); then
    echo "This was accepted: $*"
    exit 1
  fi
  echo "$output" | grep -q "^stopped: Where " || { echo "Expected a panic, but got: $output"; exit 1; }
}

accepts() { [ "$(tmp/main "$@")" = awaiting_open ] || { echo "This was refused: $*"; exit 1; }; }

accepts 0 1 1 1 1
panics -1 1 1 1 1
panics 0 0 1 1 1
panics 0 1 0 1 1
panics 0 1 1 0 1
panics 0 1 1 1 0

accepts 30000000 1 1000 30000000 30000000
panics 30000001 1 1 1 1
panics 0 1 1001 1 1
panics 0 1 1 30000001 1
panics 0 1 1 1 30000001

# So does a bad debounce time, for an interlock or for a cell.
cat > src/main.stet <<END
import acme/guard_door { Cell, Interlock, Layout }

fn main() {
  [kind, micros] = Env.args() else return
  time = (micros.to_int() else return) * 1us
  if kind == "cell" {
    cell = Cell(Layout { discrepancy_times: [100ms], zones: [[1]] }, debounce_time: time)
    Console.print(cell.door_state(1)?.name else "no door")
  } else {
    Console.print(Interlock(100ms, debounce_time: time).state().name)
  }
}
END
build

for kind in interlock cell; do
  for micros in 0 50000; do accepts $kind $micros; done
  for micros in -1000 -1 50001 51000; do panics $kind $micros; done
done

# A bad layout panics too. In a good one, where every door guards every zone, this starts all the
# zones in every fourth of a million scans, and they keep their permits for one more.
cat > src/main.stet <<END
import acme/guard_door { Button, Cell, CellScan, Channels, Layout }

fn main() {
  numbers = Env.args().filter_map(arg => arg.to_int())
  [doors, zones, time] = numbers else return
  var cell = Cell(Layout {
    discrepancy_times: List.filled(doors, time * 1ms),
    zones: List.filled(zones, List.filled_by(doors, index => index + 1)),
  })

  open = List.filled(doors, Channels { channel_a: :open, channel_b: :open })
  closed = List.filled(doors, Channels { channel_a: :closed, channel_b: :closed })
  up = List.filled(zones, Button.up)
  down = List.filled(zones, Button.down)
  var permits = 0
  for n in 0..1_000_000 {
    cell.scan(CellScan {
      at: n * 1ms,
      doors: if n % 4 == 0 { open[..] } else { closed[..] },
      resets: if n % 4 == 2 { down[..] } else { up[..] },
    })

    for zone in 1..=zones {
      if cell.permit(zone) is not none { permits += 1 }
    }
  }

  Console.print("{permits}")
}
END
build

[ "$(tmp/main 16 8 30000)" = 4000000 ] || { echo "The largest cell gave the wrong permits"; exit 1; }
panics 0 1 100
panics 17 1 100
panics 1 0 100
panics 1 9 100
panics 1 1 30001

# The largest cell with the longest debounce time. In every 200 of a million scans, the doors read
# open for 60 and count as closed from 110, and the zones run from the press at 120 until the last
# door flickers at 150.
cat > src/main.stet <<END
import acme/guard_door { Button, Cell, CellScan, Channels, Layout }

fn main() {
  layout = Layout {
    discrepancy_times: List.filled(16, 30s),
    zones: List.filled(8, List.filled_by(16, index => index + 1)),
  }

  var cell = Cell(layout, debounce_time: 50ms), permits = 0
  for n in 0..1_000_000 {
    doors = List.filled_by(16, index => Channels {
      channel_a: if n % 200 < 60 { :open } else { :closed },
      channel_b: if n % 200 < 60 or (n % 200 == 150 and index == 15) { :open } else { :closed },
    })

    resets = List.filled(8, if n % 200 == 120 { Button.down } else { Button.up })
    cell.scan(CellScan { at: n * 1ms, doors, resets })
    for zone in 1..=8 {
      if cell.permit(zone) is not none { permits += 1 }
    }
  }

  Console.print("{permits}")
}
END
build

[ "$(tmp/main)" = 1200000 ] || { echo "The largest debounced cell gave the wrong permits"; exit 1; }

# The same cell, with every door chattering as slowly as a spell allows: A reads open in every 51st
# of a million scans from 204 on. The first of those that's more than 30,050 ms later is at 30,294.
cat > src/main.stet <<END
import acme/guard_door { Button, Cell, CellScan, Channels, Layout }

fn main() {
  layout = Layout {
    discrepancy_times: List.filled(16, 30s),
    zones: List.filled(8, List.filled_by(16, index => index + 1)),
  }

  var cell = Cell(layout, debounce_time: 50ms)
  for n in 0..1_000_000 {
    doors = List.filled(16, Channels {
      channel_a: if n < 60 or (n >= 204 and n % 51 == 0) { :open } else { :closed },
      channel_b: if n < 60 { :open } else { :closed },
    })

    is_pressed = n == 120 or (n > 40_000 and n % 2 == 0)
    resets = List.filled(8, if is_pressed { Button.down } else { Button.up })
    cell.scan(CellScan { at: n * 1ms, doors, resets })
    while cell.take_log_entry() is some(entry) {
      if n > 120 { Console.print("{entry}") }
    }
  }
}
END
build

tmp/main > printed
{
  seq -f "204ms: door %g: still door_closed (A open, B closed)" 16
  seq -f "204ms: zone %g: permitted -> awaiting_reset (reset up)" 8
  seq -f "30.294s: door %g: door_closed -> discrepancy_fault (A open, B closed)" 16
  seq -f "30.294s: zone %g: awaiting_reset -> discrepancy_fault at door 1 (reset up)" 8
} | diff - printed
