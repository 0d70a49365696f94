#!/bin/sh
# Tries each end of each setting's range, from a project of its own.
set -e
package=$PWD
project=$(mktemp -d)
trap 'rm -rf "$project"' EXIT
cd "$project"
stet new . tool empty
stet add "$package" acme/guard_door

build() { stet build src/main.stet -o tmp/main; }

# A bad setting that the compiler can't see panics, and gives no interlock.
cat > src/main.stet <<END
import acme/guard_door { Interlock }

fn main() {
  numbers = Env.args().filter_map(arg => arg.to_int())
  [time, capacity, scans, pause, press] = numbers else return
  interlock = Interlock(time * 1us, capacity, scans, pause * 1us, press * 1us)
  Console.print(interlock.state().name)
}
END
build

panics() {
  if output=$(tmp/main "$@" 2>&1); then
    echo "This was accepted: $*"
    exit 1
  fi
  echo "$output" | grep -q "^stopped: Where " || { echo "Expected a panic, but got: $output"; exit 1; }
}

accepts() { [ "$(tmp/main "$@")" = awaiting_open ] || { echo "This was refused: $*"; exit 1; }; }

accepts 0 1 1 1 1
panics -1 1 1 1 1
panics 0 0 1 1 1
panics 0 1 0 1 1
panics 0 1 1 0 1
panics 0 1 1 1 0

accepts 30000000 1 1000 30000000 30000000
panics 30000001 1 1 1 1
panics 0 1 1001 1 1
panics 0 1 1 30000001 1
panics 0 1 1 1 30000001

# So does a bad debounce time, for an interlock or for a cell.
cat > src/main.stet <<END
import acme/guard_door { Cell, Interlock, Layout }

fn main() {
  [kind, micros] = Env.args() else return
  time = (micros.to_int() else return) * 1us
  if kind == "cell" {
    cell = Cell(Layout { discrepancy_times: [100ms], zones: [[1]] }, debounce_time: time)
    Console.print(cell.door_state(1)?.name else "no door")
  } else {
    Console.print(Interlock(100ms, debounce_time: time).state().name)
  }
}
END
build

for kind in interlock cell; do
  for micros in 0 50000; do accepts $kind $micros; done
  for micros in -1000 -1 50001 51000; do panics $kind $micros; done
done

# So does a bad layout. In this one, every door guards every zone.
cat > src/main.stet <<END
import acme/guard_door { Cell, Layout }

fn main() {
  numbers = Env.args().filter_map(arg => arg.to_int())
  [doors, zones, time] = numbers else return
  cell = Cell(Layout {
    discrepancy_times: List.filled(doors, time * 1ms),
    zones: List.filled(zones, List.filled_by(doors, index => index + 1)),
  })

  Console.print(cell.door_state(1)?.name else "no door")
}
END
build

accepts 1 1 0
accepts 16 8 30000
panics 0 1 100
panics 17 1 100
panics 1 0 100
panics 1 9 100
panics 1 1 30001
