#!/bin/sh
# Uses the package from a project of its own, as README.md says to.
set -e
package=$PWD
project=$(mktemp -d)
trap 'rm -rf "$project"' EXIT
cd "$project"
stet new . tool empty
stet add "$package" acme/guard_door

build() { stet build src/main.stet -o tmp/main; }

# The example builds, and prints what it should.
sed -n '/^```stet$/,/^```$/p' "$package/README.md" | sed '/^```/d' > src/main.stet
build
tmp/main > printed
diff - printed <<END
stopped: door open
stopped: waiting for reset
moving
0s: awaiting_open -> door_open (A open, B open, reset up)
10ms: door_open -> awaiting_reset (A closed, B closed, reset up)
20ms: awaiting_reset -> permitted (A closed, B closed, reset down)
END

# A bad setting that the compiler can't see panics, and gives no interlock.
cat > src/main.stet <<END
import acme/guard_door { Interlock }

fn main() {
  numbers = Env.args().filter_map(arg => arg.to_int())
  [time, capacity, scans, pause, press] = numbers else return
  interlock = Interlock(time * 1us, capacity, scans, pause * 1us, press * 1us)
  Console.print(interlock.state().name)
}
END
build

panics() {
  if output=$(tmp/main "$@" 2>&1); then
    echo "This was accepted: $*"
    exit 1
  fi
  echo "$output" | grep -q "^stopped: Where " || { echo "Expected a panic, but got: $output"; exit 1; }
}

accepts() { [ "$(tmp/main "$@")" = awaiting_open ] || { echo "This was refused: $*"; exit 1; }; }

accepts 0 1 1 1 1
panics -1 1 1 1 1
panics 0 0 1 1 1
panics 0 1 0 1 1
panics 0 1 1 0 1
panics 0 1 1 1 0

accepts 30000000 1 1000 30000000 30000000
panics 30000001 1 1 1 1
panics 0 1 1001 1 1
panics 0 1 1 30000001 1
panics 0 1 1 1 30000001
