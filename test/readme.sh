#!/bin/sh
# Uses the package from a project of its own, as README.md says to.
set -e
package=$PWD
project=$(mktemp -d)
trap 'rm -rf "$project"' EXIT
cd "$project"
stet new . tool empty
stet add "$package" acme/guard_door

build() { stet build src/main.stet -o tmp/main; }

# The example builds, and prints what it should.
sed -n '/^```stet$/,/^```$/p' "$package/README.md" | sed '/^```/d' > src/main.stet
build
tmp/main > printed
diff - printed <<END
stopped: door open
stopped: waiting for reset
moving
0s: awaiting_open -> door_open (A open, B open, reset up)
10ms: door_open -> awaiting_reset (A closed, B closed, reset up)
20ms: awaiting_reset -> permitted (A closed, B closed, reset down)
END

# A bad setting that the compiler can't see panics, and gives no interlock.
cat > src/main.stet <<END
import acme/guard_door { Interlock }

fn main() {
  [time, capacity] = Env.args() else return
  interlock = Interlock((time.to_int() else return) * 1us, capacity.to_int() else return)
  Console.print(interlock.state().name)
}
END
build

panics() {
  if output=$(tmp/main "$@" 2>&1); then
    echo "This was accepted: $*"
    exit 1
  fi
  echo "$output" | grep -q "^stopped: Where " || { echo "Expected a panic, but got: $output"; exit 1; }
}

[ "$(tmp/main 0 1)" = awaiting_open ] || { echo "The smallest settings were refused"; exit 1; }
panics -1 1
panics 0 0
