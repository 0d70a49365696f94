#!/bin/sh
# Each way to cheat the interlock has to be refused by the compiler, and for the right reason.
set -e
mkdir -p tmp
program=tmp/misuse.stet
trap 'rm -f "$program" tmp/misuse' EXIT

# Builds a caller whose main ends with the given lines.
build() {
  cat > "$program" <<END
import guard_door { Interlock, MotionPermit, Scan }

fn drive(_permit: MotionPermit) { Console.print("moving") }

fn main() {
  var interlock = Interlock(100ms)
  opened = Scan { at: 0s, channel_a: :open, channel_b: :open, reset: :up }
  _ = interlock.scan(opened)
$(printf '  %s\n' "$@")
}
END
  stet build "$program" --dev -o tmp/misuse 2>&1
}

refused() {
  reason=$1
  shift
  if output=$(build "$@"); then
    echo "This was accepted: $*"
    exit 1
  fi
  echo "$output" | grep -q "error: $reason:" || { echo "Expected $reason, but got: $output"; exit 1; }
}

get_permit='permit = interlock.permit() else return'
scan='_ = interlock.scan(opened)'

# An honest caller is accepted.
build "$get_permit" 'drive(permit)' "$scan"

refused not-yours 'drive(guard_door.Permit(interlock))'
refused not-yours 'drive(MotionPermit(interlock))'
refused type-mismatch 'drive(interlock)'
refused not-yours "$get_permit" 'Console.print((reveal permit).state().name)'
refused borrow-conflict "$get_permit" "$scan" 'drive(permit)'
refused unmet-trait "$get_permit" 'kept = copy permit' "$scan" 'drive(kept)'
refused unmet-trait 'snapshot = copy interlock' "$scan" 'drive(snapshot.permit() else return)'
refused private-field 'interlock.monitor.state = :permitted'
