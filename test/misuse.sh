#!/bin/sh
# Each way to cheat the interlock has to be refused by the compiler, and for the right reason.
set -e
mkdir -p tmp
program=tmp/misuse.stet
trap 'rm -f "$program" tmp/misuse' EXIT

# Builds a caller that declares $top, and whose main ends with the given lines.
top=
build() {
  cat > "$program" <<END
import guard_door { Interlock, MotionPermit, Scan }
$top

fn drive(_permit: MotionPermit) { Console.print("moving") }

fn main() {
  var interlock = Interlock(100ms)
  opened = Scan { at: 0s, channel_a: :open, channel_b: :open, reset: :up }
  _ = interlock.scan(opened)
$(printf '  %s\n' "$@")
}
END
  stet build "$program" --dev -o tmp/misuse 2>&1
}

# An honest caller beside each group shows that it's the cheat that is refused, and not a slip.
accepted() {
  output=$(build "$@") || { echo "This was refused: $*: $output"; exit 1; }
}

refused() {
  reason=$1
  shift
  if output=$(build "$@"); then
    echo "This was accepted: $*"
    exit 1
  fi
  echo "$output" | grep -q "error: $reason:" || { echo "Expected $reason, but got: $output"; exit 1; }
}

get_permit='permit = interlock.permit() else return'
scan='_ = interlock.scan(opened)'

accepted "$get_permit" 'drive(permit)' "$scan"
refused not-yours '_ = guard_door.Permit(interlock)'
refused not-yours "$get_permit" 'drive(MotionPermit(reveal permit))'
refused not-public '_ = guard_door.Permitting { interlock }'
refused type-mismatch 'drive(MotionPermit(interlock))'
refused type-mismatch 'drive(interlock)'
refused not-yours "$get_permit" '_ = reveal permit'
refused borrow-conflict "$get_permit" "$scan" 'drive(permit)'
refused unmet-trait "$get_permit" 'kept = copy permit' "$scan" 'drive(kept)'
refused unmet-trait 'snapshot = copy interlock' "$scan" 'drive(snapshot.permit() else return)'
refused private-field 'interlock.monitor.stage = :permitted'

# Storing a permit doesn't make it last.
list='var kept = List<MotionPermit>()'
accepted "$get_permit" "$list" 'kept.push(permit)' 'drive(kept[0])' "$scan"
refused borrow-conflict "$get_permit" "$list" 'kept.push(permit)' "$scan" 'drive(kept[0])'

top='type Axis { permit: MotionPermit }'
accepted "$get_permit" 'axis = Axis { permit }' 'drive(axis.permit)' "$scan"
refused borrow-conflict "$get_permit" 'axis = Axis { permit }' "$scan" 'drive(axis.permit)'

# Nor does scanning the interlock under another name.
top=
move='var moved = interlock'
accepted "$get_permit" 'drive(permit)' "$move" '_ = moved.scan(opened)'
refused borrow-conflict "$get_permit" "$move" '_ = moved.scan(opened)' 'drive(permit)'

# An interlock can't be rebuilt from another, or taken apart.
accepted '_ = interlock.scan(Scan { ..opened, reset: :down })'
refused private-field 'twin = Interlock { ..interlock }' 'drive(twin.permit() else return)'
refused private-field 'Interlock { monitor, .. } = take interlock' 'Console.print(monitor.state.name)'

# Neither can be decoded, even by a caller that gives it the format.
top='import json { Json }'
accepted 'Console.print("{json.decode<Int>("1")}")'
refused unmet-trait 'drive(json.decode<MotionPermit>("null"))'
refused unmet-trait 'forged = json.decode<Interlock>("null")' 'drive(forged.permit() else return)'

top="$top
Interlock is Json"
refused not-yours 'forged = json.decode<Interlock>("null")' 'drive(forged.permit() else return)'

# A port can't hand out permits, since code in another language could answer it.
top='port Panel { permit() -> MotionPermit }'
refused not-yours 'drive(Panel.permit())'

# A zone's permit is as hard to come by, and nobody can change which zone it's for.
cell_top='import guard_door { Cell, CellScan, Layout, ZonePermit }
fn drive_zone(permit: ZonePermit) { Console.print("zone {permit.zone()} is moving") }'
top=$cell_top
cell='var cell = Cell(Layout { discrepancy_times: [100ms], zones: [[1], [1]] })'
get_zone='zoned = cell.permit(1) else return'
scan_cell='cell.scan(CellScan { at: 0s, doors: [], resets: [] })'

accepted "$cell" "$get_zone" 'drive_zone(zoned)' "$scan_cell"
refused type-mismatch "$get_permit" 'drive_zone(permit)'
refused type-mismatch "$cell" "$get_zone" 'drive(zoned)'
refused private-field "$get_permit" 'drive_zone(ZonePermit { seal: permit })'
refused private-field "$cell" 'var zoned = cell.permit(1) else return' 'zoned.seal.zone = 2'
refused borrow-conflict "$cell" "$get_zone" "$scan_cell" 'drive_zone(zoned)'
refused unmet-trait "$cell" "$get_zone" 'kept = copy zoned' "$scan_cell" 'drive_zone(kept)'
refused unmet-trait "$cell" 'snapshot = copy cell' "$scan_cell" '_ = snapshot.permit(1)'
refused private-field "$cell" 'twin = Cell { ..cell }' '_ = twin.permit(1)'

top="import json { Json }
$cell_top"
refused unmet-trait 'drive_zone(json.decode<ZonePermit>("null"))'
refused unmet-trait '_ = json.decode<Cell>("null").permit(1)'

top="$cell_top
port Panel { permit() -> ZonePermit }"
refused not-yours 'drive_zone(Panel.permit())'
