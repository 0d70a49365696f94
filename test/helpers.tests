// What the tests share. They all write what a scan reads in one way, such as "coa R-":
// - First there's a letter for each door: o if it's open, c if it's closed, and a or b if only that
//   channel is closed.
// - After a space, there's R for each button that's down, and - for each that's up. With no space,
//   every button is up.

// `Cell is Machine` has to name the type itself, and guard_door.stet has only an alias for it.
import ../cell as cell_module { Cell }
import ../guard_door { Button, CellScan, Channels, Interlock, Scan, Status, ZoneState }

fn decode(signals: Str, button_count: Int) -> (List<Channels>, List<Button>) {
  (letters, buttons) = signals.cut(' ')
  doors = letters.bytes.map(letter => match letter {
    'o' => Channels { channel_a: :open, channel_b: :open }
    'a' => Channels { channel_a: :closed, channel_b: :open }
    'b' => Channels { channel_a: :open, channel_b: :closed }
    'c' => Channels { channel_a: :closed, channel_b: :closed }
    else => panic("not a door's letter")
  })

  marks = buttons else return (doors, List.filled(button_count, Button.up))
  (doors, marks.bytes.map(mark => if mark == 'R' { Button.down } else { Button.up }))
}

// An interlock, a cell, or one of each.
pub trait Machine {
  type Answer

  // Takes one scan.
  feed(edit self, ms: Int, signals: Str) -> Self.Answer

  // The interlock's state, or that of each of the cell's zones.
  shown(self) -> Text
}

// Feeds a scan at every millisecond from the first step's time to `last`, with each step's signals
// from its time on. Returns each new state and when it came, as in "5 door_open; 25 closing".
pub fn Machine.play(edit self, steps: [(Int, Str)], last: Int) -> Text {
  var changes = List<Text>(), before = @shown()
  for index, step in steps {
    (first, signals) = step
    end = steps.get(index + 1)?.0 else last + 1
    expect first < end
    for ms in first..end {
      _ = @feed(ms, signals)
      after = @shown()
      if after != before { changes.push("{ms} {after}") }
      before = after
    }
  }

  changes.join("; ")
}

Interlock is Machine {
  // This also expects the answer and the permit to agree with the state.
  fn feed(edit self, ms: Int, signals: Str) -> Status {
    (doors, resets) = decode(signals, button_count: 1)
    expect doors.size == 1 and resets.size == 1
    Channels { channel_a, channel_b } = doors[0]
    answer = @scan(Scan { at: ms * 1ms, channel_a, channel_b, reset: resets[0] })
    expect answer == Status { is_permitted: @state() is :permitted, fault: @state().fault }
    expect (@permit() is not none) == answer.is_permitted
    answer
  }

  fn shown(self) -> Text { @state().name }
}

Cell is Machine {
  fn feed(edit self, ms: Int, signals: Str) -> () {
    var zone_count = 0
    while @zone_state(zone_count + 1) is not none { zone_count += 1 }
    (doors, resets) = decode(signals, zone_count)
    @scan(CellScan { at: ms * 1ms, doors, resets })
  }

  fn shown(self) -> Text { zone_states(self) }
}

// Every door's state, in number order.
pub fn door_states(cell: Cell) -> Text {
  var names = List<Text>()
  while cell.door_state(names.size + 1) is some(state) { names.push(state.name) }
  names.join(", ")
}

// Every zone's state in number order, with any door that it names. This also expects a permit, with
// the zone's own number, for just the zones that are permitted.
pub fn zone_states(cell: Cell) -> Text {
  var names = List<Text>()
  while cell.zone_state(names.size + 1) is some(ZoneState { state, door }) {
    zone = names.size + 1
    expect cell.permit(zone)?.zone() == if state is :permitted { zone } else { none }
    names.push(if door is some(number) { "{state.name} at {number}" } else { state.name })
  }

  names.join(", ")
}

// An interlock or a cell.
pub trait Logger { take_log_line(edit self) -> Text? }

// Empties the log, and returns its entries as they print.
pub fn Logger.read_log(edit self) -> List<Text> {
  var lines = List<Text>()
  while @take_log_line() is some(line) { lines.push(line) }
  lines
}

Interlock is Logger {
  fn take_log_line(edit self) -> Text? { @take_log_entry().map(entry => "{entry}") }
}

Cell is Logger {
  fn take_log_line(edit self) -> Text? { @take_log_entry().map(entry => "{entry}") }
}
